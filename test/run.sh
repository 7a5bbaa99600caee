#!/bin/sh
# Runs the built program, $PROGRAM, in an empty folder.
set -eu

echo '{"lessons": [{"file": "one.mp3", "seconds": 600}]}' > course.json
"$PROGRAM" status course.json home > out
diff - out <<END
one.mp3: not started; 0:00 of 10:00 ready
0 minutes ready
END
