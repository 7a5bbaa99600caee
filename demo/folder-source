#!/bin/sh
# folder-source FILE START LENGTH
#
# A source that serves the files in the folder $LESSONS_FROM, such as a network share. A file's
# revision is the time of its last change.
set -eu

[ -d "$LESSONS_FROM" ] || { echo "$LESSONS_FROM is out of reach" >&2; exit 1; }
[ -f "$LESSONS_FROM/$1" ] || exit 66

# The revision and the bytes come from one open file, even if it's replaced meanwhile.
exec < "$LESSONS_FROM/$1"
size_and_revision() { stat -c '%s %.9Y' -; }

before=$(size_and_revision)
echo "$before"
dd iflag=skip_bytes,count_bytes skip="$2" count="$3" bs=64K status=none
[ "$(size_and_revision)" = "$before" ] || { echo "$1 changed while it was read" >&2; exit 1; }
