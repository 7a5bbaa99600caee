#!/bin/sh
# Runs the built program with sources that leave other programs running, which no fake does.
set -eu

fail() { echo "$*"; exit 1; }

# The source is sh, so each file's name is also the script that serves it.
fetch() {
  code=0
  "$PROGRAM" fetch course.json home --source sh --piece-kib 4 --patience 0s "$@" > out 2> err ||
    code=$?
}

cat > course.json <<'END'
{"lessons": [
  {"file": "a", "seconds": 600}, {"file": "b", "seconds": 600}, {"file": "c", "seconds": 600}
]}
END
echo 'sleep 3 >/dev/null 2>&1 & echo 8192 r1; head -c "$2" /dev/zero' > a
echo 'sleep 20 & echo 4 r1; printf bbbb' > b
echo 'sleep 3 >/dev/null 2>&1 & echo 4 r1; printf cc' > c
fetch
printf '%s minutes ready\n' 0 5 10 20 | diff - out
[ "$code" = 1 ] && grep -q '"c": no answer' err || fail "c was short: $code: $(cat err)"
