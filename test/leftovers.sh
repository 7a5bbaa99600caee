#!/bin/sh
# Runs the built program with sources that leave other programs running, which no fake does.
. "$(dirname "$0")/common.sh"

# The source is sh, so each file's name is also the script that serves it.
fetch() {
  run fetch course.json home --source sh --piece-kib 4 --patience 0s "$@"

  # Stet's runtime prints this in a development build, such as the one that's tested.
  sed -i '/^Exec: a child started with group: :tree exited/d' err
}

cat > course.json <<'END'
{"lessons": [
  {"file": "a", "seconds": 600}, {"file": "b", "seconds": 600}, {"file": "c", "seconds": 600}
]}
END
echo 'sleep 3 >/dev/null 2>&1 & echo 8192 r1; head -c "$2" /dev/zero' > a
echo 'sleep 20 & echo 4 r1; printf bbbb' > b
echo 'sleep 3 >/dev/null 2>&1 & echo 4 r1; printf cc' > c
fetch
printf '%s minutes ready\n' 0 5 10 20 | diff - out
[ "$code" = 1 ] && grep -q '"c": no answer' err || fail "c was short: $code: $(cat err)"

# What comes of a request depends on the source's own output and exit, and not on what else it does.
# Each helper would run for far longer than the timeout. It's the last process that's started.
cat > helpers <<'END'
sleep 600 &
sleep 600 >/dev/null &
sleep 600 2>/dev/null &
sleep 600 >/dev/null 2>&1 &
setsid sleep 600 &
setsid sleep 600 >/dev/null 2>&1 &
trap '' TERM HUP INT; sleep 600 &
sleep 600 & kill -STOP $!
sleep 600 & kill $!
yes >&2 &
head -c 3M /dev/zero >&2 & wait
END

# The fetch's exit code, its timeout, its first message, and the rest of the source.
cat > endings <<'END'
0|1m||echo 4 r1; printf aaaa
0|1m||echo 0 r1
0|1m||echo 4 r1; printf aaaa; exec >&-; sleep 0.3
1|1m|no answer from the source: "it sent 3 bytes in place of 4"|echo 4 r1; printf aaa
1|1m|no answer from the source: "it sent 5 bytes in place of 4"|echo 4 r1; printf aaaaa
1|1m|no answer from the source: "it's too large"|echo 4 r1; yes
1|1m|no answer from the source: "its first line|printf '0 r1'
1|1m|no answer from the source: "exit code 7|echo 4 r1; printf aaaa; exit 7
1|1m|no answer from the source: "exit code 137|echo 4 r1; printf aaaa; kill -9 $$
1|500ms|no answer from the source: "it timed out"|echo 4 r1; printf aaaa; sleep 600
1|1m|left for another time, since the source doesn't have it|exit 66
END

echo '{"lessons": [{"file": "a", "seconds": 600}]}' > course.json
while read -r helper; do
  while IFS='|' read -r expected timeout message ending; do
    rm -rf home pid
    printf '%s\n' "$helper" 'echo $! > pid' "$ending" > a
    began=$(date +%s)
    fetch --timeout "$timeout"
    seen="with '$helper' and '$ending', it exited with $code: $(head -c 200 err)"
    [ "$code" = "$expected" ] || fail "$seen"
    if [ "$code" = 0 ]; then
      [ -f home/finished/a ] && [ ! -s err ] || fail "$seen"
    else
      [ ! -e home/finished/a ] && head -n 1 err | grep -qF "$message" || fail "$seen"
    fi

    [ $(($(date +%s) - began)) -lt 30 ] || fail "it waited: $seen"
    [ ! -s pid ] || [ ! -e "/proc/$(cat pid)" ] || fail "the helper ran on: $seen"
  done < endings
done < helpers
