#!/bin/sh
# Runs the built program, $PROGRAM, on a real disk, in an empty folder: holes, a kill during a
# request, damage that leaves a file's time alone, a file with two names, and each exit code.
. "$(dirname "$0")/common.sh"

# Waits up to 30 seconds for a command to succeed.
wait_until() {
  for _ in $(seq 300); do
    if "$@"; then return; fi
    sleep 0.1
  done
  fail "timed out: $*"
}

mkdir school
head -c 50000 /dev/urandom > school/phrases.pdf
head -c 70000 /dev/urandom > school/prices.pdf
head -c 4M /dev/urandom > school/greetings.mp3
head -c 6M /dev/urandom > school/numbers.mp3

# This source hangs a third of the way into the second lesson.
cat > tunnel <<'END'
#!/bin/sh
if [ "$1 $2" = "numbers.mp3 2097152" ]; then
  sleep 60 &
  echo $! > hung
  wait
fi
exec "$DEMO/folder-source" "$@"
END
chmod +x tunnel

"$PROGRAM" fetch "$DEMO/course.json" home --source ./tunnel --patience 0s > progress &
fetching=$!
wait_until test -s hung
expect_exit 3 fetch "$DEMO/course.json" home --source ./tunnel
expect_text err 'another fetch is using the folder'
kill -9 $fetching
wait $fetching || true
wait_until test ! -e "/proc/$(cat hung)"
expect_text progress '6 minutes ready'

expect_exit 0 status "$DEMO/course.json" home
diff - out <<END
finished/phrases.pdf: complete
finished/greetings.mp3: complete; 4:00 of 4:00 ready
finished/prices.pdf: complete
partial/numbers.mp3: bytes 0-2097151 of 6291456; 2:00 of 6:00 ready
6 minutes ready
END

[ "$(stat -c %s home/partial/numbers.mp3)" = 6291456 ] || fail "it isn't its full size"
[ "$(du -k home/partial/numbers.mp3 | cut -f1)" -lt 2200 ] || fail "its hole takes space"

expect_exit 1 fetch "$DEMO/course.json" home --source ./tunnel --timeout 200ms --patience 0s
expect_text err 'timed out'
expect_exit 0 fetch "$DEMO/course.json" home --source "$DEMO/folder-source"
diff -r school home/finished

touch -r home/finished/greetings.mp3 stamp
printf 'bit rot' | dd of=home/finished/greetings.mp3 bs=1 seek=3200000 conv=notrunc status=none
touch -r stamp home/finished/greetings.mp3
expect_exit 0 status "$DEMO/course.json" home --recheck
expect_text out '3 minutes ready'
expect_exit 0 fetch "$DEMO/course.json" home --source "$DEMO/folder-source" --recheck
diff -r school home/finished

# A move that's cut short can leave a file under both names.
ln home/finished/prices.pdf home/partial/prices.pdf
printf 'my notes' >> home/finished/prices.pdf
expect_exit 0 fetch "$DEMO/course.json" home --source "$DEMO/folder-source"
expect_text home/finished/prices.pdf 'my notes'

# Numbers in set-aside/ that anything but a folder has taken are skipped.
echo 'my notes' > home/set-aside/2
ln -s "$PWD/school" home/set-aside/3
ln -s gone home/set-aside/4
mkfifo home/set-aside/5
echo 'revised' > school/greetings.mp3
expect_exit 0 fetch "$DEMO/course.json" home --source "$DEMO/folder-source"
expect_text err 'set-aside/6'
expect_text home/set-aside/2 'my notes'

expect_exit 2 fetch "$DEMO/course.json" home --source ./missing
expect_text err "can't run the source"
expect_exit 2 fetch "$DEMO/course.json" home --source ./tunnel/get --patience 0s
expect_exit 2 fetch "$DEMO/course.json" home --source ./tunnel --piece-kib 6
expect_exit 2 status missing.json home
