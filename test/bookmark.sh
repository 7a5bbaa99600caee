#!/bin/sh
# Sets bookmarks on a real disk: from inside a fetch's requests, many at once, and over a link.
. "$(dirname "$0")/common.sh"

mkdir school
for file in phrases.pdf prices.pdf greetings.mp3 numbers.mp3; do
  head -c 12288 /dev/urandom > school/$file
done

# While the first lesson's second piece is on its way, the learner moves on and deletes the lesson.
cat > source <<'END'
#!/bin/sh
echo "$1 $2" >> requests
if [ "$1 $2" = "greetings.mp3 4096" ]; then
  "$PROGRAM" bookmark "$DEMO/course.json" home numbers.mp3 1:00 > /dev/null
  rm home/partial/greetings.mp3 requests
  echo 'my answers' > home/finished/phrases.pdf
fi
exec "$DEMO/folder-source" "$@"
END
chmod +x source

expect_exit 0 fetch "$DEMO/course.json" home --source ./source --piece-kib 4 --patience 0s
expect_total 5
test "$(cut -d ' ' -f 1 requests | uniq | xargs)" = 'prices.pdf numbers.mp3'
test "$(cat home/finished/phrases.pdf)" = 'my answers'
test ! -e home/partial/greetings.mp3

# Each of twenty at once succeeds, and one of them is kept.
setters=
for second in $(seq 10 29); do
  "$PROGRAM" bookmark "$DEMO/course.json" ./new/./folder/ numbers.mp3 "1:$second" > /dev/null &
  setters="$setters $!"
done
for setter in $setters; do wait "$setter"; done
expect_exit 0 status "$DEMO/course.json" new/folder
grep -q '; at 1:[12][0-9]; ' out

# A pipe in the bookmark's place isn't waited for, and a link isn't written through.
rm home/bookmark
mkfifo home/bookmark
expect_exit 0 status "$DEMO/course.json" home
expect_text err 'the bookmark is damaged'
ln -sf finished/phrases.pdf home/bookmark
expect_exit 3 bookmark "$DEMO/course.json" home numbers.mp3 end
test "$(cat home/finished/phrases.pdf)" = 'my answers'
