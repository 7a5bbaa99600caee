#!/bin/sh
# Sets bookmarks on a real disk: from inside a fetch's requests, many at once, and over a link.
set -eu

demo=$(cd "$(dirname "$0")/../demo" && pwd)
export LESSONS_FROM="$PWD/school" DEMO="$demo"

bookmark() { "$PROGRAM" bookmark "$demo/course.json" "$@"; }

mkdir school
for file in phrases.pdf prices.pdf greetings.mp3 numbers.mp3; do
  head -c 12288 /dev/urandom > school/$file
done

# While the first lesson's second piece is on its way, the learner moves on and deletes the lesson.
cat > source <<'END'
#!/bin/sh
echo "$1 $2" >> requests
if [ "$1 $2" = "greetings.mp3 4096" ]; then
  "$PROGRAM" bookmark "$DEMO/course.json" home numbers.mp3 1:00 > /dev/null
  rm home/partial/greetings.mp3 requests
  echo 'my answers' > home/finished/phrases.pdf
fi
exec "$DEMO/folder-source" "$@"
END
chmod +x source

"$PROGRAM" fetch "$demo/course.json" home --source ./source --piece-kib 4 --patience 0s > out
test "$(tail -n 1 out)" = '5 minutes ready'
test "$(cut -d ' ' -f 1 requests | uniq | xargs)" = 'prices.pdf numbers.mp3'
test "$(cat home/finished/phrases.pdf)" = 'my answers'
test ! -e home/partial/greetings.mp3

# Each of twenty at once succeeds, and one of them is kept.
setters=
for second in $(seq 10 29); do
  bookmark ./new/./folder/ numbers.mp3 "1:$second" > /dev/null &
  setters="$setters $!"
done
for setter in $setters; do wait "$setter"; done
"$PROGRAM" status "$demo/course.json" new/folder | grep -q '; at 1:[12][0-9]; '

# A pipe in the bookmark's place isn't waited for, and a link isn't written through.
rm home/bookmark
mkfifo home/bookmark
"$PROGRAM" status "$demo/course.json" home 2>&1 | grep -q 'the bookmark is damaged'
ln -sf finished/phrases.pdf home/bookmark
code=0
bookmark home numbers.mp3 end || code=$?
test "$code" = 3
test "$(cat home/finished/phrases.pdf)" = 'my answers'
