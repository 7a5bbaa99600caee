#!/bin/sh
# Runs the built program on a real folder that the learner has been in: a restored backup, notes in
# a worksheet, a recording in records/, and a link in partial/.
set -eu

fail() { echo "$*"; exit 1; }

# Checks the exit code and the last total. The source is sh, so each file's name is also a script.
expect_fetch() {
  expected="$1 $2 minutes ready"
  shift 2
  code=0
  "$PROGRAM" fetch course.json home --source sh --piece-kib 4 --patience 0s "$@" > out 2> err ||
    code=$?
  [ "$code $(tail -n 1 out)" = "$expected" ] || fail "expected $expected: $code $(cat out err)"
}

# Serves two pieces of one letter, which is also the revision, after an optional command.
publish() { echo "${3:-:}; echo 8192 $2; head -c \"\$2\" /dev/zero | tr '\\000' $2" > "$1"; }

cat > course.json <<'END'
{"lessons": [{"file": "a", "seconds": 600, "worksheets": ["w"]}, {"file": "b", "seconds": 600}]}
END
publish w w
publish b b
publish a a '[ $1 = 0 ] || exit 7'
mkdir -p home/records
head -c 20M /dev/urandom > recording
cp recording home/records/a
expect_fetch 1 5
grep -q set-aside/1 err
cmp recording home/set-aside/1/a

cp -a home backup
publish a a
expect_fetch 0 20
for options in -a -r; do
  cp "$options" backup/. home/
  expect_fetch 0 20
  [ ! -s err ] && [ ! -e home/partial/a ] || fail "after cp $options: $(cat err)"
done

printf 'my answers' | dd of=home/finished/w bs=1 seek=8182 conv=notrunc status=none
publish w W
publish a A
expect_fetch 0 20 --ignore-revisions
grep -q 'my answers' home/set-aside/1/w

rm -r home
publish a a '[ $1 = 0 ] || { mv home/partial/a home/partial/a.mp3; ln -s a.mp3 home/partial/a; }'
expect_fetch 3 5
grep -q partial/a err
code=0
"$PROGRAM" status course.json home > out 2> err || code=$?
[ "$code" = 3 ] && [ ! -s out ] && grep -q partial/a err || fail "status: $code $(cat out err)"
[ -L home/partial/a ] && [ -f home/partial/a.mp3 ] && [ ! -L home/finished/a ] || fail "it moved"
