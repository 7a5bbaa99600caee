#!/bin/sh
# Runs the built program on a real folder that the learner has been in: a restored backup, notes in
# a worksheet, a recording in records/, and a link in partial/.
. "$(dirname "$0")/common.sh"

# Checks the exit code and the last total. The source is sh, so each file's name is also a script.
expect_fetch() {
  exit_code=$1 minutes=$2
  shift 2
  expect_exit "$exit_code" fetch course.json home --source sh --piece-kib 4 --patience 0s "$@"
  expect_total "$minutes"
}

# Serves two pieces of one letter, which is also the revision, after an optional command.
publish() { echo "${3:-:}; echo 8192 $2; head -c \"\$2\" /dev/zero | tr '\\000' $2" > "$1"; }

cat > course.json <<'END'
{"lessons": [{"file": "a", "seconds": 600, "worksheets": ["w"]}, {"file": "b", "seconds": 600}]}
END
publish w w
publish b b
publish a a '[ $1 = 0 ] || exit 7'
mkdir -p home/records
head -c 20M /dev/urandom > recording
cp recording home/records/a
expect_fetch 1 5
expect_text err set-aside/1
cmp recording home/set-aside/1/a

cp -a home backup
publish a a
expect_fetch 0 20
for options in -a -r; do
  cp "$options" backup/. home/
  expect_fetch 0 20
  [ ! -s err ] && [ ! -e home/partial/a ] || fail "after cp $options: $(cat err)"
done

printf 'my answers' | dd of=home/finished/w bs=1 seek=8182 conv=notrunc status=none
publish w W
publish a A
expect_fetch 0 20 --ignore-revisions
expect_text home/set-aside/1/w 'my answers'

rm -r home
publish a a '[ $1 = 0 ] || { mv home/partial/a home/partial/a.mp3; ln -s a.mp3 home/partial/a; }'
expect_fetch 3 5
expect_text err partial/a
expect_exit 3 status course.json home
expect_text err partial/a
[ ! -s out ] || fail "status printed $(cat out)"
[ -L home/partial/a ] && [ -f home/partial/a.mp3 ] && [ ! -L home/finished/a ] || fail "it moved"
