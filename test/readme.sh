#!/bin/sh
# Runs the example in README.md. Each line after "$ " is a command, and has to print what's shown.
. "$(dirname "$0")/common.sh"

unset LESSONS_FROM
mkdir out
ln -s "$PROGRAM" out/lessons
ln -s "$DEMO" demo

awk '/^    \$ / { is_example = 1 } !/^    / { is_example = 0 } is_example { print substr($0, 5) }' \
  "$project/README.md" > shown
expect_text shown 'out/lessons fetch'

set +e  # One of its fetches exits with 1.
sed -n 's/^\$ //p' shown | while read -r command; do
  echo "\$ $command"
  eval "$command" < /dev/null 2>&1
done | diff shown -
