# What the shell scripts here share. It has no #! line, so it isn't run as a test.
set -eu

project=$(cd "$(dirname "$0")/.." && pwd)
export DEMO="$project/demo" LESSONS_FROM="$PWD/school"

fail() { echo "$*"; exit 1; }

# Runs the built program. Saves what it prints in the files out and err, and its exit code in $code.
run() {
  code=0
  "$PROGRAM" "$@" > out 2> err || code=$?
}

# expect_exit CODE ARGUMENT...
expect_exit() {
  wanted_code=$1
  shift
  run "$@"
  [ "$code" = "$wanted_code" ] || fail "$*: expected exit code $wanted_code, not $code: $(cat err)"
}

# expect_text FILE TEXT
expect_text() { grep -qF -- "$2" "$1" || fail "expected '$2' in $1, but got: $(cat "$1")"; }

# Checks the minutes that the last run ended with.
expect_total() {
  [ "$(tail -n 1 out)" = "$1 minutes ready" ] || fail "expected $1 minutes: $(tail -n 1 out err)"
}
