#!/bin/sh
# tunnel-source FILE START LENGTH
#
# The same as folder-source, except that the signal is always lost 512 KiB into numbers.mp3.
set -eu

if [ "$1" = numbers.mp3 ] && [ "$2" -ge 524288 ]; then
  echo "in a tunnel" >&2
  exit 1
fi

exec "$(dirname "$0")/folder-source" "$@"
