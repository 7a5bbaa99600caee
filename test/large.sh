#!/bin/sh
# Runs the built program on a long course, on a long lesson, and on a terabyte that's mostly hole.
. "$(dirname "$0")/common.sh"

# Every file is zeros, and its name ends with its size. Nothing past 256 MiB ever arrives.
cat > source <<'END'
#!/bin/sh
size=${1##*-}
[ "$2" -lt 268435456 ] || exit 1
echo "$size first"
left=$((size - $2))
exec head -c $((left < $3 ? left : $3)) /dev/zero
END
chmod +x source

lessons=$(seq -f '{"file": "%g-1000", "seconds": 60, "worksheets": ["sheet-10"]},' 300)
echo "{\"lessons\": [$lessons"'
  {"file": "long-268435456", "seconds": 7200},
  {"file": "huge-1099511627776", "seconds": 245760}
]}' > course.json

expect_exit 1 fetch course.json home --source ./source --piece-kib 1024 --patience 0s
expect_total 421
test "$(du -m home/partial/huge-1099511627776 | cut -f1)" -lt 260
expect_exit 0 status course.json home --recheck
expect_total 421

# 150 short lessons and half a minute are behind this bookmark.
expect_exit 0 bookmark course.json home 151-1000 0:30
test "$(cat out)" = '270 minutes ready'
expect_exit 0 status course.json home
test "$(grep -c ': studied$' out)" = 150

# Every file is revised. Only the terabyte is unfinished, so nothing else is asked about.
sed -i 's/ first"/ second"/; s/^\[ .*/echo "$1 $2" >> requests/' source
expect_exit 1 fetch course.json home --source ./source --ignore-revisions
test "$(cat out)" = '270 minutes ready'
test "$(cat requests)" = 'huge-1099511627776 268435456'
expect_exit 0 status course.json home
expect_total 270
