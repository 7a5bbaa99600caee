#!/bin/sh
# Runs the built program on a long course, on a long lesson, and on a terabyte that's mostly hole.
set -eu

# Every file is zeros, and its name ends with its size. Nothing past 256 MiB ever arrives.
cat > source <<'END'
#!/bin/sh
size=${1##*-}
[ "$2" -lt 268435456 ] || exit 1
echo "$size first"
left=$((size - $2))
exec head -c $((left < $3 ? left : $3)) /dev/zero
END
chmod +x source

lessons=$(seq -f '{"file": "%g-1000", "seconds": 60, "worksheets": ["sheet-10"]},' 300)
echo "{\"lessons\": [$lessons"'
  {"file": "long-268435456", "seconds": 7200},
  {"file": "huge-1099511627776", "seconds": 245760}
]}' > course.json

code=0
"$PROGRAM" fetch course.json home --source ./source --piece-kib 1024 --patience 0s > out || code=$?
test "$code" = 1
test "$(tail -n 1 out)" = '421 minutes ready'
test "$(du -m home/partial/huge-1099511627776 | cut -f1)" -lt 260
test "$("$PROGRAM" status course.json home --recheck | tail -n 1)" = '421 minutes ready'

# 150 short lessons and half a minute are behind this bookmark.
test "$("$PROGRAM" bookmark course.json home 151-1000 0:30)" = '270 minutes ready'
test "$("$PROGRAM" status course.json home | grep -c ': studied$')" = 150

# Every file is revised. Only the terabyte is unfinished, so nothing else is asked about.
sed -i 's/ first"/ second"/; s/^\[ .*/echo "$1 $2" >> requests/' source
code=0
"$PROGRAM" fetch course.json home --source ./source --ignore-revisions > out || code=$?
test "$code" = 1
test "$(cat out)" = '270 minutes ready'
test "$(cat requests)" = 'huge-1099511627776 268435456'
test "$("$PROGRAM" status course.json home | tail -n 1)" = '270 minutes ready'
