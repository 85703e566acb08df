#!/bin/sh
# Each reading opens the settings file by its name, and only a regular file will do.
. "$(dirname "$0")/helpers.sh"

# Anything else is refused, and isn't waited for.
mkfifo pipe live
mkdir folder
for name in pipe folder /dev/null; do
  code=0
  echo a | timeout 20 "$PROGRAM" -c $name > out 2> err || code=$?
  [ $code = 2 ] && [ ! -s out ] && grep -q "\"$name\": it isn't a regular file" err ||
    fail "$name wasn't refused: $(cat err)"
done

# The file may be replaced in any way between readings.
echo 'threshold 2' > tune.conf
"$PROGRAM" -c tune.conf live > out 2> err &
pid=$!
exec 3> live

# Has the run read its settings, and waits for a notice that matches.
expect_reading() {
  kill -USR2 $pid
  eventually grep -q -- "$1" err
}

echo 'threshold 3' > new
mv new tune.conf
expect_reading '^period 1: threshold 2,'
rm tune.conf
expect_reading '"tune.conf": no such file'
mkfifo tune.conf
expect_reading "\"tune.conf\": it isn't a regular file"
for threshold in 4 5; do
  echo "threshold $threshold" > folder/$threshold
  ln -sf folder/$threshold tune.conf
  expect_reading "^period $((threshold - 2)): threshold $((threshold - 1)),"
done
echo last >&3
exec 3>&-
expect_exit 0
grep -q '^period 4: threshold 5,' err
[ "$(cat out)" = last ]
