#!/bin/sh
# Changes the settings of the built program, $PROGRAM, with real files, pipes and signals.
. "$(dirname "$0")/helpers.sh"

# Only a regular file will do, and nothing else is waited for.
mkfifo pipe live
mkdir folder
for name in pipe folder /dev/null; do
  code=0
  echo a | timeout 20 "$PROGRAM" -c $name > out 2> err || code=$?
  [ $code = 2 ] && [ ! -s out ] && grep -q "\"$name\": it isn't a regular file" err ||
    fail "$name wasn't refused: $(cat err)"
done

# Each reading finds the file by its name, however it was replaced.
echo 'threshold 2' > tune.conf
"$PROGRAM" -c tune.conf live > out 2> err &
pid=$!
exec 3> live

# Has the run read its settings, and waits for a notice that matches.
expect_reading() {
  kill -USR2 $pid
  eventually grep -q -- "$1" err
}

echo 'threshold 3' > new
mv new tune.conf
expect_reading '^period 1: threshold 2,'
rm tune.conf
expect_reading '"tune.conf": no such file'
mkfifo tune.conf
expect_reading "\"tune.conf\": it isn't a regular file"
for threshold in 4 5; do
  echo "threshold $threshold" > folder/$threshold
  ln -sf folder/$threshold tune.conf
  expect_reading "^period $((threshold - 2)): threshold $((threshold - 1)),"
done
echo last >&3
exec 3>&-
expect_exit 0
grep -q '^period 4: threshold 5,' err
[ "$(cat out)" = last ]

# Changes during a flood lose no message, and the periods add up to the whole run.
rm tune.conf
: > tune.conf
seq 20000 > lines
"$PROGRAM" -c tune.conf live > out 2> err &
pid=$!
exec 3> live
for threshold in $(seq 100); do
  retune "threshold $threshold" "slots $((threshold + threshold % 3 * 500))"
  cat lines >&3
done
exec 3>&-
expect_exit 0
for _ in $(seq 100); do cat lines; done | cmp - out
[ "$(grep -c '^period ' err)" -gt 10 ]
tr -d , < err | awk '
  /^[0-9]+ messages? in / { messages += $1; batches += $4 }
  /^whole run: / && ($3 != messages || $6 != batches) { is_wrong = 1 }
  END { exit is_wrong || messages != 2000000 }'
