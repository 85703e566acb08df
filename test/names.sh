#!/bin/sh
# Gives the built program, $PROGRAM, one pipe or file under several names.
. "$(dirname "$0")/helpers.sh"

# This is larger than a pipe, and takes many reads.
seq 200000 > lines
mkfifo pipe
ln -s pipe link
ln pipe hard

# Every line that's written to the pipe has to come out whole, once and in order.
expect_whole_lines() {
  cat lines > pipe &
  timeout 20 "$PROGRAM" "$@" < pipe 3<&0 > out 2> err && cmp lines out || {
    echo "the lines didn't come through the inputs '$*': $(head -n 1 err)"
    exit 1
  }
  wait
}

names='pipe ./pipe link hard /dev/stdin /dev/fd/3'
for first in $names; do
  for second in $names -; do expect_whole_lines $first /dev/null $second; done
  expect_whole_lines - $first
done
expect_whole_lines $names -

# The same goes for a pipe that has no name of its own.
cat lines | "$PROGRAM" - /dev/stdin /dev/fd/0 2> err | cmp lines -

# A file has a place for each reader, so each of its names gives all of it.
ln -s lines same
"$PROGRAM" lines same - < lines > out 2> err
[ "$(sort out | uniq -c | grep -c '^ *3 ')" -eq 200000 ]

# The output is never read back in. The command refuses, before it has written anything.
expect_refusal() {
  cp lines merged
  code=0
  (ulimit -f 20000; eval "$1") 2> err || code=$?
  [ $code = 2 ] && grep -q ' is also the output' err && cmp lines merged || {
    echo "expected a refusal of '$1', but got $code: $(head -n 1 err)"
    exit 1
  }
}

: > merged
ln -s merged merged_link
ln merged merged_hard
for name in merged ./merged merged_link merged_hard - /dev/stdin /dev/fd/3 /dev/stdout; do
  expect_refusal '"$PROGRAM" lines $name < merged 3<&0 >> merged'
  expect_refusal '"$PROGRAM" $name lines < merged 3<&0 1<> merged'
done
expect_refusal '{ read -r header; "$PROGRAM"; } < merged >> merged'
for name in $names -; do
  expect_refusal 'timeout -s KILL 20 "$PROGRAM" lines $name 1<> pipe < pipe 3<&0'
done

# An output that the shell has just emptied is harmless, as in `*.log > merged.log`.
"$PROGRAM" lines merged > merged 2> err
cmp lines merged

# Nor does a device, such as a terminal, read back what's written to it.
"$PROGRAM" lines - < /dev/null > /dev/null 2> err

# Nor is the report of an earlier run passed on.
mkdir logs
echo a > logs/a.log
"$PROGRAM" logs/*.log > out 2>> logs/err.log
code=0
"$PROGRAM" logs/*.log > out 2>> logs/err.log || code=$?
[ $code = 2 ] && [ ! -s out ] || { echo "a report came out as: $(tail -n 1 out)"; exit 1; }
[ "$(tail -n 1 logs/err.log)" = 'credit-ring: the input logs/err.log is also standard error' ]
