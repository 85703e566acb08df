#!/bin/sh
# A pipe is read once, however many of its names are given. A file is read once for each.
. "$(dirname "$0")/helpers.sh"

# This is larger than a pipe, and takes many reads.
seq 200000 > lines
mkfifo pipe
ln -s pipe link
ln pipe hard

# Every line that's written to the pipe has to come out whole, once and in order.
expect_whole_lines() {
  cat lines > pipe &
  timeout 20 "$PROGRAM" "$@" < pipe 3<&0 > out 2> err && cmp lines out ||
    fail "the lines didn't come through the inputs '$*': $(head -n 1 err)"
  wait
}

names='pipe ./pipe link hard /dev/stdin /dev/fd/3'
for first in $names; do
  for second in $names -; do expect_whole_lines $first /dev/null $second; done
  expect_whole_lines - $first
done
expect_whole_lines $names -

# The same goes for a pipe that has no name of its own.
cat lines | "$PROGRAM" - /dev/stdin /dev/fd/0 2> err | cmp lines -

# A file has a place for each reader, so each of its names gives all of it.
ln -s lines same
"$PROGRAM" lines same - < lines > out 2> err
[ "$(sort out | uniq -c | grep -c '^ *3 ')" -eq 200000 ]
