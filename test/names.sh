#!/bin/sh
# Gives the built program, $PROGRAM, one pipe or file under several names.
set -eu

# This is larger than a pipe, and takes many reads.
seq 200000 > lines
mkfifo pipe
ln -s pipe link

# Every line that's written to the pipe has to come out whole, once and in order.
expect_whole_lines() {
  cat lines > pipe &
  timeout 20 "$PROGRAM" "$@" < pipe 3<&0 > out 2> err && cmp lines out || {
    echo "the lines didn't come through the inputs '$*': $(head -n 1 err)"
    exit 1
  }
  wait
}

expect_whole_lines pipe link
