#!/bin/sh
# Gives the built program, $PROGRAM, a file on standard input after the shell has read its header.
. "$(dirname "$0")/helpers.sh"

# Empties the file once the first message is out. The consumer is stalled until then.
expect_shorter() {
  seq 1000000 > f
  { code=0; eval "$1" 2> err || code=$?; echo $code > code; } |
    { read -r first; : > f; echo "$first"; cat; } > out
  [ "$(cat code)" = 1 ] && grep -q '^credit-ring: .*: the file got shorter' err || {
    echo "expected an error from '$1', but got $(cat code): $(head -n 1 err)"
    exit 1
  }
  seq "$2" 1000000 | head -n "$(wc -l < out)" | cmp - out
}

expect_shorter '{ read -r header; "$PROGRAM"; } < f' 2
expect_shorter '"$PROGRAM" < f' 1
expect_shorter '"$PROGRAM" <> f' 1

# Piping the messages back into the file adds one copy of them.
seq 100000 > f
(ulimit -f 20000; { read -r header; "$PROGRAM" 2> err; } < f | cat >> f)
{ seq 100000; seq 2 100000; } | cmp - f

# A stop signal ends the reading, and leaves no gap and no part of a line.
seq 1000000 > f
mkfifo stalled
{ read -r header; exec "$PROGRAM"; } < f > stalled 2> err &
pid=$!
{ read -r first; kill -TERM $pid; sleep 0.5; echo "$first"; cat; } < stalled > out
expect_exit 143
count=$(wc -l < out)
[ "$count" -lt 999999 ]
seq 2 $((count + 1)) | cmp - out
