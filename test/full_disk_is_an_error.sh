#!/bin/sh
# A full disk under the output fails the run, as a closed output does.
. "$(dirname "$0")/helpers.sh"

if [ ! -c /dev/full ]; then
  echo 'there is no /dev/full' > "$SKIP_FILE"
  exit
fi

seq -f 'a%.0f' 1000000 > a
"$PROGRAM" a > /dev/full 2> err &
pid=$!
expect_exit 3
grep -q '^credit-ring: messages were lost: ' err
