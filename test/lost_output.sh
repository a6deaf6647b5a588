#!/bin/sh
# A report is printed with its verdict, but one that couldn't be written isn't taken for a verdict.
set -eu
. "$(dirname "$0")/helpers.sh"

write_workshop
expect_exit 1 check w
grep -qxF 'b.py:1: exercise b needs slicing, which no lesson teaches' out

code=0
"$PROGRAM" check w > /dev/full 2> err || code=$?
test "$code" = 2
grep -qF 'taught: the output is incomplete' err
