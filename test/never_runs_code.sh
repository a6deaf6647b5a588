#!/bin/sh
# The workshop's code isn't run, and Python's warnings about it aren't passed on.
set -eu
. "$(dirname "$0")/helpers.sh"

write_workshop
printf '%s\n' 'open("ran", "w")' 'exit("\d")' > w/a.py
cp w/a.py w/b.py
expect_exit 0 check w
test ! -e ran
test ! -e w/ran
test ! -s err
