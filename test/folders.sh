#!/bin/sh
# Reads a folder of examples from a real disk, which can have pipes and names that aren't UTF-8.
set -eu
. "$(dirname "$0")/helpers.sh"

mkdir beside
echo 'x[1:]' > outside.py

# A folder's examples are read, but not its solution, its other files or an editor's lock.
mkdir -p f/a/old.py
echo '{"lessons": [{"name": "a", "examples": ["a"], "exercises": [{"name": "b", "solution": "a/b.py"}]}]}' > f/workshop.json
echo 'x[y]' > f/a/é.PY
printf '%s\n' 'x[y]' 'x[y:]' > f/a/b.py
ln -s nobody@nowhere f/a/.#b.py
ln -s ../../outside.py f/a/data.csv
echo 'x[y:]' > "f/a/$(printf '\351').txt"
expect_exit 1 check f
printf '%s\n' 'a/b.py:2: exercise b needs slicing, which no lesson teaches' \
  '1 early use and 0 overloaded lessons.' | diff - out
test ! -s err

# An example that can't be read or named isn't passed over.
ln -s ../../outside.py f/a/c.py
expect_outside f a/c.py
rm f/a/c.py
mkfifo f/a/c.py
expect_exit 2 check f
grep -qF "f/a/c.py: it's a pipe" err
echo 'x[y:]' > "f/a/$(printf '\351').py"
expect_exit 2 check f
grep -qF "a/\\x{e9}.py: an example's name has to be UTF-8" err

mv f/a beside/a
ln -s ../beside/a f/a
expect_outside f a
