#!/bin/sh
# Runs the commands that README.md shows, on the workshops in example/, and compares their output.
set -eu
project=$(cd "$(dirname "$0")/.." && pwd)

# They run as they're written, where README.md's build would have put the program.
ln -s "$project/example" example
mkdir tmp
ln -s "$PROGRAM" tmp/taught

sed -n '/^    \$ /,/^$/p' "$project/README.md" | sed -n 's/^    //p' > expected
test -s expected
sed -n 's/^\$ //p' expected | while read -r command; do
  echo "\$ $command"
  # Exit code 1 means that it found problems, which the examples have on purpose.
  $command || test $? = 1
done > actual
diff expected actual
