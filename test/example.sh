#!/bin/sh
# Runs the commands that README.md shows, on the workshop in example/, and compares their output.
set -eu
project=$(cd "$(dirname "$0")/.." && pwd)

sed -n '/^    \$ taught /,/^$/p' "$project/README.md" | sed -n 's/^    //p' > expected
test -s expected
sed -n 's/^\$ taught //p' expected | while read -r arguments; do
  echo "\$ taught $arguments"
  # Exit code 1 means that it found problems, which the example has on purpose.
  (cd "$project" && "$PROGRAM" $arguments) || test $? = 1
done > actual
diff expected actual
