#!/bin/sh
# Runs the built program, $PROGRAM, on real files.
set -eu

# Runs the program, saves what it prints in the files out and err, and checks its exit code.
expect_exit() {
  expected_code=$1
  shift
  code=0
  "$PROGRAM" "$@" > out 2> err || code=$?
  if [ "$code" != "$expected_code" ]; then
    echo "$*: expected exit code $expected_code, but got $code: $(cat out err)"
    exit 1
  fi
}

mkdir w
echo '{"lessons": [{"name": "a", "examples": ["a.py"], "exercises": [{"name": "b", "solution": "b.py"}]}]}' > w/workshop.json

# The workshop's code isn't run, and Python's warnings about it aren't passed on.
printf '%s\n' 'open("ran", "w")' 'exit("\d")' > w/a.py
cp w/a.py w/b.py
expect_exit 0 check w
test ! -e ran
test ! -e w/ran
test ! -s err

echo 'x[1:]' > w/b.py
expect_exit 1 check w
grep -qxF 'b.py:1: exercise b needs slicing, which no lesson teaches' out

# A report that couldn't be written isn't taken for a verdict.
code=0
"$PROGRAM" check w > /dev/full 2> err || code=$?
test "$code" = 2
grep -qF 'taught: the output is incomplete' err

# A link can't lead out of the workshop's folder, and the refusal says that and nothing else.
mv w/b.py outside.py
ln -s ../outside.py w/b.py
expect_exit 2 check w
echo "taught: b.py leads outside the workshop's folder, through a link" | diff - err
