#!/bin/sh
# Runs the built program, $PROGRAM, on real files.
set -eu
cd -P .

# Runs the program, saves what it prints in the files out and err, and checks its exit code.
expect_exit() {
  expected_code=$1
  shift
  code=0
  "$PROGRAM" "$@" > out 2> err || code=$?
  if [ "$code" != "$expected_code" ]; then
    echo "$*: expected exit code $expected_code, but got $code: $(cat out err)"
    exit 1
  fi
}

mkdir w
echo '{"lessons": [{"name": "a", "examples": ["a.py"], "exercises": [{"name": "b", "solution": "b.py"}]}]}' > w/workshop.json

# The workshop's code isn't run, and Python's warnings about it aren't passed on.
printf '%s\n' 'open("ran", "w")' 'exit("\d")' > w/a.py
cp w/a.py w/b.py
expect_exit 0 check w
test ! -e ran
test ! -e w/ran
test ! -s err

echo 'x[1:]' > w/b.py
expect_exit 1 check w
grep -qxF 'b.py:1: exercise b needs slicing, which no lesson teaches' out

# A report that couldn't be written isn't taken for a verdict.
code=0
"$PROGRAM" check w > /dev/full 2> err || code=$?
test "$code" = 2
grep -qF 'taught: the output is incomplete' err

# A link can't lead out of the workshop's folder, and the refusal says that and nothing else.
expect_outside() {
  expect_exit 2 check "$1"
  echo "taught: $2 leads outside the workshop's folder, through a link" | diff - err
}

mkdir w/d beside
ln -s w alias
ln -s .. w/up
ln -s ../../outside.py w/d/out.py
mv w/b.py outside.py
cp outside.py w/d/in.py
for target in ../outside.py ../missing.py ../w/d/in.py up/outside.py d/out.py \
    "$PWD/outside.py" "$PWD/w/../outside.py" "$PWD/beside/../outside.py"; do
  ln -sf "$target" w/b.py
  for folder in w alias "$PWD/w" beside/../w; do expect_outside "$folder" b.py; done
done

# One that stays inside is followed.
for target in d/in.py ./d/../d//in.py "$PWD/w/d/in.py" "$PWD/w/d/../d/in.py"; do
  ln -sf "$target" w/b.py
  for folder in w alias "$PWD/w" beside/../w; do expect_exit 1 check "$folder"; done
done

# It may spell the folder as the command line does.
for folder in alias beside/../w; do
  ln -sf "$PWD/$folder/d/in.py" w/b.py
  expect_exit 1 check "$folder"
done

# So only the runtime can judge this one, and its paragraph comes first, as README.md says.
ln -sf "$PWD/beside/w/in.py" w/b.py
expect_exit 2 check w
test "$(tail -n 1 err)" = "taught: b.py leads outside the workshop's folder, through a link"

mv w/workshop.json outside.json
ln -s ../outside.json w/workshop.json
expect_outside w workshop.json

# A folder's examples are read, but not its solution, its other files or an editor's lock.
mkdir -p f/a/old.py
echo '{"lessons": [{"name": "a", "examples": ["a"], "exercises": [{"name": "b", "solution": "a/b.py"}]}]}' > f/workshop.json
echo 'x[y]' > f/a/é.PY
printf '%s\n' 'x[y]' 'x[y:]' > f/a/b.py
ln -s nobody@nowhere f/a/.#b.py
ln -s ../../outside.py f/a/data.csv
echo 'x[y:]' > "f/a/$(printf '\351').txt"
expect_exit 1 check f
printf '%s\n' 'a/b.py:2: exercise b needs slicing, which no lesson teaches' \
  '1 early use and 0 overloaded lessons.' | diff - out
test ! -s err

# An example that can't be read or named isn't passed over.
ln -s ../../outside.py f/a/c.py
expect_outside f a/c.py
rm f/a/c.py
mkfifo f/a/c.py
expect_exit 2 check f
grep -qF "f/a/c.py: it's a pipe" err
echo 'x[y:]' > "f/a/$(printf '\351').py"
expect_exit 2 check f
grep -qF "a/\\x{e9}.py: an example's name has to be UTF-8" err

mv f/a beside/a
ln -s ../beside/a f/a
expect_outside f a
