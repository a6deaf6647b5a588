# For the scripts that run the built program, $PROGRAM, on real files.

# Runs the program, saves what it prints in the files out and err, and checks its exit code.
expect_exit() {
  expected_code=$1
  shift
  code=0
  "$PROGRAM" "$@" > out 2> err || code=$?
  if [ "$code" != "$expected_code" ]; then
    echo "$*: expected exit code $expected_code, but got $code: $(cat out err)"
    exit 1
  fi
}

# Checks that a workshop is refused for this file's link, and that the refusal says nothing else.
expect_outside() {
  expect_exit 2 check "$1"
  echo "taught: $2 leads outside the workshop's folder, through a link" | diff - err
}

# Writes the workshop w, whose example a.py is empty, and whose solution b.py has an early use.
write_workshop() {
  mkdir w
  echo '{"lessons": [{"name": "a", "examples": ["a.py"], "exercises": [{"name": "b", "solution": "b.py"}]}]}' > w/workshop.json
  : > w/a.py
  echo 'x[1:]' > w/b.py
}
