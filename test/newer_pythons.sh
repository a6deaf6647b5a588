#!/bin/sh
# Python 3.12 added type statements, and parses f-strings in a new way. So this runs the tests of
# those with each newer Python that's installed. To run every test with one, set PYTHON for stet test.
set -eu
cd "$(dirname "$0")/.."

is_any_installed=false
for version in 3.12 3.13; do
  # pyenv only starts a version that's asked for.
  python=$(PYENV_VERSION=$version "python$version" -c 'import sys; print(sys.executable)') || continue
  is_any_installed=true
  PYTHON=$python stet test src/recognition/format_specs.tests src/recognition/type_hints.tests
done

$is_any_installed || echo "neither Python 3.12 nor 3.13 is installed" > "$SKIP_FILE"
