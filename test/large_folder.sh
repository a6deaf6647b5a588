#!/bin/sh
# One lesson's folder has 5,000 examples, as many data files, and the solutions of 1,000 exercises.
# Only the last example shows slicing, and only the solutions have a list.
set -eu

python3 - <<'END'
import json
import os

os.mkdir("all")
for n in range(5000):
    with open(f"all/{n}.py", "w") as file:
        file.write("x[y:]\n" if n == 999 else "x\n")
    with open(f"all/{n}.csv", "w") as file:
        file.write("1,3 mm\n")
for n in range(1000):
    with open(f"all/e{n}.py", "w") as file:
        file.write("[x[y:]]\n")

exercises = [{"name": f"e{n}", "solution": f"all/e{n}.py"} for n in range(1000)]
with open("workshop.json", "w") as file:
    json.dump({"lessons": [{"name": "all", "examples": ["all"], "exercises": exercises}]}, file)
END

"$PROGRAM" check . > out || test $? = 1
test "$(grep -c 'needs list, which no lesson teaches$' out)" = 1000
test "$(tail -n 1 out)" = '1,000 early uses and 0 overloaded lessons.'
