#!/bin/sh
# With a library, there's no end to the concepts. Each of 1,000 lessons introduces five names, and
# the first introduces 10,000, which count as one.
set -eu

python3 - <<'END'
import json

lessons = []
for n in range(1000):
    with open(f"{n}.py", "w") as file:
        file.write("import numpy\n")
        file.writelines(f"np.m{n}.f{k}(x)\n" for k in range(10_000 if n == 0 else 5))
    lessons.append({"name": f"l{n}", "examples": [f"{n}.py"], "exercises": [{"name": f"e{n}", "solution": f"{n}.py"}]})
with open("workshop.json", "w") as file:
    json.dump({"libraries": ["numpy as np"], "lessons": lessons}, file)
END

"$PROGRAM" plan . $(seq -f 'e%g' 0 999) > out
grep -qxF '1999. lesson l999: numpy (m999.f0, m999.f1, m999.f2, m999.f3, m999.f4)' out
test "$(wc -l < out)" = 2001

"$PROGRAM" concepts . > out
test "$(grep -c '^numpy\.' out)" = 14995
