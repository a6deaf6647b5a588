#!/bin/sh
# Runs each command on a workshop far larger than any real one: 2,000 lessons, 200 concepts of its
# own, and an example of 50,000 lines. Lesson n shows the concept c(n % 200), which exercise n needs.
set -eu

python3 - <<'END'
import json

concepts = [{"name": f"c{n}", "patterns": [f"Name(id='f{n}')"]} for n in range(200)]
for n in range(200):
    with open(f"{n}.py", "w") as file:
        file.write(f"for x in y:\n    f{n}(x[1:])\n" * (25_000 if n == 0 else 1))
with open("short.py", "w") as file:
    file.write("f0\n")

lessons = []
for n in range(2000):
    solution = f"{n % 200}.py" if n % 200 else "short.py"
    examples = [solution if n else "0.py"]
    lessons.append({"name": f"l{n}", "examples": examples, "exercises": [{"name": f"e{n}", "solution": solution}]})
with open("workshop.json", "w") as file:
    json.dump({"concepts": concepts, "lessons": lessons}, file)
END

"$PROGRAM" check . > out
test "$(cat out)" = '0 early uses and 0 overloaded lessons.'

"$PROGRAM" skip . $(seq -f 'l%g' 0 999) > out
grep -qx 'c199 is now introduced by lesson l1199' out

"$PROGRAM" plan . $(seq -f 'e%g' 0 1999) > out
grep -qx '2200. exercise e1999' out
grep -qx 'This takes 200 of 2,000 lessons.' out

"$PROGRAM" concepts . > out
grep -qx 'c199  *lesson l199' out
