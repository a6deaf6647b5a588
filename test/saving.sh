#!/bin/sh
# Saves files unchanged while check runs, on a real disk, which may give a new file an old inode.
set -eu

python3 - <<'END'
import json
import os
import subprocess
import time
from pathlib import Path

for folder in ["one", "two", "sol"]:
    os.mkdir(folder)
for n in range(200):
    Path(f"one/{n}.py").write_text("print(x)\n" * 30)
Path("two/e.py").write_text("print(x)\n")


def expect_answer(solution, saved, right):
    two = {"name": "two", "examples": ["two"], "exercises": [{"name": "x", "solution": solution}]}
    Path("workshop.json").write_text(json.dumps({"lessons": [{"name": "one", "examples": ["one"]}, two]}))
    changed = "taught: {} changed while the workshop was being read, so run the command again\n"
    for delay in [0, 0.1, 0.2, 0.4]:
        run = subprocess.Popen(
            [os.environ["PROGRAM"], "check", "."], stdout=subprocess.PIPE, stderr=subprocess.STDOUT, text=True
        )
        time.sleep(delay)
        for file in saved:
            Path("new").write_text(Path(file).read_text())
            os.replace("new", file)
        answer = (run.communicate()[0], run.returncode)
        assert answer == right or answer in [(changed.format(file), 2) for file in saved], answer


Path("two/s.py").write_text("print(x[:])\n")
early = "two/s.py:1: exercise x needs slicing, which no lesson teaches\n1 early use and 0 overloaded lessons.\n"
expect_answer("two/s.py", ["two/s.py"], (early, 1))

os.rename("two/s.py", "sol/s.py")
Path("two/f.py").write_text("y[:]\n")
expect_answer("sol/s.py", ["sol/s.py", "two/f.py"], ("0 early uses and 0 overloaded lessons.\n", 0))
END
