# Reviews

## 2027-01-07, at 79929b2
Two small bugs were found, both only in a build with Python 3.12 or later, which README.md allows. None was found in a build with 3.11.

**Tried,** on the built program:
- Folders: odd spellings of an entry, odd file names and their order, links that stay inside, lead outside or loop, a pipe, a workshop inside a lesson's folder, and 11 ways to name the workshop itself.
- Files: encodings, f-strings over several lines, notebooks that are renamed or cut short, code at the parser's depth limit, and examples called `ast.py` or `json.py`, which weren't run.
- About 50 patterns, misspelled libraries and short names, repeated keys in workshop.json, odd command lines and a full disk.
- Python's own top-level modules as solutions. Builds with 3.11, 3.12 and 3.13 gave the same 7,343 early uses in 168 of them. In 167, all 222 uses of library names agreed with a separate model.
- Size: each command takes under 6 s on 1,500 lessons with 15,000 library names, and `check` takes 14 s on a file of 50,000 lines.

### Bugs
Both were seen with Python 3.12.1 and 3.13.0, first in PATH for `stet build`. Each workshop has one lesson, with the example `e.py` and an exercise `x` whose solution is `s.py`.

1. **A type in a `type` statement, or in a type parameter's bound, teaches indexing.**
   - Input: `e.py` is `type V = list[float]`, or `def f[T: list[int]](x): pass`. `s.py` is `items[i]`.
   - Right answer: `x` needs `indexing`, and `check` exits with 1. The example shows only a type, and SPEC.md counts a concept as taught only when an example shows it. NOTES.md already has that rule for the same type in an annotation.
   - What it did: "0 early uses and 0 overloaded lessons.", and exit code 0. The other way round, a solution that's just `type V = list[float]` is said to need `indexing`, while `type V = float` needs nothing at all.
2. **A format spec is reported at the wrong line of an f-string that has several.**
   - Input: `e.py` is `print(f"a{b}")`. `s.py` is the two lines `print(f"""Results` and `mean: {m:.2f}""")`.
   - Right answer: `s.py:1: exercise x needs format-spec`, as a build with 3.11 says. NOTES.md puts it where the f-string begins.
   - What it did: it said `s.py:2`. The verdict is right.

### For the owner to decide
Each of these was seen, and follows from a limit or a rule that README.md or NOTES.md gives.

1. **A folder drops an example that's also an earlier lesson's solution.** Lesson `two` has the folder `l2`, with `b.py` and `recap.py`, and an exercise of lesson `one` has `l2/recap.py` as its solution. Only `recap.py` has a slice. `check` says that an exercise of lesson `two` "needs slicing, which no lesson teaches", and nothing says that a file was left out. With both files listed by hand, that exercise passes, and the ticket asks for the same answers. NOTES.md's open question gives a reason only for a solution that would teach its own exercise, which this one can't.
2. **A spare copy of a solution in a lesson's folder makes its exercise pass.** With `loops/total_v2.py` beside the solution `loops/total.py`, a slice that only those two have gives "0 early uses". So does listing the solution in `examples` by name. Refusing a folder that holds a solution, as the open question suggests, would discourage this layout.
3. **A lesson's notebooks go unread without a word,** if its folder has any `.py` file. A folder with a notebook and an empty `__init__.py` passes as a lesson that introduces nothing. The ticket asks for this, but such a lesson can never be overloaded.
4. **A fragment's library names can go unseen.** With numpy listed and imported, and `numpy.diff` untaught, these solutions pass:
   - `pn.diff(x)`, though rule 6 of NOTES.md says that no workshop passes because a name was misspelled;
   - `np.diff(x)`, where the list has just `numpy`, though the examples say `import numpy as np`;
   - `diff(x)`, with no import or after `from pylab import *`.
5. **A function or a class that's named like its library is misread in a fragment.** With `glob` listed and taught as `from glob import glob`, the solution `glob(p)` needs no library name, and `plan` leaves out the lesson that teaches it. With `datetime` taught as `from datetime import datetime` and `datetime.now()`, the solution `datetime.now()` "needs datetime.now, which no lesson teaches". The entry `datetime.datetime as datetime` is refused, so only an import in the solution helps.
6. **Methods of values aren't checked.** `rng.choice(x)` passes where only `rng.normal(y)` was shown, and so does `la.solve(x)` after `la = np.linalg`.
7. **Some code teaches what it only resembles.** `[0] * n`, `first + last`, `Path("a") / "b"` and `x[-n]` each teach all of `arithmetic`, `layout % count` teaches `//`, and `V = list[float]` teaches indexing. `data[mask]` and `data[np.isnan(data)]` pass with no lesson on masks.
