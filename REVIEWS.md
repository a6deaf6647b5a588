# Reviews

## 2027-01-07, at 79929b2
Two small bugs were found, both only in a build with Python 3.12 or later, which README.md allows. None was found in a build with 3.11.

**Tried,** on the built program:
- Folders: odd spellings of an entry, odd file names and their order, links that stay inside, lead outside or loop, a pipe, a workshop inside a lesson's folder, and 11 ways to name the workshop itself.
- Files: encodings, f-strings over several lines, notebooks that are renamed or cut short, code at the parser's depth limit, and examples called `ast.py` or `json.py`, which weren't run.
- About 50 patterns, misspelled libraries and short names, repeated keys in workshop.json, odd command lines and a full disk.
- Python's own top-level modules as solutions. Builds with 3.11, 3.12 and 3.13 gave the same 7,343 early uses in 168 of them. In 167, all 222 uses of library names agreed with a separate model.
- Size: each command takes under 6 s on 1,500 lessons with 15,000 library names, and `check` takes 14 s on a file of 50,000 lines.

### Bugs
Both were seen with Python 3.12.1 and 3.13.0, first in PATH for `stet build`. Each workshop has one lesson, with the example `e.py` and an exercise `x` whose solution is `s.py`.

1. **A type in a `type` statement, or in a type parameter's bound, teaches indexing.**
   - Input: `e.py` is `type V = list[float]`, or `def f[T: list[int]](x): pass`. `s.py` is `items[i]`.
   - Right answer: `x` needs `indexing`, and `check` exits with 1. The example shows only a type, and SPEC.md counts a concept as taught only when an example shows it. NOTES.md already has that rule for the same type in an annotation.
   - What it did: "0 early uses and 0 overloaded lessons.", and exit code 0. The other way round, a solution that's just `type V = list[float]` is said to need `indexing`, while `type V = float` needs nothing at all.
2. **A format spec is reported at the wrong line of an f-string that has several.**
   - Input: `e.py` is `print(f"a{b}")`. `s.py` is the two lines `print(f"""Results` and `mean: {m:.2f}""")`.
   - Right answer: `s.py:1: exercise x needs format-spec`, as a build with 3.11 says. NOTES.md puts it where the f-string begins.
   - What it did: it said `s.py:2`. The verdict is right.

### For the owner to decide
Each of these was seen, and follows from a limit or a rule that README.md or NOTES.md gives.

1. **A folder drops an example that's also an earlier lesson's solution.** Lesson `two` has the folder `l2`, with `b.py` and `recap.py`, and an exercise of lesson `one` has `l2/recap.py` as its solution. Only `recap.py` has a slice. `check` says that an exercise of lesson `two` "needs slicing, which no lesson teaches", and nothing says that a file was left out. With both files listed by hand, that exercise passes, and the ticket asks for the same answers. NOTES.md's open question gives a reason only for a solution that would teach its own exercise, which this one can't.
2. **A spare copy of a solution in a lesson's folder makes its exercise pass.** With `loops/total_v2.py` beside the solution `loops/total.py`, a slice that only those two have gives "0 early uses". So does listing the solution in `examples` by name. Refusing a folder that holds a solution, as the open question suggests, would discourage this layout.
3. **A lesson's notebooks go unread without a word,** if its folder has any `.py` file. A folder with a notebook and an empty `__init__.py` passes as a lesson that introduces nothing. The ticket asks for this, but such a lesson can never be overloaded.
4. **A fragment's library names can go unseen.** With numpy listed and imported, and `numpy.diff` untaught, these solutions pass:
   - `pn.diff(x)`, though rule 6 of NOTES.md says that no workshop passes because a name was misspelled;
   - `np.diff(x)`, where the list has just `numpy`, though the examples say `import numpy as np`;
   - `diff(x)`, with no import or after `from pylab import *`.
5. **A function or a class that's named like its library is misread in a fragment.** With `glob` listed and taught as `from glob import glob`, the solution `glob(p)` needs no library name, and `plan` leaves out the lesson that teaches it. With `datetime` taught as `from datetime import datetime` and `datetime.now()`, the solution `datetime.now()` "needs datetime.now, which no lesson teaches". The entry `datetime.datetime as datetime` is refused, so only an import in the solution helps.
6. **Methods of values aren't checked.** `rng.choice(x)` passes where only `rng.normal(y)` was shown, and so does `la.solve(x)` after `la = np.linalg`.
7. **Some code teaches what it only resembles.** `[0] * n`, `first + last`, `Path("a") / "b"` and `x[-n]` each teach all of `arithmetic`, `layout % count` teaches `//`, and `V = list[float]` teaches indexing. `data[mask]` and `data[np.isnan(data)]` pass with no lesson on masks.

## 2027-01-07, second review, at 9f13a97
One bug was found, in a build with Python 3.11.7. The code hasn't changed since the review above, so its findings still stand.

**Tried,** on the built program, where that review didn't look:
- Files saved while a command runs, 16 commands at once, closed standard streams, Python's environment variables, and the program through a link or without its `.foreign` folder.
- `check`, `skip`, `plan` and `concepts` on 700 drawn workshops with folders and libraries. All agreed with a separate model. Of 266 plans, 6 were one lesson longer than the shortest, which NOTES.md allows.
- About 80 snippets at the edges of the built-in concepts, and library names with unusual Unicode characters.
- Lesson and exercise names that look like paths or options, or that name the folder where an outside link leads. Also 17 odd or broken workshop.json files, and control characters in an `about`.
- Size: an example that holds a table of data takes 2 s at 750 KB, and 42 s and 800 MB at 16 MB. An 80 MB string takes under 2 s.

### Bugs
1. **A solution that's saved while a command runs can be taken for an example, so its exercise passes.**
   - Input: this workshop, which takes half a second to check. `sed -i ''` saves the solution unchanged, by putting a new file in its place, as many editors do.

         mkdir -p w/one w/two
         for i in $(seq 200); do yes 'print(x)' | head -30 > w/one/$i.py; done
         echo 'print(x)' > w/two/e.py
         echo 'print(x[:])' > w/two/s.py
         echo '{"lessons": [{"name": "one", "examples": ["one"]}, {"name": "two",
           "examples": ["two"], "exercises": [{"name": "x", "solution": "two/s.py"}]}]}' > w/workshop.json
         tmp/main check w & sleep 0.1; sed -i '' w/two/s.py; wait $!

   - Right answer: `two/s.py:1: exercise x needs slicing, which no lesson teaches`, and exit code 1, as it says before and after the save. No file's text ever changed, and by rule 1 of NOTES.md a solution teaches nothing. With `two/e.py` listed by hand, the same save does no harm, and the ticket asks for the same answers.
   - What it did: "0 early uses and 0 overloaded lessons.", and exit code 0, in 10 runs of 10. `plan w x` printed "1. lesson two: call, slicing" and "2. exercise x", though no example has a slice. Writing over the file in place does no harm.
   - A real example can be lost in the same way, even where solutions have a folder of their own. Move the solution to `sol/s.py` and add the example `two/f.py` with `y[:]`, so that `check` passes. With `sed -i '' w/sol/s.py w/two/f.py` during the run, it said that no lesson teaches slicing, in 10 runs of 10 on ext4.

### For the owner to decide
Each of these was seen, and none breaks a rule in README.md or NOTES.md as it's meant. They add to the list above.

1. **`skip` exits with 0 when it removes the only lesson that could mend an early use.** Exercise `x` needs slicing, "which isn't taught until lesson two". `skip w two` says that slicing is no longer taught, and "Skipping causes 0 early uses". It doesn't name `x`, which could have been moved later, and now can't be set at all.
2. **A misspelled name in a pattern passes every exercise.** With `Call(func=Name(id='sortd'))`, an untaught `sorted(x)` passes, though rule 6 of NOTES.md, read broadly, forbids that. `concepts` doesn't say whether any file matched. The other way round, `FormattedValue(conversion=_)` matches `f"{x}"` and `ImportFrom(level=_)` matches `from a import b`, so those teach `!r` and relative imports.
3. **A `%%time` cell in an exported notebook goes unread.** The refusal of a notebook says to put its code in a Python file. Exports turn such a cell into `get_ipython().run_cell_magic('time', '', '…')` or into comments, and a loop and a slice in either form pass without a word.
4. **An exercise's tests teach, if they're in a lesson's folder.** `test_s.py` beside the solution `s.py` is an example, so its `assert` lets the solution use one.
5. **More code teaches what it only resembles.**
   - `d[(1, 2)]`, a dictionary with a tuple as its key, teaches `multi-axis-indexing`. As a solution, it's said to need that, though dictionaries, tuples and indexing were taught.
   - `if __name__ == "__main__":` teaches `if` and `comparison`.
   - `("x = %d, " + "y = %d") % (x, y)` teaches `//`, though the same left side counts as text for `+`.
   - `a[::2]` is enough for `a[::-1]`, and `a[(a > 0) * (a < 3)]` isn't a mask.
6. **A lesson can introduce any number of one library's names.** One with 60 new numpy names passes a limit of 3.

One line of NOTES.md is loose. It puts a combination "where the enclosing statement begins", but a `nested-list` on a statement's second line is reported on that line, which is more useful.
