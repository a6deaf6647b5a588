# Notes

## Open questions about the spec
None.

## Rules that must always hold
1. A concept counts as taught only when a lesson's example shows it, or it's declared as prior knowledge. A model solution teaches nothing, and a folder leaves out the solutions of all lessons. But a solution that `examples` lists by name is an example too, and teaches.
2. Every use of a concept before it's taught is reported, and nothing else is called an early use.
3. Each concept has at most one first introduction, and prior knowledge has none.
4. A proposed course never sets an exercise before all its concepts are taught, including the library names that it uses.
5. A proposed course has every exercise that was asked for, and no lesson that it could do without.
6. A workshop never passes on a file whose code wasn't read, so it never passes on a notebook, whatever the file is called. Nor does it pass because one of these was misspelled, since each is refused: a field of workshop.json, a catalog's concept in `prior_knowledge`, a library or a short name in `libraries`, a kind of node or a field in a pattern, and a lesson or an exercise on the command line. Other misspellings aren't refused, such as `pn.diff(x)` in a solution, or a name in quotes in a pattern.
7. The workshop's code is only read. It's never run or changed.
8. The order of an index's parts, and the axis that it's in, never change whether it's a mask. The order and bracketing of a run of `+` never change which concepts it has.
9. These never teach what they only resemble. A type or a format spec never does. A `%` with text in quotes on its left never teaches division. A `+` or `*` with text on either side never teaches arithmetic, and arithmetic never teaches it.
10. How a library name is imported or shortened never changes which concept it is. A name that one file imports from a listed library is never silently taken for something else in a file that gives it no meaning.
11. An import alone, or a file's own variable, never teaches a library name.
12. A folder gives the same answers as listing its examples by hand, sorted by character code, whatever order its files were made in.
13. Saving a file unchanged never gives a wrong answer.

## Other rules
### What counts as a concept
- A combination is a concept of its own. Two loops side by side don't teach nested loops.
- Any call of a name after a dot is a `method-call`, even `np.zeros(n)`, since it's one form of syntax to a learner.
- Comments and a file's own docstring have no concepts, so a solution can state its task there.
- Syntax and library names count even in a `case`, or in code that would never run.

### Which line is reported
- A concept is reported once for each exercise, at the first line that has it. On one line, library names come after the other concepts, sorted by character code.
- A combination of statements, an `else` or an `elif` is reported where the enclosing statement begins, and an `elif` encloses what follows it.
- An operator or a combination of expressions is reported where that expression begins. So a `nested-list` is reported at its own line, and not its statement's. A comprehension's `if` or an f-string's format spec is reported where the comprehension or the f-string begins.
- A docstring, a decorator, or a default or starred parameter is reported at the line of its `def`, `lambda` or `class`.
- A library name is reported where its run of dotted names begins, even in a decorator.

### Libraries
- A module inside a library is a library name too, so `help(plt)` uses `matplotlib.pyplot`. Assigning to a name after a dot, as in `np.pi = 3`, uses it.
- Whatever binds a name gives it a meaning, including a `for`, a `with`, an `except`, a `case` and a method's `def`. `del`, `global` and `nonlocal` give it none, and don't use it. A relative import is never from a library.
- An entry of `libraries` is written as it would be after `import`, with one module, and may be repeated. It gives a meaning to its library's name too, so `numpy.linalg as numpy` is refused.
- Using a short name alone, as in `help(np)`, is enough to show that it isn't misspelled, but using it in a type annotation isn't.
- With `numpy` listed, one of the workshop's own concepts may still be called `numpy`, and then counts apart from the library's names.

### Skipping and planning
- A concept that `skip` shows as lost or moved isn't itself a problem, and doesn't change the exit code.
- A plan prefers the lesson that introduces a concept to a later one that also shows it, and includes an exercise's own lesson only if that's necessary. Exercises that are ready at the same point keep the workshop's order.
- A plan may include a lesson that the whole workshop already overloads. It says so, and still exits with 0.

### Names and patterns
- No two concepts may share a name, including the built-in ones.
- A name can't be blank or have control characters. So an example in a folder is refused if its name has any, or isn't UTF-8.
- A name on the command line has to match in letter case and spaces too. One that begins with `-` goes after `--`.
- A name in a pattern or in `libraries`, or a library name in `prior_knowledge`, is respelled as Python respells names, so the micro sign and the Greek µ are the same.
- One impossible part is enough for a pattern to be refused, even after `|` or `not`.

### Files and folders
- A workshop's files are plain Python, so IPython's `%` commands aren't supported.
- A notebook's JSON is read as Python's json module reads it, so it may have `NaN` or a repeated key.
- A listed path can't have `..` as a part, even if it stays inside the folder. A link may have one, but leads outside if it leaves the folder at all, even to come back.
- A folder leaves out a solution whatever path or link leads to it. A copy of a solution is an example, and a link becomes a copy if an editor saves it by putting a new file in its place.
- An entry of `examples` is a folder if it leads to one, whatever it's called. `.` is the workshop's own. Inside a folder, a link to a folder is passed over as a folder is, but a link named like an example is refused if it's broken or leads outside.

### Which refusal comes first
- A file that changed during the run is reported in place of any other refusal, which the change may have caused. A new time is enough of a change.
- The first file that's a notebook, or can't be read or parsed, stops the command. A path with `..` is refused for that, even if it's a notebook's.
- A library that no file imports is reported before a short name that none has.
- A fragment is refused last, even after an unknown lesson or exercise on the command line. The use that's named is the first, lesson by lesson, examples before solutions, and from left to right on a line.
