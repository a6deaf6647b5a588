# Notes

## Open questions about the spec
None.

## Rules that must always hold
1. A concept counts as taught only when a lesson's example shows it, or it's declared as prior knowledge. A model solution teaches nothing, and a folder leaves out the solutions of all lessons. But a solution that `examples` lists by name is an example too, and teaches.
2. Every use of a concept before it's taught is reported, and nothing else is called an early use.
3. Each concept has at most one first introduction, and prior knowledge has none.
4. A proposed course never sets an exercise before all its concepts are taught.
5. A proposed course has every exercise that was asked for, and no lesson that it could do without.
6. A workshop never passes on a file whose code wasn't read, or because a name was misspelled. So it never passes on a notebook, whatever the file is called.
7. The workshop's code is only read. It's never run or changed.
8. Whether an index is a mask doesn't depend on the order of its parts, or on which axis it's in.
9. Showing how to format text never teaches division, where that text is in quotes on the left of the `%`.
10. A `+` or `*` with text on either side never teaches arithmetic, and arithmetic never teaches it.
11. The order and bracketing of a run of `+` don't change which concepts it has.
12. How a library name is imported or shortened never changes which concept it is.
13. An import alone, or a file's own variable, never teaches a library name.
14. A proposed course never sets an exercise before the library names that it uses are taught.
15. A folder gives the same answers as listing its examples by hand, sorted by character code.
16. No answer depends on the order in which a folder's files were made.
17. A name that one file imports from a listed library is never silently taken for something else in a file that gives it no meaning.
18. Saving a file unchanged never gives a wrong answer.
19. A type or a format spec never teaches what it only resembles.

## Other rules
- A lesson's exercises come after all of its examples, so they may use what it introduces.
- A lesson introduces too much if it has more than 6 new concepts, unless the instructor sets another limit. All of its new names from one library count as one, there and wherever `skip` or `plan` asks whether it introduces more than before.
- A concept is reported once for each exercise, at the first line that has it. For a combination, an `else` or an `elif`, that's where the enclosing statement begins, and an `elif` encloses what follows it. For an operator, it's where the expression begins, and for a docstring, or a default or starred parameter, it's the line of the `def`, `lambda` or `class`. For a comprehension's `if` or an f-string's format spec, it's where the comprehension or the f-string begins.
- A decorator is reported at its `def` or `class`, and not at its own line.
- Any call of a name after a dot is a `method-call`, even `np.zeros(n)`, since it's one form of syntax to a learner.
- Joining or repeating a list, as in `[0] * n`, is arithmetic.
- A combination is a concept of its own. Two loops side by side don't teach nested loops.
- Comments and a file's own docstring have no concepts, so a solution can state its task there.
- Syntax and library names count wherever they're written, even in a `case` or in code that would never run, but syntax doesn't count inside a type annotation.
- A library name inside a type annotation doesn't count. So `def f(a: np.ndarray)` neither teaches nor needs `numpy.ndarray`, and doesn't use the short name `np`.
- A library name is reported at the line where its run of dotted names begins, even in a decorator. On one line, library names come after the other concepts, sorted by character code.
- A module inside a library is a library name too, so `help(plt)` uses `matplotlib.pyplot`. Assigning to a name after a dot, as in `np.pi = 3`, uses it.
- Whatever binds a name gives it a meaning, including a `for`, a `with`, an `except`, a `case` and a method's `def`. `del`, `global` and `nonlocal` give it none, and don't use it. A relative import is never from a library.
- An entry of `libraries` is written as it would be after `import`, with one module, and may be repeated. It gives a meaning to its library's name too, so `numpy.linalg as numpy` is refused.
- A short name is refused unless some example or solution imports exactly its module under that name, or uses the name without giving it a meaning. Using it alone, as in `help(np)`, will do. A library that no file imports is reported first.
- A fragment that's refused for a name is reported after every other refusal, even that of an unknown lesson or exercise on the command line. Its first such use is found lesson by lesson, examples before solutions, and from left to right on a line.
- With `numpy` listed, none of the workshop's own concepts may begin with `numpy.`. One may be called `numpy`, and then counts apart from the library's names.
- `skip` reports a lesson that's overloaded anyway only if skipping adds to it. A concept that's lost or moved isn't itself a problem, and doesn't change the exit code.
- A lesson is necessary if leaving it out would leave a wanted exercise with an untaught concept, or would overload a later lesson. No lesson of a proposed course can be left out, but another choice of lessons may be shorter.
- A plan keeps its lessons in the workshop's order, and prefers the lesson that introduces a concept to a later one that also shows it.
- A plan includes an exercise's own lesson only if that's necessary. Exercises that are ready at the same point keep the workshop's order, and one that's named twice is set once.
- A plan may include a lesson that the whole workshop already overloads, but never adds to it. It says so, and still exits with 0.
- No two lessons may share a name, nor two exercises, nor two concepts, including the built-in ones. A name can't be blank or have control characters.
- A name on the command line has to match exactly, in letter case and spaces too. One that begins with `-` goes after `--`.
- An unknown field in workshop.json is refused, and so is an unknown concept, lesson or exercise, or an unknown kind of node or field in a pattern. One impossible part is enough for a pattern to be refused, even after `|` or `not`.
- A name in a pattern or in `libraries`, or a library name in `prior_knowledge`, is respelled as Python respells names, so the micro sign and the Greek µ are the same.
- A notebook's JSON is read as Python's json module reads it, so it may have `NaN` or a repeated key.
- A listed path can't have `..` as a part, even if it stays inside the folder, and that's the reason given even for a notebook. A link may have one, but leads outside if it leaves the folder at all, even to come back.
- A folder's examples are the files directly in it whose names end in `.py`, in any letter case, and don't begin with a dot. A folder that has none is refused.
- A folder leaves out a solution whatever path or link leads to it. A copy of a solution is an example, and a link becomes a copy if an editor saves it by putting a new file in its place.
- An entry of `examples` is a folder if it leads to one, whatever it's called. `.` is the workshop's own. Inside a folder, a link to a folder is passed over as a folder is, but a link named like an example is refused if it's broken or leads outside.
- An example in a folder is refused if its name has control characters or isn't UTF-8, as it would be in workshop.json.
- A file that changed during the run is reported in place of any other refusal, which the change may have caused. A new time is enough of a change.
- A workshop's files are plain Python, so IPython's `%` commands aren't supported. The first file that's a notebook, or can't be read or parsed, stops the command.
