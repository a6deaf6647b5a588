// These tests run the real main and the real Python, on a simulated disk.
import random { Rng }
import shlex
import server/scenarios { CommandResult, run_command, write_file }
import ./fixtures {
  add_concept, basics, edit_manifest, lesson, own_concept, with_sample, write_lesson,
  write_workshop,
}
import ./versions

pub fn with_empty_disk(scene: fn()) { scenarios.run(main, autostart: false, scene) }

pub fn printed(exit_code: u8, lines: [Str]) -> CommandResult {
  CommandResult { exit_code, stdout: lines.join("\n") + "\n" }
}

pub fn refused(message: Str) -> CommandResult {
  CommandResult { exit_code: 2, stderr: "taught: {message}\n" }
}

// The workshop has to have a lesson called filters, and an exercise called one.
pub fn expect_all_refuse(message: Str) {
  for command in ["check w", "skip w filters", "plan w one", "concepts w"] {
    expect run_command(command) == refused(message)
  }
}

test "check reports each early use, and when its concept is taught" with scenarios {
  with_sample(() => {
    write_file("w/last.py", "for a in b:\n  for c in a:\n    d = c\n")
    expect run_command("check w") == printed(1, [
      "tail.py:2: exercise tail needs slicing, which isn't taught until lesson slices",
      "last.py:1: exercise last needs nested-loop, which no lesson teaches",
      "2 early uses and 0 overloaded lessons.",
    ])
  })
}

test "an example or prior knowledge mends an early use" (is_prior: Bool) with scenarios {
  with_sample(() => {
    if is_prior {
      edit_manifest(`"number"`, `"number", "slicing"`)
    } else {
      edit_manifest(`["lists.py"]`, `["lists.py", "./slices.py"]`)
    }

    expect run_command("check w") == printed(0, ["0 early uses and 0 overloaded lessons."])
  })
}

test "check reports a lesson that's over the workshop's limit, or the option's" with scenarios {
  with_sample(() => {
    edit_manifest(`"number"],`, `"number", "slicing"], "max_new_concepts": 1,`)
    expect run_command("check w") == printed(1, [
      "lesson lists introduces 2 concepts, and the limit is 1: list, indexing",
      "lesson loops introduces 2 concepts, and the limit is 1: for-loop, call",
      "0 early uses and 2 overloaded lessons.",
    ])
    expect run_command("check w --max-new 2").exit_code == 0
    expect run_command("check w --max-new 0").exit_code == 2
  })
}

test "the limit is 6 unless it's set" with scenarios {
  with_sample(() => {
    write_file("w/lists.py", "a = [1][0][1:] + b.c")
    expect run_command("check w").exit_code == 0
    write_file("w/lists.py", "a = [1][0][1:] + b.c + ''")
    expect run_command("check w").stdout.contains("lesson lists introduces 7 concepts")
  })
}

test "a workshop's own concepts are checked too" with scenarios {
  with_sample(() => {
    add_concept("sum", "Name(id='sum')")
    write_file("w/tail.py", "a = sum\n")
    expect run_command("check w") == printed(1, [
      "tail.py:1: exercise tail needs sum, which no lesson teaches",
      "1 early use and 0 overloaded lessons.",
    ])
  })
}

test "a pattern that could never match is refused, so that no exercise passes on it"
    with scenarios {
  with_sample(() => {
    for (pattern, reason) in [
      ("Call(args=Constant(value='w'))", "the field value never holds 'w'"),
      ("Call(func='print')", "the field func never holds 'print'"),
      ("Call(func=Name(id=float))", "the field id never holds float"),
      ("Call(func=Name(id='np.array'))", "the field id never holds 'np.array'"),
      ("Attribute(attr='sum'|'linalg.solve')", "the field attr never holds 'linalg.solve'"),
      ("Import(names='numpy')", "the field names never holds 'numpy'"),
      ("For(body=Call)", "the field body never holds Call"),
      ("Subscript(not slice=Tuple)", "the field slice never holds Tuple"),
      ("arg(annotation contains Name)", "the field annotation never contains Name"),
      ("Lambda(body contains Return)", "the field body never contains Return"),
      ("Call(func[1]=_)", "the field func never has a position 1"),
      ("Call(func=_(orelse=Pass))", "the field orelse never holds Pass"),
      ("Assign(type_comment=_)", "the field type_comment never holds anything"),
      ("Expression", "no code has Expression"),
      ("'print '", "no code has 'print '"),
    ] {
      add_concept("own", pattern)
      expect run_command("check w") == refused("workshop.json: concept own: {reason}, in {pattern}")
    }
  })
}

test "a pattern for None in a case, or for a name such as µ, finds it" with scenarios {
  with_sample(() => {
    for (pattern, code) in [
      ("MatchSingleton(value=None)", "match a:\n  case None: b"),
      ("Name(id='\u{b5}')", "a = 1\n\u{b5} = 2"),
    ] {
      add_concept("own", pattern)
      write_file("w/last.py", code)
      expect run_command("check w").stdout.contains("last.py:2: exercise last needs own,")
    }
  })
}

test "a workshop needs only lessons, and a lesson only a name" with scenarios {
  with_empty_disk(() => {
    write_file("w/workshop.json", `{"lessons": [{"name": "talk"}]}`)
    expect run_command("check w") == printed(0, ["0 early uses and 0 overloaded lessons."])
  })
}

test "a mistake in workshop.json is refused" with scenarios {
  with_sample(() => {
    for (from, to, message) in [
      (`"number"`, `"numbers"`, "prior_knowledge: the catalog has no concept called numbers"),
      (`"loops"`, `"lists"`, "two lessons are called lists"),
      (`"last"`, `"tail"`, "two exercises are called tail"),
      (
        `"exercises"`,
        `"exercise"`,
        `"lessons[0]": line 4: exercise isn't allowed here. Did you mean exercises?`,
      ),
      (
        `"last"`,
        `"a\nb"`,
        `"lessons[1].exercises[0].name": can't be blank or have control characters`,
      ),
      ("tail.py", "../outside.py", "../outside.py: a path can't contain .."),
      (
        `"lessons"`,
        `"concepts": [{"name": "a", "patterns": ["Call(fun=_)"]}], "lessons"`,
        "concept a: Call has no field called fun, at column 6 of Call(fun=_)",
      ),
    ] {
      edit_manifest(from, to)
      expect run_command("check w") == refused("workshop.json: {message}")
    }
  })
}

test "a path that has .. is refused for that, even if it stays inside" with scenarios {
  with_sample(() => {
    write_file("w/lessons/b.py", "a = 2\n")
    edit_manifest("lists.py", "lessons/../lists.py")
    expect run_command("check w")
      == refused("workshop.json: lessons/../lists.py: a path can't contain ..")
  })
}

test "a file that's missing or isn't Python is refused" with scenarios {
  with_sample(() => {
    expect run_command("check x") == refused("x/workshop.json: no such file or folder")
    write_file("w/each.py", "a = 1\n%matplotlib inline\n")
    expect run_command("check w") == refused("each.py:2: invalid syntax")
    edit_manifest("loops.py", "lops.py")
    expect run_command("check w") == refused("w/lops.py: no such file or folder")
  })
}

test "a null character is refused, even where the file's encoding hides it" with scenarios {
  with_sample(() => {
    write_file("w/last.py", "# coding: utf-7\n#+AAA-\nwhile a: b\n")
    expect run_command("plan w last")
      == refused("last.py: source code string cannot contain null bytes")
  })
}

const array_basics = "number comparison bitwise-operator indexing slicing multi-axis-indexing call"

test "an exercise needs boolean-mask for each everyday mask" with scenarios {
  with_empty_disk(() => {
    write_lesson(array_basics, "", [
      ("rows", "data[(t > 0) & (t < 5), :]"),
      ("valid", "data[valid & (data > 0)]"),
      ("gaps", "data[~isnan(a) & ~isnan(b)]"),
      ("columns", "data[:, ~bad]"),
      ("names", "data[valid & ready]\ndata[mask, :]"),
    ])
    expect run_command("check w") == printed(1, [
      "rows.py:1: exercise rows needs boolean-mask, which no lesson teaches",
      "valid.py:1: exercise valid needs boolean-mask, which no lesson teaches",
      "gaps.py:1: exercise gaps needs boolean-mask, which no lesson teaches",
      "columns.py:1: exercise columns needs boolean-mask, which no lesson teaches",
      "4 early uses and 0 overloaded lessons.",
    ])
  })
}

test "a lesson that shows a mask on one axis teaches boolean-mask" with scenarios {
  with_empty_disk(() => {
    write_lesson(array_basics, "data[keep | (t > 5), :]", [("positive", "data[data > 0]")])
    expect run_command("plan w positive") == printed(0, [
      "1. lesson only: boolean-mask",
      "2. exercise positive",
      "This takes 1 of 1 lesson.",
    ])
  })
}

test "a lesson that formats text with % doesn't teach division" with scenarios {
  with_empty_disk(() => {
    write_lesson("number string call", "print('%.2f' % mean)", [
      ("pairs", "print(count // 2)"),
      ("report", "print('%d rows' % count)"),
    ])
    expect run_command("check w") == printed(1, [
      "pairs.py:1: exercise pairs needs integer-division, which no lesson teaches",
      "1 early use and 0 overloaded lessons.",
    ])
  })
}

test "a % needs percent-format after text in quotes, and otherwise integer-division"
    with scenarios {
  with_empty_disk(() => {
    write_lesson("number string call update-assignment", "", [
      ("report", "print('%d rows' % count)"),
      ("parity", "print('%d' % (n % 2))"),
      ("wrap", "angle %= 360"),
      ("layout", "print(layout % count)"),
    ])
    expect run_command("check w") == printed(1, [
      "report.py:1: exercise report needs percent-format, which no lesson teaches",
      "parity.py:1: exercise parity needs percent-format, which no lesson teaches",
      "parity.py:1: exercise parity needs integer-division, which no lesson teaches",
      "wrap.py:1: exercise wrap needs integer-division, which no lesson teaches",
      "layout.py:1: exercise layout needs integer-division, which no lesson teaches",
      "5 early uses and 0 overloaded lessons.",
    ])
  })
}

test "a lesson that joins or repeats text doesn't teach arithmetic" with scenarios {
  with_empty_disk(() => {
    example = "print('-' * 20)\nprint(first + ' ' + last)\nprint(first + last + '!')\nline += '.'"
    write_lesson("number string call update-assignment", example, [
      ("area", "print(a ** 2 / b)"),
      ("greet", "print('Dr ' + name)"),
    ])
    expect run_command("check w") == printed(1, [
      "area.py:1: exercise area needs arithmetic, which no lesson teaches",
      "1 early use and 0 overloaded lessons.",
    ])
  })
}

test "a + or * needs string-operator beside text, and otherwise arithmetic" with scenarios {
  with_empty_disk(() => {
    write_lesson("number string f-string percent-format call update-assignment", "", [
      ("rule", "print('-' * (width - 2))"),
      ("rows", "print('%d rows' % n + end)"),
      ("label", `print(f'{n}: ' + (first + last))`),
      ("names", "print(str(n) + unit)"),
      ("grow", "line += 2 * '=' * n\ncount += 1"),
      ("twice", "print(2 * n * '-')"),
    ])
    expect run_command("check w") == printed(1, [
      "rule.py:1: exercise rule needs string-operator, which no lesson teaches",
      "rule.py:1: exercise rule needs arithmetic, which no lesson teaches",
      "rows.py:1: exercise rows needs string-operator, which no lesson teaches",
      "label.py:1: exercise label needs string-operator, which no lesson teaches",
      "names.py:1: exercise names needs arithmetic, which no lesson teaches",
      "grow.py:1: exercise grow needs string-operator, which no lesson teaches",
      "grow.py:2: exercise grow needs arithmetic, which no lesson teaches",
      "twice.py:1: exercise twice needs string-operator, which no lesson teaches",
      "twice.py:1: exercise twice needs arithmetic, which no lesson teaches",
      "9 early uses and 0 overloaded lessons.",
    ])
  })
}

test "a lesson that multiplies numbers doesn't prepare for repeating text" with scenarios {
  with_empty_disk(() => {
    write_workshop([], "number string call", [
      lesson("sums", "print(2 * 3 + 1)"),
      lesson("text", "print('ab' * 3)", [("banner", "print('=' * 20 + title + '=' * 20)")]),
    ])
    expect run_command("plan w banner") == printed(0, [
      "1. lesson text: string-operator",
      "2. exercise banner",
      "This takes 1 of 2 lessons.",
    ])
  })
}

test "a format spec doesn't teach string" with scenarios {
  with_empty_disk(() => {
    write_lesson("call", `print(f'{x:.2f}')`, [("greet", "print('hello')")])
    expect run_command("check w") == printed(1, [
      "greet.py:1: exercise greet needs string, which no lesson teaches",
      "1 early use and 0 overloaded lessons.",
    ])
  })
}

test "a format spec doesn't need string, but needs the code inside it" with scenarios {
  with_empty_disk(() => {
    write_lesson("call", `print(f'{x}')`, [
      ("pad", `print(f'{x:>{widths[i]}.2f}')`),
      ("label", `print(f'{x:.2f}')` + "\n" + `print(f'mean {x}')`),
    ])
    expect run_command("check w") == printed(1, [
      "pad.py:1: exercise pad needs format-spec, which no lesson teaches",
      "pad.py:1: exercise pad needs indexing, which no lesson teaches",
      "label.py:1: exercise label needs format-spec, which no lesson teaches",
      "label.py:2: exercise label needs string, which no lesson teaches",
      "4 early uses and 0 overloaded lessons.",
    ])
  })
}

test "a format spec is reported where its f-string begins" with scenarios {
  with_empty_disk(() => {
    solution = `print(f"""Results` + "\n" + `mean: {m:.2f}""")`
    write_lesson("call", `print(f"a{b}")`, [("report", solution)])
    expect run_command("check w") == printed(1, [
      "report.py:1: exercise report needs format-spec, which no lesson teaches",
      "1 early use and 0 overloaded lessons.",
    ])
  })
}

test "a type in a type statement or a bound doesn't teach indexing, or need it" with scenarios {
  with_empty_disk(() => {
    for (example, solution, needed) in [
      ("type V = list[float]", "items[i]", "indexing"),
      ("def f[T: list[int]](x): pass", "items[i]", "indexing"),
      ("", "type V = list[float]", "type-hint"),
    ] {
      write_lesson("", example, [("one", solution)])
      answer = run_command("check w")
      right = printed(1, [
        "one.py:1: exercise one needs {needed}, which no lesson teaches",
        "1 early use and 0 overloaded lessons.",
      ])

      expect if versions.is_at_least_3_12() { answer == right } else { answer.exit_code == 2 }
    }
  })
}

test "an elif is told from an else with an if in it, even after a page break" with scenarios {
  with_empty_disk(() => {
    write_lesson("if", "\x0cif a: x\nelif b: y", [
      ("chain", "if a: x\nelif b: y"),
      ("nested", "\x0cif a: x\nelse:\n if b: y"),
    ])
    expect run_command("check w") == printed(1, [
      "nested.py:1: exercise nested needs else, which no lesson teaches",
      "nested.py:1: exercise nested needs nested-if, which no lesson teaches",
      "2 early uses and 0 overloaded lessons.",
    ])
  })
}

test "skip shows where concepts go, and what breaks that didn't before" with scenarios {
  with_sample(() => {
    expect run_command("skip w lists --max-new 2") == printed(1, [
      "list is now introduced by lesson loops",
      "indexing is no longer taught",
      "each.py:2: exercise each needs indexing, which no lesson teaches",
      "lesson loops introduces 3 concepts, and the limit is 2: list, for-loop, call",
      "Skipping causes 1 early use and 1 overloaded lesson.",
    ])
    expect run_command("skip w slices loops") == printed(0, [
      "for-loop is no longer taught",
      "call is no longer taught",
      "slicing is no longer taught",
      "Skipping causes 0 early uses and 0 overloaded lessons.",
    ])
  })
}

test "skip needs lessons that exist" with scenarios {
  with_sample(() => {
    expect run_command("skip w lists tail") == refused("the workshop has no lesson called tail")
    expect run_command("skip w").exit_code == 2
  })
}

test "plan keeps the necessary lessons, and moves an exercise that came too soon" with scenarios {
  with_sample(() => {
    expect run_command("plan w tail") == printed(0, [
      "1. lesson slices: list, call, slicing",
      "2. exercise tail",
      "This takes 1 of 3 lessons.",
    ])
    expect run_command("plan w each last tail last") == printed(0, [
      "1. lesson lists: list, indexing",
      "2. lesson loops: for-loop, call",
      "3. exercise last",
      "4. lesson slices: slicing",
      "5. exercise tail",
      "6. exercise each",
      "This takes 3 of 3 lessons.",
    ])
  })
}

test "plan keeps to the limit, and says where the workshop itself doesn't" with scenarios {
  with_sample(() => {
    expect run_command("plan w last --max-new 1") == printed(0, [
      "1. lesson lists: list, indexing",
      "2. lesson loops: for-loop, call",
      "3. exercise last",
      "lesson lists introduces 2 concepts, and the limit is 1: list, indexing",
      "lesson loops introduces 2 concepts, and the limit is 1: for-loop, call",
      "This takes 2 of 3 lessons.",
    ])
  })
}

test "an exercise that needs only prior knowledge opens the course" with scenarios {
  with_sample(() => {
    write_file("w/each.py", "a = 1\n")
    expect run_command("plan w last each") == printed(0, [
      "1. exercise each",
      "2. lesson loops: list, for-loop, call",
      "3. exercise last",
      "This takes 1 of 3 lessons.",
    ])
  })
}

test "plan proposes nothing if an exercise is unknown, or can't be prepared for" with scenarios {
  with_sample(() => {
    expect run_command("plan w tail lists") == refused("the workshop has no exercise called lists")
    write_file("w/last.py", "while a:\n  b = a\n")
    expect run_command("plan w tail last") == printed(1, [
      "last.py:1: exercise last needs while-loop, which no lesson teaches",
      "No course can be made from these lessons.",
    ])
  })
}

fn has_row(result: CommandResult, row: Str) -> Bool {
  result.exit_code == 0 and result.stdout.lines().any(line => line.words().list().join(" ") == row)
}

test "concepts lists the catalog, and where a workshop first teaches each" with scenarios {
  with_sample(() => {
    expect has_row(run_command("concepts"), "nested-loop a loop inside a loop")
    names = run_command("concepts").stdout.lines().filter_map(line => line.words().first())
    expect names.join(" ").contains(" format-spec percent-format string-operator ")
    expect has_row(run_command("concepts"), "string-operator 'a' + name and '-' * 20")

    add_concept("p", "'print'")
    listed = run_command("concepts w")
    expect has_row(listed, "number prior knowledge a number written out")
    expect has_row(listed, "list lesson lists [1, 2]")
    expect has_row(listed, "nested-loop not taught a loop inside a loop")
    expect has_row(listed, "p lesson loops")
  })
}

test "a name that's nearly right is refused, wherever it comes" with scenarios {
  with_sample(() => {
    for near in ["LAST", "las", "last2", "last ", " last", "last.py", "last,tail", "l*", "loops"] {
      for names in [[near, "tail"], ["tail", near]] {
        expect run_command("plan w {shlex.join(names)}")
          == refused("the workshop has no exercise called {near}")
      }
    }

    for near in ["Loops", "loop", "loops ", "loops.py", "loops,lists", "l*", "1", "last"] {
      for names in [[near, "lists"], ["lists", near]] {
        expect run_command("skip w {shlex.join(names)}")
          == refused("the workshop has no lesson called {near}")
      }
    }
  })
}

test "a name that looks like an option can follow --" with scenarios {
  with_sample(() => {
    edit_manifest(`"last"`, `"--max-new"`)
    expect run_command("plan w -- --max-new") == printed(0, [
      "1. lesson loops: list, for-loop, call",
      "2. exercise --max-new",
      "This takes 1 of 3 lessons.",
    ])
  })
}

test "an exercise needs the library names that it uses, however they're imported" with scenarios {
  with_empty_disk(() => {
    write_workshop(["numpy as np", "glob"], "{basics} numpy.pi numpy.linalg.norm", [
      lesson(
        "arrays",
        "import numpy as np\nfrom numpy import diff\ndata = np.loadtxt('a.csv')\nprint(np.mean(data))",
        [
          (
            "average",
            "from numpy import mean as average\nimport numpy\nprint(average(numpy.loadtxt('b.csv')), numpy.pi)",
          ),
          ("change", "import numpy as n\nimport math\nprint(n.max(n.diff(data)), math.sqrt(2))"),
          ("listing", "from glob import glob\nnames = glob('*.csv')"),
        ],
      ),
      lesson("files", "import glob\nprint(glob.glob('*.csv'))"),
    ])
    expect run_command("check w") == printed(1, [
      "change.py:3: exercise change needs numpy.diff, which no lesson teaches",
      "change.py:3: exercise change needs numpy.max, which no lesson teaches",
      "listing.py:2: exercise listing needs glob.glob, which isn't taught until lesson files",
      "3 early uses and 0 overloaded lessons.",
    ])
  })
}

test "a fragment's names stand for their modules, unless it gives them another meaning"
    with scenarios {
  with_empty_disk(() => {
    write_workshop(["numpy as np", "matplotlib.pyplot as plt", "time"], basics, [
      lesson(
        "intro",
        "import time\nimport numpy as np\nfrom matplotlib import pyplot\npyplot.plot(np.random.rand(3))",
      ),
      lesson("clocks", "time = Clock()\ntime.sleep(1)", [
        ("fragment", "plt.plot(numpy.random.rand(5))\nplt.show()"),
        ("noise", "help(np)\nprint([np.random.default_rng(1).normal()], np.e)"),
        ("pause", "time.sleep(2)"),
        ("mine", "import autograd.numpy as np\nplt = np.zeros(3)\nprint(plt.mean())"),
      ]),
    ])
    expect run_command("check w") == printed(1, [
      "fragment.py:2: exercise fragment needs matplotlib.pyplot.show, which no lesson teaches",
      "noise.py:2: exercise noise needs list, which no lesson teaches",
      "noise.py:2: exercise noise needs numpy.e, which no lesson teaches",
      "noise.py:2: exercise noise needs numpy.random.default_rng, which no lesson teaches",
      "pause.py:1: exercise pause needs time.sleep, which no lesson teaches",
      "5 early uses and 0 overloaded lessons.",
    ])
  })
}

test "library names come between the other concepts of their line and those of the next"
    with scenarios {
  with_empty_disk(() => {
    write_workshop(["numpy as np"], basics, [
      lesson("a", "import numpy", [("b", "np.e, a\n[np.a]")]),
    ])
    expect run_command("check w").stdout.lines().filter_map(line => line.words().get(4))
      == ["tuple,", "numpy.e,", "list,", "numpy.a,", "0"]
  })
}

test "a malformed entry is refused, and so is prior knowledge that isn't a library name in full"
    with scenarios {
  with_empty_disk(() => {
    write_workshop(["numpy np"], "", [lesson("a", "import numpy")])
    expect run_command("check w")
      == refused(`workshop.json: libraries: "numpy np" isn't a module, or a module as a short name`)

    for prior in ["np.pi", "numpy", "numpy.", "numpy..pi", "numpy.diff()", "numpy2.pi", "math.pi"] {
      write_workshop(["numpy as np"], prior, [lesson("a", "import numpy")])
      expect run_command("check w")
        == refused("workshop.json: prior_knowledge: the catalog has no concept called {prior}")
    }
  })
}

test "a file that imports * from a listed library is refused" with scenarios {
  with_empty_disk(() => {
    write_workshop(["numpy"], basics, [
      lesson("filters", "import numpy", [
        ("one", "x = 1"),
        ("length", "from numpy.linalg import *\nprint(norm(v))"),
      ]),
    ])
    expect_all_refuse(
      "length.py:1: importing * from numpy.linalg hides which names are used, so import them by name"
    )
  })
}

test "a file that gives an imported name another meaning is refused" with scenarios {
  with_empty_disk(() => {
    write_workshop(["scipy"], basics, [
      lesson("filters", "from scipy import signal\nsignal = signal.detrend(data)", [
        ("one", "x = 1"),
      ]),
    ])
    expect_all_refuse(
      "filters.py:2: signal has another meaning on line 1, so it's unclear where it stands for scipy.signal"
    )
  })
}

test "a library that no file imports is refused, even if a fragment uses it" with scenarios {
  with_empty_disk(() => {
    for code in [
      "import numpy as np\nprint(np.diff(data))",
      "np.diff, nunpy.diff",
      "from .nunpy import a",
      "import a.nunpy as nunpy",
    ] {
      write_workshop(["glob", "nunpy as np"], basics, [
        lesson("filters", "import glob", [("one", code)]),
      ])
      expect_all_refuse("workshop.json: libraries: no file imports nunpy, so it may be misspelled")
    }
  })
}

test "any file may be the one that imports a library, whole or in part" with scenarios {
  with_empty_disk(() => {
    for code in ["import scipy", "import scipy.fft as f", "from scipy.stats import norm"] {
      for (example, solution) in [(code, ""), ("", code)] {
        write_workshop(["scipy.signal as s"], basics, [
          lesson("a", example, [("b", solution)]),
          lesson("c", "s.detrend"),
        ])
        expect run_command("check w").exit_code == 0
      }
    }
  })
}

fn short_name_refusal(module: Str, name: Str) -> Text {
  "workshop.json: libraries: no file imports {module} as {name} or uses {name} for it, so it may be misspelled"
}

test "a short name that no file imports or uses is refused" with scenarios {
  with_empty_disk(() => {
    lessons = [
      lesson("filters", "import numpy as np\nprint(np.zeros(3))", [
        ("one", "print(np.diff(data))"),
      ]),
    ]

    write_workshop(["numpy as pn"], basics, lessons)
    expect_all_refuse(short_name_refusal("numpy", "pn"))
    write_workshop(["numpy as np", "numpy as pn"], basics, lessons)
    expect_all_refuse(short_name_refusal("numpy", "pn"))
  })
}

test "any file may be the one that has a short name, and a library name in an annotation doesn't count"
    with scenarios {
  with_empty_disk(() => {
    write_workshop(plotting, "{basics} function-definition type-hint", [
      lesson(
        "intro",
        "import numpy\nfrom matplotlib import pyplot as plt\ndef show(a: numpy.ndarray):\n    print(a)",
        [("kind", "def kind(a: np.matrix):\n    print(isinstance(a, np.ndarray))")],
      ),
    ])
    expect run_command("check w") == printed(1, [
      "kind.py:2: exercise kind needs numpy.ndarray, which no lesson teaches",
      "1 early use and 0 overloaded lessons.",
    ])
  })
}

fn fragment_refusal(place: Str, name: Str, origin: Str, importer: Str) -> Text {
  "{place}: {name} may stand for {origin}, as it does in {importer}, so import it here"
}

test "a fragment is refused if it uses a name that another file imports as something else"
    with scenarios {
  with_empty_disk(() => {
    write_workshop(["glob"], basics, [
      lesson("filters", "from glob import glob\nprint(glob('*.csv'))", [
        ("one", "pattern = '*.txt'\nprint(glob(pattern))"),
      ]),
    ])
    expect_all_refuse(fragment_refusal("one.py:2", "glob", "glob.glob", "filters.py"))

    write_workshop(["datetime"], basics, [
      lesson("filters", "print(datetime.now())", [("one", "")]),
      lesson("dates", "from datetime import datetime\nprint(datetime.now())"),
    ])
    expect_all_refuse(fragment_refusal("filters.py:1", "datetime", "datetime.datetime", "dates.py"))

    write_workshop(["numpy"], basics, [
      lesson("filters", "import numpy as np\nx = np.zeros(3)", [
        ("one", "x = 1\nprint(x)\nprint(np.diff(x))"),
      ]),
    ])
    expect_all_refuse(fragment_refusal("one.py:3", "np", "numpy", "filters.py"))
  })
}

test "a name that another file imports is accepted if it's listed, imported or the file's own"
    with scenarios {
  with_empty_disk(() => {
    write_workshop(["datetime", "pathlib.Path as Path"], basics, [
      lesson("dates", "from datetime import datetime\nprint(datetime.now())", [
        ("stamp", "from datetime import datetime\nstamp = datetime.now()"),
      ]),
      lesson("paths", "from pathlib import Path\nprint(Path.home())", [
        ("home", "datetime = 'today'\nprint(Path.home(), datetime)"),
      ]),
    ])
    expect run_command("plan w stamp home") == printed(0, [
      "1. lesson dates: datetime (datetime.now)",
      "2. exercise stamp",
      "3. lesson paths: pathlib (Path.home)",
      "4. exercise home",
      "This takes 2 of 2 lessons.",
    ])
  })
}

test "every other refusal comes before a fragment's" with scenarios {
  with_empty_disk(() => {
    first = lesson("filters", "np.pi", [("one", "import numpy as np")])
    write_workshop(["numpy"], basics, [first, lesson("last", "for")])
    expect_all_refuse("last.py:1: invalid syntax")
    write_workshop(["numpy", "glob"], basics, [first])
    expect_all_refuse("workshop.json: libraries: no file imports glob, so it may be misspelled")
    write_workshop(["numpy as pn"], basics, [first])
    expect_all_refuse(short_name_refusal("numpy", "pn"))
    write_workshop(["numpy"], basics, [first])
    expect run_command("skip w two") == refused("the workshop has no lesson called two")
    expect run_command("plan w two") == refused("the workshop has no exercise called two")
    expect_all_refuse(fragment_refusal("filters.py:1", "np", "numpy", "one.py"))
  })
}

test "a fragment isn't refused for a name in an annotation, or one that no file imports"
    with scenarios {
  with_empty_disk(() => {
    write_workshop(["numpy"], "{basics} type-hint", [
      lesson("a", "import numpy as np\nfrom math import pi", [
        ("b", "x: np.ndarray = pn.diff(pi, y.np)"),
      ]),
    ])
    expect run_command("check w") == printed(0, ["0 early uses and 0 overloaded lessons."])
  })
}

// Each line gives a name a meaning. `origin` is what it imports from a listed library, if anything.
table Meaning  | bound: Str | line: Str                      | origin: Str {
  whole        | "np"       | "import numpy as np"           | "numpy"
  inner_module | "np"       | "import numpy.ma as np"        | "numpy.ma"
  unlisted     | "np"       | "import cupy as np"            | ""
  variable     | "np"       | "np = 1"                       | ""
  library      | "glob"     | "import glob"                  | "glob"
  namesake     | "glob"     | "from glob import glob"        | "glob.glob"
  parameter    | "glob"     | "lambda glob: 1"               | ""
  renamed      | "d"        | "from numpy import diff as d"  | "numpy.diff"
  nested       | "d"        | "if a: from numpy import d"    | "numpy.d"
  relative     | "d"        | "from .numpy import diff as d" | ""
}

// It uses a name on each of its first lines, and then gives some names a meaning.
type Script { name: Text, used: List<Text>, meanings: List<Meaning> }

fn draw_script(edit rng: Rng, name: Str) -> Script {
  names: List<Text> = ["np", "glob", "d"]
  used = rng.sample(names, rng.below(3))
  meanings = rng.sample(Meaning.all, rng.below(4))
  Script { name, used, meanings: Map.of(meanings, meaning => (meaning.bound, meaning)).values() }
}

fn Script.is_free(self, name: Str) -> Bool { not @meanings.any(meaning => meaning.bound == name) }

fn Script.code(self) -> Text {
  (@used.map(name => "{name}.f(a)") + @meanings.map(meaning => Text(meaning.line))).join("\n")
}

// Each pair of scripts is a lesson's example and its exercise's solution.
fn write_scripts(scripts: [Script], lists_np: Bool) {
  lessons = scripts.chunks(2)
    .map(pair => lesson(pair[0].name, pair[0].code(), [(pair[1].name, pair[1].code())]))
  entry = if lists_np { "numpy as np" } else { "numpy" }
  last = lesson("imports", "import glob, {entry}")
  write_workshop(["glob", entry], basics, lessons + [last])
}

// The model: README.md's rule, worked out from how the scripts were drawn.
fn first_fragment_refusal(scripts: [Script], lists_np: Bool) -> Text? {
  for script in scripts {
    for at, name in script.used {
      for other in scripts {
        for meaning in other.meanings {
          is_listed = meaning == :library or (meaning == :whole and lists_np)
          if script.is_free(name)
              and meaning.bound == name
              and meaning.origin != ""
              and not is_listed {
            place = "{script.name}.py:{at + 1}"
            return fragment_refusal(place, name, meaning.origin, "{other.name}.py")
          }
        }
      }
    }
  }

  none
}

test "a fragment is refused, or is read just as it would be with the other files' imports" (
  seed: u64,
  lists_np: Bool,
) with scenarios {
  var rng = random.new(seed)
  scripts = List.filled_by(2 * rng.between(1, 2), at => draw_script(edit rng, "s{at}"))
  with_empty_disk(() => {
    write_scripts(scripts, lists_np)
    answer = run_command("check w")
    if first_fragment_refusal(scripts, lists_np) is some(message) {
      expect answer == refused(message)
      return
    }

    imports = scripts.flat_map(script => script.meanings).filter(meaning => meaning.origin != "")
    completed = scripts.map(script => {
      missing =
        imports.filter(meaning => script.used.has(meaning.bound) and script.is_free(meaning.bound))
      Script { ..script, meanings: script.meanings + missing }
    })

    write_scripts(completed, lists_np)
    expect answer.stderr == "" and answer == run_command("check w")
  })
}

test "a workshop's own concept can't be named like a name under a listed library" with scenarios {
  with_empty_disk(() => {
    lessons = [lesson("filters", "import numpy as np", [("one", "")])]
    for name in ["numpy.diff", "numpy.fancy-index"] {
      write_workshop(["numpy as np"], basics, lessons, [own_concept(name, "Slice")])
      expect_all_refuse(
        "workshop.json: concept {name}: it's named like a name from the library numpy"
      )
    }

    for name in ["numpy", "numpy-array", "np.diff", "math.pi"] {
      write_workshop(["numpy as np"], "{basics} {name}", lessons, [own_concept(name, "Slice")])
      expect run_command("check w").exit_code == 0
    }
  })
}

const plotting: List<Str> = ["numpy as np", "matplotlib.pyplot as plt"]

test "a lesson's names from one library count as one concept, and are listed together"
    with scenarios {
  with_empty_disk(() => {
    write_workshop(plotting, basics.replace(" import", ""), [
      lesson(
        "arrays",
        "import numpy as np\ndata = np.loadtxt('a.csv')\nprint(data[1:])\n"
          + "print(np.std(data), np.linalg.norm(data))\nplt.plot(data)",
      ),
      lesson(
        "plots",
        "import matplotlib.pyplot as plt\nplt.xlabel('day')\nplt.ylabel('mean')\nplt.title('a')\n"
          + "plt.plot(np.mean(data, axis=0))\nplt.show()",
      ),
    ])
    expect run_command("check w --max-new 3") == printed(1, [
      "lesson arrays introduces 4 concepts, and the limit is 3: import, numpy (loadtxt, linalg.norm, std), slicing, matplotlib (pyplot.plot)",
      "0 early uses and 1 overloaded lesson.",
    ])
  })
}

test "skip names each library name in full, and one more from a library adds nothing to a lesson"
    with scenarios {
  with_empty_disk(() => {
    write_workshop(plotting, basics, [
      lesson(
        "plots",
        "import numpy as np\nimport matplotlib.pyplot as plt\nplt.plot(np.mean(data))\nplt.show()",
      ),
      lesson("spread", "print([np.std(data[1:]), np.mean(data)])"),
      lesson("report", "for data in tables:\n    print(data[0])\n    plt.plot(data)", [
        ("own-plot", "plt.plot(np.std(data))\nplt.show()"),
      ]),
    ])
    expect run_command("skip w plots --max-new 2") == printed(1, [
      "matplotlib.pyplot.plot is now introduced by lesson report",
      "numpy.mean is now introduced by lesson spread",
      "matplotlib.pyplot.show is no longer taught",
      "own-plot.py:2: exercise own-plot needs matplotlib.pyplot.show, which no lesson teaches",
      "lesson report introduces 3 concepts, and the limit is 2: for-loop, indexing, matplotlib (pyplot.plot)",
      "Skipping causes 1 early use and 1 overloaded lesson.",
    ])
  })
}

test "plan keeps the lessons that teach the library names, and groups them" with scenarios {
  with_empty_disk(() => {
    lessons = [
      lesson("first", "import numpy as np\nprint(np.loadtxt('a.csv'))"),
      lesson("arrays", "data = np.loadtxt('a.csv')\nprint(np.std(data, axis=0), np.mean(data))", [
        (
          "own-plot",
          "from matplotlib.pyplot import plot, show\nplot(np.std(data, axis=0))\nshow()",
        ),
      ]),
      lesson("files", "import glob\nprint(glob.glob('*.csv'))"),
      lesson(
        "plots",
        "import matplotlib.pyplot\nmatplotlib.pyplot.plot(data)\nmatplotlib.pyplot.show()",
        [("spread", "print(numpy.std(numpy.loadtxt('b.csv')))")],
      ),
    ]

    write_workshop(plotting + ["glob"], basics, lessons)
    expect run_command("plan w own-plot spread --max-new 2")
      == refused(short_name_refusal("matplotlib.pyplot", "plt"))

    write_workshop(["numpy as np", "matplotlib.pyplot", "glob"], basics, lessons)
    expect run_command("plan w own-plot spread --max-new 2") == printed(0, [
      "1. lesson arrays: numpy (loadtxt, mean, std), keyword-argument",
      "2. exercise spread",
      "3. lesson plots: matplotlib (pyplot.plot, pyplot.show)",
      "4. exercise own-plot",
      "This takes 2 of 4 lessons.",
    ])
  })
}

test "a library counts apart from a concept of the same name, and a dot alone makes no group"
    with scenarios {
  with_empty_disk(() => {
    lessons = [lesson("a", "import string\nstring.digits\n'b'\nstring.whitespace[:]")]
    write_workshop(["string"], "import attribute slicing", lessons, [
      own_concept("my.slice", "Slice"),
    ])
    expect run_command("check w --max-new 2") == printed(1, [
      "lesson a introduces 3 concepts, and the limit is 2: string (digits, whitespace), string, my.slice",
      "0 early uses and 1 overloaded lesson.",
    ])
  })
}

test "concepts ends with the library names that a workshop uses or declares" with scenarios {
  with_empty_disk(() => {
    lessons = [
      lesson("a", "import numpy, glob\nfrom numpy import unused\nnp.pi, np.zeros", [
        ("b", "np.Inf, np.e"),
      ]),
      lesson("c", "np.zeros, glob.glob, np.e"),
    ]

    write_workshop(["numpy as np", "glob"], "numpy.pi numpy.ma.sum", lessons, [
      own_concept("z", "Set"),
    ])
    rows = run_command("concepts w").stdout.lines().map(line => line.words().list().join(" "))
    expect rows[run_command("concepts").stdout.lines().size..] == [
      "z not taught",
      "glob.glob lesson c",
      "numpy.Inf not taught",
      "numpy.e lesson c",
      "numpy.ma.sum prior knowledge",
      "numpy.pi prior knowledge",
      "numpy.zeros lesson a",
    ]
  })
}
