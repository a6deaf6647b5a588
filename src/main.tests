// These tests run the real main and the real Python, on a simulated disk.
import shlex
import server/scenarios { CommandResult, run_command, write_file }
import ./fixtures { add_concept, edit_manifest, lesson, with_sample, write_lesson, write_workshop }
import ./versions

pub fn with_empty_disk(scene: fn()) { scenarios.run(main, autostart: false, scene) }

pub fn printed(exit_code: u8, lines: [Str]) -> CommandResult {
  CommandResult { exit_code, stdout: lines.join("\n") + "\n" }
}

pub fn refused(message: Str) -> CommandResult {
  CommandResult { exit_code: 2, stderr: "taught: {message}\n" }
}

// The workshop has to have a lesson called filters, and an exercise called one.
pub fn expect_all_refuse(message: Str) {
  for command in ["check w", "skip w filters", "plan w one", "concepts w"] {
    expect run_command(command) == refused(message)
  }
}

test "check reports each early use, and when its concept is taught" with scenarios {
  with_sample(() => {
    write_file("w/last.py", "for a in b:\n  for c in a:\n    d = c\n")
    expect run_command("check w") == printed(1, [
      "tail.py:2: exercise tail needs slicing, which isn't taught until lesson slices",
      "last.py:1: exercise last needs nested-loop, which no lesson teaches",
      "2 early uses and 0 overloaded lessons.",
    ])
  })
}

test "an example or prior knowledge mends an early use" (is_prior: Bool) with scenarios {
  with_sample(() => {
    if is_prior {
      edit_manifest(`"number"`, `"number", "slicing"`)
    } else {
      edit_manifest(`["lists.py"]`, `["lists.py", "./slices.py"]`)
    }

    expect run_command("check w") == printed(0, ["0 early uses and 0 overloaded lessons."])
  })
}

test "check reports a lesson that's over the workshop's limit, or the option's" with scenarios {
  with_sample(() => {
    edit_manifest(`"number"],`, `"number", "slicing"], "max_new_concepts": 1,`)
    expect run_command("check w") == printed(1, [
      "lesson lists introduces 2 concepts, and the limit is 1: list, indexing",
      "lesson loops introduces 2 concepts, and the limit is 1: for-loop, call",
      "0 early uses and 2 overloaded lessons.",
    ])
    expect run_command("check w --max-new 2").exit_code == 0
    expect run_command("check w --max-new 0").exit_code == 2
  })
}

test "the limit is 6 unless it's set" with scenarios {
  with_sample(() => {
    write_file("w/lists.py", "a = [1][0][1:] + b.c")
    expect run_command("check w").exit_code == 0
    write_file("w/lists.py", "a = [1][0][1:] + b.c + ''")
    expect run_command("check w").stdout.contains("lesson lists introduces 7 concepts")
  })
}

test "a workshop's own concepts are checked too" with scenarios {
  with_sample(() => {
    add_concept("sum", "Name(id='sum')")
    write_file("w/tail.py", "a = sum\n")
    expect run_command("check w") == printed(1, [
      "tail.py:1: exercise tail needs sum, which no lesson teaches",
      "1 early use and 0 overloaded lessons.",
    ])
  })
}

test "a pattern that could never match is refused, so that no exercise passes on it"
    with scenarios {
  with_sample(() => {
    for (pattern, reason) in [
      ("Call(args=Constant(value='w'))", "the field value never holds 'w'"),
      ("Call(func='print')", "the field func never holds 'print'"),
      ("Call(func=Name(id=float))", "the field id never holds float"),
      ("Call(func=Name(id='np.array'))", "the field id never holds 'np.array'"),
      ("Attribute(attr='sum'|'linalg.solve')", "the field attr never holds 'linalg.solve'"),
      ("Import(names='numpy')", "the field names never holds 'numpy'"),
      ("For(body=Call)", "the field body never holds Call"),
      ("Subscript(not slice=Tuple)", "the field slice never holds Tuple"),
      ("arg(annotation contains Name)", "the field annotation never contains Name"),
      ("Lambda(body contains Return)", "the field body never contains Return"),
      ("Call(func[1]=_)", "the field func never has a position 1"),
      ("Call(func=_(orelse=Pass))", "the field orelse never holds Pass"),
      ("Assign(type_comment=_)", "the field type_comment never holds anything"),
      ("Expression", "no code has Expression"),
      ("'print '", "no code has 'print '"),
    ] {
      add_concept("own", pattern)
      expect run_command("check w") == refused("workshop.json: concept own: {reason}, in {pattern}")
    }
  })
}

test "a pattern for None in a case, or for a name such as µ, finds it" with scenarios {
  with_sample(() => {
    for (pattern, code) in [
      ("MatchSingleton(value=None)", "match a:\n  case None: b"),
      ("Name(id='\u{b5}')", "a = 1\n\u{b5} = 2"),
    ] {
      add_concept("own", pattern)
      write_file("w/last.py", code)
      expect run_command("check w").stdout.contains("last.py:2: exercise last needs own,")
    }
  })
}

test "a workshop needs only lessons, and a lesson only a name" with scenarios {
  with_empty_disk(() => {
    write_file("w/workshop.json", `{"lessons": [{"name": "talk"}]}`)
    expect run_command("check w") == printed(0, ["0 early uses and 0 overloaded lessons."])
  })
}

test "a mistake in workshop.json is refused" with scenarios {
  with_sample(() => {
    for (from, to, message) in [
      (`"number"`, `"numbers"`, "prior_knowledge: the catalog has no concept called numbers"),
      (`"loops"`, `"lists"`, "two lessons are called lists"),
      (`"last"`, `"tail"`, "two exercises are called tail"),
      (
        `"exercises"`,
        `"exercise"`,
        `"lessons[0]": line 4: exercise isn't allowed here. Did you mean exercises?`,
      ),
      (
        `"last"`,
        `"a\nb"`,
        `"lessons[1].exercises[0].name": can't be blank or have control characters`,
      ),
      ("tail.py", "../outside.py", "../outside.py: a path can't contain .."),
      (
        `"lessons"`,
        `"concepts": [{"name": "a", "patterns": ["Call(fun=_)"]}], "lessons"`,
        "concept a: Call has no field called fun, at column 6 of Call(fun=_)",
      ),
    ] {
      edit_manifest(from, to)
      expect run_command("check w") == refused("workshop.json: {message}")
    }
  })
}

test "a path that has .. is refused for that, even if it stays inside" with scenarios {
  with_sample(() => {
    write_file("w/lessons/b.py", "a = 2\n")
    edit_manifest("lists.py", "lessons/../lists.py")
    expect run_command("check w")
      == refused("workshop.json: lessons/../lists.py: a path can't contain ..")
  })
}

test "a file that's missing or isn't Python is refused" with scenarios {
  with_sample(() => {
    expect run_command("check x") == refused("x/workshop.json: no such file or folder")
    write_file("w/each.py", "a = 1\n%matplotlib inline\n")
    expect run_command("check w") == refused("each.py:2: invalid syntax")
    edit_manifest("loops.py", "lops.py")
    expect run_command("check w") == refused("w/lops.py: no such file or folder")
  })
}

test "a null character is refused, even where the file's encoding hides it" with scenarios {
  with_sample(() => {
    write_file("w/last.py", "# coding: utf-7\n#+AAA-\nwhile a: b\n")
    expect run_command("plan w last")
      == refused("last.py: source code string cannot contain null bytes")
  })
}

const array_basics = "number comparison bitwise-operator indexing slicing multi-axis-indexing call"

test "an exercise needs boolean-mask for each everyday mask" with scenarios {
  with_empty_disk(() => {
    write_lesson(array_basics, "", [
      ("rows", "data[(t > 0) & (t < 5), :]"),
      ("valid", "data[valid & (data > 0)]"),
      ("gaps", "data[~isnan(a) & ~isnan(b)]"),
      ("columns", "data[:, ~bad]"),
      ("names", "data[valid & ready]\ndata[mask, :]"),
    ])
    expect run_command("check w") == printed(1, [
      "rows.py:1: exercise rows needs boolean-mask, which no lesson teaches",
      "valid.py:1: exercise valid needs boolean-mask, which no lesson teaches",
      "gaps.py:1: exercise gaps needs boolean-mask, which no lesson teaches",
      "columns.py:1: exercise columns needs boolean-mask, which no lesson teaches",
      "4 early uses and 0 overloaded lessons.",
    ])
  })
}

test "a lesson that shows a mask on one axis teaches boolean-mask" with scenarios {
  with_empty_disk(() => {
    write_lesson(array_basics, "data[keep | (t > 5), :]", [("positive", "data[data > 0]")])
    expect run_command("plan w positive") == printed(0, [
      "1. lesson only: boolean-mask",
      "2. exercise positive",
      "This takes 1 of 1 lesson.",
    ])
  })
}

test "a lesson that formats text with % doesn't teach division" with scenarios {
  with_empty_disk(() => {
    write_lesson("number string call", "print('%.2f' % mean)", [
      ("pairs", "print(count // 2)"),
      ("report", "print('%d rows' % count)"),
    ])
    expect run_command("check w") == printed(1, [
      "pairs.py:1: exercise pairs needs integer-division, which no lesson teaches",
      "1 early use and 0 overloaded lessons.",
    ])
  })
}

test "a % needs percent-format after text in quotes, and otherwise integer-division"
    with scenarios {
  with_empty_disk(() => {
    write_lesson("number string call update-assignment", "", [
      ("report", "print('%d rows' % count)"),
      ("parity", "print('%d' % (n % 2))"),
      ("wrap", "angle %= 360"),
      ("layout", "print(layout % count)"),
    ])
    expect run_command("check w") == printed(1, [
      "report.py:1: exercise report needs percent-format, which no lesson teaches",
      "parity.py:1: exercise parity needs percent-format, which no lesson teaches",
      "parity.py:1: exercise parity needs integer-division, which no lesson teaches",
      "wrap.py:1: exercise wrap needs integer-division, which no lesson teaches",
      "layout.py:1: exercise layout needs integer-division, which no lesson teaches",
      "5 early uses and 0 overloaded lessons.",
    ])
  })
}

test "a lesson that joins or repeats text doesn't teach arithmetic" with scenarios {
  with_empty_disk(() => {
    example = "print('-' * 20)\nprint(first + ' ' + last)\nprint(first + last + '!')\nline += '.'"
    write_lesson("number string call update-assignment", example, [
      ("area", "print(a ** 2 / b)"),
      ("greet", "print('Dr ' + name)"),
    ])
    expect run_command("check w") == printed(1, [
      "area.py:1: exercise area needs arithmetic, which no lesson teaches",
      "1 early use and 0 overloaded lessons.",
    ])
  })
}

test "a + or * needs string-operator beside text, and otherwise arithmetic" with scenarios {
  with_empty_disk(() => {
    write_lesson("number string f-string percent-format call update-assignment", "", [
      ("rule", "print('-' * (width - 2))"),
      ("rows", "print('%d rows' % n + end)"),
      ("label", `print(f'{n}: ' + (first + last))`),
      ("names", "print(str(n) + unit)"),
      ("grow", "line += 2 * '=' * n\ncount += 1"),
      ("twice", "print(2 * n * '-')"),
    ])
    expect run_command("check w") == printed(1, [
      "rule.py:1: exercise rule needs string-operator, which no lesson teaches",
      "rule.py:1: exercise rule needs arithmetic, which no lesson teaches",
      "rows.py:1: exercise rows needs string-operator, which no lesson teaches",
      "label.py:1: exercise label needs string-operator, which no lesson teaches",
      "names.py:1: exercise names needs arithmetic, which no lesson teaches",
      "grow.py:1: exercise grow needs string-operator, which no lesson teaches",
      "grow.py:2: exercise grow needs arithmetic, which no lesson teaches",
      "twice.py:1: exercise twice needs string-operator, which no lesson teaches",
      "twice.py:1: exercise twice needs arithmetic, which no lesson teaches",
      "9 early uses and 0 overloaded lessons.",
    ])
  })
}

test "a lesson that multiplies numbers doesn't prepare for repeating text" with scenarios {
  with_empty_disk(() => {
    write_workshop([], "number string call", [
      lesson("sums", "print(2 * 3 + 1)"),
      lesson("text", "print('ab' * 3)", [("banner", "print('=' * 20 + title + '=' * 20)")]),
    ])
    expect run_command("plan w banner") == printed(0, [
      "1. lesson text: string-operator",
      "2. exercise banner",
      "This takes 1 of 2 lessons.",
    ])
  })
}

test "a format spec doesn't teach string" with scenarios {
  with_empty_disk(() => {
    write_lesson("call", `print(f'{x:.2f}')`, [("greet", "print('hello')")])
    expect run_command("check w") == printed(1, [
      "greet.py:1: exercise greet needs string, which no lesson teaches",
      "1 early use and 0 overloaded lessons.",
    ])
  })
}

test "a format spec doesn't need string, but needs the code inside it" with scenarios {
  with_empty_disk(() => {
    write_lesson("call", `print(f'{x}')`, [
      ("pad", `print(f'{x:>{widths[i]}.2f}')`),
      ("label", `print(f'{x:.2f}')` + "\n" + `print(f'mean {x}')`),
    ])
    expect run_command("check w") == printed(1, [
      "pad.py:1: exercise pad needs format-spec, which no lesson teaches",
      "pad.py:1: exercise pad needs indexing, which no lesson teaches",
      "label.py:1: exercise label needs format-spec, which no lesson teaches",
      "label.py:2: exercise label needs string, which no lesson teaches",
      "4 early uses and 0 overloaded lessons.",
    ])
  })
}

test "a format spec is reported where its f-string begins" with scenarios {
  with_empty_disk(() => {
    solution = `print(f"""Results` + "\n" + `mean: {m:.2f}""")`
    write_lesson("call", `print(f"a{b}")`, [("report", solution)])
    expect run_command("check w") == printed(1, [
      "report.py:1: exercise report needs format-spec, which no lesson teaches",
      "1 early use and 0 overloaded lessons.",
    ])
  })
}

test "a type in a type statement or a bound doesn't teach indexing, or need it" with scenarios {
  with_empty_disk(() => {
    for (example, solution, needed) in [
      ("type V = list[float]", "items[i]", "indexing"),
      ("def f[T: list[int]](x): pass", "items[i]", "indexing"),
      ("", "type V = list[float]", "type-hint"),
    ] {
      write_lesson("", example, [("one", solution)])
      answer = run_command("check w")
      right = printed(1, [
        "one.py:1: exercise one needs {needed}, which no lesson teaches",
        "1 early use and 0 overloaded lessons.",
      ])

      expect if versions.is_at_least_3_12() { answer == right } else { answer.exit_code == 2 }
    }
  })
}

test "an elif is told from an else with an if in it, even after a page break" with scenarios {
  with_empty_disk(() => {
    write_lesson("if", "\x0cif a: x\nelif b: y", [
      ("chain", "if a: x\nelif b: y"),
      ("nested", "\x0cif a: x\nelse:\n if b: y"),
    ])
    expect run_command("check w") == printed(1, [
      "nested.py:1: exercise nested needs else, which no lesson teaches",
      "nested.py:1: exercise nested needs nested-if, which no lesson teaches",
      "2 early uses and 0 overloaded lessons.",
    ])
  })
}

test "skip shows where concepts go, and what breaks that didn't before" with scenarios {
  with_sample(() => {
    expect run_command("skip w lists --max-new 2") == printed(1, [
      "list is now introduced by lesson loops",
      "indexing is no longer taught",
      "each.py:2: exercise each needs indexing, which no lesson teaches",
      "lesson loops introduces 3 concepts, and the limit is 2: list, for-loop, call",
      "Skipping causes 1 early use and 1 overloaded lesson.",
    ])
    expect run_command("skip w slices loops") == printed(0, [
      "for-loop is no longer taught",
      "call is no longer taught",
      "slicing is no longer taught",
      "Skipping causes 0 early uses and 0 overloaded lessons.",
    ])
  })
}

test "skip needs lessons that exist" with scenarios {
  with_sample(() => {
    expect run_command("skip w lists tail") == refused("the workshop has no lesson called tail")
    expect run_command("skip w").exit_code == 2
  })
}

test "plan keeps the necessary lessons, and moves an exercise that came too soon" with scenarios {
  with_sample(() => {
    expect run_command("plan w tail") == printed(0, [
      "1. lesson slices: list, call, slicing",
      "2. exercise tail",
      "This takes 1 of 3 lessons.",
    ])
    expect run_command("plan w each last tail last") == printed(0, [
      "1. lesson lists: list, indexing",
      "2. lesson loops: for-loop, call",
      "3. exercise last",
      "4. lesson slices: slicing",
      "5. exercise tail",
      "6. exercise each",
      "This takes 3 of 3 lessons.",
    ])
  })
}

test "plan keeps to the limit, and says where the workshop itself doesn't" with scenarios {
  with_sample(() => {
    expect run_command("plan w last --max-new 1") == printed(0, [
      "1. lesson lists: list, indexing",
      "2. lesson loops: for-loop, call",
      "3. exercise last",
      "lesson lists introduces 2 concepts, and the limit is 1: list, indexing",
      "lesson loops introduces 2 concepts, and the limit is 1: for-loop, call",
      "This takes 2 of 3 lessons.",
    ])
  })
}

test "an exercise that needs only prior knowledge opens the course" with scenarios {
  with_sample(() => {
    write_file("w/each.py", "a = 1\n")
    expect run_command("plan w last each") == printed(0, [
      "1. exercise each",
      "2. lesson loops: list, for-loop, call",
      "3. exercise last",
      "This takes 1 of 3 lessons.",
    ])
  })
}

test "plan proposes nothing if an exercise is unknown, or can't be prepared for" with scenarios {
  with_sample(() => {
    expect run_command("plan w tail lists") == refused("the workshop has no exercise called lists")
    write_file("w/last.py", "while a:\n  b = a\n")
    expect run_command("plan w tail last") == printed(1, [
      "last.py:1: exercise last needs while-loop, which no lesson teaches",
      "No course can be made from these lessons.",
    ])
  })
}

fn has_row(result: CommandResult, row: Str) -> Bool {
  result.exit_code == 0 and result.stdout.lines().any(line => line.words().list().join(" ") == row)
}

test "concepts lists the catalog, and where a workshop first teaches each" with scenarios {
  with_sample(() => {
    expect has_row(run_command("concepts"), "nested-loop a loop inside a loop")
    names = run_command("concepts").stdout.lines().filter_map(line => line.words().first())
    expect names.join(" ").contains(" format-spec percent-format string-operator ")
    expect has_row(run_command("concepts"), "string-operator 'a' + name and '-' * 20")

    add_concept("p", "'print'")
    listed = run_command("concepts w")
    expect has_row(listed, "number prior knowledge a number written out")
    expect has_row(listed, "list lesson lists [1, 2]")
    expect has_row(listed, "nested-loop not taught a loop inside a loop")
    expect has_row(listed, "p lesson loops")
  })
}

test "a name that's nearly right is refused, wherever it comes" with scenarios {
  with_sample(() => {
    for near in ["LAST", "las", "last2", "last ", " last", "last.py", "last,tail", "l*", "loops"] {
      for names in [[near, "tail"], ["tail", near]] {
        expect run_command("plan w {shlex.join(names)}")
          == refused("the workshop has no exercise called {near}")
      }
    }

    for near in ["Loops", "loop", "loops ", "loops.py", "loops,lists", "l*", "1", "last"] {
      for names in [[near, "lists"], ["lists", near]] {
        expect run_command("skip w {shlex.join(names)}")
          == refused("the workshop has no lesson called {near}")
      }
    }
  })
}

test "a name that looks like an option can follow --" with scenarios {
  with_sample(() => {
    edit_manifest(`"last"`, `"--max-new"`)
    expect run_command("plan w -- --max-new") == printed(0, [
      "1. lesson loops: list, for-loop, call",
      "2. exercise --max-new",
      "This takes 1 of 3 lessons.",
    ])
  })
}
