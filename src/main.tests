// These tests run the real main and the real Python, on a simulated disk.
import shlex
import server/scenarios { CommandResult, run_command }
import ./fixtures { edit_manifest, lesson, with_sample, write_lesson, write_workshop }
import ./versions

pub fn with_empty_disk(scene: fn()) { scenarios.run(main, autostart: false, scene) }

pub fn printed(exit_code: u8, lines: [Str]) -> CommandResult {
  CommandResult { exit_code, stdout: lines.join("\n") + "\n" }
}

pub fn refused(message: Str) -> CommandResult {
  CommandResult { exit_code: 2, stderr: "taught: {message}\n" }
}

// The workshop has to have a lesson called filters, and an exercise called one.
pub fn expect_all_refuse(message: Str) {
  for command in ["check w", "skip w filters", "plan w one", "concepts w"] {
    expect run_command(command) == refused(message)
  }
}

const array_basics = "number comparison bitwise-operator indexing slicing multi-axis-indexing call"

test "an exercise needs boolean-mask for each everyday mask" with scenarios {
  with_empty_disk(() => {
    write_lesson(array_basics, "", [
      ("rows", "data[(t > 0) & (t < 5), :]"),
      ("valid", "data[valid & (data > 0)]"),
      ("gaps", "data[~isnan(a) & ~isnan(b)]"),
      ("columns", "data[:, ~bad]"),
      ("names", "data[valid & ready]\ndata[mask, :]"),
    ])
    expect run_command("check w") == printed(1, [
      "rows.py:1: exercise rows needs boolean-mask, which no lesson teaches",
      "valid.py:1: exercise valid needs boolean-mask, which no lesson teaches",
      "gaps.py:1: exercise gaps needs boolean-mask, which no lesson teaches",
      "columns.py:1: exercise columns needs boolean-mask, which no lesson teaches",
      "4 early uses and 0 overloaded lessons.",
    ])
  })
}

test "a lesson that shows a mask on one axis teaches boolean-mask" with scenarios {
  with_empty_disk(() => {
    write_lesson(array_basics, "data[keep | (t > 5), :]", [("positive", "data[data > 0]")])
    expect run_command("plan w positive") == printed(0, [
      "1. lesson only: boolean-mask",
      "2. exercise positive",
      "This takes 1 of 1 lesson.",
    ])
  })
}

test "a lesson that formats text with % doesn't teach division" with scenarios {
  with_empty_disk(() => {
    write_lesson("number string call", "print('%.2f' % mean)", [
      ("pairs", "print(count // 2)"),
      ("report", "print('%d rows' % count)"),
    ])
    expect run_command("check w") == printed(1, [
      "pairs.py:1: exercise pairs needs integer-division, which no lesson teaches",
      "1 early use and 0 overloaded lessons.",
    ])
  })
}

test "a % needs percent-format after text in quotes, and otherwise integer-division"
    with scenarios {
  with_empty_disk(() => {
    write_lesson("number string call update-assignment", "", [
      ("report", "print('%d rows' % count)"),
      ("parity", "print('%d' % (n % 2))"),
      ("wrap", "angle %= 360"),
      ("layout", "print(layout % count)"),
    ])
    expect run_command("check w") == printed(1, [
      "report.py:1: exercise report needs percent-format, which no lesson teaches",
      "parity.py:1: exercise parity needs percent-format, which no lesson teaches",
      "parity.py:1: exercise parity needs integer-division, which no lesson teaches",
      "wrap.py:1: exercise wrap needs integer-division, which no lesson teaches",
      "layout.py:1: exercise layout needs integer-division, which no lesson teaches",
      "5 early uses and 0 overloaded lessons.",
    ])
  })
}

test "a lesson that joins or repeats text doesn't teach arithmetic" with scenarios {
  with_empty_disk(() => {
    example = "print('-' * 20)\nprint(first + ' ' + last)\nprint(first + last + '!')\nline += '.'"
    write_lesson("number string call update-assignment", example, [
      ("area", "print(a ** 2 / b)"),
      ("greet", "print('Dr ' + name)"),
    ])
    expect run_command("check w") == printed(1, [
      "area.py:1: exercise area needs arithmetic, which no lesson teaches",
      "1 early use and 0 overloaded lessons.",
    ])
  })
}

test "a + or * needs string-operator beside text, and otherwise arithmetic" with scenarios {
  with_empty_disk(() => {
    write_lesson("number string f-string percent-format call update-assignment", "", [
      ("rule", "print('-' * (width - 2))"),
      ("rows", "print('%d rows' % n + end)"),
      ("label", `print(f'{n}: ' + (first + last))`),
      ("names", "print(str(n) + unit)"),
      ("grow", "line += 2 * '=' * n\ncount += 1"),
      ("twice", "print(2 * n * '-')"),
    ])
    expect run_command("check w") == printed(1, [
      "rule.py:1: exercise rule needs string-operator, which no lesson teaches",
      "rule.py:1: exercise rule needs arithmetic, which no lesson teaches",
      "rows.py:1: exercise rows needs string-operator, which no lesson teaches",
      "label.py:1: exercise label needs string-operator, which no lesson teaches",
      "names.py:1: exercise names needs arithmetic, which no lesson teaches",
      "grow.py:1: exercise grow needs string-operator, which no lesson teaches",
      "grow.py:2: exercise grow needs arithmetic, which no lesson teaches",
      "twice.py:1: exercise twice needs string-operator, which no lesson teaches",
      "twice.py:1: exercise twice needs arithmetic, which no lesson teaches",
      "9 early uses and 0 overloaded lessons.",
    ])
  })
}

test "a lesson that multiplies numbers doesn't prepare for repeating text" with scenarios {
  with_empty_disk(() => {
    write_workshop([], "number string call", [
      lesson("sums", "print(2 * 3 + 1)"),
      lesson("text", "print('ab' * 3)", [("banner", "print('=' * 20 + title + '=' * 20)")]),
    ])
    expect run_command("plan w banner") == printed(0, [
      "1. lesson text: string-operator",
      "2. exercise banner",
      "This takes 1 of 2 lessons.",
    ])
  })
}

test "a format spec doesn't teach string" with scenarios {
  with_empty_disk(() => {
    write_lesson("call", `print(f'{x:.2f}')`, [("greet", "print('hello')")])
    expect run_command("check w") == printed(1, [
      "greet.py:1: exercise greet needs string, which no lesson teaches",
      "1 early use and 0 overloaded lessons.",
    ])
  })
}

test "a format spec doesn't need string, but needs the code inside it" with scenarios {
  with_empty_disk(() => {
    write_lesson("call", `print(f'{x}')`, [
      ("pad", `print(f'{x:>{widths[i]}.2f}')`),
      ("label", `print(f'{x:.2f}')` + "\n" + `print(f'mean {x}')`),
    ])
    expect run_command("check w") == printed(1, [
      "pad.py:1: exercise pad needs format-spec, which no lesson teaches",
      "pad.py:1: exercise pad needs indexing, which no lesson teaches",
      "label.py:1: exercise label needs format-spec, which no lesson teaches",
      "label.py:2: exercise label needs string, which no lesson teaches",
      "4 early uses and 0 overloaded lessons.",
    ])
  })
}

test "a format spec is reported where its f-string begins" with scenarios {
  with_empty_disk(() => {
    solution = `print(f"""Results` + "\n" + `mean: {m:.2f}""")`
    write_lesson("call", `print(f"a{b}")`, [("report", solution)])
    expect run_command("check w") == printed(1, [
      "report.py:1: exercise report needs format-spec, which no lesson teaches",
      "1 early use and 0 overloaded lessons.",
    ])
  })
}

test "a type in a type statement or a bound doesn't teach indexing, or need it" with scenarios {
  with_empty_disk(() => {
    for (example, solution, needed) in [
      ("type V = list[float]", "items[i]", "indexing"),
      ("def f[T: list[int]](x): pass", "items[i]", "indexing"),
      ("", "type V = list[float]", "type-hint"),
    ] {
      write_lesson("", example, [("one", solution)])
      answer = run_command("check w")
      right = printed(1, [
        "one.py:1: exercise one needs {needed}, which no lesson teaches",
        "1 early use and 0 overloaded lessons.",
      ])

      expect if versions.is_at_least_3_12() { answer == right } else { answer.exit_code == 2 }
    }
  })
}

test "an elif is told from an else with an if in it, even after a page break" with scenarios {
  with_empty_disk(() => {
    write_lesson("if", "\x0cif a: x\nelif b: y", [
      ("chain", "if a: x\nelif b: y"),
      ("nested", "\x0cif a: x\nelse:\n if b: y"),
    ])
    expect run_command("check w") == printed(1, [
      "nested.py:1: exercise nested needs else, which no lesson teaches",
      "nested.py:1: exercise nested needs nested-if, which no lesson teaches",
      "2 early uses and 0 overloaded lessons.",
    ])
  })
}

test "a name that's nearly right is refused, wherever it comes" with scenarios {
  with_sample(() => {
    for near in ["LAST", "las", "last2", "last ", " last", "last.py", "last,tail", "l*", "loops"] {
      for names in [[near, "tail"], ["tail", near]] {
        expect run_command("plan w {shlex.join(names)}")
          == refused("the workshop has no exercise called {near}")
      }
    }

    for near in ["Loops", "loop", "loops ", "loops.py", "loops,lists", "l*", "1", "last"] {
      for names in [[near, "lists"], ["lists", near]] {
        expect run_command("skip w {shlex.join(names)}")
          == refused("the workshop has no lesson called {near}")
      }
    }
  })
}

test "a name that looks like an option can follow --" with scenarios {
  with_sample(() => {
    edit_manifest(`"last"`, `"--max-new"`)
    expect run_command("plan w -- --max-new") == printed(0, [
      "1. lesson loops: list, for-loop, call",
      "2. exercise --max-new",
      "This takes 1 of 3 lessons.",
    ])
  })
}
