// These tests run the real main and the real Python, on a simulated disk.
import server/scenarios { CommandResult, run_command, write_file }

const manifest = """
  \{
    "prior_knowledge": ["assignment", "number"],
    "lessons": [
      \{"name": "lists", "examples": ["lists.py"], "exercises": [\{"name": "tail", "solution": "tail.py"}]},
      \{"name": "loops", "examples": ["loops.py"], "exercises": [\{"name": "last", "solution": "last.py"}]},
      \{"name": "slices", "examples": ["slices.py"], "exercises": [\{"name": "each", "solution": "each.py"}]}
    ]
  }
  """

// The exercise tail needs slicing two lessons too soon.
fn with_workshop(scene: fn()) {
  files: List<(Str, [u8])> = [
    ("w/workshop.json", manifest),
    ("w/lists.py", "a = [1, 2]\nb = a[0]\n"),
    ("w/tail.py", "a = [1, 2]\nb = a[1:]\n"),
    ("w/loops.py", "for a in [1, 2]:\n  print(a)\n"),
    ("w/last.py", "for a in [1, 2]:\n  b = a\n"),
    ("w/slices.py", "a = [1, 2]\nprint(a[:1])\n"),
    ("w/each.py", "for a in b[1:]:\n  c = a[0]\n"),
    ("outside.py", ""),
  ]

  scenarios.run(main, autostart: false, files: files, scene)
}

fn edit_manifest(from: Str, to: Str) {
  expect manifest.contains(from)
  write_file("w/workshop.json", manifest.replace(from, to))
}

fn printed(exit_code: u8, lines: [Str]) -> CommandResult {
  CommandResult { exit_code, stdout: lines.join("\n") + "\n" }
}

fn refused(message: Str) -> CommandResult {
  CommandResult { exit_code: 2, stderr: "taught: {message}\n" }
}

test "check reports each early use, and when its concept is taught" with scenarios {
  with_workshop(() => {
    write_file("w/last.py", "for a in b:\n  for c in a:\n    d = c\n")
    expect run_command("check w") == printed(1, [
      "tail.py:2: exercise tail needs slicing, which isn't taught until lesson slices",
      "last.py:1: exercise last needs nested-loop, which no lesson teaches",
      "2 early uses and 0 overloaded lessons.",
    ])
  })
}

test "an example or prior knowledge mends an early use" (is_prior: Bool) with scenarios {
  with_workshop(() => {
    if is_prior {
      edit_manifest(`"number"`, `"number", "slicing"`)
    } else {
      edit_manifest(`["lists.py"]`, `["lists.py", "./slices.py"]`)
    }

    expect run_command("check w") == printed(0, ["0 early uses and 0 overloaded lessons."])
  })
}

test "check reports a lesson that's over the workshop's limit, or the option's" with scenarios {
  with_workshop(() => {
    edit_manifest(`"number"],`, `"number", "slicing"], "max_new_concepts": 1,`)
    expect run_command("check w") == printed(1, [
      "lesson lists introduces 2 concepts, and the limit is 1: list, indexing",
      "lesson loops introduces 2 concepts, and the limit is 1: for-loop, call",
      "0 early uses and 2 overloaded lessons.",
    ])
    expect run_command("check w --max-new 2").exit_code == 0
    expect run_command("check w --max-new 0").exit_code == 2
  })
}

test "the limit is 6 unless it's set" with scenarios {
  with_workshop(() => {
    write_file("w/lists.py", "a = [1][0][1:] + b.c")
    expect run_command("check w").exit_code == 0
    write_file("w/lists.py", "a = [1][0][1:] + b.c + ''")
    expect run_command("check w").stdout.contains("lesson lists introduces 7 concepts")
  })
}

test "a workshop's own concepts are checked too" with scenarios {
  with_workshop(() => {
    edit_manifest(
      `"lessons"`,
      `"concepts": [{"name": "sum", "patterns": ["Name(id='sum')"]}], "lessons"`,
    )
    write_file("w/tail.py", "a = sum\n")
    expect run_command("check w") == printed(1, [
      "tail.py:1: exercise tail needs sum, which no lesson teaches",
      "1 early use and 0 overloaded lessons.",
    ])
  })
}

test "a mistake in workshop.json is refused" with scenarios {
  with_workshop(() => {
    for (from, to, message) in [
      (`"number"`, `"numbers"`, "prior_knowledge: the catalog has no concept called numbers"),
      (`"loops"`, `"lists"`, "two lessons are called lists"),
      (`"last"`, `"tail"`, "two exercises are called tail"),
      (
        `"exercises"`,
        `"exercise"`,
        `"lessons[0]": line 4: exercise isn't allowed here. Did you mean exercises?`,
      ),
      (
        `"last"`,
        `"a\nb"`,
        `"lessons[1].exercises[0].name": can't be blank or have control characters`,
      ),
      ("tail.py", "../outside.py", "../outside.py isn't inside the workshop's folder"),
      (
        `"lessons"`,
        `"concepts": [{"name": "a", "patterns": ["Call(fun=_)"]}], "lessons"`,
        "concept a: Call has no field called fun, at column 6 of Call(fun=_)",
      ),
    ] {
      edit_manifest(from, to)
      expect run_command("check w") == refused("workshop.json: {message}")
    }
  })
}

test "a file that's missing or isn't Python is refused" with scenarios {
  with_workshop(() => {
    expect run_command("check x") == refused("x/workshop.json: no such file or folder")
    write_file("w/each.py", "a = 1\n%matplotlib inline\n")
    expect run_command("check w") == refused("each.py:2: invalid syntax")
    edit_manifest("loops.py", "lops.py")
    expect run_command("check w") == refused("w/lops.py: no such file or folder")
  })
}

test "skip shows where concepts go, and what breaks that didn't before" with scenarios {
  with_workshop(() => {
    expect run_command("skip w lists --max-new 2") == printed(1, [
      "list is now introduced by lesson loops",
      "indexing is no longer taught",
      "each.py:2: exercise each needs indexing, which no lesson teaches",
      "lesson loops introduces 3 concepts, and the limit is 2: list, for-loop, call",
      "Skipping causes 1 early use and 1 overloaded lesson.",
    ])
    expect run_command("skip w slices loops") == printed(0, [
      "for-loop is no longer taught",
      "call is no longer taught",
      "slicing is no longer taught",
      "Skipping causes 0 early uses and 0 overloaded lessons.",
    ])
  })
}

test "skip needs lessons that exist" with scenarios {
  with_workshop(() => {
    expect run_command("skip w lists tail") == refused("the workshop has no lesson called tail")
    expect run_command("skip w").exit_code == 2
  })
}
