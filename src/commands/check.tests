// What `check` prints.
import server/scenarios { run_command, write_file }
import ../fixtures { edit_manifest, lesson, own_concept, with_sample, write_workshop }
import ../main { printed, with_empty_disk }

test "check reports each early use, and when its concept is taught" with scenarios {
  with_sample(() => {
    write_file("w/last.py", "for a in b:\n  for c in a:\n    d = c\n")
    expect run_command("check w") == printed(1, [
      "tail.py:2: exercise tail needs slicing, which isn't taught until lesson slices",
      "last.py:1: exercise last needs nested-loop, which no lesson teaches",
      "2 early uses and 0 overloaded lessons.",
    ])
  })
}

test "an example or prior knowledge mends an early use" (is_prior: Bool) with scenarios {
  with_sample(() => {
    if is_prior {
      edit_manifest(`"number"`, `"number", "slicing"`)
    } else {
      edit_manifest(`["lists.py"]`, `["lists.py", "./slices.py"]`)
    }

    expect run_command("check w") == printed(0, ["0 early uses and 0 overloaded lessons."])
  })
}

test "check reports a lesson that's over the workshop's limit, or the option's" with scenarios {
  with_sample(() => {
    edit_manifest(`"number"],`, `"number", "slicing"], "max_new_concepts": 1,`)
    expect run_command("check w") == printed(1, [
      "lesson lists introduces 2 concepts, and the limit is 1: list, indexing",
      "lesson loops introduces 2 concepts, and the limit is 1: for-loop, call",
      "0 early uses and 2 overloaded lessons.",
    ])
    expect run_command("check w --max-new 2").exit_code == 0
    expect run_command("check w --max-new 0").exit_code == 2
  })
}

test "the limit is 6 unless it's set" with scenarios {
  with_sample(() => {
    write_file("w/lists.py", "a = [1][0][1:] + b.c")
    expect run_command("check w").exit_code == 0
    write_file("w/lists.py", "a = [1][0][1:] + b.c + ''")
    expect run_command("check w").stdout.contains("lesson lists introduces 7 concepts")
  })
}

test "each early use is reported at its own line, and a file's docstring has none" with scenarios {
  with_empty_disk(() => {
    grid = "\"\"\"Print rows[1:].\"\"\"\nrows = sorted(\n    [[1, 2], [3]])\n"
      + "for row in rows:\n    for x in row:\n        print(x)\n"
    lessons = [
      lesson("loops", "for a in [1, 2]:\n    print(a)\nfor b in [3]:\n    print(b)\n", [
        ("grid", grid),
      ]),
      lesson("order", "print(sorted(a))\n"),
    ]

    sorting = own_concept("sorting", "Call(func=Name(id='sorted'))")
    write_workshop([], "number assignment call", lessons, [sorting])
    expect run_command("check w") == printed(1, [
      "grid.py:2: exercise grid needs sorting, which isn't taught until lesson order",
      "grid.py:3: exercise grid needs nested-list, which no lesson teaches",
      "grid.py:4: exercise grid needs nested-loop, which no lesson teaches",
      "3 early uses and 0 overloaded lessons.",
    ])
  })
}
