// Reading workshop.json and the files that it lists.
import server/scenarios { run_command, write_file }
import ../fixtures { edit_manifest, with_sample }
import ../main { printed, refused, with_empty_disk }

test "a workshop needs only lessons, and a lesson only a name" with scenarios {
  with_empty_disk(() => {
    write_file("w/workshop.json", `{"lessons": [{"name": "talk"}]}`)
    expect run_command("check w") == printed(0, ["0 early uses and 0 overloaded lessons."])
  })
}

test "a mistake in workshop.json is refused" with scenarios {
  with_sample(() => {
    for (from, to, message) in [
      (`"number"`, `"numbers"`, "prior_knowledge: the catalog has no concept called numbers"),
      (`"loops"`, `"lists"`, "two lessons are called lists"),
      (`"last"`, `"tail"`, "two exercises are called tail"),
      (
        `"exercises"`,
        `"exercise"`,
        `"lessons[0]": line 4: exercise isn't allowed here. Did you mean exercises?`,
      ),
      (
        `"last"`,
        `"a\nb"`,
        `"lessons[1].exercises[0].name": can't be blank or have control characters`,
      ),
      ("tail.py", "../outside.py", "../outside.py: a path can't contain .."),
      (
        `"lessons"`,
        `"concepts": [{"name": "a", "patterns": ["Call(fun=_)"]}], "lessons"`,
        "concept a: Call has no field called fun, at column 6 of Call(fun=_)",
      ),
    ] {
      edit_manifest(from, to)
      expect run_command("check w") == refused("workshop.json: {message}")
    }
  })
}

test "a path that has .. is refused for that, even if it stays inside" with scenarios {
  with_sample(() => {
    write_file("w/lessons/b.py", "a = 2\n")
    edit_manifest("lists.py", "lessons/../lists.py")
    expect run_command("check w")
      == refused("workshop.json: lessons/../lists.py: a path can't contain ..")
  })
}

test "a file that's missing or isn't Python is refused" with scenarios {
  with_sample(() => {
    expect run_command("check x") == refused("x/workshop.json: no such file or folder")
    write_file("w/each.py", "a = 1\n%matplotlib inline\n")
    expect run_command("check w") == refused("each.py:2: invalid syntax")
    edit_manifest("loops.py", "lops.py")
    expect run_command("check w") == refused("w/lops.py: no such file or folder")
  })
}

test "a null character is refused, even where the file's encoding hides it" with scenarios {
  with_sample(() => {
    write_file("w/last.py", "# coding: utf-7\n#+AAA-\nwhile a: b\n")
    expect run_command("plan w last")
      == refused("last.py: source code string cannot contain null bytes")
  })
}
