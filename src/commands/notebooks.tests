// A notebook is refused by its name or by its contents. workshop.tests also tries drawn ones.
import server/scenarios { CommandResult, run_command, write_file }
import ../fixtures { edit_manifest, notebook, with_sample, write_lesson }
import ../main { printed, refused, with_empty_disk }

pub fn refused_as_notebook(file: Str) -> CommandResult {
  refused("{file}: a notebook can't be read, so put its code in a Python file")
}

test "a notebook is refused, as an example or as a solution" with scenarios {
  with_sample(() => {
    write_file("w/intro.ipynb", notebook("x = 1"))
    write_file("w/tail.ipynb", notebook("for a in b[1:]: print(a)"))
    write_file(
      "w/workshop.json",
      `{"lessons": [{"name": "intro", "examples": ["intro.ipynb"],`
        + `"exercises": [{"name": "tail", "solution": "tail.ipynb"}]}]}`,
    )
    expect run_command("check w") == refused_as_notebook("intro.ipynb")

    write_file("w/tail.IPYNB", notebook("b[1:]"))
    edit_manifest("tail.py", "tail.IPYNB")
    expect run_command("plan w tail") == refused_as_notebook("tail.IPYNB")
  })
}

test "no command passes on a notebook, wherever it's listed and however it's spelled"
    with scenarios {
  with_sample(() => {
    name = each("a.ipynb", "a.IPYNB", "a.py.iPyNb", ".ipynb", "week 1/é.Ipynb")
    write_file("w/{name}", notebook("while a: b"))

    // These paths all lead to the same file.
    for file in ["{name}", "./{name}", "{name}/", "{name}//./"] {
      for replaced in ["lists.py", "tail.py", "slices.py", "each.py"] {
        edit_manifest(replaced, file)
        for command in ["check w", "skip w lists slices", "plan w last", "concepts w"] {
          expect run_command(command) == refused_as_notebook(file)
        }
      }
    }
  })
}

test "a notebook is refused under another name" with scenarios {
  with_empty_disk(() => {
    write_file("w/tail.json", notebook("for a in b[1:]: print(a)"))
    write_file(
      "w/workshop.json",
      `{"prior_knowledge": ["number", "string", "list", "dictionary"],`
        + `"lessons": [{"name": "intro", "exercises": [{"name": "tail", "solution": "tail.json"}]}]}`,
    )
    expect run_command("check w") == refused_as_notebook("tail.json")

    old_format =
      `{"metadata": {}, "nbformat": 3, "worksheets": [{"cells": [{"input": ["x = 1"]}]}]}`
    write_lesson("number assignment", "\u{feff}\n{old_format}\n\n", [("one", "x = 1\n")])
    expect run_command("plan w one") == refused_as_notebook("only.py")
  })
}

test "code that contains a notebook, and JSON that isn't one, are read as Python" with scenarios {
  with_empty_disk(() => {
    write_lesson("number string list", "", [
      ("empty", `blank = {"cells": [], "nbformat": 4}`),
      ("counts", `{"cells": 120, "about": {"nbformat": 4}}`),
    ])
    expect run_command("check w") == printed(1, [
      "empty.py:1: exercise empty needs assignment, which no lesson teaches",
      "empty.py:1: exercise empty needs dictionary, which no lesson teaches",
      "counts.py:1: exercise counts needs dictionary, which no lesson teaches",
      "3 early uses and 0 overloaded lessons.",
    ])
  })
}

test "a file with any other name has its code read" with scenarios {
  with_sample(() => {
    file = each("a", "a.txt", "ipynb", "a_ipynb", "a.ipynb.py", "a.ipynb/b.py")
    write_file("w/{file}", "while a: b")
    edit_manifest("last.py", file)
    expect run_command("plan w last").stdout.starts_with("{file}:1: exercise last needs while-loop")
    edit_manifest("loops.py", file)
    expect run_command("skip w loops").stdout.contains("while-loop is no longer taught")
  })
}
