// Where a type can stand, and that nothing inside one counts.
// test/newer_pythons.sh also runs this file with Python 3.12 and 3.13.
import server/scenarios { run_command }
import ../catalog { Catalog, concepts_in }
import ../fixtures { write_lesson }
import ../main { printed, with_empty_disk }
import ../programs { simplest_expressions }
import ../syntax { Python }
import ../versions

test "a type in a type statement or a bound doesn't teach indexing, or need it" with scenarios {
  with_empty_disk(() => {
    for (example, solution, needed) in [
      ("type V = list[float]", "items[i]", "indexing"),
      ("def f[T: list[int]](x): pass", "items[i]", "indexing"),
      ("", "type V = list[float]", "type-hint"),
    ] {
      write_lesson("", example, [("one", solution)])
      answer = run_command("check w")
      right = printed(1, [
        "one.py:1: exercise one needs {needed}, which no lesson teaches",
        "1 early use and 0 overloaded lessons.",
      ])

      expect if versions.is_at_least_3_12() { answer == right } else { answer.exit_code == 2 }
    }
  })
}

// Each place where this Python has room for a type, and the other concepts of the code around it.
fn places_for_types() -> List<(Text, Text)> {
  var places: List<(Text, Text)> = [
    ("x: ?", ""),
    ("x: ? = y", "assignment"),
    ("def f(x: ?, *y: ?) -> ?: y", "function-definition variable-parameters"),
    ("async def f(x) -> ?: y", "function-definition async"),
  ]

  var parameters = List<Text>()
  if versions.is_at_least_3_12() {
    places.push(("type V = ?", ""))
    parameters.extend(["T: ?", "S, T: (?, ?)"])
  }

  if versions.is_at_least_3_13() { parameters.extend(["T = ?", "*T = *?", "**T = ?"]) }
  for parameter in parameters {
    places.push(("def f[{parameter}](): y", "function-definition"))
    places.push(("class A[{parameter}]: y", "class"))
    places.push(("type V[{parameter}] = A", ""))
  }

  places
}

test "a type is a type-hint wherever it stands, and no concept or name inside it counts" {
  catalog = Catalog.built_in(Python.kinds())
  for (place, around) in places_for_types() {
    expected = Set.of("type-hint {around}".words().map(word => Text(word)))
    for program in simplest_expressions() {
      source = place.replace("?", program.source)
      expect (source, concepts_in(catalog, source)) == (source, expected)
      expect (source, Python.file_names(source).mentions.filter(used => used.first != "y"))
        == (source, [])
    }
  }
}

test "a type parameter with no bound or default is no type-hint" {
  parameters = if versions.is_at_least_3_12() { "[T, *S, **P]" } else { "" }
  found = concepts_in(Catalog.built_in(Python.kinds()), "class A{parameters}: a[b]")
  expect found.keys().sorted() == ["class", "indexing"]
}
