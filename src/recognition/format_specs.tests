// What counts in an f-string's format spec, and at which line.
// test/newer_pythons.sh also runs this file with Python 3.12 and 3.13.
import server/scenarios { run_command }
import ../catalog { Catalog, concepts_in, first_lines_in }
import ../fixtures { write_lesson }
import ../main { printed, with_empty_disk }
import ../programs { simplest_expressions }
import ../syntax { Python }

test "a format spec doesn't teach string" with scenarios {
  with_empty_disk(() => {
    write_lesson("call", `print(f'{x:.2f}')`, [("greet", "print('hello')")])
    expect run_command("check w") == printed(1, [
      "greet.py:1: exercise greet needs string, which no lesson teaches",
      "1 early use and 0 overloaded lessons.",
    ])
  })
}

test "a format spec doesn't need string, but needs the code inside it" with scenarios {
  with_empty_disk(() => {
    write_lesson("call", `print(f'{x}')`, [
      ("pad", `print(f'{x:>{widths[i]}.2f}')`),
      ("label", `print(f'{x:.2f}')` + "\n" + `print(f'mean {x}')`),
    ])
    expect run_command("check w") == printed(1, [
      "pad.py:1: exercise pad needs format-spec, which no lesson teaches",
      "pad.py:1: exercise pad needs indexing, which no lesson teaches",
      "label.py:1: exercise label needs format-spec, which no lesson teaches",
      "label.py:2: exercise label needs string, which no lesson teaches",
      "4 early uses and 0 overloaded lessons.",
    ])
  })
}

test "a format spec is reported where its f-string begins" with scenarios {
  with_empty_disk(() => {
    solution = `print(f"""Results` + "\n" + `mean: {m:.2f}""")`
    write_lesson("call", `print(f"a{b}")`, [("report", solution)])
    expect run_command("check w") == printed(1, [
      "report.py:1: exercise report needs format-spec, which no lesson teaches",
      "1 early use and 0 overloaded lessons.",
    ])
  })
}

// What can stand between the quotes of an f-string, and the concepts that it has there.
table Piece      | source: Str         | concepts: Str {
  words          | "mean: "            | "string"
  braces         | `{{a:.2f}}`         | "string"
  field          | `{a!r}`             | ""
  quoted_field   | `{'a'}`             | "string"
  echoed         | `{a=}`              | "string"
  echoed_spec    | `{a=:.2f}`          | "string format-spec"
  empty_spec     | `{a:}`              | "format-spec"
  plain_spec     | `{a:=10}`           | "format-spec"
  date_spec      | `{a!s:%d of '%B'}`  | "format-spec"
  escaped_spec   | `{a:\N{EN DASH}^9}` | "format-spec"
  fields_in_spec | `{a:{b}.{c}f}`      | "format-spec"
  spec_in_spec   | `{a:>{b:02}}`       | "format-spec"
  inner_f_string | `{f'{a:.2f}':>9}`   | "format-spec"
}

test "an f-string has string just for text outside its format specs" (pieces: List<Piece>) {
  source = "f\"{pieces.map(piece => piece.source).join("")}\""
  var expected = Set.of(pieces.flat_map(piece => piece.concepts.words().map(word => Text(word))))
  _ = expected.add("f-string")
  expect (source, concepts_in(Catalog.built_in(Python.kinds()), source)) == (source, expected)
}

// What can come before a piece of an f-string that's in triple quotes and in brackets.
table Gap       | source: Str {
  nothing       | ""
  line_break    | "\n"
  escaped_break | "\\\n"
  inside_field  | "\{a\n}"
  next_f_string | "\"\"\"\n f\"\"\""
  plain_string  | "\"\"\"\n 'a'\n f\"\"\""
}

test "a format spec is sighted where its f-string begins, and code inside it on its own line" (
  pieces: List<(Gap, Piece)>,
  last_gap: Gap,
) {
  before = pieces.map(((gap, piece)) => "{gap.source}{piece.source}").join("") + last_gap.source
  source = "print(\n f\"\"\"{before}\{a:\{b[c]}}\"\"\")"
  lines = first_lines_in(Catalog.built_in(Python.kinds()), source)
  expect (source, lines["f-string"], lines["format-spec"], lines["indexing"])
    == (source, 2, 2, 2 + before.count("\n"))
}

test "code between braces in a format spec has just the concepts that it has elsewhere" {
  catalog = Catalog.built_in(Python.kinds())
  place = each(`f"{a:{?}}"`, `f"{a:>{?}.2f}"`, `f"{a:{b}.{?:d}f}"`)
  for program in simplest_expressions() {
    source = place.replace("?", program.source)
    expect (source, concepts_in(catalog, source))
      == (source, Set.of(program.first_lines.keys() + ["f-string", "format-spec"]))
  }
}
