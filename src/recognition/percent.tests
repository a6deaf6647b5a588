// Whether a % formats or divides.
import server/scenarios { run_command }
import ../catalog { Catalog, concepts_in }
import ../fixtures { write_lesson }
import ../main { printed, with_empty_disk }
import ../syntax { Python }

test "a lesson that formats text with % doesn't teach division" with scenarios {
  with_empty_disk(() => {
    write_lesson("number string call", "print('%.2f' % mean)", [
      ("pairs", "print(count // 2)"),
      ("report", "print('%d rows' % count)"),
    ])
    expect run_command("check w") == printed(1, [
      "pairs.py:1: exercise pairs needs integer-division, which no lesson teaches",
      "1 early use and 0 overloaded lessons.",
    ])
  })
}

test "a % needs percent-format after text in quotes, and otherwise integer-division"
    with scenarios {
  with_empty_disk(() => {
    write_lesson("number string call update-assignment", "", [
      ("report", "print('%d rows' % count)"),
      ("parity", "print('%d' % (n % 2))"),
      ("wrap", "angle %= 360"),
      ("layout", "print(layout % count)"),
    ])
    expect run_command("check w") == printed(1, [
      "report.py:1: exercise report needs percent-format, which no lesson teaches",
      "parity.py:1: exercise parity needs percent-format, which no lesson teaches",
      "parity.py:1: exercise parity needs integer-division, which no lesson teaches",
      "wrap.py:1: exercise wrap needs integer-division, which no lesson teaches",
      "layout.py:1: exercise layout needs integer-division, which no lesson teaches",
      "5 early uses and 0 overloaded lessons.",
    ])
  })
}

// Says whether the source has percent-format, and whether it has integer-division.
fn formats_and_divides(catalog: Catalog, source: Str) -> (Bool, Bool) {
  found = concepts_in(catalog, source)
  (found.has("percent-format"), found.has("integer-division"))
}

test "formatting any text in quotes is percent-format, and never division" {
  catalog = Catalog.built_in(Python.kinds())
  prefix = each("", "r", "u", "b", "f", "F", "Rb", "fr")
  for quoted in ["'%d'", `"{a}%s"`, "'''%d\n'''", "''"] {
    text = prefix + quoted
    for source in ["{text} % a", "{text} % (1, 2)", "({text}\n {text}) % a", "f(a, {text} % 2)"] {
      expect (source, formats_and_divides(catalog, source)) == (source, (true, false))
    }
  }
}

test "every other %, %= and // is division, even beside text" {
  catalog = Catalog.built_in(Python.kinds())
  left = each("a", "7", "1.5", "True", "a.b", "a['%d']", "f('%d')", "'%d'.strip()", "('%d' + a)")
  for operator in ["%", "//"] {
    for right in ["2", "'%d'", "f'\{a}'"] {
      division = "{left} {operator} {right}"
      for source in [division, "f'''\{{division}}'''", "a {operator}= {right}"] {
        expect (source, formats_and_divides(catalog, source)) == (source, (false, true))
      }

      expect formats_and_divides(catalog, "'%d' % ({division})") == (true, true)
    }
  }
}
