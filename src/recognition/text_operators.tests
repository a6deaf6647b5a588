// Whether a + or a * works on text.
import random { Rng }
import server/scenarios { run_command }
import ../catalog { Catalog, Definition, concepts_in }
import ../fixtures { lesson, write_lesson, write_workshop }
import ../main { printed, with_empty_disk }
import ../syntax { Python }

test "a lesson that joins or repeats text doesn't teach arithmetic" with scenarios {
  with_empty_disk(() => {
    example = "print('-' * 20)\nprint(first + ' ' + last)\nprint(first + last + '!')\nline += '.'"
    write_lesson("number string call update-assignment", example, [
      ("area", "print(a ** 2 / b)"),
      ("greet", "print('Dr ' + name)"),
    ])
    expect run_command("check w") == printed(1, [
      "area.py:1: exercise area needs arithmetic, which no lesson teaches",
      "1 early use and 0 overloaded lessons.",
    ])
  })
}

test "a + or * needs string-operator beside text, and otherwise arithmetic" with scenarios {
  with_empty_disk(() => {
    write_lesson("number string f-string percent-format call update-assignment", "", [
      ("rule", "print('-' * (width - 2))"),
      ("rows", "print('%d rows' % n + end)"),
      ("label", `print(f'{n}: ' + (first + last))`),
      ("names", "print(str(n) + unit)"),
      ("grow", "line += 2 * '=' * n\ncount += 1"),
      ("twice", "print(2 * n * '-')"),
    ])
    expect run_command("check w") == printed(1, [
      "rule.py:1: exercise rule needs string-operator, which no lesson teaches",
      "rule.py:1: exercise rule needs arithmetic, which no lesson teaches",
      "rows.py:1: exercise rows needs string-operator, which no lesson teaches",
      "label.py:1: exercise label needs string-operator, which no lesson teaches",
      "names.py:1: exercise names needs arithmetic, which no lesson teaches",
      "grow.py:1: exercise grow needs string-operator, which no lesson teaches",
      "grow.py:2: exercise grow needs arithmetic, which no lesson teaches",
      "twice.py:1: exercise twice needs string-operator, which no lesson teaches",
      "twice.py:1: exercise twice needs arithmetic, which no lesson teaches",
      "9 early uses and 0 overloaded lessons.",
    ])
  })
}

test "a lesson that multiplies numbers doesn't prepare for repeating text" with scenarios {
  with_empty_disk(() => {
    write_workshop([], "number string call", [
      lesson("sums", "print(2 * 3 + 1)"),
      lesson("text", "print('ab' * 3)", [("banner", "print('=' * 20 + title + '=' * 20)")]),
    ])
    expect run_command("plan w banner") == printed(0, [
      "1. lesson text: string-operator",
      "2. exercise banner",
      "This takes 1 of 2 lessons.",
    ])
  })
}

// What can stand beside a + or a *, and the concepts that it has by itself.
table Operand   | source: Str           | is_text: Bool | has_string_operator: Bool | has_arithmetic: Bool {
  name          | "a"                   | false         | false                     | false
  number        | "2"                   | false         | false                     | false
  converted     | "str(a)"              | false         | false                     | false
  stripped      | "'a'.strip()"         | false         | false                     | false
  sliced        | "'a'[1:]"             | false         | false                     | false
  listed        | "['a']"               | false         | false                     | false
  chosen        | "('a' if a else 'b')" | false         | false                     | false
  remainder     | "(a % 'a')"           | false         | false                     | false
  product       | "a * 2"               | false         | false                     | true
  difference    | "(a + b - 'a')"       | false         | false                     | true
  summed_inside | "f(a + b)"            | false         | false                     | true
  joined_inside | "f(a + 'a')"          | false         | true                      | false
  joined_layout | "('%d' + a) % b"      | false         | true                      | false
  quoted        | "'a'"                 | true          | false                     | false
  empty         | "u''"                 | true          | false                     | false
  adjacent      | "r'a' '''b'''"        | true          | false                     | false
  byte_text     | "Rb'a'"               | true          | false                     | false
  f_string      | "f'\{a}'"             | true          | false                     | false
  f_string_sum  | "f'\{a + b}'"         | true          | false                     | true
  formatted     | "'%d' % a"            | true          | false                     | false
  formatted_sum | "b'%d' % (a + b)"     | true          | false                     | true
  repeated      | "2 * '-' * a"         | true          | true                      | false
  repeated_sum  | "'-' * (a + b)"       | true          | true                      | true
  repeated_late | "2 * a * '-'"         | true          | true                      | true
}

// An operator between these operands is one concept or the other, and leaves theirs alone.
fn expect_text_rule(catalog: Catalog, source: Str, operands: [Operand]) {
  has_text = operands.any(operand => operand.is_text)
  found = concepts_in(catalog, source)
  expect (source, found.has("string-operator"), found.has("arithmetic"))
    == (
      source,
      has_text or operands.any(operand => operand.has_string_operator),
      not has_text or operands.any(operand => operand.has_arithmetic),
    )
}

test "a +, *, += or *= is string-operator if either side is text, and otherwise arithmetic" {
  catalog = Catalog.built_in(Python.kinds())
  sign = each("+", "*")
  for right in Operand.all {
    expect_text_rule(catalog, "a {sign}= {right.source}", [right])
    for left in Operand.all {
      expect_text_rule(catalog, "({left.source}) {sign} ({right.source})", [left, right])
    }
  }
}

fn draw_run(edit rng: Rng, parts: [Operand]) -> Text {
  if parts.size == 1 { return parts[0].source }
  middle = rng.between(1, parts.size - 1)
  "({draw_run(edit rng, parts[..middle])} + {draw_run(edit rng, parts[middle..])})"
}

test "a run of + has the same concepts in any order, however it's bracketed" (
  seed: u64,
  first: Operand,
  second: Operand,
) {
  catalog = Catalog.built_in(Python.kinds())
  var rng = random.new(seed)
  var parts = List.filled(rng.below(6), Operand.name) + [first, second]
  for _ in 0..8 {
    rng.shuffle(edit parts)
    expect_text_rule(catalog, draw_run(edit rng, parts), parts)
  }
}

test "text is seen from either end of a long run" {
  catalog = Catalog.built_in(Python.kinds())
  for source in ["''" + " + a".repeat(1500), "a + ".repeat(1500) + "''"] {
    expect_text_rule(catalog, source, [:name, :quoted])
  }
}

test "a workshop's own pattern sees an operator on text as it sees any other" {
  (pattern, template, is_found) = each(
    ("Add", "? + a", true),
    ("Mult", "a * ?", true),
    ("BinOp(op=Add, left=BinOp(op=Add))", "a + b + ?", true),
    ("AugAssign(op=Add|Mult)", "a *= ?", true),
    ("Assign(value contains Add)", "a = f(? + b)", true),
    ("BinOp(not op=Add)", "? + a", false),
    ("Expr(value contains bool)", "? + a", false),
  )
  catalog = Catalog([Definition { name: "own", patterns: [pattern] }], Python.kinds())
  for operand in ["'a'", "2"] {
    expect concepts_in(catalog, template.replace("?", operand)).has("own") == is_found
  }
}
