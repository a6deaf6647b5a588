import random { Rng }
import ./syntax { Python }

fn find(pattern: Str, source: Str) -> Size? {
  parse(pattern, Python.kinds()).first_line(Python.parse(source))
}

fn refusal(pattern: Str) -> Text {
  _ = parse(pattern, Python.kinds()) catch e { return e.message }
  "accepted"
}

test "a pattern finds the first line that has one of its labels" {
  expect find("While | Pass", "x = 1\npass\nwhile x: x\n") == 2
  expect find("While", "x = 1\n") is none

  // The tree has a function's body before its decorators.
  expect find("Name", "@first\ndef f():\n  second\n") == 1
}

test "every condition has to hold, of the same node" {
  pattern = "Call(func=Name(id='print'|'len'), args=Constant(value=str))"
  expect find(pattern, "print(1)\nopen('a')\nlen(1, 'a')\n") == 3
}

test "a condition can be negated, or ask for a position" {
  expect find("Subscript(not slice=Slice)", "a[1:]\na[1]\n") == 2
  expect find("Return(not value=_)", "return 1\nreturn\n") == 2
  expect find("Compare(ops[1]=_)", "a < b\na < b < c\n") == 2
}

test "contains looks at any depth, but only in its field and outside definitions" {
  pattern = "For(body contains For)"
  expect find(pattern, "for a in b:\n  for c in d: pass\n") == 1
  expect find(pattern, "for a in b:\n  if a:\n    for c in d: pass\n") == 1
  expect find(pattern, "for a in b: pass\nfor c in d: pass\n") is none
  expect find(pattern, "for a in b: pass\nelse:\n  for c in d: pass\n") is none
  expect find(pattern, "for a in b:\n  def f():\n    for c in d: pass\n") is none
  expect find("FunctionDef(body contains Return)", "def f():\n  if a: return\n") == 1
}

test "contains anywhere looks inside definitions too, but only in its field" {
  pattern = "For(body contains anywhere For)"
  expect find(pattern, "for a in b:\n  for c in d: pass\n") == 1
  expect find(pattern, "for a in b:\n  def f():\n    for c in d: pass\n") == 1
  expect find(pattern, "for a in b: pass\nelse:\n  for c in d: pass\n") is none
}

test "a pattern with a mistake is refused" {
  expect refusal("Subscrpt") == "Python has no kind of node called Subscrpt"
  expect refusal("For|If(iter=_)") == "If has no field called iter"
  expect refusal("_(bdy=_)") == "no node has a field called bdy"
  expect refusal("For(body[x]=_)") == "expected a position"
  expect refusal("If(test=".repeat(1000)) == "the pattern is nested too deeply"
  expect refusal(each("", "For(", "For()", "For(body)", "For For", "Name(id='x)")) != "accepted"
}

test "any text gives a pattern or a failure" (text: Text) { _ = refusal(text) }

// `If` begins `IfExp`, and the names look like a pattern's own words and signs.
const labels_with_body: List<Text> = ["If", "IfExp", "For", "While"]
const other_labels: List<Text> = ["Name", "None", "int", "'not'", "'_'", "'a|b'", "'f(x), y'", "''"]

fn draw_pattern(edit rng: Rng, depth: Int) -> Pattern {
  count = if depth == 0 { 0 } else { rng.below(4) }
  choices = if count == 0 { labels_with_body + other_labels } else { labels_with_body }
  Pattern {
    labels: rng.sample(choices, rng.below(4)),
    conditions: List.filled_by(count, _ => Condition {
      is_negated: rng.chance(0.5),
      field: if rng.chance(0.5) { "body" } else { "orelse" },
      position: if rng.chance(0.5) { rng.below(12) } else { none },
      reach: Reach.all[rng.below(Reach.all.size)],
      pattern: draw_pattern(edit rng, depth - 1),
    }),
  }
}

// Writes it as README.md's table does, with `gap` around each sign.
fn Pattern.written(self, gap: Str) -> Text {
  labels: Text = if @labels.is_empty() { "_" } else { @labels.join("{gap}|{gap}") }
  if @conditions.is_empty() { return labels }
  conditions = @conditions.map(condition => {
    negation = if condition.is_negated { "not " } else { "" }
    position = condition.position.map(at => "[{at}]") else ""
    reach: Text = match condition.reach {
      :child => "{gap}={gap}"
      :outside_definitions => " contains "
      :anywhere => " contains anywhere "
    }

    "{negation}{condition.field}{position}{reach}{condition.pattern.written(gap)}"
  })

  "{labels}{gap}({gap}{conditions.join("{gap},{gap}")}{gap})"
}

test "a pattern is read as it was written, however it's spaced" (seed: u64) {
  var rng = random.new(seed)
  pattern = draw_pattern(edit rng, 3)
  kinds = Python.kinds()
  for gap in ["", " ", "\n  "] { expect parse(pattern.written(gap), kinds) == pattern }
}
