import ./syntax { Python }

// Gives each concept that the source has, and the line at which it's sighted.
pub fn first_lines_in(catalog: Catalog, source: Str) -> Map<Text, Int> {
  sightings = catalog.recognize(Python.parse(source))
  lines = Map.of(sightings, sighting => (Text(sighting.concept), Int(sighting.line)))
  expect (source, lines.size) == (source, sightings.size)  // None is sighted twice.
  lines
}

pub fn concepts_in(catalog: Catalog, source: Str) -> Set<Text> {
  Set.of(first_lines_in(catalog, source).keys())
}

// Each sample has exactly the concepts beside it, so it also shows what isn't mistaken for another.
const samples: List<(Text, Text)> = [
  ("x = y", "assignment"),
  ("x: list[int] = y", "assignment type-hint"),
  ("x: int", "type-hint"),
  ("x += y", "update-assignment arithmetic"),
  ("(x := y)", "assignment-expression"),
  ("[a, b] = c", "assignment unpacking"),
  ("a, b = b, a", "assignment unpacking tuple"),
  ("del x", "del"),
  ("-1.5", "number"),
  ("-x", "arithmetic"),
  ("True", "boolean"),
  ("None, ..., b''", "bytes none ellipsis tuple"),
  ("'''The task: use a[1:].'''  # for x in y", ""),
  ("x; 'a[1:]'", "string"),
  (`f'{x}'`, "f-string"),
  (`f'{x:.2f}'`, "f-string format-spec"),
  (`f'mean {x}'`, "string f-string"),
  (`f'{x=}'`, "string f-string"),
  ("'%d' % a", "string percent-format"),
  ("a + b", "arithmetic"),
  ("a + b + c * 'd'", "string string-operator"),
  ("a += b''", "update-assignment bytes string-operator"),
  ("a %= b", "update-assignment integer-division"),
  ("a % b @ c & d", "integer-division matrix-product bitwise-operator"),
  ("a < b", "comparison"),
  ("a < b < c", "comparison chained-comparison"),
  ("a in b or a is c", "membership-test identity-test boolean-operator"),
  ("f(axis=x)", "call keyword-argument"),
  ("f(**x)", "call star-unpacking"),
  ("f(*x)", "call star-unpacking"),
  (`{**x}`, "star-unpacking dictionary"),
  (`{None: {x}}`, "none dictionary set"),
  ("f(a.shape)", "call attribute"),
  ("a.range()", "call attribute method-call"),
  ("zip(range(n), enumerate(a))", "call range enumerate zip"),
  ("import a", "import"),
  ("from a import b", "from-import"),
  ("[a]", "list"),
  ("[[a]]", "list nested-list"),
  ("a[i]", "indexing"),
  ("a[-1]", "number indexing negative-index"),
  ("a[i:j]", "slicing"),
  ("a[:-1]", "number negative-index slicing"),
  ("a[::-1]", "number slicing slice-step"),
  ("a[:, :]", "slicing multi-axis-indexing"),
  ("a[:, i]", "indexing slicing multi-axis-indexing"),
  ("a[:, [i, j]]", "list indexing slicing multi-axis-indexing"),
  ("a[:, b > c]", "comparison indexing slicing multi-axis-indexing boolean-mask"),
  ("a[(i, j)]", "indexing multi-axis-indexing"),
  ("a[i][j] = x", "assignment indexing item-assignment chained-indexing"),
  ("a[a > b]", "comparison indexing boolean-mask"),
  ("a[(a > b) & c]", "bitwise-operator comparison indexing boolean-mask"),
  ("a[c & (a > b)]", "bitwise-operator comparison indexing boolean-mask"),
  ("a[~f(b) & ~f(c)]", "bitwise-operator call indexing boolean-mask"),
  ("a[:, ~b]", "bitwise-operator indexing slicing multi-axis-indexing boolean-mask"),
  (
    "a[(b > c) & (b < d), :]",
    "bitwise-operator comparison indexing slicing multi-axis-indexing boolean-mask",
  ),
  ("a[b & c]", "bitwise-operator indexing"),
  ("if a: x\nelif b: y", "if elif"),
  ("if a: x\nelse: y", "if else"),
  ("if a: x\nelse:\n  if b: y", "if else nested-if"),
  ("a if b else c", "conditional-expression"),
  ("match a:\n  case b: pass", "match pass"),
  ("match a:\n  case None: x", "match none"),
  ("match a:\n  case True: x", "match boolean"),
  ("for a in b: x\nwhile c: break\nelse: y", "for-loop while-loop loop-control loop-else"),
  ("for a in b:\n  while c: x", "for-loop while-loop nested-loop"),
  ("while a:\n  if b: x", "if while-loop if-in-loop"),
  ("if a:\n  while b: x", "if while-loop"),
  ("[a for a in b if c]", "comprehension filtered-comprehension"),
  ("[a for b in c for a in b]", "comprehension nested-comprehension"),
  ("[[a for a in b] for b in c]", "comprehension nested-comprehension"),
  (
    `{f(a for a in b): b for b in c}`,
    "call comprehension generator-expression nested-comprehension",
  ),
  ("(a for a in b)", "generator-expression"),
  ("(a async for a in b)", "generator-expression async"),
  ("def f(a, *, b): return a", "function-definition return"),
  (
    "def f(*a, b=c): 'About.'",
    "function-definition default-parameter variable-parameters docstring",
  ),
  ("@d\ndef f():\n  global a\n  yield", "function-definition decorator yield global"),
  ("def f():\n  def g(): x", "function-definition nested-function"),
  ("lambda a=b: a", "default-parameter lambda"),
  ("class A(B):\n  def f(self): x", "function-definition class inheritance"),
  ("try: assert a\nexcept E: raise", "try raise assert"),
  ("async def f():\n  async with a: x", "function-definition with async"),
]

test "each sample has the concepts that a reader would see in it" {
  catalog = Catalog.built_in(Python.kinds())
  for (source, expected) in samples {
    found = concepts_in(catalog, source).keys().sorted()
    expect (source, found.join(" ")) == (source, expected.words().list().sorted().join(" "))
  }
}

test "every built-in concept has a sample" {
  for definition in Catalog.built_in(Python.kinds()).definitions() {
    expect samples.any(((_, expected)) => expected.words().has(definition.name))
  }
}

test "a concept is sighted once, at its first line" {
  expect Catalog.built_in(Python.kinds()).recognize(Python.parse("\na[:]\nx = a[:]\n"))
    == [Sighting { concept: "slicing", line: 2 }, Sighting { concept: "assignment", line: 3 }]
}

test "a workshop can add a concept" {
  plot = Definition { name: "plot", patterns: ["Attribute(attr='plot')", "Name(id='plot')"] }
  catalog = Catalog([plot], Python.kinds())
  expect catalog.has("plot") and not catalog.has("plots")
  expect catalog.recognize(Python.parse("plot")) == [Sighting { concept: "plot", line: 1 }]
}

test "an added concept can't have a wrong pattern, or a name that's taken" {
  expect Catalog(
    [Definition { name: "a", patterns: ["Cal"] }],
    Python.kinds(),
  ) fails InvalidConcept {
    name: "a",
    reason: "Python has no kind of node called Cal, at column 1 of Cal",
  }

  expect Catalog(
    [Definition { name: "slicing", patterns: ["Call"] }],
    Python.kinds(),
  ) fails InvalidConcept { name: "slicing", .. }
}
