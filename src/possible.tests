// Compares the patterns that are accepted with the trees of real programs. So these fail if
// syntax.py's grammar disagrees with the trees that it gives.
import ./forms { Form }
import ./programs { Code, Program }
import ./syntax { Python }
import ./versions

fn is_accepted(pattern: Str, kinds: [Kind]) -> Bool {
  parsed = parse(pattern, kinds) catch _ { return false }
  parsed.check_possible(kinds) catch _ { return false }
  true
}

// This has the fields that no form fills.
const other_code = """
  'About.'
  import a.b, c
  from a.b import c
  from a import b
  @a
  async def f(a: b = c, *d, e=f, **g) -> h: a
  class A(b=c): a = u'a'
  with a as b: a
  async with a: a
  try: a
  except* b as c: a
  else: a
  finally: a
  match a:
    case \{1: a, **b} | A(a) | [*a] | (a as b) | None | True: a
  """

fn real_trees(codes: [Code]) -> List<Tree> {
  var sources = codes.map(code => Program(code).source) + [other_code]
  if versions.is_at_least_3_12() { sources.push("type A[b: c, *d, **e] = f") }
  if versions.is_at_least_3_13() { sources.push("type A[b = c, *d = e, **f = g] = a") }
  sources.map(source => Python.parse(source))
}

test "a pattern is accepted for each thing that a real tree has" {
  var found = Set<Text>()
  for tree in real_trees(Form.all.flat_map(form => programs.fillings(form))) {
    for node in tree.nodes[1..] {
      found.add(node.label)
      found.add("{tree.nodes[node.parent].label}({node.field}[{node.position}]={node.label})")
      found.add("_({node.field}={node.label})")
      var below = node, reach = "contains"
      while below.field != "" {
        above = tree.nodes[below.parent]
        found.add("{above.label}({below.field} {reach} {node.label})")
        if above.label is "FunctionDef" | "AsyncFunctionDef" | "Lambda" | "ClassDef" {
          reach = "contains anywhere"
        }

        below = above
      }
    }
  }

  kinds = Python.kinds()
  expect found.keys().filter(pattern => not is_accepted(pattern, kinds)) == []
}

// Python's grammar doesn't tell the labels in one of these apart.
const sorts: List<Text> = [
  "Expr Pass Return",
  "Name Constant Call JoinedStr FormattedValue",
  "Add Mult BitOr",
  "Eq In",
  "And Or",
  "Not USub",
  "Load Store",
  "MatchAs MatchValue",
  "'a' 'b' 'c' 'd' 'e' 'f' 'g' 'u' 'A' 'range'",
  "'a.b'",
  "'*'",
  "'a-b' '' '1a' 'a.' 'f()' 'True' 'lambda'",
  "int",
  "bool",
  "str",
  "None",
  "Docstring",
  "Annotation",
  "Indexes",
  "Text",
  "Module",
  "keyword",
  "arg",
  "arguments",
  "alias",
  "withitem",
  "comprehension",
  "match_case",
  "ExceptHandler",
]

test "a pattern is accepted only if real code has that sort of thing in that field" {
  var found = Set<Text>()
  for tree in real_trees(Form.all.flat_map(form => programs.fillings(form))) {
    for node in tree.nodes[1..] {
      found.add("{tree.nodes[node.parent].label}({node.field}={node.label})")
    }
  }

  kinds = Python.kinds()
  var never_found = List<Text>()
  for kind in kinds {
    for field in kind.fields {
      for sort in sorts {
        written = sort.words().map(label => "{kind.label}({field.name}={label})")
        if not written.any(pattern => found.has(pattern)) {
          never_found.append(written.filter(pattern => is_accepted(pattern, kinds)))
        }
      }
    }
  }

  expect never_found.first_items(20) == []
}
