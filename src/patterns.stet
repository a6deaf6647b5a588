// Syntax patterns, which are written much as Python's ast.dump prints a tree:
//
//     pattern   = ("_" | label {"|" label}) ["(" condition {"," condition} ")"]
//     condition = ["not"] field ["[" position "]"] ("=" | "contains" ["anywhere"]) pattern
import scan
import ./syntax { Kind, Node, Tree }

// With no labels, which is written `_`, a node may have any.
pub type Pattern { labels: List<Text>, conditions: List<Condition> }

// Asks that a field of the node holds something that matches `pattern`, or if it's negated, that
// the field holds no such thing.
type Condition { is_negated: Bool, field: Text, position: Int?, reach: Reach, pattern: Pattern }

type Reach =
  | child
  | outside_definitions  // contains
  | anywhere             // contains anywhere

const word_letters = ascii_set_where(c => c.is_letter() or c.is_digit() or c == '_')

// Refuses a label or a field that isn't in `kinds`, since a misspelled one would never match.
pub fn parse(text: Str, kinds: [Kind]) -> Pattern {
  var input = scan.new(text)
  pattern = parse_pattern(edit input, kinds) catch TooDeep {} {
    fail input.error("the pattern is nested too deeply")
  }

  input.expect_end()
  pattern
}

fn parse_pattern(edit input: scan.Scanner, kinds: [Kind]) -> Pattern {
  max_depth 200  // Python allows as many levels of brackets.

  var labels = List<Text>(), conditions = List<Condition>()
  if not input.eat_keyword("_", word_letters) {
    labels.push(parse_label(edit input, kinds))
    while input.eat_token("|") { labels.push(parse_label(edit input, kinds)) }
  }

  if input.eat_token("(") {
    conditions.push(parse_condition(edit input, labels, kinds))
    while input.eat_token(",") { conditions.push(parse_condition(edit input, labels, kinds)) }
    input.expect_token(")")
  }

  Pattern { labels, conditions }
}

fn parse_label(edit input: scan.Scanner, kinds: [Kind]) -> Text {
  if input.eat_token("'") {
    name = input.eat_until('\'')
    input.expect_token("'")
    return "'{name}'"
  }

  start = input.offset()
  label = input.eat_word(word_letters)
  if label.is_empty() {
    fail input.error("expected a kind of node, a name in single quotes or _")
  }

  if not kinds.any(kind => kind.label == label) {
    fail input.error_at(start, "Python has no kind of node called {label}")
  }

  label
}

fn parse_condition(edit input: scan.Scanner, labels: [Text], kinds: [Kind]) -> Condition {
  is_negated = input.eat_keyword("not", word_letters)
  field = parse_field(edit input, labels, kinds)
  var position: Int? = none
  if input.eat_token("[") {
    position = input.eat_word(word_letters).to_int() else fail input.error("expected a position")
    input.expect_token("]")
  }

  reach = parse_reach(edit input)
  Condition { is_negated, field, position, reach, pattern: parse_pattern(edit input, kinds) }
}

fn parse_reach(edit input: scan.Scanner) -> Reach {
  if input.eat_keyword("contains", word_letters) {
    return if input.eat_keyword("anywhere", word_letters) {
      :anywhere
    } else {
      :outside_definitions
    }
  }

  input.expect_token("=")
  :child
}

fn parse_field(edit input: scan.Scanner, labels: [Text], kinds: [Kind]) -> Text {
  start = input.offset()
  field: Text = input.eat_word(word_letters)
  if field.is_empty() { fail input.error("expected a field") }

  owners = kinds.filter(kind => kind.fields.has(field)).map(kind => kind.label)
  if labels.first_where(label => not owners.has(label)) is some(label) {
    fail input.error_at(start, "{label} has no field called {field}")
  }

  if owners.is_empty() {
    fail input.error_at(start, "no node has a field called {field}")
  }

  field
}

// Returns the first line on which a node matches.
pub fn Pattern.first_line(self, tree: Tree) -> Size? {
  var first: Size? = none
  for at, matches in @match_nodes(tree) {
    line = tree.nodes[at].line
    if matches and line <= (first else line) { first = line }
  }

  first
}

// Says for each node whether it matches. Working on all of them at once keeps the time in
// proportion to the tree's size, however `contains` is nested.
fn Pattern.match_nodes(self, tree: Tree) -> List<Bool> {
  var matches = tree.nodes.map(node => @labels.is_empty() or @labels.has(node.label))
  for condition in @conditions {
    if not matches.has(true) { break }
    for at, is_found in condition.search_fields(tree) {
      if is_found == condition.is_negated { matches[at] = false }
    }
  }

  matches
}

// Says for each node whether the condition's field holds a match.
fn Condition.search_fields(self, tree: Tree) -> List<Bool> {
  var leads_to_match = @pattern.match_nodes(tree), is_found = List.filled(tree.nodes.size, false)

  // Going backward reaches each node after everything below it.
  for at in reverse 1..tree.nodes.size {
    if not leads_to_match[at] { continue }
    node = tree.nodes[at]
    if node.field == @field and node.position == (@position else node.position) {
      is_found[node.parent] = true
    }

    if @reach.looks_inside(tree.nodes[node.parent]) { leads_to_match[node.parent] = true }
  }

  is_found
}

fn Reach.looks_inside(self, node: Node) -> Bool {
  match self {
    :child => false
    :outside_definitions => not is_definition(node)
    :anywhere => true
  }
}

// A plain `contains` doesn't look inside these. A loop in a function isn't nested in a loop that
// only defines the function.
fn is_definition(node: Node) -> Bool {
  node.label is "FunctionDef" | "AsyncFunctionDef" | "Lambda" | "ClassDef"
}
