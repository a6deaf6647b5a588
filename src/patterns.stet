// Syntax patterns, which are written much as Python's ast.dump prints a tree:
//
//     pattern   = ("_" | label {"|" label}) ["(" condition {"," condition} ")"]
//     condition = ["not"] field ["[" position "]"] ("=" | "contains" ["anywhere"]) pattern
part possible

import scan
import ./identifiers
import ./syntax { Field, Kind, Node, Tree }

// With no labels, which is written `_`, a node may have any.
pub type Pattern { labels: List<Text>, conditions: List<Condition> }

// Asks that a field of the node holds something that matches `pattern`, or if it's negated, that
// the field holds no such thing.
type Condition { is_negated: Bool, field: Text, position: Int?, reach: Reach, pattern: Pattern }

type Reach =
  | child
  | outside_definitions  // contains
  | anywhere             // contains anywhere

const word_letters = ascii_set_where(c => c.is_letter() or c.is_digit() or c == '_')

// Refuses a label or a field that isn't in `kinds`, since a misspelled one would never match.
pub fn parse(text: Str, kinds: [Kind]) -> Pattern {
  var input = scan.new(text)
  pattern = parse_pattern(edit input, kinds) catch TooDeep {} {
    fail input.error("the pattern is nested too deeply")
  }

  input.expect_end()
  pattern
}

fn parse_pattern(edit input: scan.Scanner, kinds: [Kind]) -> Pattern {
  max_depth 200  // Python allows as many levels of brackets.

  var labels = List<Text>(), conditions = List<Condition>()
  if not input.eat_keyword("_", word_letters) {
    labels.push(parse_label(edit input, kinds))
    while input.eat_token("|") { labels.push(parse_label(edit input, kinds)) }
  }

  if input.eat_token("(") {
    conditions.push(parse_condition(edit input, labels, kinds))
    while input.eat_token(",") { conditions.push(parse_condition(edit input, labels, kinds)) }
    input.expect_token(")")
  }

  Pattern { labels, conditions }
}

fn parse_label(edit input: scan.Scanner, kinds: [Kind]) -> Text {
  if input.eat_token("'") {
    name = input.eat_until('\'')
    input.expect_token("'")
    return "'{identifiers.respelled(name)}'"
  }

  start = input.offset()
  label = input.eat_word(word_letters)
  if label.is_empty() {
    fail input.error("expected a kind of node, a name in single quotes or _")
  }

  if not kinds.any(kind => kind.label == label) {
    fail input.error_at(start, "Python has no kind of node called {label}")
  }

  label
}

fn parse_condition(edit input: scan.Scanner, labels: [Text], kinds: [Kind]) -> Condition {
  is_negated = input.eat_keyword("not", word_letters)
  field = parse_field(edit input, labels, kinds)
  var position: Int? = none
  if input.eat_token("[") {
    position = input.eat_word(word_letters).to_int() else fail input.error("expected a position")
    input.expect_token("]")
  }

  reach = parse_reach(edit input)
  Condition { is_negated, field, position, reach, pattern: parse_pattern(edit input, kinds) }
}

fn parse_reach(edit input: scan.Scanner) -> Reach {
  if input.eat_keyword("contains", word_letters) {
    return if input.eat_keyword("anywhere", word_letters) {
      :anywhere
    } else {
      :outside_definitions
    }
  }

  input.expect_token("=")
  :child
}

fn parse_field(edit input: scan.Scanner, labels: [Text], kinds: [Kind]) -> Text {
  start = input.offset()
  field: Text = input.eat_word(word_letters)
  if field.is_empty() { fail input.error("expected a field") }

  owners = kinds.filter(kind => kind.fields.any(own => own.name == field)).map(kind => kind.label)
  if labels.first_where(label => not owners.has(label)) is some(label) {
    fail input.error_at(start, "{label} has no field called {field}")
  }

  if owners.is_empty() {
    fail input.error_at(start, "no node has a field called {field}")
  }

  field
}

// **What a pattern means,** one node at a time.
pub spec fn Pattern.matches(self, tree: Tree, at: Int) -> Bool {
  decreases (tree.nodes.size - at, 1)

  0 <= at < tree.nodes.size
    and (@labels.size == 0 or @labels.has(tree.nodes[at].label))
    and every condition in @conditions { condition.is_found(tree, at) != condition.is_negated }
}

spec fn Condition.is_found(self, tree: Tree, at: Int) -> Bool {
  decreases (tree.nodes.size - at, 0)

  at >= 0 and any child in at + 1..tree.nodes.size {
    tree.nodes[child].parent == at and @is_about(tree.nodes[child]) and @reaches_match(tree, child)
  }
}

spec fn Condition.is_about(self, node: Node) -> Bool {
  node.field == @field and (@position is none or @position == node.position)
}

spec fn Condition.reaches_match(self, tree: Tree, at: Int) -> Bool {
  decreases (tree.nodes.size - at, 2)

  if not 0 <= at < tree.nodes.size { return false }
  goes_deeper = match @reach {
    :child => false
    :outside_definitions =>
      tree.nodes[at].label is not "FunctionDef" | "AsyncFunctionDef" | "Lambda" | "ClassDef"
    :anywhere => true
  }

  @pattern.matches(tree, at)
    or (goes_deeper and any child in at + 1..tree.nodes.size {
      tree.nodes[child].parent == at and @reaches_match(tree, child)
    })
}

pub spec fn Pattern.matches_on(self, tree: Tree, line: Int) -> Bool {
  any at, node in tree.nodes { node.line == line and @matches(tree, at) }
}

// Returns the first line on which a node matches.
pub fn Pattern.first_line(self, tree: Tree) -> Size? {
  claim if result is some(line) { @matches_on(tree, line) }
  claim every line: Size {
    if @matches_on(tree, line) { result is some(first) and first <= line }
  }

  var first: Size? = none
  for at, matches in @match_nodes(tree) {
    line = tree.nodes[at].line
    if matches and line <= (first else line) { first = line }
  }

  first
}

// Says for each node whether it matches. Working on all of them at once keeps the time in
// proportion to the tree's size, however `contains` is nested.
fn Pattern.match_nodes(self, tree: Tree) -> List<Bool> {
  claim result.size == tree.nodes.size
  claim every at in 0..result.size { result[at] == @matches(tree, at) }

  var matches = tree.nodes.map(node => @labels.is_empty() or @labels.has(node.label))
  for done, condition in @conditions {
    // Each condition rules out more of the nodes.
    invariant every at in 0..matches.size { matches[at] == @meets_first(done, tree, at) }

    if not matches.has(true) { break }
    for at, is_found in condition.search_fields(tree) {
      if is_found == condition.is_negated { matches[at] = false }
    }
  }

  matches
}

// The node has one of the labels, and meets the first `count` conditions.
spec fn Pattern.meets_first(self, count: Int, tree: Tree, at: Int) -> Bool {
  0 <= at < tree.nodes.size
    and (@labels.size == 0 or @labels.has(tree.nodes[at].label))
    and every i, condition in @conditions {
      if i < count { condition.is_found(tree, at) != condition.is_negated }
    }
}

// Says for each node whether the condition's field holds a match.
fn Condition.search_fields(self, tree: Tree) -> List<Bool> {
  claim result.size == tree.nodes.size
  claim every at in 0..result.size { result[at] == @is_found(tree, at) }

  var leads_to_match = @pattern.match_nodes(tree), is_found = List.filled(tree.nodes.size, false)

  // Going backward reaches each node after everything below it.
  for at in reverse 1..tree.nodes.size {
    invariant every above, node in tree.nodes {
      leads_to_match[above]
        == (@pattern.matches(tree, above)
          or (@reach.looks_inside(node.label) and any child in max(at, 1)..tree.nodes.size {
            tree.nodes[child].parent == above and @reaches_match(tree, child)
          }))
    }

    invariant every above in 0..tree.nodes.size {
      is_found[above] == any child in max(at, 1)..tree.nodes.size {
        tree.nodes[child].parent == above
          and @is_about(tree.nodes[child])
          and @reaches_match(tree, child)
      }
    }

    // All of this node's children have been visited, so its answer is final.
    prove leads_to_match[at] == @reaches_match(tree, at)
    if not leads_to_match[at] { continue }
    node = tree.nodes[at]
    if node.field == @field and node.position == (@position else node.position) {
      is_found[node.parent] = true
    }

    if @reach.looks_inside(tree.nodes[node.parent].label) { leads_to_match[node.parent] = true }
  }

  is_found
}

fn Reach.looks_inside(self, label: Str) -> Bool {
  match self {
    :child => false
    :outside_definitions => not is_definition(label)
    :anywhere => true
  }
}

// A plain `contains` doesn't look inside these. A loop in a function isn't nested in a loop that
// only defines the function.
fn is_definition(label: Str) -> Bool {
  label is "FunctionDef" | "AsyncFunctionDef" | "Lambda" | "ClassDef"
}
