// Which indexes are masks.
import server/scenarios { run_command }
import ../catalog { Catalog, concepts_in }
import ../fixtures { write_lesson }
import ../main { printed, with_empty_disk }
import ../syntax { Python }

const array_basics = "number comparison bitwise-operator indexing slicing multi-axis-indexing call"

test "an exercise needs boolean-mask for each everyday mask" with scenarios {
  with_empty_disk(() => {
    write_lesson(array_basics, "", [
      ("rows", "data[(t > 0) & (t < 5), :]"),
      ("valid", "data[valid & (data > 0)]"),
      ("gaps", "data[~isnan(a) & ~isnan(b)]"),
      ("columns", "data[:, ~bad]"),
      ("names", "data[valid & ready]\ndata[mask, :]"),
    ])
    expect run_command("check w") == printed(1, [
      "rows.py:1: exercise rows needs boolean-mask, which no lesson teaches",
      "valid.py:1: exercise valid needs boolean-mask, which no lesson teaches",
      "gaps.py:1: exercise gaps needs boolean-mask, which no lesson teaches",
      "columns.py:1: exercise columns needs boolean-mask, which no lesson teaches",
      "4 early uses and 0 overloaded lessons.",
    ])
  })
}

test "a lesson that shows a mask on one axis teaches boolean-mask" with scenarios {
  with_empty_disk(() => {
    write_lesson(array_basics, "data[keep | (t > 5), :]", [("positive", "data[data > 0]")])
    expect run_command("plan w positive") == printed(0, [
      "1. lesson only: boolean-mask",
      "2. exercise positive",
      "This takes 1 of 1 lesson.",
    ])
  })
}

// An expression to use as an index.
type Part =
  | name
  | compared(Part)
  | inverted(Part)
  | joined(Part, Joint, Part)
  | wrapped(Wrapper, Part)

table Joint | symbol: Str {
  both      | "&"
  either    | "|"
  differ    | "^"
  plus      | "+"
}

table Wrapper | template: Str {
  call        | "f(?)"
  callback    | "f(lambda x: ?)"
  default     | "f(lambda x=?: x)"
  negated     | "(-?)"
}

fn Part.source(self) -> Text {
  match self {
    :name => "a"
    :compared(part) => "({part.source()} > 0)"
    :inverted(part) => "(~{part.source()})"
    :joined(left, joint, right) => "({left.source()} {joint.symbol} {right.source()})"
    :wrapped(wrapper, part) => wrapper.template.replace("?", part.source())
  }
}

// The model: README.md's rule, which looks for the signs in the text and uses no pattern.
fn Part.is_mask(self) -> Bool {
  match self {
    :compared(_) | :inverted(_) => true
    :joined(_, :both | :either, _) => @source().has('>') or @source().has('~')
    :name | :joined(_, :differ | :plus, _) | :wrapped(_, _) => false
  }
}

fn expect_mask_rule(catalog: Catalog, part: Part) {
  for place in ["data[?]", "data[?, :]", "data[:, ?]", "data[0, ?, i] = 0"] {
    source = place.replace("?", part.source())
    expect (source, concepts_in(catalog, source).has("boolean-mask")) == (source, part.is_mask())
  }
}

test "one rule says what's a mask, in either order and on any axis" (
  a: Part,
  joint: Joint,
  b: Part,
) {
  catalog = Catalog.built_in(Python.kinds())
  for part in [a, :joined(a, joint, b), :joined(b, joint, a)] { expect_mask_rule(catalog, part) }
}

test "a comparison or a ~ counts however it's wrapped, on either side" {
  catalog = Catalog.built_in(Python.kinds())
  sign = each(Part.compared(:name), Part.inverted(:name))
  for outer in Wrapper.all {
    for inner in Wrapper.all {
      part = Part.wrapped(outer, :wrapped(inner, sign))
      expect_mask_rule(catalog, :joined(part, :both, :name))
      expect_mask_rule(catalog, :joined(:name, :either, part))
    }
  }
}
