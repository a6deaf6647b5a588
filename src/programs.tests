// Python programs that are built from forms, and a plain model of their concepts. The model reads
// how a program was built, so it needs no parser, tree or pattern.
import random { Rng }
import ./choices { pick }
import ./forms { Form, Hole, fits }

// It has a part for each of its form's holes. `line` is where it begins, once it's been written.
pub data Code { form: Form, parts: List<Code>, line: Int = 0 }

pub data Program { source: Text, first_lines: Map<Text, Int> }

pub fn forms_for(hole: Hole) -> List<Form> { Form.all.filter(form => fits(hole, form.sort)) }

pub fn simplest(form: Form) -> Code {
  Code { form, parts: form.holes().map(hole => simplest(hole.filler)) }
}

pub fn placed_in(form: Form, at: Int, part: Code) -> Code {
  var code = simplest(form)
  code.parts[at] = part
  code
}

// The form at its simplest, and then with each form that fits in each of its holes.
pub fn fillings(form: Form) -> List<Code> {
  var fillings: List<Code> = [simplest(form)]
  for at, hole in form.holes() {
    fillings.append(forms_for(hole).map(inner => placed_in(form, at, simplest(inner))))
  }

  fillings
}

// It leans toward forms with more holes, or little would be nested.
pub fn draw(edit rng: Rng, hole: Hole, depth: Int) -> Code {
  if depth == 0 { return simplest(hole.filler) }
  choices = forms_for(hole)
  form = rng.sample(choices, 2).max_by(form => form.holes().size) else panic("each hole has forms")
  Code { form, parts: form.holes().map(inner => draw(edit rng, inner, depth - 1)) }
}

// Code that isn't a statement is put in one. An expression follows `a; `, so that it's never taken
// for a docstring.
pub fn Program.new(take code: Code) -> Program {
  var statement = code
  while not fits(:statement, statement.form.sort) {
    statement = match statement.form.sort {
      :target => placed_in(:assign, 0, statement)
      :case_pattern => placed_in(:match_case, 1, statement)
      :slice | :axes => placed_in(:item, 1, statement)
      else => placed_in(:evaluated, 0, statement)
    }
  }

  written(statement)
}

// Gives each form of expression, to be put inside other code. So it's in brackets, and not in a
// statement. Each is on one line, and has no double quotes.
pub fn simplest_expressions() -> List<Program> {
  forms_for(:expression).map(form => {
    expression = written(simplest(form))
    Program { ..expression, source: "({expression.source})" }
  })
}

fn written(take code: Code) -> Program {
  var source = "", first_lines = Map<Text, Int>()
  code.write(edit source, "")
  code.note_concepts(edit first_lines, false)
  Program { source, first_lines }
}

// Gives the same program, with its lines begun and ended in other ways that mean nothing to Python.
pub fn Program.laid_out(self, edit rng: Rng) -> Program {
  level = pick(edit rng, [" ", "  ", "\t"])
  ending = pick(edit rng, ["\n", "\r\n", "\r"])
  var source = pick(edit rng, ["", "\u{feff}"]), line_count = 0, moved_to = List<Int>()
  for line in @source.lines() {
    code = line.trim_start()
    source.add("\x0c".repeat(rng.below(3)) + level.repeat((line.size - code.size) / 2))

    // Python refuses a backslash after tabs, as inconsistent indentation.
    if level != "\t" and not code.is_empty() and not code.starts_with("#") and rng.chance(0.2) {
      source.add("\\{ending}")
      line_count += 1
    }

    source.add("{code}{ending}")
    line_count += 1
    moved_to.push(line_count)
  }

  first_lines = Map.of_pairs(@first_lines.map((concept, line) => (concept, moved_to[line - 1])))
  Program { source, first_lines }
}

fn Code.write(edit self, edit source: Text, indent: Str) {
  @line = source.count("\n") + 1
  pieces = @form.template.split('$').list()
  source.add(pieces[0].replace("\n", "\n{indent}"))
  for at, hole in @form.holes() {
    inner: Text = if hole == :block { "{indent}    " } else { indent }
    if hole == :block { source.add("\n{inner}") }

    // The brackets keep an operator from taking over part of its neighbor.
    is_bracketed = fits(:expression, @parts[at].form.sort)
    if is_bracketed { source.add("(") }
    @parts[at].write(edit source, inner)
    if is_bracketed { source.add(")") }
    source.add(pieces[at + 1][1..].replace("\n", "\n{indent}"))
  }
}

// `is_joined_to_text` says that it's in a run of + that has text among its parts.
fn Code.note_concepts(self, edit first_lines: Map<Text, Int>, is_joined_to_text: Bool) {
  joins_text = @form == :add and (is_joined_to_text or @is_text())
  for concept in @form.concepts.words().list()
      + @statement_combinations()
      + @expression_combinations(joins_text) {
    first_lines[concept] = min(@line, first_lines.get(concept) else @line)
  }

  // It's reported at the def or the class that follows it.
  if @form == :decorated {
    var definition = @parts[1]
    while definition.form == :decorated { definition = definition.parts[1] }
    first_lines["decorator"] =
      min(definition.line, first_lines.get("decorator") else definition.line)
  }

  for part in @parts { part.note_concepts(edit first_lines, joins_text) }
}

// It has one of these concepts, and not just inside a function or a class that it defines.
fn Code.reaches(self, concepts: [Str]) -> Bool {
  if concepts.any(concept => @form.has(concept)) { return true }
  if @form == :decorated { return @parts[1].reaches(concepts) }
  @form.sort != :definition
    and not @form.has("lambda")
    and @parts.any(part => part.reaches(concepts))
}

fn Code.blocks(self) -> List<Code> {
  var blocks = List<Code>()
  for at, hole in @form.holes() {
    if hole == :block { blocks.push(@parts[at]) }
  }

  blocks
}

// The concepts that it has because of what fills its holes.
fn Code.statement_combinations(self) -> List<Str> {
  var found = List<Str>()
  blocks = @blocks()

  // A loop's else runs once, so it isn't in the loop.
  if @form.has("for-loop") or @form.has("while-loop") {
    if blocks[0].reaches(["for-loop", "while-loop"]) { found.push("nested-loop") }
    if blocks[0].reaches(["if"]) { found.push("if-in-loop") }
  }

  if @form.has("if") and blocks.any(block => block.reaches(["if"])) { found.push("nested-if") }
  if @form.has("function-definition")
      and blocks.any(block => block.reaches(["function-definition"])) {
    found.push("nested-function")
  }

  found
}

fn Code.expression_combinations(self, joins_text: Bool) -> List<Str> {
  first = (@parts.first() else return []).form
  makers = ["comprehension", "generator-expression"]
  match @form {
    // A sign on a constant is part of how it's written.
    :negated | :positive if not is_constant(first) => ["arithmetic"]
    :add if joins_text => ["string-operator"]
    :multiply | :update_add | :update_multiply if @has_text_side() => ["string-operator"]
    :add | :multiply | :update_add | :update_multiply => ["arithmetic"]
    :percent if is_quoted(first) => ["percent-format"]
    :percent => ["integer-division"]
    :call if first == :attribute => ["method-call"]
    :call if first == :range_name => ["range"]
    :call if first == :enumerate_name => ["enumerate"]
    :call if first == :zip_name => ["zip"]
    :list if @parts.any(item => item.form is :list | :empty_list) => ["nested-list"]
    :list_of | :set_of | :generator if @parts[0].reaches(makers) => ["nested-comprehension"]
    :dictionary_of if @parts.any(made => made.reaches(makers)) => ["nested-comprehension"]
    :bounded_slice if @parts.any(bound => bound.form == :negated) => ["negative-index"]
    :item | :target_item => @index_combinations()
    else => []
  }
}

fn is_quoted(form: Form) -> Bool { form is :text | :byte_text or form.has("f-string") }

fn Code.is_text(self) -> Bool {
  match @form {
    :percent => is_quoted(@parts[0].form)
    :add | :multiply => @has_text_side()
    else => is_quoted(@form)
  }
}

fn Code.has_text_side(self) -> Bool { @parts.any(side => side.is_text()) }

fn is_constant(form: Form) -> Bool {
  form is :integer | :fraction | :imaginary | :text | :byte_text | :truth | :nothing | :dots
}

// A whole index and each axis of several are judged alike.
fn Code.index_combinations(self) -> List<Str> {
  index = @parts[1]
  axes: List<Code> = if index.form.sort == :axes { index.parts } else { [index] }
  var found = List<Str>()
  if @parts[0].form == :item { found.push("chained-indexing") }
  if axes.any(axis => axis.form.sort != :slice) { found.push("indexing") }
  if axes.any(axis => axis.form == :negated) { found.push("negative-index") }
  if axes.any(
    axis => is_mask_sign(axis.form) or (axis.form is :bit_and | :bit_or and axis.has_mask_sign())
  ) {
    found.push("boolean-mask")
  }

  found
}

// Python calls `in` and `is` comparisons too.
fn is_mask_sign(form: Form) -> Bool {
  form == :inverted
    or ["comparison", "membership-test", "identity-test"].any(concept => form.has(concept))
}

fn Code.has_mask_sign(self) -> Bool {
  is_mask_sign(@form) or @parts.any(part => part.has_mask_sign())
}
