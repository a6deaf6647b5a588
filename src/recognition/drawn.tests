// Compares every built-in concept, and its line, with the plain model in programs.tests.
import random
import server/scenarios { run_command }
import ../catalog { Catalog, first_lines_in }
import ../fixtures { write_lesson }
import ../forms { Form, Hole }
import ../main { printed, with_empty_disk }
import ../programs { Code, Program }
import ../syntax { Python }

fn expect_models_concepts(catalog: Catalog, code: Code) { expect_concepts(catalog, Program(code)) }

fn expect_concepts(catalog: Catalog, program: Program) {
  expect (program.source, first_lines_in(catalog, program.source))
    == (program.source, program.first_lines)
}

test "each form has the model's concepts, in each hole of each other form" {
  catalog = Catalog.built_in(Python.kinds())
  for code in programs.fillings(each(Form.all)) { expect_models_concepts(catalog, code) }
}

test "those programs have every built-in concept between them" {
  var seen = Set<Text>()
  for code in Form.all.flat_map(form => programs.fillings(form)) {
    seen.extend(Program(code).first_lines.keys())
  }

  definitions = Catalog.built_in(Python.kinds()).definitions()
  expect seen == Set.of(definitions.map(definition => Text(definition.name)))
}

test "one form is nested in another as the model says, whatever stands between them" {
  catalog = Catalog.built_in(Python.kinds())
  middle = each(Form.all)
  for (outer, outer_at, inner) in [
    (Form.for_else, 0, Form.while_loop),
    (Form.for_else, 1, Form.while_loop),
    (Form.while_else, 0, Form.if_only),
    (Form.if_else, 0, Form.if_only),
    (Form.if_else, 1, Form.if_only),
    (Form.function, 0, Form.function),
    (Form.list_of, 0, Form.generator),
    (Form.dictionary_of, 0, Form.set_of),
    (Form.dictionary_of, 1, Form.list_of),
    (Form.add, 0, Form.text),
    (Form.multiply, 1, Form.formatted),
    (Form.update_add, 0, Form.byte_text),
    (Form.item, 1, Form.less),
    (Form.before_slice, 0, Form.inverted),
    (Form.before_slice, 0, Form.whole_slice),
  ] {
    if not forms.fits(outer.holes()[outer_at], middle.sort) { continue }
    for at, hole in middle.holes() {
      if not forms.fits(hole, inner.sort) { continue }
      between = programs.placed_in(middle, at, programs.simplest(inner))
      expect_models_concepts(catalog, programs.placed_in(outer, outer_at, between))
    }
  }
}

test "a drawn program has the model's concepts, at the model's lines" (seed: u64) {
  catalog = Catalog.built_in(Python.kinds())
  var rng = random.new(seed)
  for depth in 2..=5 {
    expect_models_concepts(catalog, programs.draw(edit rng, :statement, depth + 1))
    expect_models_concepts(catalog, programs.draw(edit rng, :expression, depth))
    axis = programs.draw(edit rng, :axis, depth)
    expect_models_concepts(catalog, programs.placed_in(:three_axes, 0, axis))
    expect_models_concepts(
      catalog,
      programs.placed_in(:item, 1, programs.draw(edit rng, :index, depth)),
    )
  }
}

test "how a program is laid out changes none of its concepts" (seed: u64) {
  catalog = Catalog.built_in(Python.kinds())
  var rng = random.new(seed)
  for depth in 1..=4 {
    for hole in [Hole.statement, Hole.conditional] {
      expect_concepts(catalog, Program(programs.draw(edit rng, hole, depth)).laid_out(edit rng))
    }
  }
}

test "an elif is told from an else with an if in it, even after a page break" with scenarios {
  with_empty_disk(() => {
    write_lesson("if", "\x0cif a: x\nelif b: y", [
      ("chain", "if a: x\nelif b: y"),
      ("nested", "\x0cif a: x\nelse:\n if b: y"),
    ])
    expect run_command("check w") == printed(1, [
      "nested.py:1: exercise nested needs else, which no lesson teaches",
      "nested.py:1: exercise nested needs nested-if, which no lesson teaches",
      "2 early uses and 0 overloaded lessons.",
    ])
  })
}
