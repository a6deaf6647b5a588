// Runs the commands on drawn workshops, and compares them with the plain model in printouts.tests.
import random { Rng }
import shlex
import server/scenarios { run_command, write_file }
import ../main { printed, refused, with_empty_disk }
import ../printouts { Draft, Printout }

fn with_draft(draft: Draft, scene: fn()) {
  with_empty_disk(() => {
    for file, text in draft.files { write_file("w/{file}", text) }
    scene()
  })
}

fn expect_printout(command: Str, model: Printout) {
  expect run_command(command) == printed(model.exit_code, model.lines.map(line => line[..]))
}

// Runs `check`, `skip` with drawn lessons, and each `plan` with drawn exercises.
fn expect_models_printouts(draft: Draft, edit rng: Rng, plan_count: Int = 1) {
  with_draft(draft, () => {
    expect_printout("check w", draft.check())
    skipped = printouts.draw_names(edit rng, draft.course.lessons.size)
    expect_printout("skip w {shlex.join(skipped)}", draft.skip(skipped))
    for _ in 0..plan_count {
      wanted = printouts.draw_names(edit rng, draft.exercises().size)
      expect_printout("plan w {shlex.join(wanted)}", draft.plan(wanted))
    }
  })
}

test "check, skip and plan print what the model does" (seed: u64) with scenarios {
  var rng = random.new(seed)
  draft = printouts.draw(edit rng)
  expect_models_printouts(draft, edit rng, plan_count: 3)
}

test "with libraries too, check, skip and plan print what the model does" (seed: u64)
    with scenarios {
  var rng = random.new(seed)
  draft = printouts.draw(edit rng, has_libraries: true)
  expect_models_printouts(draft, edit rng)
}

test "with folders, commands print what the model does, whatever order the files were made in" (
  seed: u64,
  has_libraries: Bool,
) with scenarios {
  var rng = random.new(seed)
  var draft = printouts.draw(edit rng, has_libraries, has_folders: true)
  var files = draft.files.entry_list()
  rng.shuffle(edit files)
  draft.files = Map.of(files, file => (file.key, file.value))
  expect_models_printouts(draft, edit rng)
}

test "no command passes if any one file can't be parsed, even one that it doesn't need" (seed: u64)
    with scenarios {
  var rng = random.new(seed)
  draft = printouts.draw(edit rng)
  file = rng.choice(draft.files.keys().filter(name => name.ends_with(".py")))
    else panic("there's always an exercise")
  lesson_names = draft.course.lessons.map(lesson => Text(lesson.name))
  every_lesson = shlex.join(lesson_names)
  wanted = shlex.join(printouts.draw_names(edit rng, draft.exercises().size))
  with_draft(draft, () => {
    write_file("w/{file}", "a\nfor\n")
    for command in ["check w", "skip w {every_lesson}", "plan w {wanted}", "concepts w"] {
      expect run_command(command) == refused("{file}:2: invalid syntax")
    }
  })
}
