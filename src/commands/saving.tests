// Saves files while `check` runs, as editors do.
import file_details
import io
import random
import sim
import tasks
import server/scenarios {
  CommandResult, main_host, read_file, run_command, start_command, write_file,
}
import ../fixtures { basics, lesson_entry, write_files, write_workshop }
import ../main { printed, refused, with_empty_disk }

fn refused_as_changed(file: Str) -> CommandResult {
  refused("{file} changed while the workshop was being read, so run the command again")
}

// Gives the answers of `check` when `save` is called just before each of its file operations.
fn interrupted_answers(save: concurrent fn()) -> List<CommandResult> {
  var answers = List<CommandResult>()
  loop {
    (answer, saved) = sim.pause_at_file_operation(
      answers.size + 1,
      1m,
      () => run_command("check w"),
      _ => main_host().run_function(save),
    )

    if saved is none { return answers }
    answers.push(answer)
  }
}

// Puts a new file with the same text in its place, as `sed -i` does.
fn replace_file(path: Path) { io.save(path, io.read(path)) }

test "a solution that's saved during a run doesn't teach its own exercise" with scenarios {
  with_empty_disk(() => {
    write_workshop([], "number string assignment call", [
      lesson_entry("one", ["one"]),
      lesson_entry("two", ["two"], [("x", "two/s.py")]),
    ])
    write_files([
      ("one/1.py", "print(x)\n"),
      ("two/e.py", "print(x)\n"),
      ("two/s.py", "print(x[:])\n"),
    ])
    right = printed(1, [
      "two/s.py:1: exercise x needs slicing, which no lesson teaches",
      "1 early use and 0 overloaded lessons.",
    ])

    answers = interrupted_answers(() => replace_file("w/two/s.py"))
    expect answers.has(right)
    for answer in answers {
      if answer != right { expect answer == refused_as_changed("two/s.py") }
    }
  })
}

test "an example that's saved just after a solution isn't taken for it" with scenarios {
  with_empty_disk(() => {
    write_workshop([], "number string assignment call", [
      lesson_entry("one", ["one"]),
      lesson_entry("two", ["two"], [("x", "sol/s.py")]),
    ])
    write_files([
      ("one/1.py", "print(x)\n"),
      ("two/e.py", "print(x)\n"),
      ("two/f.py", "y[:]\n"),
      ("sol/s.py", "print(x[:])\n"),
    ])

    // A real disk gives the example's new file the inode that the solution's old one had.
    answers = interrupted_answers(() => {
      io.rename("w/sol/s.py", "w/freed")
      write_file("w/sol/s.py", "print(x[:])\n")
      write_file("w/freed", "y[:]\n")
      io.rename("w/freed", "w/two/f.py")
    })

    right = printed(0, ["0 early uses and 0 overloaded lessons."])
    expect answers.has(right)
    for answer in answers {
      if answer != right and answer != refused_as_changed("two/f.py") {
        expect answer == refused_as_changed("sol/s.py")
      }
    }
  })
}

// The ways that editors save a file. Each has two steps, and a command may run between them.
type Saving = by_replacing | through_python_file | in_place | half_written | moved_aside

fn Saving.begin(self, path: Path, text: Str) {
  match self {
    :by_replacing => io.save("{path}.tmp", text)
    :through_python_file => io.save("{path}.tmp.py", text)
    :in_place => io.open_to_write(path).resize(0)
    :half_written => io.open_to_write(path).resize(text.size / 2)
    :moved_aside => io.rename(path, "{path}~")
  }
}

fn Saving.finish(self, path: Path, text: Str) {
  match self {
    :by_replacing => io.rename("{path}.tmp", path)
    :through_python_file => io.rename("{path}.tmp.py", path)
    :in_place | :half_written | :moved_aside => io.open_to_write(path).write_at(0, text)
  }
}

// Calls `begin` before the nth file operation of `check`, and `finish` a number of operations
// later. A step that the command doesn't reach comes after it.
fn check_during(
  n: Int,
  gap: Int,
  begin: concurrent fn(),
  finish: concurrent fn(),
) -> CommandResult {
  begun = tasks.Notify.new()
  (process, began) = sim.pause_at_file_operation(
    n,
    1m,
    () => {
      started = start_command("check w")
      _ = begun.wait(1m)
      started
    },
    _ => {
      main_host().run_function(begin)
      begun.wake_all()
    },
  )

  if began is none { main_host().run_function(begin) }
  (exit_code, finished) = sim.pause_at_file_operation(
    gap,
    1m,
    () => process.wait_for_exit(1m) else panic("the command ends"),
    _ => main_host().run_function(finish),
  )

  if finished is none { main_host().run_function(finish) }
  CommandResult { exit_code, stdout: process.stdout(), stderr: process.stderr() }
}

// The answer changes if any of these is lost, cut short, or taken for the other kind of file.
const saved_files: List<(Str, Str)> = [
  ("intro.py", "x = 1\nimport glob\n"),
  ("one/a.py", "print(x)\n[x]\n"),
  ("one/b.py", "print(x)\nx[y]\n"),
  ("two/e.py", "print(x)\nx[:]\n"),
  ("two/s.py", "print(x)\nx < y\n"),
  ("sol/t.py", "[x[y][:]]\n\{x}\n"),
]

fn with_saved_files(scene: fn(CommandResult)) {
  with_empty_disk(() => {
    write_workshop(["glob"], "{basics} chained-indexing", [
      lesson_entry("one", ["intro.py", "one"]),
      lesson_entry("two", ["two"], [("s", "./two/s.py"), ("t", "sol/t.py")]),
    ])
    write_files(saved_files)
    scene(printed(1, [
      "./two/s.py:2: exercise s needs comparison, which no lesson teaches",
      "sol/t.py:2: exercise t needs set, which no lesson teaches",
      "2 early uses and 0 overloaded lessons.",
    ]))
  })
}

test "any save that changes no text gives the same answer, or a refusal that names the file" (
  seed: u64,
  saving: Saving,
  keeps_time: Bool,
) with scenarios {
  var rng = random.new(seed)
  with_saved_files(right => {
    before = sim.file_operations()
    expect run_command("check w") == right
    operations = sim.file_operations() - before

    file = saved_files.get(rng.below(saved_files.size + 1)).map(((name, _)) => Text(name))
      else "workshop.json"
    folder: Path = "w"
    path = folder.inside(file) else panic("it's a relative path")
    text = read_file("w/{file}") else panic("it was written")
    time = main_host().run_function(() => io.open(path).stat().modified)
    for _ in 0..4 {
      // No program could tell a save that lasts all through the run from a file that's like that.
      answer = check_during(
        rng.between(1, operations),
        rng.between(1, operations / 3),
        () => saving.begin(path, text),
        () => {
          saving.finish(path, text)
          if keeps_time { file_details.set_times(path, time, time) }
        },
      )

      if answer != right {
        expect answer == CommandResult { exit_code: 2, stderr: answer.stderr }
        expect answer.stderr.contains(file)
      }
    }
  })
}

test "saving a file that's no part of the workshop changes nothing" with scenarios {
  with_saved_files(right => {
    answers = interrupted_answers(() => {
      for path in ["w/two/data.csv", "w/two/.e.py", "w/two/old.py/e.py", "w/sol/u.py"] {
        write_file(path, "a[:]")
      }
    })

    expect answers.all(answer => answer == right)
  })
}
