// These tests run the real main and the real Python, on a simulated disk.
import shlex
import server/scenarios { CommandResult, run_command }
import ./fixtures { edit_manifest, with_sample }

pub fn with_empty_disk(scene: fn()) { scenarios.run(main, autostart: false, scene) }

pub fn printed(exit_code: u8, lines: [Str]) -> CommandResult {
  CommandResult { exit_code, stdout: lines.join("\n") + "\n" }
}

pub fn refused(message: Str) -> CommandResult {
  CommandResult { exit_code: 2, stderr: "taught: {message}\n" }
}

// The workshop has to have a lesson called filters, and an exercise called one.
pub fn expect_all_refuse(message: Str) {
  for command in ["check w", "skip w filters", "plan w one", "concepts w"] {
    expect run_command(command) == refused(message)
  }
}

test "a name that's nearly right is refused, wherever it comes" with scenarios {
  with_sample(() => {
    for near in ["LAST", "las", "last2", "last ", " last", "last.py", "last,tail", "l*", "loops"] {
      for names in [[near, "tail"], ["tail", near]] {
        expect run_command("plan w {shlex.join(names)}")
          == refused("the workshop has no exercise called {near}")
      }
    }

    for near in ["Loops", "loop", "loops ", "loops.py", "loops,lists", "l*", "1", "last"] {
      for names in [[near, "lists"], ["lists", near]] {
        expect run_command("skip w {shlex.join(names)}")
          == refused("the workshop has no lesson called {near}")
      }
    }
  })
}

test "a name that looks like an option can follow --" with scenarios {
  with_sample(() => {
    edit_manifest(`"last"`, `"--max-new"`)
    expect run_command("plan w -- --max-new") == printed(0, [
      "1. lesson loops: list, for-loop, call",
      "2. exercise --max-new",
      "This takes 1 of 3 lessons.",
    ])
  })
}
