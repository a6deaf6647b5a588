// What `skip` prints.
import server/scenarios { run_command }
import ../fixtures { with_repeating_lessons, with_sample }
import ../main { printed, refused }

test "skip shows where concepts go, and what breaks that didn't before" with scenarios {
  with_sample(() => {
    expect run_command("skip w lists --max-new 2") == printed(1, [
      "list is now introduced by lesson loops",
      "indexing is no longer taught",
      "each.py:2: exercise each needs indexing, which no lesson teaches",
      "lesson loops introduces 3 concepts, and the limit is 2: list, for-loop, call",
      "Skipping causes 1 early use and 1 overloaded lesson.",
    ])
    expect run_command("skip w slices loops") == printed(0, [
      "for-loop is no longer taught",
      "call is no longer taught",
      "slicing is no longer taught",
      "Skipping causes 0 early uses and 0 overloaded lessons.",
    ])
  })
}

test "skip needs lessons that exist" with scenarios {
  with_sample(() => {
    expect run_command("skip w lists tail") == refused("the workshop has no lesson called tail")
    expect run_command("skip w").exit_code == 2
  })
}

test "a concept that's lost or moved isn't itself a problem" with scenarios {
  with_repeating_lessons(() => {
    expect run_command("skip w loops tests") == printed(0, [
      "comparison is no longer taught",
      "for-loop is now introduced by lesson slices",
      "Skipping causes 0 early uses and 0 overloaded lessons.",
    ])
  })
}
