// What `plan` prints.
import server/scenarios { run_command, write_file }
import ../fixtures { with_repeating_lessons, with_sample }
import ../main { printed, refused }

test "plan keeps the necessary lessons, and moves an exercise that came too soon" with scenarios {
  with_sample(() => {
    expect run_command("plan w tail") == printed(0, [
      "1. lesson slices: list, call, slicing",
      "2. exercise tail",
      "This takes 1 of 3 lessons.",
    ])
    expect run_command("plan w each last tail last") == printed(0, [
      "1. lesson lists: list, indexing",
      "2. lesson loops: for-loop, call",
      "3. exercise last",
      "4. lesson slices: slicing",
      "5. exercise tail",
      "6. exercise each",
      "This takes 3 of 3 lessons.",
    ])
  })
}

test "plan keeps to the limit, and says where the workshop itself doesn't" with scenarios {
  with_sample(() => {
    expect run_command("plan w last --max-new 1") == printed(0, [
      "1. lesson lists: list, indexing",
      "2. lesson loops: for-loop, call",
      "3. exercise last",
      "lesson lists introduces 2 concepts, and the limit is 1: list, indexing",
      "lesson loops introduces 2 concepts, and the limit is 1: for-loop, call",
      "This takes 2 of 3 lessons.",
    ])
  })
}

test "an exercise that needs only prior knowledge opens the course" with scenarios {
  with_sample(() => {
    write_file("w/each.py", "a = 1\n")
    expect run_command("plan w last each") == printed(0, [
      "1. exercise each",
      "2. lesson loops: list, for-loop, call",
      "3. exercise last",
      "This takes 1 of 3 lessons.",
    ])
  })
}

test "plan proposes nothing if an exercise is unknown, or can't be prepared for" with scenarios {
  with_sample(() => {
    expect run_command("plan w tail lists") == refused("the workshop has no exercise called lists")
    write_file("w/last.py", "while a:\n  b = a\n")
    expect run_command("plan w tail last") == printed(1, [
      "last.py:1: exercise last needs while-loop, which no lesson teaches",
      "No course can be made from these lessons.",
    ])
  })
}

test "plan keeps a lesson that only stops a later one from being overloaded" with scenarios {
  with_repeating_lessons(() => {
    expect run_command("plan w tail start tail --max-new 2") == printed(0, [
      "1. exercise start",
      "2. lesson lists: list",
      "3. lesson slices: for-loop, slicing",
      "4. exercise tail",
      "This takes 2 of 4 lessons.",
    ])
  })
}

test "a plan that can't be made names only what no lesson teaches" with scenarios {
  with_repeating_lessons(() => {
    expect run_command("plan w tail wait") == printed(1, [
      "wait.py:2: exercise wait needs while-loop, which no lesson teaches",
      "No course can be made from these lessons.",
    ])
  })
}
