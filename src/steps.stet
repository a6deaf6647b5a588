// Puts a plan's lessons and exercises in the one order that an instructor follows.
import ./course { Exercise, Lesson }
import ./pace
import ./planning { Placement, Plan }

pub type Step = lesson(Lesson, introduced: Set<Text>) | exercise(Exercise)

pub spec fn lessons_in(steps: [Step]) -> [Lesson] {
  steps.flat_map(step => if step is :lesson(lesson, _) { [lesson] } else { [] })
}

pub spec fn times_set(steps: [Step], exercise: Exercise) -> Int {
  steps.count(step => step is :exercise(set) and set == exercise)
}

// What a learner who came with `prior` knows after the first `count` steps.
pub spec fn knows(prior: Set<Text>, steps: [Step], count: Int, concept: Text) -> Bool {
  prior.has(concept) or any at, step in steps {
    at < count and step is :lesson(lesson, _) and lesson.shows(concept)
  }
}

// **No exercise asks for what the steps before it haven't taught,** and each lesson lists just
// what's new in it.
pub spec fn can_be_followed(prior: Set<Text>, steps: [Step]) -> Bool {
  every at, step in steps {
    match step {
      :exercise(exercise) => every need in exercise.needs { knows(prior, steps, at, need.concept) }
      :lesson(lesson, introduced) => every concept: Text {
        introduced.has(concept) == (lesson.shows(concept) and not knows(prior, steps, at, concept))
      }
    }
  }
}

pub fn in_order(plan: Plan) -> List<Step> {
  claim can_be_followed(plan.course.prior, result)
  claim lessons_in(result) == plan.course.lessons
  claim every exercise: Exercise {
    times_set(result, exercise) == plan.placements.count(placed => placed.exercise == exercise)
  }

  var steps = exercises_after(plan, 0)
  for at, introduced in pace.new_concepts(plan.course) {
    invariant can_be_followed(plan.course.prior, steps)
    invariant every concept: Text {
      knows(plan.course.prior, steps, steps.size, concept) == plan.course.has_taught(concept, at)
    }

    invariant lessons_in(steps) == plan.course.lessons[..at]
    invariant every exercise: Exercise {
      times_set(steps, exercise)
        == plan.placements.count(placed => placed.exercise == exercise and placed.after <= at)
    }

    steps.push(:lesson(plan.course.lessons[at], introduced))
    steps.append(exercises_after(plan, at + 1))
    proof counts_add_up(plan.placements, at)
  }

  steps
}

fn exercises_after(plan: Plan, lesson_count: Int) -> List<Step> {
  claim every step in result {
    step is :exercise(exercise) and planning.is_ready(plan.course, exercise, lesson_count)
  }

  claim lessons_in(result).size == 0
  claim every exercise: Exercise {
    times_set(result, exercise) == plan.placements.count(
      placed => placed.exercise == exercise and placed.after == lesson_count
    )
  }

  placements = plan.placements.filter(placed => placed.after == lesson_count)
  placements.map(placed => Step.exercise(placed.exercise))
}

proof fn counts_add_up(placements: [Placement], count: Int) {
  claim every exercise: Exercise {
    placements.count(placed => placed.exercise == exercise and placed.after <= count + 1)
      == placements.count(placed => placed.exercise == exercise and placed.after <= count)
        + placements.count(placed => placed.exercise == exercise and placed.after == count + 1)
  }
}
