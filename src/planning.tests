import ./course { Lesson }
import ./sketches { Idea, LessonSketch, Sketch, SmallLimit, is_taught, new_in }

fn lesson_names(plan: Plan) -> Text { plan.course.lessons.map(lesson => lesson.name).join(" ") }

fn course_showing(lessons: [List<Idea>]) -> Course {
  Sketch { lessons: lessons.map(shown => LessonSketch { shown }) }.course()
}

test "a concept comes from the lesson that introduces it, and not a later one" {
  course = course_showing([[:a], [:b], [:a, :c], [:a]])
  expect lesson_names(propose(course, [sketches.exercise("x", [:a])], 5)) == "L0"
}

test "a lesson stays if a later one would be overloaded without it" {
  course = course_showing([[:a], [:b], [:a, :b, :c]])
  wanted = [sketches.exercise("x", [:c])]
  expect lesson_names(propose(course, wanted, 3)) == "L2"
  expect lesson_names(propose(course, wanted, 2)) == "L0 L2"
  expect lesson_names(propose(course, wanted, 1)) == "L0 L1 L2"
}

test "an exercise that needs only prior knowledge needs no lesson" {
  course = Sketch { prior: [:a], lessons: [LessonSketch { shown: [:a, :b] }] }.course()
  plan = propose(course, [sketches.exercise("x", [:a])], 1)
  expect lesson_names(plan) == "" and plan.placements[0].after == 0
}

fn is_solvable(prior: Set<Text>, lessons: [Lesson], exercise: Exercise) -> Bool {
  exercise.needs.all(need => is_taught(prior, lessons, need.concept))
}

// These lessons teach all that's wanted, and none is over both the limit and its load in `whole`.
fn is_workable(whole: Course, lessons: [Lesson], wanted: [Exercise], limit: Int) -> Bool {
  for at, lesson in lessons {
    old_at = whole.lessons.find(lesson) else return false
    allowed = max(limit, new_in(whole.prior, whole.lessons, old_at).size)
    if new_in(whole.prior, lessons, at).size > allowed { return false }
  }

  wanted.all(exercise => is_solvable(whole.prior, lessons, exercise))
}

fn expect_good_plan(course: Course, wanted: [Exercise], limit: Limit) {
  if not is_workable(course, course.lessons, wanted, limit) {
    expect propose(course, wanted, limit) fails NeverTaught { .. }
    return
  }

  plan = propose(course, wanted, limit)
  lessons = plan.course.lessons
  expect lessons == course.lessons.filter(lesson => lessons.has(lesson))
  expect is_workable(course, lessons, wanted, limit)
  for spare in lessons {
    expect not is_workable(course, lessons.filter(lesson => lesson != spare), wanted, limit)
  }

  for placed in plan.placements {
    for count in 0..=lessons.size {
      expect is_solvable(course.prior, lessons[..count], placed.exercise) == (count >= placed.after)
    }
  }
}

test "a plan keeps the order, has no spare lesson, and sets each exercise as soon as it can" (
  sketch: Sketch,
  needs: List<List<Idea>>,
  limit: SmallLimit,
) {
  wanted = List.filled_by(needs.size, at => sketches.exercise("x{at}", needs[at]))
  expect_good_plan(sketch.course(), wanted, limit)
}

// The ideas whose bits are set in the lowest four of `bits`.
fn ideas_of(bits: Int) -> List<Idea> {
  Idea.all.filter(idea => (((bits & 15) >> Int(idea)) & 1) == 1)
}

test "the same holds of every course of three lessons and four concepts" {
  for bits in 0..4096 {
    course = course_showing([ideas_of(bits), ideas_of(bits >> 4), ideas_of(bits >> 8)])
    for limit in 1..=3 {
      expect_good_plan(course, [sketches.exercise("x", [:a])], limit)
      expect_good_plan(course, [sketches.exercise("x", [:a, :b])], limit)
    }
  }
}
