import ./course { Lesson }
import ./sketches { LessonSketch, Sketch, SmallLimit, is_taught, new_in }

test "an exercise breaks unless another example has shown its concept in time" {
  course = Sketch {
    lessons: [
      LessonSketch { shown: [:a, :b], exercises: [[:a]] },
      LessonSketch { shown: [:b], exercises: [[:a, :b, :e]] },
      LessonSketch { shown: [:a, :c], exercises: [[:a]] },
    ],
  }.course()

  damage = skip(course, ["L0"], 1)
  expect damage.early_uses.map(early => "{early.exercise} {early.need.concept}") == ["E1.0 a"]
  expect damage.overloads.map(overload => overload.lesson) == ["L2"]
}

test "the damage is the model's" (sketch: Sketch, picks: List<u8>, limit: SmallLimit) {
  course = sketch.course()
  skipped: List<Text> = picks.map(pick => "L{pick % 8}")
  var attended = List<Lesson>(), broken = List<Use>(), overloaded = List<Text>()
  for at, lesson in course.lessons {
    if skipped.has(lesson.name) { continue }
    attended.push(lesson)
    for exercise in lesson.exercises {
      for need in exercise.needs {
        was_taught = is_taught(course.prior, course.lessons[..at + 1], need.concept)
        if was_taught and not is_taught(course.prior, attended, need.concept) {
          broken.push(Use { exercise: exercise.name, need })
        }
      }
    }

    load = new_in(course.prior, attended, attended.size - 1).size
    if load > limit and load > new_in(course.prior, course.lessons, at).size {
      overloaded.push(lesson.name)
    }
  }

  damage = skip(course, skipped, limit)
  expect damage.early_uses == broken
  expect damage.overloads.map(overload => Text(overload.lesson)) == overloaded
}
