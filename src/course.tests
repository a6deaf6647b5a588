import ./sketches { LessonSketch, Sketch, is_taught, occurrence }

test "only examples and prior knowledge teach, and an exercise may use its own lesson" {
  course = Sketch {
    prior: [:a],
    lessons: [
      LessonSketch { shown: [:a, :b], exercises: [[:a, :b, :c, :d]] },
      LessonSketch { shown: [:b, :c, :c], exercises: [[:c, :d]] },
    ],
  }.course()

  expect course.introductions().map((concept, at) => "{concept}{at}") == ["b0", "c1"]
  expect course.early_uses().map(early => "{early.exercise} {early.need.concept}")
    == ["E0.0 c", "E0.0 d", "E1.0 d"]
}

test "the early uses are the model's, in order" (sketch: Sketch) {
  course = sketch.course()
  var expected = List<Use>()
  for at, lesson in course.lessons {
    for exercise in lesson.exercises {
      for need in exercise.needs {
        if not is_taught(course.prior, course.lessons[..at + 1], need.concept) {
          expected.push(Use { exercise: exercise.name, need })
        }
      }
    }
  }

  expect course.early_uses() == expected
}
