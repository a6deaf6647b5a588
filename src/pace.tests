import ./sketches { LessonSketch, Sketch, SmallLimit, new_in }

test "a lesson may reach the limit, and what's repeated or already known doesn't count" {
  course = Sketch {
    prior: [:a],
    lessons: [LessonSketch { shown: [:a, :b, :b] }, LessonSketch { shown: [:a, :b, :c, :d] }],
  }.course()

  expect overloads(course, 2) == []
  expect overloads(course, 1).map(overload => overload.lesson) == ["L1"]
}

test "the overloaded lessons are the model's" (sketch: Sketch, limit: SmallLimit) {
  course = sketch.course()
  every_lesson = List.filled_by(course.lessons.size, at => {
    concepts = new_in(course.prior, course.lessons, at)
    Overload { lesson: course.lessons[at].name, concepts, load: concepts.size }
  })

  expect overloads(course, limit) == every_lesson.filter(lesson => lesson.concepts.size > limit)
}
