// Small courses for tests, with so few concepts that lessons and exercises often share them.
import ./course { Course, Exercise, Lesson, Occurrence }

pub type Idea = a | b | c | d | e
pub data LessonSketch { shown: List<Idea>, exercises: List<List<Idea>> = [] }
pub data Sketch { prior: List<Idea> = [], lessons: List<LessonSketch> }

pub fn occurrence(idea: Idea) -> Occurrence {
  Occurrence { concept: idea.name, file: "f.py", line: 1 }
}

pub fn exercise(name: Str, needs: [Idea]) -> Exercise {
  Exercise { name, needs: Set.of(needs).map(idea => occurrence(idea)) }
}

// The lessons are called L0, L1 and so on, and the first exercise of L1 is E1.0.
pub fn Sketch.course(self) -> Course {
  var course = Course { prior: Set(), lessons: [] }
  for idea in @prior { course.prior.add(idea.name) }
  for at, lesson in @lessons {
    course.lessons.push(Lesson {
      name: "L{at}",
      shown: lesson.shown.map(idea => occurrence(idea)),
      exercises: List.filled_by(
        lesson.exercises.size,
        i => exercise("E{at}.{i}", lesson.exercises[i]),
      ),
    })
  }

  course
}

// The model: the spec's words, with none of the program's code.
pub fn is_taught(prior: Set<Text>, lessons: [Lesson], concept: Str) -> Bool {
  prior.has(concept) or lessons.any(lesson => lesson.shown.any(shown => shown.concept == concept))
}

pub fn new_in(prior: Set<Text>, lessons: [Lesson], at: Int) -> Set<Text> {
  Set.of(Idea.all.map(idea => Text(idea.name))).filter(concept => {
    is_taught(prior, lessons[..at + 1], concept) and not is_taught(prior, lessons[..at], concept)
  })
}

pub type SmallLimit = Int where 1 <= it <= 5
