// A course, what it has taught by each lesson, and which exercises run ahead of that.
import ./names { Name }

// The first place where a file has a concept.
pub data Occurrence { concept: Name, file: Name, line: Size }

pub data Exercise { name: Name, needs: List<Occurrence> }

// `shown` is what the lesson's examples have. Its exercises come after all of them.
pub data Lesson { name: Name, shown: List<Occurrence>, exercises: List<Exercise> }

pub data Course { prior: Set<Text>, lessons: List<Lesson>, libraries: Set<Text> = Set() }

pub spec fn Course.exercises(self) -> [Exercise] { @lessons.flat_map(lesson => lesson.exercises) }

pub spec fn Course.has_distinct_lessons(self) -> Bool {
  @lessons.all_distinct(lesson => lesson.name)
}

pub spec fn Course.without(self, at: Int) -> Course {
  if 0 <= at < @lessons.size { Course { ..self, lessons: @lessons.without(at) } } else { self }
}

pub spec fn Lesson.shows(self, concept: Text) -> Bool {
  any shown in @shown { shown.concept == concept }
}

// **What counts as taught** once the first `count` lessons are over. Every claim is about this.
pub spec fn Course.has_taught(self, concept: Text, count: Int) -> Bool {
  @prior.has(concept) or any at in 0..@lessons.size { at < count and @lessons[at].shows(concept) }
}

pub spec fn Course.introduces(self, at: Int, concept: Text) -> Bool {
  0 <= at < @lessons.size and @lessons[at].shows(concept) and not @has_taught(concept, at)
}

pub proof fn introduced_at_most_once(course: Course, concept: Text, a: Int, b: Int) {
  require course.introduces(a, concept), course.introduces(b, concept)

  claim a == b and not course.prior.has(concept)
}

// Gives the index of the lesson that first introduces each concept, in the order of teaching.
pub fn Course.introductions(self) -> Map<Text, Size> {
  claim every concept, at in result { @introduces(at, concept) }
  claim every concept: Text {
    @has_taught(concept, @lessons.size) == (@prior.has(concept) or result.has(concept))
  }

  var introductions = Map<Text, Size>()
  for at, lesson in @lessons {
    for done, shown in lesson.shown {
      invariant every concept: Text {
        (@has_taught(concept, at) or any i in 0..done { lesson.shown[i].concept == concept })
          == (@prior.has(concept) or introductions.has(concept))
      }

      if not @prior.has(shown.concept) and not introductions.has(shown.concept) {
        introductions[shown.concept] = at
      }
    }
  }

  introductions
}

// An exercise's use of a concept.
pub data Use { exercise: Name, need: Occurrence }

pub spec fn Lesson.sets(self, exercise_name: Text, need: Occurrence) -> Bool {
  any exercise in @exercises { exercise.name == exercise_name and exercise.needs.has(need) }
}

// One of the first `count` lessons sets this exercise, and ends with its need still untaught.
pub spec fn Course.is_early(self, early: Use, count: Int) -> Bool {
  any at in 0..@lessons.size {
    at < count
      and @lessons[at].sets(early.exercise, early.need)
      and not @has_taught(early.need.concept, at + 1)
  }
}

// Lists what each exercise needs that neither its own lesson nor an earlier one has taught.
pub fn Course.early_uses(self) -> List<Use> {
  claim every early: Use { result.has(early) == @is_early(early, @lessons.size) }

  introductions = @introductions()
  var early_uses = List<Use>()
  for at, lesson in @lessons {
    invariant every early: Use { early_uses.has(early) == @is_early(early, at) }

    early_uses.append(lesson.all_uses().filter(early => {
      concept = early.need.concept
      not @prior.has(concept) and not (introductions.get(concept) is some(first) and first <= at)
    }))
  }

  early_uses
}

fn Lesson.all_uses(self) -> List<Use> {
  claim every early: Use { result.has(early) == @sets(early.exercise, early.need) }

  @exercises.flat_map(exercise => exercise.needs.map(need => Use { exercise: exercise.name, need }))
}
