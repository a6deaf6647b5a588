// What breaks when lessons are skipped.
import ./course { Course, Use }
import ./pace { Limit, Overload }

// It leaves out the problems that the whole course has anyway.
pub data Damage { remaining: Course, early_uses: List<Use>, overloads: List<Overload> }

// A skipped lesson's exercises are skipped with it.
pub fn skip(course: Course, skipped: [Text], limit: Limit) -> Damage {
  claim result.remaining.prior == course.prior and result.remaining.libraries == course.libraries
  claim result.remaining.lessons == course.lessons.filter(lesson => not skipped.has(lesson.name))
  claim every early: Use {
    result.early_uses.has(early)
      == (result.remaining.is_early(early, result.remaining.lessons.size)
        and not course.is_early(early, course.lessons.size))
  }

  claim if course.has_distinct_lessons() {
    pace.lists_worsened(result.overloads, course, result.remaining, limit)
  }

  remaining = Course {
    prior: course.prior,
    libraries: course.libraries,
    lessons: course.lessons.filter(lesson => not skipped.has(lesson.name)),
  }

  early_anyway = Set.of(course.early_uses())
  early_uses = remaining.early_uses().filter(early => not early_anyway.has(early))
  overloads = pace.worsened(pace.overloads(course, limit), remaining, limit)
  Damage { remaining, early_uses, overloads }
}
