// How much each lesson introduces, and which lessons introduce too much.
import ./course { Course }
import ./names { Name }

// The most concepts that one lesson should introduce.
pub type Limit = Int where it >= 1

pub const default_limit: Limit = 6

// Gives the concepts that each lesson is the first to show.
pub fn new_concepts(course: Course) -> List<Set<Text>> {
  claim result.size == course.lessons.size
  claim every at in 0..result.size {
    every concept: Text { result[at].has(concept) == course.introduces(at, concept) }
  }

  introductions = course.introductions()
  var by_lesson = List.filled(course.lessons.size, Set<Text>())
  for concept, first in introductions {
    invariant by_lesson.size == course.lessons.size
    invariant every at in 0..by_lesson.size {
      every other: Text {
        by_lesson[at].has(other) == (introductions.get(other) == at and not _rest.has(other))
      }
    }

    by_lesson[first].add(concept)
  }

  by_lesson
}

pub data Overload { lesson: Name, concepts: Set<Text> }

pub fn overloads(course: Course, limit: Limit) -> List<Overload> {
  var overloads = List<Overload>()
  for at, concepts in new_concepts(course) {
    if concepts.size > limit {
      overloads.push(Overload { lesson: course.lessons[at].name, concepts })
    }
  }

  overloads
}

// Picks the overloads of a shortened course that weren't there `before`, or have grown.
pub fn worsened(before: [Overload], after: [Overload]) -> List<Overload> {
  old_sizes = Map.of(before, overload => (overload.lesson, overload.concepts.size))
  after.filter(overload => {
    not (old_sizes.get(overload.lesson) is some(size) and overload.concepts.size <= size)
  })
}
