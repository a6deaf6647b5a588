// How much each lesson introduces, and which lessons introduce too much.
import ./course { Course }
import ./names { Name }

// The most concepts that one lesson should introduce.
pub type Limit = Int where it >= 1

pub const default_limit: Limit = 6

// **How much a lesson introduces:** the number of different concepts that it's the first to show.
pub spec fn load(course: Course, at: Int) -> Int { introduced(course, at).size() }

spec fn introduced(course: Course, at: Int) -> SpecSet<Text> {
  opaque

  claim every concept: Text { result.has(concept) == course.introduces(at, concept) }

  lesson = course.lessons.get(at) else return SpecSet<Text>()
  shown = SpecSet.of(lesson.shown.map(shown => Text(shown.concept)))
  shown.filter(concept => not course.has_taught(concept, at))
}

proof fn size_is_load(concepts: Set<Text>, course: Course, at: Int) {
  require every concept: Text { concepts.has(concept) == course.introduces(at, concept) }

  claim concepts.size == load(course, at)

  listed = SpecSet.of(concepts.keys())
  prove listed.has_all(introduced(course, at)) and introduced(course, at).has_all(listed)
}

// Gives the concepts that each lesson is the first to show.
pub fn new_concepts(course: Course) -> List<Set<Text>> {
  claim result.size == course.lessons.size
  claim every at in 0..result.size {
    every concept: Text { result[at].has(concept) == course.introduces(at, concept) }
  }

  claim every at in 0..result.size { result[at].size == load(course, at) }

  introductions = course.introductions()
  var by_lesson = List.filled(course.lessons.size, Set<Text>())
  for concept, first in introductions {
    invariant by_lesson.size == course.lessons.size
    invariant every at in 0..by_lesson.size {
      every other: Text {
        by_lesson[at].has(other) == (introductions.get(other) == at and not _rest.has(other))
      }
    }

    by_lesson[first].add(concept)
  }

  prove every at in 0..by_lesson.size { by_lesson[at].size == load(course, at) } by {
    size_is_load(by_lesson[at], course, at)
  }

  by_lesson
}

pub data Overload { lesson: Name, concepts: Set<Text> }

pub spec fn Overload.describes(self, course: Course, at: Int) -> Bool {
  0 <= at < course.lessons.size
    and @lesson == course.lessons[at].name
    and @concepts.size == load(course, at)
    and every concept: Text { @concepts.has(concept) == course.introduces(at, concept) }
}

// The positions of the overloaded lessons among the first `count`.
pub spec fn overloaded(course: Course, limit: Int, count: Int) -> [Int] {
  range_list(0, count).filter(at => load(course, at) > limit)
}

// Lists the lessons that introduce more than the limit, once each and in teaching order.
pub fn overloads(course: Course, limit: Limit) -> List<Overload> {
  spec positions = overloaded(course, limit, course.lessons.size)
  claim result.size == positions.size
  claim every i in 0..result.size { result[i].describes(course, positions[i]) }
  claim result.is_empty() == every at in 0..course.lessons.size { load(course, at) <= limit }

  var overloads = List<Overload>()
  for at, concepts in new_concepts(course) {
    invariant overloads.size == overloaded(course, limit, at).size
    invariant every i in 0..overloads.size {
      overloads[i].describes(course, overloaded(course, limit, at)[i])
    }

    if concepts.size > limit {
      overloads.push(Overload { lesson: course.lessons[at].name, concepts })
    }
  }

  overloads
}

// Picks the overloads of a shortened course that weren't there `before`, or have grown.
pub fn worsened(before: [Overload], after: [Overload]) -> List<Overload> {
  old_sizes = Map.of(before, overload => (overload.lesson, overload.concepts.size))
  after.filter(overload => {
    not (old_sizes.get(overload.lesson) is some(size) and overload.concepts.size <= size)
  })
}
