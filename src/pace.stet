// How much each lesson introduces, and which lessons introduce too much.
import ./course { Course }
import ./names { Name }

// The most concepts that one lesson should introduce.
pub type Limit = Int where it >= 1

pub const default_limit: Limit = 6

// **How much a lesson introduces:** the number of different concepts that it's the first to show.
pub spec fn load(course: Course, at: Int) -> Int { introduced(course, at).size() }

spec fn introduced(course: Course, at: Int) -> SpecSet<Text> {
  opaque

  claim every concept: Text { result.has(concept) == course.introduces(at, concept) }

  lesson = course.lessons.get(at) else return SpecSet<Text>()
  shown = SpecSet.of(lesson.shown.map(shown => Text(shown.concept)))
  shown.filter(concept => not course.has_taught(concept, at))
}

proof fn size_is_load(concepts: Set<Text>, course: Course, at: Int) {
  require every concept: Text { concepts.has(concept) == course.introduces(at, concept) }

  claim concepts.size == load(course, at)

  listed = SpecSet.of(concepts.keys())
  prove listed.has_all(introduced(course, at)) and introduced(course, at).has_all(listed)
}

// A lesson's load can't fall if it still introduces all that it did.
pub proof fn load_grows(a: Course, a_at: Int, b: Course, b_at: Int) {
  require every concept: Text {
    if a.introduces(a_at, concept) { b.introduces(b_at, concept) }
  }

  claim load(a, a_at) <= load(b, b_at)

  prove introduced(b, b_at).has_all(introduced(a, a_at))
}

// Gives the concepts that each lesson is the first to show.
pub fn new_concepts(course: Course) -> List<Set<Text>> {
  claim result.size == course.lessons.size
  claim every at in 0..result.size {
    every concept: Text { result[at].has(concept) == course.introduces(at, concept) }
  }

  claim every at in 0..result.size { result[at].size == load(course, at) }

  introductions = course.introductions()
  var by_lesson = List.filled(course.lessons.size, Set<Text>())
  for concept, first in introductions {
    invariant by_lesson.size == course.lessons.size
    invariant every at in 0..by_lesson.size {
      every other: Text {
        by_lesson[at].has(other) == (introductions.get(other) == at and not _rest.has(other))
      }
    }

    by_lesson[first].add(concept)
  }

  prove every at in 0..by_lesson.size { by_lesson[at].size == load(course, at) } by {
    size_is_load(by_lesson[at], course, at)
  }

  by_lesson
}

pub data Overload { lesson: Name, concepts: Set<Text> }

pub spec fn Overload.describes(self, course: Course, at: Int) -> Bool {
  0 <= at < course.lessons.size
    and @lesson == course.lessons[at].name
    and @concepts.size == load(course, at)
    and every concept: Text { @concepts.has(concept) == course.introduces(at, concept) }
}

// The positions of the overloaded lessons among the first `count`.
pub spec fn overloaded(course: Course, limit: Int, count: Int) -> [Int] {
  range_list(0, count).filter(at => load(course, at) > limit)
}

// The list has each lesson that introduces more than the limit, and no other.
pub spec fn lists_overloads(listed: [Overload], course: Course, limit: Int) -> Bool {
  (every overload in listed {
    any at in 0..course.lessons.size { overload.describes(course, at) and load(course, at) > limit }
  })
    and every at in 0..course.lessons.size {
      if load(course, at) > limit {
        any overload in listed { overload.describes(course, at) }
      }
    }
}

// Lists the lessons that introduce more than the limit, once each and in teaching order.
pub fn overloads(course: Course, limit: Limit) -> List<Overload> {
  spec positions = overloaded(course, limit, course.lessons.size)
  claim result.size == positions.size
  claim every i in 0..result.size { result[i].describes(course, positions[i]) }
  claim lists_overloads(result, course, limit)
  claim result.is_empty() == every at in 0..course.lessons.size { load(course, at) <= limit }

  var overloads = List<Overload>()
  for at, concepts in new_concepts(course) {
    invariant overloads.size == overloaded(course, limit, at).size
    invariant every i in 0..overloads.size {
      overloads[i].describes(course, overloaded(course, limit, at)[i])
    }

    if concepts.size > limit {
      overloads.push(Overload { lesson: course.lessons[at].name, concepts })
    }
  }

  overloads
}

// This lesson of a shortened course is over the limit, and introduces more than it does in `whole`.
pub spec fn is_worsened(whole: Course, short: Course, at: Int, limit: Int) -> Bool {
  0 <= at < short.lessons.size
    and load(short, at) > limit
    and every old_at, lesson in whole.lessons {
      if lesson.name == short.lessons[at].name { load(short, at) > load(whole, old_at) }
    }
}

// The list has each lesson that `is_worsened`, and no other.
pub spec fn lists_worsened(listed: [Overload], whole: Course, short: Course, limit: Int) -> Bool {
  (every overload in listed {
    any at in 0..short.lessons.size {
      overload.describes(short, at) and is_worsened(whole, short, at, limit)
    }
  })
    and every at in 0..short.lessons.size {
      if is_worsened(whole, short, at, limit) {
        any overload in listed { overload.describes(short, at) }
      }
    }
}

// Picks the overloads of a shortened course that weren't there `before`, or have grown.
pub fn worsened(before: [Overload], short: Course, limit: Limit) -> List<Overload> {
  claim every whole: Course {
    if whole.has_distinct_lessons() and lists_overloads(before, whole, limit) {
      lists_worsened(result, whole, short, limit)
        and result.is_empty()
          == every at in 0..short.lessons.size { not is_worsened(whole, short, at, limit) }
    }
  }

  old_sizes = Map.of(before, overload => (overload.lesson, overload.concepts.size))
  after = overloads(short, limit)
  prove every whole: Course {
    if whole.has_distinct_lessons() and lists_overloads(before, whole, limit) {
      every overload in after {
        every at in 0..short.lessons.size {
          if overload.describes(short, at) {
            has_grown(old_sizes, overload) == is_worsened(whole, short, at, limit)
          }
        }
      }
    }
  } by {
    prove every name, size in old_sizes {
      any old_at, lesson in whole.lessons { lesson.name == name and load(whole, old_at) == size }
    }
  }

  after.filter(overload => has_grown(old_sizes, overload))
}

fn has_grown(old_sizes: Map<Name, Int>, overload: Overload) -> Bool {
  not (old_sizes.get(overload.lesson) is some(size) and overload.concepts.size <= size)
}
