// How much each lesson introduces, and which lessons introduce too much.
import ./course { Course }
import ./libraries
import ./names { Name }

// The most concepts that one lesson should introduce.
pub type Limit = Int where it >= 1

pub const default_limit: Limit = 6

// What counts as one against the limit. A library may share its name with a concept, as string
// does.
pub type Topic = concept(Text) | library(Text)

pub fn topic_of(concept: Str, listed: Set<Text>) -> Topic {
  if libraries.library_of(concept, listed) is some(library) {
    :library(library)
  } else {
    :concept(concept)
  }
}

// Two different concepts count as one just if they're under the same library.
pub proof fn only_a_library_is_shared(a: Text, b: Text, listed: Set<Text>) {
  claim (topic_of(a, listed) == topic_of(b, listed))
    == (a == b
      or (libraries.library_of(a, listed) is some(library)
        and libraries.library_of(b, listed) == library))
}

// **How much a lesson introduces:** the number of different concepts that it's the first to show,
// where all of those from one library count as one.
pub spec fn load(course: Course, at: Int) -> Int { new_topics(course, at).size() }

spec fn introduces_topic(course: Course, at: Int, topic: Topic) -> Bool {
  any concept: Text {
    course.introduces(at, concept) and topic_of(concept, course.libraries) == topic
  }
}

spec fn new_topics(course: Course, at: Int) -> SpecSet<Topic> {
  opaque

  claim every topic: Topic { result.has(topic) == introduces_topic(course, at, topic) }

  lesson = course.lessons.get(at) else return SpecSet<Topic>()
  introduced = lesson.shown.filter(shown => not course.has_taught(shown.concept, at))
  SpecSet.of(introduced.map(shown => topic_of(shown.concept, course.libraries)))
}

proof fn size_is_load(topics: Set<Topic>, course: Course, at: Int) {
  require every topic: Topic { topics.has(topic) == introduces_topic(course, at, topic) }

  claim topics.size == load(course, at)

  listed = SpecSet.of(topics.keys())
  prove listed.has_all(new_topics(course, at)) and new_topics(course, at).has_all(listed)
}

// A lesson's load can't fall if it still introduces all that it did.
pub proof fn load_grows(a: Course, a_at: Int, b: Course, b_at: Int) {
  require a.libraries == b.libraries
  require every concept: Text {
    if a.introduces(a_at, concept) { b.introduces(b_at, concept) }
  }

  claim load(a, a_at) <= load(b, b_at)

  prove new_topics(b, b_at).has_all(new_topics(a, a_at))
}

// Gives the concepts that each lesson is the first to show.
pub fn new_concepts(course: Course) -> List<Set<Text>> {
  claim result.size == course.lessons.size
  claim every at in 0..result.size {
    every concept: Text { result[at].has(concept) == course.introduces(at, concept) }
  }

  introductions = course.introductions()
  var by_lesson = List.filled(course.lessons.size, Set<Text>())
  for concept, first in introductions {
    invariant by_lesson.size == course.lessons.size
    invariant every at in 0..by_lesson.size {
      every other: Text {
        by_lesson[at].has(other) == (introductions.get(other) == at and not _rest.has(other))
      }
    }

    by_lesson[first].add(concept)
  }

  by_lesson
}

pub data Overload { lesson: Name, concepts: Set<Text>, load: Size }

pub spec fn Overload.describes(self, course: Course, at: Int) -> Bool {
  0 <= at < course.lessons.size
    and @lesson == course.lessons[at].name
    and @load == load(course, at)
    and every concept: Text { @concepts.has(concept) == course.introduces(at, concept) }
}

// The positions of the overloaded lessons among the first `count`.
pub spec fn overloaded(course: Course, limit: Int, count: Int) -> [Int] {
  range_list(0, count).filter(at => load(course, at) > limit)
}

// The list has each lesson that introduces more than the limit, and no other.
pub spec fn lists_overloads(listed: [Overload], course: Course, limit: Int) -> Bool {
  (every overload in listed {
    any at in 0..course.lessons.size { overload.describes(course, at) and load(course, at) > limit }
  })
    and every at in 0..course.lessons.size {
      if load(course, at) > limit {
        any overload in listed { overload.describes(course, at) }
      }
    }
}

// Lists the lessons that introduce more than the limit, once each and in teaching order.
pub fn overloads(course: Course, limit: Limit) -> List<Overload> {
  spec positions = overloaded(course, limit, course.lessons.size)
  claim result.size == positions.size
  claim every i in 0..result.size { result[i].describes(course, positions[i]) }
  claim lists_overloads(result, course, limit)
  claim result.is_empty() == every at in 0..course.lessons.size { load(course, at) <= limit }

  var overloads = List<Overload>()
  for at, concepts in new_concepts(course) {
    invariant overloads.size == overloaded(course, limit, at).size

    // The overloaded lessons so far are listed in teaching order.
    invariant every i in 0..overloads.size {
      overloads[i].describes(course, overloaded(course, limit, at)[i])
    }

    topics = Set.of(concepts.map(concept => topic_of(concept, course.libraries)))
    proof size_is_load(topics, course, at)
    if topics.size > limit {
      overloads.push(Overload { lesson: course.lessons[at].name, concepts, load: topics.size })
    }
  }

  overloads
}

// This lesson of a shortened course is over the limit, and introduces more than it does in `whole`.
pub spec fn is_worsened(whole: Course, short: Course, at: Int, limit: Int) -> Bool {
  0 <= at < short.lessons.size
    and load(short, at) > limit
    and every old_at, lesson in whole.lessons {
      if lesson.name == short.lessons[at].name { load(short, at) > load(whole, old_at) }
    }
}

// The list has each lesson that `is_worsened`, and no other.
pub spec fn lists_worsened(listed: [Overload], whole: Course, short: Course, limit: Int) -> Bool {
  (every overload in listed {
    any at in 0..short.lessons.size {
      overload.describes(short, at) and is_worsened(whole, short, at, limit)
    }
  })
    and every at in 0..short.lessons.size {
      if is_worsened(whole, short, at, limit) {
        any overload in listed { overload.describes(short, at) }
      }
    }
}

// Picks the overloads of a shortened course that weren't there `before`, or have grown.
pub fn worsened(before: [Overload], short: Course, limit: Limit) -> List<Overload> {
  claim every whole: Course {
    if whole.has_distinct_lessons() and lists_overloads(before, whole, limit) {
      lists_worsened(result, whole, short, limit)
        and result.is_empty()
          == every at in 0..short.lessons.size { not is_worsened(whole, short, at, limit) }
    }
  }

  old_loads = Map.of(before, overload => (overload.lesson, overload.load))
  after = overloads(short, limit)
  prove every whole: Course {
    if whole.has_distinct_lessons() and lists_overloads(before, whole, limit) {
      every overload in after {
        every at in 0..short.lessons.size {
          if overload.describes(short, at) {
            has_grown(old_loads, overload) == is_worsened(whole, short, at, limit)
          }
        }
      }
    }
  } by {
    prove every name, size in old_loads {
      any old_at, lesson in whole.lessons { lesson.name == name and load(whole, old_at) == size }
    }
  }

  after.filter(overload => has_grown(old_loads, overload))
}

fn has_grown(old_loads: Map<Name, Size>, overload: Overload) -> Bool {
  not (old_loads.get(overload.lesson) is some(size) and overload.load <= size)
}
