// Proposes a shorter course for the exercises that are wanted.
part proofs/planning

import ./course { Course, Exercise, Lesson, Use }
import ./pace { Limit, Overload }

// The exercise is set once the first `after` lessons are over.
pub data Placement { exercise: Exercise, after: Size }

// The placements are the only exercises of the plan, whichever ones its lessons came with.
pub type Plan { pub readonly course: Course, pub readonly placements: List<Placement> }
  // **No exercise is set before all its concepts are taught.**
  claim every placed in @placements {
    placed.after <= @course.lessons.size and is_ready(@course, placed.exercise, placed.after)
  }

pub spec fn is_ready(course: Course, exercise: Exercise, count: Int) -> Bool {
  every need in exercise.needs { course.has_taught(need.concept, count) }
}

pub spec fn prepares_for(course: Course, wanted: [Exercise]) -> Bool {
  every exercise in wanted { is_ready(course, exercise, course.lessons.size) }
}

// It teaches all that's wanted, and adds to no lesson's overload.
pub spec fn is_workable(whole: Course, short: Course, wanted: [Exercise], limit: Int) -> Bool {
  prepares_for(short, wanted)
    and every at in 0..short.lessons.size { not pace.is_worsened(whole, short, at, limit) }
}

// **It has no lesson to spare:** it's workable, and wouldn't be without any one of its lessons.
pub spec fn is_minimal(whole: Course, short: Course, wanted: [Exercise], limit: Int) -> Bool {
  is_workable(whole, short, wanted, limit) and every at in 0..short.lessons.size {
    not is_workable(whole, short.without(at), wanted, limit)
  }
}

pub data NeverTaught { untaught: List<Use> }

pub fn propose(course: Course, wanted: [Exercise], limit: Limit) -> Plan {
  claim succeeds == prepares_for(course, wanted)
  claim if succeeds {
    result.placements.size == wanted.size
      and every at in 0..wanted.size { result.placements[at].exercise == wanted[at] }
  }

  // A plan can't make up a lesson, or prior knowledge.
  claim if succeeds { is_part_of(result.course, course) }
  claim if succeeds { keeps_order(result.course, course) }

  // Every workshop that's loaded has distinct lessons.
  claim if succeeds and course.has_distinct_lessons() {
    is_minimal(course, result.course, wanted, limit)
  }

  // Each exercise is set as soon as it can be.
  claim if succeeds {
    every placed in result.placements {
      placed.after == 0 or not is_ready(result.course, placed.exercise, placed.after - 1)
    }
  }

  untaught = untaught_uses(course, wanted)
  if not untaught.is_empty() { fail NeverTaught { untaught } }

  short = necessary_lessons(course, wanted, limit)
  introductions = short.introductions()
  var placements = List<Placement>()
  for exercise in wanted {
    var after: Size = 0
    for need in exercise.needs {
      if introductions.get(need.concept) is some(at) { after = max(after, at + 1) }
    }

    placements.push(Placement { exercise, after })
  }

  Plan { course: short, placements }
}

pub spec fn is_part_of(short: Course, whole: Course) -> Bool {
  short.prior == whole.prior
    and short.libraries == whole.libraries
    and every lesson in short.lessons { whole.lessons.has(lesson) }
}

// Any two lessons of `short` come in the same order in `whole`.
pub spec fn keeps_order(short: Course, whole: Course) -> Bool {
  every later in 0..short.lessons.size {
    every earlier in 0..later {
      comes_before(whole, short.lessons[earlier], short.lessons[later])
    }
  }
}

pub spec fn comes_before(course: Course, first: Lesson, second: Lesson) -> Bool {
  any at, lesson in course.lessons { lesson == second and course.lessons[..at].has(first) }
}

fn untaught_uses(course: Course, wanted: [Exercise]) -> List<Use> {
  claim result.is_empty() == prepares_for(course, wanted)

  introductions = course.introductions()
  var untaught = List<Use>()
  for exercise in wanted {
    for need in exercise.needs {
      if not course.prior.has(need.concept) and not introductions.has(need.concept) {
        untaught.push(Use { exercise: exercise.name, need })
      }
    }
  }

  untaught
}

// Leaves out the lessons that introduce nothing. At most one for each concept remains, which keeps
// the search short however long the workshop is.
fn without_revision(course: Course) -> Course {
  claim is_part_of(result, course) and keeps_order(result, course)
  claim every concept: Text {
    result.has_taught(concept, result.lessons.size)
      == course.has_taught(concept, course.lessons.size)
  }

  claim every at in 0..result.lessons.size { keeps_load(course, result, at) }

  var short = Course { prior: course.prior, lessons: [], libraries: course.libraries }
  for at, concepts in pace.new_concepts(course) {
    invariant every lesson in short.lessons { course.lessons[..at].has(lesson) }

    if not concepts.is_empty() {
      spec before = short
      short.lessons.push(course.lessons[at])
      proof adding_keeps_loads(course, at, before, short)
    }
  }

  short
}

// Drops each lesson whose loss breaks no wanted exercise, and adds to no overload.
//
// It goes from last to first, for two reasons. That prefers the lesson that was written to
// introduce a concept to a later one that happens to show it. And dropping an earlier lesson can't
// make a later one unnecessary, so one pass is enough.
fn necessary_lessons(course: Course, wanted: [Exercise], limit: Limit) -> Course {
  claim is_part_of(result, course) and keeps_order(result, course)
  claim if prepares_for(course, wanted) { prepares_for(result, wanted) }
  claim if prepares_for(course, wanted) and course.has_distinct_lessons() {
    is_minimal(course, result, wanted, limit)
  }

  overloads = pace.overloads(course, limit)
  var short = without_revision(course)
  candidate_count = short.lessons.size
  for at in reverse 0..candidate_count {
    invariant if prepares_for(course, wanted) and course.has_distinct_lessons() {
      is_workable(course, short, wanted, limit) and every later in at..short.lessons.size {
        not is_workable(course, short.without(later), wanted, limit)
      }
    }

    var shorter = short
    _ = shorter.lessons.remove(at)
    prove identical(shorter, short.without(at))
    if works(shorter, wanted, overloads, limit) {
      proof later_lessons_stay_necessary(course, short, at, wanted, limit)
      short = shorter
    }
  }

  short
}

// `overloads` are those of the whole workshop.
fn works(short: Course, wanted: [Exercise], overloads: [Overload], limit: Limit) -> Bool {
  claim if result { prepares_for(short, wanted) }
  claim every whole: Course {
    if whole.has_distinct_lessons() and pace.lists_overloads(overloads, whole, limit) {
      result == is_workable(whole, short, wanted, limit)
    }
  }

  untaught_uses(short, wanted).is_empty() and pace.worsened(overloads, short, limit).is_empty()
}
