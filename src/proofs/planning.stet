// Why one pass over the lessons leaves none to spare.
part of planning

// This lesson of `short` introduces no more than it does in `whole`.
spec fn keeps_load(whole: Course, short: Course, at: Int) -> Bool {
  0 <= at < short.lessons.size and any old_at, lesson in whole.lessons {
    lesson.name == short.lessons[at].name and pace.load(short, at) <= pace.load(whole, old_at)
  }
}

proof fn adding_keeps_loads(whole: Course, at: Int, before: Course, after: Course) {
  require 0 <= at < whole.lessons.size
  require before.libraries == whole.libraries, after.libraries == whole.libraries
  require after.prior == before.prior, after.lessons == before.lessons + [whole.lessons[at]]
  require every concept: Text {
    before.has_taught(concept, before.lessons.size) == whole.has_taught(concept, at)
  }

  require every kept in 0..before.lessons.size { keeps_load(whole, before, kept) }

  claim every kept in 0..after.lessons.size { keeps_load(whole, after, kept) }

  prove every kept in 0..before.lessons.size {
    pace.load(after, kept) <= pace.load(before, kept)
  } by {
    pace.load_grows(after, kept, before, kept)
  }

  pace.load_grows(after, before.lessons.size, whole, at)
}

// Dropping a lesson leaves the earlier ones' loads alone, and can only add to the later ones'.
proof fn dropping_adds_to_later_loads(course: Course, dropped: Int) {
  require 0 <= dropped < course.lessons.size

  spec shorter = course.without(dropped)
  claim every at in 0..dropped { pace.load(shorter, at) == pace.load(course, at) }
  claim every at in dropped..shorter.lessons.size {
    pace.load(shorter, at) >= pace.load(course, at + 1)
  }

  prove every at in 0..dropped { pace.load(shorter, at) == pace.load(course, at) } by {
    pace.load_grows(shorter, at, course, at)
    pace.load_grows(course, at, shorter, at)
  }

  prove every at in dropped..shorter.lessons.size {
    pace.load(shorter, at) >= pace.load(course, at + 1)
  } by {
    prove shorter.lessons[at] == course.lessons[at + 1]

    pace.load_grows(course, at + 1, shorter, at)
  }
}

// If a course can't do without a lesson, it still can't once an earlier one has gone.
proof fn stays_necessary(
  whole: Course,
  short: Course,
  dropped: Int,
  later: Int,
  wanted: [Exercise],
  limit: Int,
) {
  require 0 <= dropped < later < short.lessons.size
  require is_workable(whole, short, wanted, limit)
  require not is_workable(whole, short.without(later), wanted, limit)

  claim not is_workable(whole, short.without(dropped).without(later - 1), wanted, limit)

  spec broken = short.without(later)
  spec both = broken.without(dropped)
  prove identical(both, short.without(dropped).without(later - 1))
  prove every at in 0..broken.lessons.size {
    if pace.is_worsened(whole, broken, at, limit) {
      at >= later and pace.is_worsened(whole, both, at - 1, limit)
    }
  } by {
    dropping_adds_to_later_loads(short, later)
    dropping_adds_to_later_loads(broken, dropped)

    // Only a lesson after the missing one can be overloaded by its loss.
    prove at >= later
  }
}

proof fn later_lessons_stay_necessary(
  whole: Course,
  short: Course,
  dropped: Int,
  wanted: [Exercise],
  limit: Int,
) {
  require 0 <= dropped < short.lessons.size

  claim every at in dropped..short.lessons.size - 1 {
    if is_workable(whole, short, wanted, limit)
        and not is_workable(whole, short.without(at + 1), wanted, limit) {
      not is_workable(whole, short.without(dropped).without(at), wanted, limit)
    }
  } by {
    stays_necessary(whole, short, dropped, at + 1, wanted, limit)
  }
}
