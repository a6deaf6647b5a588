// What each command prints.
import unicode
import ./catalog { Catalog }
import ./course { Course, Exercise, Use }
import ./libraries { library_of }
import ./pace { Overload, Topic }
import ./planning
import ./skipping
import ./steps { Step }
import ./workshop { Workshop }

pub data Report { text: Text, has_problems: Bool }

pub data UnknownName { message: Text }

pub fn check(workshop: Workshop) -> Report {
  // A workshop passes just if it has no early use, and no lesson over the limit.
  spec course = workshop.course
  claim result.has_problems
    == ((any early: Use { course.is_early(early, course.lessons.size) })
      or any at in 0..course.lessons.size { pace.load(course, at) > workshop.limit })

  early_uses = workshop.course.early_uses()
  overloads = pace.overloads(workshop.course, workshop.limit)
  var text = describe_early_uses(workshop.course, early_uses)
  text.add(describe_overloads(overloads, workshop))
  text.add("{count_problems(early_uses, overloads)}.\n")
  Report { text, has_problems: not early_uses.is_empty() or not overloads.is_empty() }
}

pub fn skip(workshop: Workshop, skipped: [Text]) -> Report {
  claim succeeds == every name in skipped {
    any lesson in workshop.course.lessons { lesson.name == name }
  }

  claim if succeeds {
    damage = skipping.skip(workshop.course, skipped, workshop.limit)
    result.has_problems == (damage.early_uses.size > 0 or damage.overloads.size > 0)
  }

  for name in skipped {
    if not workshop.course.lessons.any(lesson => lesson.name == name) {
      fail UnknownName { message: "the workshop has no lesson called {name}" }
    }
  }

  damage = skipping.skip(workshop.course, skipped, workshop.limit)
  var text = describe_moved_concepts(workshop.course, damage.remaining)
  text.add(describe_early_uses(damage.remaining, damage.early_uses))
  text.add(describe_overloads(damage.overloads, workshop))
  text.add("Skipping causes {count_problems(damage.early_uses, damage.overloads)}.\n")
  Report { text, has_problems: not damage.early_uses.is_empty() or not damage.overloads.is_empty() }
}

fn describe_moved_concepts(whole: Course, remaining: Course) -> Text {
  introductions = remaining.introductions()
  var text = ""
  for concept, old_at in whole.introductions() {
    at = introductions.get(concept) else {
      text.add("{concept} is no longer taught\n")
      continue
    }

    lesson = remaining.lessons[at].name
    if lesson != whole.lessons[old_at].name {
      text.add("{concept} is now introduced by lesson {lesson}\n")
    }
  }

  text
}

pub fn plan(workshop: Workshop, exercise_names: [Text]) -> Report {
  claim succeeds == has_exercises(workshop.course, exercise_names)
  claim if succeeds {
    result.has_problems
      == not planning.prepares_for(workshop.course, named(workshop.course, exercise_names))
  }

  // The report opens with the numbered steps of a course for these exercises.
  claim if succeeds and not result.has_problems {
    any listed: List<Step> {
      result.text.starts_with(listing(listed, workshop.course.libraries))
        and is_course_for(listed, workshop, exercise_names)
    }
  }

  wanted = find_exercises(workshop.course, exercise_names)
  proposed = planning.propose(workshop.course, wanted, workshop.limit) catch e {
    text = describe_early_uses(workshop.course, e.untaught)
    return Report { text: "{text}No course can be made from these lessons.\n", has_problems: true }
  }

  in_order = steps.in_order(proposed)
  proof named_once(workshop.course, exercise_names)
  prove proposed.placements.map(placed => placed.exercise) == wanted
  prove every exercise: Exercise {
    steps.times_set(in_order, exercise) == wanted.count_of(exercise)
  }

  prove steps.can_be_followed(workshop.course.prior, in_order)
  prove is_course_for(in_order, workshop, exercise_names)

  var text = describe_steps(in_order, workshop.course.libraries)
  text.add(describe_overloads(pace.overloads(proposed.course, workshop.limit), workshop))
  all_lessons = workshop.course.lessons.size.with_noun("lesson", "lessons")
  text.add("This takes {proposed.course.lessons.size} of {all_lessons}.\n")
  Report { text, has_problems: false }
}

// **All that's promised of a printed course,** in terms of the workshop and the command line alone.
pub spec fn is_course_for(listed: [Step], workshop: Workshop, names: [Text]) -> Bool {
  whole = workshop.course
  steps.can_be_followed(whole.prior, listed)
    and (every exercise: Exercise {
      steps.times_set(listed, exercise)
        == Int(whole.exercises().has(exercise) and names.has(exercise.name))
    })
    and any short: Course {
      short.lessons == steps.lessons_in(listed)
        and planning.is_part_of(short, whole)
        and planning.keeps_order(short, whole)
        and planning.is_minimal(whole, short, named(whole, names), workshop.limit)
    }
}

proof fn named_once(course: Course, names: [Text]) {
  require course.exercises().all_distinct(exercise => exercise.name)

  claim every exercise: Exercise {
    named(course, names).count_of(exercise)
      == Int(course.exercises().has(exercise) and names.has(exercise.name))
  }
}

pub spec fn has_exercises(course: Course, names: [Text]) -> Bool {
  every name in names {
    any exercise in course.exercises() { exercise.name == name }
  }
}

// The exercises with these names, in the workshop's order, however often each is named.
pub spec fn named(course: Course, names: [Text]) -> [Exercise] {
  course.exercises().filter(exercise => names.has(exercise.name))
}

fn find_exercises(course: Course, names: [Text]) -> List<Exercise> {
  claim succeeds == has_exercises(course, names)
  claim if succeeds { result == named(course, names) }

  exercises = course.lessons.flat_map(lesson => lesson.exercises)
  known = Set.of(exercises.map(exercise => Text(exercise.name)))
  if names.first_where(name => not known.has(name)) is some(name) {
    fail UnknownName { message: "the workshop has no exercise called {name}" }
  }

  wanted = Set.of(names)
  exercises.filter(exercise => wanted.has(exercise.name))
}

// Each step has a line of its own, and they're numbered from 1.
spec fn listing(in_order: [Step], libraries: Set<Text>) -> [u8] {
  range_list(0, in_order.size)
    .flat_map(at => "{at + 1}. {describe_step(in_order[at], libraries)}\n".bytes)
}

fn describe_steps(in_order: [Step], libraries: Set<Text>) -> Text {
  claim result == listing(in_order, libraries)

  var text = ""
  for at, step in in_order { text.add("{at + 1}. {describe_step(step, libraries)}\n") }
  text
}

fn describe_step(step: Step, libraries: Set<Text>) -> Text {
  claim match step {
    :lesson(lesson, _) => result.starts_with("lesson {lesson.name}: ")
    :exercise(exercise) => result == "exercise {exercise.name}"
  }

  match step {
    :lesson(lesson, introduced) => "lesson {lesson.name}: {list_concepts(introduced, libraries)}"
    :exercise(exercise) => "exercise {exercise.name}"
  }
}

pub fn built_in_concepts(catalog: Catalog) -> Report {
  rows: List<List<Text>> = catalog.definitions().map(concept => [concept.name, concept.about])
  Report { text: unicode.format_table(rows, []), has_problems: false }
}

pub fn concepts(workshop: Workshop) -> Report {
  introductions = workshop.course.introductions()
  var listed = workshop.catalog.definitions().map(concept => (Text(concept.name), concept.about))
  for name in library_names(workshop.course) { listed.push((name, "")) }

  var rows = List<List<Text>>()
  for (name, about) in listed {
    source: Text = if introductions.get(name) is some(at) {
      "lesson {workshop.course.lessons[at].name}"
    } else if workshop.course.prior.has(name) {
      "prior knowledge"
    } else {
      "not taught"
    }

    rows.push([name, source, about])
  }

  Report { text: unicode.format_table(rows, []), has_problems: false }
}

// Lists those that any file uses, or that are prior knowledge, by character code.
fn library_names(course: Course) -> List<Text> {
  var concepts = course.prior
  for lesson in course.lessons {
    for used in lesson.shown + lesson.exercises.flat_map(exercise => exercise.needs) {
      concepts.add(used.concept)
    }
  }

  concepts.keys().filter(concept => library_of(concept, course.libraries) is not none).sorted()
}

fn count_problems(early_uses: [Use], overloads: [Overload]) -> Text {
  early = early_uses.size.with_noun("early use", "early uses")
  overloaded = overloads.size.with_noun("overloaded lesson", "overloaded lessons")
  "{early} and {overloaded}"
}

fn describe_early_uses(course: Course, early_uses: [Use]) -> Text {
  introductions = course.introductions()
  var text = ""
  for early in early_uses {
    when: Text = if introductions.get(early.need.concept) is some(at) {
      "isn't taught until lesson {course.lessons[at].name}"
    } else {
      "no lesson teaches"
    }

    text.add("{describe_use(early)}, which {when}\n")
  }

  text
}

fn describe_use(use: Use) -> Text {
  "{use.need.file}:{use.need.line}: exercise {use.exercise} needs {use.need.concept}"
}

fn describe_overloads(overloads: [Overload], workshop: Workshop) -> Text {
  var text = ""
  for overload in overloads {
    concepts = list_concepts(overload.concepts, workshop.course.libraries)
    text.add("lesson {overload.lesson} introduces {overload.load} concepts, ")
    text.add("and the limit is {workshop.limit}: {concepts}\n")
  }

  text
}

// A library's names are grouped where the first of them would stand.
fn list_concepts(concepts: Set<Text>, libraries: Set<Text>) -> Text {
  var groups = Map<Topic, List<Text>>()
  for concept in concepts {
    groups.get_or_insert(pace.topic_of(concept, libraries), []).push(concept)
  }

  groups
    .map((topic, members) => match topic {
      :concept(concept) => concept
      :library(library) =>
        "{library} ({members.map(name => name.trim_prefix("{library}.")).join(", ")})"
    })
    .join(", ")
}
