// What each command prints.
import ./course { Course, Use }
import ./pace { Limit, Overload }
import ./skipping
import ./workshop { Workshop }

pub data Report { text: Text, has_problems: Bool }

pub data UnknownName { message: Text }

pub fn check(workshop: Workshop) -> Report {
  early_uses = workshop.course.early_uses()
  overloads = pace.overloads(workshop.course, workshop.limit)
  var text = describe_early_uses(workshop.course, early_uses)
  text.add(describe_overloads(overloads, workshop.limit))
  text.add("{count_problems(early_uses, overloads)}.\n")
  Report { text, has_problems: not early_uses.is_empty() or not overloads.is_empty() }
}

pub fn skip(workshop: Workshop, skipped: [Text]) -> Report {
  for name in skipped {
    if not workshop.course.lessons.any(lesson => lesson.name == name) {
      fail UnknownName { message: "the workshop has no lesson called {name}" }
    }
  }

  damage = skipping.skip(workshop.course, skipped, workshop.limit)
  var text = describe_moved_concepts(workshop.course, damage.remaining)
  text.add(describe_early_uses(damage.remaining, damage.early_uses))
  text.add(describe_overloads(damage.overloads, workshop.limit))
  text.add("Skipping causes {count_problems(damage.early_uses, damage.overloads)}.\n")
  Report { text, has_problems: not damage.early_uses.is_empty() or not damage.overloads.is_empty() }
}

fn describe_moved_concepts(whole: Course, remaining: Course) -> Text {
  introductions = remaining.introductions()
  var text = ""
  for concept, old_at in whole.introductions() {
    at = introductions.get(concept) else {
      text.add("{concept} is no longer taught\n")
      continue
    }

    lesson = remaining.lessons[at].name
    if lesson != whole.lessons[old_at].name {
      text.add("{concept} is now introduced by lesson {lesson}\n")
    }
  }

  text
}

fn count_problems(early_uses: [Use], overloads: [Overload]) -> Text {
  early = early_uses.size.with_noun("early use", "early uses")
  overloaded = overloads.size.with_noun("overloaded lesson", "overloaded lessons")
  "{early} and {overloaded}"
}

fn describe_early_uses(course: Course, early_uses: [Use]) -> Text {
  introductions = course.introductions()
  var text = ""
  for early in early_uses {
    when: Text = if introductions.get(early.need.concept) is some(at) {
      "isn't taught until lesson {course.lessons[at].name}"
    } else {
      "no lesson teaches"
    }

    text.add("{describe_use(early)}, which {when}\n")
  }

  text
}

fn describe_use(use: Use) -> Text {
  "{use.need.file}:{use.need.line}: exercise {use.exercise} needs {use.need.concept}"
}

fn describe_overloads(overloads: [Overload], limit: Limit) -> Text {
  var text = ""
  for overload in overloads {
    text.add("lesson {overload.lesson} introduces {overload.concepts.size} concepts, ")
    text.add("and the limit is {limit}: {overload.concepts.keys().join(", ")}\n")
  }

  text
}
