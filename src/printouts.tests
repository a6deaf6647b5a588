// Turns a sketch into a workshop's files, and says what each command should print for it. This
// model follows README.md and NOTES.md, and calls none of the program's code.
import random { Rng }
import ./course { Course, Exercise, Lesson, Occurrence }
import ./names { Name }
import ./sketches { Idea, LessonSketch, Sketch, is_taught }

// `concepts` has the one that each idea stands for.
pub data Draft { course: Course, limit: Int, concepts: List<Text>, files: Map<Text, Text> }

pub data Printout { lines: List<Text>, exit_code: u8 }

// Lessons and exercises share these names, which a careless lookup or a sort would mix up.
const similar_names: List<Text> = ["sum 2", "sum", "Sum", "su", "sum ", "sum,su", "süm"]

fn name_at(at: Int) -> Text { similar_names.get(at) else "sum {at}" }

// A folder's examples, in order of character code. There are as many as a lesson can have ideas.
const example_names: List<Text> = ["10.py", "9.Py", "B.PY", "a.py"]

// None of these is one of its folder's examples.
const other_names: List<Text> = [".a.py", "a.py.bak", "a.ipynb", "apy", "old/a.py", "old.py/a.py"]

fn draw_ideas(edit rng: Rng, most: Int) -> List<Idea> {
  List.filled_by(rng.between(0, most), _ => Idea.all[rng.below(Idea.all.size)])
}

// Little is known at the start and lessons are short, so that plans take several of them. There's
// always an exercise.
pub fn draw(edit rng: Rng, has_libraries: Bool = false, has_folders: Bool = false) -> Draft {
  var lessons =
    List.filled_by(rng.between(1, 6), _ => LessonSketch { shown: draw_ideas(edit rng, 4) })
  for _ in 0..rng.between(1, 8) {
    lessons[rng.below(lessons.size)].exercises.push(draw_ideas(edit rng, 3))
  }

  sketch = Sketch { prior: draw_ideas(edit rng, 1), lessons }
  if not has_libraries {
    return Draft(sketch, rng.between(1, 3), Idea.all.map(idea => Text(idea.name)), has_folders)
  }

  // The library a has the name of an idea, and x1 begins as x does.
  owners: List<Text> = ["", "", "x.", "x.", "x.sub.", "x1.", "a."]
  concepts = Idea.all.map(idea => owners[rng.below(owners.size)] + idea.name)
  Draft(sketch, rng.between(1, 2), concepts, has_folders)
}

// They come in any order, and may repeat.
pub fn draw_names(edit rng: Rng, count: Int) -> List<Text> {
  List.filled_by(rng.between(1, count), _ => name_at(rng.below(count)))
}

// Each concept is the workshop's own or a library's, and a line that has just its name shows it.
// With folders, a lesson that has examples keeps them in one, along with its solutions.
fn Draft.new(sketch: Sketch, limit: Int, concepts: [Text], has_folders: Bool) -> Draft {
  var draft = Draft { course: Course { prior: Set(), lessons: [] }, limit, concepts, files: Map() }
  for idea in sketch.prior { draft.course.prior.add(concepts[Int(idea)]) }
  if not draft.libraries().is_empty() { draft.course.prior.extend(["import", "attribute"]) }

  var entries = List<Text>()
  for at, sketched in sketch.lessons {
    var lesson = Lesson { name: name_at(at), shown: [], exercises: [] }
    var examples = List<Text>(), exercises = List<Text>()
    var folder = ""
    if has_folders and not sketched.shown.is_empty() {
      folder = "lesson {at}/"
      examples.push("\"{folder}\"")
      lesson.shown = draft.add_folder(folder, sketched.shown)
    } else {
      for ideas in sketched.shown.chunks(2) {
        file = draft.next_file()
        examples.push("\"{file}\"")
        lesson.shown.append(draft.add_file(file, ideas))
      }
    }

    for needs in sketched.exercises {
      name = name_at(draft.exercises().size + exercises.size)
      file = "{folder}solution {draft.next_file()}"
      exercises.push("\{\"name\": \"{name}\", \"solution\": \"{file}\"}")
      lesson.exercises.push(Exercise { name, needs: draft.add_file(file, needs) })
    }

    entries.push(
      "\{\"name\": \"{lesson.name}\", \"examples\": [{examples.join(", ")}], \"exercises\": [{exercises.join(", ")}]}"
    )
    draft.course.lessons.push(lesson)
  }

  own = concepts
    .filter(concept => not concept.has('.'))
    .map(concept => `{"name": "?", "patterns": ["Expr(value=Name(id='?'))"]}`.replace("?", concept))
  listed: Text = if draft.libraries().is_empty() {
    ""
  } else {
    "\"libraries\": [{quoted(draft.libraries())}],"
  }

  draft.files["workshop.json"] = """
    \{
      {listed}
      "prior_knowledge": [{quoted(draft.course.prior.keys())}],
      "max_new_concepts": {limit},
      "concepts": [{own.join(", ")}],
      "lessons": [{entries.join(", ")}]
    }
    """
  draft
}

fn quoted(names: [Text]) -> Text { names.map(name => "\"{name}\"").join(", ") }

fn Draft.libraries(self) -> List<Text> {
  Set.of(@concepts.filter(name => name.has('.')).map(name => Text(name.cut('.').0))).keys()
}

fn Draft.next_file(self) -> Text { "{@files.size}.py" }

fn Draft.add_folder(edit self, folder: Str, ideas: [Idea]) -> List<Occurrence> {
  for name in other_names { _ = @add_file("{folder}{name}", Idea.all) }
  var shown = List<Occurrence>()
  for at, idea in ideas {
    shown.append(@add_file("{folder}{example_names[at]}", [idea]))
  }

  shown
}

fn Draft.add_file(edit self, file: Name, ideas: [Idea]) -> List<Occurrence> {
  @files[file] = ideas.map(idea => "{@concepts[Int(idea)]}\n").join("")
    + @libraries().map(library => "import {library}\n").join("")
  var found = List<Occurrence>()
  for at, idea in ideas {
    if not ideas[..at].has(idea) {
      found.push(Occurrence { concept: @concepts[Int(idea)], file, line: at + 1 })
    }
  }

  found
}

pub fn Draft.exercises(self) -> List<Exercise> {
  @course.lessons.flat_map(lesson => lesson.exercises)
}

fn Draft.introduced(self, lessons: [Lesson], at: Int) -> List<Text> {
  var concepts = List<Text>()
  for shown in lessons[at].shown {
    if not is_taught(@course.prior, lessons[..at], shown.concept) {
      concepts.push_unique(shown.concept)
    }
  }

  concepts
}

// Gives an item for each concept that's introduced, but only one for all of a library's names.
fn Draft.grouped(self, lessons: [Lesson], at: Int) -> List<Text> {
  introduced = @introduced(lessons, at)
  var items = List<Text>()
  for concept in introduced {
    library = @libraries()
        .first_where(library => concept.starts_with("{library}."))
        .map(found => Text(found)) else {
      items.push(concept)
      continue
    }

    names = introduced.filter_map(name => name.strip_prefix("{library}.").map(rest => Text(rest)))
    items.push_unique("{library} ({names.join(", ")})")
  }

  items
}

fn Draft.untaught(self, lessons: [Lesson], exercise: Exercise) -> List<Occurrence> {
  exercise.needs.filter(need => not is_taught(@course.prior, lessons, need.concept))
}

fn Draft.old_position(self, lesson: Lesson) -> Int {
  @course.lessons.find(lesson) else panic("it's one of the workshop's lessons")
}

fn Draft.is_worsened(self, lessons: [Lesson], at: Int) -> Bool {
  old_load = @grouped(@course.lessons, @old_position(lessons[at])).size
  @grouped(lessons, at).size > max(@limit, old_load)
}

fn first_to_show(lessons: [Lesson], concept: Str) -> Text? {
  lesson = try lessons.first_where(lesson => lesson.shown.any(shown => shown.concept == concept))
  Text(lesson.name)
}

fn early_use_line(lessons: [Lesson], exercise: Exercise, need: Occurrence) -> Text {
  when = first_to_show(lessons, need.concept).map(name => "isn't taught until lesson {name}")
  "{need.file}:{need.line}: exercise {exercise.name} needs {need.concept}, which {when else "no lesson teaches"}"
}

// This is none unless the lesson is overloaded.
fn Draft.overload_line(self, lessons: [Lesson], at: Int) -> Text? {
  concepts = @grouped(lessons, at)
  if concepts.size <= @limit { return none }
  "lesson {lessons[at].name} introduces {concepts.size} concepts, and the limit is {@limit}: {concepts.join(", ")}"
}

fn list_problems(opening: Str, early: [Text], overloaded: [Text]) -> Printout {
  uses = early.size.with_noun("early use", "early uses")
  lessons = overloaded.size.with_noun("overloaded lesson", "overloaded lessons")
  Printout {
    lines: early + overloaded + ["{opening}{uses} and {lessons}."],
    exit_code: if early.is_empty() and overloaded.is_empty() { 0 } else { 1 },
  }
}

pub fn Draft.check(self) -> Printout {
  lessons = @course.lessons
  var early = List<Text>(), overloaded = List<Text>()
  for at, lesson in lessons {
    for exercise in lesson.exercises {
      for need in @untaught(lessons[..at + 1], exercise) {
        early.push(early_use_line(lessons, exercise, need))
      }
    }

    if @overload_line(lessons, at) is some(line) { overloaded.push(line) }
  }

  list_problems("", early, overloaded)
}

pub fn Draft.skip(self, names: [Text]) -> Printout {
  lessons = @course.lessons.filter(lesson => not names.has(lesson.name))
  var moved = List<Text>(), early = List<Text>(), overloaded = List<Text>()
  for old_at, lesson in @course.lessons {
    if not names.has(lesson.name) { continue }
    for concept in @introduced(@course.lessons, old_at) {
      now = first_to_show(lessons, concept).map(name => "now introduced by lesson {name}")
      moved.push("{concept} is {now else "no longer taught"}")
    }
  }

  for at, lesson in lessons {
    for exercise in lesson.exercises {
      early_anyway = @untaught(@course.lessons[..@old_position(lesson) + 1], exercise)
      for need in @untaught(lessons[..at + 1], exercise) {
        if not early_anyway.has(need) { early.push(early_use_line(lessons, exercise, need)) }
      }
    }

    if @is_worsened(lessons, at) and @overload_line(lessons, at) is some(line) {
      overloaded.push(line)
    }
  }

  problems = list_problems("Skipping causes ", early, overloaded)
  Printout { ..problems, lines: moved + problems.lines }
}

// Counting in binary tries every choice without a late lesson before any choice that has it.
fn Draft.earliest_choice(self, wanted: [Exercise]) -> List<Lesson>? {
  for bits in 0..1 << @course.lessons.size {
    lessons = @course.lessons.filter(lesson => ((bits >> @old_position(lesson)) & 1) == 1)
    if wanted.all(exercise => @untaught(lessons, exercise).is_empty())
        and not List.filled_by(lessons.size, at => @is_worsened(lessons, at)).has(true) {
      return lessons
    }
  }

  none
}

pub fn Draft.plan(self, names: [Text]) -> Printout {
  var waiting = @exercises().filter(exercise => names.has(exercise.name))
  lessons = @earliest_choice(waiting) else {
    untaught = waiting.flat_map(exercise => {
      @untaught(@course.lessons, exercise).map(need => early_use_line([], exercise, need))
    })

    return Printout {
      lines: untaught + ["No course can be made from these lessons."],
      exit_code: 1,
    }
  }

  var lines = List<Text>(), overloaded = List<Text>()
  for count in 0..=lessons.size {
    if count > 0 {
      concepts = @grouped(lessons, count - 1).join(", ")
      lines.push("{lines.size + 1}. lesson {lessons[count - 1].name}: {concepts}")
      if @overload_line(lessons, count - 1) is some(line) { overloaded.push(line) }
    }

    ready = waiting.filter(exercise => @untaught(lessons[..count], exercise).is_empty())
    for exercise in ready { lines.push("{lines.size + 1}. exercise {exercise.name}") }
    waiting.retain(exercise => not ready.has(exercise))
  }

  total = "This takes {lessons.size} of {@course.lessons.size.with_noun("lesson", "lessons")}."
  Printout { lines: lines + overloaded + [total], exit_code: 0 }
}
