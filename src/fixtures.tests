// Writes workshops for the tests that run the whole program. Each is in the folder w.
import json { Json }
import server/scenarios { write_file }
import ./main { with_empty_disk }

data Manifest is Json {
  libraries: List<Text>,
  prior_knowledge: List<Text>,
  concepts: List<Concept>,
  lessons: List<Lesson>,
}

pub data Concept is Json { name: Text, about: Text = "", patterns: List<Text> }

// `files` has the path and the text of any that are written along with it.
pub data Lesson {
  name: Text,
  examples: List<Text>,
  exercises: List<Exercise>,
  files: List<(Text, Text)> = [],
}

Lesson is Json { skip files }

pub data Exercise is Json { name: Text, solution: Text }

// Prior knowledge for the tests that are about something else.
pub const basics = "number string assignment call attribute method-call import from-import"

pub fn own_concept(name: Str, pattern: Str) -> Concept { Concept { name, patterns: [pattern] } }

// A lesson that's given by paths: its examples', and each exercise's name and its solution's.
pub fn lesson_entry(name: Str, examples: [Str], exercises: [(Str, Str)] = []) -> Lesson {
  Lesson {
    name,
    examples: examples.map(path => Text(path)),
    exercises: exercises.map(((exercise, solution)) => Exercise { name: exercise, solution }),
  }
}

// A lesson that's given by code: its example's, and each exercise's name and its solution's. Each
// file is named for its lesson or its exercise.
pub fn lesson(name: Str, example: Str, exercises: [(Str, Str)] = []) -> Lesson {
  Lesson {
    name,
    examples: ["{name}.py"],
    exercises: exercises.map(((exercise, _)) => Exercise {
      name: exercise,
      solution: "{exercise}.py",
    }),
    files: ([(name, example)] + exercises).map(((owner, code)) => ("{owner}.py", Text(code))),
  }
}

// `prior` has a word for each concept.
pub fn write_workshop(libraries: [Str], prior: Str, lessons: [Lesson], concepts: [Concept] = []) {
  for (path, text) in lessons.flat_map(listed => listed.files) { write_file("w/{path}", text) }
  manifest = Manifest {
    libraries: libraries.map(entry => Text(entry)),
    prior_knowledge: prior.words().map(concept => Text(concept)),
    concepts,
    lessons,
  }

  write_file("w/workshop.json", json.encode(manifest))
}

// Writes a workshop of one lesson, which is called only.
pub fn write_lesson(prior: Str, example: Str, exercises: [(Str, Str)]) {
  write_workshop([], prior, [lesson("only", example, exercises)])
}

pub fn write_files(files: [(Str, Str)]) {
  for (path, text) in files { write_file("w/{path}", text) }
}

// A notebook is JSON, which Python reads as one dictionary, with the code inside its strings.
pub fn notebook(code: Str) -> Text {
  cell = `{"cell_type": "code", "execution_count": null, "source": ["CODE"]}`.replace("CODE", code)
  `{"cells": [CELL], "metadata": {}, "nbformat": 4, "nbformat_minor": 5}`.replace("CELL", cell)
}

// The sample's workshop.json is text, so that a test can put a mistake in it.
const sample_manifest = """
  \{
    "prior_knowledge": ["assignment", "number"],
    "lessons": [
      \{"name": "lists", "examples": ["lists.py"], "exercises": [\{"name": "tail", "solution": "tail.py"}]},
      \{"name": "loops", "examples": ["loops.py"], "exercises": [\{"name": "last", "solution": "last.py"}]},
      \{"name": "slices", "examples": ["slices.py"], "exercises": [\{"name": "each", "solution": "each.py"}]}
    ]
  }
  """

// The exercise tail needs slicing two lessons too soon.
pub fn with_sample(scene: fn()) {
  with_empty_disk(() => {
    write_files([
      ("workshop.json", sample_manifest),
      ("lists.py", "a = [1, 2]\nb = a[0]\n"),
      ("tail.py", "a = [1, 2]\nb = a[1:]\n"),
      ("loops.py", "for a in [1, 2]:\n  print(a)\n"),
      ("last.py", "for a in [1, 2]:\n  b = a\n"),
      ("slices.py", "a = [1, 2]\nprint(a[:1])\n"),
      ("each.py", "for a in b[1:]:\n  c = a[0]\n"),
    ])
    write_file("outside.py", "")
    scene()
  })
}

// Writes the sample's workshop.json with this one change.
pub fn edit_manifest(from: Str, to: Str) {
  expect sample_manifest.contains(from)
  write_file("w/workshop.json", sample_manifest.replace(from, to))
}

pub fn add_concept(name: Str, pattern: Str) {
  concepts = json.encode([own_concept(name, pattern)])
  edit_manifest(`"lessons"`, "\"concepts\": {concepts}, \"lessons\"")
}

// The last lesson shows again what two earlier ones introduce, and nothing teaches wait's while
// loop.
pub fn with_repeating_lessons(scene: fn()) {
  with_empty_disk(() => {
    write_workshop([], "number assignment call", [
      lesson("lists", "odds = [1, 3]\n", [("start", "print(1)\n"), ("tail", "print(odds[1:])\n")]),
      lesson("tests", "print(a < b)\n"),
      lesson("loops", "for n in odds:\n    print(n)\n"),
      lesson("slices", "odds = [1, 3]\nfor n in odds:\n    print(odds[n:])\n", [
        ("wait", "print(odds[1:])\nwhile busy:\n    wait(1)\n"),
      ]),
    ])
    scene()
  })
}
