// Writes workshops for the tests that run the whole program. Each is in the folder w.
import json { Json }
import server/scenarios { write_file }

data Manifest is Json {
  libraries: List<Text>,
  prior_knowledge: List<Text>,
  concepts: List<Concept>,
  lessons: List<Lesson>,
}

pub data Concept is Json { name: Text, patterns: List<Text> }

// `files` has the path and the text of any that are written along with it.
pub data Lesson {
  name: Text,
  examples: List<Text>,
  exercises: List<Exercise>,
  files: List<(Text, Text)> = [],
}

Lesson is Json { skip files }

pub data Exercise is Json { name: Text, solution: Text }

pub fn own_concept(name: Str, pattern: Str) -> Concept { Concept { name, patterns: [pattern] } }

// A lesson that's given by paths: its examples', and each exercise's name and its solution's.
pub fn lesson_entry(name: Str, examples: [Str], exercises: [(Str, Str)] = []) -> Lesson {
  Lesson {
    name,
    examples: examples.map(path => Text(path)),
    exercises: exercises.map(((exercise, solution)) => Exercise { name: exercise, solution }),
  }
}

// A lesson that's given by code: its example's, and each exercise's name and its solution's. Each
// file is named for its lesson or its exercise.
pub fn lesson(name: Str, example: Str, exercises: [(Str, Str)] = []) -> Lesson {
  Lesson {
    name,
    examples: ["{name}.py"],
    exercises: exercises.map(((exercise, _)) => Exercise {
      name: exercise,
      solution: "{exercise}.py",
    }),
    files: ([(name, example)] + exercises).map(((owner, code)) => ("{owner}.py", Text(code))),
  }
}

// `prior` has a word for each concept.
pub fn write_workshop(libraries: [Str], prior: Str, lessons: [Lesson], concepts: [Concept] = []) {
  for (path, text) in lessons.flat_map(listed => listed.files) { write_file("w/{path}", text) }
  manifest = Manifest {
    libraries: libraries.map(entry => Text(entry)),
    prior_knowledge: prior.words().map(concept => Text(concept)),
    concepts,
    lessons,
  }

  write_file("w/workshop.json", json.encode(manifest))
}

// Writes a workshop of one lesson, which is called only.
pub fn write_lesson(prior: Str, example: Str, exercises: [(Str, Str)]) {
  write_workshop([], prior, [lesson("only", example, exercises)])
}

pub fn write_files(files: [(Str, Str)]) {
  for (path, text) in files { write_file("w/{path}", text) }
}
