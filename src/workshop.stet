// Reads a workshop's folder: workshop.json, and the Python files and folders that it names.
part snapshot, folders, contents

import io
import json { Json }
import ./catalog { Catalog, Definition, Sighting }
import ./course { Course, Exercise, Lesson, Occurrence }
import ./libraries { Libraries, SourceFile, DisputedFragment, library_of }
import ./links
import ./names { Name }
import ./pace { Limit }
import ./syntax { Python, Tree }

data Manifest is Json {
  libraries: List<Name> = [],
  prior_knowledge: List<Name> = [],
  max_new_concepts: Limit = pace.default_limit,
  concepts: List<Definition> = [],
  lessons: List<LessonEntry>,
}

data LessonEntry is Json {
  name: Name,
  examples: List<Name> = [],
  exercises: List<ExerciseEntry> = [],
}

data ExerciseEntry is Json { name: Name, solution: Name }

pub type Workshop {
  pub readonly catalog: Catalog,
  pub readonly course: Course,
  pub readonly limit: Limit,
  disputed_fragment: DisputedFragment?,
}
  // A name on the command line or in a report can only mean one lesson, or one exercise.
  claim @course.has_distinct_lessons()
  claim @course.exercises().all_distinct(exercise => exercise.name)

pub data InvalidWorkshop { message: Text }

const manifest_name = "workshop.json"

// A `limit` overrides the workshop's own.
pub fn load(folder: Path, limit: Limit?) -> Workshop {
  claim if succeeds {
    after read_workshop(_, _, _, _) returned _ { Snapshot.check_same returned _ }
  }

  manifest = json.decode_strict<Manifest>(read_file(folder, manifest_name)) catch json.Error(e) {
    fail invalid_manifest("{e}")
  }

  snapshot = Snapshot(folder, manifest)
  workshop = read_workshop(folder, manifest, snapshot, limit) catch InvalidWorkshop(refusal) {
    snapshot.check_same(Snapshot(folder, manifest))  // A save may be what caused it.
    fail refusal
  }

  snapshot.check_same(Snapshot(folder, manifest))
  workshop
}

fn read_workshop(folder: Path, manifest: Manifest, snapshot: Snapshot, limit: Limit?) -> Workshop {
  catalog = Catalog(manifest.concepts, Python.kinds()) catch e {
    fail invalid_manifest("concept {e.name}: {e.reason}")
  }

  libraries = Libraries(manifest.libraries) catch e {
    fail invalid_manifest("libraries: {e.reason}")
  }

  var course = Course {
    prior: manifest.prior_concepts(catalog, libraries),
    lessons: [],
    libraries: libraries.listed,
  }

  manifest.check_names(libraries)
  solutions = Set.of(manifest.solutions().filter_map(file => snapshot.file(file).id()))
  var reader = Reader { folder, snapshot, catalog, libraries, solutions }
  for at, entry in manifest.lessons {
    invariant course.lessons.size == at
      and every i in 0..at { course.lessons[i].name == manifest.lessons[i].name }
    invariant course.exercises().map(exercise => exercise.name)
      == exercise_names(manifest.lessons[..at])

    course.lessons.push(reader.read_lesson(entry))
  }

  libraries.check_spelling(reader.files) catch e { fail invalid_manifest("libraries: {e.reason}") }

  prove every i, exercise in course.exercises() {
    exercise.name == exercise_names(manifest.lessons)[i]
  }

  disputed_fragment = libraries.first_disputed_fragment(reader.files)
  Workshop { catalog, course, limit: limit else manifest.max_new_concepts, disputed_fragment }
}

// Refuses a fragment whose names can't be told. `load` leaves this to its caller, since every other
// refusal comes first, even that of a name on the command line.
pub fn Workshop.check_fragments(self) {
  claim succeeds == (@disputed_fragment is none)

  DisputedFragment { path, mention, origin, importer } = @disputed_fragment else return
  fail InvalidWorkshop {
    message: "{path}:{mention.line}: {mention.first} may stand for {origin}, as it does in {importer}, so import it here",
  }
}

fn invalid_manifest(reason: Str) -> InvalidWorkshop {
  InvalidWorkshop { message: "{manifest_name}: {reason}" }
}

spec fn exercise_names(lessons: [LessonEntry]) -> [Name] {
  lessons.flat_map(lesson => lesson.exercises.map(exercise => exercise.name))
}

fn Manifest.prior_concepts(self, catalog: Catalog, libraries: Libraries) -> Set<Text> {
  Set.of(@prior_knowledge.map(concept => {
    if catalog.has(concept) { return Text(concept) }
    libraries.declared(concept)
      else fail invalid_manifest("prior_knowledge: the catalog has no concept called {concept}")
  }))
}

fn Manifest.check_names(self, libraries: Libraries) {
  claim if succeeds {
    @lessons.all_distinct(lesson => lesson.name)
      and exercise_names(@lessons).all_distinct(name => name)
  }

  for concept in @concepts {
    if library_of(concept.name, libraries.listed) is some(library) {
      fail invalid_manifest(
        "concept {concept.name}: it's named like a name from the library {library}"
      )
    }
  }

  if names.first_repeated(@lessons.map(lesson => lesson.name)) is some(name) {
    fail invalid_manifest("two lessons are called {name}")
  }

  exercises = @lessons.flat_map(lesson => lesson.exercises.map(exercise => exercise.name))
  if names.first_repeated(exercises) is some(name) {
    fail invalid_manifest("two exercises are called {name}")
  }
}

fn Manifest.solutions(self) -> List<Name> {
  @lessons.flat_map(lesson => lesson.exercises.map(exercise => exercise.solution))
}

type Reader {
  folder: Path,
  snapshot: Snapshot,
  catalog: Catalog,
  libraries: Libraries,
  solutions: Set<FileId>,
  files: List<SourceFile> = [],  // Those read so far, if any library is listed.
}

fn Reader.read_lesson(edit self, entry: LessonEntry) -> Lesson {
  claim if succeeds {
    result.name == entry.name
      and result.exercises.map(exercise => exercise.name)
        == entry.exercises.map(exercise => exercise.name)
  }

  Lesson {
    name: entry.name,
    shown: entry.examples.flat_map(listed => {
      @snapshot.examples_for(listed, @solutions).flat_map(example => @read_concepts(example))
    }),
    exercises: entry.exercises.map(exercise => Exercise {
      name: exercise.name,
      needs: @read_concepts(@snapshot.file(exercise.solution)),
    }),
  }
}

fn Reader.read_concepts(edit self, seen: SeenFile) -> List<Occurrence> {
  contents = FileContents(@folder, seen)
  var sightings = @catalog.recognize(contents.parse())
  if not @libraries.listed.is_empty() {
    sightings.append(@read_library_names(contents))
    sightings.sort_by(sighting => sighting.line)  // On each line, library names stay last.
  }

  sightings.map(found => Occurrence {
    concept: found.concept,
    file: contents.path,
    line: found.line,
  })
}

// It also keeps the file's names, for the checks that need every file's.
fn Reader.read_library_names(edit self, contents: FileContents) -> List<Sighting> {
  file = SourceFile { path: contents.path, names: Python.file_names(contents.bytes) }
  used = @libraries.recognize(file.names) catch e {
    fail InvalidWorkshop { message: "{file.path}:{e.line}: {e.reason}" }
  }

  @files.push(file)
  used
}
