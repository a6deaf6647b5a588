// The libraries that a workshop lists, and what a name stands for in a file. The parts use those to
// find one file's library names, and to check the list and the fragments against all the files.
part library_names, spelling, fragments

import ./catalog { Sighting }
import ./identifiers { dotted_name, plain_name }
import ./names { Name }
import ./syntax { Binding, FileNames, Mention }

pub type Libraries {
  pub readonly listed: Set<Text>,
  short_names: Set<Text>,
  // The module that each library's name and short name stands for, in a file that doesn't bind it.
  usual_meanings: Map<Text, Text>,
}
  claim every name in @short_names { @usual_meanings.has(name) }

pub data InvalidEntry { reason: Text }

// An example or a solution.
pub data SourceFile { path: Name, names: FileNames }

// Each entry is a module, perhaps with a short name, as in "matplotlib.pyplot as plt".
pub fn Libraries.new(entries: [Name]) -> Libraries {
  var libraries = Libraries { listed: Set(), short_names: Set(), usual_meanings: Map() }
  for entry in entries {
    (module, short_name) = parse_entry(entry)
      else fail InvalidEntry { reason: "\"{entry}\" isn't a module, or a module as a short name" }

    library = first_part(module)
    libraries.listed.add(library)
    libraries.add_meaning(library, library)
    if short_name is some(name) {
      libraries.add_meaning(name, module)
      libraries.short_names.add(name)
    }
  }

  libraries
}

fn Libraries.add_meaning(edit self, name: Str, module: Str) {
  if @usual_meanings.get(name) is some(other) and other != module {
    fail InvalidEntry { reason: "{name} can't stand for both {other} and {module}" }
  }

  @usual_meanings[name] = module
}

fn parse_entry(entry: Str) -> (Text, Text?)? {
  match entry.words().list() {
    [module] => (try dotted_name(module), none)
    [module, "as", short_name] => (try dotted_name(module), try plain_name(short_name))
    else => none
  }
}

fn first_part(name: Str) -> Str { name.cut('.').0 }

// Gives the listed library that a concept is under. A library isn't under itself.
pub fn library_of(concept: Str, listed: Set<Text>) -> Text? {
  claim every library: Text {
    (result == library)
      == (listed.has(library)
        and not library.has('.')
        and concept.starts_with(library)
        and concept.get(library.size) == '.')
  }

  (library, some(_)) = concept.cut('.') else return none
  if listed.has(library) { Text(library) } else { none }
}

// Gives the concept for a library name that's spelled in full, and none for any other text.
pub fn Libraries.declared(self, text: Str) -> Text? {
  name = try dotted_name(text)
  if library_of(name, @listed) is none { none } else { name }
}

// **What a name stands for** throughout a file: what it's imported as from a library, if the file
// binds it at all, and otherwise what the workshop's list says.
spec fn Libraries.stands_for(self, name: Text, module: Text, bindings: [Binding]) -> Bool {
  if any binding in bindings { binding.name == name } {
    every binding in bindings {
      if binding.name == name { @imported_by(binding) == module }
    }
  } else {
    @usual_meanings.get(name) == module
  }
}

// Gives what a binding imports, if that's a listed library or something from one.
fn Libraries.imported_by(self, binding: Binding) -> Text? {
  claim every name: Text {
    (result == name)
      == (binding.origin == name
        and ((@listed.has(name) and not name.has('.')) or library_of(name, @listed) is not none))
  }

  origin = try binding.origin
  if @listed.has(first_part(origin)) { origin } else { none }
}

fn bound_names(file: FileNames) -> Set<Text> { Set.of(file.bindings.map(binding => binding.name)) }
