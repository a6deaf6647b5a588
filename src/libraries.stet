// The libraries that a workshop lists, and which of their names a file uses.
import ./catalog { Sighting }
import ./identifiers { dotted_name, plain_name }
import ./names { Name }
import ./syntax { Binding, FileNames, Mention }

pub type Libraries {
  pub readonly listed: Set<Text>,
  short_names: Set<Text>,
  // The module that each library's name and short name stands for, in a file that doesn't bind it.
  usual_meanings: Map<Text, Text>,
}
  claim every name in @short_names { @usual_meanings.has(name) }

pub data InvalidEntry { reason: Text }
pub data UnclearImport { line: Size, reason: Text }

// An example or a solution.
pub data SourceFile { path: Name, names: FileNames }

// A fragment's mention whose first name may stand for `origin`, as it does in the file `importer`.
pub data DisputedFragment { path: Name, mention: Mention, origin: Text, importer: Name }

// Each entry is a module, perhaps with a short name, as in "matplotlib.pyplot as plt".
pub fn Libraries.new(entries: [Name]) -> Libraries {
  var libraries = Libraries { listed: Set(), short_names: Set(), usual_meanings: Map() }
  for entry in entries {
    (module, short_name) = parse_entry(entry)
      else fail InvalidEntry { reason: "\"{entry}\" isn't a module, or a module as a short name" }

    library = first_part(module)
    libraries.listed.add(library)
    libraries.add_meaning(library, library)
    if short_name is some(name) {
      libraries.add_meaning(name, module)
      libraries.short_names.add(name)
    }
  }

  libraries
}

fn Libraries.add_meaning(edit self, name: Str, module: Str) {
  if @usual_meanings.get(name) is some(other) and other != module {
    fail InvalidEntry { reason: "{name} can't stand for both {other} and {module}" }
  }

  @usual_meanings[name] = module
}

fn parse_entry(entry: Str) -> (Text, Text?)? {
  match entry.words().list() {
    [module] => (try dotted_name(module), none)
    [module, "as", short_name] => (try dotted_name(module), try plain_name(short_name))
    else => none
  }
}

fn first_part(name: Str) -> Str { name.cut('.').0 }

// Gives the listed library that a concept is under. A library isn't under itself.
pub fn library_of(concept: Str, listed: Set<Text>) -> Text? {
  claim every library: Text {
    (result == library)
      == (listed.has(library)
        and not library.has('.')
        and concept.starts_with(library)
        and concept.get(library.size) == '.')
  }

  (library, some(_)) = concept.cut('.') else return none
  if listed.has(library) { Text(library) } else { none }
}

// Gives the concept for a library name that's spelled in full, and none for any other text.
pub fn Libraries.declared(self, text: Str) -> Text? {
  name = try dotted_name(text)
  if library_of(name, @listed) is none { none } else { name }
}

// **What a name stands for** throughout a file: what it's imported as from a library, if the file
// binds it at all, and otherwise what the workshop's list says.
spec fn Libraries.stands_for(self, name: Text, module: Text, bindings: [Binding]) -> Bool {
  if any binding in bindings { binding.name == name } {
    every binding in bindings {
      if binding.name == name { @imported_by(binding) == module }
    }
  } else {
    @usual_meanings.get(name) == module
  }
}

spec fn Libraries.spells(self, mention: Mention, concept: Text, bindings: [Binding]) -> Bool {
  library_of(concept, @listed) is not none and any module: Text {
    @stands_for(mention.first, module, bindings)
      and concept.bytes == module.bytes + mention.rest.bytes
  }
}

// Nothing is imported from a library as *, or under a name that has another meaning too.
spec fn Libraries.are_clear(self, bindings: [Binding]) -> Bool {
  every binding in bindings {
    @imported_by(binding) is none
      or (binding.name != "*" and every other in bindings {
        if other.name == binding.name { other.origin == binding.origin }
      })
  }
}

// Lists each library name that a file uses, once, by its first line and then by character code.
pub fn Libraries.recognize(self, file: FileNames) -> List<Sighting> {
  claim succeeds == @are_clear(file.bindings)
  claim if succeeds {
    every sighting in result {
      any mention in file.mentions {
        mention.line == sighting.line and @spells(mention, sighting.concept, file.bindings)
      }
    }
  }

  claim if succeeds {
    every mention in file.mentions {
      every concept: Text {
        if @spells(mention, concept, file.bindings) {
          any sighting in result {
            sighting.concept == concept and sighting.line <= mention.line
          }
        }
      }
    }
  }

  // Nothing comes of an import alone, or of a name that's the file's own anywhere in it.
  claim if succeeds {
    every sighting in result {
      any mention in file.mentions {
        mention.line == sighting.line and every binding in file.bindings {
          if binding.name == mention.first { binding.origin is not none }
        }
      }
    }
  }

  bound = @first_bindings(file.bindings)
  prove every mention in file.mentions {
    if @concept_for(mention, bound) is some(concept) { @spells(mention, concept, file.bindings) }
  } by {
    if @meaning(mention.first, bound) is some(module) {
      prove @stands_for(mention.first, module, file.bindings)
    }
  }

  earliest(file.mentions.filter_map(mention => {
    @concept_for(mention, bound).map(concept => Sighting { concept, line: mention.line })
  }))
}

fn Libraries.concept_for(self, mention: Mention, bound: Map<Text, Binding>) -> Text? {
  claim every concept: Text {
    (result == concept)
      == (library_of(concept, @listed) is not none
        and @meaning(mention.first, bound) is some(module)
        and concept.bytes == module.bytes + mention.rest.bytes)
  }

  concept = (try @meaning(mention.first, bound)) + mention.rest
  if library_of(concept, @listed) is none { none } else { concept }
}

// Keeps each concept's first sighting, and sorts them by line and then by character code.
fn earliest(sightings: [Sighting]) -> List<Sighting> {
  claim every kept in result { sightings.has(kept) }
  claim every sighting in sightings {
    any kept in result {
      kept.concept == sighting.concept and kept.line <= sighting.line
    }
  }

  var firsts = Map<Text, Sighting>()
  for done, sighting in sightings {
    invariant every concept, first in firsts { first.concept == concept and sightings.has(first) }
    invariant every at in 0..done {
      firsts.get(sightings[at].concept) is some(first) and first.line <= sightings[at].line
    }

    if not (firsts.get(sighting.concept) is some(first) and first.line <= sighting.line) {
      firsts[sighting.concept] = sighting
    }
  }

  firsts.values().sorted_by(first => (first.line, first.concept[..]))
}

fn Libraries.meaning(self, name: Str, bound: Map<Text, Binding>) -> Text? {
  if bound.get(name) is some(binding) { @imported_by(binding) } else { @usual_meanings.get(name) }
}

// Gives the first binding of each name. A later one may only differ if neither is from a library.
fn Libraries.first_bindings(self, bindings: [Binding]) -> Map<Text, Binding> {
  claim succeeds == @are_clear(bindings)
  claim if succeeds {
    every name: Text {
      every module: Text {
        (@meaning(name, result) == module) == @stands_for(name, module, bindings)
      }
    }
  }

  var bound = Map<Text, Binding>()
  for done, binding in bindings {
    invariant every name, first in bound { first.name == name and bindings.has(first) }
    invariant every at in 0..done {
      bound.get(bindings[at].name) is some(first)
        and (first.origin == bindings[at].origin
          or (@imported_by(first) is none and @imported_by(bindings[at]) is none))
        and (bindings[at].name != "*" or @imported_by(bindings[at]) is none)
    }

    if binding.name == "*" and @imported_by(binding) is some(module) {
      fail UnclearImport {
        line: binding.line,
        reason: "importing * from {module} hides which names are used, so import them by name",
      }
    }

    first = bound.get_or_insert(binding.name, binding)
    if first.origin != binding.origin
        and (@imported_by(first) else @imported_by(binding)) is some(origin) {
      fail UnclearImport {
        line: binding.line,
        reason: "{binding.name} has another meaning on line {first.line}, so it's unclear where it stands for {origin}",
      }
    }
  }

  bound
}

// Gives what a binding imports, if that's a listed library or something from one.
fn Libraries.imported_by(self, binding: Binding) -> Text? {
  claim every name: Text {
    (result == name)
      == (binding.origin == name
        and ((@listed.has(name) and not name.has('.')) or library_of(name, @listed) is not none))
  }

  origin = try binding.origin
  if @listed.has(first_part(origin)) { origin } else { none }
}

// Lists the libraries that a file imports, whole or in part.
pub fn imported_in(file: FileNames) -> List<Text> {
  file.bindings.filter_map(binding => binding.origin.map(origin => Text(first_part(origin))))
}

// The file imports the module that's listed for a name under that name, or uses the name for it.
spec fn Libraries.imports_or_uses(self, file: FileNames, name: Text) -> Bool {
  @usual_meanings.get(name) is some(module)
    and ((any binding in file.bindings { binding.name == name and binding.origin == module })
      or ((any mention in file.mentions { mention.first == name })
        and @stands_for(name, module, file.bindings)))
}

// Lists the short names that a file imports their modules under, or uses for them.
pub fn Libraries.short_names_in(self, file: FileNames) -> List<Text> {
  claim every name: Text {
    result.has(name) == (@short_names.has(name) and @imports_or_uses(file, name))
  }

  bound = bound_names(file)
  imported = file.bindings
    .filter(binding => binding.origin == @usual_meanings.get(binding.name))
    .map(binding => binding.name)
  used = file.mentions.filter(mention => not bound.has(mention.first)).map(mention => mention.first)
  (imported + used).filter(name => @short_names.has(name))
}

// Fails for the first library that no file imports, or else the first short name that none has.
pub fn Libraries.check_spelling(self, imported: Set<Text>, short_names_found: Set<Text>) {
  claim succeeds == (imported.has_all(@listed) and short_names_found.has_all(@short_names))

  for library in @listed {
    if not imported.has(library) {
      fail InvalidEntry { reason: "no file imports {library}, so it may be misspelled" }
    }
  }

  for name, module in @usual_meanings {
    if @short_names.has(name) and not short_names_found.has(name) {
      fail InvalidEntry {
        reason: "no file imports {module} as {name} or uses {name} for it, so it may be misspelled",
      }
    }
  }
}

spec fn leaves_unbound(file: SourceFile, name: Text) -> Bool {
  every binding in file.names.bindings { binding.name != name }
}

// The file imports something from a library under this name, and the list doesn't say the same.
spec fn Libraries.disputes(self, file: SourceFile, name: Text) -> Bool {
  any binding in file.names.bindings {
    binding.name == name
      and @imported_by(binding) is some(origin)
      and @usual_meanings.get(name) != origin
  }
}

// Finds the first use of a name that its file gives no meaning, and that another file imports from
// a library with a meaning that the list doesn't give it.
pub fn Libraries.first_disputed_fragment(self, files: [SourceFile]) -> DisputedFragment? {
  claim (result is none) == every file in files {
    every mention in file.names.mentions {
      not (leaves_unbound(file, mention.first)
        and any other in files { @disputes(other, mention.first) })
    }
  }

  // If there's none, a file that gives a name no meaning takes it for what any other imports it as.
  claim if result is none {
    every file in files {
      every mention in file.names.mentions {
        every other in files {
          every binding in other.names.bindings {
            if binding.name == mention.first
                and leaves_unbound(file, mention.first)
                and @imported_by(binding) is some(origin) {
              @stands_for(mention.first, origin, file.names.bindings)
            }
          }
        }
      }
    }
  }

  disputed = @disputed_names(files)
  for file in files {
    bound = bound_names(file.names)
    for mention in file.names.mentions {
      if disputed.get(mention.first) is some((origin, importer)) and not bound.has(mention.first) {
        return DisputedFragment { path: file.path, mention, origin, importer }
      }
    }
  }

  none
}

// Gives each name that a file disputes, with what the first such file imports, and that file's
// path.
fn Libraries.disputed_names(self, files: [SourceFile]) -> Map<Text, (Text, Name)> {
  claim every name: Text {
    result.has(name) == any file in files { @disputes(file, name) }
  }

  var disputed = Map<Text, (Text, Name)>()
  for done, file in files {
    invariant every name: Text {
      disputed.has(name) == any at in 0..done { @disputes(files[at], name) }
    }

    for binding in file.names.bindings {
      if @imported_by(binding) is some(origin) and @usual_meanings.get(binding.name) != origin {
        _ = disputed.get_or_insert(binding.name, (origin, file.path))
      }
    }
  }

  disputed
}

fn bound_names(file: FileNames) -> Set<Text> { Set.of(file.bindings.map(binding => binding.name)) }
