// The libraries that a workshop lists, and which of their names a file uses.
import unicode
import ./catalog { Sighting }
import ./names { Name }
import ./patterns
import ./syntax { Binding, FileNames }

pub type Libraries {
  pub readonly listed: Set<Text>,
  // The module that each library's name and short name stands for, in a file that doesn't bind it.
  usual_meanings: Map<Text, Text>,
}

pub data InvalidEntry { reason: Text }
pub data UnclearImport { line: Size, reason: Text }

// Each entry is a module, perhaps with a short name, as in "matplotlib.pyplot as plt".
pub fn Libraries.new(entries: [Name]) -> Libraries {
  var libraries = Libraries { listed: Set(), usual_meanings: Map() }
  for entry in entries {
    (module, short_name) = parse_entry(entry)
      else fail InvalidEntry { reason: "\"{entry}\" isn't a module, or a module as a short name" }

    library = first_part(module)
    libraries.listed.add(library)
    libraries.add_meaning(library, library)
    if short_name is some(name) { libraries.add_meaning(name, module) }
  }

  libraries
}

fn Libraries.add_meaning(edit self, name: Str, module: Str) {
  if @usual_meanings.get(name) is some(other) and other != module {
    fail InvalidEntry { reason: "{name} can't stand for both {other} and {module}" }
  }

  @usual_meanings[name] = module
}

fn parse_entry(entry: Str) -> (Text, Text?)? {
  match entry.words().list() {
    [module] => (try dotted_name(module), none)
    [module, "as", short_name] => (try dotted_name(module), try plain_name(short_name))
    else => none
  }
}

fn dotted_name(text: Str) -> Text? {
  var parts = List<Text>()
  for part in text.split('.') { parts.push(try plain_name(part)) }
  parts.join(".")
}

const name_starts = unicode.property_ranges("XID_Start") else panic("Unicode has it")
const name_continuations = unicode.property_ranges("XID_Continue") else panic("Unicode has it")

// Respells a name as Python does, or gives none if no code could have it.
fn plain_name(text: Str) -> Text? {
  first = try text.char_list().first()
  if first != '_' and not is_among(first, name_starts) { return none }
  if not text.chars.all(char => is_among(char, name_continuations)) { return none }
  if patterns.is_identifier(text) { unicode.nfkc(text) } else { none }
}

fn is_among(char: Char, ranges: [Int]) -> Bool {
  ranges.chunks(2).any(range => range[0] <= Int(char) <= range[1])
}

fn first_part(name: Str) -> Str { name.cut('.').0 }

// Gives the listed library that a concept is under. A library isn't under itself.
pub fn library_of(concept: Str, listed: Set<Text>) -> Text? {
  (library, some(_)) = concept.cut('.') else return none
  if listed.has(library) { Text(library) } else { none }
}

// Gives the concept for a library name that's spelled in full, and none for any other text.
pub fn Libraries.declared(self, text: Str) -> Text? {
  name = try dotted_name(text)
  if library_of(name, @listed) is none { none } else { name }
}

// Lists each library name that a file uses, once, by its first line and then by character code.
pub fn Libraries.recognize(self, file: FileNames) -> List<Sighting> {
  bound = @first_bindings(file.bindings)
  var first_lines = Map<Text, Size>()
  for mention in file.mentions {
    meaning = @meaning(mention.first, bound) else continue
    concept = meaning + mention.rest
    if library_of(concept, @listed) is none { continue }
    if mention.line <= (first_lines.get(concept) else mention.line) {
      first_lines[concept] = mention.line
    }
  }

  sightings = first_lines.map((concept, line) => Sighting { concept, line })
  sightings.sorted_by(sighting => (sighting.line, sighting.concept[..]))
}

fn Libraries.meaning(self, name: Str, bound: Map<Text, Binding>) -> Text? {
  if bound.get(name) is some(binding) { binding.origin } else { @usual_meanings.get(name) }
}

// Gives the first binding of each name. A later one may only differ if neither is from a library.
fn Libraries.first_bindings(self, bindings: [Binding]) -> Map<Text, Binding> {
  var bound = Map<Text, Binding>()
  for binding in bindings {
    if binding.name == "*" and @imported_by(binding) is some(module) {
      fail UnclearImport {
        line: binding.line,
        reason: "importing * from {module} hides which names are used, so import them by name",
      }
    }

    first = bound.get_or_insert(binding.name, binding)
    if first.origin != binding.origin
        and (@imported_by(first) else @imported_by(binding)) is some(origin) {
      fail UnclearImport {
        line: binding.line,
        reason: "{binding.name} has another meaning on line {first.line}, so it's unclear where it stands for {origin}",
      }
    }
  }

  bound
}

// Gives what a binding imports, if that's a listed library or something from one.
fn Libraries.imported_by(self, binding: Binding) -> Text? {
  origin = try binding.origin
  if @listed.has(first_part(origin)) { origin } else { none }
}

// Lists the libraries that a file imports, whole or in part.
pub fn imported_in(file: FileNames) -> List<Text> {
  file.bindings.filter_map(binding => binding.origin.map(origin => Text(first_part(origin))))
}
