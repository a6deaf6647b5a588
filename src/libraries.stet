// The libraries that a workshop lists, and which of their names a file uses.
import unicode
import ./catalog { Sighting }
import ./names { Name }
import ./patterns
import ./syntax { Binding, FileNames }

pub type Libraries {
  pub readonly listed: Set<Text>,
  // The module that each library's name and short name stands for, in a file that doesn't bind it.
  usual_meanings: Map<Text, Text>,
}

pub data InvalidEntry { reason: Text }

// Each entry is a module, perhaps with a short name, as in "matplotlib.pyplot as plt".
pub fn Libraries.new(entries: [Name]) -> Libraries {
  var libraries = Libraries { listed: Set(), usual_meanings: Map() }
  for entry in entries {
    (module, short_name) = parse_entry(entry)
      else fail InvalidEntry { reason: "\"{entry}\" isn't a module, or a module as a short name" }

    library = first_part(module)
    libraries.listed.add(library)
    libraries.add_meaning(library, library)
    if short_name is some(name) { libraries.add_meaning(name, module) }
  }

  libraries
}

fn Libraries.add_meaning(edit self, name: Str, module: Str) {
  if @usual_meanings.get(name) is some(other) and other != module {
    fail InvalidEntry { reason: "{name} can't stand for both {other} and {module}" }
  }

  @usual_meanings[name] = module
}

fn parse_entry(entry: Str) -> (Text, Text?)? {
  match entry.words().list() {
    [module] => (try dotted_name(module), none)
    [module, "as", short_name] => (try dotted_name(module), try plain_name(short_name))
    else => none
  }
}

fn dotted_name(text: Str) -> Text? {
  var parts = List<Text>()
  for part in text.split('.') { parts.push(try plain_name(part)) }
  parts.join(".")
}

const name_starts = unicode.property_ranges("XID_Start") else panic("Unicode has it")
const name_continuations = unicode.property_ranges("XID_Continue") else panic("Unicode has it")

// Respells a name as Python does, or gives none if no code could have it.
fn plain_name(text: Str) -> Text? {
  first = try text.char_list().first()
  if first != '_' and not is_among(first, name_starts) { return none }
  if not text.chars.all(char => is_among(char, name_continuations)) { return none }
  if patterns.is_identifier(text) { unicode.nfkc(text) } else { none }
}

fn is_among(char: Char, ranges: [Int]) -> Bool {
  ranges.chunks(2).any(range => range[0] <= Int(char) <= range[1])
}

fn first_part(name: Str) -> Str { name.cut('.').0 }

// Gives the listed library that a concept is under. A library isn't under itself.
pub fn library_of(concept: Str, listed: Set<Text>) -> Text? {
  (library, some(_)) = concept.cut('.') else return none
  if listed.has(library) { Text(library) } else { none }
}

// Gives the concept for a library name that's spelled in full, and none for any other text.
pub fn Libraries.declared(self, text: Str) -> Text? {
  name = try dotted_name(text)
  if library_of(name, @listed) is none { none } else { name }
}

// Lists each library name that a file uses, once, by its first line and then by character code.
pub fn Libraries.recognize(self, file: FileNames) -> List<Sighting> {
  origins = Map.of(file.bindings, binding => (binding.name, binding.origin))
  var first_lines = Map<Text, Size>()
  for mention in file.mentions {
    meaning = @meaning(mention.first, origins) else continue
    concept = meaning + mention.rest
    if library_of(concept, @listed) is none { continue }
    if mention.line <= (first_lines.get(concept) else mention.line) {
      first_lines[concept] = mention.line
    }
  }

  sightings = first_lines.map((concept, line) => Sighting { concept, line })
  sightings.sorted_by(sighting => (sighting.line, sighting.concept[..]))
}

fn Libraries.meaning(self, name: Str, origins: Map<Text, Text?>) -> Text? {
  if origins.get(name) is some(origin) { origin } else { @usual_meanings.get(name) }
}
