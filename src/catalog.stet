// The concepts that can be recognized: those in catalog.json, and any that a workshop adds.
import json { Json }
import ./names { Name }
import ./patterns { Pattern }
import ./syntax { Kind, Tree }

// Code shows a concept if any of its patterns matches.
pub data Definition is Json { name: Name, about: Text = "", patterns: Patterns }
pub type Patterns = List<Text> where not it.is_empty(), "needs at least one pattern"

pub type Catalog { entries: List<Entry> }
type Entry { definition: Definition, patterns: List<Pattern> }

pub data Sighting { concept: Name, line: Size }

pub data InvalidConcept { name: Name, reason: Text }

const built_in_json: [u8] = embed "catalog.json"

pub fn Catalog.new(added: [Definition], kinds: [Kind]) -> Catalog {
  var definitions = json.decode_strict<List<Definition>>(built_in_json) catch _ {
    panic("catalog.json is a list of definitions")
  }

  definitions.extend(added)
  if names.first_repeated(definitions.map(definition => definition.name)) is some(name) {
    fail InvalidConcept { name, reason: "the catalog already has that name" }
  }

  Catalog { entries: definitions.map(definition => compile(definition, kinds)) }
}

pub fn Catalog.built_in(kinds: [Kind]) -> Catalog {
  Catalog([], kinds) catch _ { panic("the concepts in catalog.json are valid") }
}

fn compile(definition: Definition, kinds: [Kind]) -> Entry {
  parsed = definition.patterns.map(text => patterns.parse(text, kinds) catch e {
    fail InvalidConcept {
      name: definition.name,
      reason: "{e.message}, at column {e.column} of {text}",
    }
  })

  Entry { definition, patterns: parsed }
}

pub fn Catalog.definitions(self) -> List<Definition> { @entries.map(entry => entry.definition) }

pub fn Catalog.has(self, name: Str) -> Bool { @entries.any(entry => entry.definition.name == name) }

// Lists each concept that the tree has, once, in order of the lines where they first appear.
pub fn Catalog.recognize(self, tree: Tree) -> List<Sighting> {
  var sightings = List<Sighting>()
  for entry in @entries {
    line = entry.patterns.filter_map(pattern => pattern.first_line(tree)).min() else continue
    sightings.push(Sighting { concept: entry.definition.name, line })
  }

  sightings.sort_by(sighting => sighting.line)
  sightings
}
