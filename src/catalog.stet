// The concepts that can be recognized: those in catalog.json, and any that a workshop adds.
import json { Json }
import ./names { Name }
import ./patterns { Pattern }
import ./syntax { Kind, Tree }

// Code shows a concept if any of its patterns matches.
pub data Definition is Json { name: Name, about: Text = "", patterns: Patterns }
pub type Patterns = List<Text> where not it.is_empty(), "needs at least one pattern"

pub type Catalog { entries: List<Entry> }
type Entry { definition: Definition, patterns: List<Pattern> }

pub data Sighting { concept: Name, line: Size }

pub data InvalidConcept { name: Name, reason: Text }

const built_in_json: [u8] = embed "catalog.json"

pub fn Catalog.new(added: [Definition], kinds: [Kind]) -> Catalog {
  var definitions = json.decode_strict<List<Definition>>(built_in_json) catch _ {
    panic("catalog.json is a list of definitions")
  }

  definitions.extend(added)
  if names.first_repeated(definitions.map(definition => definition.name)) is some(name) {
    fail InvalidConcept { name, reason: "the catalog already has that name" }
  }

  Catalog { entries: definitions.map(definition => compile(definition, kinds)) }
}

pub fn Catalog.built_in(kinds: [Kind]) -> Catalog {
  Catalog([], kinds) catch _ { panic("the concepts in catalog.json are valid") }
}

fn compile(definition: Definition, kinds: [Kind]) -> Entry {
  name = definition.name
  parsed = definition.patterns.map(text => {
    pattern = patterns.parse(text, kinds) catch e {
      fail InvalidConcept { name, reason: "{e.message}, at column {e.column} of {text}" }
    }

    pattern.check_possible(kinds) catch e {
      fail InvalidConcept { name, reason: "{e.reason}, in {text}" }
    }

    pattern
  })

  Entry { definition, patterns: parsed }
}

pub fn Catalog.definitions(self) -> List<Definition> { @entries.map(entry => entry.definition) }

pub fn Catalog.has(self, name: Str) -> Bool { @entries.any(entry => entry.definition.name == name) }

// One of the concept's patterns matches a node on this line.
pub spec fn Catalog.finds(self, concept: Text, tree: Tree, line: Int) -> Bool {
  any entry in @entries {
    entry.definition.name == concept and entry.matches_on(tree, line)
  }
}

spec fn Entry.matches_on(self, tree: Tree, line: Int) -> Bool {
  any pattern in @patterns { pattern.matches_on(tree, line) }
}

fn Entry.first_line(self, tree: Tree) -> Size? {
  claim if result is some(line) { @matches_on(tree, line) }
  claim every line: Size {
    if @matches_on(tree, line) { result is some(first) and first <= line }
  }

  @patterns.filter_map(pattern => pattern.first_line(tree)).min()
}

// Lists each concept that the tree has, once, in order of the lines where they first appear.
pub fn Catalog.recognize(self, tree: Tree) -> List<Sighting> {
  claim every sighting in result { @finds(sighting.concept, tree, sighting.line) }
  claim every concept: Text {
    every line: Size {
      if @finds(concept, tree, line) {
        any sighting in result { sighting.concept == concept and sighting.line <= line }
      }
    }
  }

  var sightings = List<Sighting>()
  for done, entry in @entries {
    invariant every at in 0..done {
      every line: Size {
        if @entries[at].matches_on(tree, line) {
          any sighting in sightings {
            sighting.concept == @entries[at].definition.name and sighting.line <= line
          }
        }
      }
    }

    line = entry.first_line(tree) else continue
    sightings.push(Sighting { concept: entry.definition.name, line })
  }

  sightings.sort_by(sighting => sighting.line)
  sightings
}
