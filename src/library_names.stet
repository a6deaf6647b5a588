// Finds the library names that one file uses.
part of libraries

pub data UnclearImport { line: Size, reason: Text }

spec fn Libraries.spells(self, mention: Mention, concept: Text, bindings: [Binding]) -> Bool {
  library_of(concept, @listed) is not none and any module: Text {
    @stands_for(mention.first, module, bindings)
      and concept.bytes == module.bytes + mention.rest.bytes
  }
}

// Nothing is imported from a library as *, or under a name that has another meaning too.
spec fn Libraries.are_clear(self, bindings: [Binding]) -> Bool {
  every binding in bindings {
    @imported_by(binding) is none
      or (binding.name != "*" and every other in bindings {
        if other.name == binding.name { other.origin == binding.origin }
      })
  }
}

// Lists each library name that a file uses, once, by its first line and then by character code.
pub fn Libraries.recognize(self, file: FileNames) -> List<Sighting> {
  claim succeeds == @are_clear(file.bindings)
  claim if succeeds {
    every sighting in result {
      any mention in file.mentions {
        mention.line == sighting.line and @spells(mention, sighting.concept, file.bindings)
      }
    }
  }

  claim if succeeds {
    every mention in file.mentions {
      every concept: Text {
        if @spells(mention, concept, file.bindings) {
          any sighting in result {
            sighting.concept == concept and sighting.line <= mention.line
          }
        }
      }
    }
  }

  // Nothing comes of an import alone, or of a name that's the file's own anywhere in it.
  claim if succeeds {
    every sighting in result {
      any mention in file.mentions {
        mention.line == sighting.line and every binding in file.bindings {
          if binding.name == mention.first { binding.origin is not none }
        }
      }
    }
  }

  bound = @first_bindings(file.bindings)
  prove every mention in file.mentions {
    if @concept_for(mention, bound) is some(concept) { @spells(mention, concept, file.bindings) }
  } by {
    if @meaning(mention.first, bound) is some(module) {
      prove @stands_for(mention.first, module, file.bindings)
    }
  }

  earliest(file.mentions.filter_map(mention => {
    @concept_for(mention, bound).map(concept => Sighting { concept, line: mention.line })
  }))
}

fn Libraries.concept_for(self, mention: Mention, bound: Map<Text, Binding>) -> Text? {
  claim every concept: Text {
    (result == concept)
      == (library_of(concept, @listed) is not none
        and @meaning(mention.first, bound) is some(module)
        and concept.bytes == module.bytes + mention.rest.bytes)
  }

  concept = (try @meaning(mention.first, bound)) + mention.rest
  if library_of(concept, @listed) is none { none } else { concept }
}

// Keeps each concept's first sighting, and sorts them by line and then by character code.
fn earliest(sightings: [Sighting]) -> List<Sighting> {
  claim every kept in result { sightings.has(kept) }
  claim every sighting in sightings {
    any kept in result {
      kept.concept == sighting.concept and kept.line <= sighting.line
    }
  }

  var firsts = Map<Text, Sighting>()
  for done, sighting in sightings {
    invariant every concept, first in firsts { first.concept == concept and sightings.has(first) }
    invariant every at in 0..done {
      firsts.get(sightings[at].concept) is some(first) and first.line <= sightings[at].line
    }

    if not (firsts.get(sighting.concept) is some(first) and first.line <= sighting.line) {
      firsts[sighting.concept] = sighting
    }
  }

  firsts.values().sorted_by(first => (first.line, first.concept[..]))
}

fn Libraries.meaning(self, name: Str, bound: Map<Text, Binding>) -> Text? {
  if bound.get(name) is some(binding) { @imported_by(binding) } else { @usual_meanings.get(name) }
}

// Gives the first binding of each name. A later one may only differ if neither is from a library.
fn Libraries.first_bindings(self, bindings: [Binding]) -> Map<Text, Binding> {
  claim succeeds == @are_clear(bindings)
  claim if succeeds {
    every name: Text {
      every module: Text {
        (@meaning(name, result) == module) == @stands_for(name, module, bindings)
      }
    }
  }

  var bound = Map<Text, Binding>()
  for done, binding in bindings {
    invariant every name, first in bound { first.name == name and bindings.has(first) }
    invariant every at in 0..done {
      bound.get(bindings[at].name) is some(first)
        and (first.origin == bindings[at].origin
          or (@imported_by(first) is none and @imported_by(bindings[at]) is none))
        and (bindings[at].name != "*" or @imported_by(bindings[at]) is none)
    }

    if binding.name == "*" and @imported_by(binding) is some(module) {
      fail UnclearImport {
        line: binding.line,
        reason: "importing * from {module} hides which names are used, so import them by name",
      }
    }

    first = bound.get_or_insert(binding.name, binding)
    if first.origin != binding.origin
        and (@imported_by(first) else @imported_by(binding)) is some(origin) {
      fail UnclearImport {
        line: binding.line,
        reason: "{binding.name} has another meaning on line {first.line}, so it's unclear where it stands for {origin}",
      }
    }
  }

  bound
}
