// A fragment is a file that uses a name without giving it a meaning. This finds one that can't tell
// what's meant, because another file imports that name as something that the list doesn't say.
part of libraries

// A fragment's mention whose first name may stand for `origin`, as it does in the file `importer`.
pub data DisputedFragment { path: Name, mention: Mention, origin: Text, importer: Name }

spec fn leaves_unbound(file: SourceFile, name: Text) -> Bool {
  every binding in file.names.bindings { binding.name != name }
}

// The file imports something from a library under this name, and the list doesn't say the same.
spec fn Libraries.disputes(self, file: SourceFile, name: Text) -> Bool {
  any binding in file.names.bindings {
    binding.name == name
      and @imported_by(binding) is some(origin)
      and @usual_meanings.get(name) != origin
  }
}

// Finds the first use of a name that its file gives no meaning, and that another file imports from
// a library with a meaning that the list doesn't give it.
pub fn Libraries.first_disputed_fragment(self, files: [SourceFile]) -> DisputedFragment? {
  claim (result is none) == every file in files {
    every mention in file.names.mentions {
      not (leaves_unbound(file, mention.first)
        and any other in files { @disputes(other, mention.first) })
    }
  }

  // If there's none, a file that gives a name no meaning takes it for what any other imports it as.
  claim if result is none {
    every file in files {
      every mention in file.names.mentions {
        every other in files {
          every binding in other.names.bindings {
            if binding.name == mention.first
                and leaves_unbound(file, mention.first)
                and @imported_by(binding) is some(origin) {
              @stands_for(mention.first, origin, file.names.bindings)
            }
          }
        }
      }
    }
  }

  disputed = @disputed_names(files)
  for file in files {
    bound = bound_names(file.names)
    for mention in file.names.mentions {
      if disputed.get(mention.first) is some((origin, importer)) and not bound.has(mention.first) {
        return DisputedFragment { path: file.path, mention, origin, importer }
      }
    }
  }

  none
}

// Gives each name that a file disputes, with what the first such file imports, and that file's
// path.
fn Libraries.disputed_names(self, files: [SourceFile]) -> Map<Text, (Text, Name)> {
  claim every name: Text {
    result.has(name) == any file in files { @disputes(file, name) }
  }

  var disputed = Map<Text, (Text, Name)>()
  for done, file in files {
    invariant every name: Text {
      disputed.has(name) == any at in 0..done { @disputes(files[at], name) }
    }

    for binding in file.names.bindings {
      if @imported_by(binding) is some(origin) and @usual_meanings.get(binding.name) != origin {
        _ = disputed.get_or_insert(binding.name, (origin, file.path))
      }
    }
  }

  disputed
}
