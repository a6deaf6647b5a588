// Refuses a library or a short name that no file has. It may be misspelled, and then none of the
// names that it was meant for would be checked.
part of libraries

// Lists the libraries that a file imports, whole or in part.
fn imported_in(file: FileNames) -> List<Text> {
  file.bindings.filter_map(binding => binding.origin.map(origin => Text(first_part(origin))))
}

// The file imports the module that's listed for a name under that name, or uses the name for it.
spec fn Libraries.imports_or_uses(self, file: FileNames, name: Text) -> Bool {
  @usual_meanings.get(name) is some(module)
    and ((any binding in file.bindings { binding.name == name and binding.origin == module })
      or ((any mention in file.mentions { mention.first == name })
        and @stands_for(name, module, file.bindings)))
}

// Lists the short names that a file imports their modules under, or uses for them.
fn Libraries.short_names_in(self, file: FileNames) -> List<Text> {
  claim every name: Text {
    result.has(name) == (@short_names.has(name) and @imports_or_uses(file, name))
  }

  bound = bound_names(file)
  imported = file.bindings
    .filter(binding => binding.origin == @usual_meanings.get(binding.name))
    .map(binding => binding.name)
  used = file.mentions.filter(mention => not bound.has(mention.first)).map(mention => mention.first)
  (imported + used).filter(name => @short_names.has(name))
}

// Some file imports each one, whole or in part.
spec fn Libraries.are_all_imported(self, files: [SourceFile]) -> Bool {
  every library in @listed {
    any file in files {
      any binding in file.names.bindings {
        binding.origin is some(origin) and origin.cut('.').0 == library
      }
    }
  }
}

spec fn Libraries.are_short_names_found(self, files: [SourceFile]) -> Bool {
  every name in @short_names {
    any file in files { @imports_or_uses(file.names, name) }
  }
}

// Fails for the first library that no file imports, or else the first short name that none has.
pub fn Libraries.check_spelling(self, files: [SourceFile]) {
  claim succeeds == (@are_all_imported(files) and @are_short_names_found(files))

  imported = Set.of(files.flat_map(file => imported_in(file.names)))
  for library in @listed {
    if not imported.has(library) {
      fail InvalidEntry { reason: "no file imports {library}, so it may be misspelled" }
    }
  }

  short_names_found = Set.of(files.flat_map(file => @short_names_in(file.names)))
  for name, module in @usual_meanings {
    if @short_names.has(name) and not short_names_found.has(name) {
      fail InvalidEntry {
        reason: "no file imports {module} as {name} or uses {name} for it, so it may be misspelled",
      }
    }
  }
}
