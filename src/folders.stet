// Which examples an entry of `examples` stands for.
part of workshop

// Lists a folder's files that are named like examples, by character code. It's for the snapshot, so
// the solutions among them are left out later, by `examples_for`.
fn possible_examples(folder: Path, listed: Str) -> List<SeenFile> {
  prefix = without_final_slashes(listed)
  access(folder, listed, path => io.list_names(path))
    .filter(name => has_example_name(name))
    .sorted()
    .map(name => SeenFile(folder, "{prefix}/{name}"))
    .filter(seen => not seen.is_folder())
}

fn has_example_name(name: Str) -> Bool {
  name.lower_ascii().ends_with(".py") and not name.starts_with(".")
}

fn without_final_slashes(path: Str) -> Str {
  var rest = path
  while rest.strip_suffix("/") is some(shorter) { rest = shorter }
  rest
}

// Within one snapshot, a file is known by this, whatever path or link leads to it.
type FileId { device: Int, inode: Int }

fn SeenFile.id(self) -> FileId? {
  @stat.map(stat => FileId { device: stat.device, inode: stat.inode })
}

// A folder leaves out the solutions that are kept in it, or each would teach all that its own
// exercise needs.
fn Snapshot.examples_for(self, listed: Name, solutions: Set<FileId>) -> List<SeenFile> {
  files = match @listed[listed] {
    :file(seen) => return [seen]
    :folder(files) => files
    :unreadable_folder(refusal) => fail refusal
  }

  examples = files.filter(seen => not (seen.id() is some(id) and solutions.has(id)))
  if examples.is_empty() {
    fail InvalidWorkshop {
      message: "{listed}: the folder has no examples, which are .py files other than solutions",
    }
  }

  // A name is refused before any of the folder's examples is read.
  for example in examples { _ = example.name() }
  examples
}

// Only a folder's example can be refused here, since any other path comes from workshop.json.
fn SeenFile.name(self) -> Name {
  Name.of(@path) else fail InvalidWorkshop {
    message: "{@path}: an example's name has to be UTF-8, with no control characters",
  }
}
