// What a workshop's examples and solutions look like at one time.
//
// While an editor saves a file, it may be missing or cut short, and afterward it may have another
// inode, even one that another file just had. So a workshop is read as one snapshot shows it, and
// refused if a later one differs.
part of workshop

// It has each path that workshop.json lists.
type Snapshot { listed: Map<Text, Listed> }

type Listed =
  | file(SeenFile)
  | folder(List<SeenFile>)  // Those that are named like examples, sorted by character code.
  | unreadable_folder(InvalidWorkshop)

// It has no stat if it couldn't be looked up.
type SeenFile { path: Text, stat: io.Stat? }

// Nothing is refused here, but later, when its turn comes to be read.
fn Snapshot.new(folder: Path, manifest: Manifest) -> Snapshot {
  paths = manifest.lessons.flat_map(lesson => lesson.examples) + manifest.solutions()
  Snapshot { listed: Map.of(Set.of(paths).keys(), path => (Text(path), look_at(folder, path))) }
}

fn look_at(folder: Path, listed: Str) -> Listed {
  stat = look_up(folder, listed)
  if stat?.kind != :folder { return :file(SeenFile { path: listed, stat }) }

  file_names = access(folder, listed, path => io.list_names(path)) catch InvalidWorkshop(e) {
    return :unreadable_folder(e)
  }

  prefix = without_final_slashes(listed)
  :folder(file_names.filter(name => has_example_name(name)).sorted().filter_map(name => {
    path = "{prefix}/{name}"
    inner = look_up(folder, path)
    if inner?.kind == :folder { none } else { SeenFile { path, stat: inner } }
  }))
}

fn look_up(folder: Path, file: Str) -> io.Stat? {
  access(folder, file, path => io.stat(path)) catch InvalidWorkshop(_) { none }
}

fn has_example_name(name: Str) -> Bool {
  name.lower_ascii().ends_with(".py") and not name.starts_with(".")
}

fn without_final_slashes(path: Str) -> Str {
  var rest = path
  while rest.strip_suffix("/") is some(shorter) { rest = shorter }
  rest
}

fn Snapshot.stat(self, path: Str) -> io.Stat? {
  if @listed[path] is :file(seen) { seen.stat } else { none }
}

fn Snapshot.check_same(self, later: Snapshot) {
  for path, before in @listed {
    after = later.listed[path]
    if before != after {
      fail change_refusal(before.first_not_in(after) else after.first_not_in(before) else path)
    }
  }
}

// If both are folders, this gives a file of the first that the other lacks, or has changed.
fn Listed.first_not_in(self, other: Listed) -> Text? {
  (:folder(files), :folder(others)) = (self, other) else return none
  unchanged = Set.of(others)
  files.first_where(file => not unchanged.has(file))?.path
}

fn change_refusal(file: Str) -> InvalidWorkshop {
  InvalidWorkshop {
    message: "{file} changed while the workshop was being read, so run the command again",
  }
}
