// What a workshop's examples and solutions look like at one time.
//
// While an editor saves a file, it may be missing or cut short, and afterward it may have another
// inode, even one that another file just had. So a workshop is read as one snapshot shows it, and
// refused if a later one differs.
part of workshop

// It has each path that workshop.json lists.
type Snapshot { listed: Map<Text, Listed> }

type Listed =
  | file(SeenFile)
  | folder(List<SeenFile>)  // Its possible examples.
  | unreadable_folder(InvalidWorkshop)

// It has no stat if it couldn't be looked up.
type SeenFile { path: Text, stat: io.Stat? }

fn SeenFile.new(folder: Path, file: Str) -> SeenFile {
  stat = access(folder, file, path => io.stat(path)) catch InvalidWorkshop(_) { none }
  SeenFile { path: file, stat }
}

fn SeenFile.is_folder(self) -> Bool { @stat?.kind == :folder }

// Nothing is refused here, but later, when its turn comes to be read.
fn Snapshot.new(folder: Path, manifest: Manifest) -> Snapshot {
  paths = manifest.lessons.flat_map(lesson => lesson.examples) + manifest.solutions()
  Snapshot { listed: Map.of(Set.of(paths).keys(), path => (Text(path), look_at(folder, path))) }
}

fn look_at(folder: Path, listed: Str) -> Listed {
  seen = SeenFile(folder, listed)
  if not seen.is_folder() { return :file(seen) }
  files = possible_examples(folder, listed) catch InvalidWorkshop(e) {
    return :unreadable_folder(e)
  }

  :folder(files)
}

// For a path that has to be one file, as a solution's does.
fn Snapshot.file(self, path: Str) -> SeenFile {
  if @listed[path] is :file(seen) { seen } else { SeenFile { path, stat: none } }
}

// A save in place may leave no trace for the later snapshot, if the file keeps its time. So each
// file is also compared with what was read from it.
fn SeenFile.check_same(self, contents: [u8]) {
  if @stat?.size != contents.size { fail change_refusal(@path) }
}

fn Snapshot.check_same(self, later: Snapshot) {
  for path, before in @listed {
    after = later.listed[path]
    if before != after {
      fail change_refusal(before.first_not_in(after) else after.first_not_in(before) else path)
    }
  }
}

// If both are folders, this gives a file of the first that the other lacks, or has changed.
fn Listed.first_not_in(self, other: Listed) -> Text? {
  (:folder(files), :folder(others)) = (self, other) else return none
  unchanged = Set.of(others)
  files.first_where(file => not unchanged.has(file))?.path
}

fn change_refusal(file: Str) -> InvalidWorkshop {
  InvalidWorkshop {
    message: "{file} changed while the workshop was being read, so run the command again",
  }
}
