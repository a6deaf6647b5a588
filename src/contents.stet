// Reads one file from inside the workshop's folder, or says why it can't be.
part of workshop

// An example or a solution that's been read, and isn't a notebook.
type FileContents { path: Name, bytes: List<u8> }

fn FileContents.new(folder: Path, seen: SeenFile) -> FileContents {
  path = seen.name()
  if path.split('/').has("..") { fail invalid_manifest("{path}: a path can't contain ..") }
  if has_notebook_name(path) { fail notebook_refusal(path) }

  bytes = read_file(folder, path)
  seen.check_same(bytes)
  if Python.is_notebook(bytes) { fail notebook_refusal(path) }
  FileContents { path, bytes }
}

fn FileContents.parse(self) -> Tree {
  Python.parse(@bytes) catch syntax.InvalidPython(e) {
    place = if e.line is some(line) { "{@path}:{line}" } else { "{@path}" }
    fail InvalidWorkshop { message: "{place}: {e.message}" }
  }
}

fn notebook_refusal(file: Str) -> InvalidWorkshop {
  InvalidWorkshop { message: "{file}: a notebook can't be read, so put its code in a Python file" }
}

// A path may go on after the file's name, since a.ipynb/ and a.ipynb/. both open a.ipynb.
fn has_notebook_name(file: Str) -> Bool {
  name = links.names_in(file).last() else return false
  name.lower_ascii().ends_with(".ipynb")
}

fn read_file(folder: Path, file: Str) -> List<u8> { access(folder, file, path => io.read(path)) }

// Calls `use` on a file or a folder, unless its path or a link leads outside the workshop's folder.
fn access<T: Owned>(folder: Path, file: Str, use: fn(Path) -> T fails io.Error) -> T {
  path = folder.resolve_inside(file) catch _ {
    fail invalid_manifest("{file} isn't inside the workshop's folder")
  }

  route = links.route(folder, file)
  if route == :outside { fail link_refusal(file) }
  use(path) catch e {
    if route == :unsure and e.reason == :denied { fail link_refusal(file) }
    fail InvalidWorkshop { message: "{e.unquoted()}" }
  }
}

fn link_refusal(file: Str) -> InvalidWorkshop {
  InvalidWorkshop { message: "{file} leads outside the workshop's folder, through a link" }
}
