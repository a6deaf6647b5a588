// Finds the links that lead out of a folder, and looks at nothing outside it.
//
// It's the runtime that keeps a read inside. But any call that would follow such a link, even
// file_details.resolve_inside, prints advice about package.stet, and fails just as it does for a
// file that may not be read. So this reads each link without following it.
import file_details
import io
import system

pub type Route =
  | inside  // Or something else is wrong with the path, and reading the file will say what.
  | outside
  | unsure  // It's outside just if the runtime denies the read.

const max_links = 40  // The system takes more than this for a loop.

pub fn route(folder: Path, file: Str) -> Route {
  walk(folder, file, max_links) catch io.Error(_) { :inside }
}

fn walk(folder: Path, path: Str, links_left: Size) -> Route {
  names = names_from(folder, path) else {
    return if may_pass_through(folder, path) { :unsure } else { :outside }
  }

  var reached = List<Text>()
  for at, name in names {
    if name == ".." {
      _ = reached.pop() else return :outside
      continue
    }

    reached.push(name)
    entry = folder.inside(reached.join("/")) else break
    kind = file_details.metadata(entry, follow: false)?.kind
    if kind == :link and links_left > 0 {
      target = system.decode_file_name(file_details.link_target(entry))
      reached.truncate(if target.starts_with("/") { 0 } else { reached.size - 1 })
      reached.push(target)
      reached.extend(names[at + 1..])
      return walk(folder, reached.join("/"), links_left - 1)
    }

    if kind != :folder { break }
  }

  :inside
}

// Lists a path's parts, without the empty ones and the dots, which lead nowhere else.
pub fn names_in(path: Str) -> List<Text> {
  path.split('/').filter(name => name != "" and name != ".").map(name => Text(name))
}

// Lists the steps from the folder, or gives none for a whole path that doesn't begin there.
fn names_from(folder: Path, path: Str) -> List<Text>? {
  names = names_in(path)
  if not path.starts_with("/") { return names }

  // relative_path_of refuses a .., which a link may have.
  first_up = names.find("..") else names.size
  start = folder.relative_path_of("/{names[..first_up].join("/")}") catch _ { return none }
  names_in(start) + names[first_up..]
}

// The runtime also knows the folder by the working folder's path and then the name that it was
// given, which may be a link or have a .. in it. This program may not look up the working folder.
fn may_pass_through(folder: Path, path: Str) -> Bool {
  "/{names_in(path).join("/")}/".contains("/{names_in(folder.display()).join("/")}/")
}
