// These tests load a workshop with the real Python, from a simulated disk that can have links.
import file_details
import random { Rng }
import system { FakeDisk }
import ./choices { pick }

with Fs, Disk, FileInfo, FileControl = FakeDisk.new()

fn write(path: Str, contents: [u8]) { Fs.write_file(path, contents) }

fn link(at: Str, to: Str) {
  file_details.make_symlink(system.any_path(to), system.any_path(at))
}

// Loads a workshop that lists only this file, and gives the reason if it's refused.
fn refusal(file: Str, is_solution: Bool) -> Text? {
  lesson = if is_solution {
    LessonEntry { name: "a", exercises: [ExerciseEntry { name: "b", solution: file }] }
  } else {
    LessonEntry { name: "a", examples: [file] }
  }

  write("w/workshop.json", json.encode(Manifest { lessons: [lesson] }))
  _ = load("w", none) catch e { return e.message }
  none
}

// Python's json module, which Jupyter uses, writes NaN and half a surrogate pair, and reads them.
fn draw_value(edit rng: Rng, depth: Int) -> Text {
  if depth == 0 or rng.chance(0.4) {
    return pick(edit rng, [
      "4",
      "-1.5e400",
      "null",
      "true",
      "NaN",
      "-Infinity",
      `"nbformat"`,
      `"é // \ud800 \u0000"`,
      "[".repeat(150) + "]".repeat(150),
    ])
  }

  if rng.chance(0.5) { return draw_object(edit rng, depth - 1, rng.chance(0.5)) }
  "[{List.filled_by(rng.below(3), _ => draw_value(edit rng, 0)).join(", ")}]"
}

// A key may come twice.
fn draw_object(edit rng: Rng, depth: Int, has_nbformat: Bool) -> Text {
  var keys = List.filled_by(rng.below(4), _ => {
    pick(edit rng, ["cells", "metadata", "nbformat_minor", "NBFORMAT", " nbformat", ""])
  })

  if has_nbformat { keys.push(pick(edit rng, ["nbformat", `nbf\u006frmat`])) }
  rng.shuffle(edit keys)
  gap = pick(edit rng, ["", " ", "\n ", "\r\n\t"])
  members = keys.map(key => "\"{key}\"{gap}:{gap}{draw_value(edit rng, depth)}")
  "\{{gap}{members.join(",{gap}")}{gap}}"
}

fn utf16(text: Str) -> List<u8> {
  var encoded = List<u8>()
  for letter in text.chars { encoded.put_le16(u16(Int(letter))) }
  encoded
}

test "a notebook is refused whatever it's called, however it's reached and however it's written" (
  seed: u64,
  is_solution: Bool,
) {
  var rng = random.new(seed)
  spaces: List<Str> = ["", "\n", " \t", "\r\n\r\n", "\x0c"]
  text = pick(edit rng, spaces) + draw_object(edit rng, 2, true) + pick(edit rng, spaces)
  file = pick(edit rng, ["a.py", "a.json", "a", "a.ipynb.py", "a.ipynb/b.txt"])
  io.make_folders("w")
  link("w/link.py", file)
  for contents in [concat([text]), concat(["\u{feff}", text]), utf16("\u{feff}{text}")] {
    write("w/{file}", contents)
    for listed in ["{file}", "link.py"] {
      expect refusal(listed, is_solution)
        == "{listed}: a notebook can't be read, so put its code in a Python file"
    }
  }
}

test "a file is read as Python unless all of it is a notebook" (seed: u64, is_solution: Bool) {
  var rng = random.new(seed)
  write("w/a.json", draw_object(edit rng, 2, false))
  expect refusal("a.json", is_solution) is none

  notebook = draw_object(edit rng, 2, true)
  for code in ["a = ?", "[?]", "(?)", "?,", "?\n?", "? // 2", "?\nprint(a)", "# A blank one\n?"] {
    write("w/a.json", code.replace("?", notebook))
    expect refusal("a.json", is_solution) is none
  }

  for code in [`"nbformat"`, `["nbformat"]`, `{'nbformat': 4}`, `{"nbformat": a[1:]}`, ""] {
    write("w/a.json", code)
    expect refusal("a.json", is_solution) is none
  }
}

test "a path is refused for its .. just if that's one of its parts" {
  parts: List<Str> = ["..", ".", "", "d", "...", "..a", "a..", "a.ipynb"]
  start = each("", "/here/w/", "/elsewhere/")
  for first in parts {
    for second in parts {
      for rest in ["", "/a.py"] {
        file = "{start}{first}/{second}{rest}"
        expect (file, refusal(file, false) == "workshop.json: {file}: a path can't contain ..")
          == (file, first == ".." or second == "..")
      }
    }
  }
}

test "a whole path is read if it's inside the folder, and otherwise refused for being outside" {
  write("w/a.py", "")
  write("w2/a.py", "")
  expect refusal("/here/w/a.py", false) is none
  expect refusal("/here/w2/a.py", false)
    == "workshop.json: /here/w2/a.py isn't inside the workshop's folder"
}

const entries: List<Text> = ["d", "a.py", "one", "two", "three", "missing"]

fn draw_path(edit rng: Rng, names: [Text]) -> Text {
  List.filled_by(rng.between(1, 3), _ => names[rng.below(names.size)]).join("/")
}

// The runtime keeps a read inside the folder, so it's the judge of which links lead out.
test "a file is said to lead outside just if its links do, and is otherwise read as usual" (
  seed: u64,
  is_solution: Bool,
) {
  var rng = random.new(seed)
  for file in ["w/a.py", "w/d/a.py", "a.py", "w2/a.py"] { write(file, "") }
  for at in ["w/one", "w/two", "w/d/one", "w/d/three"] {
    start = pick(edit rng, ["", "", "", "../", "../w/", "/here/", "/here/w/", "/here/w2/"])
    link(at, start + draw_path(edit rng, entries + ["..", ".."]))
  }

  folder: Path = "w"
  for _ in 0..6 {
    file = pick(edit rng, ["one", "two", "d/one", "d/three", draw_path(edit rng, entries)])
    var expected: Text? = none
    _ = io.read(folder.resolve_inside(file)) catch io.Error(e) {
      expected = match e.reason {
        :denied => outside(file)
        :is_folder if not is_solution => none  // Each folder here has the example a.py.
        else => e.unquoted()
      }
    }

    expect refusal(file, is_solution) == expected
  }
}

fn outside(file: Str) -> Text { "{file} leads outside the workshop's folder, through a link" }

test "a file that's inside but may not be read isn't said to lead outside" {
  write("w/a.py", "")
  link("w/b.py", "a.py")
  file_details.chmod("w/a.py", 0)
  for file in ["a.py", "b.py"] { expect refusal(file, false) == "w/{file}: access is denied" }
}

test "a folder may be spelled in any way that a file may, and have any name" {
  for folder in ["w", "w/d", "w/d.py", "w/d.ipynb"] { write("{folder}/a.py", "for") }
  link("w/linked", "d")
  for listed in [".", "d", "./d", "d/.", "/here/w", "/here/w/d", "linked", "d.py", "d.ipynb"] {
    for end in ["", "/", "//"] {
      expect refusal("{listed}{end}", false) == "{listed}/a.py:1: invalid syntax"
    }
  }
}

test "a folder is refused for its path, its link or its mode, and as a solution" {
  for folder in ["w/d", "w/closed", "w2"] { write("{folder}/a.py", "") }
  link("w/out", "../w2")
  file_details.chmod("w/closed", 0)
  expect refusal("d/../d", false) == "workshop.json: d/../d: a path can't contain .."
  expect refusal("/here/w2", false) == "workshop.json: /here/w2 isn't inside the workshop's folder"
  expect refusal("out/", false) == outside("out/")
  expect refusal("closed", false) == "w/closed: access is denied"
  expect refusal("missing/", false) == "w/missing: no such file or folder"
  expect refusal("d", true) == "w/d: it's a folder"
}

test "a link in a folder is refused as a listed one is, but only if it's named like an example" {
  for file in ["w/d/a.py", "w/e/a.py", "w/closed.py", "w2/a.py"] { write(file, "") }
  write("w/broken.py", "for")
  file_details.chmod("w/closed.py", 0)
  (target, expected) = each<(Text, Text?)>(
    ("a.py", none),
    ("../e", none),
    ("../broken.py", "d/b.py:1: invalid syntax"),
    ("../closed.py", "w/d/b.py: access is denied"),
    ("missing.py", "w/d/b.py: no such file or folder"),
    ("../../w2/a.py", outside("d/b.py")),
    ("../../w2", outside("d/b.py")),
  )

  for name in ["b.csv", ".b.py", "b\n"] { link("w/d/{name}", target) }
  expect refusal("d", false) is none
  link("w/d/b.py", target)
  expect refusal("d", false) == expected
}

test "a folder leaves out a solution, whatever path or link leads to it" {
  for file in ["w/kept/a.py", "w/b.py"] { write(file, "") }
  io.make_folders("w/linking")
  link("w/linking/a.py", "../b.py")
  link("w/to_file.py", "kept/a.py")
  link("w/to_folder", "kept")
  (folder, solution) = each<(Name, Name)>(
    ("kept", "kept/a.py"),
    ("./kept/", "kept//a.py/."),
    ("kept", "/here/w/kept/a.py"),
    ("kept", "to_file.py"),
    ("kept", "to_folder/a.py"),
    ("to_folder", "kept/a.py"),
    ("linking", "b.py"),
  )

  exercises = [ExerciseEntry { name: "b", solution }]
  lessons = [LessonEntry { name: "a", examples: [folder], exercises }]
  write("w/workshop.json", json.encode(Manifest { lessons }))
  expect load("w", none) fails InvalidWorkshop {
    message: "{folder}: the folder has no examples, which are .py files other than solutions",
  }
}
