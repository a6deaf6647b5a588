// These tests call the real Python, in its sandbox.
import codec
import ./versions

// Lists the field and the label of each node below the root, in the tree's order.
fn dump(source: [u8]) -> Text {
  Python.parse(source).nodes[1..].map(node => "{node.field}={node.label}").join(" ")
}

test "a tree has the ast module's classes and fields, with names and the types of constants" {
  expect dump("x = None") == "body=Assign targets=Name id='x' ctx=Store value=Constant value=None"
  expect dump("'a' + 1.5")
    == "body=Expr value=BinOp left=Constant value=str op=Add right=Constant value=float on_text=Text"
  expect dump("") == ""
}

test "a node knows its line, its parent and its position" {
  expect Python.parse("pass\n\nx\n").nodes == [
    Node { label: "Module", line: 1, parent: 0, field: "", position: 0 },
    Node { label: "Pass", line: 1, parent: 0, field: "body", position: 0 },
    Node { label: "Expr", line: 3, parent: 0, field: "body", position: 1 },
    Node { label: "Name", line: 3, parent: 2, field: "value", position: 0 },
    Node { label: "'x'", line: 3, parent: 3, field: "id", position: 0 },
    Node { label: "Load", line: 3, parent: 3, field: "ctx", position: 0 },
  ]
}

test "what only looks like another idea has a label or a field of its own" {
  expect dump("'About.'\n'text'") == "body=Docstring body=Expr value=Constant value=str"
  expect dump("x: list[int]").contains("annotation=Annotation simple=")
  expect dump("a[1, 2]").contains("slice=Indexes elts=Constant")
  expect dump("a *= 'b'").contains("on_text=Text") and not dump("a *= b").contains("on_text")
  expect dump("if a: pass\nelif b: pass").contains("elif=If")
  expect dump("if a: pass\nelse:\n  if b: pass").contains("orelse=If")
}

test "a file is read in the encoding that it declares" {
  expect dump(concat(["# coding: latin-1\ncaf", [0xe9]])).contains("id='café'")
  expect dump("\u{feff}café\r\n").contains("id='café'")
  expect dump(`x = "\ud800 \d"`).ends_with("value=str")
}

test "an elif is found whatever the file's encoding, and whatever bytes its comments have" {
  chain = "\nif a: pass\nelif b: pass"
  for opening in ["#", "# coding: latin-1 ", "\n# coding: cp1252\n#", "\u{feff}#"] {
    expect dump(concat([opening, [0x85, 0x0c, 0xe9], chain])).contains("elif=If")
  }

  expect dump("\n# coding: utf-7\nif a: pass+AAo-elif b: pass").contains("elif=If")
}

test "source that Python refuses is a failure" {
  expect Python.parse("x = 1\nfor\n") fails InvalidPython { line: 2, .. }
  expect Python.parse([0x78, 0xff]) fails InvalidPython { .. }
  expect Python.parse("x\0") fails InvalidPython { .. }
  expect Python.parse("# coding: runes\n") fails InvalidPython { .. }
  expect Python.parse("-".repeat(100_000) + "1") fails InvalidPython { .. }
  expect Python.parse("1" + "+1".repeat(100_000)) fails InvalidPython { .. }
}

test "no character hides the code after it, however it's encoded" {
  code = u8(each(0..256))
  for (encoding, encoded) in [
    ("latin-1", concat([[code]])),
    ("unicode_escape", concat([`\x`, code.hex(2)])),
    ("raw_unicode_escape", concat([`\u`, code.hex(4)])),
    ("utf-7", concat(["+", codec.base64([0, code]).trim_suffix("="), "-"])),
  ] {
    source = concat(["# coding: {encoding}\n#", encoded, "#\npass"])

    // Since 3.12, Python refuses a carriage return that comes of decoding.
    if code == 0 or (code == '\r' and encoding != "latin-1" and versions.is_at_least_3_12()) {
      expect Python.parse(source) fails InvalidPython { .. }
    } else {
      expect dump(source) == "body=Pass"
    }
  }
}

test "a long chain of operators is read" {
  expect Python.parse("1" + "+1".repeat(1500)).nodes.count(node => node.label == "Add") == 1500
}

test "the kinds are the labels that a tree can have" {
  kinds = Map.of(Python.kinds(), kind => (kind.label, kind.fields.map(field => field.name)))
  expect kinds["If"] == ["test", "body", "orelse", "elif"]
  expect ["Constant", "Docstring", "Indexes", "float"].all(label => kinds.has(label))
  expect not ["stmt", "Num", "Index"].any(label => kinds.has(label))
}

test "JSON that's too deep or too long to be known for a notebook can't be parsed either" {
  for value in ["[".repeat(100_000) + "]".repeat(100_000), "1".repeat(5000)] {
    source = `{"nbformat": ?}`.replace("?", value)
    if not Python.is_notebook(source) { expect Python.parse(source) fails InvalidPython { .. } }
  }
}

test "any bytes give a tree or a failure" (source: List<u8>) {
  _ = Python.is_notebook(source)
  _ = Python.parse(source) catch _ { return }
  _ = Python.file_names(source)
}

fn bound(source: Str) -> Text {
  Python.file_names(source).bindings
    .map(found => "{found.name}={found.origin else "own"}")
    .join(" ")
}

fn mentioned(source: Str) -> Text {
  Python.file_names(source).mentions
    .map(found => "{found.first}{found.rest}:{found.line}")
    .join(" ")
}

test "an import binds a name to what it imports, unless it's relative" {
  expect bound("import a, b.c, d.e as f") == "a=a b=b f=d.e"
  expect bound("from a.b import c, d as e") == "c=a.b.c e=a.b.d"
  expect bound("from a.b import *") == "*=a.b"
  expect bound("from . import a\nfrom .b import c as d\nfrom .e import *") == "a=own d=own *=own"
  expect Python.file_names("if a:\n  import b\nfrom c import (\n  d)").bindings
    == [Binding { name: "b", origin: "b", line: 2 }, Binding { name: "d", origin: "c.d", line: 4 }]
}

test "a keyword argument, an attribute, a del and a global bind nothing" {
  expect bound("f(a=1)\nb.c = d[e] = 1\ndel g\nglobal h\nmatch i:\n  case J(k=_): pass") == ""
}

test "only the longest run of dotted names is mentioned, at the line where it begins" {
  expect mentioned("a.b.c(d).e.f[g.h].i") == "a.b.c:1 d:1 g.h:1"
  expect mentioned("(\n  a\n  .b\n).c") == "a.b.c:2"
  expect mentioned("@a.b\ndef f(x=\n  c): pass") == "a.b:1 c:3"
  expect mentioned("a.b = c = f'\{d.e}'\ndel g, h.i") == "a.b:1 d.e:1 h.i:2"
  expect mentioned("match a:\n  case b.C(d.e): pass") == "a:1 b.C:2 d.e:2"
}

test "the mentions on a line go from left to right" {
  expect mentioned("a if b else \{c: d, e: f(g=h, *i)}") == "a:1 b:1 c:1 d:1 e:1 f:1 h:1 i:1"
}

test "an import, text, a comment and an annotation mention nothing" {
  expect mentioned("import a.b\nfrom c import d\n'e.f'  # g.h") == ""
  expect mentioned("def f(a: b.c, *d: e) -> g.h:\n  i: j.k = l") == "l:2"
}

test "a long run of names, or a long chain of operators, is read for its names" {
  expect mentioned("a" + ".b".repeat(1500)) == "a{".b".repeat(1500)}:1"
  expect Python.file_names("a" + "+a".repeat(1500)).mentions.size == 1501
}
