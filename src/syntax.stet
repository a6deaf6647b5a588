// Reads Python source with Python's own ast module. syntax.py answers the port.

// A node of a syntax tree, or a plain value that one holds.
pub data Node {
  // An ast class such as For, a name in quotes such as 'print', or a constant's type such as int.
  label: Text,
  line: Size,
  parent: Size,    // The parent's index in the tree. The root has its own.
  field: Text,     // The parent's field that holds this node, such as body.
  position: Size,  // Its index in that field, or 0 if the field isn't a list.
}

// The root is first, and every other node comes after its parent.
pub data Tree { nodes: List<Node> } where every at in 1..nodes.size { nodes[at].parent < at }

// A label that a tree can have, and the fields that go with it.
pub data Kind { label: Text, fields: List<Field> }

// `labels` are those that Python's grammar allows in it. Among them, 'name' stands for any plain
// name in quotes, and 'dotted.name' for any that has dots, as a module's may.
pub data Field { name: Text, is_list: Bool, labels: List<Text> }

// A place where a file gives a name a meaning. `origin` is what an import binds it to, spelled in
// full, and is none for anything of the workshop's own, including a relative import. An import of *
// has that as its name, and the module as its origin.
pub data Binding { name: Text, origin: Text?, line: Size }

// A whole run of dotted names. For np.linalg.norm, `first` is np and `rest` is .linalg.norm.
pub data Mention { first: Text, rest: Text, line: Size }

// Both lists are in order of lines, and the mentions on a line go from left to right.
pub data FileNames { bindings: List<Binding>, mentions: List<Mention> }

pub data InvalidPython { line: Int?, message: Text }

pub port Python {
  // Says whether all of it is one JSON object with the key nbformat. `parse` would accept that as
  // one dictionary, and never see the code in it.
  is_notebook(source: [u8]) readonly -> Bool

  // It takes bytes, since a file may declare its own encoding.
  parse(source: [u8]) readonly -> Tree fails InvalidPython

  // The source has to be one that `parse` accepts.
  file_names(source: [u8]) readonly -> FileNames

  // Lists every label, apart from names in quotes.
  kinds() readonly -> List<Kind>
}
