// These tests call the real Python, in its sandbox.
import ./syntax { Python }

const usual_entries: List<Name> = ["numpy as np", "matplotlib.pyplot as plt", "time"]

fn used(source: Str) -> Text {
  sightings = Libraries(usual_entries).recognize(Python.file_names(source))
  sightings.map(sighting => "{sighting.concept}:{sighting.line}").join(" ")
}

test "a name is spelled in full, called or not" {
  for source in ["np.diff", "numpy.diff(a)", "from numpy import diff as d; f(d)"] {
    expect used(source) == "numpy.diff:1"
  }

  expect used("plt.show(plt)") == "matplotlib.pyplot:1 matplotlib.pyplot.show:1"
}

test "only the longest run counts, and the library itself doesn't" {
  expect used("np.random.default_rng(1).normal()") == "numpy.random.default_rng:1"
  expect used("help(np, numpy, matplotlib, time)") == ""
}

test "names come once each, by their first line and then by character code" {
  expect used("time.time\nnp.é, np.e_, np.e.f, np.e, np.Z, time.time\nnp.a, np.e")
    == "time.time:1 numpy.Z:2 numpy.e:2 numpy.e.f:2 numpy.e_:2 numpy.é:2 numpy.a:3"
}

test "an import holds throughout its file, even for a listed name" {
  expect used("d(a)\ndef f():\n  from numpy import diff as d") == "numpy.diff:1"
  expect used("plt.pi\nimport numpy as plt") == "numpy.pi:1"
  expect used("np.diff\nimport autograd.numpy as np\nnumpy.pi") == "numpy.pi:3"
}

test "values, and libraries that aren't listed, aren't followed" {
  expect used("a = np.linalg\na.norm(b)\ndata.mean()\nself.np.diff") == "numpy.linalg:1"
  expect used("import math, numpy2\nmath.pi, numpy2.diff, pyplot.plot") == ""
}

test "an entry that's malformed is refused" {
  entry: Name = each(
    "numpy as",
    "numpy np",
    "numpy AS np",
    "as np",
    "import numpy",
    "numpy as np as n",
    "numpy as n.p",
    "numpy as class",
    "numpy, scipy",
    "numpy.",
    ".numpy",
    "numpy..linalg",
    "numpy.*",
    "scikit-learn",
    "scikit\u{2013}learn",
    "numpy\u{a0}",
    "numpy as \u{301}n",
    "3d",
  )

  expect Libraries(["glob", entry]) fails InvalidEntry {
    reason: "\"{entry}\" isn't a module, or a module as a short name",
  }
}

test "two entries may repeat a meaning, but not give one name two" {
  entries: List<Name> = ["numpy", " numpy  as  np ", "numpy as np", "numpy as numpy", "_a1.b as c"]
  expect Libraries(entries).listed.keys() == ["numpy", "_a1"]
  expect Libraries(["numpy as np", "numpy.ma as np"]) fails InvalidEntry {
    reason: "np can't stand for both numpy and numpy.ma",
  }

  expect Libraries(["os.path", "numpy as os"]) fails InvalidEntry { .. }
  expect Libraries(["numpy as os", "os.path as p"]) fails InvalidEntry { .. }
  expect Libraries(["numpy.linalg as numpy"]) fails InvalidEntry { .. }
}

test "names are respelled as Python respells them" {
  libraries = Libraries(["units as \u{b5}"])
  expect libraries.recognize(Python.file_names("\u{b5}.\u{b5}m"))
    == [Sighting { concept: "units.\u{3bc}m", line: 1 }]
  expect libraries.declared("units.\u{b5}m") == "units.\u{3bc}m"
}

test "a * is refused from any module of a listed library, and from nothing else" {
  for module in ["numpy", "numpy.linalg", "matplotlib", "matplotlib.colors"] {
    expect used("pass\nfrom {module} import *") fails UnclearImport { line: 2, .. }
  }

  for module in ["math", "autograd.numpy", "np", ".numpy", "."] {
    expect used("from {module} import *\nfrom os import *\nnp.pi") == "numpy.pi:3"
  }
}

test "a name may be imported twice as one thing, and names of other kinds may be bound freely" {
  expect used("import numpy.ma, numpy\nimport numpy.ma as m\nfrom numpy import ma as m\nm.sum")
    == "numpy.ma.sum:4"
  expect used("import math as np\nnp = 1\nimport cupy as np\nnp.pi") == ""
  expect used("import numpy as np\nglobal np\nnp.pi\ndel np") == "numpy.pi:3"
  expect used("import time\nfrom time import time") fails UnclearImport { line: 2, .. }
}

// Each gives the name ? a meaning that isn't a listed library's.
const other_meanings: List<Text> = [
  "? = a",
  "a, [b, *?] = c",
  "? += a",
  "?: int",
  "(? := a)",
  "for ? in a: pass",
  "[a for ? in b]",
  "with a as ?: pass",
  "try: pass\nexcept a as ?: pass",
  "match a:\n  case ?: pass",
  "match a:\n  case [*?]: pass",
  "match a:\n  case \{**?}: pass",
  "match a:\n  case 1 as ?: pass",
  "def f(?): pass",
  "def f(?, /): pass",
  "def f(*?): pass",
  "def f(*, ?=1): pass",
  "def f(**?): pass",
  "lambda ?: a",
  "def ?(): pass",
  "async def ?(): pass",
  "class ?: pass",
  "class A:\n  def ?(self): pass",
  "def f():\n  ? = a",
  "import math as ?",
  "import autograd.numpy as ?",
  "from autograd import ?",
  "from . import ?",
  "from .numpy import ?",
]

test "a file's own name is never a library's, and can't be imported from one too" {
  name = each("np", "numpy", "plt", "time")
  for template in other_meanings {
    own = template.replace("?", name)
    for source in ["{own}\n{name}.pi({name})", "{name}.pi({name})\n{own}"] {
      expect (source, used(source)) == (source, "")
      for line in ["import numpy as {name}", "from time import sleep as {name}"] {
        expect used("{line}\n{source}") fails UnclearImport { .. }
        expect used("{source}\n{line}") fails UnclearImport { .. }
      }
    }
  }
}

fn short_names(source: Str) -> Text {
  Set.of(Libraries(usual_entries).short_names_in(Python.file_names(source))).keys().join(" ")
}

test "a file has a short name if it imports its module under it, or uses it for that module" {
  for source in [
    "import numpy as np",
    "np.pi",
    "help(np)",
    "np.pi = 3",
    "import numpy as np, time",
  ] {
    expect (source, short_names(source)) == (source, "np")
  }

  expect short_names("from matplotlib import pyplot as plt\nnp.pi") == "plt np"
  for source in [
    "import numpy\nnumpy.pi",
    "import numpy.ma as np\nnp.sum",
    "import numpy as plt\nplt.pi",
    "import matplotlib as plt\nplt.pyplot.show",
    "self.np.pi, 'np'  # np",
    "def f(a: np.ndarray) -> np.ndarray: pass",
    "del np",
  ] {
    expect (source, short_names(source)) == (source, "")
  }

  for template in other_meanings {
    expect (template, short_names(template.replace("?", "np") + "\nnp.pi")) == (template, "")
  }
}

// Lists each import that can reach a name, with the code that then uses it.
fn spellings(parts: [Text], short_name: Str) -> List<(Text, Text)> {
  full = parts.join(".")
  var found: List<(Text, Text)> = [("", full)]
  for count in 1..=parts.size {
    module = parts[..count].join(".")
    rest = parts[count..].map(part => ".{part}").join("")
    found.push(("import {module}", full))
    found.push(("import {module} as {short_name}", short_name + rest))
    if count == 1 { continue }
    opening = "from {parts[..count - 1].join(".")} import {parts[count - 1]}"
    found.push((opening, parts[count - 1] + rest))
    found.push(("{opening} as {short_name}", short_name + rest))
  }

  found
}

test "how a name is imported never changes which concept it is, and an import alone uses nothing" {
  name = each("numpy.diff", "numpy.random.Generator.normal", "matplotlib.pyplot.plot", "time.time")
  short_name = each("x", "np", "plt", "numpy", "time")
  for (import_line, code) in spellings(name.split('.').map(part => Text(part)), short_name) {
    expect (import_line, used(import_line)) == (import_line, "")
    for source in ["{import_line}\n{code}", "\nf({code}(a).b)\nif a: pass; {import_line}"] {
      expect (source, used(source)) == (source, "{name}:2")
    }
  }
}
