// These tests call the real Python, in its sandbox.
import ./syntax { Python }

const usual_entries: List<Name> = ["numpy as np", "matplotlib.pyplot as plt", "time"]

test "an entry that's malformed is refused" {
  entry: Name = each(
    "numpy as",
    "numpy np",
    "numpy AS np",
    "as np",
    "import numpy",
    "numpy as np as n",
    "numpy as n.p",
    "numpy as class",
    "numpy, scipy",
    "numpy.",
    ".numpy",
    "numpy..linalg",
    "numpy.*",
    "scikit-learn",
    "scikit\u{2013}learn",
    "numpy\u{a0}",
    "numpy as \u{301}n",
    "3d",
  )

  expect Libraries(["glob", entry]) fails InvalidEntry {
    reason: "\"{entry}\" isn't a module, or a module as a short name",
  }
}

test "two entries may repeat a meaning, but not give one name two" {
  entries: List<Name> = ["numpy", " numpy  as  np ", "numpy as np", "numpy as numpy", "_a1.b as c"]
  expect Libraries(entries).listed.keys() == ["numpy", "_a1"]
  expect Libraries(["numpy as np", "numpy.ma as np"]) fails InvalidEntry {
    reason: "np can't stand for both numpy and numpy.ma",
  }

  expect Libraries(["os.path", "numpy as os"]) fails InvalidEntry { .. }
  expect Libraries(["numpy as os", "os.path as p"]) fails InvalidEntry { .. }
  expect Libraries(["numpy.linalg as numpy"]) fails InvalidEntry { .. }
}

test "names are respelled as Python respells them" {
  libraries = Libraries(["units as \u{b5}"])
  expect libraries.recognize(Python.file_names("\u{b5}.\u{b5}m"))
    == [Sighting { concept: "units.\u{3bc}m", line: 1 }]
  expect libraries.declared("units.\u{b5}m") == "units.\u{3bc}m"
}

// Each gives the name ? a meaning that isn't a listed library's.
const other_meanings: List<Text> = [
  "? = a",
  "a, [b, *?] = c",
  "? += a",
  "?: int",
  "(? := a)",
  "for ? in a: pass",
  "[a for ? in b]",
  "with a as ?: pass",
  "try: pass\nexcept a as ?: pass",
  "match a:\n  case ?: pass",
  "match a:\n  case [*?]: pass",
  "match a:\n  case \{**?}: pass",
  "match a:\n  case 1 as ?: pass",
  "def f(?): pass",
  "def f(?, /): pass",
  "def f(*?): pass",
  "def f(*, ?=1): pass",
  "def f(**?): pass",
  "lambda ?: a",
  "def ?(): pass",
  "async def ?(): pass",
  "class ?: pass",
  "class A:\n  def ?(self): pass",
  "def f():\n  ? = a",
  "import math as ?",
  "import autograd.numpy as ?",
  "from autograd import ?",
  "from . import ?",
  "from .numpy import ?",
]
