// These tests call the real Python, in its sandbox.
import ./syntax { Python }

const usual_entries: List<Name> = ["numpy as np", "matplotlib.pyplot as plt", "time"]

fn used(source: Str) -> Text {
  sightings = Libraries(usual_entries).recognize(Python.file_names(source))
  sightings.map(sighting => "{sighting.concept}:{sighting.line}").join(" ")
}

test "a name is spelled in full, called or not" {
  for source in ["np.diff", "numpy.diff(a)", "from numpy import diff as d; f(d)"] {
    expect used(source) == "numpy.diff:1"
  }

  expect used("plt.show(plt)") == "matplotlib.pyplot:1 matplotlib.pyplot.show:1"
}

test "only the longest run counts, and the library itself doesn't" {
  expect used("np.random.default_rng(1).normal()") == "numpy.random.default_rng:1"
  expect used("help(np, numpy, matplotlib, time)") == ""
}

test "names come once each, by their first line and then by character code" {
  expect used("time.time\nnp.é, np.e_, np.e.f, np.e, np.Z, time.time\nnp.a, np.e")
    == "time.time:1 numpy.Z:2 numpy.e:2 numpy.e.f:2 numpy.e_:2 numpy.é:2 numpy.a:3"
}

test "an import holds throughout its file, even for a listed name" {
  expect used("d(a)\ndef f():\n  from numpy import diff as d") == "numpy.diff:1"
  expect used("plt.pi\nimport numpy as plt") == "numpy.pi:1"
  expect used("np.diff\nimport autograd.numpy as np\nnumpy.pi") == "numpy.pi:3"
}

test "values, and libraries that aren't listed, aren't followed" {
  expect used("a = np.linalg\na.norm(b)\ndata.mean()\nself.np.diff") == "numpy.linalg:1"
  expect used("import math, numpy2\nmath.pi, numpy2.diff, pyplot.plot") == ""
}

test "an entry that's malformed is refused" {
  entry: Name = each(
    "numpy as",
    "numpy np",
    "numpy AS np",
    "as np",
    "import numpy",
    "numpy as np as n",
    "numpy as n.p",
    "numpy as class",
    "numpy, scipy",
    "numpy.",
    ".numpy",
    "numpy..linalg",
    "numpy.*",
    "scikit-learn",
    "scikit\u{2013}learn",
    "numpy\u{a0}",
    "numpy as \u{301}n",
    "3d",
  )

  expect Libraries(["glob", entry]) fails InvalidEntry {
    reason: "\"{entry}\" isn't a module, or a module as a short name",
  }
}

test "two entries may repeat a meaning, but not give one name two" {
  entries: List<Name> = ["numpy", " numpy  as  np ", "numpy as np", "numpy as numpy", "_a1.b as c"]
  expect Libraries(entries).listed.keys() == ["numpy", "_a1"]
  expect Libraries(["numpy as np", "numpy.ma as np"]) fails InvalidEntry {
    reason: "np can't stand for both numpy and numpy.ma",
  }

  expect Libraries(["os.path", "numpy as os"]) fails InvalidEntry { .. }
  expect Libraries(["numpy as os", "os.path as p"]) fails InvalidEntry { .. }
  expect Libraries(["numpy.linalg as numpy"]) fails InvalidEntry { .. }
}

test "names are respelled as Python respells them" {
  libraries = Libraries(["units as \u{b5}"])
  expect libraries.recognize(Python.file_names("\u{b5}.\u{b5}m"))
    == [Sighting { concept: "units.\u{3bc}m", line: 1 }]
  expect libraries.declared("units.\u{b5}m") == "units.\u{3bc}m"
}
