fn used(source: Str) -> Text {
  sightings = Libraries(usual_entries).recognize(syntax.Python.file_names(source))
  sightings.map(sighting => "{sighting.concept}:{sighting.line}").join(" ")
}

test "a name is spelled in full, called or not" {
  for source in ["np.diff", "numpy.diff(a)", "from numpy import diff as d; f(d)"] {
    expect used(source) == "numpy.diff:1"
  }

  expect used("plt.show(plt)") == "matplotlib.pyplot:1 matplotlib.pyplot.show:1"
}

test "only the longest run counts, and the library itself doesn't" {
  expect used("np.random.default_rng(1).normal()") == "numpy.random.default_rng:1"
  expect used("help(np, numpy, matplotlib, time)") == ""
}

test "names come once each, by their first line and then by character code" {
  expect used("time.time\nnp.é, np.e_, np.e.f, np.e, np.Z, time.time\nnp.a, np.e")
    == "time.time:1 numpy.Z:2 numpy.e:2 numpy.e.f:2 numpy.e_:2 numpy.é:2 numpy.a:3"
}

test "an import holds throughout its file, even for a listed name" {
  expect used("d(a)\ndef f():\n  from numpy import diff as d") == "numpy.diff:1"
  expect used("plt.pi\nimport numpy as plt") == "numpy.pi:1"
  expect used("np.diff\nimport autograd.numpy as np\nnumpy.pi") == "numpy.pi:3"
}

test "values, and libraries that aren't listed, aren't followed" {
  expect used("a = np.linalg\na.norm(b)\ndata.mean()\nself.np.diff") == "numpy.linalg:1"
  expect used("import math, numpy2\nmath.pi, numpy2.diff, pyplot.plot") == ""
}

test "a * is refused from any module of a listed library, and from nothing else" {
  for module in ["numpy", "numpy.linalg", "matplotlib", "matplotlib.colors"] {
    expect used("pass\nfrom {module} import *") fails UnclearImport { line: 2, .. }
  }

  for module in ["math", "autograd.numpy", "np", ".numpy", "."] {
    expect used("from {module} import *\nfrom os import *\nnp.pi") == "numpy.pi:3"
  }
}

test "a name may be imported twice as one thing, and names of other kinds may be bound freely" {
  expect used("import numpy.ma, numpy\nimport numpy.ma as m\nfrom numpy import ma as m\nm.sum")
    == "numpy.ma.sum:4"
  expect used("import math as np\nnp = 1\nimport cupy as np\nnp.pi") == ""
  expect used("import numpy as np\nglobal np\nnp.pi\ndel np") == "numpy.pi:3"
  expect used("import time\nfrom time import time") fails UnclearImport { line: 2, .. }
}

test "a file's own name is never a library's, and can't be imported from one too" {
  name = each("np", "numpy", "plt", "time")
  for template in other_meanings {
    own = template.replace("?", name)
    for source in ["{own}\n{name}.pi({name})", "{name}.pi({name})\n{own}"] {
      expect (source, used(source)) == (source, "")
      for line in ["import numpy as {name}", "from time import sleep as {name}"] {
        expect used("{line}\n{source}") fails UnclearImport { .. }
        expect used("{source}\n{line}") fails UnclearImport { .. }
      }
    }
  }
}

// Lists each import that can reach a name, with the code that then uses it.
fn spellings(parts: [Text], short_name: Str) -> List<(Text, Text)> {
  full = parts.join(".")
  var found: List<(Text, Text)> = [("", full)]
  for count in 1..=parts.size {
    module = parts[..count].join(".")
    rest = parts[count..].map(part => ".{part}").join("")
    found.push(("import {module}", full))
    found.push(("import {module} as {short_name}", short_name + rest))
    if count == 1 { continue }
    opening = "from {parts[..count - 1].join(".")} import {parts[count - 1]}"
    found.push((opening, parts[count - 1] + rest))
    found.push(("{opening} as {short_name}", short_name + rest))
  }

  found
}

test "how a name is imported never changes which concept it is, and an import alone uses nothing" {
  name = each("numpy.diff", "numpy.random.Generator.normal", "matplotlib.pyplot.plot", "time.time")
  short_name = each("x", "np", "plt", "numpy", "time")
  for (import_line, code) in spellings(name.split('.').map(part => Text(part)), short_name) {
    expect (import_line, used(import_line)) == (import_line, "")
    for source in ["{import_line}\n{code}", "\nf({code}(a).b)\nif a: pass; {import_line}"] {
      expect (source, used(source)) == (source, "{name}:2")
    }
  }
}
