fn short_names(source: Str) -> Text {
  Set.of(Libraries(usual_entries).short_names_in(syntax.Python.file_names(source))).keys().join(" ")
}

test "a file has a short name if it imports its module under it, or uses it for that module" {
  for source in [
    "import numpy as np",
    "np.pi",
    "help(np)",
    "np.pi = 3",
    "import numpy as np, time",
  ] {
    expect (source, short_names(source)) == (source, "np")
  }

  expect short_names("from matplotlib import pyplot as plt\nnp.pi") == "plt np"
  for source in [
    "import numpy\nnumpy.pi",
    "import numpy.ma as np\nnp.sum",
    "import numpy as plt\nplt.pi",
    "import matplotlib as plt\nplt.pyplot.show",
    "self.np.pi, 'np'  # np",
    "def f(a: np.ndarray) -> np.ndarray: pass",
    "del np",
  ] {
    expect (source, short_names(source)) == (source, "")
  }

  for template in other_meanings {
    expect (template, short_names(template.replace("?", "np") + "\nnp.pi")) == (template, "")
  }
}
