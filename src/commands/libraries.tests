// What the commands say of a workshop's libraries, and when they refuse its list or its imports.
import server/scenarios { run_command }
import ../fixtures { basics, lesson, own_concept, write_workshop }
import ../main { expect_all_refuse, printed, refused, with_empty_disk }

const plotting: List<Str> = ["numpy as np", "matplotlib.pyplot as plt"]

test "an exercise needs the library names that it uses, however they're imported" with scenarios {
  with_empty_disk(() => {
    write_workshop(["numpy as np", "glob"], "{basics} numpy.pi numpy.linalg.norm", [
      lesson(
        "arrays",
        "import numpy as np\nfrom numpy import diff\ndata = np.loadtxt('a.csv')\nprint(np.mean(data))",
        [
          (
            "average",
            "from numpy import mean as average\nimport numpy\nprint(average(numpy.loadtxt('b.csv')), numpy.pi)",
          ),
          ("change", "import numpy as n\nimport math\nprint(n.max(n.diff(data)), math.sqrt(2))"),
          ("listing", "from glob import glob\nnames = glob('*.csv')"),
        ],
      ),
      lesson("files", "import glob\nprint(glob.glob('*.csv'))"),
    ])
    expect run_command("check w") == printed(1, [
      "change.py:3: exercise change needs numpy.diff, which no lesson teaches",
      "change.py:3: exercise change needs numpy.max, which no lesson teaches",
      "listing.py:2: exercise listing needs glob.glob, which isn't taught until lesson files",
      "3 early uses and 0 overloaded lessons.",
    ])
  })
}

test "library names come between the other concepts of their line and those of the next"
    with scenarios {
  with_empty_disk(() => {
    write_workshop(["numpy as np"], basics, [
      lesson("a", "import numpy", [("b", "np.e, a\n[np.a]")]),
    ])
    expect run_command("check w").stdout.lines().filter_map(line => line.words().get(4))
      == ["tuple,", "numpy.e,", "list,", "numpy.a,", "0"]
  })
}

test "a malformed entry is refused, and so is prior knowledge that isn't a library name in full"
    with scenarios {
  with_empty_disk(() => {
    write_workshop(["numpy np"], "", [lesson("a", "import numpy")])
    expect run_command("check w")
      == refused(`workshop.json: libraries: "numpy np" isn't a module, or a module as a short name`)

    for prior in ["np.pi", "numpy", "numpy.", "numpy..pi", "numpy.diff()", "numpy2.pi", "math.pi"] {
      write_workshop(["numpy as np"], prior, [lesson("a", "import numpy")])
      expect run_command("check w")
        == refused("workshop.json: prior_knowledge: the catalog has no concept called {prior}")
    }
  })
}

test "a file that imports * from a listed library is refused" with scenarios {
  with_empty_disk(() => {
    write_workshop(["numpy"], basics, [
      lesson("filters", "import numpy", [
        ("one", "x = 1"),
        ("length", "from numpy.linalg import *\nprint(norm(v))"),
      ]),
    ])
    expect_all_refuse(
      "length.py:1: importing * from numpy.linalg hides which names are used, so import them by name"
    )
  })
}

test "a file that gives an imported name another meaning is refused" with scenarios {
  with_empty_disk(() => {
    write_workshop(["scipy"], basics, [
      lesson("filters", "from scipy import signal\nsignal = signal.detrend(data)", [
        ("one", "x = 1"),
      ]),
    ])
    expect_all_refuse(
      "filters.py:2: signal has another meaning on line 1, so it's unclear where it stands for scipy.signal"
    )
  })
}

test "a library that no file imports is refused, even if a fragment uses it" with scenarios {
  with_empty_disk(() => {
    for code in [
      "import numpy as np\nprint(np.diff(data))",
      "np.diff, nunpy.diff",
      "from .nunpy import a",
      "import a.nunpy as nunpy",
    ] {
      write_workshop(["glob", "nunpy as np"], basics, [
        lesson("filters", "import glob", [("one", code)]),
      ])
      expect_all_refuse("workshop.json: libraries: no file imports nunpy, so it may be misspelled")
    }
  })
}

test "any file may be the one that imports a library, whole or in part" with scenarios {
  with_empty_disk(() => {
    for code in ["import scipy", "import scipy.fft as f", "from scipy.stats import norm"] {
      for (example, solution) in [(code, ""), ("", code)] {
        write_workshop(["scipy.signal as s"], basics, [
          lesson("a", example, [("b", solution)]),
          lesson("c", "s.detrend"),
        ])
        expect run_command("check w").exit_code == 0
      }
    }
  })
}

pub fn short_name_refusal(module: Str, name: Str) -> Text {
  "workshop.json: libraries: no file imports {module} as {name} or uses {name} for it, so it may be misspelled"
}

test "a short name that no file imports or uses is refused" with scenarios {
  with_empty_disk(() => {
    lessons = [
      lesson("filters", "import numpy as np\nprint(np.zeros(3))", [
        ("one", "print(np.diff(data))"),
      ]),
    ]

    write_workshop(["numpy as pn"], basics, lessons)
    expect_all_refuse(short_name_refusal("numpy", "pn"))
    write_workshop(["numpy as np", "numpy as pn"], basics, lessons)
    expect_all_refuse(short_name_refusal("numpy", "pn"))
  })
}

test "any file may be the one that has a short name, and a library name in an annotation doesn't count"
    with scenarios {
  with_empty_disk(() => {
    write_workshop(plotting, "{basics} function-definition type-hint", [
      lesson(
        "intro",
        "import numpy\nfrom matplotlib import pyplot as plt\ndef show(a: numpy.ndarray):\n    print(a)",
        [("kind", "def kind(a: np.matrix):\n    print(isinstance(a, np.ndarray))")],
      ),
    ])
    expect run_command("check w") == printed(1, [
      "kind.py:2: exercise kind needs numpy.ndarray, which no lesson teaches",
      "1 early use and 0 overloaded lessons.",
    ])
  })
}

test "a workshop's own concept can't be named like a name under a listed library" with scenarios {
  with_empty_disk(() => {
    lessons = [lesson("filters", "import numpy as np", [("one", "")])]
    for name in ["numpy.diff", "numpy.fancy-index"] {
      write_workshop(["numpy as np"], basics, lessons, [own_concept(name, "Slice")])
      expect_all_refuse(
        "workshop.json: concept {name}: it's named like a name from the library numpy"
      )
    }

    for name in ["numpy", "numpy-array", "np.diff", "math.pi"] {
      write_workshop(["numpy as np"], "{basics} {name}", lessons, [own_concept(name, "Slice")])
      expect run_command("check w").exit_code == 0
    }
  })
}

test "a lesson's names from one library count as one concept, and are listed together"
    with scenarios {
  with_empty_disk(() => {
    write_workshop(plotting, basics.replace(" import", ""), [
      lesson(
        "arrays",
        "import numpy as np\ndata = np.loadtxt('a.csv')\nprint(data[1:])\n"
          + "print(np.std(data), np.linalg.norm(data))\nplt.plot(data)",
      ),
      lesson(
        "plots",
        "import matplotlib.pyplot as plt\nplt.xlabel('day')\nplt.ylabel('mean')\nplt.title('a')\n"
          + "plt.plot(np.mean(data, axis=0))\nplt.show()",
      ),
    ])
    expect run_command("check w --max-new 3") == printed(1, [
      "lesson arrays introduces 4 concepts, and the limit is 3: import, numpy (loadtxt, linalg.norm, std), slicing, matplotlib (pyplot.plot)",
      "0 early uses and 1 overloaded lesson.",
    ])
  })
}

test "skip names each library name in full, and one more from a library adds nothing to a lesson"
    with scenarios {
  with_empty_disk(() => {
    write_workshop(plotting, basics, [
      lesson(
        "plots",
        "import numpy as np\nimport matplotlib.pyplot as plt\nplt.plot(np.mean(data))\nplt.show()",
      ),
      lesson("spread", "print([np.std(data[1:]), np.mean(data)])"),
      lesson("report", "for data in tables:\n    print(data[0])\n    plt.plot(data)", [
        ("own-plot", "plt.plot(np.std(data))\nplt.show()"),
      ]),
    ])
    expect run_command("skip w plots --max-new 2") == printed(1, [
      "matplotlib.pyplot.plot is now introduced by lesson report",
      "numpy.mean is now introduced by lesson spread",
      "matplotlib.pyplot.show is no longer taught",
      "own-plot.py:2: exercise own-plot needs matplotlib.pyplot.show, which no lesson teaches",
      "lesson report introduces 3 concepts, and the limit is 2: for-loop, indexing, matplotlib (pyplot.plot)",
      "Skipping causes 1 early use and 1 overloaded lesson.",
    ])
  })
}

test "plan keeps the lessons that teach the library names, and groups them" with scenarios {
  with_empty_disk(() => {
    lessons = [
      lesson("first", "import numpy as np\nprint(np.loadtxt('a.csv'))"),
      lesson("arrays", "data = np.loadtxt('a.csv')\nprint(np.std(data, axis=0), np.mean(data))", [
        (
          "own-plot",
          "from matplotlib.pyplot import plot, show\nplot(np.std(data, axis=0))\nshow()",
        ),
      ]),
      lesson("files", "import glob\nprint(glob.glob('*.csv'))"),
      lesson(
        "plots",
        "import matplotlib.pyplot\nmatplotlib.pyplot.plot(data)\nmatplotlib.pyplot.show()",
        [("spread", "print(numpy.std(numpy.loadtxt('b.csv')))")],
      ),
    ]

    write_workshop(plotting + ["glob"], basics, lessons)
    expect run_command("plan w own-plot spread --max-new 2")
      == refused(short_name_refusal("matplotlib.pyplot", "plt"))

    write_workshop(["numpy as np", "matplotlib.pyplot", "glob"], basics, lessons)
    expect run_command("plan w own-plot spread --max-new 2") == printed(0, [
      "1. lesson arrays: numpy (loadtxt, mean, std), keyword-argument",
      "2. exercise spread",
      "3. lesson plots: matplotlib (pyplot.plot, pyplot.show)",
      "4. exercise own-plot",
      "This takes 2 of 4 lessons.",
    ])
  })
}

test "a library counts apart from a concept of the same name, and a dot alone makes no group"
    with scenarios {
  with_empty_disk(() => {
    lessons = [lesson("a", "import string\nstring.digits\n'b'\nstring.whitespace[:]")]
    write_workshop(["string"], "import attribute slicing", lessons, [
      own_concept("my.slice", "Slice"),
    ])
    expect run_command("check w --max-new 2") == printed(1, [
      "lesson a introduces 3 concepts, and the limit is 2: string (digits, whitespace), string, my.slice",
      "0 early uses and 1 overloaded lesson.",
    ])
  })
}

test "concepts ends with the library names that a workshop uses or declares" with scenarios {
  with_empty_disk(() => {
    lessons = [
      lesson("a", "import numpy, glob\nfrom numpy import unused\nnp.pi, np.zeros", [
        ("b", "np.Inf, np.e"),
      ]),
      lesson("c", "np.zeros, glob.glob, np.e"),
    ]

    write_workshop(["numpy as np", "glob"], "numpy.pi numpy.ma.sum", lessons, [
      own_concept("z", "Set"),
    ])
    rows = run_command("concepts w").stdout.lines().map(line => line.words().list().join(" "))
    expect rows[run_command("concepts").stdout.lines().size..] == [
      "z not taught",
      "glob.glob lesson c",
      "numpy.Inf not taught",
      "numpy.e lesson c",
      "numpy.ma.sum prior knowledge",
      "numpy.pi prior knowledge",
      "numpy.zeros lesson a",
    ]
  })
}
