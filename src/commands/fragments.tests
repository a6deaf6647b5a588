// A fragment is a file that uses a name without giving it a meaning.
import random { Rng }
import server/scenarios { run_command }
import ../fixtures { basics, lesson, write_workshop }
import ../main { expect_all_refuse, printed, refused, with_empty_disk }
import ./libraries { short_name_refusal }

test "a fragment's names stand for their modules, unless it gives them another meaning"
    with scenarios {
  with_empty_disk(() => {
    write_workshop(["numpy as np", "matplotlib.pyplot as plt", "time"], basics, [
      lesson(
        "intro",
        "import time\nimport numpy as np\nfrom matplotlib import pyplot\npyplot.plot(np.random.rand(3))",
      ),
      lesson("clocks", "time = Clock()\ntime.sleep(1)", [
        ("fragment", "plt.plot(numpy.random.rand(5))\nplt.show()"),
        ("noise", "help(np)\nprint([np.random.default_rng(1).normal()], np.e)"),
        ("pause", "time.sleep(2)"),
        ("mine", "import autograd.numpy as np\nplt = np.zeros(3)\nprint(plt.mean())"),
      ]),
    ])
    expect run_command("check w") == printed(1, [
      "fragment.py:2: exercise fragment needs matplotlib.pyplot.show, which no lesson teaches",
      "noise.py:2: exercise noise needs list, which no lesson teaches",
      "noise.py:2: exercise noise needs numpy.e, which no lesson teaches",
      "noise.py:2: exercise noise needs numpy.random.default_rng, which no lesson teaches",
      "pause.py:1: exercise pause needs time.sleep, which no lesson teaches",
      "5 early uses and 0 overloaded lessons.",
    ])
  })
}

fn fragment_refusal(place: Str, name: Str, origin: Str, importer: Str) -> Text {
  "{place}: {name} may stand for {origin}, as it does in {importer}, so import it here"
}

test "a fragment is refused if it uses a name that another file imports as something else"
    with scenarios {
  with_empty_disk(() => {
    write_workshop(["glob"], basics, [
      lesson("filters", "from glob import glob\nprint(glob('*.csv'))", [
        ("one", "pattern = '*.txt'\nprint(glob(pattern))"),
      ]),
    ])
    expect_all_refuse(fragment_refusal("one.py:2", "glob", "glob.glob", "filters.py"))

    write_workshop(["datetime"], basics, [
      lesson("filters", "print(datetime.now())", [("one", "")]),
      lesson("dates", "from datetime import datetime\nprint(datetime.now())"),
    ])
    expect_all_refuse(fragment_refusal("filters.py:1", "datetime", "datetime.datetime", "dates.py"))

    write_workshop(["numpy"], basics, [
      lesson("filters", "import numpy as np\nx = np.zeros(3)", [
        ("one", "x = 1\nprint(x)\nprint(np.diff(x))"),
      ]),
    ])
    expect_all_refuse(fragment_refusal("one.py:3", "np", "numpy", "filters.py"))
  })
}

test "a name that another file imports is accepted if it's listed, imported or the file's own"
    with scenarios {
  with_empty_disk(() => {
    write_workshop(["datetime", "pathlib.Path as Path"], basics, [
      lesson("dates", "from datetime import datetime\nprint(datetime.now())", [
        ("stamp", "from datetime import datetime\nstamp = datetime.now()"),
      ]),
      lesson("paths", "from pathlib import Path\nprint(Path.home())", [
        ("home", "datetime = 'today'\nprint(Path.home(), datetime)"),
      ]),
    ])
    expect run_command("plan w stamp home") == printed(0, [
      "1. lesson dates: datetime (datetime.now)",
      "2. exercise stamp",
      "3. lesson paths: pathlib (Path.home)",
      "4. exercise home",
      "This takes 2 of 2 lessons.",
    ])
  })
}

test "every other refusal comes before a fragment's" with scenarios {
  with_empty_disk(() => {
    first = lesson("filters", "np.pi", [("one", "import numpy as np")])
    write_workshop(["numpy"], basics, [first, lesson("last", "for")])
    expect_all_refuse("last.py:1: invalid syntax")
    write_workshop(["numpy", "glob"], basics, [first])
    expect_all_refuse("workshop.json: libraries: no file imports glob, so it may be misspelled")
    write_workshop(["numpy as pn"], basics, [first])
    expect_all_refuse(short_name_refusal("numpy", "pn"))
    write_workshop(["numpy"], basics, [first])
    expect run_command("skip w two") == refused("the workshop has no lesson called two")
    expect run_command("plan w two") == refused("the workshop has no exercise called two")
    expect_all_refuse(fragment_refusal("filters.py:1", "np", "numpy", "one.py"))
  })
}

test "a misspelled exercise is refused before the fragment that it was meant for" with scenarios {
  with_empty_disk(() => {
    write_workshop(["numpy"], "", [
      lesson("arrays", "import numpy as np\n", [("change", "np.diff(x)\n")]),
    ])
    expect run_command("plan w chnage") == refused("the workshop has no exercise called chnage")
  })
}

test "a fragment isn't refused for a name in an annotation, or one that no file imports"
    with scenarios {
  with_empty_disk(() => {
    write_workshop(["numpy"], "{basics} type-hint", [
      lesson("a", "import numpy as np\nfrom math import pi", [
        ("b", "x: np.ndarray = pn.diff(pi, y.np)"),
      ]),
    ])
    expect run_command("check w") == printed(0, ["0 early uses and 0 overloaded lessons."])
  })
}

// Each line gives a name a meaning. `origin` is what it imports from a listed library, if anything.
table Meaning  | bound: Str | line: Str                      | origin: Str {
  whole        | "np"       | "import numpy as np"           | "numpy"
  inner_module | "np"       | "import numpy.ma as np"        | "numpy.ma"
  unlisted     | "np"       | "import cupy as np"            | ""
  variable     | "np"       | "np = 1"                       | ""
  library      | "glob"     | "import glob"                  | "glob"
  namesake     | "glob"     | "from glob import glob"        | "glob.glob"
  parameter    | "glob"     | "lambda glob: 1"               | ""
  renamed      | "d"        | "from numpy import diff as d"  | "numpy.diff"
  nested       | "d"        | "if a: from numpy import d"    | "numpy.d"
  relative     | "d"        | "from .numpy import diff as d" | ""
}

// It uses a name on each of its first lines, and then gives some names a meaning.
type Script { name: Text, used: List<Text>, meanings: List<Meaning> }

fn draw_script(edit rng: Rng, name: Str) -> Script {
  names: List<Text> = ["np", "glob", "d"]
  used = rng.sample(names, rng.below(3))
  meanings = rng.sample(Meaning.all, rng.below(4))
  Script { name, used, meanings: Map.of(meanings, meaning => (meaning.bound, meaning)).values() }
}

fn Script.is_free(self, name: Str) -> Bool { not @meanings.any(meaning => meaning.bound == name) }

fn Script.code(self) -> Text {
  (@used.map(name => "{name}.f(a)") + @meanings.map(meaning => Text(meaning.line))).join("\n")
}

// Each pair of scripts is a lesson's example and its exercise's solution.
fn write_scripts(scripts: [Script], lists_np: Bool) {
  lessons = scripts.chunks(2)
    .map(pair => lesson(pair[0].name, pair[0].code(), [(pair[1].name, pair[1].code())]))
  entry = if lists_np { "numpy as np" } else { "numpy" }
  last = lesson("imports", "import glob, {entry}")
  write_workshop(["glob", entry], basics, lessons + [last])
}

// The model: README.md's rule, worked out from how the scripts were drawn.
fn first_fragment_refusal(scripts: [Script], lists_np: Bool) -> Text? {
  for script in scripts {
    for at, name in script.used {
      for other in scripts {
        for meaning in other.meanings {
          is_listed = meaning == :library or (meaning == :whole and lists_np)
          if script.is_free(name)
              and meaning.bound == name
              and meaning.origin != ""
              and not is_listed {
            place = "{script.name}.py:{at + 1}"
            return fragment_refusal(place, name, meaning.origin, "{other.name}.py")
          }
        }
      }
    }
  }

  none
}

test "a fragment is refused, or is read just as it would be with the other files' imports" (
  seed: u64,
  lists_np: Bool,
) with scenarios {
  var rng = random.new(seed)
  scripts = List.filled_by(2 * rng.between(1, 2), at => draw_script(edit rng, "s{at}"))
  with_empty_disk(() => {
    write_scripts(scripts, lists_np)
    answer = run_command("check w")
    if first_fragment_refusal(scripts, lists_np) is some(message) {
      expect answer == refused(message)
      return
    }

    imports = scripts.flat_map(script => script.meanings).filter(meaning => meaning.origin != "")
    completed = scripts.map(script => {
      missing =
        imports.filter(meaning => script.used.has(meaning.bound) and script.is_free(meaning.bound))
      Script { ..script, meanings: script.meanings + missing }
    })

    write_scripts(completed, lists_np)
    expect answer.stderr == "" and answer == run_command("check w")
  })
}
