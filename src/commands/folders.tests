// Folders of examples. workshop.tests tries them with links, and with odd spellings of a path.
import server/scenarios { run_command, write_file }
import ../fixtures { basics, lesson_entry, notebook, write_files, write_workshop }
import ../main { expect_all_refuse, printed, refused, with_empty_disk }
import ./notebooks { refused_as_notebook }

const first_steps = "number string assignment call"

test "a folder stands for the examples in it" with scenarios {
  with_empty_disk(() => {
    write_workshop([], first_steps, [
      lesson_entry("loops", ["loops"], [("total", "solutions/total.py")]),
    ])
    write_files([
      ("loops/lists.py", "odds = [1, 3, 5]\n"),
      ("loops/summing.py", "for n in odds:\n    total += n\n"),
      ("loops/readings.csv", "day,reading\n1,3 mm\n"),
      ("solutions/total.py", "total = 0\nfor n in [2, 4]:\n    total += n\n"),
    ])
    expect run_command("check w") == printed(0, ["0 early uses and 0 overloaded lessons."])
  })
}

test "a folder's examples take its place in the list, sorted by character code" with scenarios {
  with_empty_disk(() => {
    write_workshop([], first_steps, [lesson_entry("tour", ["z.py", "tour/", "a.py"])])
    write_files([
      ("z.py", "import math\n"),
      ("tour/a.py", "print(a[0])\n"),
      ("tour/B.PY", "print(a[1:])\n"),
      ("tour/2.py", "print(a - b)\n"),
      ("tour/10.py", "print([a])\n"),
      ("a.py", "print(a < b)\n"),
    ])
    expect run_command("check w --max-new 3") == printed(1, [
      "lesson tour introduces 6 concepts, and the limit is 3: import, list, arithmetic, slicing, indexing, comparison",
      "0 early uses and 1 overloaded lesson.",
    ])
  })
}

test "a folder's other files and folders teach nothing" with scenarios {
  with_empty_disk(() => {
    write_workshop([], first_steps, [
      lesson_entry("lists", ["day1/lists"], [("tail", "solutions/tail.py")]),
      lesson_entry("loops", ["day1/loops/"]),
    ])
    write_files([
      ("day1/lists/make.py", "odds = [1, 3, 5]\n"),
      ("day1/lists/old/slices.py", "print(odds[1:])\n"),
      ("day1/lists/older.py/slices.py", "print(odds[1:])\n"),
      ("day1/lists/.draft.py", "print(odds[0])\n"),
      ("day1/lists/make.py.bak", "for n in odds:\n    print(n)\n"),
      ("day1/lists/make.ipynb", notebook("odds[0]")),
      ("day1/loops/each.py", "for n in odds:\n    print(n)\n"),
      ("solutions/tail.py", "print(odds[0])\nfor n in odds[1:]:\n    print([n])\n"),
    ])
    expect run_command("check w") == printed(1, [
      "solutions/tail.py:1: exercise tail needs indexing, which no lesson teaches",
      "solutions/tail.py:2: exercise tail needs slicing, which no lesson teaches",
      "solutions/tail.py:2: exercise tail needs for-loop, which isn't taught until lesson loops",
      "3 early uses and 0 overloaded lessons.",
    ])
  })
}

test "a folder's examples import libraries and teach their names" with scenarios {
  with_empty_disk(() => {
    write_workshop(["numpy as np", "matplotlib.pyplot", "glob"], basics, [
      lesson_entry("first", ["first"]),
      lesson_entry("arrays", ["arrays"], [("own-plot", "solutions/own-plot.py")]),
      lesson_entry("files", ["files.py"]),
      lesson_entry("plots", ["plots"], [("spread", "solutions/spread.py")]),
    ])
    write_files([
      ("first/load.py", "import numpy as np\nprint(np.loadtxt('a.csv'))\n"),
      ("arrays/1_load.py", "data = np.loadtxt('a.csv')\n"),
      ("arrays/2_stats.py", "print(np.std(data, axis=0), np.mean(data))\n"),
      (
        "solutions/own-plot.py",
        "from matplotlib.pyplot import plot, show\nplot(np.std(data, axis=0))\nshow()\n",
      ),
      ("files.py", "import glob\nprint(glob.glob('*.csv'))\n"),
      (
        "plots/line.py",
        "import matplotlib.pyplot\nmatplotlib.pyplot.plot(data)\nmatplotlib.pyplot.show()\n",
      ),
      ("solutions/spread.py", "print(numpy.std(numpy.loadtxt('b.csv')))\n"),
    ])
    expect run_command("plan w own-plot spread --max-new 2") == printed(0, [
      "1. lesson arrays: numpy (loadtxt, mean, std), keyword-argument",
      "2. exercise spread",
      "3. lesson plots: matplotlib (pyplot.plot, pyplot.show)",
      "4. exercise own-plot",
      "This takes 2 of 4 lessons.",
    ])
  })
}

test "a folder that gives no example is refused" with scenarios {
  with_empty_disk(() => {
    write_workshop([], first_steps, [
      lesson_entry("filters", ["intro.py"], [("one", "intro.py")]),
      lesson_entry("second", ["intro.py", "tables"]),
    ])
    write_files([
      ("intro.py", "x = 1\n"),
      ("tables/readings.csv", "1,2\n"),
      ("tables/old/load.py", "x = 2\n"),
    ])
    expect_all_refuse(
      "tables: the folder has no examples, which are .py files other than solutions"
    )
  })
}

test "an example that's refused is named with its folder" with scenarios {
  with_empty_disk(() => {
    write_workshop([], first_steps, [
      lesson_entry("filters", [each("loops", "loops/")], [("one", "one.py")]),
    ])
    write_files([("loops/a.py", "x = 1\n"), ("loops/b.py", "x = 1\nfor n in\n"), ("one.py", "")])
    expect_all_refuse("loops/b.py:2: invalid syntax")
    write_file("w/loops/b.py", notebook("x = 1"))
    expect run_command("check w") == refused_as_notebook("loops/b.py")
    write_file("w/loops/b\n.py", "")
    expect run_command("check w")
      == refused(`loops/b\x0a.py: an example's name has to be UTF-8, with no control characters`)
  })
}

test "a solution that's kept in a folder teaches nothing, unless it's listed by name"
    with scenarios {
  with_empty_disk(() => {
    write_files([
      ("lists/make.py", "odds = [1, 3, 5]\n"),
      ("lists/tail.py", "print(odds[1:])\n"),
      ("lists/first.py", "print(odds[0])\n"),
    ])

    later = lesson_entry("later", [], [("first", "./lists/first.py")])
    write_workshop([], first_steps, [
      lesson_entry("lists", ["lists"], [("tail", "lists/tail.py")]),
      later,
    ])
    expect run_command("check w") == printed(1, [
      "lists/tail.py:1: exercise tail needs slicing, which no lesson teaches",
      "./lists/first.py:1: exercise first needs indexing, which no lesson teaches",
      "2 early uses and 0 overloaded lessons.",
    ])

    write_file("w/lists/copy.py", "print(odds[0])\n")
    lists = lesson_entry("lists", ["lists", "lists/tail.py"], [("tail", "lists/tail.py")])
    write_workshop([], first_steps, [lists, later])
    expect run_command("check w") == printed(0, ["0 early uses and 0 overloaded lessons."])
  })
}

test "an earlier lesson's solution teaches in the lesson that lists it by name" with scenarios {
  with_empty_disk(() => {
    write_workshop([], "call", [
      lesson_entry("one", ["one"], [("copy", "two/recap.py")]),
      lesson_entry("two", ["two", "two/recap.py"], [("again", "two/again.py")]),
    ])
    write_files([
      ("one/a.py", "print(x)\n"),
      ("two/b.py", "print(y)\n"),
      ("two/recap.py", "print(x[:])\n"),
      ("two/again.py", "print(y[:])\n"),
    ])
    expect run_command("check w") == printed(1, [
      "two/recap.py:1: exercise copy needs slicing, which isn't taught until lesson two",
      "1 early use and 0 overloaded lessons.",
    ])
  })
}

test "an exercise's test that's kept in a folder is an example, and teaches" with scenarios {
  with_empty_disk(() => {
    write_workshop([], "number call", [
      lesson_entry("lists", ["lists/"], [("tail", "./lists/tail.py")]),
    ])
    write_files([
      ("lists/make.py", "print([1, 3])\n"),
      ("lists/test_tail.py", "assert tail\n"),
      ("lists/tail.py", "assert odds\nprint(odds[1:])\n"),
    ])
    expect run_command("check w") == printed(1, [
      "./lists/tail.py:2: exercise tail needs slicing, which no lesson teaches",
      "1 early use and 0 overloaded lessons.",
    ])
  })
}
