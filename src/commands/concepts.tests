// A workshop's own concepts, and what `concepts` prints.
import server/scenarios { CommandResult, run_command, write_file }
import ../fixtures { Concept, add_concept, lesson, own_concept, with_sample, write_workshop }
import ../main { printed, refused, with_empty_disk }

test "a workshop's own concepts are checked too" with scenarios {
  with_sample(() => {
    add_concept("sum", "Name(id='sum')")
    write_file("w/tail.py", "a = sum\n")
    expect run_command("check w") == printed(1, [
      "tail.py:1: exercise tail needs sum, which no lesson teaches",
      "1 early use and 0 overloaded lessons.",
    ])
  })
}

test "a pattern that could never match is refused, so that no exercise passes on it"
    with scenarios {
  with_sample(() => {
    for (pattern, reason) in [
      ("Call(args=Constant(value='w'))", "the field value never holds 'w'"),
      ("Call(func='print')", "the field func never holds 'print'"),
      ("Call(func=Name(id=float))", "the field id never holds float"),
      ("Call(func=Name(id='np.array'))", "the field id never holds 'np.array'"),
      ("Attribute(attr='sum'|'linalg.solve')", "the field attr never holds 'linalg.solve'"),
      ("Import(names='numpy')", "the field names never holds 'numpy'"),
      ("For(body=Call)", "the field body never holds Call"),
      ("Subscript(not slice=Tuple)", "the field slice never holds Tuple"),
      ("arg(annotation contains Name)", "the field annotation never contains Name"),
      ("Lambda(body contains Return)", "the field body never contains Return"),
      ("Call(func[1]=_)", "the field func never has a position 1"),
      ("Call(func=_(orelse=Pass))", "the field orelse never holds Pass"),
      ("Assign(type_comment=_)", "the field type_comment never holds anything"),
      ("Expression", "no code has Expression"),
      ("'print '", "no code has 'print '"),
    ] {
      add_concept("own", pattern)
      expect run_command("check w") == refused("workshop.json: concept own: {reason}, in {pattern}")
    }
  })
}

test "a refused pattern is named by its concept" with scenarios {
  with_empty_disk(() => {
    write_workshop(
      [],
      "",
      [lesson("intro", "print(1)\n")],
      [own_concept("printing", "Call(func='print')")],
    )
    expect run_command("check w") == refused(
      "workshop.json: concept printing: the field func never holds 'print', in Call(func='print')"
    )
  })
}

test "a pattern for None in a case, or for a name such as µ, finds it" with scenarios {
  with_sample(() => {
    for (pattern, code) in [
      ("MatchSingleton(value=None)", "match a:\n  case None: b"),
      ("Name(id='\u{b5}')", "a = 1\n\u{b5} = 2"),
    ] {
      add_concept("own", pattern)
      write_file("w/last.py", code)
      expect run_command("check w").stdout.contains("last.py:2: exercise last needs own,")
    }
  })
}

fn has_row(result: CommandResult, row: Str) -> Bool {
  result.exit_code == 0 and result.stdout.lines().any(line => line.words().list().join(" ") == row)
}

test "concepts lists the catalog, and where a workshop first teaches each" with scenarios {
  with_sample(() => {
    expect has_row(run_command("concepts"), "nested-loop a loop inside a loop")
    names = run_command("concepts").stdout.lines().filter_map(line => line.words().first())
    expect names.join(" ").contains(" format-spec percent-format string-operator ")
    expect has_row(run_command("concepts"), "string-operator 'a' + name and '-' * 20")

    add_concept("p", "'print'")
    listed = run_command("concepts w")
    expect has_row(listed, "number prior knowledge a number written out")
    expect has_row(listed, "list lesson lists [1, 2]")
    expect has_row(listed, "nested-loop not taught a loop inside a loop")
    expect has_row(listed, "p lesson loops")
  })
}

test "concepts lines up the catalog, then a workshop's own, then its library names" with scenarios {
  with_empty_disk(() => {
    lessons = [
      lesson("arrays", "import numpy as np\nnp.zeros(3)\n", [("change", "np.diff(x)\n")]),
      lesson("slices", "sorted(np.zeros(3)[1:])\n"),
    ]

    sorting = Concept {
      name: "sorting",
      about: "sorted(items)",
      patterns: ["Call(func=Name(id='sorted'))"],
    }

    write_workshop(["numpy as np"], "number numpy.pi", lessons, [sorting])
    taught = Map.of_pairs([
      ("number", "prior knowledge"),
      ("call", "lesson arrays"),
      ("attribute", "lesson arrays"),
      ("method-call", "lesson arrays"),
      ("import", "lesson arrays"),
      ("slicing", "lesson slices"),
    ])

    built_in = run_command("concepts").stdout.lines().map(row => {
      (name, about) = (row[..24], row[24..])
      "{name}{(taught.get(name.trim()) else "not taught").pad_end(17)}{about}"
    })

    expect run_command("concepts w") == printed(
      0,
      built_in.map(row => row[..]) + [
        "sorting                 lesson slices    sorted(items)",
        "numpy.diff              not taught",
        "numpy.pi                prior knowledge",
        "numpy.zeros             lesson arrays",
      ],
    )
  })
}
