// taught COMMAND WORKSHOP
//
// Exits with 0 if all is well, 1 if it found problems in the course, and 2 if it couldn't tell.
import cli
import io
import system
import ./catalog { Catalog }
import ./pace { Limit }
import ./reports { Report }
import ./syntax { Python }
import ./workshop { Workshop }

// Checks that a workshop's exercises use only ideas that have already been taught.
data Options {
  max_new: Limit?,  // the most concepts that one lesson may introduce
  command: Command,
}

// A workshop is a folder that has a workshop.json.
type Command =
  | check(workshop: cli.File)  // report early uses, and lessons that introduce too much
  | skip(workshop: cli.File, lessons: Names)  // show what breaks without these lessons
  | plan(workshop: cli.File, exercises: Names)  // propose a course for these exercises
  | concepts(workshop: cli.File?)  // list the catalog, and where a workshop teaches each concept

type Names = List<Text> where not it.is_empty()

Options is cli.Cli { max_new as "--max-new N", command as "COMMAND" }

fn run(options: Options) -> Report {
  // No command answers for a workshop whose fragments haven't passed.
  claim if succeeds {
    after workshop.load(_, _) returned _ { Workshop.check_fragments returned _ }
  }

  limit = options.max_new
  match options.command {
    :check(folder) => report_on(folder, limit, loaded => reports.check(loaded))
    :skip(folder, lessons) => report_on(folder, limit, loaded => reports.skip(loaded, lessons))
    :plan(folder, exercises) => report_on(folder, limit, loaded => reports.plan(loaded, exercises))
    :concepts(some(folder)) => report_on(folder, limit, loaded => reports.concepts(loaded))
    :concepts(none) => reports.built_in_concepts(Catalog.built_in(Python.kinds()))
  }
}

fn report_on<E>(
  folder: cli.File,
  limit: Limit?,
  command: fn(Workshop) -> Report fails E,
) -> Report {
  loaded = workshop.load(folder.path(), limit)

  // The report is made first, since a command refuses an unknown lesson or exercise as it does so,
  // and a fragment's refusal has to come after every other.
  report = command(loaded)
  loaded.check_fragments()
  report
}

fn give_up(message: Str) -> u8 { io.report(2, "taught: {system.unquoted_line(message)}") }

fn main() -> u8 {
  // It never skips a command that it could read.
  claim cli.read called
  claim after cli.read(_, _, _, _, _) returned _ { run called }

  // Unless it gives up, it prints the whole report and nothing else, and exits with its verdict.
  claim if run called and result != 2 {
    any run(_) returned report {
      io.printed() == report.text and result == if report.has_problems { 1 } else { 0 }
    }
  }

  options = cli.read<Options>("taught") catch e { return cli.report(e) }
  report = run(options) catch e {
    return match e {
      workshop.InvalidWorkshop(invalid) => give_up(invalid.message)
      reports.UnknownName(unknown) => give_up(unknown.message)
    }
  }

  io.with_stdout(add => add(report.text)) catch e {
    return give_up("the output is incomplete: {e}")
  }

  if report.has_problems { 1 } else { 0 }
}
