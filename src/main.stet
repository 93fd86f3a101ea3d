// defer-imports SOURCE TIMES --entry MODULE
//
// Reads a Python program and its modules' load times, and prints a plan of imports to postpone.
import cli
import io
import printf
import system
import ./advice { Advice, Marks, Refusal }
import ./caveats
import ./explain
import ./minimum { Minimum }
import ./project { Project }
import ./record { Record }
import ./report
import ./sources
import ./timings

// Plans which of a Python program's imports to postpone until first use.
data Options {
  source: cli.File,  // the folder that the program's imports start from
  times: cli.File,  // a log of python -X importtime, or a CSV of module,ms
  entry: Text,  // the module or file in SOURCE that starts the program
  side_effects: List<Text>,  // a module or package that has to stay put
  after_startup: List<Text>,  // a function that only runs later, such as app.Window.on_*
  records: List<cli.File>,  // what python -m trace --listfuncs printed for a run of startup
  libraries: List<cli.File>,  // a folder such as site-packages, to see what libraries import
  min_saving: Minimum = Minimum {},  // leave out the steps that save fewer milliseconds
  explain: Bool,  // also say why each remaining import stays
}

Options is cli.Cli {
  source as "SOURCE",
  times as "TIMES",
  entry as "--entry MODULE",
  side_effects as "--side-effects MODULE",
  after_startup as "--after-startup FUNCTION",
  records as "--ran FILE",
  libraries as "--library FOLDER",
  min_saving as "--min-saving MS"
}

fn plan_lines(options: Options) -> List<Text> {
  // If I mark a library that my CSV lists, I only get a plan if startup has a route to it.
  claim before report.plan_lines(shown) {
    every name in options.side_effects { not shown.may_drop(name) }
  }

  // No step in my plan saves less than the minimum that I gave.
  claim before report.plan_lines(shown) {
    every step in shown.plan.steps { step.micros >= options.min_saving.micros }
  }

  files = sources.read_project(options.source.path())

  // A log may have the program's own messages in it, in any encoding.
  measured = timings.parse(io.read(options.times.path()).utf8_lossy()) catch timings.Invalid(e) {
    fail Refusal { message: "{options.times.text()}: {e.message}" }
  }

  var program = Project(files, measured, options.entry) catch _ {
    fail Refusal { message: "--entry {options.entry} isn't in {options.source.text()}" }
  }

  libraries = options.libraries.map(folder => sources.Library(folder.path()))
  program.read_libraries(name => sources.find_module(libraries, name))

  marks = Marks {
    after_startup: options.after_startup,
    side_effects: options.side_effects,
    record: read_records(program, options.records),
  }

  found = Advice(program, marks, options.min_saving.micros)
  if found.first_unrouted(marks.side_effects) is some(name) {
    fail Refusal {
      message: "--side-effects {name} is in the CSV, but no startup route to it was found. "
        + "Give a log of -X importtime, or --library, to show what loads it",
    }
  }

  staying: List<Text> = if options.explain { explain.lines(found) } else { [] }
  report.plan_lines(found) + staying + caveats.lines(found, marks)
}

fn read_records(program: Project, files: [cli.File]) -> Record {
  var merged = Record {}
  for file in files {
    // A record has the program's own output in it too.
    found = Record(program, io.read(file.path()).utf8_lossy())
    if not found.loaded.has(program.entry) {
      entry = program.modules[program.entry].path else panic("the entry has a file")
      fail Refusal {
        message: "{file.text()}: it doesn't show {entry} loading. "
          + "Give the output of python -m trace --listfuncs",
      }
    }

    merged.add(found)
  }

  merged
}

fn report_error(exit_code: u8, message: Str) -> u8 {
  io.report(exit_code, "defer-imports: {system.unquoted_line(message)}")
}

fn main() -> u8 {
  options = cli.read<Options>("defer-imports") catch e { return cli.report(e) }
  lines = plan_lines(options) catch failure {
    return match failure {
      Refusal(e) => report_error(1, e.message)
      io.Error(e) => report_error(2, "{e}")
    }
  }

  output = lines.map(line => "{printf.replace_control_chars(line)}\n").join("")
  io.write_stdout(output) catch e { return report_error(3, "the output is incomplete: {e}") }
  0
}
