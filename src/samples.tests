// Builds and plans small projects for the other tests.
import ./advice { Advice, Marks }
import ./names { Names }
import ./project { Project, SourceFile }
import ./record { Record }
import ./startup { Startup }
import ./timings { Timings }

// Splits a listing in which each file begins with a line such as "# app.py".
pub fn files_of(listing: Str) -> List<SourceFile> {
  var files = List<SourceFile>()
  for line in listing.lines() {
    if line.strip_prefix("# ") is some(path) and path.ends_with(".py") {
      files.push(SourceFile { path, contents: [] })
    } else {
      files[files.size - 1].contents.extend("{line}\n")
    }
  }

  files
}

// The entry is app.py.
pub fn project_of(listing: Str, timings: Timings = Timings {}) -> Project {
  Project(files_of(listing), timings, "app")
}

// Makes a record's text from entries such as "ui.py Window.show". A path alone shows it loading.
pub fn trace_of(entries: [Str]) -> Text {
  lines = entries.map(entry => {
    (path, funcname) = entry.cut(' ')
    "filename: {path}, modulename: any, funcname: {funcname else "<module>"}\n"
  })

  lines.join("")
}

pub const small_times = "module,ms\na,1\nb,1\nhooks,1\nkit,1\nheavy,1"

// The modules that a plan saves. The listing begins with app.py's source. If there's a `ran`, the
// record has those entries and shows app.py loading.
pub fn saved(
  listing: Str,
  side_effects: [Text] = [],
  measured: Str = small_times,
  ran: [Str]? = none,
) -> List<Text> {
  program = project_of("# app.py\n{listing}", timings.parse(measured))
  text = if ran is some(entries) { trace_of(["app.py"]) + trace_of(entries) } else { "" }
  saved_by(Advice(program, Marks { side_effects, record: Record(program, text) }))
}

pub fn saved_by(advice: Advice) -> List<Text> {
  ids = advice.plan.steps.flat_map(step => step.saved)
  ids.map(id => advice.evidence.project.modules[id].name).sorted()
}

// The functions that may run during startup. The listing begins with app.py's source.
pub fn running(listing: Str, after_startup: [Text] = [], ran: [Str] = []) -> List<Text> {
  names = Names(project_of("# app.py\n{listing}"))
  functions = Startup(names, after_startup, Record(names.project, trace_of(ran)))
    .scopes()
    .filter(code => names.project.scope(code).kind is :function)
  functions.map(code => names.project.full_name(code)).sorted()
}
