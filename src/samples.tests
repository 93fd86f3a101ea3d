// Builds small projects for the other tests.
import ./project { Project, SourceFile }
import ./timings { Timings }

// Splits a listing in which each file begins with a line such as "# app.py".
pub fn files_of(listing: Str) -> List<SourceFile> {
  var files = List<SourceFile>()
  for line in listing.lines() {
    if line.strip_prefix("# ") is some(path) and path.ends_with(".py") {
      files.push(SourceFile { path, contents: [] })
    } else {
      files[files.size - 1].contents.extend("{line}\n")
    }
  }

  files
}

// The entry is app.py.
pub fn project_of(listing: Str, timings: Timings = Timings {}) -> Project {
  Project(files_of(listing), timings, "app")
}

// Makes a record's text from entries such as "ui.py Window.show". A path alone shows it loading.
pub fn trace_of(entries: [Str]) -> Text {
  lines = entries.map(entry => {
    (path, funcname) = entry.cut(' ')
    "filename: {path}, modulename: any, funcname: {funcname else "<module>"}\n"
  })

  lines.join("")
}
