// Reads Python files from the disk.
import io
import ./project { SourceFile }

// Returns every file below the folder that Python could import or run from there.
pub fn read_project(folder: Path) -> List<SourceFile> {
  var files = List<SourceFile>()

  // A name with a dot can't be imported, which rules out .git and a virtual environment's
  // python3.x.
  entries =
    io.walk(folder, enter: below => not below.has('.') and not below.ends_with("site-packages"))
  for entry in entries {
    stem = entry.name.strip_suffix(".py") else continue
    is_module = stem.split('/').all(part => not part.is_empty() and not part.has('.'))
    if is_module and entry.stat.kind is :file | :link {
      files.push(SourceFile { path: entry.name, contents: io.read(entry.path) })
    }
  }

  files
}

// Returns those of the wanted files that a library's folder has. One that's denied, such as a link
// out of the folder, is left out too, and the report then says that its module wasn't read.
pub fn read_library(folder: Path, wanted: [Text]) -> List<SourceFile> {
  top_names = Set.of(io.list_names(folder))
  var files = List<SourceFile>()
  for path in wanted.filter(path => top_names.has(path.cut('/').0)) {
    file = folder.inside(path) else continue
    contents = io.read(file) catch io.Error { reason: :missing | :not_folder | :denied, .. } {
      continue
    }

    files.push(SourceFile { path, contents })
  }

  files
}
