// Reads Python files from the disk.
import io
import ./project { SourceFile }

// Returns every file below the folder that Python could import or run from there.
pub fn read_project(folder: Path) -> List<SourceFile> {
  var files = List<SourceFile>()

  // A name with a dot can't be imported, which rules out .git and a virtual environment's
  // python3.x.
  entries =
    io.walk(folder, enter: below => not below.has('.') and not below.ends_with("site-packages"))
  for entry in entries {
    stem = entry.name.strip_suffix(".py") else continue
    is_module = stem.split('/').all(part => not part.is_empty() and not part.has('.'))
    if is_module and entry.stat.kind is :file | :link {
      files.push(SourceFile { path: entry.name, contents: io.read(entry.path) })
    }
  }

  files
}

// A folder such as site-packages.
pub type Library { folder: Path, top_names: Set<Text> }

pub fn Library.new(folder: Path) -> Library {
  Library { folder, top_names: Set.of(io.list_names(folder)) }
}

// Returns a module's file from the first library that has one, where a package hides a file of the
// same name. One that's denied, such as a link out of the folder, is left out, and the report then
// says that its module wasn't read.
pub fn find_module(libraries: [Library], name: Str) -> SourceFile? {
  stem = name.replace(".", "/")
  for library in libraries {
    for path in ["{stem}/__init__.py", "{stem}.py"] {
      if not library.top_names.has(path.cut('/').0) { continue }
      file = library.folder.inside(path) else continue
      contents = io.read(file) catch io.Error { reason: :missing | :not_folder | :denied, .. } {
        continue
      }

      return SourceFile { path, contents }
    }
  }

  none
}
