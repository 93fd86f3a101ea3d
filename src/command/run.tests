// The tests in this folder run the real main, and the real Python, on a simulated machine.
import server/scenarios { CommandResult, run_command, write_file }
import ../main
import ../samples { files_of }

// Runs the command on a listing's files, which go in src. If a path is listed twice, the last one
// counts. The records are saved as ran0, ran1 and so on.
pub fn run(
  listing: Str,
  times: Str,
  options: Str = "",
  entry: Str = "app",
  records: [Text] = [],
  source: Str = "src",
) -> CommandResult {
  var result = CommandResult {}
  scenarios.run(main.main, autostart: false, files: [("times", times)], () => {
    for file in files_of(listing) { write_file("src/{file.path}", file.contents) }
    var command = "{source} times --entry {entry} {options}"
    for at, text in records {
      write_file("ran{at}", text)
      command.add(" --ran ran{at}")
    }

    result = run_command(command)
  })

  result
}

pub fn csv(rows: [Str]) -> Text { "module,ms\n{rows.join("\n")}" }

pub fn refused(exit_code: u8, message: Str) -> CommandResult {
  CommandResult { exit_code, stderr: "defer-imports: {message}\n" }
}

pub fn notes_of(result: CommandResult) -> Text { result.stdout.cut_text("Notes:\n").1 else "" }

pub const no_saving = "No import that can move would save any of that.\n"

// A small program for the tests that need no particular one.
pub const preview = """
  # app.py
  import window
  from converters import audio, mesh, texture

  def open_model(path):
      return mesh.convert(path), texture.convert(path)

  def open_image(path):
      return texture.convert(path)

  def open_sound(path):
      return audio.convert(path)

  if __name__ == "__main__":
      window.show(on_drop=open_sound)
  # window.py
  def show(on_drop): pass
  # converters/__init__.py
  # converters/audio.py
  def convert(path): pass
  # converters/mesh.py
  import numpy.linalg
  def convert(path): return numpy.linalg.inv(path)
  # converters/texture.py
  import numpy.linalg
  def convert(path): return numpy.linalg.norm(path)

  """

pub const preview_times = """
  module,ms
  window,40
  converters,1
  converters.audio,30
  converters.mesh,20
  converters.texture,10
  numpy,150
  numpy.linalg,50.5
  """
