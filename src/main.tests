// These tests run the real main, and the real Python, on a simulated machine.
import server/scenarios { CommandResult, run_command, write_file }
import ./samples { files_of }

const preview = """
  # app.py
  import window
  from converters import audio, mesh, texture

  def open_model(path):
      return mesh.convert(path), texture.convert(path)

  def open_image(path):
      return texture.convert(path)

  def open_sound(path):
      return audio.convert(path)

  if __name__ == "__main__":
      window.show(on_drop=open_sound)
  # window.py
  def show(on_drop): pass
  # converters/__init__.py
  # converters/audio.py
  def convert(path): pass
  # converters/mesh.py
  import numpy.linalg
  def convert(path): return numpy.linalg.inv(path)
  # converters/texture.py
  import numpy.linalg
  def convert(path): return numpy.linalg.norm(path)
  """

const times = """
  module,ms
  window,40
  converters,1
  converters.audio,30
  converters.mesh,20
  converters.texture,10
  numpy,150
  numpy.linalg,50.5
  """

fn with_preview(scene: fn()) {
  scenarios.run(main, autostart: false, files: [("times", times)], () => {
    for file in files_of(preview) { write_file("src/{file.path}", file.contents) }
    scene()
  })
}

fn refused(exit_code: u8, message: Str) -> CommandResult {
  CommandResult { exit_code, stderr: "defer-imports: {message}\n" }
}

test "a ranked plan names each function, and the moves that each module needs" with scenarios {
  stdout = """
    Startup loads 8 modules in 301.500 ms.
    Moving 3 imports saves 261.500 ms, which leaves 40.000 ms.

    Step 1: move 2 imports together to save 230.500 ms (230.500 ms so far)
      [1] app.py:2: from converters import mesh
          into open_model (line 4)
      [2] app.py:2: from converters import texture
          into open_model (line 4)
          into open_image (line 7)
      Kept out only by [1] [2] together:
          200.500 ms  2 modules of numpy
      Kept out by [1]:
           20.000 ms  converters.mesh
      Kept out by [2]:
           10.000 ms  converters.texture

    Step 2: move 1 import to save 31.000 ms (261.500 ms so far)
      [3] app.py:2: from converters import audio
          into open_sound (line 10)
      Kept out by [3]:
           30.000 ms  converters.audio
      Kept out only by [1] [2] [3] together:
            1.000 ms  converters

    """

  with_preview(() => {
    expect run_command("src times --entry app.py --after-startup app.open_*")
      == CommandResult { stdout }
  })
}

test "a mistake in the inputs is reported, with no plan" with scenarios {
  with_preview(() => {
    expect run_command("nowhere times --entry app")
      == refused(2, "\"nowhere\": no such file or folder")
    expect run_command("src times --entry main") == refused(1, "--entry main isn't in src")
    expect run_command("src times --entry app --after-startup app.close")
      == refused(1, "--after-startup app.close matches no function")
    write_file("times", "module,ms\n")
    expect run_command("src times --entry app") == refused(1, "times: it has no load times")
  })
}

test "a file that Python can't parse only stops the plan if startup loads it" with scenarios {
  with_preview(() => {
    write_file("src/old.py", "x = = 1")
    expect run_command("src times --entry app").exit_code == 0
    write_file("src/window.py", "import_module(name)")
    expect run_command("src times --entry app").stdout.contains("Skipped old.py:1")
    write_file("src/window.py", "import old")
    expect run_command("src times --entry app") == refused(1, "old.py:1: invalid syntax")
  })
}

test "a plan may be empty" with scenarios {
  stdout =
    "Startup loads 8 modules in 301.500 ms.\nNo import that can move would save any of that.\n"
  with_preview(() => {
    expect run_command("src times --entry app --side-effects converters --side-effects numpy")
      == CommandResult { stdout }
  })
}

test "a library's source shows a route that the times don't" with scenarios {
  with_preview(() => {
    write_file("src/window.py", "import plots\ndef show(on_drop): plots.figure()")
    write_file("times", "{times}\nplots,5\nplots.axes,5")
    write_file("site/plots/__init__.py", "from . import axes")
    write_file("site/plots/axes.py", "def later(): import numpy.linalg")
    expect run_command("src times --entry app --library site").stdout.contains("saves 230.500 ms")

    write_file("site/plots/axes.py", "import numpy.linalg")
    expect run_command("src times --entry app --library site").stdout.contains("saves 30.000 ms")
    expect run_command("src times --entry app --library sight")
      == refused(2, "\"sight\": no such file or folder")
  })
}

test "notes say what the planner couldn't see" with scenarios {
  notes = """
      - Up to 31.000 ms more can be saved if these functions only run later: app.open_sound. Name those that do with --after-startup.
      - 200.500 ms of the saving is in libraries. It assumes that they aren't also imported by qt, whose source wasn't read (see --library).
      - No time was measured for theme, so none is counted.
      - Skipped old.py:1: invalid syntax.
      - SOURCE has an __init__.py. If it's a package, give the folder above it instead.

    """

  with_preview(() => {
    write_file("src/window.py", "import qt, theme")
    write_file("src/old.py", "x = = 1")
    write_file("src/__init__.py", "")
    write_file("times", "{times}\nqt,5")
    expect run_command("src times --entry app").stdout.cut_text("Notes:\n").1 == notes

    write_file("src/old.py", "import_module(name)")
    expect run_command("src times --entry old").stdout
      .contains("- old.py:1 imports a computed name.")
  })
}

test "--explain says why each remaining import stays" with scenarios {
  app = """
    import hooks, base, theme, spare, window
    class App(base.App): pass
    def main(): paint()
    def paint(): theme.load()
    if __name__ == "__main__": main()
    window.show()
    """

  staying = """
      app.py:1: import hooks
          leads to hooks, which is marked as having side effects
      app.py:1: import base
          is needed by a base class, at app.py:2
      app.py:1: import theme
          is used at app.py:4, in a function that startup may call: top level of app > app.main > app.paint
      app.py:1: import spare
          is never used, so it may be there for its side effects
      app.py:1: import window
          is needed by a top-level statement, at app.py:6
      window.py:1: import theme
          could move, but app loads theme anyway

    """

  with_preview(() => {
    write_file("src/app.py", app)
    write_file("src/window.py", "import theme\ndef restyle(): theme.load()")
    output = run_command("src times --entry app --side-effects hooks --explain").stdout
    expect output.cut_text("\nNotes:").0.cut_text("Imports that stay:\n").1 == staying
  })
}
