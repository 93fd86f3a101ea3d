// These tests run the real main, and the real Python, on a simulated machine.
import server/scenarios { CommandResult, run_command, write_file }
import ./samples { files_of, trace_of }

const preview = """
  # app.py
  import window
  from converters import audio, mesh, texture

  def open_model(path):
      return mesh.convert(path), texture.convert(path)

  def open_image(path):
      return texture.convert(path)

  def open_sound(path):
      return audio.convert(path)

  if __name__ == "__main__":
      window.show(on_drop=open_sound)
  # window.py
  def show(on_drop): pass
  # converters/__init__.py
  # converters/audio.py
  def convert(path): pass
  # converters/mesh.py
  import numpy.linalg
  def convert(path): return numpy.linalg.inv(path)
  # converters/texture.py
  import numpy.linalg
  def convert(path): return numpy.linalg.norm(path)

  """

const preview_times = """
  module,ms
  window,40
  converters,1
  converters.audio,30
  converters.mesh,20
  converters.texture,10
  numpy,150
  numpy.linalg,50.5
  """

// Runs the command on a listing's files, which go in src. If a path is listed twice, the last one
// counts. The records are saved as ran0, ran1 and so on.
fn run(
  listing: Str,
  times: Str,
  options: Str = "",
  entry: Str = "app",
  records: [Text] = [],
  source: Str = "src",
) -> CommandResult {
  var result = CommandResult {}
  scenarios.run(main, autostart: false, files: [("times", times)], () => {
    for file in files_of(listing) { write_file("src/{file.path}", file.contents) }
    var command = "{source} times --entry {entry} {options}"
    for at, text in records {
      write_file("ran{at}", text)
      command.add(" --ran ran{at}")
    }

    result = run_command(command)
  })

  result
}

fn csv(rows: [Str]) -> Text { "module,ms\n{rows.join("\n")}" }

fn refused(exit_code: u8, message: Str) -> CommandResult {
  CommandResult { exit_code, stderr: "defer-imports: {message}\n" }
}

test "a ranked plan names each function, and the moves that each module needs" with scenarios {
  stdout = """
    Startup loads 8 modules in 301.500 ms.
    Moving 3 imports saves 261.500 ms, which leaves 40.000 ms.

    Step 1: move 2 imports together to save 230.500 ms (230.500 ms so far)
      [1] app.py:2: from converters import mesh
          into open_model (line 4)
      [2] app.py:2: from converters import texture
          into open_model (line 4)
          into open_image (line 7)
      Kept out only by [1] [2] together:
          200.500 ms  2 modules of numpy
      Kept out by [1]:
           20.000 ms  converters.mesh
      Kept out by [2]:
           10.000 ms  converters.texture

    Step 2: move 1 import to save 31.000 ms (261.500 ms so far)
      [3] app.py:2: from converters import audio
          into open_sound (line 10)
      Kept out by [3]:
           30.000 ms  converters.audio
      Kept out only by [1] [2] [3] together:
            1.000 ms  converters

    """

  expect run(preview, preview_times, "--after-startup app.open_*", entry: "app.py")
    == CommandResult { stdout }
}

test "a mistake in the inputs is reported, with no plan" with scenarios {
  expect run(preview, preview_times, source: "nowhere")
    == refused(2, "\"nowhere\": no such file or folder")
  expect run(preview, preview_times, entry: "main") == refused(1, "--entry main isn't in src")
  expect run(preview, preview_times, "--after-startup app.close")
    == refused(1, "--after-startup app.close matches no function")
  expect run(preview, "module,ms\n") == refused(1, "times: it has no load times")
}

test "a file that Python can't parse only stops the plan if startup loads it" with scenarios {
  listing = preview + "# old.py\nx = = 1\n"
  expect run(listing, preview_times).exit_code == 0
  expect run(listing + "# window.py\nimport_module(name)", preview_times).stdout
    .contains("Skipped old.py:1")
  expect run(listing + "# window.py\nimport old", preview_times)
    == refused(1, "old.py:1: invalid syntax")
}

test "a plan may be empty" with scenarios {
  stdout =
    "Startup loads 8 modules in 301.500 ms.\nNo import that can move would save any of that.\n"
  expect run(preview, preview_times, "--side-effects converters --side-effects numpy")
    == CommandResult { stdout }
}

// The last file is left for a test to fill.
const draws_plots = """
  # window.py
  import plots
  def show(on_drop): plots.figure()
  # ../site/plots/__init__.py
  from . import axes
  # ../site/plots/axes.py

  """

test "a library's source shows a route that the times don't" with scenarios {
  listing = preview + draws_plots
  times = "{preview_times}\nplots,5\nplots.axes,5"
  expect run(listing + "def later(): import numpy.linalg", times, "--library site").stdout
    .contains("saves 230.500 ms")
  expect run(listing + "import numpy.linalg", times, "--library site").stdout
    .contains("saves 30.000 ms")
  expect run(listing + "import numpy.linalg", times, "--library sight")
    == refused(2, "\"sight\": no such file or folder")
}

test "a library's source is followed through modules that have no measured time" with scenarios {
  listing = preview + draws_plots + "import numpy.linalg"
  expect run(listing, "{preview_times}\nplots,5", "--library site").stdout
    .contains("saves 30.000 ms")
}

test "a row of times that names a library's file isn't taken for its module" with scenarios {
  listing = preview + "# ../site/plots/axes.py"
  expect run(listing, "{preview_times}\nplots/axes,5", "--library site").stdout
    .contains("saves 230.500 ms")
}

test "notes say what the planner couldn't see" with scenarios {
  notes = """
      - Up to 31.000 ms more can be saved if these functions only run later: app.open_sound. Name those that do with --after-startup.
      - 200.500 ms of the saving is in libraries. It assumes that they aren't also imported by qt, whose source wasn't read (see --library).
      - No time was measured for theme, so none is counted.
      - Skipped old.py:1: invalid syntax.
      - SOURCE has an __init__.py. If it's a package, give the folder above it instead.

    """

  listing = preview + "# window.py\nimport qt, theme\n# __init__.py\n# old.py\n"
  times = "{preview_times}\nqt,5"
  expect notes_of(run(listing + "x = = 1", times)) == notes
  expect run(listing + "import_module(name)", times, entry: "old").stdout
    .contains("- old.py:1 imports a computed name.")
}

test "--explain says why each remaining import stays" with scenarios {
  app = """
    import hooks, base, theme, spare, window
    class App(base.App): pass
    def main(): paint()
    def paint(): theme.load()
    if __name__ == "__main__": main()
    window.show()
    """

  staying = """
      app.py:1: import hooks
          leads to hooks, which is marked as having side effects
      app.py:1: import base
          is needed by a base class, at app.py:2
      app.py:1: import theme
          is used at app.py:4, in a function that startup may call: top level of app > app.main > app.paint
      app.py:1: import spare
          is never used, so it may be there for its side effects
      app.py:1: import window
          is needed by a top-level statement, at app.py:6
      window.py:1: import theme
          could move, but app loads theme anyway

    """

  listing = "{preview}# app.py\n{app}\n# window.py\nimport theme\ndef restyle(): theme.load()"
  output = run(listing, preview_times, "--side-effects hooks --explain").stdout
  expect output.cut_text("\nNotes:").0.cut_text("Imports that stay:\n").1 == staying
}

const no_saving = "No import that can move would save any of that.\n"

const uses_sdk = "import sdk\ndef convert(path):\n    return sdk.load(path)\n"

const fbx_file = "# fbx.py\n{uses_sdk}"

const offers_fbx = """
  # app.py
  try:
      import fbx
  except ImportError:
      fbx = None
  def open_model(path):
      return fbx.convert(path) if fbx else None

  """

test "an optional converter keeps the import that its fallback depends on" with scenarios {
  expect run(offers_fbx + fbx_file, csv(["fbx,5", "sdk,200"]))
    == CommandResult { stdout: "Startup loads 3 modules in 205.000 ms.\n{no_saving}" }
}

test "--explain names the guarded import, even through another module" with scenarios {
  fbx = "# fbx.py\nimport reader\ndef convert(path):\n    return reader.convert(path)\n"
  stdout = """
    Startup loads 4 modules in 212.000 ms.
    No import that can move would save any of that.

    Imports that stay:
      app.py:2: import fbx
          is part of another statement
      fbx.py:1: import reader
          is tested by the guarded import at app.py:2
      reader.py:1: import sdk
          is tested by the guarded import at app.py:2

    """

  listing = "{offers_fbx}{fbx}# reader.py\n{uses_sdk}"
  expect run(listing, csv(["fbx,5", "reader,7", "sdk,200"]), "--explain")
    == CommandResult { stdout }
}

test "--explain says when an import decides how a tested cycle is entered" with scenarios {
  listing = """
    # app.py
    import menu
    try: import fbx
    except ImportError: pass
    def later(): menu.show()
    # menu.py
    try: import fbx
    except ImportError: fbx = None
    # fbx.py
    import menu
    """

  stdout = """
    Startup loads 3 modules in 12.000 ms.
    No import that can move would save any of that.

    Imports that stay:
      app.py:1: import menu
          leads to fbx, which is in a cycle of imports and is tested by the guarded import at app.py:2
      app.py:2: import fbx
          is part of another statement
      fbx.py:1: import menu
          is never used, so it may be there for its side effects
      menu.py:1: import fbx
          is part of another statement

    """

  expect run(listing, csv(["fbx,5", "menu,7"]), "--explain") == CommandResult { stdout }
}

test "--explain says when a function can't take an import" with scenarios {
  listing = """
    # app.py
    import a, b
    from c import __f as f
    def render(): a.f(**locals())
    class Scratch:
        def __del__(self): b.f()
        def read(self): f()
    """

  stdout = """
    Startup loads 4 modules in 3.000 ms.
    No import that can move would save any of that.

    Imports that stay:
      app.py:1: import a
          is used in app.render, which reads its own locals
      app.py:1: import b
          is used in app.Scratch.__del__, which may run as Python exits
      app.py:2: from c import __f as f
          is used in app.Scratch.read, whose class would mangle its name

    """

  expect run(listing, csv(["a,1", "b,1", "c,1"]), "--explain") == CommandResult { stdout }
}

test "a module that the entry always loads is planned in spite of a guard" with scenarios {
  listing = """
    # app.py
    import units
    try:
        import fbx
    except (OSError, ModuleNotFoundError):
        fbx = None
    SCALE = units.METRE
    # fbx.py
    import sdk
    import units
    def convert(path):
        return sdk.load(path, units.METRE)
    # units.py
    import tables
    METRE = 1
    def look_up(name):
        return tables.ALL[name]
    # tables.py
    ALL = \{}
    """

  stdout = """
    Startup loads 5 modules in 247.000 ms.
    Moving 1 import saves 40.000 ms, which leaves 207.000 ms.

    Step 1: move 1 import to save 40.000 ms (40.000 ms so far)
      [1] units.py:1: import tables
          into look_up (line 3)
      Kept out by [1]:
           40.000 ms  tables

    """

  expect run(listing, csv(["fbx,5", "sdk,200", "units,2", "tables,40"])) == CommandResult { stdout }
}

test "an import is guarded in a function that startup calls" with scenarios {
  listing = """
    # app.py
    import mesh
    def has_fbx():
        try:
            import fbx
        except:
            return False
        return True
    HAS_FBX = has_fbx()
    def open_mesh(path):
        return mesh.convert(path)
    # mesh.py
    def convert(path):
        return path

    """

  stdout = """
    Startup loads 4 modules in 235.000 ms.
    Moving 1 import saves 30.000 ms, which leaves 205.000 ms.

    Step 1: move 1 import to save 30.000 ms (30.000 ms so far)
      [1] app.py:1: import mesh
          into open_mesh (line 9)
      Kept out by [1]:
           30.000 ms  mesh

    """

  expect run(listing + fbx_file, csv(["fbx,5", "sdk,200", "mesh,30"])) == CommandResult { stdout }
}

test "suppress guards an import" with scenarios {
  listing = """
    # app.py
    from contextlib import suppress
    fbx = None
    with suppress(ImportError):
        import fbx

    """

  expect run(listing + fbx_file, csv(["contextlib,1", "fbx,5", "sdk,200"]))
    == CommandResult { stdout: "Startup loads 4 modules in 206.000 ms.\n{no_saving}" }
}

test "a call of import_module can be guarded" with scenarios {
  listing = """
    # app.py
    import importlib
    FOUND = []
    for name in ['fbx']:
        try:
            importlib.import_module('formats.' + name)
            FOUND.append(name)
        except Exception:
            pass
    # formats/__init__.py
    # formats/fbx.py

    """

  expect run(listing + uses_sdk, csv(["importlib,1", "formats,2", "formats.fbx,5", "sdk,200"]))
    == CommandResult { stdout: "Startup loads 5 modules in 208.000 ms.\n{no_saving}" }
}

test "a handler that exits is no fallback" with scenarios {
  listing = """
    # app.py
    import sys
    try:
        import fbx
    except ImportError:
        print('Install the SDK first.')
        sys.exit(1)

    """

  stdout = """
    Startup loads 4 modules in 205.000 ms.
    Moving 1 import saves 200.000 ms, which leaves 5.000 ms.

    Step 1: move 1 import to save 200.000 ms (200.000 ms so far)
      [1] fbx.py:1: import sdk
          into convert (line 2)
      Kept out by [1]:
          200.000 ms  sdk

    """

  expect run(listing + fbx_file, csv(["fbx,5", "sdk,200"])) == CommandResult { stdout }
}

test "an import in the fallback itself isn't guarded" with scenarios {
  listing = """
    # app.py
    try:
        import fbx
    except ImportError:
        import plain
    # plain.py
    import tables
    def convert(path):
        return tables.ALL[path]
    # tables.py
    ALL = \{}

    """

  stdout = """
    Startup loads 5 modules in 248.000 ms.
    Moving 1 import saves 40.000 ms, which leaves 208.000 ms.

    Step 1: move 1 import to save 40.000 ms (40.000 ms so far)
      [1] plain.py:1: import tables
          into convert (line 2)
      Kept out by [1]:
           40.000 ms  tables

    """

  expect run(listing + fbx_file, csv(["fbx,5", "sdk,200", "plain,3", "tables,40"]))
    == CommandResult { stdout }
}

test "the entry is the file that's named, even if a package has the same name" with scenarios {
  listing = """
    # preview.py
    import heavy, preview
    preview.show(heavy.load())
    # preview/__init__.py
    import heavy
    def later(): heavy.load()
    """

  expect run(listing, csv(["heavy,9"]), entry: "preview.py").stdout.contains(no_saving)
}

fn no_route_to(name: Str) -> CommandResult {
  refused(
    1,
    "--side-effects {name} is in the CSV, but no startup route to it was found. "
      + "Give a log of -X importtime, or --library, to show what loads it",
  )
}

const uses_viewer = "# app.py\nimport viewer\ndef open_model():\n    return viewer.show()\n"

test "a marked library that the CSV lists is refused if it has no route" with scenarios {
  expect run(uses_viewer, "module,ms\nviewer,40\ncrashhook,5\n", "--side-effects crashhook")
    == no_route_to("crashhook")
}

test "the first name that has no route is refused, even if only a module in it is listed"
    with scenarios {
  rows = "module,ms\nviewer,40\nviewer.gl,1\naudit,5\ncrash.hook,5\n"
  for name in ["crash", "crash.hook", "viewer.gl"] {
    options = "--side-effects viewer --side-effects {name} --side-effects audit"
    expect run(uses_viewer, rows, options) == no_route_to(name)
  }
}

test "a log or --library shows the route to a marked library" with scenarios {
  listing = uses_viewer + "# site-packages/viewer.py\nimport crashhook"
  (measured, option) = each(
    ("import time: 5 | 5 |   crashhook\nimport time: 40 | 45 | viewer\n", ""),
    ("module,ms\nviewer,40\ncrashhook,5\n", "--library src/site-packages"),
  )

  expect run(listing, measured, "--side-effects crashhook {option}").stdout.contains(no_saving)
}

test "a marked module needs no route if it isn't listed, or is a folder in SOURCE" with scenarios {
  listing = uses_viewer + "def report(): import crashhook\n# plugins/late.py"
  option = "--side-effects {each("crashhook", "plugins")}"
  expect run(listing, "module,ms\nviewer,40\nplugins.late,5\n", option).stdout
    .contains("saves 40.000 ms")
}

test "a plan isn't refused for a route that only a note's suggestion would remove" with scenarios {
  listing = uses_viewer + "def on_open():\n  import crashhook\n  viewer.show()\nButton(on_open)"
  rows = "module,ms\nviewer,40\ncrashhook,5\n"
  expect run(listing, rows, "--side-effects crashhook").stdout.contains("Up to 40.000 ms more")
  expect run(listing, rows, "--side-effects crashhook --after-startup app.on_open")
    == no_route_to("crashhook")
}

test "a marked package's submodule needs no route, and nor does a module in SOURCE" with scenarios {
  listing = """
    # app.py
    import telemetry
    import viewer
    def open_model():
        return viewer.show()
    # viewer.py
    def show():
        return 1
    # late_plugin.py
    print('registered')
    """

  stdout = """
    Startup loads 3 modules in 43.000 ms.
    Moving 1 import saves 40.000 ms, which leaves 3.000 ms.

    Step 1: move 1 import to save 40.000 ms (40.000 ms so far)
      [1] app.py:2: import viewer
          into open_model (line 3)
      Kept out by [1]:
           40.000 ms  viewer

    """

  rows = ["telemetry,3", "telemetry.upload,9", "viewer,40", "late_plugin,5"]
  expect run(listing, csv(rows), "--side-effects telemetry --side-effects late_plugin")
    == CommandResult { stdout }
}

test "a constructor that a top level calls keeps its imports, in spite of a pattern"
    with scenarios {
  own = """
    class Window:
        def __init__(self):
            self.colors = theme.DARK
            self.build()
            self.handler = self.on_drop
        def build(self):
            self.font = fonts.SANS
        def on_drop(self, path):
            return fbx.read(path)
    MAIN = Window()
    """

  inherited = """
    class Panel:
        def __init__(self):
            self.colors = theme.DARK
            self.build()
    class Window(Panel):
        def build(self):
            self.font = fonts.SANS
        def on_drop(self, path):
            return fbx.read(path)
    def make():
        return Window()
    MAIN = make()
    """

  (classes, pattern) = each((own, "ui.Window.*"), (inherited, "ui.*"))
  listing = """
    # app.py
    import ui
    print(ui.MAIN)
    # theme.py
    DARK = 1
    # fonts.py
    SANS = 2
    # fbx.py
    def read(path):
        return path
    # ui.py
    import theme
    import fonts
    import fbx
    {classes}
    """

  stdout = """
    Startup loads 5 modules in 101.000 ms.
    Moving 1 import saves 50.000 ms, which leaves 51.000 ms.

    Step 1: move 1 import to save 50.000 ms (50.000 ms so far)
      [1] ui.py:3: import fbx
          into Window.on_drop (line 11)
      Kept out by [1]:
           50.000 ms  fbx

    """

  rows = ["ui,1", "theme,30", "fonts,20", "fbx,50"]
  expect run(listing, csv(rows), "--after-startup {pattern}") == CommandResult { stdout }
}

test "an import stays between two uses of sys.path" with scenarios {
  listing = """
    # app.py
    import sys
    import wave_reader
    sys.path.insert(0, "vendor")
    import fbxsdk
    sys.path.pop(0)
    def open_model(path):
        return fbxsdk.load(path)
    def open_sound(path):
        return wave_reader.load(path)
    # wave_reader.py
    def load(path):
        return path
    """

  stdout = """
    Startup loads 4 modules in 215.000 ms.
    Moving 1 import saves 15.000 ms, which leaves 200.000 ms.

    Step 1: move 1 import to save 15.000 ms (15.000 ms so far)
      [1] app.py:2: import wave_reader
          into open_sound (line 8)
      Kept out by [1]:
           15.000 ms  wave_reader

    Imports that stay:
      app.py:1: import sys
          is needed by a top-level statement, at app.py:3
      app.py:4: import fbxsdk
          comes between the uses of sys.path at app.py:3 and app.py:5

    """

  expect run(listing, csv(["fbxsdk,200", "wave_reader,15"]), "--explain")
    == CommandResult { stdout }
}

test "sys.path may have another name, and a function's use of it doesn't count" with scenarios {
  listing = """
    # app.py
    from sys import path as search
    search.insert(0, "vendor")
    import fbxsdk
    del search[0]
    import wave_reader
    def open_model(path):
        return fbxsdk.load(path)
    def open_sound(path):
        return wave_reader.load(path, search)
    # wave_reader.py
    def load(path, folders):
        return path
    """

  stdout = """
    Startup loads 4 modules in 215.000 ms.
    Moving 1 import saves 15.000 ms, which leaves 200.000 ms.

    Step 1: move 1 import to save 15.000 ms (15.000 ms so far)
      [1] app.py:5: import wave_reader
          into open_sound (line 8)
      Kept out by [1]:
           15.000 ms  wave_reader

    """

  expect run(listing, csv(["fbxsdk,200", "wave_reader,15"])) == CommandResult { stdout }
}

test "a module isn't saved if import_module loads it under another name" with scenarios {
  listing = """
    # app.py
    from importlib import import_module as load
    import mesh
    load("tables")
    def open_model(path):
        return mesh.read(path)
    # mesh.py
    import tables
    def read(path):
        return tables.ALL[path]
    # tables.py
    ALL = \{}
    """

  stdout = """
    Startup loads 4 modules in 51.000 ms.
    Moving 1 import saves 10.000 ms, which leaves 41.000 ms.

    Step 1: move 1 import to save 10.000 ms (10.000 ms so far)
      [1] app.py:2: import mesh
          into open_model (line 4)
      Kept out by [1]:
           10.000 ms  mesh

    """

  expect run(listing, csv(["importlib,1", "mesh,10", "tables,40"])) == CommandResult { stdout }
}

test "a record tells methods of the same name apart, where it gives their class" with scenarios {
  listing = """
    # app.py
    import layout
    import fbx
    import fonts
    import labels
    import timing
    def timed(method):
        def wrapper(self):
            timing.go()
            return method(self)
        return wrapper
    class Window:
        def load(self):
            layout.go()
        @property
        def title(self):
            return fonts.go()
        @timed
        def paint(self):
            pass
    class Exporter:
        def load(self):
            fbx.go()
        def title(self):
            return labels.go()
    window, exporter = Window(), Exporter()
    window.load()
    window.paint()
    window.title
    # layout.py
    def go():
        pass
    # fbx.py
    def go():
        pass
    # fonts.py
    def go():
        pass
    # labels.py
    def go():
        pass
    # timing.py
    def go():
        pass
    """

  ran = trace_of([
    "/build/preview/app.py",
    "/build/preview/app.py Exporter",
    "/build/preview/app.py Window",
    "/build/preview/app.py Window.load",
    "/build/preview/app.py Window.wrapper",
    "/build/preview/app.py paint",
    "/build/preview/app.py timed",
    "/build/preview/app.py title",
    "/build/preview/fbx.py",
    "/build/preview/fonts.py",
    "/build/preview/fonts.py go",
    "/build/preview/labels.py",
    "/build/preview/layout.py",
    "/build/preview/layout.py go",
    "/build/preview/timing.py",
    "/build/preview/timing.py go",
    "/python/lib/zipapp.py Exporter.load",
  ])

  stdout = """
    Startup loads 6 modules in 116.000 ms.
    Moving 1 import saves 80.000 ms, which leaves 36.000 ms.

    Step 1: move 1 import to save 80.000 ms (80.000 ms so far)
      [1] app.py:2: import fbx
          into Exporter.load (line 21)
      Kept out by [1]:
           80.000 ms  fbx

    """

  expect run(listing, csv(["layout,10", "fbx,80", "fonts,20", "labels,4", "timing,2"]), records: [
    ran,
  ]) == CommandResult { stdout }
}

test "several records count as one" with scenarios {
  listing = """
    # app.py
    import audio
    import mesh
    import wizard
    def welcome():
        wizard.go()
    def open_model():
        mesh.go()
    def open_sound():
        audio.go()
    def main(last):
        if not last:
            welcome()
        elif last.endswith(".wav"):
            open_sound()
        else:
            open_model()
    main(input())
    # audio.py
    def go():
        pass
    # mesh.py
    def go():
        pass
    # wizard.py
    def go():
        pass
    """

  first_use = trace_of([
    "/build/preview/app.py",
    "/build/preview/app.py main",
    "/build/preview/app.py welcome",
    "/build/preview/audio.py",
    "/build/preview/mesh.py",
    "/build/preview/wizard.py",
    "/build/preview/wizard.py go",
  ])

  reopen = trace_of([
    "/build/preview/app.py",
    "/build/preview/app.py main",
    "/build/preview/app.py open_model",
    "/build/preview/audio.py",
    "/build/preview/mesh.py",
    "/build/preview/mesh.py go",
    "/build/preview/wizard.py",
  ])

  stdout = """
    Startup loads 4 modules in 100.000 ms.
    Moving 1 import saves 30.000 ms, which leaves 70.000 ms.

    Step 1: move 1 import to save 30.000 ms (30.000 ms so far)
      [1] app.py:1: import audio
          into open_sound (line 8)
      Kept out by [1]:
           30.000 ms  audio

    """

  expect run(listing, csv(["audio,30", "mesh,50", "wizard,20"]), records: [first_use, reopen])
    == CommandResult { stdout }
}

test "each record has to be readable, and to show the entry loading" with scenarios {
  message = "it doesn't show app.py loading. Give the output of python -m trace --listfuncs"
  ran = trace_of(["src/app.py"])
  other = trace_of([each("/build/bake_app.py", "app.py open_model", ""), "window.py"])
  expect run(preview, preview_times, records: [ran, other]) == refused(1, "ran1: {message}")
  expect run(preview, preview_times, records: [other, ran]) == refused(1, "ran0: {message}")
  expect run(preview, preview_times, "--ran ran0 --ran lost", records: [ran])
    == refused(2, "\"lost\": no such file or folder")
}

test "a callback that didn't run takes an import, and one that ran holds its own" with scenarios {
  listing = """
    # app.py
    import mesh
    import theme
    import ui
    def on_drop(path):
        return mesh.convert(path)
    def on_paint():
        return theme.colors()
    ui.run(on_drop, on_paint)
    # ui.py
    def run(drop, paint):
        paint()
        print("window is up")
    # mesh.py
    def convert(path):
        return path
    # theme.py
    def colors():
        return []
    """

  ran = """
    window is up

    functions called:
    filename: /build/preview/mesh.py, modulename: mesh, funcname: <module>
    filename: /build/preview/theme.py, modulename: theme, funcname: <module>
    filename: /build/preview/theme.py, modulename: theme, funcname: colors
    filename: /build/preview/ui.py, modulename: ui, funcname: <module>
    filename: /build/preview/ui.py, modulename: ui, funcname: run
    filename: <frozen importlib._bootstrap>, modulename: <frozen importlib._bootstrap>, funcname: _find_and_load
    filename: src/app.py, modulename: app, funcname: <module>
    filename: src/app.py, modulename: app, funcname: on_paint

    """

  stdout = """
    Startup loads 4 modules in 85.000 ms.
    Moving 1 import saves 50.000 ms, which leaves 35.000 ms.

    Step 1: move 1 import to save 50.000 ms (50.000 ms so far)
      [1] app.py:1: import mesh
          into on_drop (line 4)
      Kept out by [1]:
           50.000 ms  mesh

    Imports that stay:
      app.py:2: import theme
          is used at app.py:7, in app.on_paint, which ran during startup
      app.py:3: import ui
          is needed by a top-level statement, at app.py:8

    """

  expect run(listing, csv(["ui,5", "mesh,50", "theme,30"]), "--explain", records: [ran])
    == CommandResult { stdout }
}

test "a record from Windows lists methods that the source shows no call of" with scenarios {
  listing = """
    # app.py
    import ui.console
    print("ready", file=ui.console.Console(), flush=True)
    # ui/__init__.py
    # ui/console.py
    import fonts
    import tables
    class Console:
        def write(self, text):
            fonts.draw(text)
        def flush(self):
            import tables
    def look_up(key):
        return tables.ROWS[key]
    # fonts.py
    def draw(text):
        pass
    # tables.py
    ROWS = \{}
    """

  ran = """

    functions called:
    filename: C:\\preview\\app.py, modulename: app, funcname: <module>
    filename: C:\\preview\\fonts.py, modulename: fonts, funcname: <module>
    filename: C:\\preview\\fonts.py, modulename: fonts, funcname: draw
    filename: C:\\preview\\tables.py, modulename: tables, funcname: <module>
    filename: C:\\preview\\ui\\__init__.py, modulename: __init__, funcname: <module>
    filename: C:\\preview\\ui\\console.py, modulename: console, funcname: <module>
    filename: C:\\preview\\ui\\console.py, modulename: console, funcname: Console
    filename: C:\\preview\\ui\\console.py, modulename: console, funcname: Console.flush
    filename: C:\\preview\\ui\\console.py, modulename: console, funcname: Console.write

    """.replace("\n", "\r\n")

  stdout = """
    Startup loads 5 modules in 68.000 ms.
    No import that can move would save any of that.

    Imports that stay:
      app.py:1: import ui.console
          is needed by a top-level statement, at app.py:2
      ui/console.py:1: import fonts
          is used at ui/console.py:5, in ui.console.Console.write, which ran during startup
      ui/console.py:2: import tables
          could move, but ui.console loads tables anyway
      ui/console.py:7: import tables
          is in ui.console.Console.flush, which ran during startup

    """

  expect run(
    listing,
    csv(["ui,1", "ui.console,2", "fonts,40", "tables,25"]),
    "--explain",
    records: [ran],
  ) == CommandResult { stdout }
}

test "a record outranks --after-startup, and a note says so" with scenarios {
  listing = """
    # app.py
    import ui
    def main():
        ui.Window().show()
    if __name__ == "__main__":
        main()
    # ui.py
    import theme
    import fonts
    import fbx
    class Window:
        def __init__(self):
            theme.go()
        def show(self):
            fonts.go()
        def on_drop(self):
            fbx.go()
    # theme.py
    def go():
        pass
    # fonts.py
    def go():
        pass
    # fbx.py
    def go():
        pass
    """

  ran = trace_of([
    "/build/preview/app.py",
    "/build/preview/app.py main",
    "/build/preview/fbx.py",
    "/build/preview/fonts.py",
    "/build/preview/fonts.py go",
    "/build/preview/theme.py",
    "/build/preview/theme.py go",
    "/build/preview/ui.py",
    "/build/preview/ui.py Window",
    "/build/preview/ui.py Window.__init__",
    "/build/preview/ui.py Window.show",
  ])

  stdout = """
    Startup loads 5 modules in 101.000 ms.
    Moving 1 import saves 50.000 ms, which leaves 51.000 ms.

    Step 1: move 1 import to save 50.000 ms (50.000 ms so far)
      [1] ui.py:3: import fbx
          into Window.on_drop (line 9)
      Kept out by [1]:
           50.000 ms  fbx

    Notes:
      - These ran during startup, though --after-startup names them: ui.Window.__init__, ui.Window.show.

    """

  expect run(
    listing,
    csv(["ui,1", "theme,30", "fonts,20", "fbx,50"]),
    "--after-startup ui.Window.*",
    records: [ran],
  ) == CommandResult { stdout }
}

test "a note names the files whose functions are still guessed" with scenarios {
  listing = """
    # app.py
    import paths
    if paths.ON_WINDOWS:
        import tray
    # paths.py
    import registry
    import archive
    ON_WINDOWS = False
    def find_sdk():
        registry.go()
    def unpack():
        archive.go()
    if ON_WINDOWS:
        find_sdk()
    hooks = dict(zip=unpack)
    # tray.py
    import icons
    def on_click():
        icons.go()
    hooks = dict(click=on_click)
    # registry.py
    def go():
        pass
    # archive.py
    def go():
        pass
    # icons.py
    def go():
        pass
    """

  ran = trace_of([
    "/build/preview/app.py", "/build/preview/archive.py", "/build/preview/paths.py",
    "/build/preview/registry.py",
  ])

  stdout = """
    Startup loads 6 modules in 58.000 ms.
    Moving 1 import saves 35.000 ms, which leaves 23.000 ms.

    Step 1: move 1 import to save 35.000 ms (35.000 ms so far)
      [1] paths.py:2: import archive
          into unpack (line 6)
      Kept out by [1]:
           35.000 ms  archive

    Notes:
      - The record doesn't show these loading, so their functions are guessed: icons, tray.
      - Up to 8.000 ms more can be saved if these functions only run later: tray.on_click. Name those that do with --after-startup.

    """

  expect run(listing, csv(["paths,1", "registry,12", "archive,35", "tray,2", "icons,8"]), records: [
    ran,
  ]) == CommandResult { stdout }
}

fn notes_of(result: CommandResult) -> Text { result.stdout.cut_text("Notes:\n").1 else "" }

test "the notes on a record come first, and give up to eight names" with scenarios {
  letters = ["i", "h", "g", "f", "e", "d", "c", "b", "a"]
  app = letters.map(name => "import {name}\ndef on_{name}(): {name}\n").join("")
  listing = "# app.py\n{app}def on_a(): pass\n" + letters.map(name => "# {name}.py\n").join("")
  ran = trace_of(["app.py"]) + letters.map(name => trace_of(["app.py on_{name}"])).join("")
  notes = """
      - These ran during startup, though --after-startup names them: app.on_a, app.on_b, app.on_c, app.on_d, app.on_e, app.on_f, app.on_g, app.on_h and 1 more.
      - The record doesn't show these loading, so their functions are guessed: a, b, c, d, e, f, g, h and 1 more.
      - No time was measured for b, c, d, e, f, g, h, i, so none is counted.

    """

  expect notes_of(run(listing, csv(["a,1"]), "--after-startup app.*", records: [ran])) == notes
}

test "a callback is only suggested if it isn't listed, and naming it could help" with scenarios {
  listing = """
    # app.py
    import tray
    # tray.py
    import fonts, icons, menus
    def on_paint(): fonts.go(), dict(click=on_click)
    def on_click(): icons.go()
    def on_open(): fill()
    def fill(): menus.go()
    dict(paint=on_paint, open=on_open)
    """

  ran = trace_of(["app.py", "tray.py on_paint", "tray.py fill"])
  result = run(listing, csv(["tray,1", "fonts,2", "icons,4", "menus,8"]), records: [ran])
  expect result.stdout.contains(
    "Up to 4.000 ms more can be saved if these functions only run later: tray.on_click. Name"
  )
}

test "a plugin stays loaded, along with what it needs" with scenarios {
  listing = """
    # app.py
    import pkgutil
    import tables
    import audio
    def look_up(key):
        return tables.ROWS[key]
    def open_sound():
        audio.go()
    pkgutil.resolve_name("plugin")
    # plugin.py
    import tables
    COUNT = len(tables.ROWS)
    # tables.py
    ROWS = \{}
    # audio.py
    def go():
        pass
    """

  ran = trace_of([
    "/build/preview/app.py", "/build/preview/audio.py", "/build/preview/plugin.py",
    "/build/preview/tables.py",
  ])

  stdout = """
    Startup loads 5 modules in 59.000 ms.
    Moving 1 import saves 30.000 ms, which leaves 29.000 ms.

    Step 1: move 1 import to save 30.000 ms (30.000 ms so far)
      [1] app.py:3: import audio
          into open_sound (line 6)
      Kept out by [1]:
           30.000 ms  audio

    """

  expect run(listing, csv(["pkgutil,1", "plugin,3", "tables,25", "audio,30"]), records: [ran])
    == CommandResult { stdout }
}

test "a plugin keeps an import that its loader may read" with scenarios {
  listing = """
    # app.py
    find_plugin().convert
    # plugin.py
    from fbx import convert
    def check(): convert()
    """

  result = run(listing, csv(["fbx,5"]), "--explain", records: [trace_of(["app.py", "plugin.py"])])
  expect result.stdout.contains(
    "import convert\n      may be read as an attribute of plugin, by whatever loads it\n"
  )
}

const long_tail = """
  # app.py
  import mesh
  import audio
  import icons

  def open_model():
      return mesh.go()

  def open_sound():
      return audio.go()

  def about():
      return icons.go()
  # mesh.py
  def go():
      return 1
  # audio.py
  def go():
      return 1
  # icons.py
  def go():
      return 1
  """

const tail_times = "module,ms\napp,10\nmesh,50\naudio,5\nicons,0.4"

test "a step that saves exactly the minimum stays, and a note gives the rest" with scenarios {
  stdout = """
    Startup loads 4 modules in 65.400 ms.
    Moving 2 imports saves 55.000 ms, which leaves 10.400 ms.

    Step 1: move 1 import to save 50.000 ms (50.000 ms so far)
      [1] app.py:1: import mesh
          into open_model (line 5)
      Kept out by [1]:
           50.000 ms  mesh

    Step 2: move 1 import to save 5.000 ms (55.000 ms so far)
      [2] app.py:2: import audio
          into open_sound (line 8)
      Kept out by [2]:
            5.000 ms  audio

    Notes:
      - Without --min-saving, 1 more import would move, and save 0.400 ms more.

    """

  expect run(long_tail, tail_times, "--min-saving 5") == CommandResult { stdout }
}

test "a minimum may leave out every step" with scenarios {
  stdout = """
    Startup loads 4 modules in 65.400 ms.
    No step would save 100.000 ms or more.

    Notes:
      - Without --min-saving, 3 more imports would move, and save 55.400 ms more.

    """

  expect run(long_tail, tail_times, "--min-saving 100") == CommandResult { stdout }
}

test "a minimum that every step meets changes nothing" with scenarios {
  stdout = """
    Startup loads 4 modules in 65.400 ms.
    Moving 3 imports saves 55.400 ms, which leaves 10.000 ms.

    Step 1: move 1 import to save 50.000 ms (50.000 ms so far)
      [1] app.py:1: import mesh
          into open_model (line 5)
      Kept out by [1]:
           50.000 ms  mesh

    Step 2: move 1 import to save 5.000 ms (55.000 ms so far)
      [2] app.py:2: import audio
          into open_sound (line 8)
      Kept out by [2]:
            5.000 ms  audio

    Step 3: move 1 import to save 0.400 ms (55.400 ms so far)
      [3] app.py:3: import icons
          into about (line 11)
      Kept out by [3]:
            0.400 ms  icons

    """

  expect run(long_tail, tail_times, each("", "--min-saving 0", "--min-saving 0.25"))
    == CommandResult { stdout }
}

test "the steps after one that's left out are numbered from 1" with scenarios {
  listing = """
    # app.py
    import icons
    import mesh
    import scene

    def about():
        return icons.go()

    def open_model():
        return mesh.go(), scene.go()
    # icons.py
    def go():
        return 1
    # mesh.py
    import geometry
    UNIT = geometry.go()

    def go():
        return 1
    # scene.py
    import geometry
    UNIT = geometry.go()

    def go():
        return 1
    # geometry.py
    def go():
        return 1
    """

  stdout = """
    Startup loads 5 modules in 20.750 ms.
    Moving 2 imports saves 6.750 ms, which leaves 14.000 ms.

    Step 1: move 2 imports together to save 6.750 ms (6.750 ms so far)
      [1] app.py:2: import mesh
          into open_model (line 8)
      [2] app.py:3: import scene
          into open_model (line 8)
      Kept out only by [1] [2] together:
            6.000 ms  geometry
      Kept out by [1]:
            0.500 ms  mesh
      Kept out by [2]:
            0.250 ms  scene

    Notes:
      - Without --min-saving, 1 more import would move, and save 4.000 ms more.

    """

  expect run(
    listing,
    csv(["app,10", "icons,4", "mesh,0.5", "scene,0.25", "geometry,6"]),
    "--min-saving 5",
  ) == CommandResult { stdout }
}

test "the note on a minimum comes last" with scenarios {
  listing = """
    # app.py
    import mesh
    import audio
    import settings
    settings.go()

    def open_model():
        return mesh.go()

    def open_sound():
        return audio.go()
    # mesh.py
    def go():
        return 1
    # audio.py
    def go():
        return 1
    # settings.py
    def go():
        return 1
    """

  stdout = """
    Startup loads 4 modules in 61.500 ms.
    Moving 1 import saves 50.000 ms, which leaves 11.500 ms.

    Step 1: move 1 import to save 50.000 ms (50.000 ms so far)
      [1] app.py:1: import mesh
          into open_model (line 6)
      Kept out by [1]:
           50.000 ms  mesh

    Notes:
      - No time was measured for settings, so none is counted.
      - Without --min-saving, 1 more import would move, and save 1.500 ms more.

    """

  expect run(listing, csv(["app,10", "mesh,50", "audio,1.5"]), "--min-saving=2")
    == CommandResult { stdout }
}

test "a minimum that isn't a number of milliseconds is a bad command line" with scenarios {
  result = run(long_tail, tail_times, "--min-saving {each("5ms", "-1", "0.0001", "")}")
  expect result.exit_code == 2 and result.stdout == "" and result.stderr.contains("--min-saving")
}

test "a small step moves with a later one whose saving needs it" with scenarios {
  listing = """
    # app.py
    import icons, mesh, scene
    def about(): icons.go()
    def open_model(): mesh.go(), scene.go()
    # icons.py
    import geometry
    # mesh.py
    import geometry
    # scene.py
    import geometry
    """

  stdout = """
    Startup loads 5 modules in 10.750 ms.
    Moving 3 imports saves 10.750 ms, which leaves 0.000 ms.

    Step 1: move 3 imports together to save 10.750 ms (10.750 ms so far)
      [1] app.py:1: import icons
          into about (line 2)
      [2] app.py:1: import mesh
          into open_model (line 3)
      [3] app.py:1: import scene
          into open_model (line 3)
      Kept out only by [1] [2] [3] together:
            6.000 ms  geometry
      Kept out by [1]:
            4.000 ms  icons
      Kept out by [2]:
            0.500 ms  mesh
      Kept out by [3]:
            0.250 ms  scene

    """

  rows = ["icons,4", "mesh,0.5", "scene,0.25", "geometry,6"]
  expect run(listing, csv(rows), "--min-saving 5") == CommandResult { stdout }
}

test "the note on libraries speaks of the steps that are printed" with scenarios {
  listing = "# app.py\nimport gui, mesh, icons\ndef later(): mesh.go(), icons.go()"
  notes = """
      - 50.000 ms of the saving is in libraries. It assumes that they aren't also imported by gui, icons, whose source wasn't read (see --library).
      - Without --min-saving, 1 more import would move, and save 2.000 ms more.

    """

  expect notes_of(run(listing, csv(["gui,9", "mesh,50", "icons,2"]), "--min-saving 5")) == notes
}

test "--explain lists the imports that a minimum leaves out" with scenarios {
  stdout = """
    Startup loads 4 modules in 65.400 ms.
    Moving 1 import saves 50.000 ms, which leaves 15.400 ms.

    Step 1: move 1 import to save 50.000 ms (50.000 ms so far)
      [1] app.py:1: import mesh
          into open_model (line 5)
      Kept out by [1]:
           50.000 ms  mesh

    Imports that stay:
      app.py:2: import audio
          could move, but that would save less than 5.001 ms
      app.py:3: import icons
          could move, but that would save less than 5.001 ms

    Notes:
      - Without --min-saving, 2 more imports would move, and save 5.400 ms more.

    """

  expect run(long_tail, tail_times, "--min-saving 5.001 --explain") == CommandResult { stdout }
}

test "a plan with no step anyway doesn't mention the minimum, or a smaller callback"
    with scenarios {
  listing = """
    # app.py
    import icons

    def on_about():
        return icons.go()

    print(on_about)
    # icons.py
    def go():
        return 1
    """

  stdout = """
    Startup loads 2 modules in 12.000 ms.
    No import that can move would save any of that.

    """

  expect run(listing, csv(["app,10", "icons,2"]), "--min-saving 5") == CommandResult { stdout }
}

test "a minimum only changes the reason of an import that would save too little" with scenarios {
  listing = """
    # app.py
    import free, ui, fonts
    ui.show()
    def later(): free.go(), fonts.go()
    # ui.py
    import fonts
    fonts.go()
    """

  (minimum, amount) = each(("0", "no measured time"), ("5", "less than 5.000 ms"))
  stdout = """
    Startup loads 4 modules in 10.000 ms.
    No import that can move would save any of that.

    Imports that stay:
      app.py:1: import free
          could move, but that would save {amount}
      app.py:1: import ui
          is needed by a top-level statement, at app.py:2
      app.py:1: import fonts
          could move, but ui loads fonts anyway
      ui.py:1: import fonts
          is needed by a top-level statement, at ui.py:2

    """

  options = "--explain --min-saving {minimum}"
  expect run(listing, csv(["free,0", "ui,1", "fonts,9"]), options) == CommandResult { stdout }
}

test "the note on callbacks only counts the steps that would meet the minimum" with scenarios {
  listing = """
    # app.py
    import icons, fonts
    def on_about(): icons.go(), fonts.go()
    print(on_about)
    """

  (minimum, more) = each(("3", "7.000"), ("4", "4.000"), ("5", ""))
  notes = notes_of(run(listing, csv(["icons,3", "fonts,4"]), "--min-saving {minimum}"))
  expect if more == "" { notes == "" } else { notes.starts_with("  - Up to {more} ms more") }
}

test "a callback isn't suggested for adding less than the minimum to a step" with scenarios {
  listing = """
    # app.py
    import mesh, scene, icons
    def open_model(): mesh.go(), scene.go()
    def on_about(): icons.go()
    print(on_about)
    # mesh.py
    import geometry, fonts
    # scene.py
    import geometry, fonts
    # icons.py
    import fonts
    # geometry.py
    # fonts.py
    """

  rows = ["mesh,0", "scene,0", "icons,0", "geometry,6", "fonts,4"]
  expect notes_of(run(listing, csv(rows), "--min-saving 4")).contains("Up to 4.000 ms")
  expect notes_of(run(listing, csv(rows), "--min-saving 5")) == ""
}

test "a module that's loaded by name and listed keeps its from imports" with scenarios {
  listing = """
    # app.py
    import importlib
    import inspect
    module = importlib.import_module("mesh")
    READERS = inspect.getmembers(module, inspect.isclass)
    # mesh.py
    from heavy import Reader
    import tables
    def default():
        return Reader()
    def units(name):
        return tables.ALL[name]
    # heavy.py
    class Reader:
        pass
    # tables.py
    ALL = \{}
    """

  stdout = """
    Startup loads 6 modules in 150.000 ms.
    Moving 1 import saves 40.000 ms, which leaves 110.000 ms.

    Step 1: move 1 import to save 40.000 ms (40.000 ms so far)
      [1] mesh.py:2: import tables
          into units (line 5)
      Kept out by [1]:
           40.000 ms  tables

    """

  expect run(listing, csv(["importlib,1", "inspect,4", "mesh,5", "heavy,100", "tables,40"]))
    == CommandResult { stdout }
}

test "a module that's handed on keeps its from imports" with scenarios {
  listing = """
    # app.py
    import config
    import settings
    import ui
    VALUES = config.from_object(settings)
    TITLE = ui.TITLE
    # config.py
    def from_object(source):
        return \{name: getattr(source, name) for name in dir(source) if name.isupper()}
    # settings.py
    from platforms import TARGET
    def describe():
        return TARGET
    # platforms.py
    TARGET = 'devkit'
    # ui.py
    from heavy import Reader
    TITLE = 'Preview'
    def on_drop(path):
        return Reader()
    # heavy.py
    class Reader:
        pass
    """

  stdout = """
    Startup loads 6 modules in 100.000 ms.
    Moving 1 import saves 30.000 ms, which leaves 70.000 ms.

    Step 1: move 1 import to save 30.000 ms (30.000 ms so far)
      [1] ui.py:1: from heavy import Reader
          into on_drop (line 3)
      Kept out by [1]:
           30.000 ms  heavy

    """

  expect run(listing, csv(["config,1", "settings,2", "platforms,60", "ui,7", "heavy,30"]))
    == CommandResult { stdout }
}

test "a name with no fixed start only holds the modules that no statement loads" with scenarios {
  listing = """
    # app.py
    import importlib
    import ui
    TITLE = ui.TITLE
    for name in ["mesh"]:
        module = importlib.import_module(name)
        FOUND = sorted(vars(module))
    # mesh.py
    from meshlib import Reader
    def default():
        return Reader()
    # ui.py
    from sdk import Palette
    TITLE = 'Preview'
    def on_theme():
        return Palette()
    """

  stdout = """
    Startup loads 6 modules in 130.000 ms.
    Moving 1 import saves 20.000 ms, which leaves 110.000 ms.

    Step 1: move 1 import to save 20.000 ms (20.000 ms so far)
      [1] ui.py:1: from sdk import Palette
          into on_theme (line 3)
      Kept out by [1]:
           20.000 ms  sdk

    Notes:
      - 20.000 ms of the saving is in libraries. It assumes that they aren't also imported by importlib, meshlib, whose source wasn't read (see --library).
      - app.py:5 imports a computed name. It's taken to load any of the project's modules, and no library.

    """

  expect run(listing, csv(["importlib,1", "mesh,5", "meshlib,100", "ui,4", "sdk,20"]))
    == CommandResult { stdout }
}

test "--explain gives the place where a module is read whole" with scenarios {
  listing = """
    # app.py
    import settings
    plugin = import_module("mesh")
    print(dir(plugin))
    configure(settings)
    # mesh.py
    from a import Reader
    def default(): Reader()
    # settings.py
    from b import TARGET
    def describe(): TARGET
    """

  staying = """
      mesh.py:1: from a import Reader
          may be needed where its module is read whole, at app.py:3, once it's loaded at app.py:2
      settings.py:1: from b import TARGET
          may be needed where its module is read whole, at app.py:4

    """

  expect run(listing, "module,ms\na,1\nb,1", "--explain").stdout.contains(staying)
}

test "no import moves into what's registered to run at exit, even with a record" with scenarios {
  listing = """
    # app.py
    import atexit
    import cloud
    import mesh
    def upload():
        return cloud.BUCKET
    def flush():
        upload()
    def on_drop(path):
        return mesh.FORMATS[path]
    atexit.register(flush)
    HANDLERS = set()
    HANDLERS.add(on_drop)
    # cloud.py
    BUCKET = 'stats'
    # mesh.py
    FORMATS = \{}
    """

  stdout = """
    Startup loads 4 modules in 251.000 ms.
    Moving 1 import saves 50.000 ms, which leaves 201.000 ms.

    Step 1: move 1 import to save 50.000 ms (50.000 ms so far)
      [1] app.py:3: import mesh
          into on_drop (line 8)
      Kept out by [1]:
           50.000 ms  mesh

    """

  ran = trace_of(["app.py", "cloud.py", "mesh.py"])
  expect run(listing, csv(["atexit,1", "cloud,200", "mesh,50"]), records: [ran])
    == CommandResult { stdout }
}

test "no note suggests moving an import into code that runs at exit" with scenarios {
  listing = """
    # app.py
    import atexit
    import io
    import cloud
    import store
    class Journal(io.StringIO):
        def close(self):
            print(store.FOLDER)
    @atexit.register
    def flush():
        print(cloud.BUCKET)
    journal = Journal()
    # cloud.py
    BUCKET = 'stats'
    # store.py
    FOLDER = 'saves'
    """

  stdout = """
    Startup loads 5 modules in 283.000 ms.
    No import that can move would save any of that.

    """

  expect run(listing, csv(["atexit,1", "io,2", "cloud,200", "store,80"]))
    == CommandResult { stdout }
}

test "no import moves into a stream's close, even with a record" with scenarios {
  listing = """
    # app.py
    import io, store
    class Journal(io.StringIO):
        def close(self): print(store.FOLDER)
    journal = Journal()
    """

  result = run(listing, csv(["store,80"]), "--explain", records: [trace_of(["app.py"])])
  expect result.stdout.contains(no_saving)
  expect result.stdout.contains("is used in app.Journal.close, which may run as Python exits\n")
}

test "a note on other callbacks leaves out those that can't help, as they run at exit"
    with scenarios {
  listing = """
    # app.py
    import atexit, io, cloud, mesh, store
    def on_sync(): cloud.send()
    def flush(): cloud.send()
    def on_drop(): mesh.read()
    class Journal(io.StringIO):
        def close(self): store.save()
    Window(on_sync, on_drop, Journal())
    atexit.register(flush)
    """

  expect run(listing, "module,ms\ncloud,200\nmesh,50\nstore,80").stdout.contains(
    "Up to 50.000 ms more can be saved if these functions only run later: app.on_drop. Name"
  )
}

test "a script inside a package keeps its way to a marked module" with scenarios {
  listing = """
    # tool/__init__.py
    import crash
    # tool/mesh.py
    FORMATS = \{}
    # crash.py
    print('crash reports on')
    # audio.py
    RATE = 48000
    # tool/app.py
    from tool import mesh
    import audio
    def open_model(path):
        return mesh.FORMATS[path]
    def open_sound(path):
        return audio.RATE
    """

  stdout = """
    Startup loads 5 modules in 133.000 ms.
    Moving 1 import saves 30.000 ms, which leaves 103.000 ms.

    Step 1: move 1 import to save 30.000 ms (30.000 ms so far)
      [1] tool/app.py:2: import audio
          into open_sound (line 5)
      Kept out by [1]:
           30.000 ms  audio

    """

  measured = "module,ms\ntool,1\ntool.mesh,100\ncrash,2\naudio,30"
  expect run(listing, measured, "--side-effects crash", entry: "tool/app.py")
    == CommandResult { stdout }
}

test "files that startup never loads don't hide what the log shows" with scenarios {
  listing = """
    # app.py
    import ui
    import audio
    def show():
        return ui.TITLE
    def open_sound(path):
        return audio.RATE
    # ui.py
    import sdk
    sdk.setup()
    TITLE = 'Preview'
    # audio.py
    RATE = 48000
    # report.py
    import crash
    # tool.py
    import importlib
    def load(name):
        return importlib.import_module(name)
    """

  stdout = """
    Startup loads 5 modules in 103.000 ms.
    Moving 1 import saves 30.000 ms, which leaves 73.000 ms.

    Step 1: move 1 import to save 30.000 ms (30.000 ms so far)
      [1] app.py:2: import audio
          into open_sound (line 5)
      Kept out by [1]:
           30.000 ms  audio

    """

  log = """
    import time: self [us] | cumulative | imported package
    import time:     20000 |      20000 |   sdk
    import time:      3000 |       3000 |   crash
    import time:     50000 |      73000 | ui
    import time:     30000 |      30000 | audio
    """

  expect run(listing, log, "--side-effects crash") == CommandResult { stdout }
}

test "a module that still loads isn't listed as kept out" with scenarios {
  listing = """
    # app.py
    import ui
    TITLE = ui.TITLE
    # heavy.py
    FONTS = []
    # mesh.py
    import sys
    ORDER = sys.byteorder
    # ui.py
    import heavy
    import mesh
    TITLE = 'Preview'
    def on_drop(path):
        return mesh.ORDER
    def setup():
        def inner():
            return heavy.FONTS
        inner()
    setup()
    """

  stdout = """
    Startup loads 5 modules in 155.000 ms.
    Moving 1 import saves 50.000 ms, which leaves 105.000 ms.

    Step 1: move 1 import to save 50.000 ms (50.000 ms so far)
      [1] ui.py:2: import mesh
          into on_drop (line 4)
      Kept out by [1]:
           50.000 ms  mesh

    """

  expect run(listing, csv(["ui,5", "heavy,100", "mesh,50"]), "--after-startup ui.*")
    == CommandResult { stdout }
}
