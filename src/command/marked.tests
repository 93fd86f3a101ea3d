// The modules that are marked with --side-effects.
import server/scenarios { CommandResult }
import ./run { csv, no_saving, refused, run }

fn no_route_to(name: Str) -> CommandResult {
  refused(
    1,
    "--side-effects {name} is in the CSV, but no startup route to it was found. "
      + "Give a log of -X importtime, or --library, to show what loads it",
  )
}

const uses_viewer = "# app.py\nimport viewer\ndef open_model():\n    return viewer.show()\n"

test "a marked library that the CSV lists is refused if it has no route" with scenarios {
  expect run(uses_viewer, "module,ms\nviewer,40\ncrashhook,5\n", "--side-effects crashhook")
    == no_route_to("crashhook")
}

test "the first name that has no route is refused, even if only a module in it is listed"
    with scenarios {
  rows = "module,ms\nviewer,40\nviewer.gl,1\naudit,5\ncrash.hook,5\n"
  for name in ["crash", "crash.hook", "viewer.gl"] {
    options = "--side-effects viewer --side-effects {name} --side-effects audit"
    expect run(uses_viewer, rows, options) == no_route_to(name)
  }
}

test "a log or --library shows the route to a marked library" with scenarios {
  listing = uses_viewer + "# site-packages/viewer.py\nimport crashhook"
  (measured, option) = each(
    ("import time: 5 | 5 |   crashhook\nimport time: 40 | 45 | viewer\n", ""),
    ("module,ms\nviewer,40\ncrashhook,5\n", "--library src/site-packages"),
  )

  expect run(listing, measured, "--side-effects crashhook {option}").stdout.contains(no_saving)
}

test "a marked module needs no route if it isn't listed, or is a folder in SOURCE" with scenarios {
  listing = uses_viewer + "def report(): import crashhook\n# plugins/late.py"
  option = "--side-effects {each("crashhook", "plugins")}"
  expect run(listing, "module,ms\nviewer,40\nplugins.late,5\n", option).stdout
    .contains("saves 40.000 ms")
}

test "a plan isn't refused for a route that only a note's suggestion would remove" with scenarios {
  listing = uses_viewer + "def on_open():\n  import crashhook\n  viewer.show()\nButton(on_open)"
  rows = "module,ms\nviewer,40\ncrashhook,5\n"
  expect run(listing, rows, "--side-effects crashhook").stdout.contains("Up to 40.000 ms more")
  expect run(listing, rows, "--side-effects crashhook --after-startup app.on_open")
    == no_route_to("crashhook")
}

test "a marked package's submodule needs no route, and nor does a module in SOURCE" with scenarios {
  listing = """
    # app.py
    import telemetry
    import viewer
    def open_model():
        return viewer.show()
    # viewer.py
    def show():
        return 1
    # late_plugin.py
    print('registered')
    """

  stdout = """
    Startup loads 3 modules in 43.000 ms.
    Moving 1 import saves 40.000 ms, which leaves 3.000 ms.

    Step 1: move 1 import to save 40.000 ms (40.000 ms so far)
      [1] app.py:2: import viewer
          into open_model (line 3)
      Kept out by [1]:
           40.000 ms  viewer

    """

  rows = ["telemetry,3", "telemetry.upload,9", "viewer,40", "late_plugin,5"]
  expect run(listing, csv(rows), "--side-effects telemetry --side-effects late_plugin")
    == CommandResult { stdout }
}

test "only the first routes stay, to a marked module and to a cycle" with scenarios {
  listing = """
    # app.py
    import ui
    import mesh
    import units
    import kit
    SIZE = kit.SIZE
    def show():
        return ui.TITLE
    def open_model(path):
        return mesh.FORMATS[path]
    def measure():
        return units.TURN
    # ui.py
    import crash
    TITLE = 'Preview'
    # mesh.py
    import crash
    FORMATS = \{}
    # crash.py
    print('crash reports on')
    # units.py
    import maths
    TURN = 2 * maths.PI
    # maths.py
    PI = 3
    from kit import SIZE
    # kit.py
    from maths import PI
    SIZE = PI
    """

  stdout = """
    Startup loads 7 modules in 136.000 ms.
    Moving 1 import saves 60.000 ms, which leaves 76.000 ms.

    Step 1: move 1 import to save 60.000 ms (60.000 ms so far)
      [1] app.py:2: import mesh
          into open_model (line 8)
      Kept out by [1]:
           60.000 ms  mesh

    """

  rows = ["ui,40", "crash,2", "mesh,60", "units,30", "maths,1", "kit,3"]
  expect run(listing, csv(rows), "--side-effects crash") == CommandResult { stdout }
}

test "a script inside a package keeps its way to a marked module" with scenarios {
  listing = """
    # tool/__init__.py
    import crash
    # tool/mesh.py
    FORMATS = \{}
    # crash.py
    print('crash reports on')
    # audio.py
    RATE = 48000
    # tool/app.py
    from tool import mesh
    import audio
    def open_model(path):
        return mesh.FORMATS[path]
    def open_sound(path):
        return audio.RATE
    """

  stdout = """
    Startup loads 5 modules in 133.000 ms.
    Moving 1 import saves 30.000 ms, which leaves 103.000 ms.

    Step 1: move 1 import to save 30.000 ms (30.000 ms so far)
      [1] tool/app.py:2: import audio
          into open_sound (line 5)
      Kept out by [1]:
           30.000 ms  audio

    """

  measured = "module,ms\ntool,1\ntool.mesh,100\ncrash,2\naudio,30"
  expect run(listing, measured, "--side-effects crash", entry: "tool/app.py")
    == CommandResult { stdout }
}

test "files that startup never loads don't hide what the log shows" with scenarios {
  listing = """
    # app.py
    import ui
    import audio
    def show():
        return ui.TITLE
    def open_sound(path):
        return audio.RATE
    # ui.py
    import sdk
    sdk.setup()
    TITLE = 'Preview'
    # audio.py
    RATE = 48000
    # report.py
    import crash
    # tool.py
    import importlib
    def load(name):
        return importlib.import_module(name)
    """

  stdout = """
    Startup loads 5 modules in 103.000 ms.
    Moving 1 import saves 30.000 ms, which leaves 73.000 ms.

    Step 1: move 1 import to save 30.000 ms (30.000 ms so far)
      [1] app.py:2: import audio
          into open_sound (line 5)
      Kept out by [1]:
           30.000 ms  audio

    """

  log = """
    import time: self [us] | cumulative | imported package
    import time:     20000 |      20000 |   sdk
    import time:      3000 |       3000 |   crash
    import time:     50000 |      73000 | ui
    import time:     30000 |      30000 | audio
    """

  expect run(listing, log, "--side-effects crash") == CommandResult { stdout }
}
