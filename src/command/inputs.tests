// The entry, the source files and --library, and mistakes in them.
import server/scenarios { CommandResult }
import ./run { csv, no_saving, preview, preview_times, refused, run }

test "a mistake in the inputs is reported, with no plan" with scenarios {
  expect run(preview, preview_times, source: "nowhere")
    == refused(2, "\"nowhere\": no such file or folder")
  expect run(preview, preview_times, entry: "main") == refused(1, "--entry main isn't in src")
  expect run(preview, preview_times, "--after-startup app.close")
    == refused(1, "--after-startup app.close matches no function")
  expect run(preview, "module,ms\n") == refused(1, "times: it has no load times")
}

test "a file that Python can't parse only stops the plan if startup loads it" with scenarios {
  listing = preview + "# old.py\nx = = 1\n"
  expect run(listing, preview_times).exit_code == 0
  expect run(listing + "# window.py\nimport_module(name)", preview_times).stdout
    .contains("Skipped old.py:1")
  expect run(listing + "# window.py\nimport old", preview_times)
    == refused(1, "old.py:1: invalid syntax")
}

test "the entry is the file that's named, even if a package has the same name" with scenarios {
  listing = """
    # preview.py
    import heavy, preview
    preview.show(heavy.load())
    # preview/__init__.py
    import heavy
    def later(): heavy.load()
    """

  expect run(listing, csv(["heavy,9"]), entry: "preview.py").stdout.contains(no_saving)
}

test "the entry may be a package, and a log may have other lines in it" with scenarios {
  listing = """
    # tool/__init__.py
    # tool/__main__.py
    from tool import mesh
    from tool import audio
    import window
    def open_model(path):
        return mesh.FORMATS[path]
    def on_drop(path):
        return audio.RATE
    window.show(on_drop)
    # tool/mesh.py
    FORMATS = \{}
    # tool/audio.py
    RATE = 48000
    # window.py
    def show(on_drop):
        pass
    # old.py
    x = = 1
    """

  stdout = """
    Startup loads 7 modules in 122.000 ms.
    Moving 1 import saves 50.000 ms, which leaves 72.000 ms.

    Step 1: move 1 import to save 50.000 ms (50.000 ms so far)
      [1] tool/__main__.py:1: from tool import mesh
          into open_model (line 4)
      Kept out by [1]:
           50.000 ms  tool.mesh

    Notes:
      - Up to 30.000 ms more can be saved if these functions only run later: tool.__main__.on_drop. Name those that do with --after-startup.
      - Skipped old.py:1: invalid syntax.

    """

  log = """
    import time: self [us] | cumulative | imported package
    import time:       300 |        300 |   os
    import time:       700 |       1000 | site
    import time:      1000 |       1000 | tool
    import time:     50000 |      50000 | tool.mesh
    Starting the preview
    import time:     30000 |      30000 | tool.audio
    import time:     40000 |      40000 | window
    """

  expect run(listing, log, entry: "tool") == CommandResult { stdout }
}

// The last file is left for a test to fill.
const draws_plots = """
  # window.py
  import plots
  def show(on_drop): plots.figure()
  # ../site/plots/__init__.py
  from . import axes
  # ../site/plots/axes.py

  """

test "a library's source shows a route that the times don't" with scenarios {
  listing = preview + draws_plots
  times = "{preview_times}\nplots,5\nplots.axes,5"
  expect run(listing + "def later(): import numpy.linalg", times, "--library site").stdout
    .contains("saves 230.500 ms")
  expect run(listing + "import numpy.linalg", times, "--library site").stdout
    .contains("saves 30.000 ms")
  expect run(listing + "import numpy.linalg", times, "--library sight")
    == refused(2, "\"sight\": no such file or folder")
}

test "a library's source shows a route that the log gives to another module" with scenarios {
  listing = """
    # app.py
    import mesh
    import ui
    TITLE = ui.TITLE
    def open_model(path):
        return mesh.ZERO
    # mesh.py
    import arrays
    ZERO = arrays.ZERO
    # ui.py
    import plots
    TITLE = plots.TITLE
    # ../site/plots/__init__.py
    import arrays
    TITLE = 'Preview'
    # ../site/arrays.py
    ZERO = 0
    """

  stdout = """
    Startup loads 5 modules in 215.000 ms.
    Moving 1 import saves 20.000 ms, which leaves 195.000 ms.

    Step 1: move 1 import to save 20.000 ms (20.000 ms so far)
      [1] app.py:1: import mesh
          into open_model (line 4)
      Kept out by [1]:
           20.000 ms  mesh

    """

  log = """
    import time: self [us] | cumulative | imported package
    import time:    150000 |     150000 |   arrays
    import time:     20000 |     170000 | mesh
    import time:      5000 |       5000 |   plots
    import time:     40000 |      45000 | ui
    """

  expect run(listing, log, "--library site") == CommandResult { stdout }
}

test "a library's source is followed through modules that have no measured time" with scenarios {
  listing = preview + draws_plots + "import numpy.linalg"
  expect run(listing, "{preview_times}\nplots,5", "--library site").stdout
    .contains("saves 30.000 ms")
}

test "a row of times that names a library's file isn't taken for its module" with scenarios {
  listing = preview + "# ../site/plots/axes.py"
  expect run(listing, "{preview_times}\nplots/axes,5", "--library site").stdout
    .contains("saves 230.500 ms")
}
