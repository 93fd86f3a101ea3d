// The entry, the source files and --library, and mistakes in them.
import server/scenarios { CommandResult }
import ./run { csv, no_saving, preview, preview_times, refused, run }

test "a mistake in the inputs is reported, with no plan" with scenarios {
  expect run(preview, preview_times, source: "nowhere")
    == refused(2, "\"nowhere\": no such file or folder")
  expect run(preview, preview_times, entry: "main") == refused(1, "--entry main isn't in src")
  expect run(preview, preview_times, "--after-startup app.close")
    == refused(1, "--after-startup app.close matches no function")
  expect run(preview, "module,ms\n") == refused(1, "times: it has no load times")
}

test "a file that Python can't parse only stops the plan if startup loads it" with scenarios {
  listing = preview + "# old.py\nx = = 1\n"
  expect run(listing, preview_times).exit_code == 0
  expect run(listing + "# window.py\nimport_module(name)", preview_times).stdout
    .contains("Skipped old.py:1")
  expect run(listing + "# window.py\nimport old", preview_times)
    == refused(1, "old.py:1: invalid syntax")
}

test "the entry is the file that's named, even if a package has the same name" with scenarios {
  listing = """
    # preview.py
    import heavy, preview
    preview.show(heavy.load())
    # preview/__init__.py
    import heavy
    def later(): heavy.load()
    """

  expect run(listing, csv(["heavy,9"]), entry: "preview.py").stdout.contains(no_saving)
}

// The last file is left for a test to fill.
const draws_plots = """
  # window.py
  import plots
  def show(on_drop): plots.figure()
  # ../site/plots/__init__.py
  from . import axes
  # ../site/plots/axes.py

  """

test "a library's source shows a route that the times don't" with scenarios {
  listing = preview + draws_plots
  times = "{preview_times}\nplots,5\nplots.axes,5"
  expect run(listing + "def later(): import numpy.linalg", times, "--library site").stdout
    .contains("saves 230.500 ms")
  expect run(listing + "import numpy.linalg", times, "--library site").stdout
    .contains("saves 30.000 ms")
  expect run(listing + "import numpy.linalg", times, "--library sight")
    == refused(2, "\"sight\": no such file or folder")
}

test "a library's source is followed through modules that have no measured time" with scenarios {
  listing = preview + draws_plots + "import numpy.linalg"
  expect run(listing, "{preview_times}\nplots,5", "--library site").stdout
    .contains("saves 30.000 ms")
}

test "a row of times that names a library's file isn't taken for its module" with scenarios {
  listing = preview + "# ../site/plots/axes.py"
  expect run(listing, "{preview_times}\nplots/axes,5", "--library site").stdout
    .contains("saves 230.500 ms")
}
