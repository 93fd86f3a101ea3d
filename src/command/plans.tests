// What's printed: the plan, the reasons that imports stay, and the notes.
import server/scenarios { CommandResult }
import ./run { csv, notes_of, preview, preview_times, run }

test "a ranked plan names each function, and the moves that each module needs" with scenarios {
  stdout = """
    Startup loads 8 modules in 301.500 ms.
    Moving 3 imports saves 261.500 ms, which leaves 40.000 ms.

    Step 1: move 2 imports together to save 230.500 ms (230.500 ms so far)
      [1] app.py:2: from converters import mesh
          into open_model (line 4)
      [2] app.py:2: from converters import texture
          into open_model (line 4)
          into open_image (line 7)
      Kept out only by [1] [2] together:
          200.500 ms  2 modules of numpy
      Kept out by [1]:
           20.000 ms  converters.mesh
      Kept out by [2]:
           10.000 ms  converters.texture

    Step 2: move 1 import to save 31.000 ms (261.500 ms so far)
      [3] app.py:2: from converters import audio
          into open_sound (line 10)
      Kept out by [3]:
           30.000 ms  converters.audio
      Kept out only by [1] [2] [3] together:
            1.000 ms  converters

    """

  expect run(preview, preview_times, "--after-startup app.open_*", entry: "app.py")
    == CommandResult { stdout }
}

test "a plan may be empty" with scenarios {
  stdout =
    "Startup loads 8 modules in 301.500 ms.\nNo import that can move would save any of that.\n"
  expect run(preview, preview_times, "--side-effects converters --side-effects numpy")
    == CommandResult { stdout }
}

test "--explain says why each remaining import stays" with scenarios {
  app = """
    import hooks, base, theme, spare, window
    class App(base.App): pass
    def main(): paint()
    def paint(): theme.load()
    if __name__ == "__main__": main()
    window.show()
    """

  staying = """
      app.py:1: import hooks
          leads to hooks, which is marked as having side effects
      app.py:1: import base
          is needed by a base class, at app.py:2
      app.py:1: import theme
          is used at app.py:4, in a function that startup may call: top level of app > app.main > app.paint
      app.py:1: import spare
          is never used, so it may be there for its side effects
      app.py:1: import window
          is needed by a top-level statement, at app.py:6
      window.py:1: import theme
          could move, but app loads theme anyway

    """

  listing = "{preview}# app.py\n{app}\n# window.py\nimport theme\ndef restyle(): theme.load()"
  output = run(listing, preview_times, "--side-effects hooks --explain").stdout
  expect output.cut_text("\nNotes:").0.cut_text("Imports that stay:\n").1 == staying
}

test "--explain says what kind of statement needs an import" with scenarios {
  listing = """
    # app.py
    import theme
    import hooks
    import widgets
    import units
    import fonts
    import mesh
    TITLE = theme.TITLE
    class Window(widgets.Panel):
        font = fonts.DEFAULT.upper()
    @hooks.keep
    def on_close():
        pass
    def open_model(path, scale=units.SCALE):
        return mesh.FORMATS[path] * scale
    # theme.py
    TITLE = 'Preview'
    # hooks.py
    def keep(function):
        return function
    # widgets.py
    class Panel:
        pass
    # units.py
    SCALE = 1
    # fonts.py
    DEFAULT = 'mono'
    # mesh.py
    FORMATS = \{}
    """

  stdout = """
    Startup loads 7 modules in 75.000 ms.
    Moving 1 import saves 60.000 ms, which leaves 15.000 ms.

    Step 1: move 1 import to save 60.000 ms (60.000 ms so far)
      [1] app.py:6: import mesh
          into open_model (line 13)
      Kept out by [1]:
           60.000 ms  mesh

    Imports that stay:
      app.py:1: import theme
          is needed by a top-level statement, at app.py:7
      app.py:2: import hooks
          is needed by a decorator, at app.py:10
      app.py:3: import widgets
          is needed by a base class, at app.py:8
      app.py:4: import units
          is needed by a default value, at app.py:13
      app.py:5: import fonts
          is needed by a class body, at app.py:9

    """

  rows = ["theme,1", "hooks,2", "widgets,3", "units,4", "fonts,5", "mesh,60"]
  expect run(listing, csv(rows), "--explain") == CommandResult { stdout }
}

test "--explain says when a function can't take an import" with scenarios {
  listing = """
    # app.py
    import a, b
    from c import __f as f
    def render(): a.f(**locals())
    class Scratch:
        def __del__(self): b.f()
        def read(self): f()
    """

  stdout = """
    Startup loads 4 modules in 3.000 ms.
    No import that can move would save any of that.

    Imports that stay:
      app.py:1: import a
          is used in app.render, which reads its own locals
      app.py:1: import b
          is used in app.Scratch.__del__, which may run as Python exits
      app.py:2: from c import __f as f
          is used in app.Scratch.read, whose class would mangle its name

    """

  expect run(listing, csv(["a,1", "b,1", "c,1"]), "--explain") == CommandResult { stdout }
}

test "notes say what the planner couldn't see" with scenarios {
  notes = """
      - Up to 31.000 ms more can be saved if these functions only run later: app.open_sound. Name those that do with --after-startup.
      - 200.500 ms of the saving is in libraries. It assumes that they aren't also imported by qt, whose source wasn't read (see --library).
      - No time was measured for theme, so none is counted.
      - Skipped old.py:1: invalid syntax.
      - SOURCE has an __init__.py. If it's a package, give the folder above it instead.

    """

  listing = preview + "# window.py\nimport qt, theme\n# __init__.py\n# old.py\n"
  times = "{preview_times}\nqt,5"
  expect notes_of(run(listing + "x = = 1", times)) == notes
  expect run(listing + "import_module(name)", times, entry: "old").stdout
    .contains("- old.py:1 imports a computed name.")
}
