// Planning from a record, with --ran.
import server/scenarios { CommandResult }
import ../samples { trace_of }
import ./run { csv, notes_of, preview, preview_times, refused, run }

test "each record has to be readable, and to show the entry loading" with scenarios {
  message = "it doesn't show app.py loading. Give the output of python -m trace --listfuncs"
  ran = trace_of(["src/app.py"])
  other = trace_of([each("/build/bake_app.py", "app.py open_model", ""), "window.py"])
  expect run(preview, preview_times, records: [ran, other]) == refused(1, "ran1: {message}")
  expect run(preview, preview_times, records: [other, ran]) == refused(1, "ran0: {message}")
  expect run(preview, preview_times, "--ran ran0 --ran lost", records: [ran])
    == refused(2, "\"lost\": no such file or folder")
}

test "several records count as one" with scenarios {
  listing = """
    # app.py
    import audio
    import mesh
    import wizard
    def welcome():
        wizard.go()
    def open_model():
        mesh.go()
    def open_sound():
        audio.go()
    def main(last):
        if not last:
            welcome()
        elif last.endswith(".wav"):
            open_sound()
        else:
            open_model()
    main(input())
    # audio.py
    def go():
        pass
    # mesh.py
    def go():
        pass
    # wizard.py
    def go():
        pass
    """

  first_use = trace_of([
    "/build/preview/app.py",
    "/build/preview/app.py main",
    "/build/preview/app.py welcome",
    "/build/preview/audio.py",
    "/build/preview/mesh.py",
    "/build/preview/wizard.py",
    "/build/preview/wizard.py go",
  ])

  reopen = trace_of([
    "/build/preview/app.py",
    "/build/preview/app.py main",
    "/build/preview/app.py open_model",
    "/build/preview/audio.py",
    "/build/preview/mesh.py",
    "/build/preview/mesh.py go",
    "/build/preview/wizard.py",
  ])

  stdout = """
    Startup loads 4 modules in 100.000 ms.
    Moving 1 import saves 30.000 ms, which leaves 70.000 ms.

    Step 1: move 1 import to save 30.000 ms (30.000 ms so far)
      [1] app.py:1: import audio
          into open_sound (line 8)
      Kept out by [1]:
           30.000 ms  audio

    """

  expect run(listing, csv(["audio,30", "mesh,50", "wizard,20"]), records: [first_use, reopen])
    == CommandResult { stdout }
}

test "a record tells methods of the same name apart, where it gives their class" with scenarios {
  listing = """
    # app.py
    import layout
    import fbx
    import fonts
    import labels
    import timing
    def timed(method):
        def wrapper(self):
            timing.go()
            return method(self)
        return wrapper
    class Window:
        def load(self):
            layout.go()
        @property
        def title(self):
            return fonts.go()
        @timed
        def paint(self):
            pass
    class Exporter:
        def load(self):
            fbx.go()
        def title(self):
            return labels.go()
    window, exporter = Window(), Exporter()
    window.load()
    window.paint()
    window.title
    # layout.py
    def go():
        pass
    # fbx.py
    def go():
        pass
    # fonts.py
    def go():
        pass
    # labels.py
    def go():
        pass
    # timing.py
    def go():
        pass
    """

  ran = trace_of([
    "/build/preview/app.py",
    "/build/preview/app.py Exporter",
    "/build/preview/app.py Window",
    "/build/preview/app.py Window.load",
    "/build/preview/app.py Window.wrapper",
    "/build/preview/app.py paint",
    "/build/preview/app.py timed",
    "/build/preview/app.py title",
    "/build/preview/fbx.py",
    "/build/preview/fonts.py",
    "/build/preview/fonts.py go",
    "/build/preview/labels.py",
    "/build/preview/layout.py",
    "/build/preview/layout.py go",
    "/build/preview/timing.py",
    "/build/preview/timing.py go",
    "/python/lib/zipapp.py Exporter.load",
  ])

  stdout = """
    Startup loads 6 modules in 116.000 ms.
    Moving 1 import saves 80.000 ms, which leaves 36.000 ms.

    Step 1: move 1 import to save 80.000 ms (80.000 ms so far)
      [1] app.py:2: import fbx
          into Exporter.load (line 21)
      Kept out by [1]:
           80.000 ms  fbx

    """

  expect run(listing, csv(["layout,10", "fbx,80", "fonts,20", "labels,4", "timing,2"]), records: [
    ran,
  ]) == CommandResult { stdout }
}

test "a record from Windows lists methods that the source shows no call of" with scenarios {
  listing = """
    # app.py
    import ui.console
    print("ready", file=ui.console.Console(), flush=True)
    # ui/__init__.py
    # ui/console.py
    import fonts
    import tables
    class Console:
        def write(self, text):
            fonts.draw(text)
        def flush(self):
            import tables
    def look_up(key):
        return tables.ROWS[key]
    # fonts.py
    def draw(text):
        pass
    # tables.py
    ROWS = \{}
    """

  ran = """

    functions called:
    filename: C:\\preview\\app.py, modulename: app, funcname: <module>
    filename: C:\\preview\\fonts.py, modulename: fonts, funcname: <module>
    filename: C:\\preview\\fonts.py, modulename: fonts, funcname: draw
    filename: C:\\preview\\tables.py, modulename: tables, funcname: <module>
    filename: C:\\preview\\ui\\__init__.py, modulename: __init__, funcname: <module>
    filename: C:\\preview\\ui\\console.py, modulename: console, funcname: <module>
    filename: C:\\preview\\ui\\console.py, modulename: console, funcname: Console
    filename: C:\\preview\\ui\\console.py, modulename: console, funcname: Console.flush
    filename: C:\\preview\\ui\\console.py, modulename: console, funcname: Console.write

    """.replace("\n", "\r\n")

  stdout = """
    Startup loads 5 modules in 68.000 ms.
    No import that can move would save any of that.

    Imports that stay:
      app.py:1: import ui.console
          is needed by a top-level statement, at app.py:2
      ui/console.py:1: import fonts
          is used at ui/console.py:5, in ui.console.Console.write, which ran during startup
      ui/console.py:2: import tables
          could move, but ui.console loads tables anyway
      ui/console.py:7: import tables
          is in ui.console.Console.flush, which ran during startup

    """

  expect run(
    listing,
    csv(["ui,1", "ui.console,2", "fonts,40", "tables,25"]),
    "--explain",
    records: [ran],
  ) == CommandResult { stdout }
}

test "a callback that didn't run takes an import, and one that ran holds its own" with scenarios {
  listing = """
    # app.py
    import mesh
    import theme
    import ui
    def on_drop(path):
        return mesh.convert(path)
    def on_paint():
        return theme.colors()
    ui.run(on_drop, on_paint)
    # ui.py
    def run(drop, paint):
        paint()
        print("window is up")
    # mesh.py
    def convert(path):
        return path
    # theme.py
    def colors():
        return []
    """

  ran = """
    window is up

    functions called:
    filename: /build/preview/mesh.py, modulename: mesh, funcname: <module>
    filename: /build/preview/theme.py, modulename: theme, funcname: <module>
    filename: /build/preview/theme.py, modulename: theme, funcname: colors
    filename: /build/preview/ui.py, modulename: ui, funcname: <module>
    filename: /build/preview/ui.py, modulename: ui, funcname: run
    filename: <frozen importlib._bootstrap>, modulename: <frozen importlib._bootstrap>, funcname: _find_and_load
    filename: src/app.py, modulename: app, funcname: <module>
    filename: src/app.py, modulename: app, funcname: on_paint

    """

  stdout = """
    Startup loads 4 modules in 85.000 ms.
    Moving 1 import saves 50.000 ms, which leaves 35.000 ms.

    Step 1: move 1 import to save 50.000 ms (50.000 ms so far)
      [1] app.py:1: import mesh
          into on_drop (line 4)
      Kept out by [1]:
           50.000 ms  mesh

    Imports that stay:
      app.py:2: import theme
          is used at app.py:7, in app.on_paint, which ran during startup
      app.py:3: import ui
          is needed by a top-level statement, at app.py:8

    """

  expect run(listing, csv(["ui,5", "mesh,50", "theme,30"]), "--explain", records: [ran])
    == CommandResult { stdout }
}

test "a record outranks --after-startup, and a note says so" with scenarios {
  listing = """
    # app.py
    import ui
    def main():
        ui.Window().show()
    if __name__ == "__main__":
        main()
    # ui.py
    import theme
    import fonts
    import fbx
    class Window:
        def __init__(self):
            theme.go()
        def show(self):
            fonts.go()
        def on_drop(self):
            fbx.go()
    # theme.py
    def go():
        pass
    # fonts.py
    def go():
        pass
    # fbx.py
    def go():
        pass
    """

  ran = trace_of([
    "/build/preview/app.py",
    "/build/preview/app.py main",
    "/build/preview/fbx.py",
    "/build/preview/fonts.py",
    "/build/preview/fonts.py go",
    "/build/preview/theme.py",
    "/build/preview/theme.py go",
    "/build/preview/ui.py",
    "/build/preview/ui.py Window",
    "/build/preview/ui.py Window.__init__",
    "/build/preview/ui.py Window.show",
  ])

  stdout = """
    Startup loads 5 modules in 101.000 ms.
    Moving 1 import saves 50.000 ms, which leaves 51.000 ms.

    Step 1: move 1 import to save 50.000 ms (50.000 ms so far)
      [1] ui.py:3: import fbx
          into Window.on_drop (line 9)
      Kept out by [1]:
           50.000 ms  fbx

    Notes:
      - These ran during startup, though --after-startup names them: ui.Window.__init__, ui.Window.show.

    """

  expect run(
    listing,
    csv(["ui,1", "theme,30", "fonts,20", "fbx,50"]),
    "--after-startup ui.Window.*",
    records: [ran],
  ) == CommandResult { stdout }
}

test "a plugin stays loaded, along with what it needs" with scenarios {
  listing = """
    # app.py
    import pkgutil
    import tables
    import audio
    def look_up(key):
        return tables.ROWS[key]
    def open_sound():
        audio.go()
    pkgutil.resolve_name("plugin")
    # plugin.py
    import tables
    COUNT = len(tables.ROWS)
    # tables.py
    ROWS = \{}
    # audio.py
    def go():
        pass
    """

  ran = trace_of([
    "/build/preview/app.py", "/build/preview/audio.py", "/build/preview/plugin.py",
    "/build/preview/tables.py",
  ])

  stdout = """
    Startup loads 5 modules in 59.000 ms.
    Moving 1 import saves 30.000 ms, which leaves 29.000 ms.

    Step 1: move 1 import to save 30.000 ms (30.000 ms so far)
      [1] app.py:3: import audio
          into open_sound (line 6)
      Kept out by [1]:
           30.000 ms  audio

    """

  expect run(listing, csv(["pkgutil,1", "plugin,3", "tables,25", "audio,30"]), records: [ran])
    == CommandResult { stdout }
}

test "a plugin keeps an import that its loader may read" with scenarios {
  listing = """
    # app.py
    find_plugin().convert
    # plugin.py
    from fbx import convert
    def check(): convert()
    """

  result = run(listing, csv(["fbx,5"]), "--explain", records: [trace_of(["app.py", "plugin.py"])])
  expect result.stdout.contains(
    "import convert\n      may be read as an attribute of plugin, by whatever loads it\n"
  )
}

test "a note names the files whose functions are still guessed" with scenarios {
  listing = """
    # app.py
    import paths
    if paths.ON_WINDOWS:
        import tray
    # paths.py
    import registry
    import archive
    ON_WINDOWS = False
    def find_sdk():
        registry.go()
    def unpack():
        archive.go()
    if ON_WINDOWS:
        find_sdk()
    hooks = dict(zip=unpack)
    # tray.py
    import icons
    def on_click():
        icons.go()
    hooks = dict(click=on_click)
    # registry.py
    def go():
        pass
    # archive.py
    def go():
        pass
    # icons.py
    def go():
        pass
    """

  ran = trace_of([
    "/build/preview/app.py", "/build/preview/archive.py", "/build/preview/paths.py",
    "/build/preview/registry.py",
  ])

  stdout = """
    Startup loads 6 modules in 58.000 ms.
    Moving 1 import saves 35.000 ms, which leaves 23.000 ms.

    Step 1: move 1 import to save 35.000 ms (35.000 ms so far)
      [1] paths.py:2: import archive
          into unpack (line 6)
      Kept out by [1]:
           35.000 ms  archive

    Notes:
      - The record doesn't show these loading, so their functions are guessed: icons, tray.
      - Up to 8.000 ms more can be saved if these functions only run later: tray.on_click. Name those that do with --after-startup.

    """

  expect run(listing, csv(["paths,1", "registry,12", "archive,35", "tray,2", "icons,8"]), records: [
    ran,
  ]) == CommandResult { stdout }
}

test "the notes on a record come first, and give up to eight names" with scenarios {
  letters = ["i", "h", "g", "f", "e", "d", "c", "b", "a"]
  app = letters.map(name => "import {name}\ndef on_{name}(): {name}\n").join("")
  listing = "# app.py\n{app}def on_a(): pass\n" + letters.map(name => "# {name}.py\n").join("")
  ran = trace_of(["app.py"]) + letters.map(name => trace_of(["app.py on_{name}"])).join("")
  notes = """
      - These ran during startup, though --after-startup names them: app.on_a, app.on_b, app.on_c, app.on_d, app.on_e, app.on_f, app.on_g, app.on_h and 1 more.
      - The record doesn't show these loading, so their functions are guessed: a, b, c, d, e, f, g, h and 1 more.
      - No time was measured for b, c, d, e, f, g, h, i, so none is counted.

    """

  expect notes_of(run(listing, csv(["a,1"]), "--after-startup app.*", records: [ran])) == notes
}

test "a callback is only suggested if it isn't listed, and naming it could help" with scenarios {
  listing = """
    # app.py
    import tray
    # tray.py
    import fonts, icons, menus
    def on_paint(): fonts.go(), dict(click=on_click)
    def on_click(): icons.go()
    def on_open(): fill()
    def fill(): menus.go()
    dict(paint=on_paint, open=on_open)
    """

  ran = trace_of(["app.py", "tray.py on_paint", "tray.py fill"])
  result = run(listing, csv(["tray,1", "fonts,2", "icons,4", "menus,8"]), records: [ran])
  expect result.stdout.contains(
    "Up to 4.000 ms more can be saved if these functions only run later: tray.on_click. Name"
  )
}
