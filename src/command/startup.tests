// What counts as startup code, even if --after-startup names it.
import server/scenarios { CommandResult }
import ./run { csv, run }

test "a constructor that a top level calls keeps its imports, in spite of a pattern"
    with scenarios {
  own = """
    class Window:
        def __init__(self):
            self.colors = theme.DARK
            self.build()
            self.handler = self.on_drop
        def build(self):
            self.font = fonts.SANS
        def on_drop(self, path):
            return fbx.read(path)
    MAIN = Window()
    """

  inherited = """
    class Panel:
        def __init__(self):
            self.colors = theme.DARK
            self.build()
    class Window(Panel):
        def build(self):
            self.font = fonts.SANS
        def on_drop(self, path):
            return fbx.read(path)
    def make():
        return Window()
    MAIN = make()
    """

  (classes, pattern) = each((own, "ui.Window.*"), (inherited, "ui.*"))
  listing = """
    # app.py
    import ui
    print(ui.MAIN)
    # theme.py
    DARK = 1
    # fonts.py
    SANS = 2
    # fbx.py
    def read(path):
        return path
    # ui.py
    import theme
    import fonts
    import fbx
    {classes}
    """

  stdout = """
    Startup loads 5 modules in 101.000 ms.
    Moving 1 import saves 50.000 ms, which leaves 51.000 ms.

    Step 1: move 1 import to save 50.000 ms (50.000 ms so far)
      [1] ui.py:3: import fbx
          into Window.on_drop (line 11)
      Kept out by [1]:
           50.000 ms  fbx

    """

  rows = ["ui,1", "theme,30", "fonts,20", "fbx,50"]
  expect run(listing, csv(rows), "--after-startup {pattern}") == CommandResult { stdout }
}

test "a constructor is followed through an alias, and not into a method that's overridden"
    with scenarios {
  listing = """
    # app.py
    import ui
    WINDOW = ui.MAIN
    # ui.py
    import theme
    import fonts
    import layout
    import fbx
    class Panel:
        def __init__(self):
            self.colors = theme.COLORS
            self.build()
        def build(self):
            return layout.GRID
    Base = Panel
    class Window(Base):
        def __init__(self):
            super().__init__()
        def build(self):
            return fonts.ALL
        def on_drop(self):
            return fbx.FORMATS
    MAIN = Window()
    # theme.py
    COLORS = []
    # fonts.py
    ALL = []
    # layout.py
    GRID = 8
    # fbx.py
    FORMATS = \{}
    """

  stdout = """
    Startup loads 6 modules in 165.000 ms.
    Moving 2 imports saves 130.000 ms, which leaves 35.000 ms.

    Step 1: move 1 import to save 100.000 ms (100.000 ms so far)
      [1] ui.py:4: import fbx
          into Window.on_drop (line 17)
      Kept out by [1]:
          100.000 ms  fbx

    Step 2: move 1 import to save 30.000 ms (130.000 ms so far)
      [2] ui.py:3: import layout
          into Panel.build (line 9)
      Kept out by [2]:
           30.000 ms  layout

    """

  rows = ["ui,5", "theme,10", "fonts,20", "layout,30", "fbx,100"]
  expect run(listing, csv(rows), "--after-startup ui.*") == CommandResult { stdout }
}

test "a module that still loads isn't listed as kept out" with scenarios {
  listing = """
    # app.py
    import ui
    TITLE = ui.TITLE
    # heavy.py
    FONTS = []
    # mesh.py
    import sys
    ORDER = sys.byteorder
    # ui.py
    import heavy
    import mesh
    TITLE = 'Preview'
    def on_drop(path):
        return mesh.ORDER
    def setup():
        def inner():
            return heavy.FONTS
        inner()
    setup()
    """

  stdout = """
    Startup loads 5 modules in 155.000 ms.
    Moving 1 import saves 50.000 ms, which leaves 105.000 ms.

    Step 1: move 1 import to save 50.000 ms (50.000 ms so far)
      [1] ui.py:2: import mesh
          into on_drop (line 4)
      Kept out by [1]:
           50.000 ms  mesh

    """

  expect run(listing, csv(["ui,5", "heavy,100", "mesh,50"]), "--after-startup ui.*")
    == CommandResult { stdout }
}

test "a module isn't saved if import_module loads it under another name" with scenarios {
  listing = """
    # app.py
    from importlib import import_module as load
    import mesh
    load("tables")
    def open_model(path):
        return mesh.read(path)
    # mesh.py
    import tables
    def read(path):
        return tables.ALL[path]
    # tables.py
    ALL = \{}
    """

  stdout = """
    Startup loads 4 modules in 51.000 ms.
    Moving 1 import saves 10.000 ms, which leaves 41.000 ms.

    Step 1: move 1 import to save 10.000 ms (10.000 ms so far)
      [1] app.py:2: import mesh
          into open_model (line 4)
      Kept out by [1]:
           10.000 ms  mesh

    """

  expect run(listing, csv(["importlib,1", "mesh,10", "tables,40"])) == CommandResult { stdout }
}
