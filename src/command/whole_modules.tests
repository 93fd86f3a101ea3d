// The modules that are read whole.
import server/scenarios { CommandResult }
import ./run { csv, run }

test "a module that's loaded by name and listed keeps its from imports" with scenarios {
  listing = """
    # app.py
    import importlib
    import inspect
    module = importlib.import_module("mesh")
    READERS = inspect.getmembers(module, inspect.isclass)
    # mesh.py
    from heavy import Reader
    import tables
    def default():
        return Reader()
    def units(name):
        return tables.ALL[name]
    # heavy.py
    class Reader:
        pass
    # tables.py
    ALL = \{}
    """

  stdout = """
    Startup loads 6 modules in 150.000 ms.
    Moving 1 import saves 40.000 ms, which leaves 110.000 ms.

    Step 1: move 1 import to save 40.000 ms (40.000 ms so far)
      [1] mesh.py:2: import tables
          into units (line 5)
      Kept out by [1]:
           40.000 ms  tables

    """

  expect run(listing, csv(["importlib,1", "inspect,4", "mesh,5", "heavy,100", "tables,40"]))
    == CommandResult { stdout }
}

test "a module that's handed on keeps its from imports" with scenarios {
  listing = """
    # app.py
    import config
    import settings
    import ui
    VALUES = config.from_object(settings)
    TITLE = ui.TITLE
    # config.py
    def from_object(source):
        return \{name: getattr(source, name) for name in dir(source) if name.isupper()}
    # settings.py
    from platforms import TARGET
    def describe():
        return TARGET
    # platforms.py
    TARGET = 'devkit'
    # ui.py
    from heavy import Reader
    TITLE = 'Preview'
    def on_drop(path):
        return Reader()
    # heavy.py
    class Reader:
        pass
    """

  stdout = """
    Startup loads 6 modules in 100.000 ms.
    Moving 1 import saves 30.000 ms, which leaves 70.000 ms.

    Step 1: move 1 import to save 30.000 ms (30.000 ms so far)
      [1] ui.py:1: from heavy import Reader
          into on_drop (line 3)
      Kept out by [1]:
           30.000 ms  heavy

    """

  expect run(listing, csv(["config,1", "settings,2", "platforms,60", "ui,7", "heavy,30"]))
    == CommandResult { stdout }
}

test "a name with no fixed start only holds the modules that no statement loads" with scenarios {
  listing = """
    # app.py
    import importlib
    import ui
    TITLE = ui.TITLE
    for name in ["mesh"]:
        module = importlib.import_module(name)
        FOUND = sorted(vars(module))
    # mesh.py
    from meshlib import Reader
    def default():
        return Reader()
    # ui.py
    from sdk import Palette
    TITLE = 'Preview'
    def on_theme():
        return Palette()
    """

  stdout = """
    Startup loads 6 modules in 130.000 ms.
    Moving 1 import saves 20.000 ms, which leaves 110.000 ms.

    Step 1: move 1 import to save 20.000 ms (20.000 ms so far)
      [1] ui.py:1: from sdk import Palette
          into on_theme (line 3)
      Kept out by [1]:
           20.000 ms  sdk

    Notes:
      - 20.000 ms of the saving is in libraries. It assumes that they aren't also imported by importlib, meshlib, whose source wasn't read (see --library).
      - app.py:5 imports a computed name. It's taken to load any of the project's modules, and no library.

    """

  expect run(listing, csv(["importlib,1", "mesh,5", "meshlib,100", "ui,4", "sdk,20"]))
    == CommandResult { stdout }
}

test "a star import passes on being read whole, unless __all__ is fixed" with scenarios {
  listing = """
    # app.py
    import importlib
    import inspect
    module = importlib.import_module("mesh")
    READERS = inspect.getmembers(module, inspect.isclass)
    # mesh.py
    from base import *
    from extras import *
    # base.py
    from heavy import Reader
    def default():
        return Reader()
    # extras.py
    from tables import ROWS
    __all__ = ["units"]
    def units():
        return ROWS
    # heavy.py
    class Reader:
        pass
    # tables.py
    ROWS = []
    """

  stdout = """
    Startup loads 8 modules in 155.000 ms.
    Moving 1 import saves 40.000 ms, which leaves 115.000 ms.

    Step 1: move 1 import to save 40.000 ms (40.000 ms so far)
      [1] extras.py:1: from tables import ROWS
          into units (line 3)
      Kept out by [1]:
           40.000 ms  tables

    Imports that stay:
      app.py:1: import importlib
          is needed by a top-level statement, at app.py:3
      app.py:2: import inspect
          is needed by a top-level statement, at app.py:4
      app.py:3: import_module("mesh")
          is part of another statement
      base.py:1: from heavy import Reader
          may be needed where its module is read whole, at app.py:4, once it's loaded at app.py:3
      mesh.py:1: from base import *
          can't go in a function
      mesh.py:2: from extras import *
          can't go in a function

    """

  rows = ["importlib,1", "inspect,4", "mesh,5", "base,2", "extras,3", "heavy,100", "tables,40"]
  expect run(listing, csv(rows), "--explain") == CommandResult { stdout }
}

test "--explain gives the place where a module is read whole" with scenarios {
  listing = """
    # app.py
    import settings
    plugin = import_module("mesh")
    print(dir(plugin))
    configure(settings)
    # mesh.py
    from a import Reader
    def default(): Reader()
    # settings.py
    from b import TARGET
    def describe(): TARGET
    """

  staying = """
      mesh.py:1: from a import Reader
          may be needed where its module is read whole, at app.py:3, once it's loaded at app.py:2
      settings.py:1: from b import TARGET
          may be needed where its module is read whole, at app.py:4

    """

  expect run(listing, "module,ms\na,1\nb,1", "--explain").stdout.contains(staying)
}
