// Guarded imports, and the fallbacks that depend on them.
import server/scenarios { CommandResult }
import ./run { csv, no_saving, run }

const uses_sdk = "import sdk\ndef convert(path):\n    return sdk.load(path)\n"

const fbx_file = "# fbx.py\n{uses_sdk}"

const offers_fbx = """
  # app.py
  try:
      import fbx
  except ImportError:
      fbx = None
  def open_model(path):
      return fbx.convert(path) if fbx else None

  """

test "an optional converter keeps the import that its fallback depends on" with scenarios {
  expect run(offers_fbx + fbx_file, csv(["fbx,5", "sdk,200"]))
    == CommandResult { stdout: "Startup loads 3 modules in 205.000 ms.\n{no_saving}" }
}

test "a module that the entry always loads is planned in spite of a guard" with scenarios {
  listing = """
    # app.py
    import units
    try:
        import fbx
    except (OSError, ModuleNotFoundError):
        fbx = None
    SCALE = units.METRE
    # fbx.py
    import sdk
    import units
    def convert(path):
        return sdk.load(path, units.METRE)
    # units.py
    import tables
    METRE = 1
    def look_up(name):
        return tables.ALL[name]
    # tables.py
    ALL = \{}
    """

  stdout = """
    Startup loads 5 modules in 247.000 ms.
    Moving 1 import saves 40.000 ms, which leaves 207.000 ms.

    Step 1: move 1 import to save 40.000 ms (40.000 ms so far)
      [1] units.py:1: import tables
          into look_up (line 3)
      Kept out by [1]:
           40.000 ms  tables

    """

  expect run(listing, csv(["fbx,5", "sdk,200", "units,2", "tables,40"])) == CommandResult { stdout }
}

test "an import is guarded in a function that startup calls" with scenarios {
  listing = """
    # app.py
    import mesh
    def has_fbx():
        try:
            import fbx
        except:
            return False
        return True
    HAS_FBX = has_fbx()
    def open_mesh(path):
        return mesh.convert(path)
    # mesh.py
    def convert(path):
        return path

    """

  stdout = """
    Startup loads 4 modules in 235.000 ms.
    Moving 1 import saves 30.000 ms, which leaves 205.000 ms.

    Step 1: move 1 import to save 30.000 ms (30.000 ms so far)
      [1] app.py:1: import mesh
          into open_mesh (line 9)
      Kept out by [1]:
           30.000 ms  mesh

    """

  expect run(listing + fbx_file, csv(["fbx,5", "sdk,200", "mesh,30"])) == CommandResult { stdout }
}

test "suppress guards an import" with scenarios {
  listing = """
    # app.py
    from contextlib import suppress
    fbx = None
    with suppress(ImportError):
        import fbx

    """

  expect run(listing + fbx_file, csv(["contextlib,1", "fbx,5", "sdk,200"]))
    == CommandResult { stdout: "Startup loads 4 modules in 206.000 ms.\n{no_saving}" }
}

test "a call of import_module can be guarded" with scenarios {
  listing = """
    # app.py
    import importlib
    FOUND = []
    for name in ['fbx']:
        try:
            importlib.import_module('formats.' + name)
            FOUND.append(name)
        except Exception:
            pass
    # formats/__init__.py
    # formats/fbx.py

    """

  expect run(listing + uses_sdk, csv(["importlib,1", "formats,2", "formats.fbx,5", "sdk,200"]))
    == CommandResult { stdout: "Startup loads 5 modules in 208.000 ms.\n{no_saving}" }
}

test "a handler that exits is no fallback" with scenarios {
  listing = """
    # app.py
    import sys
    try:
        import fbx
    except ImportError:
        print('Install the SDK first.')
        sys.exit(1)

    """

  stdout = """
    Startup loads 4 modules in 205.000 ms.
    Moving 1 import saves 200.000 ms, which leaves 5.000 ms.

    Step 1: move 1 import to save 200.000 ms (200.000 ms so far)
      [1] fbx.py:1: import sdk
          into convert (line 2)
      Kept out by [1]:
          200.000 ms  sdk

    """

  expect run(listing + fbx_file, csv(["fbx,5", "sdk,200"])) == CommandResult { stdout }
}

test "an import in the fallback itself isn't guarded" with scenarios {
  listing = """
    # app.py
    try:
        import fbx
    except ImportError:
        import plain
    # plain.py
    import tables
    def convert(path):
        return tables.ALL[path]
    # tables.py
    ALL = \{}

    """

  stdout = """
    Startup loads 5 modules in 248.000 ms.
    Moving 1 import saves 40.000 ms, which leaves 208.000 ms.

    Step 1: move 1 import to save 40.000 ms (40.000 ms so far)
      [1] plain.py:1: import tables
          into convert (line 2)
      Kept out by [1]:
           40.000 ms  tables

    """

  expect run(listing + fbx_file, csv(["fbx,5", "sdk,200", "plain,3", "tables,40"]))
    == CommandResult { stdout }
}

test "--explain names the guarded import, even through another module" with scenarios {
  fbx = "# fbx.py\nimport reader\ndef convert(path):\n    return reader.convert(path)\n"
  stdout = """
    Startup loads 4 modules in 212.000 ms.
    No import that can move would save any of that.

    Imports that stay:
      app.py:2: import fbx
          is part of another statement
      fbx.py:1: import reader
          is tested by the guarded import at app.py:2
      reader.py:1: import sdk
          is tested by the guarded import at app.py:2

    """

  listing = "{offers_fbx}{fbx}# reader.py\n{uses_sdk}"
  expect run(listing, csv(["fbx,5", "reader,7", "sdk,200"]), "--explain")
    == CommandResult { stdout }
}

test "--explain says when an import decides how a tested cycle is entered" with scenarios {
  listing = """
    # app.py
    import menu
    try: import fbx
    except ImportError: pass
    def later(): menu.show()
    # menu.py
    try: import fbx
    except ImportError: fbx = None
    # fbx.py
    import menu
    """

  stdout = """
    Startup loads 3 modules in 12.000 ms.
    No import that can move would save any of that.

    Imports that stay:
      app.py:1: import menu
          leads to fbx, which is in a cycle of imports and is tested by the guarded import at app.py:2
      app.py:2: import fbx
          is part of another statement
      fbx.py:1: import menu
          is never used, so it may be there for its side effects
      menu.py:1: import fbx
          is part of another statement

    """

  expect run(listing, csv(["fbx,5", "menu,7"]), "--explain") == CommandResult { stdout }
}
