// The imports between two uses of sys.path.
import server/scenarios { CommandResult }
import ./run { csv, run }

test "an import stays between two uses of sys.path" with scenarios {
  listing = """
    # app.py
    import sys
    import wave_reader
    sys.path.insert(0, "vendor")
    import fbxsdk
    sys.path.pop(0)
    def open_model(path):
        return fbxsdk.load(path)
    def open_sound(path):
        return wave_reader.load(path)
    # wave_reader.py
    def load(path):
        return path
    """

  stdout = """
    Startup loads 4 modules in 215.000 ms.
    Moving 1 import saves 15.000 ms, which leaves 200.000 ms.

    Step 1: move 1 import to save 15.000 ms (15.000 ms so far)
      [1] app.py:2: import wave_reader
          into open_sound (line 8)
      Kept out by [1]:
           15.000 ms  wave_reader

    Imports that stay:
      app.py:1: import sys
          is needed by a top-level statement, at app.py:3
      app.py:4: import fbxsdk
          comes between the uses of sys.path at app.py:3 and app.py:5

    """

  expect run(listing, csv(["fbxsdk,200", "wave_reader,15"]), "--explain")
    == CommandResult { stdout }
}

test "sys.path may have another name, and a function's use of it doesn't count" with scenarios {
  listing = """
    # app.py
    from sys import path as search
    search.insert(0, "vendor")
    import fbxsdk
    del search[0]
    import wave_reader
    def open_model(path):
        return fbxsdk.load(path)
    def open_sound(path):
        return wave_reader.load(path, search)
    # wave_reader.py
    def load(path, folders):
        return path
    """

  stdout = """
    Startup loads 4 modules in 215.000 ms.
    Moving 1 import saves 15.000 ms, which leaves 200.000 ms.

    Step 1: move 1 import to save 15.000 ms (15.000 ms so far)
      [1] app.py:5: import wave_reader
          into open_sound (line 8)
      Kept out by [1]:
           15.000 ms  wave_reader

    """

  expect run(listing, csv(["fbxsdk,200", "wave_reader,15"])) == CommandResult { stdout }
}
