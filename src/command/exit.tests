// The code that runs as Python exits.
import server/scenarios { CommandResult }
import ../samples { trace_of }
import ./run { csv, no_saving, run }

test "no import moves into what's registered to run at exit, even with a record" with scenarios {
  listing = """
    # app.py
    import atexit
    import cloud
    import mesh
    def upload():
        return cloud.BUCKET
    def flush():
        upload()
    def on_drop(path):
        return mesh.FORMATS[path]
    atexit.register(flush)
    HANDLERS = set()
    HANDLERS.add(on_drop)
    # cloud.py
    BUCKET = 'stats'
    # mesh.py
    FORMATS = \{}
    """

  stdout = """
    Startup loads 4 modules in 251.000 ms.
    Moving 1 import saves 50.000 ms, which leaves 201.000 ms.

    Step 1: move 1 import to save 50.000 ms (50.000 ms so far)
      [1] app.py:3: import mesh
          into on_drop (line 8)
      Kept out by [1]:
           50.000 ms  mesh

    """

  ran = trace_of(["app.py", "cloud.py", "mesh.py"])
  expect run(listing, csv(["atexit,1", "cloud,200", "mesh,50"]), records: [ran])
    == CommandResult { stdout }
}

test "a registered function leads to the method that it names on another module's object"
    with scenarios {
  listing = """
    # app.py
    from atexit import register
    import store
    @register
    def finish():
        store.journal.save()
    # store.py
    import cloud
    import mesh
    class Journal:
        def save(self):
            return cloud.BUCKET
        def replay(self):
            return mesh.FORMATS
    journal = Journal()
    # cloud.py
    BUCKET = 'stats'
    # mesh.py
    FORMATS = \{}
    """

  stdout = """
    Startup loads 5 modules in 256.000 ms.
    Moving 1 import saves 50.000 ms, which leaves 206.000 ms.

    Step 1: move 1 import to save 50.000 ms (50.000 ms so far)
      [1] store.py:2: import mesh
          into Journal.replay (line 6)
      Kept out by [1]:
           50.000 ms  mesh

    Imports that stay:
      app.py:1: from atexit import register
          is needed by a decorator, at app.py:3
      app.py:2: import store
          is used at app.py:5, in a function that startup may call: top level of app > app.finish
      store.py:1: import cloud
          is used in store.Journal.save, which may run as Python exits

    """

  rows = ["atexit,1", "store,5", "cloud,200", "mesh,50"]
  expect run(listing, csv(rows), "--after-startup store.Journal.* --explain")
    == CommandResult { stdout }
}

test "no import moves into a stream's close, even with a record" with scenarios {
  listing = """
    # app.py
    import io, store
    class Journal(io.StringIO):
        def close(self): print(store.FOLDER)
    journal = Journal()
    """

  result = run(listing, csv(["store,80"]), "--explain", records: [trace_of(["app.py"])])
  expect result.stdout.contains(no_saving)
  expect result.stdout.contains("is used in app.Journal.close, which may run as Python exits\n")
}

test "a base that's an alias or has a __del__ holds its subclass's imports" with scenarios {
  listing = """
    # app.py
    import io
    import cloud
    import tables
    import fonts
    import mesh
    Buffer = io.StringIO
    class Journal(Buffer):
        def close(self):
            return cloud.BUCKET
    class Plugin:
        def __init_subclass__(cls):
            cls()
    Base = Plugin
    class Reader(Base):
        def __init__(self):
            self.rows = tables.ROWS
    class Scratch:
        def __del__(self):
            self.release()
    class Atlas(Scratch):
        def release(self):
            return fonts.CACHE
    def open_model(path):
        return mesh.FORMATS[path]
    # cloud.py
    BUCKET = 'stats'
    # tables.py
    ROWS = []
    # fonts.py
    CACHE = \{}
    # mesh.py
    FORMATS = \{}
    """

  stdout = """
    Startup loads 6 modules in 321.000 ms.
    Moving 1 import saves 50.000 ms, which leaves 271.000 ms.

    Step 1: move 1 import to save 50.000 ms (50.000 ms so far)
      [1] app.py:5: import mesh
          into open_model (line 23)
      Kept out by [1]:
           50.000 ms  mesh

    """

  rows = ["io,1", "cloud,200", "tables,40", "fonts,30", "mesh,50"]
  expect run(listing, csv(rows)) == CommandResult { stdout }
}

test "no note suggests moving an import into code that runs at exit" with scenarios {
  listing = """
    # app.py
    import atexit
    import io
    import cloud
    import store
    class Journal(io.StringIO):
        def close(self):
            print(store.FOLDER)
    @atexit.register
    def flush():
        print(cloud.BUCKET)
    journal = Journal()
    # cloud.py
    BUCKET = 'stats'
    # store.py
    FOLDER = 'saves'
    """

  stdout = """
    Startup loads 5 modules in 283.000 ms.
    No import that can move would save any of that.

    """

  expect run(listing, csv(["atexit,1", "io,2", "cloud,200", "store,80"]))
    == CommandResult { stdout }
}

test "a note on other callbacks leaves out those that can't help, as they run at exit"
    with scenarios {
  listing = """
    # app.py
    import atexit, io, cloud, mesh, store
    def on_sync(): cloud.send()
    def flush(): cloud.send()
    def on_drop(): mesh.read()
    class Journal(io.StringIO):
        def close(self): store.save()
    Window(on_sync, on_drop, Journal())
    atexit.register(flush)
    """

  expect run(listing, "module,ms\ncloud,200\nmesh,50\nstore,80").stdout.contains(
    "Up to 50.000 ms more can be saved if these functions only run later: app.on_drop. Name"
  )
}
