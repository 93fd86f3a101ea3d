// The code that runs as Python exits.
import server/scenarios { CommandResult }
import ../samples { trace_of }
import ./run { csv, no_saving, run }

test "no import moves into what's registered to run at exit, even with a record" with scenarios {
  listing = """
    # app.py
    import atexit
    import cloud
    import mesh
    def upload():
        return cloud.BUCKET
    def flush():
        upload()
    def on_drop(path):
        return mesh.FORMATS[path]
    atexit.register(flush)
    HANDLERS = set()
    HANDLERS.add(on_drop)
    # cloud.py
    BUCKET = 'stats'
    # mesh.py
    FORMATS = \{}
    """

  stdout = """
    Startup loads 4 modules in 251.000 ms.
    Moving 1 import saves 50.000 ms, which leaves 201.000 ms.

    Step 1: move 1 import to save 50.000 ms (50.000 ms so far)
      [1] app.py:3: import mesh
          into on_drop (line 8)
      Kept out by [1]:
           50.000 ms  mesh

    """

  ran = trace_of(["app.py", "cloud.py", "mesh.py"])
  expect run(listing, csv(["atexit,1", "cloud,200", "mesh,50"]), records: [ran])
    == CommandResult { stdout }
}

test "no import moves into a stream's close, even with a record" with scenarios {
  listing = """
    # app.py
    import io, store
    class Journal(io.StringIO):
        def close(self): print(store.FOLDER)
    journal = Journal()
    """

  result = run(listing, csv(["store,80"]), "--explain", records: [trace_of(["app.py"])])
  expect result.stdout.contains(no_saving)
  expect result.stdout.contains("is used in app.Journal.close, which may run as Python exits\n")
}

test "no note suggests moving an import into code that runs at exit" with scenarios {
  listing = """
    # app.py
    import atexit
    import io
    import cloud
    import store
    class Journal(io.StringIO):
        def close(self):
            print(store.FOLDER)
    @atexit.register
    def flush():
        print(cloud.BUCKET)
    journal = Journal()
    # cloud.py
    BUCKET = 'stats'
    # store.py
    FOLDER = 'saves'
    """

  stdout = """
    Startup loads 5 modules in 283.000 ms.
    No import that can move would save any of that.

    """

  expect run(listing, csv(["atexit,1", "io,2", "cloud,200", "store,80"]))
    == CommandResult { stdout }
}

test "a note on other callbacks leaves out those that can't help, as they run at exit"
    with scenarios {
  listing = """
    # app.py
    import atexit, io, cloud, mesh, store
    def on_sync(): cloud.send()
    def flush(): cloud.send()
    def on_drop(): mesh.read()
    class Journal(io.StringIO):
        def close(self): store.save()
    Window(on_sync, on_drop, Journal())
    atexit.register(flush)
    """

  expect run(listing, "module,ms\ncloud,200\nmesh,50\nstore,80").stdout.contains(
    "Up to 50.000 ms more can be saved if these functions only run later: app.on_drop. Name"
  )
}
