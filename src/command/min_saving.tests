// Leaving out small steps, with --min-saving.
import server/scenarios { CommandResult }
import ./run { csv, notes_of, run }

const long_tail = """
  # app.py
  import mesh
  import audio
  import icons

  def open_model():
      return mesh.go()

  def open_sound():
      return audio.go()

  def about():
      return icons.go()
  # mesh.py
  def go():
      return 1
  # audio.py
  def go():
      return 1
  # icons.py
  def go():
      return 1
  """

const tail_times = "module,ms\napp,10\nmesh,50\naudio,5\nicons,0.4"

test "a minimum that isn't a number of milliseconds is a bad command line" with scenarios {
  result = run(long_tail, tail_times, "--min-saving {each("5ms", "-1", "0.0001", "")}")
  expect result.exit_code == 2 and result.stdout == "" and result.stderr.contains("--min-saving")
}

test "a step that saves exactly the minimum stays, and a note gives the rest" with scenarios {
  stdout = """
    Startup loads 4 modules in 65.400 ms.
    Moving 2 imports saves 55.000 ms, which leaves 10.400 ms.

    Step 1: move 1 import to save 50.000 ms (50.000 ms so far)
      [1] app.py:1: import mesh
          into open_model (line 5)
      Kept out by [1]:
           50.000 ms  mesh

    Step 2: move 1 import to save 5.000 ms (55.000 ms so far)
      [2] app.py:2: import audio
          into open_sound (line 8)
      Kept out by [2]:
            5.000 ms  audio

    Notes:
      - Without --min-saving, 1 more import would move, and save 0.400 ms more.

    """

  expect run(long_tail, tail_times, "--min-saving 5") == CommandResult { stdout }
}

test "a minimum may leave out every step" with scenarios {
  stdout = """
    Startup loads 4 modules in 65.400 ms.
    No step would save 100.000 ms or more.

    Notes:
      - Without --min-saving, 3 more imports would move, and save 55.400 ms more.

    """

  expect run(long_tail, tail_times, "--min-saving 100") == CommandResult { stdout }
}

test "a minimum that every step meets changes nothing" with scenarios {
  stdout = """
    Startup loads 4 modules in 65.400 ms.
    Moving 3 imports saves 55.400 ms, which leaves 10.000 ms.

    Step 1: move 1 import to save 50.000 ms (50.000 ms so far)
      [1] app.py:1: import mesh
          into open_model (line 5)
      Kept out by [1]:
           50.000 ms  mesh

    Step 2: move 1 import to save 5.000 ms (55.000 ms so far)
      [2] app.py:2: import audio
          into open_sound (line 8)
      Kept out by [2]:
            5.000 ms  audio

    Step 3: move 1 import to save 0.400 ms (55.400 ms so far)
      [3] app.py:3: import icons
          into about (line 11)
      Kept out by [3]:
            0.400 ms  icons

    """

  expect run(long_tail, tail_times, each("", "--min-saving 0", "--min-saving 0.25"))
    == CommandResult { stdout }
}

test "the steps after one that's left out are numbered from 1" with scenarios {
  listing = """
    # app.py
    import icons
    import mesh
    import scene

    def about():
        return icons.go()

    def open_model():
        return mesh.go(), scene.go()
    # icons.py
    def go():
        return 1
    # mesh.py
    import geometry
    UNIT = geometry.go()

    def go():
        return 1
    # scene.py
    import geometry
    UNIT = geometry.go()

    def go():
        return 1
    # geometry.py
    def go():
        return 1
    """

  stdout = """
    Startup loads 5 modules in 20.750 ms.
    Moving 2 imports saves 6.750 ms, which leaves 14.000 ms.

    Step 1: move 2 imports together to save 6.750 ms (6.750 ms so far)
      [1] app.py:2: import mesh
          into open_model (line 8)
      [2] app.py:3: import scene
          into open_model (line 8)
      Kept out only by [1] [2] together:
            6.000 ms  geometry
      Kept out by [1]:
            0.500 ms  mesh
      Kept out by [2]:
            0.250 ms  scene

    Notes:
      - Without --min-saving, 1 more import would move, and save 4.000 ms more.

    """

  expect run(
    listing,
    csv(["app,10", "icons,4", "mesh,0.5", "scene,0.25", "geometry,6"]),
    "--min-saving 5",
  ) == CommandResult { stdout }
}

test "a small step moves with a later one whose saving needs it" with scenarios {
  listing = """
    # app.py
    import icons, mesh, scene
    def about(): icons.go()
    def open_model(): mesh.go(), scene.go()
    # icons.py
    import geometry
    # mesh.py
    import geometry
    # scene.py
    import geometry
    """

  stdout = """
    Startup loads 5 modules in 10.750 ms.
    Moving 3 imports saves 10.750 ms, which leaves 0.000 ms.

    Step 1: move 3 imports together to save 10.750 ms (10.750 ms so far)
      [1] app.py:1: import icons
          into about (line 2)
      [2] app.py:1: import mesh
          into open_model (line 3)
      [3] app.py:1: import scene
          into open_model (line 3)
      Kept out only by [1] [2] [3] together:
            6.000 ms  geometry
      Kept out by [1]:
            4.000 ms  icons
      Kept out by [2]:
            0.500 ms  mesh
      Kept out by [3]:
            0.250 ms  scene

    """

  rows = ["icons,4", "mesh,0.5", "scene,0.25", "geometry,6"]
  expect run(listing, csv(rows), "--min-saving 5") == CommandResult { stdout }
}

test "--explain lists the imports that a minimum leaves out" with scenarios {
  stdout = """
    Startup loads 4 modules in 65.400 ms.
    Moving 1 import saves 50.000 ms, which leaves 15.400 ms.

    Step 1: move 1 import to save 50.000 ms (50.000 ms so far)
      [1] app.py:1: import mesh
          into open_model (line 5)
      Kept out by [1]:
           50.000 ms  mesh

    Imports that stay:
      app.py:2: import audio
          could move, but that would save less than 5.001 ms
      app.py:3: import icons
          could move, but that would save less than 5.001 ms

    Notes:
      - Without --min-saving, 2 more imports would move, and save 5.400 ms more.

    """

  expect run(long_tail, tail_times, "--min-saving 5.001 --explain") == CommandResult { stdout }
}

test "a minimum only changes the reason of an import that would save too little" with scenarios {
  listing = """
    # app.py
    import free, ui, fonts
    ui.show()
    def later(): free.go(), fonts.go()
    # ui.py
    import fonts
    fonts.go()
    """

  (minimum, amount) = each(("0", "no measured time"), ("5", "less than 5.000 ms"))
  stdout = """
    Startup loads 4 modules in 10.000 ms.
    No import that can move would save any of that.

    Imports that stay:
      app.py:1: import free
          could move, but that would save {amount}
      app.py:1: import ui
          is needed by a top-level statement, at app.py:2
      app.py:1: import fonts
          could move, but ui loads fonts anyway
      ui.py:1: import fonts
          is needed by a top-level statement, at ui.py:2

    """

  options = "--explain --min-saving {minimum}"
  expect run(listing, csv(["free,0", "ui,1", "fonts,9"]), options) == CommandResult { stdout }
}

test "the note on a minimum comes last" with scenarios {
  listing = """
    # app.py
    import mesh
    import audio
    import settings
    settings.go()

    def open_model():
        return mesh.go()

    def open_sound():
        return audio.go()
    # mesh.py
    def go():
        return 1
    # audio.py
    def go():
        return 1
    # settings.py
    def go():
        return 1
    """

  stdout = """
    Startup loads 4 modules in 61.500 ms.
    Moving 1 import saves 50.000 ms, which leaves 11.500 ms.

    Step 1: move 1 import to save 50.000 ms (50.000 ms so far)
      [1] app.py:1: import mesh
          into open_model (line 6)
      Kept out by [1]:
           50.000 ms  mesh

    Notes:
      - No time was measured for settings, so none is counted.
      - Without --min-saving, 1 more import would move, and save 1.500 ms more.

    """

  expect run(listing, csv(["app,10", "mesh,50", "audio,1.5"]), "--min-saving=2")
    == CommandResult { stdout }
}

test "the note on libraries speaks of the steps that are printed" with scenarios {
  listing = "# app.py\nimport gui, mesh, icons\ndef later(): mesh.go(), icons.go()"
  notes = """
      - 50.000 ms of the saving is in libraries. It assumes that they aren't also imported by gui, icons, whose source wasn't read (see --library).
      - Without --min-saving, 1 more import would move, and save 2.000 ms more.

    """

  expect notes_of(run(listing, csv(["gui,9", "mesh,50", "icons,2"]), "--min-saving 5")) == notes
}

test "a plan with no step anyway doesn't mention the minimum, or a smaller callback"
    with scenarios {
  listing = """
    # app.py
    import icons

    def on_about():
        return icons.go()

    print(on_about)
    # icons.py
    def go():
        return 1
    """

  stdout = """
    Startup loads 2 modules in 12.000 ms.
    No import that can move would save any of that.

    """

  expect run(listing, csv(["app,10", "icons,2"]), "--min-saving 5") == CommandResult { stdout }
}

test "the note on callbacks only counts the steps that would meet the minimum" with scenarios {
  listing = """
    # app.py
    import icons, fonts
    def on_about(): icons.go(), fonts.go()
    print(on_about)
    """

  (minimum, more) = each(("3", "7.000"), ("4", "4.000"), ("5", ""))
  notes = notes_of(run(listing, csv(["icons,3", "fonts,4"]), "--min-saving {minimum}"))
  expect if more == "" { notes == "" } else { notes.starts_with("  - Up to {more} ms more") }
}

test "a callback isn't suggested for adding less than the minimum to a step" with scenarios {
  listing = """
    # app.py
    import mesh, scene, icons
    def open_model(): mesh.go(), scene.go()
    def on_about(): icons.go()
    print(on_about)
    # mesh.py
    import geometry, fonts
    # scene.py
    import geometry, fonts
    # icons.py
    import fonts
    # geometry.py
    # fonts.py
    """

  rows = ["mesh,0", "scene,0", "icons,0", "geometry,6", "fonts,4"]
  expect notes_of(run(listing, csv(rows), "--min-saving 4")).contains("Up to 4.000 ms")
  expect notes_of(run(listing, csv(rows), "--min-saving 5")) == ""
}
