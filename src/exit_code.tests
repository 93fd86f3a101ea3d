import ./samples { project_of }

// The functions that may run as Python exits.
fn exiting(listing: Str) -> List<Text> {
  names = Names(project_of("# app.py\nimport atexit, io\n{listing}"))
  functions = find(names, []).keys().filter(code => names.project.scope(code).kind is :function)
  functions.map(code => names.project.full_name(code)).sorted()
}

test "a function runs at exit wherever it's registered, along with what it calls" {
  functions = "def flush(): upload()\ndef upload(): pass\ndef drop(): pass\n"
  line = each(
    "atexit.register(flush), Button(drop)",
    "def later(): atexit.register(flush), drop()",
    "[atexit.register(hook) for hook in (flush,)]",
    "a = b\nb = a\nb = flush\natexit.register(a)",
    "# tool.py\nimport app, atexit\natexit.register(app.flush)",
  )

  expect exiting(functions + line) == ["app.flush", "app.upload"]
}

test "another register gives nothing to atexit" {
  line = each(
    "formats.register(flush)",
    "from formats import register\nregister(flush)",
    "atexit.unregister(flush)",
    "atexit.register()",
    "def f(atexit): atexit.register(flush)",
  )

  expect exiting("def flush(): pass\n{line}").is_empty()
}

test "a registered method doesn't lead to its constructor's other callbacks" {
  class = """
    class Window(qt.Widget):
        def __init__(self): Button(self.drop)
        def drop(self): pass
        def save(self): self.write()
        def write(self): pass
    window = Window()

    """

  hook = each("window.save", "Window().save", "lambda: windows[0].save()")
  expect exiting("{class}atexit.register({hook})") == ["app.Window.save", "app.Window.write"]
}

test "a nested function doesn't lead to the others beside it, unless it mentions them" {
  body = "  def drop(): pass\n  def save(): pass\n  @atexit.register\n  def bye(): run(save)"
  expect exiting("def main():\n{body}") == ["app.main.bye", "app.main.save"]
}

test "an object that another module made can be registered, or used by what is" {
  hook = each("store", "lambda: store()", "flush")
  db = "# db.py\nclass Store:\n  def __call__(s): pass\n  def load(s): pass\nstore = Store()"
  found = exiting("from db import store\ndef flush(): store()\natexit.register({hook})\n{db}")
  expect found.filter(name => name != "app.flush") == ["db.Store.__call__"]
}

test "only a registered function leads to a method of a class that it doesn't reach" {
  store = "class Store:\n  def save(self): pass\n"
  expect exiting(store + "@atexit.register\ndef bye(job): job.save()")
    == ["app.Store.save", "app.bye"]
  expect exiting(store + "class A:\n  def __del__(self): self.job.save()") == ["app.A.__del__"]
}

test "only a stream's own close runs at exit" {
  close = "  def close(self): super().close()\n"
  other = each("", "(io.UnsupportedOperation)", "(kit.io.StringIO)", "(StringIO)")
  expect exiting("import kit.io\nclass A(io.FileIO):\n{close}class B{other}:\n{close}")
    == ["app.A.close"]
}

test "a stream's base may be a local class" {
  classes = "  class A(io.FileIO): pass\n  class B(A):\n    def close(self): pass"
  expect exiting("def open_journal():\n{classes}") == ["app.open_journal.B.close"]
}
