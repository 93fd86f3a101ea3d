import ./samples { project_of, running, trace_of }

test "calls are followed across modules, and only the entry's main block runs" {
  listing = """
    def main():
        from ui import show
        show()
    def unused(): pass
    if __name__ == "__main__": main()
    # ui.py
    def show(): draw()
    def draw(): show()
    def demo(): pass
    if __name__ == "__main__": demo()
    """

  expect running(listing) == ["app.main", "ui.draw", "ui.show"]
}

test "a callback may run, unless the user says that it's for later" {
  listing = "def on_open(): load()\ndef load(): pass\nButton(command=on_open)"
  expect running(listing) == ["app.load", "app.on_open"]
  expect running(listing, [each("app.on_open", "*.on_*")]).is_empty()
  expect running(listing, ["app.on_opne"]) fails UnknownFunction { pattern: "app.on_opne" }
}

test "a table's functions wait until startup reads the table" {
  listing = "def png(): pass\ndef obj(): pass\nREADERS = \{'png': png, 'obj': lambda: obj()}\n"
  expect running(listing).is_empty()
  expect running(listing + "READERS['png']()") == ["app.obj", "app.png"]
}

test "a method runs once its class is in use and its name is mentioned" {
  classes = """
    class Base:
        def show(self): pass
        def save(self): pass
    Alias = Base
    class Window(Base):
        def __init__(self): self.show()
        def open(self): pass
    class Other(Alias):
        def show(self): pass
    def typed(other: Other): pass

    """

  expect running(classes).is_empty()
  expect running(classes + "Window()") == ["app.Base.show", "app.Window.__init__"]

  // An alias is followed, but it's also taken for a library's class, which may call Other.show.
  expect running(classes + "Other().save()") == ["app.Base.save", "app.Other.show"]
}

test "a library's base class may call any method, even a mixin's" {
  classes =
    "import qt\nclass Mixin:\n  def paint(self): pass\nclass Window(Mixin, qt.Widget): pass\n"
  expect running(classes).is_empty()
  expect running(classes + "Window()") == ["app.Mixin.paint"]
}

test "a module that's used as a value is like a class" {
  listing =
    "import png\nfor each in [png]: each.probe()\n# png.py\ndef probe(): pass\ndef read(): pass"
  expect running(listing) == ["png.probe"]
}

test "a decorator may call its function, unless it's a standard one" {
  expect running("def cache(f): f()\n@cache\ndef g(): pass") == ["app.cache", "app.g"]
  expect running("import functools\n@functools.lru_cache(1)\ndef g(): pass").is_empty()
}

test "some methods run with no mention of their class" {
  expect running("class A:\n  def __init_subclass__(c): pass") == ["app.A.__init_subclass__"]
  expect running("import enum\nclass A(enum.Enum):\n  def __init__(s): pass") == ["app.A.__init__"]
  expect running("def f():\n  class A:\n    def __init__(s): pass\nf()")
    == ["app.f", "app.f.A.__init__"]
}

test "a chain says how startup reaches a function" {
  names = Names(project_of("# app.py\ndef a(): b()\ndef b(): pass\na()"))
  chain = Startup(names, []).chain_to(Code { module: 0, scope: 2 })
  expect chain.map(code => names.project.full_name(code)) == ["app", "app.a", "app.b"]
}

test "a computed name may be any member" {
  expect running("class A:\n  def f(s): pass\ngetattr(A(), name)()") == ["app.A.f"]
  expect running("class A:\n  def f(s): pass\ngetattr(A(), 'g')()").is_empty()
  expect running("def f(): pass\nglobals()[name]()") == ["app.f"]
  expect running("import_module(name).f()\n# a.py\ndef f(): pass\ndef g(): pass") == ["a.f"]
}

test "a subclass may be found through its base" {
  subclass = "\nclass B(A):\n  def __init__(s): pass\n"
  expect running("class A: pass" + subclass).is_empty()
  expect running("class A: pass" + subclass + "A.__subclasses__()") == ["app.B.__init__"]
  expect running("class A(metaclass=Registry): pass" + subclass) == ["app.B.__init__"]
}

test "a computed name only reaches the methods that it could name" {
  classes = "class A:\n  def on_a(s): pass\n  def save(s): pass\nclass B:\n  def f(s): pass\n"
  expect running(classes + "x = getattr(A(), 'on_' + name)") == ["app.A.on_a"]
  expect running(classes + "setattr(A(), name, 1)").is_empty()

  reflecting = "  def __init__(self): x = getattr(self, name)\nclass C(B):\n  def g(s): pass\n"
  expect running(classes + reflecting + "A(), C()") == ["app.B.__init__", "app.B.f", "app.C.g"]
}

test "a class isn't in use just because it's named" {
  line = each("isinstance(x, A)", "x: A = None", "class B:\n  maker = A\nB()")
  expect running("class A:\n  def __init__(s): pass\n" + line).is_empty()
}

test "a class's own names are followed" {
  expect running("class A:\n  def f(s): pass\n  __call__ = f\nA()") == ["app.A.f"]
  expect running("class A:\n  def f(): pass\n  x = f()") == ["app.A.f"]
  expect running("def f(): pass\nclass A:\n  make = f\nA.make()") == ["app.f"]
}

test "a library's function isn't taken for a method" {
  expect running("import json\nclass A:\n  def load(s): pass\njson.load(A())").is_empty()
}

test "a call is followed through an import that binds a nonlocal name" {
  listing = """
    def main():
        ui = None
        def load():
            nonlocal ui
            import ui
        load()
        ui.show()
    main()
    # ui.py
    def show(): pass
    """

  expect running(listing) == ["app.main", "app.main.load", "ui.show"]
}

test "a function may run if += adds it to a list that has other names" {
  listing =
    "from formats import READERS\ndef png(): pass\nREADERS += [png]\n# formats.py\nREADERS = []"
  expect running(listing) == ["app.png"]
}

test "an enum's or a named tuple's values can be reached without their names" {
  base = each("enum.Enum", "Kind", "typing.NamedTuple")
  classes = "class Kind(enum.Enum): pass\nclass A({base}):\n  reader: list = [png]\n"
  expect running("def png(): pass\n{classes}list(A())") == ["app.png"]
  expect running("class A(Enum):\n  def _missing_(c, v): pass\n  def f(s): pass")
    == ["app.A._missing_"]
}

test "a class pattern names the attributes that it matches" {
  listing = "class A:\n  @property\n  def size(s): pass\nmatch A():\n  case A(size=0): pass"
  expect running(listing) == ["app.A.size"]
}

test "a name is followed through a package's __getattr__" {
  listing = """
    from kit import show
    show()
    # kit/__init__.py
    def __getattr__(name): return getattr(import_module("kit.ui"), name)
    # kit/ui.py
    def show(): pass
    def hide(): pass
    """

  expect running(listing) == ["kit.__getattr__", "kit.ui.show"]
}

test "a subclass may be found through an alias of its base" {
  classes = "class A(metaclass=Registry): pass\nBase = A\nclass B(Base):\n  def __init__(s): pass"
  expect running(classes) == ["app.B.__init__"]
}

test "a test of another module's name isn't a main block" {
  expect running("import ui\n# ui.py\ndef f(): pass\nif entry.__name__ == '__main__': f()")
    == ["ui.f"]
}

test "a listed function runs, with no call in the source and whatever the patterns say" {
  listing = "def paint(): pass\ndef drop(): pass"
  expect running(listing, ran: ["app.py", "app.py paint"]) == ["app.paint"]
  expect running(listing, ["app.*"], ["app.py", "app.py paint"]) == ["app.paint"]
}

test "a function that isn't listed is only guessed if its file isn't shown loading" {
  listing =
    "import ui\ndef drop(): pass\nui.show(drop)\n# ui.py\ndef show(_): draw()\ndef draw(): pass"
  expect running(listing, ran: ["app.py"]) == ["ui.draw", "ui.show"]
  expect running(listing, ran: ["app.py", "ui.py show"]) == ["ui.draw", "ui.show"]
  expect running(listing, ran: ["app.py", "ui.py", "ui.py show"]) == ["ui.show"]
}

test "a record doesn't rule out a literal" {
  listing = "import ui\nREADERS = [ui.png]\nREADERS[0]()\n# ui.py\ndef png(): pass"
  expect running(listing, ran: ["app.py"]) == ["ui.png"]
}

test "a chain begins at a listed function if the source shows no call of it" {
  (call, expected) = each(("", "app.a > app.b"), ("a()", "app > app.a > app.b"))
  names = Names(project_of("# app.py\ndef a(): b()\ndef b(): pass\n{call}"))
  startup = Startup(names, [], Record(names.project, trace_of(["app.py a"])))
  chain = startup.chain_to(Code { module: 0, scope: 2 }).map(code => names.project.full_name(code))
  expect chain.join(" > ") == expected
}

// The functions that may run as Python exits.
fn exiting(listing: Str) -> List<Text> {
  names = Names(project_of("# app.py\nimport atexit, io\n{listing}"))
  functions = at_exit(names, []).keys().filter(code => names.project.scope(code).kind is :function)
  functions.map(code => names.project.full_name(code)).sorted()
}

test "a function runs at exit wherever it's registered, along with what it calls" {
  functions = "def flush(): upload()\ndef upload(): pass\ndef drop(): pass\n"
  line = each(
    "atexit.register(flush), Button(drop)",
    "def later(): atexit.register(flush), drop()",
    "[atexit.register(hook) for hook in (flush,)]",
    "a = b\nb = a\nb = flush\natexit.register(a)",
    "# tool.py\nimport app, atexit\natexit.register(app.flush)",
  )

  expect exiting(functions + line) == ["app.flush", "app.upload"]
}

test "another register gives nothing to atexit" {
  line = each(
    "formats.register(flush)",
    "from formats import register\nregister(flush)",
    "atexit.unregister(flush)",
    "atexit.register()",
    "def f(atexit): atexit.register(flush)",
  )

  expect exiting("def flush(): pass\n{line}").is_empty()
}

test "a registered method doesn't lead to its constructor's other callbacks" {
  class = """
    class Window(qt.Widget):
        def __init__(self): Button(self.drop)
        def drop(self): pass
        def save(self): self.write()
        def write(self): pass
    window = Window()

    """

  hook = each("window.save", "Window().save", "lambda: windows[0].save()")
  expect exiting("{class}atexit.register({hook})") == ["app.Window.save", "app.Window.write"]
}

test "a nested function doesn't lead to the others beside it, unless it mentions them" {
  body = "  def drop(): pass\n  def save(): pass\n  @atexit.register\n  def bye(): run(save)"
  expect exiting("def main():\n{body}") == ["app.main.bye", "app.main.save"]
}

test "an object that another module made can be registered, or used by what is" {
  hook = each("store", "lambda: store()", "flush")
  db = "# db.py\nclass Store:\n  def __call__(s): pass\n  def load(s): pass\nstore = Store()"
  found = exiting("from db import store\ndef flush(): store()\natexit.register({hook})\n{db}")
  expect found.filter(name => name != "app.flush") == ["db.Store.__call__"]
}

test "only a registered function leads to a method of a class that it doesn't reach" {
  store = "class Store:\n  def save(self): pass\n"
  expect exiting(store + "@atexit.register\ndef bye(job): job.save()")
    == ["app.Store.save", "app.bye"]
  expect exiting(store + "class A:\n  def __del__(self): self.job.save()") == ["app.A.__del__"]
}

test "only a stream's own close runs at exit" {
  close = "  def close(self): super().close()\n"
  other = each("", "(io.UnsupportedOperation)", "(kit.io.StringIO)", "(StringIO)")
  expect exiting("import kit.io\nclass A(io.FileIO):\n{close}class B{other}:\n{close}")
    == ["app.A.close"]
}

test "a stream's base may be a local class" {
  classes = "  class A(io.FileIO): pass\n  class B(A):\n    def close(self): pass"
  expect exiting("def open_journal():\n{classes}") == ["app.open_journal.B.close"]
}
