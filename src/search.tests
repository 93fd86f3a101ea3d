import ./samples { running }

test "calls are followed across modules, and only the entry's main block runs" {
  listing = """
    def main():
        from ui import show
        show()
    def unused(): pass
    if __name__ == "__main__": main()
    # ui.py
    def show(): draw()
    def draw(): show()
    def demo(): pass
    if __name__ == "__main__": demo()
    """

  expect running(listing) == ["app.main", "ui.draw", "ui.show"]
}

test "a call is followed through an import that binds a nonlocal name" {
  listing = """
    def main():
        ui = None
        def load():
            nonlocal ui
            import ui
        load()
        ui.show()
    main()
    # ui.py
    def show(): pass
    """

  expect running(listing) == ["app.main", "app.main.load", "ui.show"]
}

test "a test of another module's name isn't a main block" {
  expect running("import ui\n# ui.py\ndef f(): pass\nif entry.__name__ == '__main__': f()")
    == ["ui.f"]
}

test "a name is followed through a package's __getattr__" {
  listing = """
    from kit import show
    show()
    # kit/__init__.py
    def __getattr__(name): return getattr(import_module("kit.ui"), name)
    # kit/ui.py
    def show(): pass
    def hide(): pass
    """

  expect running(listing) == ["kit.__getattr__", "kit.ui.show"]
}

test "a table's functions wait until startup reads the table" {
  listing = "def png(): pass\ndef obj(): pass\nREADERS = \{'png': png, 'obj': lambda: obj()}\n"
  expect running(listing).is_empty()
  expect running(listing + "READERS['png']()") == ["app.obj", "app.png"]
}

test "a function may run if += adds it to a list that has other names" {
  listing =
    "from formats import READERS\ndef png(): pass\nREADERS += [png]\n# formats.py\nREADERS = []"
  expect running(listing) == ["app.png"]
}

test "a decorator may call its function, unless it's a standard one" {
  expect running("def cache(f): f()\n@cache\ndef g(): pass") == ["app.cache", "app.g"]
  expect running("import functools\n@functools.lru_cache(1)\ndef g(): pass").is_empty()
}

test "a module that's used as a value is like a class" {
  listing =
    "import png\nfor each in [png]: each.probe()\n# png.py\ndef probe(): pass\ndef read(): pass"
  expect running(listing) == ["png.probe"]
}

// Classes and their methods.

test "a method runs once its class is in use and its name is mentioned" {
  classes = """
    class Base:
        def show(self): pass
        def save(self): pass
    Alias = Base
    class Window(Base):
        def __init__(self): self.show()
        def open(self): pass
    class Other(Alias):
        def show(self): pass
    def typed(other: Other): pass

    """

  expect running(classes).is_empty()
  expect running(classes + "Window()") == ["app.Base.show", "app.Window.__init__"]

  // An alias is followed, but it's also taken for a library's class, which may call Other.show.
  expect running(classes + "Other().save()") == ["app.Base.save", "app.Other.show"]
}

test "a class isn't in use just because it's named" {
  line = each("isinstance(x, A)", "x: A = None", "class B:\n  maker = A\nB()")
  expect running("class A:\n  def __init__(s): pass\n" + line).is_empty()
}

test "a class's own names are followed" {
  expect running("class A:\n  def f(s): pass\n  __call__ = f\nA()") == ["app.A.f"]
  expect running("class A:\n  def f(): pass\n  x = f()") == ["app.A.f"]
  expect running("def f(): pass\nclass A:\n  make = f\nA.make()") == ["app.f"]
}

test "a library's function isn't taken for a method" {
  expect running("import json\nclass A:\n  def load(s): pass\njson.load(A())").is_empty()
}

test "a library's base class may call any method, even a mixin's" {
  classes =
    "import qt\nclass Mixin:\n  def paint(self): pass\nclass Window(Mixin, qt.Widget): pass\n"
  expect running(classes).is_empty()
  expect running(classes + "Window()") == ["app.Mixin.paint"]
}

test "some methods run with no mention of their class" {
  expect running("class A:\n  def __init_subclass__(c): pass") == ["app.A.__init_subclass__"]
  expect running("import enum\nclass A(enum.Enum):\n  def __init__(s): pass") == ["app.A.__init__"]
  expect running("def f():\n  class A:\n    def __init__(s): pass\nf()")
    == ["app.f", "app.f.A.__init__"]
}

test "an enum's or a named tuple's values can be reached without their names" {
  base = each("enum.Enum", "Kind", "typing.NamedTuple")
  classes = "class Kind(enum.Enum): pass\nclass A({base}):\n  reader: list = [png]\n"
  expect running("def png(): pass\n{classes}list(A())") == ["app.png"]
  expect running("class A(Enum):\n  def _missing_(c, v): pass\n  def f(s): pass")
    == ["app.A._missing_"]
}

test "a class pattern names the attributes that it matches" {
  listing = "class A:\n  @property\n  def size(s): pass\nmatch A():\n  case A(size=0): pass"
  expect running(listing) == ["app.A.size"]
}

test "a computed name may be any member" {
  expect running("class A:\n  def f(s): pass\ngetattr(A(), name)()") == ["app.A.f"]
  expect running("class A:\n  def f(s): pass\ngetattr(A(), 'g')()").is_empty()
  expect running("def f(): pass\nglobals()[name]()") == ["app.f"]
  expect running("import_module(name).f()\n# a.py\ndef f(): pass\ndef g(): pass") == ["a.f"]
}

test "a computed name only reaches the methods that it could name" {
  classes = "class A:\n  def on_a(s): pass\n  def save(s): pass\nclass B:\n  def f(s): pass\n"
  expect running(classes + "x = getattr(A(), 'on_' + name)") == ["app.A.on_a"]
  expect running(classes + "setattr(A(), name, 1)").is_empty()

  reflecting = "  def __init__(self): x = getattr(self, name)\nclass C(B):\n  def g(s): pass\n"
  expect running(classes + reflecting + "A(), C()") == ["app.B.__init__", "app.B.f", "app.C.g"]
}

test "a subclass may be found through its base" {
  subclass = "\nclass B(A):\n  def __init__(s): pass\n"
  expect running("class A: pass" + subclass).is_empty()
  expect running("class A: pass" + subclass + "A.__subclasses__()") == ["app.B.__init__"]
  expect running("class A(metaclass=Registry): pass" + subclass) == ["app.B.__init__"]
}

test "a subclass may be found through an alias of its base" {
  classes = "class A(metaclass=Registry): pass\nBase = A\nclass B(Base):\n  def __init__(s): pass"
  expect running(classes) == ["app.B.__init__"]
}
