import ./samples { running }

test "a pattern doesn't cover what a decorator or an imported module's top level calls" {
  listing = """
    import kit
    @kit.register
    def png(): pass
    kit.event_loop()
    # kit.py
    def register(f): pass
    def event_loop(): pass
    def read_table(): parse()
    def parse(): pass
    TABLE = read_table()
    """

  expect running(listing, ["*"]) == ["kit.parse", "kit.read_table", "kit.register"]
}

test "a pattern doesn't cover a nested function that's plainly called" {
  setup = "def setup():\n  def inner(): pass\n  def on_drop(): pass\n  inner(), Button(on_drop)"
  expect running("import ui\n# ui.py\n{setup}\nsetup()", ["ui.*"]) == ["ui.setup", "ui.setup.inner"]
}

const window = """
  class Window:
      def __init__(self): self.build()
      def build(self): pass
      def show(self): pass

  """

test "a pattern doesn't cover a constructor, wherever it wouldn't cover a function" {
  listing = each(
    "import ui\n# ui.py\n{window}Window().show()",
    "import ui\n# ui.py\n{window}Window[int]()",
    "import ui\n@ui.Window\ndef f(): pass\n# ui.py\n{window}",
    "import ui\nclass App: main = ui.Window()\n# ui.py\n{window}",
  )

  expect running(listing, ["*"]) == ["ui.Window.__init__", "ui.Window.build"]
}

test "a pattern covers a constructor that's only named, or that the entry's own statement calls" {
  line = each(
    "Window.show(other)",
    "Button(Window)",
    "Button(Window), qt.Window()",
    "Button(lambda: Window())",
    "@register(Window)\ndef f(): pass",
    "if __name__ == '__main__': Window()",
  )

  expect running("import ui\nui.Window()\n# ui.py\n{window}{line}", ["ui.*"]).is_empty()
}

test "a pattern covers what a constructor only hands on, or calls on another object" {
  line = each(
    "Button(self.show)",
    "Button(lambda: self.show())",
    "Button(self.show), other.show()",
    "self.child.show()",
    "Menu.show(self)",
    "super().show()",
    "def later(): self.show()",
  )

  classes = "class Menu:\n  def show(w): pass\nclass A:\n  def show(self): pass\n"
  constructor = "  def __init__(self):\n    {line}\nA()"
  expect running("import ui\n# ui.py\n{classes}{constructor}", ["ui.*"]) == ["ui.A.__init__"]
}

test "a static method's first parameter is another object" {
  methods = "  def __init__(s): s.attach(menu)\n  def show(s): pass\n"
  static = "  @staticmethod\n  def attach(menu): menu.show()\n"
  expect running("import ui\n# ui.py\nclass A:\n{methods}{static}A()", ["ui.*"])
    == ["ui.A.__init__", "ui.A.attach"]
}

test "a constructor is found in a base that the class's own name hides" {
  listing = "import ui\n# base.py\n{window}# ui.py\nfrom base import Window\n"
  expect running(listing + "class Window(Window): pass\nWindow()", ["*"])
    == ["base.Window.__init__", "base.Window.build"]
}

test "the plain calls that outrank a pattern outrank a record too" {
  listing = """
    import ui
    # ui.py
    def find(): pass
    def unpack(): pass
    class Tray:
        def __init__(self): self.build()
        def build(self): pass
    if ON_WINDOWS: find(), Tray(), dict(zip=unpack)
    """

  expect running(listing, ran: ["app.py", "ui.py"])
    == ["ui.Tray.__init__", "ui.Tray.build", "ui.find"]
}

test "a function that's only handed on counts as called outside a constructor, but not inside one" {
  line = each("Button(show), menu.show()", "@register(show)\ndef f(): pass").replace("\n", "\n    ")
  ui = "import ui\n# ui.py\ndef show(): pass\n"
  expect running("{ui}def setup():\n    {line}\nsetup()", ["*"]) == ["ui.setup", "ui.show"]
  expect running("{ui}class A:\n  def __init__(s):\n    {line}\nA()", ["*"]) == ["ui.A.__init__"]
}
