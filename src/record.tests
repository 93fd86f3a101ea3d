import ./samples { project_of, trace_of }

const program = """
  # app.py
  # ui.py
  def show(): pass
  def timed(method):
      def wrapper(self): pass
  class Window:
      def show(self): pass
      def paint(self):
          def show(): pass
  class Dialog:
      def show(self): pass
      class Window:
          if fancy:
              async def show(self): pass
  READERS = [show]
  # kit/__init__.py
  # kit/ui.py
  def draw(): pass
  """

fn loaded(text: Str) -> List<Text> {
  project = project_of(program)
  Record(project, text).loaded.map(id => project.modules[id].name).sorted()
}

fn listed(entries: [Str]) -> List<Text> {
  project = project_of(program)
  Record(project, trace_of(entries)).listed.map(code => project.full_name(code)).sorted()
}

test "a filename stands for each file whose path it ends with, in whole parts" {
  expect loaded(trace_of([each("ui.py", "./ui.py", "/src/ui.py", `C:\toolkit\ui.py`)])) == ["ui"]
  expect loaded(trace_of([each("kit/ui.py", `C:\src/kit\ui.py`)])) == ["kit.ui", "ui"]
  expect loaded(trace_of(["/src/kit/__init__.py"])) == ["kit"]
  expect loaded(trace_of([each("gui.py", "__init__.py", "ui.pyc", "ui.py/", "")])).is_empty()
}

test "only a whole line of the right form counts, with either ending" {
  line = "filename: /my games, old/ui.py, modulename: other, funcname: <module>"
  expect loaded("hello\n{line}{each("", "\n", "\r\n")}") == ["ui"]
  expect loaded(each("> {line}", "{line}!", line.replace("modulename", "module"), "")).is_empty()
  expect loaded(trace_of(["ui.py show"])).is_empty()
}

test "a method is listed in each class of that name" {
  expect listed(["ui.py Window.show"]) == ["ui.Dialog.Window.show", "ui.Window.show"]
  expect listed(["ui.py Dialog.show", "kit/ui.py draw"]) == ["kit.ui.draw", "ui.Dialog.show"]
}

test "with no class, or no such method, every function of that name is listed" {
  every_show: List<Text> = [
    "ui.Dialog.Window.show", "ui.Dialog.show", "ui.Window.paint.show", "ui.Window.show", "ui.show",
  ]

  expect listed([each("ui.py show", "ui.py Panel.show", "ui.py paint.show")]) == every_show
  expect listed(["ui.py Window.show", "ui.py show"]) == every_show
  expect listed(["ui.py Window.wrapper"]) == ["ui.timed.wrapper"]
}

test "a line that matches no function lists nothing" {
  funcname = each("Window", "READERS", "<module>", "<lambda>", "draw", "Window.", "")
  expect listed(["ui.py {funcname}", "app.py show"]).is_empty()
}
