import ./samples { project_of }

const kit = """
  # kit/__init__.py
  from .png import read as read_png
  from .mesh import *
  from . import mesh
  # kit/png.py
  def read(): pass
  # kit/mesh.py
  from kit import *
  class Mesh: pass
  """

// Says what a dotted name in app.py stands for, and the lines of the imports on the way.
fn meaning(app: Str, name: Str) -> Text {
  names = Names(project_of("# app.py\n{app}\n{kit}"))
  project = names.project
  found = names.trace(Code { module: project.entry }, name.split('.').map(part => copy part))
  targets = found.definitions + found.modules.map(module => Code { module })
  own = found.own_imports.map(id => project.imports[id].written.line)
  other = found.other_imports.map(id => project.imports[id].written.line)
  "{targets.map(code => project.full_name(code)).join(",")} {own} {other}"
}

test "a name is followed through aliases and packages" {
  expect meaning("import kit.png as p", "p.read") == "kit.png.read [1] []"
  expect meaning("from kit import read_png as r", "r") == "kit.png.read [1] [1]"
  expect meaning("from kit import png", "png") == "kit.png [1] []"
  expect meaning("import numpy", "numpy.zeros") == " [1] []"
}

test "a cycle of imports ends" {
  expect meaning("from kit import *", "Mesh.load") == "kit.mesh.Mesh [] []"
  expect meaning("from kit import *", "missing") == " [] []"
  expect meaning("import kit", "kit.mesh.Mesh") == "kit.mesh.Mesh [1] [3]"
}

test "imports that share a package's name are told apart by the attribute" {
  app = "import kit.png\nimport kit.mesh"
  expect meaning(app, "kit.png.read") == "kit.png.read [1] []"
  expect meaning(app, "kit.Mesh") == "kit.mesh.Mesh [1, 2] []"
  expect meaning("import kit\nif x: import kit.png", "kit.png.read") == "kit.png.read [1, 2] []"
}

test "a function that's defined in the main block is a global" {
  expect meaning("if __name__ == '__main__':\n  def f(): pass", "f") == "app.f [] []"
}

test "a cycle of star imports doesn't make a module's own read an indirect one" {
  names =
    Names(project_of("# app.py\nfrom kit import *\nimport m\nm.x\n# kit.py\nfrom app import *"))
  found = names.resolve(names.project.entry, names.project.scope(Code { module: 0 }).references[0])
  expect found.own_imports.size == 1 and found.other_imports.is_empty()
}
