import ./report
import ./samples { project_of }

const files = "# kit/__init__.py\n# kit/mesh.py\n# ui.py\n"

// The project's own modules that are read whole.
fn whole(app: Str, others: Str = files) -> List<Text> {
  names = Names(project_of("# app.py\n{app}\n{others}"))
  modules = find(names).keys().map(id => names.project.modules[id])
  modules.filter(module => module.path is not none).map(module => module.name).sorted()
}

test "any mention of a module reads it whole, except to name an attribute" {
  mention =
    each("f(ui)", "f(x=ui)", "ALL = [ui]", "other = ui", "def f(): return ui", "if ui: pass")
  expect whole("import ui\n{mention}") == ["ui"]

  other = each("ui.f(ui.X)", "ui.X = 1", "def f(ui): g(ui)", "globals()", "class A(ui.Base): pass")
  expect whole("import ui\n{other}").is_empty()
}

test "a package and its submodule are read apart" {
  expect whole("import kit.mesh\nf(kit.mesh)") == ["kit.mesh"]
  expect whole("import kit.mesh\n{each("f(kit)", "vars(kit)")}") == ["kit"]
}

test "a mention counts in a file that startup doesn't load" {
  expect whole("", files + "# tool.py\nimport ui\nf(ui)") == ["ui"]
}

test "a function isn't taken for the submodule of its name" {
  kit = "# kit/__init__.py\nfrom .read import read\n# kit/read.py\ndef read(): pass"
  use = each("kit.read()", "lambda: kit.read()", "Button(kit.read)")
  expect whole("import kit\n{use}", kit).is_empty()
}

test "a module that's loaded by name is read whole if that file lists any names" {
  listing = each(
    "inspect.getmembers(m)",
    "getmembers_static(m)",
    "def f(): return vars(m)",
    "sorted(map(dir, found))",
    "dir = dir(m)",
    "load().__dict__.items()",
    "getattr(m, name)",
    "getattr(m, 'on_' + name, None)",
    "reduce(getattr, parts, m)",
  )

  expect whole("import_module('ui')\n{listing}") == ["ui"]
  expect whole("import_module('ui')", "{files}# other.py\n{listing}").is_empty()
}

test "a name that's spelled out, or a variable called dir, lists nothing" {
  line = each(
    "getattr(m, 'Reader', None)",
    "options.dir, options.vars()",
    "def f(dir): return dir",
    "for dir in folders: print(dir)",
    "x: Literal['dir']",
  )

  expect whole("import_module('ui')\n{line}").is_empty()
}

test "with no fixed start, only the modules that no statement loads are read whole" {
  expect whole("import kit.mesh\nvars(import_module('kit.' + name))") == ["kit", "kit.mesh"]
  expect whole("import kit\nvars(import_module(name))") == ["kit.mesh", "ui"]
  expect whole("import tool", "{files}import kit\n# tool.py\nvars(import_module(name))")
    == ["kit.mesh", "ui"]
}

test "import_module may return the caller's own package" {
  expect whole("", "{files}# kit/find.py\nvars(import_module('kit'))") == ["kit"]
  expect whole("", "# kit/mesh.py\n# kit/__init__.py\nvars(import_module('.' + x, __package__))")
    == ["kit.mesh"]
}

test "a star import's source is read whole too, unless __all__ chooses its names" {
  ui = "# ui.py\nfrom base import *\n# base.py\n"
  expect whole("import ui\nf(ui)", ui + each("", "if x: __all__ = []")) == ["base", "ui"]
  expect whole("import ui\nf(ui)", ui + "__all__ = []") == ["ui"]
}

test "the place that's given is the first by path, and then by line" {
  reads = "import ui\ndef f(): return ui\nf(ui)\n"
  names = Names(project_of("# app.py\n{reads}# ui.py\n# zip/__init__.py\n{reads}"))
  places = find(names).map((_, each) => report.place(names.project, each.reader, each.line))
  expect places == ["app.py:2"]
}
