import ./names { Names }
import ./samples { project_of }

// The verdict on the first import in app.py.
fn verdict(listing: Str) -> Text {
  names = Names(project_of("# app.py\n{listing}"))
  project = names.project
  evidence = Evidence {
    project,
    startup: Startup(names, []),
    uses: reads.find(names).uses,
    marked: Set(),
    anchored: Map(),
    hazards: Map(),
    tested: Map(),
    ways_in: Map(),
    read_whole: Map(),
    at_exit: Set(),
  }

  match evidence.verdict(project.modules[project.entry].imports[0]) {
    :move_into(functions) => "into {functions.map(code => project.scope(code).name).join(", ")}"
    :stay(:needed(use)) => "needed at {project.modules[use.code.module].name}:{use.line}"
    :stay(hold) => "{hold}".trim_prefix(":")
  }
}

const movable = "import m\ndef f(): m.x(m.y)\n"

test "an import moves into each function that uses it" {
  expect verdict(
    movable + "def g(m): m.x\nclass C:\n  def h(self):\n    def inner(): return lambda: m"
  ) == "into f, C.h.inner"
}

test "an import stays if anything needs it as the module loads" {
  line = each(
    "m.x()",
    "X = [m.x]",
    "@m.x\ndef g(): pass",
    "@other(m.x)\nclass C: pass",
    "class C(m.X): pass",
    "class C(m.make()): pass",
    "class C: x = m.x",
    "def g(x=m.x): pass",
    "def g(x: m.X): pass",
    "x = [m.x for _ in y]",
    "x = lambda: m.x",
    "m.x = 1",
    "if __name__ == '__main__': m.x",
  )

  expect verdict(movable + line) == "needed at app:3"
}

test "a decorator or a base class holds an import even inside a function" {
  expect verdict(movable + "def g():\n  " + each("class C(m.X): pass", "@m.x\n  def h(): pass"))
    == "needed at app:4"
}

test "an import stays if startup calls a function that uses it" {
  expect verdict(movable + "def main(): f()\nmain()") == "needed at app:2"
}

test "an import stays if another module reads it, even one that startup doesn't load" {
  other =
    each("from app import m", "import app; app.m", "from app import *; m", "import app; [app][0].m")
  expect verdict(movable + "# other.py\n" + other) == "needed at other:1"
  expect verdict(movable + "__all__ = ['m']") == "exported"
}

test "an import stays if its name may come to mean something else" {
  line = each("m = 1", "del m", "import n as m", "from n import *", "def g():\n  global m")
  expect verdict(movable + line) == "bound_again"
  expect verdict("from m import x\ndef f(): x\n# m.py\ndef reset():\n  global x") == "bound_again"
}

test "imports that share a package's name move apart" {
  expect verdict("import p.a\nimport p.b\np.b.x()\ndef f(): p.a.x()") == "into f"
}

test "an import stays if it has no plain place to go" {
  expect verdict("import m") == "unused"
  expect verdict("from m import *\ndef f(): x") == "star"
  expect verdict("try: import m\nexcept ImportError: pass\ndef f(): m") == "not_top_level"
}

test "an import stays if it may be read by a computed name" {
  expect verdict(movable + "def g(x): " + each("globals()[x]", "eval(x)", "sys.modules[__name__]"))
    == "needed at app:3"
  other = each("import app; getattr(app, x)", "import app; app.__dict__", "import_module('app').m")
  expect verdict(movable + "# other.py\n" + other) == "needed at other:1"
  expect verdict(movable + "__all__.append('m')") == "exported"
}

test "+= reads its name" {
  expect verdict(movable + "class C: m += 1") == "needed at app:3"
  expect verdict(movable + "# other.py\nfrom app import *\nm += 1") == "needed at other:2"
}

test "eval reads the globals unless it's given others" {
  expect verdict(movable + "def g(x): eval(x, None, \{})") == "needed at app:3"
  expect verdict(movable + "def g(x): eval(x, \{})") == "into f"
}

test "a package's name is needed until a later import binds it too" {
  expect verdict("import p.a\np.b.x()\nimport p.b\ndef f(): p.a.x()") == "needed at app:2"
}
