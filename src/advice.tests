import ./samples { files_of, project_of, saved, saved_by, small_times }
import ./timings

const uses_a_and_b = "import a, b\ndef later(): a.f(), b.f()\n"

const uses_b = "import b\ndef later(): b.f()\n"

// Makes a log from indented names.
fn log(names: [Str]) -> Text { names.map(name => "import time: 1 | 1 | {name}\n").join("") }

// Routes, and what they save.

test "an import moves inside a module that startup needs" {
  expect saved("import a\na.f()\n# a.py\nimport heavy\ndef f(): pass\ndef g(): heavy.f()")
    == ["heavy"]
}

test "an import in a function is a route if startup may call the function" {
  listing = uses_a_and_b + "def main(): import a\n"
  expect saved(listing) == ["a", "b"]
  expect saved(listing + "main()") == ["b"]
}

test "an import stays if a postponed module needs it as it loads, until the next plan" {
  b = "# b.py\nimport heavy\ndef f(): heavy.f()\n# a.py\nimport b\nb.f()"
  expect saved("import a, b\nb.X\ndef later(): a.f()\n{b}") == ["a"]
  expect saved("import b\nb.X\ndef later():\n  import a\n{b}") == ["heavy"]
}

test "the entry can be imported as __main__" {
  reader = each("from __main__ import a", "import __main__\n__main__.later()")
  expect not saved("{uses_a_and_b}import ui\n# ui.py\n{reader}").has("a")
  expect saved(uses_a_and_b + "# a.py\nimport __main__\n__main__.__file__") == ["a", "b"]
}

test "a star import may need any name in a computed __all__" {
  kit = "# kit.py\nfrom heavy import f\ndef g(): f()\nNAMES = ['f']\n__all__ = NAMES"
  expect saved("from kit import *\n{kit}").is_empty()
  expect saved("import kit\n{kit}") == ["heavy"]
}

test "a star import may load any submodule in a computed __all__" {
  kit = "# kit/mesh.py\nimport a\n# kit/__init__.py\n__all__ = find_converters()"
  expect saved("from kit import *\n{uses_a_and_b}{kit}") == ["b"]
}

test "an import of a computed name loads its package, though no submodule was measured" {
  expect saved("{uses_a_and_b}import_module('a.' + name)") == ["b"]
}

test "a built-in module is never saved, even if it has a time" {
  name = each("sys", "os.path", "builtins")
  measured = "module,ms\na,1\n{name},5"
  expect saved("import {name}\ndef later(): {name}.f()", measured: measured).is_empty()
  expect not saved("{uses_a_and_b}# a.py\nimport {name}", measured: measured).has(name)
}

// Logs.

test "a log shows what a library loads" {
  expect saved(uses_a_and_b, measured: log(["  heavy", "a", "b"])) == ["a", "b", "heavy"]
  expect saved("import heavy\n" + uses_a_and_b, measured: log(["  a", "heavy", "b"])) == ["b"]
}

test "a library that loads a module keeps that module's package" {
  expect saved(uses_a_and_b + "import heavy", measured: log(["a", "b", "  a.part", "heavy"]))
    == ["b"]
}

test "what Python itself loads is never saved" {
  expect saved(uses_a_and_b, measured: log(["a", "  b", "site"])).is_empty()
}

test "a log may have the start of a second Python in it" {
  python = log(["io", "site"])
  expect saved(uses_a_and_b, measured: python + log(["a", "b"]) + python) == ["a", "b"]
}

test "a route that only the log shows remains" {
  listing = "import ui\nui.show()\n{uses_a_and_b}# ui.py\nload_theme()"
  expect saved(listing, measured: log(["  a", "ui", "b"])) == ["b"]
}

test "a plugin's imports can move, though the log puts them down to its loader" {
  listing = "import_module('plugin')\n# plugin.py\n{uses_a_and_b}"
  expect saved(listing, measured: log(["a", "b"])) == ["a", "b"]
}

test "a load in the log is only put down to a plugin if startup may load that plugin" {
  files = "# ui.py\nsetup()\n# plugin.py\n{uses_a_and_b}"
  listing = "import ui\nui.show()\ndef load(): import_module('plugin')\n"
  measured = log(["  a", "ui", "b"])
  expect saved(listing + uses_a_and_b + files, measured: measured) == ["b"]
  expect saved("{listing}load()\n{uses_a_and_b}{files}", measured: measured) == ["a", "b"]
}

// Marked modules.

test "a marked module stays, along with the first route to it" {
  listing = uses_a_and_b + "# a.py\nimport hooks\n# b.py\nimport hooks"
  expect saved(listing) == ["a", "b", "hooks"]
  expect saved(listing, ["hooks"]) == ["b"]
  expect saved(listing, ["b"]) == ["a"]
}

test "marking a package marks its modules" {
  expect saved("import hooks\n" + uses_a_and_b + "# a.py\nimport hooks.codecs", ["hooks"]) == ["b"]
}

expect saved("", ["hoks"]) fails Refusal { message: "--side-effects hoks matches no module" }

test "a route stays if it may call a function that imports a marked module" {
  kit = """
    # kit/__init__.py
    def install(): import hooks
    # kit/late.py
    from . import install
    install()
    # a.py
    import kit.late
    """

  expect saved("import kit\n" + uses_a_and_b + kit, ["hooks"]) == ["b"]
  expect saved(
    "import kit.ui\n{kit}\n# kit/ui.py\nfrom . import late\ndef f(): late",
    ["hooks"],
    "module,ms\nkit.late,1",
  ).is_empty()
}

test "a route stays if it may call a function that its package got from elsewhere" {
  listing = """
    import kit.ui
    # loaders.py
    def install(): import hooks
    # kit/__init__.py
    from loaders import install
    # kit/ui.py
    from .late import f
    def later(): f()
    # kit/late.py
    from . import install
    install()
    """

  expect saved(listing, ["hooks"], "module,ms\nkit.late,1").is_empty()
  expect saved(listing, [], "module,ms\nkit.late,1") == ["kit.late"]
}

test "a route stays if it's the first when the entry is imported, and so runs again" {
  listing = "import ui\n{uses_a_and_b}# a.py\nimport hooks\n# ui.py\n"
  expect saved(listing + "import app, heavy, hooks", ["heavy", "hooks"]) == ["b"]
  expect saved(listing + "import heavy, hooks", ["heavy", "hooks"]) == ["a", "b"]
}

test "an import that may not load a marked submodule isn't taken for its first route" {
  (statement, package) = each(
    ("from kit import hooks", "hooks = []"),
    ("from kit import *", "__all__ = []\nif debug: __all__.append('hooks')"),
  )

  files = "# a.py\nimport kit.hooks\n# kit/hooks.py\n# kit/__init__.py\n"
  expect saved("{statement}\n{uses_a_and_b}{files}{package}", ["kit.hooks"]) == ["b"]
  expect saved("{statement}\n{uses_a_and_b}{files}__all__ = ['hooks']", ["kit.hooks"]) == ["a", "b"]
}

test "an entry that's given as a file keeps the first import of its own package" {
  files = "# kit/__init__.py\nimport hooks\n# kit/a.py\n# kit/b.py\n# kit/app.py\n"
  uses = "from kit import a, b\ndef later(): a.f(), b.f()"
  (entry, above, expected) = each(
    ("kit/app.py", "", "kit.b"),
    ("./kit/app.py", "if x: import kit\n", "kit.b"),
    ("kit/app.py", "from kit import VERSION\n", "kit.a kit.b"),
    ("kit.app", "", "kit.a kit.b"),
  )

  measured = timings.parse("module,ms\nkit,1\nkit.a,1\nkit.b,1")
  program = Project(files_of(files + above + uses), measured, entry)
  expect saved_by(Advice(program, Marks { side_effects: ["hooks"] })).join(" ") == expected
}

// Submodules.

test "a submodule stays if other code reads it without importing it" {
  listing = uses_a_and_b + "# a.py\nimport kit.part\n# kit/part.py\n# b.py\n"
  expect saved(listing + "import kit.part\ndef f(): kit.part.f()") == ["a", "b", "kit", "kit.part"]
  expect saved(listing + "import kit\ndef f(): kit.part.f()") == ["b"]
}

test "a submodule that's read without an import stays, though it has no measured time" {
  listing = "import kit\nkit.part.f()\n{uses_a_and_b}# a.py\n"
  expect saved(listing + "import kit.part") == ["b"]

  // Python doesn't log a module that import_module loads.
  by_call = "import_module('kit.part')\n# kit/part.py"
  expect saved(listing + by_call, measured: log(["  kit", "a", "b"])) == ["b"]
}

test "os.path is there without an import" {
  expect saved("import os\nos.path.sep\n{uses_a_and_b}# a.py\nimport os.path").has("a")
}

test "a package that loads its own submodule can still move as a whole" {
  listing = "import a\ndef later(): a.part.f()\n"
  measured = log(["  a.part", "a"])
  expect saved(listing, measured: measured) == ["a", "a.part"]

  package = "# a/__init__.py\nfrom .part import f\ndef g(): f()\n# a/part.py"
  expect saved(listing + package, measured: measured) == ["a", "a.part"]
  expect saved(listing + "a.VERSION\n" + package, measured: measured).is_empty()
}

test "a module's own import of a submodule stays if it's read by another name" {
  listing = "import kit\nfrom kit.part import f\ndef later(): f(), kit.part.g()\n# kit/part.py"
  expect saved(listing, measured: "module,ms\nkit.part,1").is_empty()
  expect saved(uses_a_and_b + "# a.py\n" + listing) == ["a", "b", "kit", "kit.part"]
}

test "a package's import of its submodule moves together with 'from package import submodule'" {
  kit = "# kit/part.py\n# kit/__init__.py\nfrom .part import f\ndef g(): f()"
  app = "import kit\nkit.VERSION\nfrom kit import part\ndef later(): part.f()\n"
  expect saved(app + kit, measured: "module,ms\nkit.part,1") == ["kit.part"]
}

test "a submodule isn't loaded late if that would replace a function of its name" {
  listing = "import a\n# a/read.py\n# a/__init__.py\nfrom .read import parse\n"
  expect saved(listing + "def load(): parse()", measured: "module,ms\na.read,1") == ["a.read"]
  expect saved(listing + "def read(): parse()", measured: "module,ms\na.read,1").is_empty()
}

test "a submodule isn't loaded late by another if that would replace its package's variable" {
  files = "import a\n# a/core.py\nfrom .version import V\n# a/version.py\n# a/__init__.py\n"
  package = "from .core import run\ndef go(): run()\n"
  expect saved(files + package + "version = 1", measured: "module,ms\na.core,1").is_empty()
  expect saved(files + package, measured: "module,ms\na.core,1") == ["a.core", "a.version"]
}

// Circular imports.

test "a cycle that only works in one order is still entered in that order" {
  cycle = "# a.py\nX = 1\nimport b\ndef f(): b.f()\n# b.py\n"
  expect saved(uses_a_and_b + cycle + "import a\ndef f(): a.X") == ["a", "b"]

  early_read = each("from a import X", "import a\nY = a.X")
  expect saved(uses_a_and_b + cycle + early_read).is_empty()
  expect saved("import a\ndef later(): a.f()\n" + cycle + early_read) == ["a", "b"]
}

test "a cycle's order matters if its package replaces the submodule that it's asked for" {
  listing = """
    import a, kit
    def later(): a.f(), kit.X
    # kit/read.py
    def read(): pass
    # a.py
    from kit import read
    def f(): read()
    # kit/__init__.py
    import a

    """

  replacement = each(
    "from .read import read",
    "from .read import *",
    "try: from . import read\nexcept ImportError: read = None",
  )

  expect saved(listing + replacement).is_empty()
  expect saved(listing + each("", "from . import read")) == ["a", "kit", "kit.read"]
}

// The entry needs kit at once, and b is the first to lead to maths.
const enters_by_b = "import b, kit\nkit.X\ndef later(): b.f()\n# b.py\nimport maths\n"

test "a cycle's order matters if a call closes it as a module loads" {
  files = enters_by_b + "# kit.py\nfrom maths import PI\nX = 1\n# maths.py\nPI = 3\n"
  call = each("def setup(): from kit import X\nsetup()", "import_module('kit').X")
  expect saved(files + call).is_empty()

  // By the time that the entry calls it, the whole cycle has loaded.
  expect saved("import maths\nmaths.setup()\n{files}def setup(): from kit import X") == ["b"]
}

test "a cycle's order matters if a submodule reads from its partly loaded package" {
  files = "# maths.py\nimport kit.part\n# kit/__init__.py\nimport maths\nX = 1\n# kit/part.py\n"
  expect saved(enters_by_b + files + "from kit import X").is_empty()
  expect saved(enters_by_b + files) == ["b"]
}

test "a cycle that a log shows startup never loaded holds nothing" {
  cycle = "# a.py\nif debug: import x, y\n# x.py\nV = 1\nimport y\n# y.py\nfrom x import V"
  expect saved(uses_a_and_b + cycle, measured: log(["a", "b"])).has("a")
  expect saved(uses_a_and_b + cycle) == ["b"]
  expect saved(uses_a_and_b + cycle, measured: "{small_times}\nx,1") == ["b"]
}

test "a cycle is entered as it was, though it has no measured time" {
  cycle = "# x.py\nV = 1\nfrom y import W\n# y.py\nfrom x import V\nW = 1"
  expect saved(
    "{uses_a_and_b}if __name__ == '__main__': import y\n# a.py\nif ok: import x\n{cycle}"
  ) == ["b"]
}

// Guarded imports.

test "a guarded import is only the reason for an import that could otherwise move" {
  program = project_of(
    "# app.py\ntry: import a\nexcept: pass\n# a.py\nimport b, heavy, hooks\nb.f()\ndef f(): heavy"
  )

  // Imports are numbered in order of path, so a.py's come first.
  [:stay(:needed(_)), for_heavy, :stay(:unused), :stay(:not_top_level)] =
    Advice(program, Marks {}).verdicts else panic("each of the others has its own reason")
  expect for_heavy == :stay(:tested_by(3))
}

test "a module with a guarded import can itself be postponed" {
  expect saved(uses_a_and_b + "# a.py\ntry: import heavy\nexcept: pass") == ["a", "b", "heavy"]
}

test "a plan doesn't change which way a tested cycle is entered" {
  files = """
    # b.py
    try: import menu
    except ImportError: pass
    # menu.py
    try: import fbx
    except ImportError: fbx = None
    # fbx.py
    import menu, sdk
    """

  expect saved(uses_b + "try: import fbx\nexcept ImportError: pass\n" + files).is_empty()
  expect saved(uses_b + files) == ["b", "fbx", "menu", "sdk"]
  expect saved(uses_b + "try: import menu\nexcept ImportError: pass\n" + files) == ["b"]
}

test "a guarded import stays ahead of an import that needs what it leaves behind" {
  files = "# b.py\ntry: import kit\nexcept ImportError: pass\n# kit/util.py\n# kit/__init__.py\n"
  app = uses_b + "from kit.util import f\nf()\n"
  expect saved(app + files + "from . import util\nimport sdk").is_empty()
  expect saved(app + files + "import sdk") == ["b"]
}

test "the first of two guarded imports of a submodule stays first, since only that one may fail" {
  guard = "try: import kit.png\nexcept ImportError: pass\n"
  files = "# b.py\n{guard}# kit/png.py\n# kit/__init__.py\n"
  expect saved(uses_b + guard + files + "import kit.png, sdk").is_empty()
  expect saved(uses_b + guard + files + "import sdk") == ["b"]
}

test "a package's optional submodule doesn't hold the imports that lead to the package" {
  kit = "# kit/fbx.py\nimport kit\n# kit/__init__.py\ntry: from . import fbx\nexcept: pass\n"
  expect saved(uses_b + "import kit\nkit.f()\n{kit}# b.py\nimport kit.fbx") == ["b"]
}

// Imports that wouldn't do the same in a function.

test "an import doesn't move into a function that reads its own locals" {
  expect saved("{uses_a_and_b}def render(x): a.f(**{each("locals", "vars")}())") == ["b"]
}

test "an import doesn't move into code that may run as Python exits" {
  cleanup = each("def __del__(s): a.f()", "def __del__(s): s.close()\n  def close(s): a.f()")
  expect saved("{uses_a_and_b}class Scratch:\n  def read(s): b.f()\n  {cleanup}") == ["b"]
}

test "a module that only globals() finds may have its names read, but isn't called at exit" {
  ui = "# ui.py\nimport a, b\ndef flush(): a.f()\ndef later(): b.f()"
  app = "import atexit, ui\nui.X\ndef find(): return HOLDER\n@atexit.register\ndef bye(job): job.flush()\n"
  rest = "def show(job): job.b\n{ui}"
  expect saved(app.replace("HOLDER", "ui") + rest).is_empty()
  expect saved(app.replace("HOLDER", "globals()") + rest) == ["a"]
}

test "an import doesn't move into a class that would mangle its name" {
  expect saved("from a import __f as f\nclass C:\n  def m(s): f()").is_empty()
  expect saved("from a import __f as f\ndef m(): f()") == ["a"]
  expect saved("from a import __f__ as f\nclass C:\n  def m(s): f()") == ["a"]
}

test "an import stays if the name that it copies may be assigned in its module" {
  listing = "from a import SCALE\ndef reset(): SCALE\ndef zoom():\n  import a\n  "
  expect saved(listing + each("a.SCALE = 2", "a.SCALE *= 2", "setattr(a, name, 2)")).is_empty()
  expect saved(listing + each("a.OTHER = 2", "a.SCALE.x = 2", "other.SCALE = 2")) == ["a"]
}

test "the nearest uses of sys.path are the reason, and only if there's no other" {
  app = "sys.path\nsys.path\nimport a, b\nsys.path\nsys.path\ndef later(): a.f()"
  expect Advice(project_of("# app.py\n{app}"), Marks {}).verdicts
    == [:stay(:between_path_uses(2, 4)), :stay(:unused)]

  guarded = project_of("# app.py\ntry: import ui\nexcept: pass\n# ui.py\n{app}")
  expect Advice(guarded, Marks {}).verdicts[1] == :stay(:tested_by(0))
}

test "an import moves if sys.path is only used on one side of it, even on its own line" {
  line = each("sys.path; import a; import b", "import a; import b; sys.path\nsys.path")
  expect saved("{line}\ndef later(): a.f(), b.f()") == ["a", "b"]
  expect saved("import a; sys.path; import b; sys.path\ndef later(): a.f(), b.f()") == ["a"]
}
