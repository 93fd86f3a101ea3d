import ./loading
import ./names { Names }
import ./report
import ./samples { files_of }
import ./timings { Timings }

// Lists each tested module that has a file, with the place of its guarded import.
fn tested(
  listing: Str,
  measured: Timings = Timings {},
  entry: Str = "app",
  after_startup: [Text] = [],
) -> List<Text> {
  project = Project(files_of("# app.py\n{listing}"), measured, entry)
  names = Names(project)
  startup = Startup(names, after_startup)
  tested_modules(names, startup, loading.routes_of(project, startup))
    .filter_map((id, guard) => {
      site = project.imports[guard]
      "{try project.modules[id].path} by {report.place(project, site.module, site.written.line)}"
    })
    .sorted()
}

fn guarded(statement: Str) -> Text { "with suppress(ImportError): {statement}\n" }

test "a guarded import tests all that it may load" {
  route = each("import b", "if x: import b", "def f(): import b\nf()", "import_module('b')")
  expect tested(guarded("import kit.a") + "# kit/__init__.py\n# b.py\n# kit/a.py\n" + route)
    == ["b.py by app.py:1", "kit/__init__.py by app.py:1", "kit/a.py by app.py:1"]
  expect tested(guarded("import a") + "# b.py\n# a.py\ndef later(): import b")
    == ["a.py by app.py:1"]
}

test "an import is only guarded if startup may run it" {
  listing = "def probe():\n  {guarded("import a")}"
  expect tested(listing + "# a.py").is_empty()
  expect tested(listing + "on_click(probe)\n# a.py") == ["a.py by app.py:2"]
  expect tested(listing + "on_click(probe)\n# a.py", after_startup: ["app.probe"]).is_empty()
  expect tested("# a.py\n# unused.py\n" + guarded("import a")).is_empty()
}

test "the guarded import that's named is the first by path, and then by line" {
  guard = guarded("import a")
  expect tested("import ui\n{guard}# a.py\n# ui/__init__.py\n{guard}") == ["a.py by app.py:2"]
  expect tested("import ui, zip\n# a.py\n# zip/__init__.py\n{guard}# ui.py\n\n{guard}{guard}")
    == ["a.py by ui.py:2"]
}

test "what the entry loads unconditionally isn't tested, whichever import comes first" {
  files = "# a.py\nimport app, c\n# b.py\nimport c\n# c.py"
  expect tested("{guarded("import a")}import b\n{files}") == ["a.py by app.py:1"]
  expect tested("import b\n{guarded("import a")}{files}") == ["a.py by app.py:2"]
}

test "a module is still tested if its other import has any condition" {
  other = each(
    "if x: import a",
    "if __name__ == '__main__': import a",
    "def main(): import a\nmain()",
    "class C: import a",
    "import_module('a')",
    "try: import a\nfinally: pass",
  )

  expect tested("{guarded("import a")}{other}\n# a.py") == ["a.py by app.py:1"]
}

test "a guarded import tests what lies beyond a module that the entry needs" {
  expect tested("{guarded("import a")}import a\n# a.py\nif x: import b\n# b.py")
    == ["b.py by app.py:1"]
}

test "the entry's own package isn't tested" {
  listing = "# kit/__init__.py\n# kit/__main__.py\n{guarded("import a")}# a.py\nimport kit"
  expect tested(listing, entry: "kit") == ["a.py by kit/__main__.py:1"]
}

test "a route that only the log shows can test a module, and can't excuse one" {
  log = timings.parse("import time: 1 | 1 |   a\nimport time: 1 | 1 | vendor")
  expect tested(guarded("import vendor") + "# a.py", log) == ["a.py by app.py:1"]
  expect tested(guarded("import a") + "import vendor\n# a.py", log) == ["a.py by app.py:1"]
}

// The entry has an unconditional import from a package, which tries its own submodule.
fn tested_in_kit(statement: Str, fallback: Str, rest: Str = "") -> List<Text> {
  kit = "try: from . import fbx\nexcept ImportError: {fallback}\n{rest}"
  tested("{statement}\n# kit/fbx.py\n# kit/__init__.py\n{kit}")
}

test "importing a name that a package may have replaced doesn't require its submodule" {
  fallback = each(
    "fbx = None",
    "import plain as fbx",
    "globals()['fbx'] = None",
    "from stubs import *\n# stubs.py\nfbx = Stub()",
    "pass\ndef __getattr__(name): pass",
    "disable()\ndef disable():\n  global fbx\n  fbx = None",
  )

  expect tested_in_kit("from kit import fbx", fallback) == ["kit/fbx.py by kit/__init__.py:1"]
  expect tested_in_kit(each("import kit.fbx", "from kit.fbx import f"), fallback).is_empty()
  expect tested_in_kit("from kit import fbx", "pass").is_empty()
}

test "a star import only requires the submodules that are sure to be in __all__" {
  varying = each(
    "else: __all__ += ['fbx']",
    "else: __all__.append('fbx')",
    "__all__ = ['fbx'] if found else []",
    "__all__ = ['fbx']\nif not found: __all__.remove('fbx')",
  )

  expect tested_in_kit("from kit import *", "pass", varying) == ["kit/fbx.py by kit/__init__.py:1"]
  expect tested_in_kit("from kit import *", "pass", "__all__ = ['fbx']").is_empty()
}

test "a guarded import tests what its module loads by calling its own package's code" {
  listing = """
    import kit
    # a.py
    # b.py
    # loaders.py
    def load(): import a
    class Loader:
        def run(self): load()
    def other(): import b
    # kit/__init__.py
    from loaders import Loader, load, other
    with suppress(ImportError): from . import fbx
    other()
    # kit/fbx.py

    """

  call = each("from . import load\nload()", "import kit\nkit.Loader().run()")
  expect tested(listing + call) == ["a.py by kit/__init__.py:2", "kit/fbx.py by kit/__init__.py:2"]
}

test "an import that a failed guard may have left done is no exception" {
  cycle = "# a.py\nimport b, c\n# b.py\nimport a\n# c.py"
  expect tested("{guarded("import a")}import b\n{cycle}")
    == ["a.py by app.py:1", "c.py by app.py:1"]

  // In these the program can't start without a.
  app = each(
    "import b\n{guarded("import a")}",
    "import b\ndef probe():\n  {guarded("import a")}probe()\n",
    "{guarded("import b")}import b\n",
    "{guarded("import a")}import a\n",
  )

  expect tested(app + cycle).is_empty()
}

test "a submodule that a failed guard may have left behind doesn't need its package" {
  guard = guarded("import kit")
  kit = "# kit/util.py\n# kit/__init__.py\n"
  loads_util = kit + "from . import util"
  expect tested("{guard}from kit.util import f\n{loads_util}") == ["kit/__init__.py by app.py:1"]
  expect tested("{guard}from kit.util import f\n{kit}").is_empty()
  expect tested("from kit.util import f\n{guard}{loads_util}").is_empty()
  expect tested("{guard}import kit.util\n{loads_util}").is_empty()
}
