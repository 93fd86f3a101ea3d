// These tests call the real Python.

// Lists each use of `name`, as "scope: path (role)".
fn uses_of(name: Str, source: Str) -> List<Text> {
  Python.outline(source).scopes.flat_map(scope => {
    scope.reads()
      .filter(use => use.path[0] == name)
      .map(use => "{scope.name}: {use.path.join(".")} ({use.role.name})")
  })
}

test "each imported name is listed, with how it's imported" {
  source = """
    from __future__ import annotations
    import a.b as c, d
    try:
        from ..e import *
    finally:
        pass
    if TYPE_CHECKING:
        import unused
    def f():
        from . import g
    """

  plain = Import {
    scope: 0,
    owner: 0,
    line: 2,
    column: 17,
    level: 0,
    module: "d",
    form: :whole,
    alias: none,
    is_conditional: false,
    has_fallback: false,
  }

  expect Python.outline(source).imports == [
    Import { ..plain, column: 7, module: "a.b", alias: "c" },
    plain,
    Import {
      ..plain,
      line: 4,
      column: 20,
      level: 2,
      module: "e",
      form: :star,
      is_conditional: true,
    },
    Import {
      ..plain,
      scope: 1,
      owner: 1,
      line: 10,
      column: 18,
      level: 1,
      module: "",
      form: :member("g"),
    },
  ]
}

// The modules whose imports have a fallback.
fn with_fallback(source: Str) -> List<Text> {
  Python.outline(source).imports.filter(site => site.has_fallback).map(site => site.module)
}

test "a handler is a fallback if it catches a missing module and carries on" {
  handler = each(
    "except: pass",
    "except ImportError as e: a = None",
    "except ModuleNotFoundError: pass",
    "except builtins.Exception: pass",
    "except (OSError, BaseException): pass",
    "except* ImportError: pass",
    "except OSError: raise\nexcept ImportError: pass",
    "except ImportError:\n  if strict: raise",
    "except ImportError: dialog.exit()",
  )

  expect with_fallback("try: import a\n{handler}") == ["a"]
}

test "any other handler isn't a fallback" {
  handler = each(
    "finally: pass",
    "except (OSError, KeyError): pass",
    "except (): pass",
    "except: raise",
    "except ImportError as e: log(e); raise Missing() from e",
    "except Exception: log(); sys.exit(1)",
    "except ImportError: raise\nexcept OSError: pass",
  )

  expect with_fallback("try: import a\n{handler}").is_empty()
}

test "a fallback covers all that's written in its try's body, and nothing else" {
  source = """
    try:
        if x: from a import *
        class C: import b
        def f(): import_module("c")
        try: import d
        except ImportError:
            import e
            raise
    except ImportError: import in_handler
    else: import in_else
    finally: import in_finally
    import after
    """

  expect with_fallback(source) == ["a", "b", "c", "d", "e"]
}

test "suppress is a fallback if it names one of the same errors" {
  guard = each("suppress(ImportError)", "lock, contextlib.suppress(OSError, Exception)")
  expect with_fallback("with {guard}: import a\nimport b") == ["a"]
  other = each("suppress(OSError)", "suppress()", "raises(ImportError)", "suppress")
  expect with_fallback("with {other}: import a").is_empty()
}

test "a definition's header belongs to the scope around it" {
  expect uses_of("m", "@m.d(1)\ndef f(x: m.T = m.v):\n  m.body")
    == [": m.v (default_value)", ": m.T (annotation)", ": m.d (decorator)", "f: m.body (statement)"]
  expect uses_of("m", "class C(m.B[int], metaclass=m.M):\n  def f(self): m.x().y")
    == [": m.M (base_class)", "C: m.B (base_class)", "C.f: m.x (statement)"]
}

test "a local of the same name isn't a use" {
  source = each(
    "def f(m): return m.x",
    "def top():\n  m = 1\n  return m",
    "def f(m):\n  def g(): return m",
    "def f(m): return lambda: [m for _ in ()]",
    "x = [m.x for m in ()]",
    "x = lambda m: m.x",
    "def f():\n  x: m.T = 1",
  )

  expect uses_of("m", source).is_empty()
}

test "a global is seen past a local that doesn't hide it" {
  expect uses_of("m", "def f(): return [m for m in m.all], (lambda m: m), (lambda: m.x)")
    == ["f: m.all (statement)", "f: m.x (statement)"]

  // The class's m may be the global or its own.
  expect uses_of("m", "class C:\n  m = m\n  def f(self): m.x")
    == ["C.m: m (statement)", "C.m: m (statement)", "C.f: m.x (statement)"]
  expect uses_of("m", "def f(m):\n  def g():\n    global m\n    m.x") == ["f.g: m.x (statement)"]
  expect uses_of("_C__m", "class C:\n  def f(self): __m.x") == ["C.f: _C__m.x (statement)"]
}

test "a postponed annotation is a use only where a library may evaluate it" {
  future = "from __future__ import annotations\n"
  expect uses_of("m", future + "def f(x: m.T): pass").is_empty()
  expect uses_of("m", "def f(x: 'm.T'): pass").is_empty()
  expect uses_of("m", future + "@command\ndef f(x: m.T): pass") == [": m.T (annotation)"]
  expect uses_of("m", "class C:\n  x: list['m.T']") == ["C: m.T (annotation)"]
}

test "globals that are bound again, or exported, are listed" {
  found = Python.outline("import a, b, c, d\na = 1\ndel b\n__all__ = ['d']\ndef f():\n  global c")
  expect found.assigned == ["a", "b", "__all__", "f"]
  expect found.declared_global == ["c"] and found.exported == ["d"]
}

test "a main block and a literal have scopes of their own" {
  found = Python.outline("A = [f]\nB = [f()]\nif __name__ == '__main__':\n  f()")
  expect found.scopes.map(scope => "{scope.kind.name} {scope.name}")
    == ["module ", "literal A", "main_block "]
}

test "a file's declared encoding is used" {
  expect Python.outline(concat(["# coding: latin-1\nimport caf", [0xe9]])).imports[0].module
    == "café"
}

test "a long expression is read" {
  expect uses_of("m", "x = m" + " + m".repeat(1500)).size == 1501
}

test "source that Python refuses is a failure" {
  expect Python.outline("x = 1\ndef f(:") fails InvalidSource { line: 2, .. }
  expect Python.outline(each("x\0", "# coding: runes", "nonlocal x")) fails InvalidSource { .. }
  expect Python.outline([0xff]) fails InvalidSource { .. }
  expect Python.outline("x = " + "-".repeat(100_000) + "1") fails InvalidSource { .. }
}

test "text in an annotation needn't be an expression" {
  expect uses_of("m", "x: m['{"-".repeat(100_000)}1', 'two words']") == [": m (annotation)"]
}

test "a name is read from the scope that its import binds it in, however they're nested" {
  outer = each("def f():", "def f(m):", "class A:\n def f(m):", "def top(m):")
  (binding, declaration) = each(
    ("pass", "pass"),
    ("pass", "global m"),
    ("m = 1", "pass"),
    ("m = 1", "global m"),
    ("m = 1", "nonlocal m"),
    ("import m", "nonlocal m"),
    ("for m in (): pass", "nonlocal m"),
  )

  inner = each("def g():", "async def g():", "class B:")
  statement = each("import m", "import m.a", "import a as m", "from a import m")
  found =
    Python.outline("{outer}\n  {binding}\n  {inner}\n   {declaration}\n   {statement}\n   m.x")
  site = found.imports.last() else panic("m is imported")
  expect found.scopes.any(scope => scope.references.any(use => use.owner == site.owner))
}

fn path_lines(source: Str) -> List<Size> { Python.outline(source).path_uses.map(use => use.line) }

test "sys.path is mentioned by any statement outside a function's body" {
  line = each(
    "sys.path = saved",
    "setattr(sys, 'path', saved)",
    "[sys.path.remove(each) for each in added]",
    "@needs(sys.path)\ndef f(): pass",
    "class C: from sys import path as p; p.pop()",
    "if __name__ == '__main__': print(sys.path)",
  )

  expect path_lines("import sys\n{line}") == [2]
}

test "a function's body, an import or another path is no mention of sys.path" {
  source = each(
    "def f(): sys.path.pop()",
    "def f():\n  class C: sys.path.pop()",
    "f = lambda: sys.path.pop()",
    "from sys import path",
    "sys.path_hooks, sys.argv, os.path, config.sys.path",
    "from os import path\npath.join()",
    "from .sys import path\npath.pop()",
    "def f(): from sys import path\npath.pop()",
    "from sys import path\n[path for path in found]",
  )

  expect path_lines("import sys\n{source}").is_empty()
}

// All of an outline's imports, but for how they're named and where they are in their lines.
fn imports_in(source: Str) -> List<Import> {
  Python.outline(source).imports.map(site => Import { ..site, alias: none, column: 0 })
}

// Every rule learns of an import from the outline, so they all treat the two alike.
test "a function that imports does just the same under another name" {
  function = each("import_module", "__import__")
  call = each(
    "LOAD('a.b')",
    "LOAD(name='a')",
    "LOAD('a.' + name)",
    "LOAD(name)",
    "LOAD('.a', __package__)",
    "LOAD('a', fromlist=['b'])",
  )

  place = each(
    "IMPORT\nCALL\nimport last",
    "IMPORT\ntry: CALL\nexcept ImportError: pass",
    "IMPORT\nclass C: x = [CALL for name in names]",
    "def f(): CALL\nIMPORT",
    "def f():\n  def g(): CALL\n  IMPORT",
    "def f():\n  global LOAD\n  IMPORT\nf()\nCALL",
    "class C:\n  IMPORT\n  CALL",
    "try: IMPORT\nexcept ImportError: from stubs import other as LOAD\nCALL",
  )

  source = place.replace("IMPORT", "from importlib import {function} as LOAD").replace("CALL", call)
  expect imports_in(source.replace("LOAD", "load")) == imports_in(source.replace("LOAD", function))
}

test "another function of that name imports nothing" {
  source = each(
    "from importlib import import_module as load\njson.load('a')",
    "from importlib import import_module as load\ndef f(load): load('a')",
    "from importlib import import_module as load\n[load('a') for load in readers]",
    "def f(): from importlib import import_module as load\nload('a')",
    "from importlib import reload as load\nload('a')",
  )

  expect imports_in(source).size == 1
}
