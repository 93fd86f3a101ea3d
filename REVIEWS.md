# Reviews

## 2027-01-08, at 03940e1

### What I tried
- About 100 small programs, each run in Python 3.11 before and after following its plan: plugin loaders, hooks, nested classes, re-exports, guards, marks, wide patterns, records, `--library` and a linked package.
- `--min-saving` on 1,500 random programs with shared modules, against a separate model of the sums, the steps' number and order, `--explain` and the last note. I also tried odd values of MS. **I found no bug in it.**
- 13 real packages, from a log, with and without a record. Each still did a small job after its plan. Four kept loading modules that were counted as saved, and `--library` put that right for all but one module (see the table). sympy's 750,000 lines took about a minute, and the others at most 14 s.

### Bugs, worst first
Each is run as `defer-imports SOURCE TIMES --entry app.py`, and exits with 0 unless it says otherwise. TIMES is a CSV with the row `heavy,100` unless another is given.

**1. A plan takes away a name that startup reads from a plugin, so a converter silently disappears.**

    # app.py
    import importlib, inspect
    module = importlib.import_module("mesh")
    print([name for name, _ in inspect.getmembers(module, inspect.isclass)])
    # mesh.py
    from heavy import Reader
    def default(): return Reader()
    # heavy.py
    class Reader: pass

- Right: mesh's import stays, since a top-level statement needs it (SPEC.md, and rules 3 and 5). It does stay after `import mesh` and `getmembers(mesh, …)`.
- Seen: it moves into `default`, to save 100 ms, with no warning. app.py printed `['Reader']`, and now prints `[]`. It also moves with a log, and with `--ran`.
- It also moves if app.py has `def load(name): return getattr(importlib.import_module("mesh"), name)`, and then `READER = load("Reader")` or `class A(load("Reader")): pass`. Startup then fails with AttributeError.

**2. With a CSV, a plan breaks a read of a library's submodule that another library loads.** The rows are `xmlrpc.client,50` and `urllib.parse,2`.

    # app.py
    import urllib
    import xmlrpc.client
    Q = urllib.parse.quote("a b")
    def send(): return xmlrpc.client.dumps(())

- Right: a plan that leaves the program working, or a refusal (rules 3 and 5). NOTES.md says that the first route stays to a submodule that's read without being imported. README.md's two exceptions don't apply, and the CSV lists the submodule.
- Seen: `import xmlrpc.client` moves into `send`, and no note mentions the risk. Startup then fails with `module 'urllib' has no attribute 'parse'`. Use `python3 -S` if your site loads urllib.parse. With a log or `--library`, the import stays.

**3. Nearly all of the saving is missed for a library that loads its parts lazily.** TIMES is the log of this app.py, with pydantic 2.13, and `--library` names site-packages.

    from pydantic import TypeAdapter
    def check(x): return TypeAdapter(int).validate_python(x)

- Right: about 150 ms, or a note that the figure can't be trusted. Making the move took startup from 225 modules and 209 ms to 94 modules and 52 ms.
- Seen: `Moving 1 import saves 0.512 ms, which leaves 208.782 ms.` Without `--library` it says 103 ms. With `--min-saving 5`, it says `No step would save 5.000 ms or more.` No note says that a saving may be understated, and README.md only gives such a limit for plugins.

**4. An import moves into a function that startup calls, and is counted as saved.**
- Right: no saving, since startup still loads heavy (SPEC.md, and rule 1). None of these calls is in README.md's "What it can't see".
- Seen: each saves 100 ms, and heavy still loads afterward. In each, only the function that's named uses the file's `import heavy`.
  - A plugin's constructor. mesh.py has a class Reader with an `__init__`. After bug 1's first two lines, app.py has `readers = [cls() for _, cls in inspect.getmembers(module, inspect.isclass)]`. With `--ran`, the import stays.
  - A method that a nested class inherits from one beside it. `class Tool` holds `class Base`, with an `__init__`, and `class Mesh(Base): pass`. The top level calls `Tool.Mesh()`.
  - A module's hook that's assigned. lazy.py has `def _load(name)` and `__getattr__ = _load`, and app.py reads `lazy.foo`.
  - The `__subclasshook__` of `class A(abc.ABC)`, where the top level calls `isinstance(1, A)`.

**5. `--library` doesn't see what a star import of a library's package loads.** The rows are `lib,1` and `lib.big,100`, and `--library` names the folder that has lib.

    # app.py
    import lib.big
    import ui
    ui.V
    def f(): return lib.big.X
    # ui.py
    from lib import *
    V = 1
    # lib/__init__.py, beside lib/big.py
    __all__ = ["big"]

- Right: no saving, since ui loads lib.big (rule 1), as the source that was given shows.
- Seen: moving `import lib.big` saves 100 ms, with no warning, and lib.big still loads. It's the same if the star import is in another library.

**6. A log is refused if the program prints the words `import time:`.** app.py has `print("Asset import time: 3 ms", file=sys.stderr)`, and TIMES is its log, made as README.md shows.
- Right: a plan, as for a log with any other message in it.
- Seen: exit 1, with `line 100 should have two times and a module's name`.

### Known gaps, for the owner to decide
README.md or NOTES.md gives each of these. I saw each do harm, with no note about it unless the row says so. Should it hold the import, print a note, or stay as it is?

| Case | What happened |
|-|-|
| A marked file of SOURCE's has no route, as when it's loaded by `pkgutil.resolve_name` or by `load = import_module`. | Its loader was postponed, and it no longer loaded, even where a record showed it loading. Such a library is refused. |
| With a CSV, another library imports a marked one, whose only known route is under an `if` that isn't taken. | It no longer loaded. |
| A module calls a list of callbacks as it loads, and one imports a marked module. | The marked module no longer loaded. |
| `try: load_fbx()`, `except OSError`, error types in a variable, or a handler like `if e.name == "sdk": return False` and then `raise`. | The fallback was lost, and the program took the SDK to be there. |
| `except ImportError: sys.exit("install the sdk")`. | The program started without the SDK, and gave no message. |
| Functions change `sys.path` around an import, or a module that's imported between two changes has its own import from that folder. | ModuleNotFoundError at first use. |
| app.py has `from mid import SCALE`, and then `units.SCALE = 2`. mid.py has `from units import SCALE`. | A function returned 2, where it had returned 1. A variable in `os.environ` that's set around an import was lost likewise. |
| `mock.patch("m.heavy")`. | AttributeError. |
| An unmarked module defines a subclass that startup finds by `__subclasses__()`. | The class was missing from the list. |
| A package in SOURCE is a link to a folder, and imports heavy after app.py does. | heavy was counted as saved, from a CSV and from a log. |
| A plugin is loaded by name, and also has an import that can move. | It was counted as saved, and still loaded. |
| Startup calls a method by `print(file=…)`, `attrgetter`, `"{0.size}".format` or `m = getattr(obj, name)`. | The saving was overstated. |
| `--after-startup 'm.*'` matches a nested function that runs as m loads, such as the inner function of `@register("a")`. | The saving was overstated. |
| A library imports a module that something else loaded first, with no `--library`. With it, a compiled module does, as `_decimal` does `numbers`. | The saving was overstated. A note gives this risk. |
| With `--min-saving 5`, a takes 4.9 ms and b takes 1 ms, and they share a module of 3.9 ms. | There's no step, though two imports together save 9.8 ms, as the last note says. The ticket asks for that, but rule 6 seems to rule it out. |
