# Reviews

Bugs 1 and 9 have since been mended. So have 7 except for the generator, 8 except for the package's time, and the first two cases of 10. README.md gives the rest, and the known gaps, as limits.

## 2027-01-08, at 03940e1

### What I tried
- About 100 small programs, each run in Python 3.11 before and after following its plan: plugin loaders, hooks, nested classes, re-exports, guards, marks, wide patterns, records, `--library` and a linked package.
- `--min-saving` on 1,500 random programs with shared modules, against a separate model of the sums, the steps' number and order, `--explain` and the last note. I also tried odd values of MS. **I found no bug in it.**
- 13 real packages, from a log, with and without a record. Each still did a small job after its plan. Four kept loading modules that were counted as saved, and `--library` put that right for all but one module (see the table). sympy's 750,000 lines took about a minute, and the others at most 14 s.

### Bugs, worst first
Each is run as `defer-imports SOURCE TIMES --entry app.py`, and exits with 0 unless it says otherwise. TIMES is a CSV with the row `heavy,100` unless another is given.

**1. A plan takes away a name that startup reads from a plugin, so a converter silently disappears.**

    # app.py
    import importlib, inspect
    module = importlib.import_module("mesh")
    print([name for name, _ in inspect.getmembers(module, inspect.isclass)])
    # mesh.py
    from heavy import Reader
    def default(): return Reader()
    # heavy.py
    class Reader: pass

- Right: mesh's import stays, since a top-level statement needs it (SPEC.md, and rules 3 and 5). It does stay after `import mesh` and `getmembers(mesh, …)`.
- Seen: it moves into `default`, to save 100 ms, with no warning. app.py printed `['Reader']`, and now prints `[]`. It also moves with a log, and with `--ran`.
- It also moves if app.py has `def load(name): return getattr(importlib.import_module("mesh"), name)`, and then `READER = load("Reader")` or `class A(load("Reader")): pass`. Startup then fails with AttributeError.

**2. With a CSV, a plan breaks a read of a library's submodule that another library loads.** The rows are `xmlrpc.client,50` and `urllib.parse,2`.

    # app.py
    import urllib
    import xmlrpc.client
    Q = urllib.parse.quote("a b")
    def send(): return xmlrpc.client.dumps(())

- Right: a plan that leaves the program working, or a refusal (rules 3 and 5). NOTES.md says that the first route stays to a submodule that's read without being imported. README.md's two exceptions don't apply, and the CSV lists the submodule.
- Seen: `import xmlrpc.client` moves into `send`, and no note mentions the risk. Startup then fails with `module 'urllib' has no attribute 'parse'`. Use `python3 -S` if your site loads urllib.parse. With a log or `--library`, the import stays.

**3. Nearly all of the saving is missed for a library that loads its parts lazily.** TIMES is the log of this app.py, with pydantic 2.13, and `--library` names site-packages.

    from pydantic import TypeAdapter
    def check(x): return TypeAdapter(int).validate_python(x)

- Right: about 150 ms, or a note that the figure can't be trusted. Making the move took startup from 225 modules and 209 ms to 94 modules and 52 ms.
- Seen: `Moving 1 import saves 0.512 ms, which leaves 208.782 ms.` Without `--library` it says 103 ms. With `--min-saving 5`, it says `No step would save 5.000 ms or more.` No note says that a saving may be understated, and README.md only gives such a limit for plugins.

**4. An import moves into a function that startup calls, and is counted as saved.**
- Right: no saving, since startup still loads heavy (SPEC.md, and rule 1). None of these calls is in README.md's "What it can't see".
- Seen: each saves 100 ms, and heavy still loads afterward. In each, only the function that's named uses the file's `import heavy`.
  - A plugin's constructor. mesh.py has a class Reader with an `__init__`. After bug 1's first two lines, app.py has `readers = [cls() for _, cls in inspect.getmembers(module, inspect.isclass)]`. With `--ran`, the import stays.
  - A method that a nested class inherits from one beside it. `class Tool` holds `class Base`, with an `__init__`, and `class Mesh(Base): pass`. The top level calls `Tool.Mesh()`.
  - A module's hook that's assigned. lazy.py has `def _load(name)` and `__getattr__ = _load`, and app.py reads `lazy.foo`.
  - The `__subclasshook__` of `class A(abc.ABC)`, where the top level calls `isinstance(1, A)`.

**5. `--library` doesn't see what a star import of a library's package loads.** The rows are `lib,1` and `lib.big,100`, and `--library` names the folder that has lib.

    # app.py
    import lib.big
    import ui
    ui.V
    def f(): return lib.big.X
    # ui.py
    from lib import *
    V = 1
    # lib/__init__.py, beside lib/big.py
    __all__ = ["big"]

- Right: no saving, since ui loads lib.big (rule 1), as the source that was given shows.
- Seen: moving `import lib.big` saves 100 ms, with no warning, and lib.big still loads. It's the same if the star import is in another library.

**6. A log is refused if the program prints the words `import time:`.** app.py has `print("Asset import time: 3 ms", file=sys.stderr)`, and TIMES is its log, made as README.md shows.
- Right: a plan, as for a log with any other message in it.
- Seen: exit 1, with `line 100 should have two times and a module's name`.

### Known gaps, for the owner to decide
README.md or NOTES.md gives each of these. I saw each do harm, with no note about it unless the row says so. Should it hold the import, print a note, or stay as it is?

| Case | What happened |
|-|-|
| A marked file of SOURCE's has no route, as when it's loaded by `pkgutil.resolve_name` or by `load = import_module`. | Its loader was postponed, and it no longer loaded, even where a record showed it loading. Such a library is refused. |
| With a CSV, another library imports a marked one, whose only known route is under an `if` that isn't taken. | It no longer loaded. |
| A module calls a list of callbacks as it loads, and one imports a marked module. | The marked module no longer loaded. |
| `try: load_fbx()`, `except OSError`, error types in a variable, or a handler like `if e.name == "sdk": return False` and then `raise`. | The fallback was lost, and the program took the SDK to be there. |
| `except ImportError: sys.exit("install the sdk")`. | The program started without the SDK, and gave no message. |
| Functions change `sys.path` around an import, or a module that's imported between two changes has its own import from that folder. | ModuleNotFoundError at first use. |
| app.py has `from mid import SCALE`, and then `units.SCALE = 2`. mid.py has `from units import SCALE`. | A function returned 2, where it had returned 1. A variable in `os.environ` that's set around an import was lost likewise. |
| `mock.patch("m.heavy")`. | AttributeError. |
| An unmarked module defines a subclass that startup finds by `__subclasses__()`. | The class was missing from the list. |
| A package in SOURCE is a link to a folder, and imports heavy after app.py does. | heavy was counted as saved, from a CSV and from a log. |
| A plugin is loaded by name, and also has an import that can move. | It was counted as saved, and still loaded. |
| Startup calls a method by `print(file=…)`, `attrgetter`, `"{0.size}".format` or `m = getattr(obj, name)`. | The saving was overstated. |
| `--after-startup 'm.*'` matches a nested function that runs as m loads, such as the inner function of `@register("a")`. | The saving was overstated. |
| A library imports a module that something else loaded first, with no `--library`. With it, a compiled module does, as `_decimal` does `numbers`. | The saving was overstated. A note gives this risk. |
| With `--min-saving 5`, a takes 4.9 ms and b takes 1 ms, and they share a module of 3.9 ms. | There's no step, though two imports together save 9.8 ms, as the last note says. The ticket asks for that, but rule 6 seems to rule it out. |

## 2027-01-08, second review, at 03299f1
The code is as it was above, so those six bugs still stand. None is repeated here.

### What I tried
- About 50 small programs, run in Python 3.11 before and after following their plans: code that runs at exit, entries inside packages, marks with logs, a library's cycles, nested scopes, and logs of threads, workers and killed runs.
- Odd CSVs, links, pipes, file names that aren't UTF-8, source encodings, and a file of 99 MB. **I found no bug there.**
- 17 real packages, planned with a log, a record and `--library`, and planned again after following that. Up to 60 modules of each still imported as before. Seven were from the standard library, and their own 3,337 tests gave the same results. **No plan broke one.**
- Generated programs of thousands of modules, classes, constants and star imports, for speed.

### Bugs, worst first
They're run as above. "A log" and "a record" are made from the same program, as README.md shows. Unless it says otherwise, each exits with 0, and no note gives the risk.

**7. A plan breaks code that runs as Python exits, so a last save is silently lost.** Give `--ran` with a record.

    import io
    import heavy
    class Journal(io.StringIO):
        def close(self): print("saved", heavy.X)
    journal = Journal()

- Right: the import stays (rule 5). NOTES.md keeps it for a class with a `__del__`, which this one inherits. It does stay if the class defines its own.
- Seen: it moves into `Journal.close`. The program printed `saved 1` as it ended. Now it prints nothing, not even an error. Without the record, a note suggests `--after-startup app.Journal.close`, which gives the same plan.
- `import boto3` likewise moves into `flush`, after `atexit.register(flush)`, with a record or the suggested option. `flush` then fails with `RuntimeError: can't register atexit after shutdown`. So does a module with just `from concurrent.futures import ThreadPoolExecutor`.
- With a record, an import also moves into a function that a suspended generator calls in its `finally`. At exit, that fails with `ImportError: sys.meta_path is None`.

**8. A marked module no longer loads, if the entry is a script inside a package.** The program is started by `python tool/app.py`, with SOURCE on its path. Give `--entry tool/app.py --side-effects crash`, and the rows `tool.mesh,100`, `tool,1` and `crash,1`.

    # tool/__init__.py
    import crash
    # tool/app.py
    from tool import mesh
    def later(): return mesh.V

- Right: the import stays, since it's startup's only way to crash (SPEC.md, and rule 4). README.md lets the entry be a file, and doesn't say that it has to be run by `python -m`.
- Seen: it moves into `later`, and startup no longer loads crash. It's the same with a log and a record of that run, and if the script puts SOURCE on `sys.path` itself.
- The package's time is missed too. With an unmarked import of 50 ms in `tool/__init__.py`, the move is said to save 0.363 ms, though it keeps that out as well.

**9. A marked module that the log shows loading is dropped, because of two files that startup never loads.** Give a log, and `--side-effects crash`. sdk and crash are libraries.

    # app.py
    import ui
    def later(): return ui.V
    # ui.py
    import sdk
    sdk.setup()
    V = 1
    # sdk.py
    def setup(): import crash
    # report.py
    import crash
    # tool.py
    import importlib
    def load(name): return importlib.import_module(name)

- Right: `import ui` stays (rule 4), since the log shows ui loading crash. It does stay if tool.py is deleted. README.md's limit on a library's import of a marked module is only for a CSV.
- Seen: it moves into `later`, and startup no longer loads crash. It's the same with `--library` and a record, and with `import_module("report")`.

**10. A plan takes away a name that's read in one of these ways.** Bug 1 is about a module that `import_module` loads, and none of these needs one.
- Right: the import stays (rules 3 and 5).
- Seen: in each, it moves into a function that also uses it.
  - A module that's handed on. With bug 1's mesh.py, app.py has `import mesh`, and calls `readers(mesh)`, which returns `inspect.getmembers(m, inspect.isclass)`. Reader silently disappears. So it does with `for m in (mesh, audio)` and `vars(m)`.
  - settings.py has `from heavy import X`, and app.py calls Flask's `app.config.from_object(settings)`. The setting X silently becomes None.
  - `def calc(text, names=None): return eval(text, names)`, and then `calc("heavy.X")`, fails at startup with NameError. So does `map(eval, …)`. NOTES.md says that an import stays if its module calls `eval`.
  - With `from __future__ import annotations`, `outer` defines a `singledispatch` function, and registers `def _(x: Reader)` by `@show.register`. `from heavy import Reader` moves into `outer`, which then fails with NameError. README.md only gives this limit for an undecorated function.

**11. A plan breaks a library's circular imports that only work in one order.** Give a log, and `--library` with the folder that has sdk.

    # app.py
    from sdk.scene import Scene
    from sdk.mesh import Mesh
    def open_scene(): return Scene()
    def open_mesh(): return Mesh()
    # sdk/scene.py, beside an empty __init__.py
    class Scene: pass
    from sdk.mesh import Mesh
    # sdk/mesh.py
    from sdk.scene import Scene
    class Mesh: pass

- Right: the first import stays (rule 5), as it does if sdk is in SOURCE. README.md and NOTES.md only leave out a library's cycles for guarded imports, and there's none here.
- Seen: both move. If `open_mesh` is called first, it fails with `cannot import name 'Mesh' from partially initialized module`.

**12. Python's own log is refused or misread if imports overlap, or the run is killed during one.**

    import threading
    def warm(): import asyncio
    threading.Thread(target=warm).start()
    import xmlrpc.client
    def send(): return xmlrpc.client.dumps(())

- Right: a plan, or a message that says why such a log can't be used.
- Seen: 10 logs of 10 exit with 1, as in `line 112 should have two times and a module's name`. Such a line has both, but Python gives a negative time when threads import together.
- With three `multiprocessing` workers that are started by spawn, in place of the thread, there's a plan. Four logs gave savings of 8.7, 10.2, 22.4 and 23.6 ms, and the low ones left out email's modules. With no worker it's 23.1 ms.
- app.py is `import ui`, and ui.py's top level ends the run by `os._exit`, as if it were killed once the window was up. No import of ui's is moved, and `--explain` wrongly says `could move, but app loads heavy anyway`.

**13. More calls that startup makes aren't seen,** as in bug 4.
- Right: no saving (rule 1).
- Seen: each counts heavy as saved, and it still loads.
  - The constructor of `class Mesh(sdk.Plugin)`, where sdk is a library, and app.py has `[c() for c in sdk.Plugin.__subclasses__()]`, or the base's `__init_subclass__` calls it. `--library` doesn't help.
  - A method that's found by `inspect.getmembers(self, inspect.ismethod)` or by `vars(Commands)`, and then called. A record puts the first right.
  - With a record, a function that's run by `_thread.start_new_thread`. Python's record leaves out such threads, and README.md doesn't give that limit.

**14. Lookups by a computed name can make a plan take minutes.** Both programs are generated.
- Right: about a second, which each takes with a plain name in place of the lookup.
- Seen: 114 s for a file of 10,000 constants and 300 functions that each return `globals()[name]`. 75 s for a package api whose `__init__.py` imports a class from each of 1,500 submodules, where each class has a method with `getattr(api, self.kind)`.

### More known gaps, for the owner to decide
README.md gives each of these in general terms. I saw each do harm, with no note about it.

| Case | What happened |
|-|-|
| A CSV has `json,1`, `json.decoder,50` and `json.encoder,50`, with no `--library`. | The plan said that startup takes 1 ms, and saves 1 ms. Nothing said that 100 ms of the rows had no route. |
| kit/\_\_init\_\_.py has `config = Config()`, beside kit/config.py. app.py has `from kit import config`, and then `from kit.config import DEFAULTS`. | Both moved. Once the second had run, the first gave the module in place of the object: AttributeError. |
| Startup unpickles `mesh.Reader`, which mesh imports from another module. | AttributeError at startup. |
