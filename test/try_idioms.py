#!/usr/bin/env python3
"""Checks the planner against Python itself, on small programs that combine Python's idioms.

Each family crosses the ways to write the parts of one situation. A program is run, planned, edited
as the plan says, and run again. Whatever was planned, it has to print the same, during startup, in
its function `later` and as it exits, and no module that's counted as saved may load during startup.
"""
import ast
import os
import re
import subprocess
import sys
from concurrent.futures import ThreadPoolExecutor
from dataclasses import dataclass, replace
from itertools import permutations, product
from pathlib import Path
from textwrap import indent

from programs import follow, python, run, wrap

# Every program has these. The entry ends by importing control, which always has a saving to plan.
COMMON = """
# ../libraries/heavy.py
def work():
    return "worked"
# control.py
import spare
def use():
    spare.work()
# spare.py
"""

OBSERVE = """
import sys
sys.path.append("../libraries")
if sys.argv[2:]:
    import runpy
    globals().update(runpy.run_module(sys.argv[2], run_name="__main__"))
else:
    exec(open(sys.argv[1]).read())
print(sorted(sys.modules), file=open("../loaded", "w", buffering=1))
print("started")
if "later" in globals():
    print("later:", later())
"""

# This is what `python -m trace --listfuncs` does, but the entry runs as it does above.
RECORD = """
import sys, trace
sys.path.append("../libraries")
tracer = trace.Trace(countfuncs=True)
tracer.run(compile(open(sys.argv[1]).read(), sys.argv[1], "exec"))
tracer.results().write_results()
"""


@dataclass
class Program:
    source: str  # The entry's source, and then each other file after a line such as "# ui.py".
    entry: str = "app.py"
    is_module: bool = False  # It's run as by `python -m`, and not as a script.
    marked: tuple = ()  # These modules print as they load.
    times: str = "full"  # A CSV of every module, a "sparse" one of the slow modules, or a "log".
    after_startup: tuple = ()
    is_recorded: bool = False  # It's planned with --ran.
    saves: tuple = ("spare",)  # The plan has to save at least these.


def write(folder, program):
    """Returns the names of the modules."""
    _, *parts = re.split(r"(?m)^# (\S+\.py)\n", f"# {program.entry}\n{program.source}\n{COMMON}")
    for path, source in zip(parts[::2], parts[1::2]):
        file = folder / path
        file.parent.mkdir(parents=True, exist_ok=True)
        file.write_text(source + "import control\n" * (path == program.entry))
    return {re.sub(r"^\.\./\w+/|(/__init__)?\.py$", "", path).replace("/", ".") for path in parts[::2]}


def start(folder, program, *options):
    module = [program.entry.removesuffix(".py").replace("/", ".")] * program.is_module
    command = [sys.executable, "-B", "-S", *options, "-c", OBSERVE, program.entry, *module]
    return subprocess.run(command, cwd=folder, capture_output=True, text=True)


def measure(folder, program, modules):
    if program.times == "log":
        return start(folder, program, "-X", "importtime").stderr
    return "module,ms\n" + "".join(f"{name},1\n" for name in (modules if program.times == "full" else ["heavy", "spare"]))


def observe(folder, program):
    """Returns all that the program prints, and the modules that startup loads."""
    result = start(folder, program)
    assert not result.stderr, result.stderr.splitlines()[-1]
    return result.stdout, set(ast.literal_eval((folder / "../loaded").read_text()))


def check(folder, program):
    modules = write(folder, program)
    printed, _ = observe(folder, program)
    (folder / "../times").write_text(measure(folder, program, modules))
    options = [f"--entry={program.entry}", "--library=../libraries"]
    options += [f"--side-effects={name}" for name in program.marked]
    options += [f"--after-startup={name}" for name in program.after_startup]
    if program.is_recorded:
        (folder / "../ran").write_text(python("-c", RECORD, program.entry, folder=folder).stdout)
        options.append("--ran=../ran")
    plan = run(os.environ["PROGRAM"], ".", "../times", *options, folder=folder).stdout

    follow(plan, folder, {})
    now_printed, loaded = observe(folder, program)
    saved = set(re.findall(r"\d ms  (?:\d+ modules of )?(\S+)", plan))
    assert now_printed == printed, f"the plan changes {printed!r} to {now_printed!r}"
    assert not saved & loaded, f"startup still loads {saved & loaded}"
    assert saved >= set(program.saves), "the plan misses a plain saving"


def entries():
    """The entry runs, and not its namesake, and other modules can reach it."""
    app = "import heavy\ndef go():\n    return heavy.work()\nimport ui\n"
    readers = ["from __main__ import heavy", "from __main__ import *\ngo()", "import __main__\n__main__.go()"]
    for entry, reader in product(["app.py", "tools/app.py", "__main__.py", "app/__main__.py"], readers):
        yield Program(f"{app}# ui.py\n{reader}", entry)
    for namesake in ["app/__init__.py", "app/__main__.py", "__main__.py"]:
        yield Program(f"{app}go()\n# ui.py\n# {namesake}\nimport heavy\ndef go():\n    heavy.work()")
    yield Program(f"{app}go()\n# ui.py\n# app/__main__.py", "app/__init__.py")


def exports():
    """A star import needs and loads all that's in __all__, however that's written."""
    lists = [
        "__all__ = ['NAME']",
        "listed = ['NAME']\n__all__ = listed",
        "import listed\n__all__ = listed.__all__ + []",
        "from listed import __all__",
        "__all__ = 'NAME '.split()",
        "__all__ = []\nfor each in ['NAME']:\n    __all__.append(each)",
        "__all__ = []\n__all__ += [each.lower() for each in ['NAME'.upper()]]",
        "__all__ = []\ndef export(name):\n    __all__.extend([name])\nexport('NAME')",
        "__all__ = ['old']\n__all__[:] = ['NAME']",
        "__all__, VERSION = ['NAME'], 1",
        "__all__ = VERSION = ['NAME']",
    ]
    packages = [
        ("work", "from heavy import work\ndef use():\n    work()\nALL"),
        ("work", "from .core import *\nALL\n# kit/core.py\nfrom heavy import work\ndef use():\n    work()"),
        ("mesh", "ALL\n# kit/mesh.py\nimport heavy"),
    ]
    for written, (name, package) in product(lists, packages):
        app = "from kit import *\nimport heavy\ndef later():\n    return heavy.work()"
        files = f"# listed.py\n__all__ = ['NAME']\n# kit/__init__.py\n{package.replace('ALL', written)}"
        yield Program(f"{app}\n{files.replace('NAME', name)}")


def submodule_imports():
    """A marked submodule loads during startup, whether or not an earlier import of its name loads it."""
    statements = ["from kit import hooks", "from kit import *", "import kit", "import kit.hooks"]
    bindings = [
        "",
        "hooks = []",
        "def hooks():\n    pass",
        "import heavy as hooks",
        "from stubs import *\n# stubs.py\nhooks = None",
        "globals()['hooks'] = None",
        "def __getattr__(name):\n    return None",
    ]
    lists = ["__all__ = ['hooks']", "__all__ = []\nif not __debug__:\n    __all__.append('hooks')", "__all__ = list()"]
    for statement, binding, written in product(statements, bindings, lists):
        app = f"{statement}\nimport ui\ndef later():\n    ui\n# ui.py\nimport kit.hooks"
        kit = f"# kit/hooks.py\nprint('hooks')\n# kit/__init__.py\n{written}\n{binding}"
        yield Program(f"{app}\n{kit}", marked=("kit.hooks",))


# Ways for a module to run BODY as it loads.
ON_LOADING = [
    "BODY",
    "if __debug__:\n    BODY",
    "class Settings:\n    BODY",
    "def setup():\n    BODY\nsetup()",
    "class Setup:\n    def __init__(self):\n        BODY\nSetup()",
    "def now(f):\n    f()\n@now\ndef setup():\n    BODY",
    "import helper\nhelper.setup()\n# helper.py\ndef setup():\n    BODY",
]


def cycles():
    """Circular imports that only work if maths is loaded first are still entered that way."""
    reads = [
        "from kit import X",
        "import kit\nkit.X",
        "import importlib\nimportlib.import_module('kit').X",
        "__import__('ki' + 't').X",
    ]
    app = "import ui\nimport kit\nkit.X\ndef later():\n    ui\n# ui.py\nimport maths"
    for template, read in product(ON_LOADING, reads):
        files = f"{app}\n# kit/__init__.py\nimport maths\nX = 1\n# maths.py\n"
        yield Program(files + wrap(template, read))
        yield Program(f"{files}import kit.part\n# kit/part.py\n{wrap(template, read)}")


MARKED = "# first.py\nprint('first')\n# second.py\nprint('second')"


def package_calls():
    """A marked module loads during startup if a submodule imports it by calling its package's code."""
    offers = [
        "def install():\n    import first",
        "from loaders import install",
        "from loaders import *",
        "import loaders\ndef install():\n    loaders.install()",
        "import loaders\ninstall = loaders.Loader().install",
    ]
    calls = ["from . import install\ninstall()", "import kit\nkit.install()", "from kit import *\ninstall()"]
    loaders = "def install():\n    import first\nclass Loader:\n    def install(self):\n        import first"
    for offer, call in product(offers, calls):
        ui = "# kit/ui.py\nfrom . import late\ndef use():\n    late"
        files = f"# kit/__init__.py\n{offer}\n{ui}\n# kit/late.py\n{call}\n# loaders.py\n{loaders}"
        yield Program(f"import kit.ui\n{files}\n{MARKED}", marked=("first",))


def second_runs():
    """Marked modules keep their order if the entry is imported by name, and so runs again."""
    lines = ["import app", "import first", "import second"]
    for order, template in product(permutations(lines), ON_LOADING[:4]):
        ui = "\n".join(order).replace("import app", wrap(template, "import app"))
        app = "import ui\nimport tools\ndef later():\n    tools\n# tools.py\nimport second"
        yield Program(f"{app}\n# ui.py\n{ui}\n{MARKED}", marked=("first", "second"))


def scripts():
    """Marked modules load in the same order, whether an entry in a package is run as a script or by -m."""
    ways_in = ["from tool import mesh", "import tool.mesh as mesh", "from tool.mesh import X as mesh", "import mesh"]
    packages = ["import first", "import first\nimport second", "import second\nimport first"]
    files = "# tool/mesh.py\nX = 1\n# mesh.py\nimport tool.mesh\n# ui.py\nimport second"
    for way_in, package, is_module in product(ways_in, packages, [False, True]):
        for at, lines in enumerate(permutations([way_in, "import ui", "import first"])):
            app = "\n".join([*lines, "def use():\n    mesh, ui"])
            source = f"{app}\n{files}\n# tool/__init__.py\n{package}\n{MARKED}"
            entry = ["tool/app.py", "tool/bin/app.py"][at % 2]
            yield Program(source, entry, is_module, marked=("first", "second"), times=["full", "log"][at // 3])

    # The package is also the only one to load a submodule that the script reads.
    app = "from tool import mesh\nimport kit\nkit.part\ndef use():\n    mesh"
    yield Program(f"{app}\n{files}\n# tool/__init__.py\nimport kit.part\n# kit/__init__.py\n# kit/part.py\n{MARKED}", "tool/app.py")


def measurements():
    """However little was measured, the same modules load, and depend on each other."""
    loads = ["import NAME", "if __debug__:\n    import NAME", "import importlib\nimportlib.import_module('NAME')"]
    for times, load in product(["full", "sparse", "log"], loads):
        app = "import ui\nREST\ndef later():\n    ui\n# ui.py\nimport heavy\n"
        for folder in ["", "../libraries/"]:
            reader = app.replace("REST", "import kit\nkit.part") + load.replace("NAME", "kit.part")
            yield Program(f"{reader}\n# {folder}kit/__init__.py\n# {folder}kit/part.py", times=times)

        cycle = "# maths.py\nPI = 3\nfrom kit import X\n# kit.py\nfrom maths import PI\nX = 1"
        ways_in = app.replace("REST", load.replace("NAME", "kit")) + load.replace("NAME", "maths")
        yield Program(f"{ways_in}\n{cycle}", times=times)

        for inner in [load.replace("NAME", "plots.axes"), "from . import axes", "from .axes import *"]:
            plots = f"# ../libraries/plots/__init__.py\n{inner}\n# ../libraries/plots/axes.py\nimport heavy"
            first = "import heavy\ndef later():\n    heavy.work()"
            yield Program(f"{first}\n{load.replace('NAME', 'plots')}\n{plots}", times=times)


def unused_files():
    """What only the log shows ui loading still loads, or isn't counted as saved, whatever else is in SOURCE."""
    calls = ["import_module(name)", "import_module('jobs.report')", "import_module('jobs.' + name)", "__import__(name)"]
    callers = [
        "# tool.py\ndef load(name):\n    CALL",
        "# tool.py\nname = 'report'\nCALL",
        "def load(name):\n    CALL",
        "import tool\n# tool.py\nif __name__ == '__main__':\n    CALL",
    ]
    sdk = "# ../libraries/sdk.py\ndef setup():\n    import NAME\n# ../libraries/hooks.py\nimport first"
    rest = f"# ui.py\nimport sdk\nsdk.setup()\n{sdk}\n# jobs/report.py\nimport NAME\n# jobs/idle.py\n{MARKED}"
    for call, caller, name in product(calls, callers, ["first", "hooks"]):
        files = f"{caller.replace('CALL', call)}\n{rest}".replace("NAME", name)
        yield Program(f"import ui\ndef later():\n    ui\n{files}", marked=("first",), times="log")
        yield Program(f"import ui\nui.sdk\nimport {name}\ndef later():\n    {name}\n{files}", times="log")

    # Here startup does make the call, but it loads another file.
    for name, order in product(["first", "hooks"], permutations(["import ui", "import second", "__import__('jobs.' + 'idle')"])):
        app = "\n".join([*order, "def later():\n    ui"])
        yield Program(f"{app}\n{rest.replace('NAME', name)}", marked=("first", "second"), times="log")


def startup_calls():
    """However startup comes to call CODE, what that uses isn't counted as saved."""
    definitions = [
        "def CODE():\n    return heavy.work()",
        "class CODE:\n    def __init__(self):\n        heavy.work()",
        "class Reader:\n    def read(self):\n        return heavy.work()\nCODE = Reader().read",
    ]
    registry = "# formats.py\nREADERS = []\ndef probe():\n    READERS[0]()"
    additions = ["READERS += [CODE]", "READERS.append(CODE)", "READERS[:] = [CODE]", "class Setup:\n    READERS += [CODE]"]
    calls = [f"from formats import READERS, probe\n{each}\nprobe()\n{registry}" for each in additions] + [
        "import enum\nclass Kind(enum.Enum):\n    A = (CODE,)\n[each.value[0]() for each in Kind]",
        "import enum\nclass Base(enum.Enum):\n    pass\nclass Kind(Base):\n    A = (CODE,)\n[*Kind][0].value[0]()",
        "import enum\nclass Kind(enum.Enum):\n    A = 1\n    @classmethod\n    def _missing_(cls, _):\n"
        "        return CODE() and cls.A\nKind(2)",
        "import typing\nclass Row(typing.NamedTuple):\n    reader: object = CODE\nRow()[0]()",
        "class A:\n    @property\n    def size(self):\n        CODE()\nmatch A():\n    case A(size=0):\n        pass",
        "class A:\n    def __init_subclass__(cls):\n        cls()\nBase = A\nOther = Base\n"
        "class B(Other):\n    def __init__(self):\n        CODE()",
        "import sys\nif sys.modules['__main__'].__name__ == '__main__':\n    CODE()",
        *(wrap(template, "CODE()") for template in ON_LOADING[:-1]),
    ]
    hooks = [
        "import importlib\ndef __getattr__(name):\n    return getattr(importlib.import_module('ui'), name)",
        "def __getattr__(name):\n    import ui\n    return getattr(ui, name)",
    ]
    for definition in definitions:
        ui = f"# ui.py\nimport heavy\n{definition}"
        yield from (Program(f"import ui\n{ui}\n{call}") for call in calls)
        for hook, call in product(hooks, ["from lazy import CODE\nCODE()", "import lazy\nlazy.CODE()"]):
            yield Program(f"{call}\n# lazy.py\n{hook}\n{ui}")


def constructors():
    """What a constructor uses isn't counted as saved, however wide the pattern. What it doesn't call still is."""
    method = "    def NAME(self):\n        USE\n"
    init, build = method.replace("NAME", "__init__"), method.replace("NAME", "build")
    idle_init, idle_build = init.replace("USE", "fbx"), build.replace("USE", "fbx")

    def calling(statement):
        return wrap("    def __init__(self):\n        BODY\n", statement)

    builds, chains, inner_init = calling("self.build()"), calling("super().__init__()"), indent(init, "    ")
    classes = [
        f"class Window:\n{init}",
        "class Window:\n    def __new__(cls):\n        USE\n        return super().__new__(cls)\n",
        f"class Window:\n    def __new__(cls):\n        self = object.__new__(cls)\n        self.build()\n{build}",
        f"import dataclasses\n@dataclasses.dataclass\nclass Window:\n{method.replace('NAME', '__post_init__')}",
        f"class Window:\n{build}    __init__ = build\n",
        f"class Window:\n{builds.replace('self', 'this')}{build}",
        f"def style():\n    USE\nclass Window:\n{calling('style()')}",
        f"def style(self):\n    self.build()\nclass Window:\n{calling('style(self)')}{build}",
        "class Window:\n" + calling("def fill():\n    self.build()\ndef drop():\n    fbx\nfill()") + build,
        f"class A:\n{builds}{build}class Window:\n{calling('A()')}{idle_build}",
        f"class Window:\n    class A:\n{inner_init}{calling('self.A()')}",
        f"class A:\n    class B:\n{inner_init}{idle_init}class Window:\n{calling('A.B()')}",
        f"class A:\n{init}class B(A):\n    pass\nclass Window(B):\n    pass\n",
        f"class A:\n{init}Base = A\nclass Window(Base):\n    pass\n",
        f"class A:\n{idle_init}class Window(A):\n{init}",
        f"class A:\n{builds}{idle_build}class Window(A):\n{build}class B(A):\n{idle_build}",
        f"class A:\n{build}class B:\n{builds}{idle_build}class Window(A, B):\n    pass\n",
        f"class A:\n{build}class Window(A):\n{builds}    if not __debug__:\n        def build(self):\n            pass\n",
        f"class A:\n{builds}{build}class Window(A):\n{idle_build}".replace("build", "__build"),
        f"class A:\n{idle_init}class B(A):\n{init}class Window(B):\n{chains}",
        f"class A:\n{chains}class B:\n{init}class Window(A, B):\n{chains}",
        f"class A:\n{init}class B(A):\n{idle_init}class Window(B):\n{calling('super(B, self).__init__()')}",
        f"class A:\n{builds}{idle_build}class Window(A):\n{calling('A.__init__(self)')}{build}",
    ]
    # The pattern is taken at its word for a function that's only handed to a decorator.
    calls = [wrap(template, "Window()") for template in ON_LOADING[:-2]] + [
        "def now(f):\n    Window()\n@now\ndef setup():\n    pass",
        "def show(window=Window()):\n    pass",
        "import helper\n# helper.py\nfrom ui import Window as Main\nMain()",
    ]
    later = "    def on_drop(self):\n        fbx\n"
    for definition, call in product(classes, calls):
        ui = f"import heavy\nimport fbx\n{definition.replace('USE', 'heavy.work()')}{later}{call}"
        yield Program(f"import ui\n# fbx.py\n# ui.py\n{ui}", after_startup=("ui.*",), saves=("spare", "fbx"))


def nested_calls():
    """What's plainly called as a module loads isn't counted as saved, wherever it's defined."""
    inner, window = "def inner():\n    USE\n", "class Window:\n    def __init__(self):\n        USE\n"
    calls = [
        f"{inner}inner()",
        f"{inner}[inner() for _ in 'a']",
        f"{inner}def outer():\n    inner()\nouter()",
        f"{inner}def outer():\n    def middle():\n        inner()\n    middle()\nouter()",
        f"{inner}class Settings:\n    size = inner()",
        f"{inner}def show(size=inner()):\n    pass",
        "def now(f):\n    USE\n@now\ndef show():\n    pass",
        f"{window}Window()",
        f"{window}class Main(Window):\n    pass\nMain()",
        f"class Tool:\n{indent(window, '    ')}Tool.Window()",
    ]
    places = ["BODY", *ON_LOADING[3:5], "def setup():\n    def build():\n        BODY\n    build()\nsetup()"]
    for call, place in product(calls, places):
        body = wrap(place, f"def on_drop():\n    fbx\ndict(drop=on_drop)\n{call}").replace("USE", "heavy.work()")
        ui = f"import heavy\nimport fbx\n{body}"
        yield Program(f"import ui\n# fbx.py\n# ui.py\n{ui}", after_startup=("ui.*",), saves=("spare", "fbx"))


def reads():
    """A name stays bound for each way to read it, wherever that is."""
    statements = [
        "ITEMS += [1]",
        "ITEMS[:] = [1]",
        "del ITEMS[:]",
        "f'{ITEMS}'",
        "[ITEMS for _ in 'a']",
        "eval('ITEMS')",
        "eval('ITEMS', None, {})",
        "exec('ITEMS', None)",
        "globals()['ITEMS']",
    ]
    places = [*ON_LOADING[:-1], "def later():\n    global ITEMS\n    BODY"]
    for statement, template in product(statements, places):
        if statement.startswith("ITEMS +=") and "def " in template and "global" not in template:
            continue  # That would be a local.
        store = "from store import ITEMS\ndef use():\n    ITEMS"
        yield Program(f"{store}\n{wrap(template, statement)}\n# store.py\nITEMS = []")
        yield Program(f"from ui import *\n{wrap(template, statement)}\n# ui.py\n{store}\n# store.py\nITEMS = []")

    kit = "# kit/__init__.py\nfrom . import png\n# kit/png.py\n# kit/mesh.py"
    for template, rest in product(ON_LOADING[:-1], permutations(["import kit.png", "READ"])):
        lines = "\n".join(rest).replace("READ", wrap(template, "kit.png"))
        yield Program(f"import kit.mesh\n{lines}\ndef later():\n    kit.mesh\n{kit}")


def whole_modules():
    """Code that gets hold of a module finds the same names in it, however it looks. A plain import still moves."""
    holders = [
        "import kit.mesh\nshow(kit.mesh)",
        "import kit.mesh as m\nfor each in [m]:\n    show(each)",
        "from kit import mesh\nALL = {'mesh': mesh}\nshow(ALL['mesh'])",
        "from kit import mesh\nalias = mesh\nshow(module=alias)",
        "import kit.mesh\ndef later():\n    from kit import mesh as m\n    show(m)",
        "import ui\nshow(ui.find())\n# ui.py\nfrom kit import mesh\ndef find():\n    return mesh",
        "import ui\nshow(ui.mesh)\n# ui.py\nfrom kit import mesh",
        "import importlib\nshow(importlib.import_module('kit.mesh'))",
        "import importlib\nshow(importlib.import_module('kit.' + 'MESH'.lower()))",
        "import importlib\nshow(importlib.import_module('KIT.MESH'.lower()))",
        "from importlib import import_module as load\nimport kit.mesh\ndef later():\n    show(load('kit.mesh'))",
        "show(__import__('kit.mesh', fromlist=['_']))",
    ]
    readers = [
        "import inspect\nBODY dict(inspect.getmembers(module))",
        "from inspect import getmembers as members\nBODY dict(members(module))",
        "BODY vars(module)",
        "BODY next(map(vars, [module]))",
        "BODY dir(module)",
        "import builtins\nBODY builtins.dir(module)",
        "BODY module.__dict__",
        "BODY getattr(module, '__dict__')",
        "BODY [name for name in ['work'] if getattr(module, name, None)]",
    ]
    uses_work = "from heavy import work\ndef go():\n    work()"
    files = f"# tools.py\nfrom base import *\n# base.py\n{uses_work}\n# ../libraries/fbx.py\n"
    for holder, reader, offer in product(holders, readers, [uses_work, "from tools import *"]):
        show = reader.replace("BODY", "def show(module):\n    names =") + "\n    print('work' in names)"
        mesh = f"# kit/mesh.py\n{offer}\nimport fbx\ndef convert():\n    fbx"
        yield Program(f"{show}\n{holder}\n{mesh}\n{files}", saves=("fbx",))


def destinations():
    """A function behaves as it did once it has taken an import."""
    imports = [("import heavy", "heavy.work()"), ("from tools import __work as work", "work()"), ("import __tools as t", "t")]
    scratch = "def later():\n    global kept\n    kept = Scratch()\n"
    functions = [
        "def later(size=1):\n    USE\n    return sorted(locals())",
        "def later(size=1):\n    USE\n    return sorted(vars())",
        "def later(size=1):\n    USE\n    return dir()",
        "def each():\n    yield USE\ndef later():\n    return len([*each()])",
        "class A:\n    def go(self):\n        USE\ndef later():\n    A().go()",
        "class A:\n    def go(self):\n        def inner():\n            USE\n        inner()\ndef later():\n    A().go()",
        scratch + "class Scratch:\n    def __del__(self):\n        USE\n        print('clean')",
        scratch + "def clean():\n    USE\nclass Scratch:\n    def __del__(self):\n        clean()",
        scratch + "class Base:\n    def __del__(self):\n        self.close()\n"
        "class Scratch(Base):\n    def close(self):\n        USE",
        scratch + "class File:\n    def close(self):\n        USE\nclass Scratch:\n    def __init__(self):\n"
        "        self.file = File()\n    def __del__(self):\n        self.file.close()",
    ]
    for (statement, use), function in product(imports, functions):
        yield Program(f"{statement}\n{function.replace('USE', use)}\n# tools.py\n__work = int\n# __tools.py")


def exits():
    """What runs as Python exits still can, whatever the options. A callback beside it still takes its import."""
    flush, method = "def flush():\n    USE\n", "    def NAME(self, *_):\n        USE\n"
    store = f"class Store:\n{method.replace('NAME', 'save')}"
    registrations = [
        f"import atexit\n{flush}atexit.register(flush)",
        f"import atexit\n@atexit.register\n{flush}",
        f"import atexit as hooks\n{flush}hooks.register(flush)",
        f"from atexit import register\n@register\n{flush}",
        f"{flush}def start():\n    on_exit(flush)\nfrom atexit import register as on_exit\nstart()",
        f"{flush}import hooks\n# hooks.py\nfrom atexit import *\nimport ui\nregister(ui.flush)",
        f"import atexit\n{flush}on_exit = atexit.register\non_exit(flush)",
    ]
    hooks = [
        f"{flush}atexit.register(lambda: flush())",
        f"{flush}atexit.register(lambda job: job(), flush)",
        f"import functools\n{flush}hook = functools.partial(flush)\natexit.register(hook)",
        f"{flush}for hook in [flush]:\n    atexit.register(hook)",
        f"{flush}JOBS = [flush]\n@atexit.register\ndef finish():\n    JOBS[0]()",
        "def start():\n    def flush():\n        USE\n    atexit.register(flush)\nstart()",
        "def start():\n    def flush():\n        USE\n    @atexit.register\n    def finish():\n        flush()\nstart()",
        "def make():\n    def flush():\n        USE\n    return flush\natexit.register(make())",
        "def logged(f):\n    def wrapper():\n        USE\n    return wrapper\n@atexit.register\n@logged\ndef flush():\n    pass",
        f"{store}atexit.register(Store().save)",
        f"{store}store = Store()\natexit.register(store.save)",
        f"{store}    def __init__(self):\n        atexit.register(self.save)\n        dict(drop=on_drop)\nStore()",
        f"{store}def finish(job):\n    job.save()\natexit.register(finish, [Store()][0])",
        f"{store}jobs = [Store()]\n@atexit.register\ndef finish():\n    jobs[0].save()",
        f"class Store:\n{method.replace('NAME', '__call__')}store = Store()\natexit.register(store)",
        f"class Store:\n{method.replace('NAME', '__len__')}        return 0\n"
        "store = Store()\n@atexit.register\ndef finish():\n    len(store)",
        "import importlib\njob = importlib.import_module('job')\n@atexit.register\ndef finish():\n    job.flush()\n"
        f"# job.py\nimport pool\n{flush}",
    ]
    close = method.replace("NAME", "close")
    streams = [
        f"import io\nclass Journal(io.StringIO):\n{close}",
        f"import io as streams\nclass Journal(streams.RawIOBase):\n{method.replace('NAME', 'flush')}",
        f"from io import BytesIO as Buffer\nclass Journal(Buffer):\n{close}",
        f"from compat import Text\nclass Journal(Text):\n{close}",
        f"import io\nBase = io.IOBase\nclass Journal(Base):\n{close}",
        f"import io\nclass Base(io.StringIO):\n    pass\nclass Journal(Base):\n{close}",
        f"import io\nclass Mixin:\n{close}class Journal(Mixin, io.StringIO):\n    pass\n",
        f"import compat\nclass Journal(compat.StringIO):\n{close}",
        f"import io\n{flush}class Journal(io.StringIO):\n{close.replace('USE', 'flush()')}",
        f"import io\n{store}store = Store()\nclass Journal(io.StringIO):\n{close.replace('USE', 'store.save()')}",
        f"{store}store = Store()\nclass Journal:\n    def __del__(self):\n        store.save()\n",
    ]
    cases = registrations + [f"import atexit\n{each}" for each in hooks] + [f"{each}kept = [Journal()]" for each in streams]

    # Like concurrent.futures, pool can't be loaded once Python has begun to exit.
    files = "# pool.py\nimport threading\nthreading._register_atexit(int)\n# fbx.py\n"
    files += "# compat.py\nfrom io import *\nclass Text(TextIOBase):\n    pass\n"
    for case, options in product(cases, [{"is_recorded": True}, {"after_startup": ("*",)}]):
        ui = f"import pool\nimport fbx\ndef on_drop():\n    fbx\ndef on_sync():\n    pool\ndict(drop=on_drop)\n{case}"
        source = f"import threading\nimport ui\n{files}# ui.py\n{ui}".replace("USE", "print(pool.__name__)")
        yield Program(source, saves=("spare", "fbx"), **options)


def values():
    """A name has the value that it had, however it's changed after startup."""
    changes = [
        "import units\nunits.SCALE = 2",
        "import units as u\nu.SCALE += 1",
        "import units\nunits.SCALE, _ = 2, 3",
        "import units\ndel units.SCALE",
        "import units\nsetattr(units, 'SCALE', 2)",
        "import units\nsetattr(units, 'scale'.upper(), 2)",
        "from units import zoom\nzoom()",
    ]
    for change in changes:
        units = "# units.py\nSCALE = 1" + "\ndef zoom():\n    global SCALE\n    SCALE = 2" * ("zoom" in change)
        app = "from units import SCALE\ndef scale():\n    return SCALE\ndef later():\n    BODY\n    return scale()"
        yield Program(f"{wrap(app, change)}\n{units}")
        yield Program(f"{wrap(app, 'import ui')}\n# ui.py\n{change}\n{units}")

    bindings = ["version = 1", "def version():\n    pass", "from heavy import work as version", "from stubs import *"]
    routes = ["from .version import V as core", "from . import core", "from .core import V as core", "import ui as core"]
    files = "# stubs.py\nversion = 1\n# ui.py\nimport kit.core\n# kit/version.py\nV = 1\n# kit/core.py\n"
    for binding, route, use in product(bindings, routes, ["V", "def use():\n    V"]):
        app = "import kit\nkit.version\ndef later():\n    kit.go()\n    return type(kit.version)"
        core = f"from .version import V\n{use}"
        go = "def go():\n    getattr(core, 'use', int)()"
        yield Program(f"{app}\n{files}{core}\n# kit/__init__.py\n{route}\n{binding}\n{go}")


def search_paths():
    """An import still works if its folder is only on the path around it. The imports outside can move."""
    names = [
        ("import sys", "sys.path"),
        ("import sys as system", "system.path"),
        ("from sys import path", "path"),
        ("from sys import argv, path as search", "search"),
        ("from sys import *", "path"),
        ("import os", "os.sys.path"),
    ]
    changes = [
        ("PATH.insert(0, '../vendor')", "PATH.pop(0)"),
        ("PATH += ['../vendor']", "del PATH[-1]"),
        ("saved = [*PATH]\nPATH[:0] = ['../vendor']", "PATH[:] = saved"),
        ("if __debug__:\n    PATH.append('../vendor')", "try:\n    pass\nfinally:\n    PATH.remove('../vendor')"),
        ("class Before:\n    PATH.append('../vendor')", "def after(_=PATH.pop()):\n    pass"),
        ("FOLDERS = PATH\nFOLDERS.append('../vendor')", "PATH.pop()"),
    ]
    layouts = ["{}\nimport sdk\n{}", "{}\nimport os.path as p\nsize = 1\nfrom sdk import work as sdk\n{}"]
    cases = [(name, layout.format(*change)) for name, change, layout in product(names, changes, layouts)]
    cases += [(name, "PATH.append('../vendor'); import sdk; PATH.pop()") for name in names]
    for (statement, path), lines in cases:
        app = f"{statement}\nimport first\n{lines}\nimport last\ndef later():\n    first, sdk, last, PATH"
        files = "# first.py\n# last.py\n# ../vendor/sdk.py\ndef work():\n    pass"
        yield Program(f"{app.replace('PATH', path)}\n{files}", saves=("first", "last"))


def unseen_calls():
    """What a recorded call uses isn't counted as saved, even if the source doesn't show the call."""
    calls = [
        ("class Out:\n    def write(self, _):\n        USE", "print(file=ui.Out())"),
        ("class Out:\n    def __go(self):\n        USE", "ui.Out()._Out__go()"),
        ("class Out:\n    @staticmethod\n    def go():\n        USE", "vars(ui.Out)['go']()"),
        ("class Out:\n    @property\n    def go(self):\n        USE", "operator.attrgetter('go')(ui.Out())"),
        ("def go():\n    USE", "sys.modules['ui'].go()"),
        ("def go():\n    yield USE", "[*sys.modules['ui'].go()]"),
        ("def wrap(f):\n    def go(*_):\n        USE\n    return go\nclass Out:\n    write = wrap(0)", "print(file=ui.Out())"),
    ]
    uses = ["heavy.work()", "__import__('heavy').work()"]
    for (definition, call), use, patterns in product(calls, uses, [(), ("ui.*",)]):
        ui = f"import heavy\nimport fbx\ndef on_drop():\n    heavy, fbx\ndict(drop=on_drop)\n{definition.replace('USE', use)}"
        app = f"import operator, sys\nimport ui\n{call}"
        yield Program(f"{app}\n# fbx.py\n# ui.py\n{ui}", after_startup=patterns, is_recorded=True, saves=("spare", "fbx"))

    # Such a call may close a cycle, which only works if maths is loaded first.
    app = "import ui\nimport kit\nkit.X\ndef later():\n    ui\n# ui.py\nimport maths\n# kit.py\nimport maths\nX = 1"
    maths = "class Out:\n    def write(self, _):\n        from kit import X\nprint(file=Out())"
    yield Program(f"{app}\n# maths.py\n{maths}", is_recorded=True)


def plugins():
    """A program still works, whenever it loads a plugin by a way that the source doesn't show."""
    def planned(lines, files, **options):
        app = "\n".join(["import pkgutil", *lines, "def later():\n    ui"])
        return Program(f"{app}\n{files}", is_recorded=True, **options)

    def defers(name):
        return f"import {name}\ndef use():\n    {name}"

    load = "plugin = pkgutil.resolve_name('kit.plugin')"
    for lines in permutations(["import ui", "import second", load]):
        for ui, tools in product(["", "import first"], ["import first", "import second\nimport first"]):
            files = f"# ui.py\n{ui}\n# kit/plugin.py\n{defers('tools')}\n# tools.py\n{tools}\n{MARKED}"
            yield planned(lines, files, marked=("first", "second"))

    # These circular imports only work if maths is loaded first.
    cycle = "# maths.py\nX = 1\nfrom kit import Y\n# kit/__init__.py\nfrom maths import X\nY = 2"
    yield planned(["import ui", load], f"# ui.py\nimport maths\n# kit/plugin.py\n{cycle}")

    # The loader reads a name that the plugin imported.
    uses_work = "from heavy import work\ndef go():\n    work()"
    for offer, read in product([uses_work, "from tools import *"], ["plugin.work", "getattr(plugin, 'work')"]):
        files = f"# ui.py\n# kit/plugin.py\n{offer}\n{defers('fbx')}\n# fbx.py\n"
        yield planned(["import ui", load, read], f"{files}# tools.py\n{uses_work}", saves=("ui", "fbx"))


def recorded():
    """Every eighth program of the other families is planned from a record too."""
    programs = [program for family in FAMILIES if family is not recorded for program in family()]
    return [replace(program, is_recorded=True) for program in programs if not (program.is_recorded or program.is_module)][::8]


FAMILIES = [
    entries,
    exports,
    submodule_imports,
    cycles,
    package_calls,
    second_runs,
    scripts,
    measurements,
    unused_files,
    startup_calls,
    constructors,
    nested_calls,
    reads,
    whole_modules,
    destinations,
    exits,
    values,
    search_paths,
    unseen_calls,
    plugins,
    recorded,
]


def problem_in(case):
    folder, program = case
    try:
        check(folder, program)
    except AssertionError as error:
        return f"{folder.parent}: {error}\n{program}"


cases = [(Path(f"{each.__name__}{at}/src"), program) for each in FAMILIES for at, program in enumerate(each())]
problems = list(filter(None, ThreadPoolExecutor(4).map(problem_in, cases)))
assert not problems, "\n".join([*problems, f"{len(problems)} of {len(cases)} programs went wrong"])
print(f"followed the plans for {len(cases)} programs")
