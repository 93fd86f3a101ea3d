#!/usr/bin/env python3
"""Checks the planner against Python itself, on generated programs.

Each is measured and planned, and then edited as the plan says, a step at a time. After each step,
just the listed modules have to stay out, the marked ones have to load in the same order, and
every function has to work. At the end, nothing may be left that could plainly have been saved.
The programs with odd seeds may have circular imports. Some are planned again, from a record of a run
in place of --after-startup, and some with one of their steps' savings as --min-saving.
"""
import ast
import os
import random
import re
import shutil
from dataclasses import dataclass
from pathlib import Path

from programs import follow, import_of, python, run, steps_of

PROGRAM_COUNT = int(os.environ.get("PROGRAM_COUNT", 60))
MODULES = ["app", "ui", "kit", "kit.png", "tools", "kit.mesh", "kit.deep.obj", "codec", "maths", "hooks"]
LIBRARIES = ["plots", "sdk.io", "sdk.core", "arrays"]

# Ways to use an import, where USE calls it. The name of each function that's defined ends with N.
LATER_USES = [
    "def laterN():\n    return USE",
    "def laterN():\n    return [(lambda: USE)() for _ in 'a']",
    "def laterN():\n    def inner():\n        return USE\n    return inner()",
    "class CN:\n    def methodN(self):\n        return USE\ndef laterN():\n    return CN().methodN()",
    "def helperN():\n    return USE\nTN = {'a': helperN}\ndef laterN():\n    return TN['a']()",
]
STARTUP_USES = [
    "USE",
    "class CN:\n    value = USE",
    "def laterN(value=USE):\n    return value",
    "def helperN():\n    return USE\nhelperN()",
    "def keyN(_):\n    return USE\nsorted('a', key=keyN)",
    "class CN:\n    def __init__(self):\n        self.setN()\n    def setN(self):\n        USE\nCN()",
    "def nowN(f):\n    return f()\n@nowN\ndef valueN():\n    return USE",
]
# These only run later too, but it takes --after-startup to say so.
CALLBACK_USES = [
    "def laterN():\n    return USE\n[].append(laterN)",
    "def keepN(f):\n    return f\n@keepN\ndef laterN():\n    return USE",
    "def helperN():\n    return USE\ndef laterN():\n    return helperN()\ndict(on_click=laterN)",
]

# Importing app is all of startup. Whichever function is called first after that decides the order in
# which the rest is loaded, so each gets a turn, in a process of its own.
OBSERVE = """
import sys, app
print((list(sys.modules), sys.effects, list(sys.worked)), flush=True)
import os
def functions():
    spaces = [vars(sys.modules[name]) for name in %r if name in sys.modules]
    return list({value: 0 for space in spaces for key, value in space.items() if key.startswith(("later", "work"))})
def call_the_rest(called):
    while rest := [each for each in functions() if each not in called]:
        called += rest
        for each in rest:
            each()
for first in functions():
    if os.fork() == 0:
        first()
        call_the_rest([])
        os._exit(0)
    assert os.wait()[1] == 0, first
for name in sys.argv[1:]:
    __import__(name)
call_the_rest([])
""" % MODULES


@dataclass
class Import:
    module: str
    target: str
    statement: str
    call: str  # A call through the name that it binds.
    is_in_work: bool = False  # Its module's work function uses it, which startup may or may not call.
    is_held: bool = False  # Something else keeps it where it is.

    def name(self):
        return re.match(r"\w+", self.call).group()


def path_of(module):
    return "kit/__init__.py" if module == "kit" else f"{module.replace('.', '/')}.py"


def work_of(module):
    """Each module's function has its own name, so that a star import doesn't replace it."""
    return f"work_{module.replace('.', '_')}"


def write(folder, module, lines):
    file = folder / path_of(module)
    file.parent.mkdir(parents=True, exist_ok=True)
    for package in Path(path_of(module)).parents[:-1]:
        (folder / package / "__init__.py").touch()
    file.write_text("\n".join(lines) + "\n")


def generate_libraries(folder, rng):
    """Writes libraries that import each other, which a log only shows for the first to do so."""
    for index, name in enumerate(LIBRARIES):
        targets = [each for each in LIBRARIES[index + 1 :] if rng.random() < 0.5]
        statements = [import_of(each, f"_{LIBRARIES.index(each)}", rng, work_of(each))[0] for each in targets]
        write(folder / "site-packages", name, [*statements, f"def {work_of(name)}():\n    pass"])


def draw_import(module, target, imports, rng):
    """Returns an import of the target's own function, or of a name that the target imported."""
    number, offered = len(imports), [each for each in imports if each.module == target]
    if not offered or rng.random() < 0.7:
        star = (f"from {target} import *", f"{work_of(target)}()")
        statement, call = star if rng.random() < 0.1 else import_of(target, number, rng, work_of(target))
    else:
        source = rng.choice(offered)
        for each in offered:
            each.is_held |= each.name() == source.name()
        statement, call = rng.choice([
            (f"import {target} as m{number}", f"m{number}.{source.call}"),
            (f"from {target} import {source.name()} as r{number}", source.call.replace(source.name(), f"r{number}", 1)),
            (f"from {target} import *", source.call),
        ])
    return Import(module, target, statement, call, is_in_work=rng.random() < 0.2)


def may_share_name(imports, one, other):
    """Whether `other` may replace or read the name that `one` binds, so that the planner won't move it."""
    if one.module == other.module and one.name() == "kit" and re.match(r"kit\.(?!png|mesh|deep)", other.call):
        return True
    if other.statement.endswith("*"):
        is_above = one.module == other.module and imports.index(one) <= imports.index(other)
        return is_above or (one.module == other.target and " as " not in one.statement)
    return one.module == "kit" and one.statement.startswith("from kit import") and other is not one and other.target == one.target


def targets_of(module, has_cycles, rng):
    index = MODULES.index(module)
    targets = [each for each in MODULES[index + 1 :] if rng.random() < (0.6 if module == "app" else 0.25)]
    if has_cycles:
        targets += [each for each in MODULES[1:index] if rng.random() < 0.12]
    elif module == "kit":
        targets = [each for each in targets if MODULES.index(each) >= MODULES.index("kit.mesh")]
    targets += [each for each in LIBRARIES if rng.random() < 0.15]
    rng.shuffle(targets)
    return targets


def generate(folder, has_cycles, rng):
    """Writes a program, and returns its imports and the callbacks to name with --after-startup."""
    imports, callbacks = [], []
    for name in reversed(MODULES):
        statements, uses, work = [], [], [f"def {work_of(name)}():", f"    sys.worked.add({name!r})"]
        for target in targets_of(name, has_cycles, rng):
            number, drawn = len(imports), draw_import(name, target, imports, rng)
            (kind,) = rng.choices([LATER_USES, STARTUP_USES, CALLBACK_USES], [12, 5, 3])
            drawn.is_held |= kind is STARTUP_USES
            imports.append(drawn)
            statements.append(drawn.statement)
            uses.append(rng.choice(kind).replace("N", str(number)).replace("USE", drawn.call))
            if kind is CALLBACK_USES:
                callbacks.append(f"{name}.later{number}")
            drawn.is_in_work &= target not in MODULES[: MODULES.index(name)]  # That might never return.
            if drawn.is_in_work:
                work.append(f"    {drawn.call}")
        start = ["sys.effects, sys.worked = [], set()", "sys.path.append('site-packages')"] * (name == "app")
        # In a cycle, it matters how much of a module is defined before it imports the next.
        at = rng.randint(0, len(statements))
        body = [*statements[:at], *work, *statements[at:], f"sys.effects.append({name!r})", *uses]
        write(folder, name, ["import sys", *start, *body])
    for each in imports:
        each.is_held |= any(may_share_name(imports, each, other) for other in imports)
    return imports, callbacks


def observe(folder, marked, modules_to_try):
    """Returns what startup loads, the marked modules in order, and those whose work function it calls."""
    loaded, effects, worked = ast.literal_eval(python("-c", OBSERVE, *modules_to_try, folder=folder).stdout)
    return set(loaded), [name for name in effects if name in marked], set(worked)


def with_package(module):
    return {module, module.split(".")[0]}


def loaded_by(target, imports):
    found = with_package(target)
    for _ in MODULES:
        found = found.union(*(with_package(each.target) for each in imports if each.module in found))
    return found


def in_cycles(imports):
    """A package that imports its own submodule is no cycle, unless the submodule imports it too."""
    return {
        each.module
        for each in imports
        if each.module in loaded_by(each.target, imports) and not each.target.startswith(f"{each.module}.")
    }


def least_loaded(folder, imports, anchors, worked):
    """What startup loads in a copy that lacks each import that nothing holds or calls, and that leads to no anchor."""
    stripped = shutil.copytree(folder, f"{folder}-stripped")
    for each in imports:
        if not (each.is_held or (each.is_in_work and each.module in worked) or loaded_by(each.target, imports) & anchors):
            file = Path(stripped, path_of(each.module))
            file.write_text(file.read_text().replace(f"\n{each.statement}\n", "\n", 1))
    return set(ast.literal_eval(python("-c", "import sys, app; print(list(sys.modules))", folder=stripped).stdout))


def row_of(module):
    """A library's modules share a row."""
    top = module.split(".")[0]
    return top if any(each.split(".")[0] == top for each in LIBRARIES) else module


def listed_rows(step):
    rows = re.findall(r" ms  (?:(\d+) modules of )?(\S+)", step)
    return sorted(row_of(name) for count, name in rows for _ in range(int(count or 1)))


def measure(folder):
    log = python("-X", "importtime", "app.py", folder=folder).stderr
    (folder / "times").write_text(log)
    times = sorted((int(own), name) for own, name in re.findall(r"(\d+) \| +\d+ \| +(\S+)", log))
    return {name: own for own, name in times}  # A module that's listed twice has its longer time.


def saving_of(step):
    return int(re.search(r"to save ([\d.]+) ms", step).group(1).replace(".", ""))


def check(seed, is_recorded=False, is_trimmed=False):
    rng, folder = random.Random(seed), Path(f"seed{seed}{'-recorded' * is_recorded}{'-trimmed' * is_trimmed}")
    generate_libraries(folder, rng)
    named = rng.sample(MODULES[1:], rng.choice([0, 0, 1, 2]))
    marked = {name for name in MODULES if with_package(name) & set(named)}
    while True:
        imports, callbacks = generate(folder, seed % 2 == 1, rng)
        cycles = in_cycles(imports)

        # Importing a module out of the blue may enter a cycle in a way that the program never would.
        to_try = [name for name in MODULES if not loaded_by(name, imports) & cycles]
        try:
            loaded, effects, worked = observe(folder, marked, to_try)
            break
        except AssertionError:
            assert cycles, f"seed {seed} doesn't work as it's written"

    micros = measure(folder)
    options = ["--library=site-packages"] + [f"--side-effects={name}" for name in named]
    if is_recorded:
        (folder / "ran").write_text(python("-m", "trace", "--listfuncs", "app.py", folder=folder).stdout)
    options += ["--ran=ran"] if is_recorded else [f"--after-startup={name}" for name in callbacks]
    command = [os.environ["PROGRAM"], ".", "times", "--entry", "app", *options]
    plan = run(*command, folder=folder).stdout
    savings, minimum = [saving_of(step) for step in steps_of(plan)], 0
    if is_trimmed and savings:
        minimum = rng.choice(savings)
        plan = run(*command, f"--min-saving={minimum / 1000:.3f}", folder=folder).stdout

    least = least_loaded(folder, imports, marked | cycles, worked)
    steps, sources = steps_of(plan), {}
    assert len(steps) == sum(saving >= minimum for saving in savings), (seed, plan)
    for step in steps:
        follow(step, folder, sources)
        still_loaded, new_effects, _ = observe(folder, marked, to_try)
        assert still_loaded <= loaded and new_effects == effects, (seed, plan)
        saved, loaded = loaded - still_loaded, still_loaded
        assert listed_rows(step) == sorted(map(row_of, saved)), (seed, plan)
        assert saving_of(step) == sum(micros[name] for name in saved) >= minimum, (seed, plan)
    missed = {name for name in loaded - least if minimum == 0 or micros[name] >= minimum}
    assert not missed, f"seed {seed} could also have saved {missed}:\n{plan}"
    return steps


steps = [step for seed in range(PROGRAM_COUNT) for step in check(seed)]
assert len(steps) >= PROGRAM_COUNT and any("imports together" in step for step in steps), "too little was planned"
recorded = [step for seed in range(PROGRAM_COUNT // 3) for step in check(seed, is_recorded=True)]
assert len(recorded) >= PROGRAM_COUNT // 3, "too little was planned from records"
trimmed = [step for seed in range(PROGRAM_COUNT // 3) for step in check(seed, is_trimmed=True)]
assert len(trimmed) >= PROGRAM_COUNT // 6, "too little was planned with a minimum"
print(f"followed {len(steps) + len(recorded) + len(trimmed)} steps")
