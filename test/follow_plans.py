#!/usr/bin/env python3
"""Checks the planner against Python itself, on generated programs.

Each is measured and planned, and then edited as the plan says, a step at a time. After each step,
just the listed modules have to stay out, the marked ones have to load in the same order, and
every function has to work. At the end, nothing may be left that could plainly have been saved.
"""
import ast
import os
import random
import re
import shutil
from dataclasses import dataclass
from pathlib import Path

from programs import follow, import_of, python, run

PROGRAM_COUNT = int(os.environ.get("PROGRAM_COUNT", 40))
MODULES = ["app", "ui", "kit.png", "tools", "kit.mesh", "kit.deep.obj", "codec", "maths", "hooks"]
LIBRARIES = ["plots", "sdk.io", "sdk.core", "arrays"]

# Ways to use an import, where USE calls it. The name of each function that's defined ends with N.
LATER_USES = [
    "def laterN():\n    return USE",
    "def laterN():\n    return [(lambda: USE)() for _ in 'a']",
    "def laterN():\n    def inner():\n        return USE\n    return inner()",
    "class CN:\n    def methodN(self):\n        return USE\ndef laterN():\n    return CN().methodN()",
    "def helperN():\n    return USE\nTN = {'a': helperN}\ndef laterN():\n    return TN['a']()",
]
STARTUP_USES = [
    "USE",
    "class CN:\n    value = USE",
    "def laterN(value=USE):\n    return value",
    "def helperN():\n    return USE\nhelperN()",
    "def keyN(_):\n    return USE\nsorted('a', key=keyN)",
    "class CN:\n    def __init__(self):\n        self.setN()\n    def setN(self):\n        USE\nCN()",
    "def nowN(f):\n    return f()\n@nowN\ndef valueN():\n    return USE",
]
# These only run later too, but it takes --after-startup to say so.
CALLBACK_USES = [
    "def laterN():\n    return USE\n[].append(laterN)",
    "def keepN(f):\n    return f\n@keepN\ndef laterN():\n    return USE",
    "def helperN():\n    return USE\ndef laterN():\n    return helperN()\ndict(on_click=laterN)",
]

# Importing app is all of startup. This then calls each function of the modules that it's given.
OBSERVE = """
import sys, app
print((list(sys.modules), sys.effects, list(sys.worked)))
for name in sys.argv[1:]:
    __import__(name)
    for key, value in list(vars(sys.modules[name]).items()):
        if key.startswith(("later", "work")):
            value()
"""


@dataclass
class Import:
    module: str
    target: str
    statement: str
    call: str  # A call through the name that it binds.
    is_in_work: bool = False  # Its module's work function uses it, which startup may or may not call.
    is_held: bool = False  # Something else keeps it where it is.

    def name(self):
        return re.match(r"\w+", self.call).group()


def path_of(module):
    return f"{module.replace('.', '/')}.py"


def work_of(module):
    """Each module's function has its own name, so that a star import doesn't replace it."""
    return f"work_{module.replace('.', '_')}"


def write(folder, module, lines):
    file = folder / path_of(module)
    file.parent.mkdir(parents=True, exist_ok=True)
    for package in Path(path_of(module)).parents[:-1]:
        (folder / package / "__init__.py").touch()
    file.write_text("\n".join(lines) + "\n")


def generate_libraries(folder, rng):
    """Writes libraries that import each other, which a log only shows for the first to do so."""
    for index, name in enumerate(LIBRARIES):
        statements = [import_of(each, 0, rng, work_of(each))[0] for each in LIBRARIES[index + 1 :] if rng.random() < 0.5]
        write(folder / "site-packages", name, [*statements, f"def {work_of(name)}():\n    pass"])


def draw_import(module, target, imports, rng):
    """Returns an import of the target's own function, or of a name that the target imported."""
    number, offered = len(imports), [each for each in imports if each.module == target]
    if not offered or rng.random() < 0.7:
        star = (f"from {target} import *", f"{work_of(target)}()")
        statement, call = star if rng.random() < 0.1 else import_of(target, number, rng, work_of(target))
    else:
        source = rng.choice(offered)
        for each in offered:
            each.is_held |= each.name() == source.name()
        statement, call = rng.choice([
            (f"import {target} as m{number}", f"m{number}.{source.call}"),
            (f"from {target} import {source.name()} as r{number}", source.call.replace(source.name(), f"r{number}", 1)),
            (f"from {target} import *", source.call),
        ])

    # A star import stays. It may replace the names above it, or be where a plain module's name comes from.
    is_star = statement.endswith("*")
    for each in imports if is_star else []:
        each.is_held |= each.module == module or (each.module == target and " as " not in each.statement)
    return Import(module, target, statement, call, is_in_work=rng.random() < 0.2, is_held=is_star)


def generate(folder, rng):
    """Writes a program, and returns its imports and the callbacks to name with --after-startup."""
    imports, callbacks = [], []
    for index, name in reversed(list(enumerate(MODULES))):
        statements, uses, work = [], [], [f"def {work_of(name)}():", f"    sys.worked.add({name!r})"]
        targets = [each for each in MODULES[index + 1 :] if rng.random() < (0.6 if name == "app" else 0.25)]
        targets += [each for each in LIBRARIES if rng.random() < 0.15]
        rng.shuffle(targets)
        for target in targets:
            number, drawn = len(imports), draw_import(name, target, imports, rng)
            (kind,) = rng.choices([LATER_USES, STARTUP_USES, CALLBACK_USES], [12, 5, 3])
            drawn.is_held |= kind is STARTUP_USES
            imports.append(drawn)
            statements.append(drawn.statement)
            uses.append(rng.choice(kind).replace("N", str(number)).replace("USE", drawn.call))
            if kind is CALLBACK_USES:
                callbacks.append(f"{name}.later{number}")
            if drawn.is_in_work:
                work.append(f"    {drawn.call}")
        start = ["sys.effects, sys.worked = [], set()", "sys.path.append('site-packages')"] * (name == "app")
        write(folder, name, ["import sys", *start, *statements, f"sys.effects.append({name!r})", *work, *uses])
    return imports, callbacks


def observe(folder, marked, modules_to_try):
    """Returns what startup loads, the marked modules in order, and those whose work function it calls."""
    loaded, effects, worked = ast.literal_eval(python("-c", OBSERVE, *modules_to_try, folder=folder).stdout)
    return set(loaded), [name for name in effects if name in marked], set(worked)


def leading_to(goals, imports):
    found = set(goals)
    for _ in MODULES:
        found |= {each.module for each in imports if each.target in found}
    return found


def least_loaded(folder, imports, anchors, worked):
    """What startup loads in a copy that lacks each import that nothing holds or calls, and that leads to no anchor."""
    stripped, anchored = shutil.copytree(folder, f"{folder}-stripped"), leading_to(anchors, imports)
    for each in imports:
        if not (each.is_held or (each.is_in_work and each.module in worked) or each.target in anchored):
            file = Path(stripped, path_of(each.module))
            file.write_text(file.read_text().replace(f"\n{each.statement}\n", "\n", 1))
    return observe(stripped, [], [])[0]


def row_of(module):
    """A library's modules share a row."""
    top = module.split(".")[0]
    return top if any(each.split(".")[0] == top for each in LIBRARIES) else module


def listed_rows(step):
    rows = re.findall(r" ms  (?:(\d+) modules of )?(\S+)", step)
    return sorted(row_of(name) for count, name in rows for _ in range(int(count or 1)))


def measure(folder):
    log = python("-X", "importtime", "app.py", folder=folder).stderr
    (folder / "times").write_text(log)
    times = sorted((int(own), name) for own, name in re.findall(r"(\d+) \| +\d+ \| +(\S+)", log))
    return {name: own for own, name in times}  # A module that's listed twice has its longer time.


def check(seed):
    rng, folder = random.Random(seed), Path(f"seed{seed}")
    generate_libraries(folder, rng)
    imports, callbacks = generate(folder, rng)
    micros = measure(folder)
    marked = rng.sample(MODULES[1:], rng.choice([0, 0, 1, 2]))
    options = ["--library=site-packages"] + [f"--side-effects={name}" for name in marked]
    options += [f"--after-startup={name}" for name in callbacks]
    plan = run(os.environ["PROGRAM"], ".", "times", "--entry", "app", *options, folder=folder).stdout

    loaded, effects, worked = observe(folder, marked, MODULES)
    least = least_loaded(folder, imports, marked, worked)
    steps, sources = [part for part in plan.split("\n\n") if part.startswith("Step")], {}
    for step in steps:
        follow(step, folder, sources)
        still_loaded, new_effects, _ = observe(folder, marked, MODULES)
        assert still_loaded <= loaded and new_effects == effects, (seed, plan)
        saved, loaded = loaded - still_loaded, still_loaded
        claimed = int(re.search(r"to save ([\d.]+) ms", step).group(1).replace(".", ""))
        assert listed_rows(step) == sorted(map(row_of, saved)), (seed, plan)
        assert claimed == sum(micros[name] for name in saved), (seed, plan)
    assert loaded <= least, f"seed {seed} could also have saved {loaded - least}:\n{plan}"
    return steps


steps = [step for seed in range(PROGRAM_COUNT) for step in check(seed)]
assert len(steps) >= PROGRAM_COUNT and any("imports together" in step for step in steps), "too little was planned"
print(f"followed {len(steps)} steps")
