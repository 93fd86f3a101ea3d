#!/usr/bin/env python3
"""Checks the planner against Python itself, on generated programs.

Each is measured and planned, and then edited as the plan says, a step at a time. After each step,
just the listed modules have to stay out, the marked ones have to load in the same order, and
every function has to work. At the end, nothing may be left that could plainly have been saved.
"""
import ast
import os
import random
import re
import shutil
from dataclasses import dataclass
from pathlib import Path

from programs import follow, import_of, python, run

PROGRAM_COUNT = int(os.environ.get("PROGRAM_COUNT", 40))
MODULES = ["app", "ui", "kit.png", "tools", "kit.mesh", "kit.deep.obj", "codec", "maths", "hooks"]

# Ways to use an import, where USE calls it. The name of each function that's defined ends with N.
LATER_USES = [
    "def laterN():\n    return USE",
    "def laterN():\n    return [(lambda: USE)() for _ in 'a']",
    "def laterN():\n    def inner():\n        return USE\n    return inner()",
    "class CN:\n    def methodN(self):\n        return USE\ndef laterN():\n    return CN().methodN()",
    "def helperN():\n    return USE\nTN = {'a': helperN}\ndef laterN():\n    return TN['a']()",
]
STARTUP_USES = [
    "USE",
    "class CN:\n    value = USE",
    "def laterN(value=USE):\n    return value",
    "def helperN():\n    return USE\nhelperN()",
    "def keyN(_):\n    return USE\nsorted('a', key=keyN)",
    "class CN:\n    def __init__(self):\n        self.setN()\n    def setN(self):\n        USE\nCN()",
    "def nowN(f):\n    return f()\n@nowN\ndef valueN():\n    return USE",
]

# Importing app is all of startup. This then calls each function of the modules that it's given.
OBSERVE = """
import sys, app
print((list(sys.modules), sys.effects, list(sys.worked)))
for name in sys.argv[1:]:
    __import__(name)
    for key, value in list(vars(sys.modules[name]).items()):
        if key.startswith("later") or key == "work":
            value()
"""


@dataclass
class Import:
    module: str
    target: str
    statement: str
    is_in_work: bool  # The module's work() uses it, which startup may or may not call.
    is_held: bool  # Something else keeps it where it is.


def path_of(module):
    return f"{module.replace('.', '/')}.py"


def generate(folder, rng):
    """Writes a program, and returns its imports."""
    (folder / "kit/deep").mkdir(parents=True)
    (folder / "kit/__init__.py").touch()
    (folder / "kit/deep/__init__.py").touch()
    imports = []
    for index, name in enumerate(MODULES):
        uses, work = [], ["def work():", f"    sys.worked.add({name!r})"]
        targets = [each for each in MODULES[index + 1 :] if rng.random() < (0.6 if name == "app" else 0.25)]
        rng.shuffle(targets)
        for target in targets:
            number = len(imports)
            statement, call = import_of(target, number, rng)
            is_in_work, is_at_startup = rng.random() < 0.2, rng.random() < 0.25
            imports.append(Import(name, target, statement, is_in_work, is_held=is_at_startup))
            if is_in_work:
                work.append(f"    {call}")
            use = rng.choice(STARTUP_USES if is_at_startup else LATER_USES)
            uses.append(use.replace("N", str(number)).replace("USE", call))
        statements = [each.statement for each in imports if each.module == name]
        start = ["sys.effects, sys.worked = [], set()"] * (name == "app")
        lines = ["import sys", *start, *statements, f"sys.effects.append({name!r})", *work, *uses]
        (folder / path_of(name)).write_text("\n".join(lines) + "\n")
    return imports


def observe(folder, marked, modules_to_try):
    """Returns what startup loads, the marked modules in order, and those whose work() it calls."""
    loaded, effects, worked = ast.literal_eval(python("-c", OBSERVE, *modules_to_try, folder=folder).stdout)
    return set(loaded), [name for name in effects if name in marked], set(worked)


def leading_to(goals, imports):
    found = set(goals)
    for _ in MODULES:
        found |= {each.module for each in imports if each.target in found}
    return found


def least_loaded(folder, imports, anchors, worked):
    """What startup loads in a copy that lacks each import that nothing holds or calls, and that leads to no anchor."""
    stripped, anchored = shutil.copytree(folder, f"{folder}-stripped"), leading_to(anchors, imports)
    for each in imports:
        if not (each.is_held or (each.is_in_work and each.module in worked) or each.target in anchored):
            file = Path(stripped, path_of(each.module))
            file.write_text(file.read_text().replace(f"\n{each.statement}\n", "\n", 1))
    return observe(stripped, [], [])[0]


def check(seed):
    rng, folder = random.Random(seed), Path(f"seed{seed}")
    imports = generate(folder, rng)
    log = python("-X", "importtime", "app.py", folder=folder).stderr
    (folder / "times").write_text(log)
    micros = {name: int(own) for own, name in re.findall(r"(\d+) \| +\d+ \| +(\S+)", log)}
    marked = rng.sample(MODULES[1:], rng.choice([0, 0, 1, 2]))
    options = [f"--side-effects={name}" for name in marked]
    plan = run(os.environ["PROGRAM"], ".", "times", "--entry", "app", *options, folder=folder).stdout

    loaded, effects, worked = observe(folder, marked, MODULES)
    least = least_loaded(folder, imports, marked, worked)
    steps, sources = [part for part in plan.split("\n\n") if part.startswith("Step")], {}
    for step in steps:
        follow(step, folder, sources)
        saved = re.findall(r" ms  (\S+)", step)
        claimed = int(re.search(r"to save ([\d.]+) ms", step).group(1).replace(".", ""))
        assert loaded.issuperset(saved) and claimed == sum(micros[name] for name in set(saved)), (seed, plan)
        loaded -= set(saved)
        assert observe(folder, marked, MODULES)[:2] == (loaded, effects), (seed, plan)
    assert loaded <= least, f"seed {seed} could also have saved {loaded - least}:\n{plan}"
    return steps


steps = [step for seed in range(PROGRAM_COUNT) for step in check(seed)]
assert len(steps) >= PROGRAM_COUNT and any("imports together" in step for step in steps), "too little was planned"
print(f"followed {len(steps)} steps")
