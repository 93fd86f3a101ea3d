#!/usr/bin/env python3
"""Checks the planner against Python itself, on generated programs.

Each is measured and planned, and then edited as the plan says, a step at a time. After each step,
just the listed modules have to stay out, the marked ones have to load in the same order, and
every function has to work.
"""
import ast
import os
import random
import re
from pathlib import Path

from programs import follow, import_of, python, run

PROGRAM_COUNT = int(os.environ.get("PROGRAM_COUNT", 40))
MODULES = ["app", "ui", "kit.png", "tools", "kit.mesh", "kit.deep.obj", "codec", "maths", "hooks"]

# Ways to use an import, where USE calls it. The name of each function that's defined ends with N.
LATER_USES = [
    "def laterN():\n    return USE",
    "def laterN():\n    return [(lambda: USE)() for _ in 'a']",
    "def laterN():\n    def inner():\n        return USE\n    return inner()",
    "class CN:\n    def methodN(self):\n        return USE\ndef laterN():\n    return CN().methodN()",
    "def helperN():\n    return USE\nTN = {'a': helperN}\ndef laterN():\n    return TN['a']()",
]
STARTUP_USES = [
    "USE",
    "class CN:\n    value = USE",
    "def laterN(value=USE):\n    return value",
    "def helperN():\n    return USE\nhelperN()",
    "def keyN(_):\n    return USE\nsorted('a', key=keyN)",
    "class CN:\n    def __init__(self):\n        self.setN()\n    def setN(self):\n        USE\nCN()",
    "def nowN(f):\n    return f()\n@nowN\ndef valueN():\n    return USE",
]

# Runs after app's top level, which is all of startup.
OBSERVE = """
import sys, app
loaded = list(sys.modules)
effects = list(sys.effects)
for name in sys.argv[1:]:
    __import__(name)
    for key, value in list(vars(sys.modules[name]).items()):
        if key.startswith("later") or key == "work":
            value()
print((loaded, effects))
"""


def generate(folder, rng):
    (folder / "kit/deep").mkdir(parents=True)
    (folder / "kit/__init__.py").touch()
    (folder / "kit/deep/__init__.py").touch()
    for index, name in enumerate(MODULES):
        imports, uses, work = [], [], ["def work():", "    pass"]
        targets = [each for each in MODULES[index + 1 :] if rng.random() < (0.6 if name == "app" else 0.25)]
        rng.shuffle(targets)
        for number, target in enumerate(targets):
            statement, call = import_of(target, number, rng)
            imports.append(statement)
            if rng.random() < 0.2:
                work.append(f"    {call}")
            use = rng.choice(STARTUP_USES if rng.random() < 0.25 else LATER_USES)
            uses.append(use.replace("N", str(number)).replace("USE", call))
        effect = ["import sys", f"sys.effects = [*getattr(sys, 'effects', []), {name!r}]"]
        (folder / f"{name.replace('.', '/')}.py").write_text("\n".join(imports + effect + work + uses) + "\n")


def observe(folder, marked):
    loaded, effects = ast.literal_eval(python("-c", OBSERVE, *MODULES, folder=folder).stdout)
    return set(loaded), [name for name in effects if name in marked]


def check(seed):
    rng, folder = random.Random(seed), Path(f"seed{seed}")
    generate(folder, rng)
    log = python("-X", "importtime", "app.py", folder=folder).stderr
    (folder / "times").write_text(log)
    micros = {name: int(own) for own, name in re.findall(r"(\d+) \| +\d+ \| +(\S+)", log)}
    marked = rng.sample(MODULES[1:], rng.choice([0, 0, 1, 2]))
    options = [f"--side-effects={name}" for name in marked]
    plan = run(os.environ["PROGRAM"], ".", "times", "--entry", "app", *options, folder=folder).stdout

    loaded, effects = observe(folder, marked)
    steps, sources = [part for part in plan.split("\n\n") if part.startswith("Step")], {}
    for step in steps:
        follow(step, folder, sources)
        saved = re.findall(r" ms  (\S+)", step)
        claimed = int(re.search(r"to save ([\d.]+) ms", step).group(1).replace(".", ""))
        assert loaded.issuperset(saved) and claimed == sum(micros[name] for name in set(saved)), (seed, plan)
        loaded -= set(saved)
        assert observe(folder, marked) == (loaded, effects), (seed, plan)
    return steps


steps = [step for seed in range(PROGRAM_COUNT) for step in check(seed)]
assert len(steps) >= PROGRAM_COUNT and any("imports together" in step for step in steps), "too little was planned"
print(f"followed {len(steps)} steps")
