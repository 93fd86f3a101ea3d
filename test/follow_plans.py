#!/usr/bin/env python3
"""Checks the planner against Python itself, on generated programs.

Each is measured and planned, and then edited as the plan says, a step at a time. After each step,
just the listed modules have to stay out, the marked ones have to load in the same order, and
every function has to work.
"""
import ast
import os
import random
import re
import subprocess
import sys
from pathlib import Path

PROGRAM_COUNT = int(os.environ.get("PROGRAM_COUNT", 40))
MODULES = ["app", "ui", "kit.png", "tools", "kit.mesh", "kit.deep.obj", "codec", "maths", "hooks"]

# Ways to use an import, where USE calls it. The name of each function that's defined ends with N.
LATER_USES = [
    "def laterN():\n    return USE",
    "def laterN():\n    return [(lambda: USE)() for _ in 'a']",
    "def laterN():\n    def inner():\n        return USE\n    return inner()",
    "class CN:\n    def methodN(self):\n        return USE\ndef laterN():\n    return CN().methodN()",
    "def helperN():\n    return USE\nTN = {'a': helperN}\ndef laterN():\n    return TN['a']()",
]
STARTUP_USES = [
    "USE",
    "class CN:\n    value = USE",
    "def laterN(value=USE):\n    return value",
    "def helperN():\n    return USE\nhelperN()",
    "def keyN(_):\n    return USE\nsorted('a', key=keyN)",
    "class CN:\n    def __init__(self):\n        self.setN()\n    def setN(self):\n        USE\nCN()",
    "def nowN(f):\n    return f()\n@nowN\ndef valueN():\n    return USE",
]

# Runs after app's top level, which is all of startup.
OBSERVE = """
import sys, app
loaded = list(sys.modules)
effects = list(sys.effects)
for name in sys.argv[1:]:
    __import__(name)
    for key, value in list(vars(sys.modules[name]).items()):
        if key.startswith("later") or key == "work":
            value()
print((loaded, effects))
"""


def import_of(module, number, rng):
    """Returns a statement that imports the module, and a call through it."""
    package, _, last = module.rpartition(".")
    forms = [
        (f"import {module}", f"{module}.work()"),
        (f"import {module} as m{number}", f"m{number}.work()"),
        (f"from {module} import work as w{number}", f"w{number}()"),
    ]
    return rng.choice(forms + [(f"from {package} import {last}", f"{last}.work()")] * bool(package))


def generate(folder, rng):
    (folder / "kit/deep").mkdir(parents=True)
    (folder / "kit/__init__.py").touch()
    (folder / "kit/deep/__init__.py").touch()
    for index, name in enumerate(MODULES):
        imports, uses, work = [], [], ["def work():", "    pass"]
        targets = [each for each in MODULES[index + 1 :] if rng.random() < (0.6 if name == "app" else 0.25)]
        rng.shuffle(targets)
        for number, target in enumerate(targets):
            statement, call = import_of(target, number, rng)
            imports.append(statement)
            if rng.random() < 0.2:
                work.append(f"    {call}")
            use = rng.choice(STARTUP_USES if rng.random() < 0.25 else LATER_USES)
            uses.append(use.replace("N", str(number)).replace("USE", call))
        effect = ["import sys", f"sys.effects = [*getattr(sys, 'effects', []), {name!r}]"]
        (folder / f"{name.replace('.', '/')}.py").write_text("\n".join(imports + effect + work + uses) + "\n")


def run(*command, folder):
    result = subprocess.run(command, cwd=folder, capture_output=True, text=True)
    assert result.returncode == 0, f"{folder}: {result.stderr}"
    return result


def python(*arguments, folder):
    return run(sys.executable, "-B", "-S", *arguments, folder=folder)


def observe(folder, marked):
    loaded, effects = ast.literal_eval(python("-c", OBSERVE, *MODULES, folder=folder).stdout)
    return set(loaded), [name for name in effects if name in marked]


def follow(step, folder, sources):
    """Makes a step's moves. `sources` keeps each file's lines under their first numbers."""
    for path, line, statement, targets in re.findall(r"\[\d+\] (\S+):(\d+): (.*)((?:\n +into .*)+)", step):
        lines = sources.setdefault(path, (folder / path).read_text().splitlines())
        assert lines[int(line) - 1] == statement
        lines[int(line) - 1] = ""
        for number in re.findall(r"line (\d+)", targets):
            indent = re.match(" *", lines[int(number) - 1]).group()
            lines[int(number) - 1] += f"\n{indent}    {statement}"
        (folder / path).write_text("\n".join(lines) + "\n")


def check(seed):
    rng, folder = random.Random(seed), Path(f"seed{seed}")
    generate(folder, rng)
    log = python("-X", "importtime", "app.py", folder=folder).stderr
    (folder / "times").write_text(log)
    micros = {name: int(own) for own, name in re.findall(r"(\d+) \| +\d+ \| +(\S+)", log)}
    marked = rng.sample(MODULES[1:], rng.choice([0, 0, 1, 2]))
    options = [f"--side-effects={name}" for name in marked]
    plan = run(os.environ["PROGRAM"], ".", "times", "--entry", "app", *options, folder=folder).stdout

    loaded, effects = observe(folder, marked)
    steps, sources = [part for part in plan.split("\n\n") if part.startswith("Step")], {}
    for step in steps:
        follow(step, folder, sources)
        saved = re.findall(r" ms  (\S+)", step)
        claimed = int(re.search(r"to save ([\d.]+) ms", step).group(1).replace(".", ""))
        assert loaded.issuperset(saved) and claimed == sum(micros[name] for name in set(saved)), (seed, plan)
        loaded -= set(saved)
        assert observe(folder, marked) == (loaded, effects), (seed, plan)
    return steps


steps = [step for seed in range(PROGRAM_COUNT) for step in check(seed)]
assert len(steps) >= PROGRAM_COUNT and any("imports together" in step for step in steps), "too little was planned"
print(f"followed {len(steps)} steps")
