#!/usr/bin/env python3
"""Checks that following a plan keeps a program's fallbacks, on generated programs.

Each is planned with all its libraries installed, and run without each of them in turn. Wherever it
started and fell back, it has to do so again after the plan's moves, and no function may stop working.
"""
import ast
import os
import random
from pathlib import Path

from programs import follow, import_of, python, run, steps_of, wrap

PROGRAM_COUNT = int(os.environ.get("PROGRAM_COUNT", 100))
MODULES = ["app", "ui", "kit", "kit.png", "tools", "kit.fbx", "codec", "maths"]
LIBRARIES = [f"sdk{number}" for number in range(6)]

# Ways to run BODY, and to carry on if it fails. The name of each definition ends with #.
GUARDS = [
    "try:\n    BODY\nexcept ImportError:\n    pass",
    "try:\n    BODY\nexcept KeyError:\n    raise\nexcept (OSError, ModuleNotFoundError):\n    pass",
    "try:\n    try:\n        BODY\n    except ImportError:\n        raise\nexcept Exception:\n    pass",
    "try:\n    class C#:\n        BODY\nexcept BaseException:\n    pass",
    "try:\n    def load#():\n        BODY\n    load#()\nexcept ImportError:\n    pass",
    "def probe#():\n    try:\n        BODY\n    except:\n        return\nprobe#()",
    "with contextlib.suppress(KeyError, ImportError):\n    BODY",
]

# Ways to run it that let a failure through.
CONDITIONS = [
    "if sys.argv:\n    BODY",
    "def load#():\n    BODY\nload#()",
    "try:\n    BODY\nexcept ImportError:\n    raise",
]

# For each library that the program can start without, prints the guards that fell back and the
# functions that failed. After startup it calls each function, last first, so that a guard is still tried
# if the plan has postponed it. Only then is every module imported, since that may enter a cycle in a
# way that the program never would.
OBSERVE = """
import sys, contextlib, importlib
def keep_only(names):
    for name in set(sys.modules) - names:
        del sys.modules[name]
def call_functions(called):
    spaces = [vars(sys.modules[name]) for name in modules if name in sys.modules]
    rest = [value for space in spaces for key, value in space.items() if key.startswith("later") and value not in called]
    for function in reversed(rest):
        try:
            function()
        except (ImportError, AttributeError):
            yield f"{function.__module__}.{function.__name__}"
    if rest:
        yield from call_functions(called + rest)
sys.path.append("../libraries")
modules, standard, found = %r, set(sys.modules), {}
for missing in %r:
    keep_only(standard)
    sys.modules[missing], sys.tried, sys.passed = None, set(), set()
    with contextlib.suppress(ImportError):
        import app
        broken = list(call_functions([]))
        for name in modules:
            loaded = set(sys.modules)
            try:
                __import__(name)
            except ImportError:
                keep_only(loaded)  # What this leaves behind is no doing of the program's.
        found[missing] = sorted(sys.tried - sys.passed), broken
print(found)
""" % (MODULES, LIBRARIES)


def source_of(name, cycle_chance, rng):
    lines = ["import sys, contextlib, importlib", "sys, contextlib, importlib", "def work():\n    pass"]
    earlier, later = MODULES[1 : MODULES.index(name)], MODULES[MODULES.index(name) + 1 :]
    targets = [each for each in later if rng.random() < (0.5 if name == "app" or each.startswith(name) else 0.25)]
    targets += [each for each in earlier if rng.random() < cycle_chance] + rng.sample(LIBRARIES, 1)
    rng.shuffle(targets)
    for number, target in enumerate(targets):
        statement, call = import_of(target, number, rng)
        last = target.removeprefix("kit.")
        if last != target and name != "kit" and rng.random() < 0.5:
            statement, call = f"from kit import {last}", f"{last}.work()"
        kind = rng.choice(["plain"] if target in LIBRARIES else ["guarded", "guarded", "conditional", "plain", "plain"])
        if kind == "plain":
            lines += [statement, f"def later{number}():\n    return {call}"]
            continue
        statement = rng.choice([statement, statement, f"importlib.import_module({target!r})"])
        if kind == "conditional":
            lines.append(wrap(rng.choice(CONDITIONS).replace("#", str(number)), statement))
        else:
            guard = f"{name}:{number}"
            body = [f"sys.tried.add({guard!r})", statement, f"sys.passed.add({guard!r})"]
            if last != target and name == "kit" and rng.random() < 0.7:
                body[1] = f"from . import {last}"
                lines.append(wrap(f"try:\n    BODY\nexcept ImportError:\n    {last} = None", *body))
            else:
                lines.append(wrap(rng.choice(GUARDS).replace("#", str(number)), *body))
    return "\n".join(lines) + "\n"


def observe(folder):
    return ast.literal_eval(python("-c", OBSERVE, folder=folder).stdout)


def check(seed, is_marked=False):
    """Returns whether the program had both a fallback to keep and an import to move."""
    rng, folder, has_cycles = random.Random(seed), Path(f"seed{seed}{'-marked' * is_marked}"), seed % 2 == 1
    (folder / "kit").mkdir(parents=True)
    for name in MODULES:
        stem = "kit/__init__" if name == "kit" else name.replace(".", "/")
        (folder / f"{stem}.py").write_text(source_of(name, 0.2 if has_cycles else 0, rng))

    options = [f"--side-effects={name}" for name in MODULES[1:] if is_marked]
    plan = run(os.environ["PROGRAM"], ".", "../times", "--entry", "app", *options, folder=folder).stdout

    before, sources = observe(folder), {}
    for step in steps_of(plan):
        follow(step, folder, sources)
        after = observe(folder)
        for missing, (guards, broken) in before.items():
            assert missing in after, f"seed {seed} no longer starts without {missing}:\n{plan}"
            skipped = sorted(set(guards) - set(after[missing][0]))
            assert not skipped, f"seed {seed} no longer falls back at {skipped} without {missing}:\n{plan}"
            failing = sorted(set(after[missing][1]) - set(broken))
            assert not failing, f"seed {seed} now fails in {failing} without {missing}:\n{plan}"
    return bool(sources) and any(guards for guards, _ in before.values())


Path("libraries").mkdir()
for library in LIBRARIES:
    Path(f"libraries/{library}.py").write_text("def work():\n    pass\n")
Path("times").write_text("module,ms\n" + "".join(f"{name},1\n" for name in MODULES + LIBRARIES))
checked = sum(check(seed) for seed in range(PROGRAM_COUNT))
for seed in range(1, PROGRAM_COUNT, 2):
    check(seed, is_marked=True)

# These lost a fallback when a plan changed how a cycle or a package was entered, which is rare.
for seed in [1299, 2935, 3435, 6973]:
    if seed >= PROGRAM_COUNT:
        check(seed)
assert checked >= PROGRAM_COUNT / 4, "too few programs had a fallback and a plan"
print(f"kept the fallbacks of {checked} programs")
