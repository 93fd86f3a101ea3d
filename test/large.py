#!/usr/bin/env python3
"""Plans a program with thousands of modules, whose converters share helpers at random."""
import os
import random
import subprocess
from pathlib import Path

COUNT = 2000
rng = random.Random(1)
source = Path("src")
source.mkdir()

used = set()
for n in range(COUNT):
    helpers = rng.sample(range(COUNT), 3)
    used.update(helpers)
    (source / f"converter{n}.py").write_text("import chain0\n" + "".join(f"import helper{h}\n" for h in helpers))
    (source / f"chain{n}.py").write_text(f"import chain{n + 1}\n" if n + 1 < COUNT else "")
(source / "app.py").write_text("".join(f"import converter{n}\ndef open{n}(): converter{n}.run()\n" for n in range(COUNT)))
rows = [f"{kind}{n},1\n" for kind in ("converter", "helper", "chain") for n in range(COUNT)]
Path("times.csv").write_text("module,ms\n" + "".join(rows))


def plan(*options):
    command = [os.environ["PROGRAM"], "src", "times.csv", "--entry", "app", *options]
    return subprocess.run(command, capture_output=True, text=True, check=True).stdout


summary = plan().splitlines()[1]
assert summary == f"Moving {COUNT:,} imports saves {2 * COUNT + len(used)}.000 ms, which leaves 0.000 ms.", summary

# Now every converter is optional, and the chain is one long cycle of imports that could otherwise move.
(source / "app.py").write_text("".join(f"try: import converter{n}\nexcept ImportError: pass\n" for n in range(COUNT)))
for n in range(COUNT):
    (source / f"chain{n}.py").write_text(f"import chain{(n + 1) % COUNT} as next\ndef run(): next.run()\n")
output = plan("--explain")
assert output.splitlines()[1] == "No import that can move would save any of that.", output[:200]
assert output.count("is tested by the guarded import at app.py:1\n") == COUNT
