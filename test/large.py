#!/usr/bin/env python3
"""Plans a program with thousands of modules, whose converters share helpers at random."""
import os
import random
import re
import subprocess
from pathlib import Path

COUNT = 2000
rng = random.Random(1)
source = Path("src")
source.mkdir()

used = set()
for n in range(COUNT):
    helpers = rng.sample(range(COUNT), 3)
    used.update(helpers)
    (source / f"converter{n}.py").write_text("import chain0\n" + "".join(f"import helper{h}\n" for h in helpers))
    (source / f"chain{n}.py").write_text(f"import chain{n + 1}\n" if n + 1 < COUNT else "")
(source / "app.py").write_text("".join(f"import converter{n}\ndef open{n}(): converter{n}.run()\n" for n in range(COUNT)))
rows = [f"{kind}{n},1\n" for kind in ("converter", "helper", "chain") for n in range(COUNT)]
Path("times.csv").write_text("module,ms\n" + "".join(rows))


def plan(*options):
    command = [os.environ["PROGRAM"], "src", "times.csv", "--entry", "app", *options]
    return subprocess.run(command, capture_output=True, text=True, check=True).stdout


summary = plan().splitlines()[1]
assert summary == f"Moving {COUNT:,} imports saves {2 * COUNT + len(used)}.000 ms, which leaves 0.000 ms.", summary

# The chain needs every import to move, so each small step has to join a larger one.
output = plan("--min-saving=4")
assert output.splitlines()[1] == summary, output[:200]
assert min(map(float, re.findall(r"to save ([\d.]+) ms", output))) >= 4

# Here only the helpers and every other converter take time, so some small steps can be left out.
Path("times.csv").write_text("module,ms\n" + "".join(rows[:COUNT:2] + rows[COUNT : 2 * COUNT]))
output = plan("--min-saving=4")
savings = list(map(float, re.findall(r"to save ([\d.]+) ms", output)))
more = float(re.search(r"would move, and save ([\d.]+) ms more", output).group(1))
assert min(savings) >= 4 and sum(savings) + more == COUNT // 2 + len(used), output[:200]
Path("times.csv").write_text("module,ms\n" + "".join(rows))

# Now every converter is optional, and the chain is one long cycle of imports that could otherwise move.
(source / "app.py").write_text("".join(f"try: import converter{n}\nexcept ImportError: pass\n" for n in range(COUNT)))
for n in range(COUNT):
    (source / f"chain{n}.py").write_text(f"import chain{(n + 1) % COUNT} as next\ndef run(): next.run()\n")
output = plan("--explain")
assert output.splitlines()[1] == "No import that can move would save any of that.", output[:200]
assert output.count("is tested by the guarded import at app.py:1\n") == COUNT

# Now a record shows every converter loading as a plugin, and only the even ones running. So the odd ones'
# helpers are saved, and so is all of the chain but its first module.
(source / "app.py").write_text("")
(source / f"chain{COUNT - 1}.py").write_text("")
ran = [("app", "<module>")] + [(f"{kind}{n}", "<module>") for kind in ("converter", "chain") for n in range(COUNT)]
ran += [(f"converter{n}", "Reader.run") for n in range(0, COUNT, 2)]
ran += [(f"library{n % 500}", f"work{n}") for n in range(100_000)]
Path("ran").write_text("".join(f"filename: /build/{name}.py, modulename: {name}, funcname: {function}\n" for name, function in ran))
for n in range(COUNT):
    (source / f"converter{n}.py").write_text(f"import chain0\nimport helper{n}\nclass Reader:\n    def run(self): helper{n}.run()\n")
output = plan("--ran=ran", "--explain")
summary, saved = output.splitlines()[1], COUNT // 2 + COUNT - 1
assert summary == f"Moving {COUNT // 2 + 1:,} imports saves {saved}.000 ms, which leaves {3 * COUNT - saved}.000 ms.", summary
assert output.count("which ran during startup\n") == COUNT // 2
