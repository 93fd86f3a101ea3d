"""Helps the scripts that generate Python programs, edit them as a plan says, and run them."""
import re
import subprocess
import sys
from textwrap import indent


def import_of(module, number, rng, function="work"):
    """Returns a statement that imports the module, and a call through it."""
    package, _, last = module.rpartition(".")
    forms = [
        (f"import {module}", f"{module}.{function}()"),
        (f"import {module} as m{number}", f"m{number}.{function}()"),
        (f"from {module} import {function} as w{number}", f"w{number}()"),
    ]
    return rng.choice(forms + [(f"from {package} import {last}", f"{last}.{function}()")] * bool(package))


def wrap(template, *statements):
    """Puts the statements in place of the template's BODY, indented as that is."""
    before, after = template.split("BODY")
    above = before.rstrip(" ")
    return above + indent("\n".join(statements), before[len(above) :]) + after


def run(*command, folder):
    result = subprocess.run(command, cwd=folder, capture_output=True, text=True)
    assert result.returncode == 0, f"{folder}: {result.stderr}"
    return result


def python(*arguments, folder):
    return run(sys.executable, "-B", "-S", *arguments, folder=folder)


def steps_of(plan):
    return [part for part in plan.split("\n\n") if part.startswith("Step")]


def follow(step, folder, sources):
    """Makes a step's moves. `sources` keeps each file's lines under their first numbers."""
    for path, line, statement, targets in re.findall(r"\[\d+\] (\S+):(\d+): (.*)((?:\n +into .*)+)", step):
        lines = sources.setdefault(path, (folder / path).read_text().splitlines())
        assert lines[int(line) - 1] == statement
        lines[int(line) - 1] = ""
        for number in re.findall(r"line (\d+)", targets):
            indent = re.match(" *", lines[int(number) - 1]).group()
            lines[int(number) - 1] += f"\n{indent}    {statement}"
        (folder / path).write_text("\n".join(lines) + "\n")
