#!/usr/bin/env python3
"""README.md's examples run as shown, in order, from an empty folder."""
import pathlib
import re
import subprocess

from helpers import PROGRAM, TIMEOUT

PAGE = (pathlib.Path(__file__).parent.parent / "README.md").read_text()

# A command, with any text that it's given up to END, and then what it prints.
STEP = re.compile(r"^\$ (.*<<'END'\n(?:.*\n)*?END|.*)\n((?:[^$`].*\n)*)", re.MULTILINE)


def without_sizes(text):
    """They depend on the file system. run.sh checks that a tidy's are true."""
    return re.sub(r"\d+ KiB", "some KiB", text)


steps = STEP.findall(PAGE)
assert steps and len(steps) == PAGE.count("$ ")
for command, shown in steps:
    script = f'cave() {{ "{PROGRAM}" "$@"; }}\n{command}\n'
    result = subprocess.run(script, shell=True, capture_output=True, text=True, timeout=TIMEOUT)
    assert (result.returncode, result.stderr) == (int(shown.startswith("not connected")), ""), (command, result)
    assert without_sizes(result.stdout) == without_sizes(shown), (command, result.stdout)
