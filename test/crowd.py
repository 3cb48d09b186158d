#!/usr/bin/env python3
"""Real painters share tiles with each other and with a tidy, and some of each are killed."""
import os
import random
import subprocess
import threading
import time
from concurrent.futures import ThreadPoolExecutor

from helpers import PROGRAM, attempt, run

SURVEYS = 60
LEGS = 200


def run_and_maybe_kill(words, delay):
    """Returns whether the command finished before it was killed."""
    process = subprocess.Popen([PROGRAM, *words], stdout=subprocess.DEVNULL)
    if delay is not None:
        time.sleep(delay)
        process.kill()
    assert process.wait() in (0, -9), words
    return process.returncode == 0


# Survey n is a passage of its own, 1.5 m from its neighbours, so it shares their tiles.
def point(n, step):
    return f"{step * 10 - 1000},{n % 8 * 1.5 - 5},{n // 8 * 1.5 - 5}"


def paint(n, delay):
    with open(f"legs{n}", "w") as legs:
        legs.writelines(f"{point(n, step)} {point(n, step + 1)} 0.5\n" for step in range(LEGS))
    return run_and_maybe_kill(["paint", "cave", f"s{n}", f"legs{n}"], delay)


def keep_tidying(finished):
    dice = random.Random(1)
    while not finished.wait(0.02):
        run_and_maybe_kill(["tidy", "cave"], dice.choice([None, dice.uniform(0, 0.03)]))


def is_whole(n):
    """Returns whether the survey is there, and fails if just a part of it is."""
    if attempt("connected", "cave", point(n, 0), point(n, LEGS), codes=[0, 1]).stdout == "connected\n":
        return True
    layer = f"z={n // 8 * 1.5 - 5}"
    y = n % 8 * 1.5 - 5
    row = run("slice", "cave", layer, "--from", f"-1001,{y}", "--to", f"1001,{y}")
    assert set(row.splitlines()[1]) == {"#"}, f"survey {n} is half painted"
    return False


run("create", "cave")
dice = random.Random(0)
delays = [dice.uniform(0, 0.02) if n % 2 else None for n in range(SURVEYS)]
finished = threading.Event()
with ThreadPoolExecutor(7) as pool:
    tidier = pool.submit(keep_tidying, finished)
    try:
        succeeded = list(pool.map(paint, range(SURVEYS), delays))
    finally:
        finished.set()
    tidier.result()

listed = run("list", "cave").splitlines()
for n in range(SURVEYS):
    is_listed = f"s{n} {LEGS}" in listed
    assert is_listed or not succeeded[n], f"survey {n} was lost"
    assert is_whole(n) == is_listed, n
print(f"{succeeded.count(False)} painters were killed")

# Painting them all again finishes the work. No painter may write over another's tile.
with ThreadPoolExecutor(6) as pool:
    assert all(pool.map(paint, range(SURVEYS), [None] * SURVEYS))
run("check", "cave")
assert all(is_whole(n) for n in range(SURVEYS))

# The next tidy removes a copy that a killed one left.
run("tidy", "cave")
assert [name for name in os.listdir() if not name.startswith("legs")] == ["cave"], os.listdir()
