#!/usr/bin/env python3
"""Real renames pass a survey between three names, and are killed, while others traverse and tidy."""
import random
import subprocess
import time
from concurrent.futures import ThreadPoolExecutor

from helpers import PROGRAM, attempt, run

NAMES = ["a", "b", "c"]
TURNS = 150


def rename(seed):
    """Returns how many of its renames succeeded. The rest are killed, or guess the wrong name."""
    dice, done = random.Random(seed), 0
    for turn in range(TURNS):
        words = ["rename", "cave", *dice.sample(NAMES, 2)]
        if turn % 3:
            done += attempt(*words, codes=[0, 2]).returncode == 0
            continue
        with subprocess.Popen([PROGRAM, *words], stderr=subprocess.DEVNULL) as doomed:
            time.sleep(dice.uniform(0, 0.01))
            doomed.kill()
    return done


def hang():
    """Returns the side passages that were accepted, since they used the survey's name of the moment."""
    hung = []
    for n in range(TURNS):
        notes = f"{NAMES[n % 3]}:2 {n} 10 {n} 0 1"
        if attempt("traverse", "cave", "side", input=notes, codes=[0, 2]).returncode == 0:
            hung.append(n)
    return hung


def expect_one_name():
    """Expects the survey to have the same name everywhere, and returns it."""
    lines = [line for line in run("stations", "cave").splitlines() if not line.startswith("side:")]
    name = lines[0].split(":")[0]
    assert lines == [f"{name}:1 0,0,0 {name}", f"{name}:2 20,0,0 {name} side"], lines
    return name


def watch_and_tidy():
    for turn in range(TURNS):
        expect_one_name()
        if turn % 15 == 0:
            run("tidy", "cave")


run("create", "cave")
run("traverse", "cave", "a", input="1 = 0,0,0\n1 2 20 90 0 1")
run("traverse", "cave", "side", input="a:2 = 20,0,0")
with ThreadPoolExecutor(5) as pool:
    hanging, watching = pool.submit(hang), pool.submit(watch_and_tidy)
    assert sum(pool.map(rename, range(3))) > 0
    watching.result()
    hung = hanging.result()

name = expect_one_name()
assert hung and run("list", "cave") == f"{name} 1\nside {len(hung)}\n"
for n in hung:
    run("connected", "cave", f"{name}:1", f"side:{n}")
assert run("check", "cave").endswith(" 0 stale\n")
