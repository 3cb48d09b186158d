#!/usr/bin/env python3
"""Takes 100,000 legs, more than the longest known cave, through every command."""
import math
import os
import random
from concurrent.futures import ThreadPoolExecutor

from helpers import run


def text(point):
    return ",".join(f"{metres:.2f}" for metres in point)


def megabytes():
    return os.stat("cave").st_blocks * 512 / 1e6


# Each survey wanders off from a station of an earlier one.
dice = random.Random(1)
stations, surveys = [(0, 0, 0)], []
for _ in range(200):
    at, heading, lines = dice.choice(stations), dice.uniform(0, math.tau), []
    for _ in range(500):
        heading += dice.gauss(0, 0.4)
        length = dice.uniform(3, 15)
        step = (length * math.cos(heading), length * math.sin(heading), dice.gauss(0, 2))
        to = tuple(a + b for a, b in zip(at, step))
        lines.append(f"{text(at)} {text(to)} {dice.uniform(0.1, 6):.2f}\n")
        stations.append(to)
        at = to
    surveys.append("".join(lines))

run("create", "cave")
with ThreadPoolExecutor(4) as pool:
    list(pool.map(lambda n: run("paint", "cave", f"s{n}", input=surveys[n]), range(200)))
run("paint", "cave", "island", input="7900,7900,1900 7910,7900,1900 2")
assert len(run("list", "cave").splitlines()) == 201
assert run("check", "cave").endswith(" 0 stale\n")
assert run("connected", "cave", "0,0,0", text(stations[-1])) == "connected\n"
assert run("connected", "cave", "0,0,0", "7900,7900,1900", code=1) == "not connected\n"
plan = run("slice", "cave", "z=0", "--from", "-500,-500", "--to", "500,500").splitlines()[1:]
assert len(plan) == 2001 and plan[1000][1000] == "."

full = megabytes()
assert full < 600, full
with ThreadPoolExecutor(4) as pool:
    list(pool.map(lambda n: run("erase", "cave", f"s{n}"), range(100, 200)))
run("tidy", "cave")
assert megabytes() < 0.6 * full, (megabytes(), full)
assert run("connected", "cave", "0,0,0", text(stations[50_000])) == "connected\n"
os.remove("cave")
