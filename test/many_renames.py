#!/usr/bin/env python3
"""Renames every trip of a cave of 100,000 legs, with no tidy, and times the commands that follow."""
import os
import subprocess

from helpers import cpu_seconds, run

TRIPS = int(os.environ.get("TRIPS", 200))  # slow/many_renames.sh has 2,000.
LEGS = 100_000 // TRIPS
SAMPLES = 20


def paint(cave):
    return cpu_seconds("paint", cave, "extra", input="0,0,900 6,0,900 1")


def rename(cave, n):
    return cpu_seconds("rename", cave, f"trip{n}", f"2026-trip{n}")


run("create", "cave")
for n in range(TRIPS):
    chain = "".join(f"{step} {step + 1} 2 0 0 1\n" for step in range(LEGS))
    run("traverse", "cave", f"trip{n}", input=f"0 = {n * 3 - 3000},0,0\n{chain}")
stations = run("stations", "cave")
subprocess.run(["cp", "--sparse=always", "cave", "first"], check=True)
subprocess.run(["sync", "first"], check=True)
for n in range(TRIPS - SAMPLES):
    rename("cave", n)

# The two caves take turns, so that a busy machine slows both alike.
renames = [(rename("first", n), rename("cave", n)) for n in range(TRIPS - SAMPLES, TRIPS)]
paints = [(paint("first"), paint("cave")) for _ in range(SAMPLES)]
for command, times in [("rename", renames), ("paint", paints)]:
    first, last = map(min, zip(*times))
    print(f"a {command} took {first:.3f} s at first, and {last:.3f} s at last")
    assert last < 2 * first
assert run("stations", "cave") == stations.replace("trip", "2026-trip")
os.remove("cave")
os.remove("first")
