#!/usr/bin/env python3
"""Real traverses race to place one station, and to hang from it, while it's erased and tidied."""
import os
import subprocess
from concurrent.futures import ThreadPoolExecutor

PROGRAM = os.environ["PROGRAM"]
RIVALS = 4
LEGS = 100


def run(*words, notes=""):
    result = subprocess.run([PROGRAM, *words], input=notes, capture_output=True, text=True)
    assert result.returncode in (0, 2), (words, result)
    return result


def chain(start, prefix, compass):
    names = [start] + [f"{prefix}{step}" for step in range(1, LEGS + 1)]
    return "".join(f"{a} {b} 10 {compass} 0 1\n" for a, b in zip(names, names[1:]))


# Each rival puts top:0 somewhere else, so they share no tile.
def rival(n):
    return run("traverse", "cave", "top", notes=f"0 = {n * 2000 - 4000},0,0\n" + chain("0", f"r{n}.", 0))


def hang():
    return run("traverse", "cave", "side", notes=chain("top:0", "", 90))


def expect_whole():
    """Expects each station to have one place, and each chain to lead from top:0's."""
    lines = [line.split() for line in run("stations", "cave").stdout.splitlines()]
    places = {name: place for name, place, *_ in lines}
    assert len(places) == len(lines), "a station has two places"
    ends = [name for name in places if name.endswith(str(LEGS))]
    assert len(places) == len(ends) * LEGS + bool(ends)
    for end in ends:
        x = int(places["top:0"].split(",")[0])
        assert places[end] == (f"{x + 1000},0,0" if end.startswith("side") else f"{x},1000,0")
        assert run("connected", "cave", "top:0", end).stdout == "connected\n"
    assert run("check", "cave").stdout.endswith(" 0 stale\n")


run("create", "cave")
with ThreadPoolExecutor(RIVALS + 3) as pool:
    for _ in range(25):
        assert sorted(result.returncode for result in pool.map(rival, range(RIVALS))) == [0, 2, 2, 2]
        expect_whole()

        hung = pool.submit(hang)
        others = [pool.submit(run, "erase", "cave", "top")]
        others += [pool.submit(rival, n) for n in range(RIVALS)] + [pool.submit(run, "tidy", "cave")]
        for command in others:
            command.result()
        is_hung = hung.result().returncode == 0
        expect_whole()
        assert (f"side {LEGS}\n" in run("list", "cave").stdout) == is_hung
        for survey in ["top", "side"]:
            run("erase", "cave", survey)
