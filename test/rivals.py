#!/usr/bin/env python3
"""Real traverses race to place one station, and to hang from it, while it's erased and tidied."""
from concurrent.futures import ThreadPoolExecutor

from helpers import attempt, run

RIVALS = 4
LEGS = 100


def race(*words, input=""):
    """Runs a command that's refused if it loses a race, and returns its exit code."""
    return attempt(*words, input=input, codes=[0, 2]).returncode


def chain(start, prefix, compass):
    names = [start] + [f"{prefix}{step}" for step in range(1, LEGS + 1)]
    return "".join(f"{a} {b} 10 {compass} 0 1\n" for a, b in zip(names, names[1:]))


# Each rival puts top:0 somewhere else, so they share no tile.
def rival(n):
    return race("traverse", "cave", "top", input=f"0 = {n * 2000 - 4000},0,0\n" + chain("0", f"r{n}.", 0))


def hang():
    return race("traverse", "cave", "side", input=chain("top:0", "", 90))


def expect_whole():
    """Expects each station to have one place, and each chain to lead from top:0's."""
    lines = [line.split() for line in run("stations", "cave").splitlines()]
    places = {name: place for name, place, *_ in lines}
    assert len(places) == len(lines), "a station has two places"
    ends = [name for name in places if name.endswith(str(LEGS))]
    assert len(places) == len(ends) * LEGS + bool(ends)
    for end in ends:
        x = int(places["top:0"].split(",")[0])
        assert places[end] == (f"{x + 1000},0,0" if end.startswith("side") else f"{x},1000,0")
        assert run("connected", "cave", "top:0", end) == "connected\n"
    assert run("check", "cave").endswith(" 0 stale\n")


run("create", "cave")
with ThreadPoolExecutor(RIVALS + 3) as pool:
    for _ in range(25):
        assert sorted(pool.map(rival, range(RIVALS))) == [0, 2, 2, 2]
        expect_whole()

        hung = pool.submit(hang)
        others = [pool.submit(race, "erase", "cave", "top")]
        others += [pool.submit(rival, n) for n in range(RIVALS)] + [pool.submit(run, "tidy", "cave")]
        for command in others:
            command.result()
        is_hung = hung.result() == 0
        expect_whole()
        assert (f"side {LEGS}\n" in run("list", "cave")) == is_hung
        for survey in ["top", "side"]:
            attempt("erase", "cave", survey, codes=[0, 2])  # It may not be there.
