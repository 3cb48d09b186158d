#!/usr/bin/env python3
"""Takes 100,000 legs of shuffled notes through every command, and times them against a paint."""
import math
import os
import random

from helpers import cpu_seconds, run

LEGS = 100_000


def text(point):
    return ",".join(f"{centimetres / 100:g}" for centimetres in point)


# One long passage wanders in a box of 400 m. So it has few tiles to lock, which is what takes a
# wider paint its time, and any work on the stations stands out. Their names have no pattern.
dice = random.Random(1)
names = [f"{n:x}" for n in dice.sample(range(1 << 40), LEGS + 1)]
places, notes, legs = [(0, 0, 0)], [f"{names[0]} = 0,0,0\n"], []
while len(legs) < LEGS:
    tape, compass, clino = dice.randint(300, 1500), dice.randrange(36000), dice.randint(-4000, 4000)
    bearing, slope = math.radians(compass / 100), math.radians(clino / 100)
    level = tape * math.cos(slope)
    offset = (level * math.sin(bearing), level * math.cos(bearing), tape * math.sin(slope))
    sign = dice.choice([1, -1])  # Half of the legs are read from their far ends.
    place = tuple(at + sign * round(part) for at, part in zip(places[-1], offset))
    is_a_half = any(abs(part % 1 - 0.5) < 1e-6 for part in offset)
    if is_a_half or max(map(abs, place)) > 20_000:
        continue
    places.append(place)
    first, second = [len(legs), len(legs) + 1][::sign]
    notes.append(f"{names[first]} {names[second]} {text([tape])} {compass / 100} {clino / 100} 1\n")
    legs.append(f"{text(places[first])} {text(places[second])} 1\n")
dice.shuffle(notes)
dice.shuffle(legs)

run("create", "painted")
run("create", "cave")
painting = cpu_seconds("paint", "painted", "long", input="".join(legs))
traversing = cpu_seconds("traverse", "cave", "long", input="".join(notes))
print(f"the paint took {painting:.1f} s, and the traverse {traversing:.1f} s")
assert traversing < 2 * painting
assert run("slice", "cave", "z=0") == run("slice", "painted", "z=0")
assert run("check", "cave") == run("check", "painted")

listing = "".join(sorted(f"long:{name} {text(place)} long\n" for name, place in zip(names, places)))
assert run("traverse", "cave", "long", input="".join(notes)) == ""
run("tidy", "cave")
assert run("list", "cave") == f"long {LEGS}\n"
assert run("stations", "cave") == listing
assert run("connected", "cave", f"long:{names[0]}", f"long:{names[-1]}") == "connected\n"

renaming = cpu_seconds("rename", "cave", "long", "main")
print(f"the rename took {renaming:.2f} s")
assert renaming < painting / 10
assert run("list", "cave") == f"main {LEGS}\n"
assert run("stations", "cave") == listing.replace("long", "main")
assert run("check", "cave") == run("check", "painted")
run("erase", "cave", "main")
assert run("stations", "cave") == ""
os.remove("cave")
os.remove("painted")
