#!/usr/bin/env python3
"""A paint that's far too large for the disk is refused quickly, and in little memory."""
import itertools
import os
import random
import shutil
import subprocess
import sys
import time

from helpers import PROGRAM, run

FREE = shutil.disk_usage(".").free
SECONDS = 10 + FREE / 20e9  # It has to count until the disk would be full.
MEGABYTES = 200


def expect_refused(legs, reason=b"no room"):
    with open("legs", "w") as file:
        file.write(legs)
    process = subprocess.Popen([PROGRAM, "paint", "cave", "typo", "legs"], stderr=subprocess.PIPE)
    deadline = time.monotonic() + SECONDS
    while process.poll() is None:
        with open(f"/proc/{process.pid}/statm") as sizes:
            used = int(sizes.read().split()[1]) * os.sysconf("SC_PAGESIZE") / 1e6
        if used > MEGABYTES or time.monotonic() > deadline:
            process.kill()
            sys.exit(f"it was still going, with {used:.0f} MB of memory, for {legs[:200]}")
        time.sleep(0.01)
    message = process.stderr.read()
    assert process.returncode == 2 and reason in message, (legs, message)
    assert os.stat("cave").st_blocks * 512 <= 16384


# Each of these paints needs over 1 TB, in about the largest cave that ext4 allows.
if FREE > 1e12:
    print("skipped, since this disk has room for them")
    sys.exit()

corners = ["--from", "-15000,-15000,-7000", "--to", "15000,15000,7000"]
run("create", "cave", *corners)

# The width is in millimetres by mistake.
TOO_WIDE = b"line 1: a width must be from 0.01 to 100 metres"
expect_refused("0,0,0 10,0,0 12000\n", TOO_WIDE)

dice = random.Random(1)


def point(across, down):
    return ",".join(f"{dice.uniform(-far, far):.2f}" for far in (across, across, down))


# So is a whole trip's, in any direction.
for count in (1, 3, 40):
    trip = "".join(f"{point(8000, 500)} {point(8000, 500)} 12000\n" for _ in range(count))
    expect_refused(trip, TOO_WIDE)

# Chambers that would each fit by themselves fill the cave.
width = dice.randrange(3000, 3400)
across, down = range(-13000, 13000, width), range(-5000, 5000, width)
centres = [f"{x},{y},{z}" for x, y, z in itertools.product(across, across, down)]
expect_refused("".join(f"{centre} {centre} {width}\n" for centre in centres), TOO_WIDE)

# Thousands of passages that are 100 m wide cross each other.
expect_refused("".join(f"{point(14000, 6500)} {point(14000, 6500)} 100\n" for _ in range(10_000)))

# They lie side by side, apart or overlapping, and each would fit by itself.
for gap in (170, 70):
    rows = itertools.product(range(-14000, 14000, gap), range(-1500, 3000, gap))
    expect_refused("".join(f"-14000,{y},{z} 14000,{y},{z} 100\n" for y, z in rows))
