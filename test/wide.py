#!/usr/bin/env python3
"""No new leg is wider than 100 m, and a cave that already has one keeps it."""
import hashlib

from helpers import attempt, run


def refusal(*words, input):
    return attempt(*words, input=input, codes=[2]).stderr


run("create", "hill")
run("paint", "hill", "pair", input="0,0,0 6,0,0 1\n0,40,0 6,40,0 1\n")
assert "line 2" in refusal("paint", "hill", "pair", input="6,0,0 6,40,0 1\n6,0,0 9,0,0 150\n")
assert run("connected", "hill", "0,0,0", "0,40,0", code=1) == "not connected\n"
assert "width" in refusal("paint", "hill", "hall", input="0,0,-200 0,0,-200 100.01\n")
run("paint", "hill", "hall", input="0,0,-200 0,0,-200 100\n")
assert run("slice", "hill", "z=-200", "--from", "49,-0.5", "--to", "51,0.5") == (
    "z = -200: x from 49 to 51 across, y from 0.5 to -0.5 down\n..###\n...##\n..###\n"
)
assert run("check", "hill") == "291 tiles, 0 stale\n"

# A build with no limit saved this cave. Never make it again, since mappers have files like it.
#   pair   0,0,0 6,0,0 1   and   6,0,0 9,0,0 150
#   side   0,80,0 6,80,0 1
# Only its header and its ledger are here. A tidy draws its 3 MB of tiles, byte for byte.
HEADER = (
    "4341564520310d0a2c65492084610a4612b815042683a1ac8badf8b219c42219a02819c422186f83a1ac8badf8b2"
    "3927233927233927231b161f66cf"
)
LEDGER = (
    "c28b9d4470616972a203610ab81598fb83a1ac8badf8b2001958020083a1ac8badf8b2000000186483a1ac8badf8"
    "b2001984030083a1ac8badf8b2001958020019983ac28b9d4473696465a103610ab81598fb83a1ac8badf8b20019"
    "580219401f83a1ac8badf8b2000019401f1864"
)
SHA256 = "a74adbba1a9762e2547e53e013292716edbfc50768c0241ca1082f4faf9c855b"

with open("old", "wb") as file:
    file.write(bytes.fromhex(HEADER))
    file.seek(1873 * 4096)
    file.write(bytes.fromhex(LEDGER))
run("tidy", "old")
with open("old", "rb") as file:
    assert hashlib.sha256(file.read()).hexdigest() == SHA256


def wall():
    return run("slice", "old", "z=0", "--from", "83,0", "--to", "85,0").splitlines()[1]


assert run("list", "old") == "pair 2\nside 1\n"
assert run("check", "old") == "788 tiles, 0 stale\n"
assert wall() == "...##"
run("connected", "old", "0,0,0", "0,80,0", code=1)

# Paints cross the wide leg, in another survey and in its own.
run("paint", "old", "link", input="6,60,0 6,80,0 1\n")
run("paint", "old", "pair", input="80,0,0 84.5,0,0 0.5\n")
assert run("check", "old") == "788 tiles, 0 stale\n"
run("tidy", "old")
run("connected", "old", "0,0,0", "0,80,0")
assert wall() == "....#"

run("erase", "old", "pair")
assert wall() == "#####"
assert run("list", "old") == "link 1\nside 1\n"
run("connected", "old", "6,60,0", "0,80,0")
run("check", "old")
