#!/usr/bin/env python3
"""A real check runs beside a painter who's suspended, and among painters who keep coming."""
import fcntl
import itertools
import os
import signal
import subprocess
import threading
import time
from concurrent.futures import ThreadPoolExecutor

from helpers import PROGRAM, run


def passages(z, width):
    return "".join(f"-2000,{y},{z} 2000,{y},{z} {width}\n" for y in range(0, 600, 30))


run("create", "cave")
run("paint", "cave", "old", input=passages(3, 1))
with open("wider", "w") as file:
    file.write(passages(3, 10))

# He's suspended once he has written over some of the old survey's tiles. Until then this holds the
# ledger's lock, so that he can't get that far, however slow the script is.
blocks = os.stat("cave").st_blocks
ledger = open("cave", "r+b")
fcntl.lockf(ledger, fcntl.LOCK_EX, 1, 1)
slow = subprocess.Popen([PROGRAM, "paint", "cave", "slow", "wider"])
try:
    while os.stat("cave").st_blocks < blocks + 800 and slow.poll() is None:
        time.sleep(0.001)
    slow.send_signal(signal.SIGSTOP)
    os.waitpid(slow.pid, os.WUNTRACED)
    ledger.close()
    check = subprocess.Popen([PROGRAM, "check", "cave"], stdout=subprocess.PIPE, text=True)
    time.sleep(1)
    for z in (-300, 300):
        run("paint", "cave", "trip", input=f"0,0,{z} 6,0,{z} 1")
        run("erase", "cave", "trip")
    assert check.poll() is None
finally:
    slow.kill()

line = check.communicate(timeout=60)[0]
assert check.returncode == 1 and line == run("check", "cave", code=1), line


# The four painters' tiles alternate in the file, and each paint or erase changes all of its seals.
def north(n, width):
    return f"{n * 30 + 7},-2000,-53 {n * 30 + 7},2000,-53 {width}\n"


def keep_painting(n):
    for trip in itertools.takewhile(lambda _: not finished.is_set(), itertools.count()):
        run("paint", "cave", f"s{n}", input=north(n, 2 + trip % 3))
        if trip % 3 == 2:
            run("erase", "cave", f"s{n}")


run("paint", "cave", "old", input="".join(north(n, 1) for n in range(4)))
line = run("check", "cave", code=1)
finished = threading.Event()
with ThreadPoolExecutor(4) as pool:
    painters = [pool.submit(keep_painting, n) for n in range(4)]
    try:
        for _ in range(5):
            assert run("check", "cave", code=1) == line
    finally:
        finished.set()
    for painter in painters:
        painter.result()
os.remove("cave")
