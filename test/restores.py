#!/usr/bin/env python3
"""Real `cp` and `mv` restore a backup while each command that changes a cave is at work."""
import fcntl
import glob
import os
import signal
import subprocess
import time

from helpers import PROGRAM, run

REPLACED = (3, "cave: the cave's file was replaced, moved or removed meanwhile\n")
RESTORES = ["cp --sparse=always backup cave", "mv backup cave", "mv cave other; mv backup cave"]


def shell(line):
    subprocess.run(line, shell=True, check=True)


def start(*words):
    return subprocess.Popen([PROGRAM, *words], stdout=subprocess.DEVNULL, stderr=subprocess.PIPE, text=True)


def finish(command):
    _, message = command.communicate(timeout=60)
    return command.returncode, message


def reset(cave):
    shell(f"rm -f cave other backup; cp --sparse=always {cave} cave; cp --sparse=always saved backup")


def answers(cave):
    return [run(question, cave) for question in ["list", "stations", "check"]]


def stop_while_copying():
    """Returns a tidy that's stopped before its copy has a ledger. A busy machine may need retries."""
    for _ in range(20):
        reset("large")
        tidy = start("tidy", "cave")
        while tidy.poll() is None and not glob.glob(".?*"):
            time.sleep(0.001)
        tidy.send_signal(signal.SIGSTOP)
        time.sleep(0.05)
        if any(os.path.getsize(draft) <= NO_LEDGER for draft in glob.glob(".?*")):
            return tidy
        tidy.send_signal(signal.SIGCONT)
        finish(tidy)
    raise AssertionError("the tidy was always too quick")


run("create", "saved")
NO_LEDGER = os.path.getsize("saved")
run("traverse", "saved", "entrance", input="1 = 0,0,0\n1 2 6 90 0 1")
shell("cp --sparse=always saved small; cp --sparse=always saved large")
run("paint", "small", "main", input="0,9,0 6,9,0 1")
run("paint", "large", "main", input="-7000,0,0 7000,0,0 20")
shell("printf '0,9,0 6,9,0 1\n6,9,0 90,9,0 1' >legs; echo 'entrance:2 1 90 0 0 1' >notes")

# Each change waits for its turn at the ledger, which this keeps until the restore is done.
for words in ["paint cave main legs", "traverse cave main notes", "erase cave main", "rename cave main new"]:
    for restore in RESTORES:
        reset("small")
        with open("cave", "r+b") as file:
            fcntl.lockf(file, fcntl.LOCK_EX, 1, 1)
            command = start(*words.split())
            time.sleep(0.2)
            shell(restore)
        ending = finish(command)
        if ending == REPLACED:
            assert run("list", "cave") == "entrance 1\n", (words, restore)
        else:  # It was slow to start, and only saw the backup.
            shell("cp --sparse=always saved expected")
            assert ending == finish(start(*words.replace("cave", "expected").split())), (words, restore)
            assert answers("cave") == answers("expected"), (words, restore)

for meddling in RESTORES + ["mv cave other", "rm cave", "ln cave other"]:
    tidy = stop_while_copying()
    shell(meddling)
    names = sorted(glob.glob("*"))
    tidy.send_signal(signal.SIGCONT)
    ending = finish(tidy)
    if meddling.startswith("ln"):
        assert ending[0] == 2 and os.path.samefile("cave", "other"), ending
    else:
        assert ending == REPLACED, (meddling, ending)
    assert sorted(os.listdir()) == names, meddling
    if meddling in RESTORES:
        assert answers("cave") == answers("saved"), meddling
