"""How the scripts run the built program. This has no #! line, so it isn't run as a script itself."""
import os
import resource
import subprocess

PROGRAM = os.environ["PROGRAM"]
TIMEOUT = 60


def attempt(*words, input="", codes):
    """Runs a command that may end with any of these exit codes, and returns its CompletedProcess."""
    result = subprocess.run([PROGRAM, *words], input=input, capture_output=True, text=True, timeout=TIMEOUT)
    assert result.returncode in codes, (words, result.returncode, result.stderr)
    return result


def run(*words, input="", code=0):
    """Runs a command that must end with this exit code, and returns what it printed."""
    return attempt(*words, input=input, codes=[code]).stdout


def cpu_seconds(*words, input=""):
    """Runs a command that must succeed and print nothing, and returns the CPU time that it took."""

    def used():
        usage = resource.getrusage(resource.RUSAGE_CHILDREN)
        return usage.ru_utime + usage.ru_stime

    before = used()
    assert run(*words, input=input) == ""
    return used() - before
