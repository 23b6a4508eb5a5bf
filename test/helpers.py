"""Starts the built program and watches processes, for the scripts beside this file."""
import contextlib
import os
import subprocess
import time
from pathlib import Path

PROGRAM = os.environ["PROGRAM"]


def run_tests(script):
    """Takes a script's globals, and calls each of its functions whose name begins with test_."""
    for name, test in list(script.items()):
        if name.startswith("test_"):
            test()


def start(*arguments, stdout=subprocess.PIPE):
    # It gets a group of its own, as it would from a shell.
    return subprocess.Popen(
        [PROGRAM, *arguments], stdout=stdout, stderr=subprocess.PIPE, preexec_fn=os.setpgrp
    )


@contextlib.contextmanager
def running(*arguments, **options):
    """Starts braid, and stops it at the end of the block."""
    runner = start(*arguments, **options)
    try:
        yield runner
    finally:
        runner.terminate()
        runner.communicate()


def wait_until(condition):
    deadline = time.monotonic() + 20
    while not condition():
        assert time.monotonic() < deadline, "waited too long"
        time.sleep(0.01)


def take_number(name):
    path = Path(name)
    wait_until(lambda: path.exists() and path.read_text().endswith("\n"))
    number = int(path.read_text())
    path.unlink()
    return number


def state(pid):
    try:
        return Path(f"/proc/{pid}/stat").read_text(errors="replace").rsplit(")", 1)[1].split()[0]
    except (FileNotFoundError, ProcessLookupError):
        return "X"


def is_gone(pid):
    return state(pid) in "XZ"


def peak_memory_kb(pid):
    status = Path(f"/proc/{pid}/status").read_text()
    return int(status.split("VmHWM:")[1].split()[0])
