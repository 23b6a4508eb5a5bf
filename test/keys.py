#!/usr/bin/env python3
"""Presses keys on a real terminal that's behind. This script plays the shell."""
import contextlib
import fcntl
import os
import re
import select
import signal
import subprocess
import sys
import termios
import time

from helpers import PROGRAM

CTRL_C = b"\x03"
FLOODS = ["a: exec yes " + "A" * 3000, "b: exec yes " + "B" * 3000]

# Only a new session can take a terminal. It's hung up on when the script ends.
if os.fork():
    sys.exit(os.waitstatus_to_exitcode(os.wait()[1]))
os.setsid()
window, terminal = os.openpty()
fcntl.ioctl(terminal, termios.TIOCSCTTY, 0)
termios.tcsetwinsize(terminal, (24, 80))
signal.signal(signal.SIGHUP, lambda *_: None)
signal.signal(signal.SIGTTOU, signal.SIG_IGN)


class Job:
    def __init__(self, *arguments):
        def enter_job():
            os.setpgrp()
            os.tcsetpgrp(terminal, os.getpid())
            signal.signal(signal.SIGTTOU, signal.SIG_DFL)

        # With this wait, no line is drawn at the terminal's bottom.
        command = [PROGRAM, "--wait=1m", "--color=off", *arguments]
        self.runner = subprocess.Popen(command, stdout=terminal, preexec_fn=enter_job)
        self.shown = b""

    def read(self):
        """Returns whether there was anything to read."""
        if not select.select([window], [], [], 0.05)[0]:
            return False
        self.shown += os.read(window, 1 << 16)
        return True

    def fall_behind(self):
        """Leaves the terminal full, with the floods running."""
        enough, deadline = len(self.shown) + 50_000, time.monotonic() + 20
        while len(self.shown) < enough:
            assert time.monotonic() < deadline, "waited too long"
            self.read()
        time.sleep(0.1)

    def finish(self):
        """Returns the exit code."""
        deadline = time.monotonic() + 20
        while self.runner.poll() is None:
            assert time.monotonic() < deadline, "waited too long"
            self.read()
        while self.read():
            pass
        return self.runner.returncode

    def check_rows(self):
        """The terminal's own ^C may land anywhere."""
        for row in re.sub(rb"\^.", b"", self.shown).splitlines():
            is_whole = re.fullmatch(rb"a (\| A{3000}|~ A+)|b (\| B{3000}|~ B+)|[ab] \* [\w ]+", row)
            assert is_whole, re.sub(rb"(.)\1{9,}", rb"\1...", row)


@contextlib.contextmanager
def start_job(*arguments, **options):
    job = Job(*arguments, **options)
    try:
        yield job
    finally:
        job.runner.kill()
        os.tcsetpgrp(terminal, os.getpgrp())


def press(key):
    os.write(window, key)


def test_interrupt_joins_no_rows():
    for _ in range(5):
        with start_job(*FLOODS) as job:
            job.fall_behind()
            press(CTRL_C)
            assert job.finish() == -signal.SIGINT
            job.check_rows()


for name, test in list(globals().items()):
    if name.startswith("test_"):
        test()
