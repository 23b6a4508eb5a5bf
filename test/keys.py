#!/usr/bin/env python3
"""Presses keys on a real terminal that's behind. This script plays the shell, though it only resets
the terminal's modes where it says so."""
import contextlib
import fcntl
import os
import re
import select
import signal
import subprocess
import sys
import termios
import time

from helpers import PROGRAM, run_tests, state, take_number, wait_until

CTRL_C, CTRL_BACKSLASH, CTRL_Z = b"\x03", b"\x1c", b"\x1a"
FLOODS = ["a: exec yes " + "A" * 3000, "b: exec yes " + "B" * 3000]

# Only a new session can take a terminal. It's hung up on when the script ends.
if os.fork():
    sys.exit(os.waitstatus_to_exitcode(os.wait()[1]))
os.setsid()
window, terminal = os.openpty()
fcntl.ioctl(terminal, termios.TIOCSCTTY, 0)
termios.tcsetwinsize(terminal, (24, 80))
signal.signal(signal.SIGHUP, lambda *_: None)
signal.signal(signal.SIGTTOU, signal.SIG_IGN)


class Job:
    def __init__(self, *arguments, in_front=True, term="xterm"):
        def enter_job():
            os.setpgrp()
            if in_front:
                os.tcsetpgrp(terminal, os.getpid())
            signal.signal(signal.SIGTTOU, signal.SIG_DFL)

        # With this wait, no line is drawn at the terminal's bottom.
        command = [PROGRAM, "--wait=1m", "--color=off", *arguments]
        variables = {**os.environ, "TERM": term}
        self.found = modes()
        self.runner = subprocess.Popen(command, stdout=terminal, env=variables, preexec_fn=enter_job)
        self.shown = b""

    def is_paused(self):
        return state(self.runner.pid) == "T"

    def take_terminal_when_paused(self):
        wait_until(self.is_paused)
        os.tcsetpgrp(terminal, os.getpgrp())

    def bring_to_front(self):
        """Like bash, it only sends SIGCONT to a job that's paused."""
        os.tcsetpgrp(terminal, self.runner.pid)
        if self.is_paused():
            self.runner.send_signal(signal.SIGCONT)

    def read(self):
        """Returns whether there was anything to read."""
        if not select.select([window], [], [], 0.05)[0]:
            return False
        self.shown += os.read(window, 1 << 16)
        return True

    def fall_behind(self):
        """Leaves the terminal full, with the floods running."""
        enough, deadline = len(self.shown) + 50_000, time.monotonic() + 20
        while len(self.shown) < enough:
            assert time.monotonic() < deadline, "waited too long"
            self.read()
        time.sleep(0.1)

    def finish(self):
        """Returns the exit code."""
        deadline = time.monotonic() + 20
        while self.runner.poll() is None:
            assert time.monotonic() < deadline, "waited too long"
            self.read()
        while self.read():
            pass
        return self.runner.returncode

    def check_rows(self):
        """The terminal's own ^C may land anywhere."""
        for row in re.sub(rb"\^.", b"", self.shown).splitlines():
            is_whole = re.fullmatch(rb"a (\| A{3000}|~ A+)|b (\| B{3000}|~ B+)|[ab] \* [\w ]+", row)
            assert is_whole, re.sub(rb"(.)\1{9,}", rb"\1...", row)


@contextlib.contextmanager
def start_job(*arguments, **options):
    job = Job(*arguments, **options)
    try:
        yield job
    finally:
        job.runner.kill()
        os.tcsetpgrp(terminal, os.getpgrp())


def press(key):
    os.write(window, key)


def modes():
    return termios.tcgetattr(terminal)


def set_modes(chosen):
    termios.tcsetattr(terminal, termios.TCSANOW, chosen)


def pause(job):
    press(CTRL_Z)
    job.take_terminal_when_paused()
    assert modes() == job.found


def test_interrupt_joins_no_rows():
    for _ in range(5):
        with start_job(*FLOODS) as job:
            job.fall_behind()
            press(CTRL_C)
            assert job.finish() == -signal.SIGINT
            job.check_rows()


def test_no_key_joins_rows_whatever_came_before():
    pasts = ["nothing", "dumb terminal", "background", "Ctrl-Z", "Ctrl-Z and bg", "SIGSTOP", "a stop"]
    deaf = [flood.replace("exec", f"trap '' INT QUIT TERM; echo $$ > {flood[0]}; exec") for flood in FLOODS]
    for past in pasts:
        for key in CTRL_C, CTRL_BACKSLASH, CTRL_Z:
            term = "dumb" if past == "dumb terminal" else "xterm"
            with start_job("--grace=1h", *deaf, in_front=past != "background", term=term) as job:
                job.fall_behind()
                if past in ("Ctrl-Z", "Ctrl-Z and bg"):
                    pause(job)
                if past == "Ctrl-Z and bg":
                    job.runner.send_signal(signal.SIGCONT)
                if past in ("background", "Ctrl-Z and bg"):
                    job.fall_behind()
                    assert modes() == job.found
                if past == "SIGSTOP":
                    job.runner.send_signal(signal.SIGSTOP)
                    job.take_terminal_when_paused()
                    set_modes(job.found)
                if past == "a stop":
                    job.runner.terminate()

                job.bring_to_front()
                job.fall_behind()
                if key == CTRL_Z:
                    pause(job)
                    job.bring_to_front()
                else:
                    press(key)
                job.fall_behind()
                for name in "ab":
                    os.kill(take_number(name), signal.SIGKILL)
                job.finish()
                job.check_rows()
                assert modes() == job.found, (past, key)


def test_second_pause_key_joins_no_rows():
    """It comes while braid is still waiting for the terminal, unless this script is held up."""
    with start_job(*FLOODS) as job:
        job.fall_behind()
        for _ in range(2):
            press(CTRL_Z)
            time.sleep(0.03)
        is_in_time = not job.is_paused()
        job.take_terminal_when_paused()
        assert modes() == job.found
        job.bring_to_front()
        job.fall_behind()
        job.runner.terminate()
        job.finish()
        if is_in_time:
            job.check_rows()


def test_terminal_is_left_as_it_was_found():
    usual, odd = modes(), modes()
    odd[3] ^= termios.ECHO | termios.NOFLSH
    slow = modes()
    slow[4:6] = termios.B9600, termios.B9600
    slow[6][termios.VERASE] = b"#"
    for found in odd, slow, usual:
        set_modes(found)
        for in_front in True, False:
            with start_job("a: echo hi; exit 3", in_front=in_front) as job:
                assert job.finish() == 1 and job.shown == b"a | hi\r\na * exited with 3\r\n"
                assert modes() == job.found

        # The terminal stays stuck, so braid gives up on it.
        with start_job("--grace=0s", *FLOODS) as job:
            job.fall_behind()
            job.runner.send_signal(signal.SIGHUP)
            assert job.runner.wait(timeout=20) == job.finish() == -signal.SIGHUP
            assert modes() == job.found


run_tests(globals())
