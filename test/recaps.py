#!/usr/bin/env python3
"""Has the built program recap real commands, on screens that are stuck, lost or flooded."""
import resource
import signal
import subprocess

from helpers import PROGRAM, start

# Its 100 lines are far more than a pipe holds.
LONG_FAILURE = "a: for i in $(seq 100); do printf '%10000s\\n' $i; done; exit 4"


def read_until(runner, last_row):
    assert last_row in runner.stdout, last_row


def test_reader_that_leaves_during_a_recap_changes_no_exit_code():
    """One that leaves before it still gets 141."""
    for last_row, exit_code in (b"a | %10000d\n" % 1, 141), (b"a * exited with 4\n", 1):
        runner = start("--recap=100", LONG_FAILURE)
        read_until(runner, last_row)
        runner.stdout.close()
        assert runner.wait(timeout=20) == exit_code
        assert runner.stderr.read() == b""


def test_recap_that_does_not_fit_is_reported():
    def limit_files():
        signal.signal(signal.SIGXFSZ, signal.SIG_IGN)
        resource.setrlimit(resource.RLIMIT_FSIZE, (1_500_000, 1_500_000))

    with open("screen", "wb") as screen:
        command = [PROGRAM, "--recap=100", LONG_FAILURE]
        run = subprocess.run(command, stdout=screen, stderr=subprocess.PIPE, preexec_fn=limit_files)
    assert run.returncode == 1
    assert run.stderr.startswith(b"braid: the recap is incomplete: "), run.stderr


def test_stuck_recap_does_not_block_a_stop():
    """The signal comes during the recap, and then before it."""
    for others in [], ["b: exec sleep 60"]:
        runner = start("--recap=100", "--grace=100ms", LONG_FAILURE, *others)
        read_until(runner, b"a * exited with 4\n" if others else b"a * recap: exited with 4\n")
        runner.terminate()
        assert runner.wait(timeout=20) == -signal.SIGTERM
        assert runner.stderr.read() == b""


for name, test in list(globals().items()):
    if name.startswith("test_"):
        test()
