#!/usr/bin/env python3
"""Has the built program recap real commands, on screens that are stuck, lost or flooded."""
import os
import resource
import signal
import subprocess
from pathlib import Path

from helpers import PROGRAM, run_tests, start

# Its 100 lines are far more than a pipe holds.
LONG_FAILURE = "a: for i in $(seq 100); do printf '%10000s\\n' $i; done; exit 4"


def read_until(runner, last_row):
    assert last_row in runner.stdout, last_row


def run_to_file(*arguments):
    """Returns the most memory that it took, in KiB."""
    with open("screen", "wb") as screen:
        _, status, usage = os.wait4(start(*arguments, stdout=screen).pid, 0)
    assert os.waitstatus_to_exitcode(status) == 1
    return usage.ru_maxrss


def test_command_that_was_killed_has_a_recap_on_terminals():
    late = "a: until [ -e spoken ]; do sleep 0.02; done; echo late; kill -KILL $$"
    runner = start("--tty", "--recap=100", late, "b: exit 2")
    assert runner.stdout.readline() == b"b * exited with 2\n"
    Path("spoken").touch()
    assert runner.stdout.read() == (
        b"a | late\na * ended by SIGKILL\n"
        b"a * recap: ended by SIGKILL\na | late\nb * recap: exited with 2\n"
    )
    assert runner.wait(timeout=20) == 1


def test_floods_leave_only_their_last_lines():
    count = 2_000_000
    endless = "b: head -c 50000000 /dev/zero | tr '\\0' x >&2; exit 2"
    assert run_to_file("--recap=100", f"a: seq {count}; exit 1", endless) < 32 << 10
    recaps = [
        "a * recap: exited with 1",
        *(f"a | {number}" for number in range(count - 99, count + 1)),
        "b * recap: exited with 2",
        *["b + " + "x" * 65_536] * 99,
        "b ~ " + "x" * (50_000_000 % 65_536),
    ]
    shown = subprocess.check_output(["tail", "-n", "203", "screen"], text=True).splitlines()
    assert " * exited with " in shown[0] and shown[1:] == recaps
    assert subprocess.run(f"seq {count} | cmp - braid-logs/a.out.log", shell=True).returncode == 0


def test_endless_traces_leave_only_their_last_pieces():
    """Blank lines make the most rows of a piece. The other pipe floods after a trace has no end."""
    blank = "a: yes '' | head -n 3000000; exit 1"
    other = "b: printf 'Error\\n at f' >&2; seq 2000000; exit 1"
    assert run_to_file("--recap=1", "--wait=1m", blank, other) < 32 << 10
    last_piece = b"a |\n" * (3_000_000 % 65_536)
    recaps = last_piece + b"b * recap: exited with 1\nb ! Error\nb ~  at f\n"
    is_as_expected = Path("screen").read_bytes().endswith(b"a * recap: exited with 1\n" + recaps)
    assert is_as_expected


def test_costliest_lines_take_memory_only_for_the_recap():
    """Each row is about 3.5 MiB, and there are five times as many as are kept."""
    colors = b"\x1b[1;2;3;4;5;6;7;8;9;38;2;255;255;255;48;2;255;255;255m"
    Path("line").write_bytes(colors + b"\x1b[1mx\x1b[22mx" * 32_768 + b"\n")
    flood = "a: for _ in $(seq 50); do cat line; done; exit 1"
    runner = start("--recap=10", "--color=always", flood, stdout=subprocess.DEVNULL)
    assert os.wait4(runner.pid, 0)[2].ru_maxrss < 100 << 10


def test_reader_that_leaves_during_a_recap_changes_no_exit_code():
    """One that leaves before it still gets 141."""
    for last_row, exit_code in (b"a | %10000d\n" % 1, 141), (b"a * exited with 4\n", 1):
        runner = start("--recap=100", LONG_FAILURE)
        read_until(runner, last_row)
        runner.stdout.close()
        assert runner.wait(timeout=20) == exit_code
        assert runner.stderr.read() == b""


def test_recap_that_does_not_fit_is_reported():
    def limit_files():
        signal.signal(signal.SIGXFSZ, signal.SIG_IGN)
        resource.setrlimit(resource.RLIMIT_FSIZE, (1_500_000, 1_500_000))

    with open("screen", "wb") as screen:
        command = [PROGRAM, "--recap=100", LONG_FAILURE]
        run = subprocess.run(command, stdout=screen, stderr=subprocess.PIPE, preexec_fn=limit_files)
    assert run.returncode == 1
    assert run.stderr.startswith(b"braid: the recap is incomplete: "), run.stderr


def test_stuck_recap_does_not_block_a_stop():
    """The signal comes during the recap, and then before it."""
    for others in [], ["b: exec sleep 60"]:
        runner = start("--recap=100", "--grace=100ms", LONG_FAILURE, *others)
        read_until(runner, b"a * exited with 4\n" if others else b"a * recap: exited with 4\n")
        runner.terminate()
        assert runner.wait(timeout=20) == -signal.SIGTERM
        assert runner.stderr.read() == b""


run_tests(globals())
