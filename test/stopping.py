#!/usr/bin/env python3
"""Stops the built program in each way, and checks that no command's process outlives it."""
import contextlib
import itertools
import os
import signal
import subprocess
import sys
import time
from pathlib import Path

from helpers import PROGRAM, is_gone, run_tests, start, state, take_number, wait_until


def test_last_words_are_kept():
    for kind in signal.SIGINT, signal.SIGTERM, signal.SIGHUP:
        trap = f"trap 'sleep 0.2; echo bye; exit 0' {kind.name[3:]}"
        runner = start(f"a: exec 2>/dev/null; {trap}; echo $$ > pid; while :; do sleep 0.1; done")
        take_number("pid")
        runner.send_signal(kind)
        assert runner.communicate(timeout=20) == (b"a | bye\na * exited with 0\n", b"")
        assert runner.returncode == -kind
        assert Path("braid-logs/a.out.log").read_text() == "bye\n"


def test_stubborn_and_stray_processes_are_killed():
    runner = start(
        "--grace=300ms",
        "stubborn: trap '' TERM; sleep 60 & echo $! > pid1; wait",
        "stray: setsid sh -c 'echo $$ > pid2; exec sleep 60' > /dev/null 2>&1 & wait",
        "background: sleep 60 & echo $! > pid3",
    )
    pids = [take_number(name) for name in ("pid1", "pid2", "pid3")]
    runner.terminate()
    runner.communicate(timeout=20)
    assert all(is_gone(pid) for pid in pids)


def test_second_interrupt_kills():
    runner = start("--grace=1h", "a: trap 'echo $$ > pid' INT; echo $$ > pid; sleep 60; sleep 60")
    take_number("pid")
    runner.send_signal(signal.SIGINT)
    take_number("pid")
    time.sleep(0.3)
    runner.send_signal(signal.SIGINT)
    assert runner.communicate(timeout=20)[0] == b"a * ended by SIGKILL\n"


def test_first_interrupt_lets_a_service_save():
    """Something else has begun the stop. The service saves when it's told to."""
    save = "echo $$ > pid; until [ -e may_save ]; do sleep 0.02; done; echo saved; exit 0"
    service = f"db: trap '{save}' TERM HUP; echo $$ > pid; while :; do echo up; sleep 0.1; done"
    for cause in "lost screen", signal.SIGTERM, signal.SIGHUP:
        for presses in 1, 2:
            Path("may_save").unlink(missing_ok=True)
            runner = start("--grace=20s", service)
            take_number("pid")
            if cause == "lost screen":
                runner.stdout.close()
            else:
                runner.send_signal(cause)
            pid = take_number("pid")
            for _ in range(presses):
                time.sleep(0.5)
                runner.send_signal(signal.SIGINT)
            if presses == 2:
                wait_until(lambda: is_gone(pid))
            time.sleep(0.2)
            Path("may_save").touch()
            runner.wait(timeout=20)
            is_saved = Path("braid-logs/db.out.log").read_text().endswith("saved\n")
            assert is_saved == (presses == 1), (cause, presses)


def test_unreachable_process_is_reported():
    runner = start("--grace=0s", "a: (setsid sleep 60 & echo $! > daemon); mv daemon pid")
    pid = take_number("pid")
    try:
        runner.terminate()
        out, errors = runner.communicate(timeout=20)
    finally:
        os.kill(pid, signal.SIGKILL)
    assert out.endswith(b"a * left behind a process that couldn't be stopped\n"), out
    assert errors == b"braid: a log is incomplete\n"


def test_unreachable_flood_does_not_fill_memory():
    """Once the grace period is over, a pipe is read even if the screen is behind."""
    detach = "(setsid timeout 60 yes & echo $! > daemon); mv daemon pid"
    runner = start("--grace=0s", f"a-command-with-a-long-name: {detach}")
    pid = take_number("pid")
    try:
        runner.terminate()
        last_rows = b""
        while chunk := runner.stdout.read(1 << 16):
            last_rows = last_rows[-1000:] + chunk
        peak_kb = os.wait4(runner.pid, 0)[2].ru_maxrss
    finally:
        with contextlib.suppress(ProcessLookupError):
            os.kill(pid, signal.SIGTERM)
    assert peak_kb < 64 << 10, peak_kb
    assert b" * the rest of its output stream is only in its log\n" in last_rows


def test_full_pipe_is_logged_behind_a_stuck_screen():
    """Blank lines make the most rows from a pipe's bytes. The writer notes each write that ended."""
    writer = "while head -c 4096 blanks; do echo >> writes; done"
    Path("blanks").write_text("\n" * 4096)
    runner = start("--grace=0s", "--color=always", f"a-command-with-a-long-name: {writer}")
    log, writes = Path("braid-logs/a-command-with-a-long-name.out.log"), Path("writes")
    wait_until(lambda: writes.exists() and writes.stat().st_size >= 16)
    time.sleep(0.5)
    runner.terminate()
    assert runner.wait(timeout=20) == -signal.SIGTERM
    assert log.stat().st_size >= 4096 * writes.stat().st_size
    assert runner.stderr.read() == b""


# Fills its output pipe, at the given size, with copies of a text, and says how many it wrote.
FILL_PIPE = """
import fcntl, os, sys, time
name, size, text = sys.argv[1], int(sys.argv[2]), bytes.fromhex(sys.argv[3])
fcntl.fcntl(1, fcntl.F_SETPIPE_SZ, size)
os.set_blocking(1, False)
written = 0
try:
    while written < 2 * size:
        written += os.write(1, text * (4096 // len(text)))
except BlockingIOError:
    pass
with open(f"{name}.count", "w") as count:
    print(written // len(text), file=count)
time.sleep(60)
"""


def check_full_pipes_are_logged(pipes, stdout):
    """Each pipe is a command's name, `out` or `err`, a size and the text that fills it."""
    Path("fill.py").write_text(FILL_PIPE)
    commands = [
        f"{name}: exec '{sys.executable}' fill.py {name} {size} {text.hex()}"
        + (" >&2" if source == "err" else "")
        for name, source, size, text in pipes
    ]
    runner = start("--grace=0s", "--color=always", *commands, stdout=stdout)
    counts = [take_number(f"{name}.count") for name, *_ in pipes]
    runner.terminate()
    assert runner.wait(timeout=60) == -signal.SIGTERM
    for (name, source, _, text), count in zip(pipes, counts):
        kept = Path(f"braid-logs/{name}.{source}.log").read_bytes()
        assert kept == text * count, (name, len(kept), len(text) * count)
    assert runner.stderr.read() == b""


def test_largest_pipe_is_logged_behind_a_stuck_screen():
    check_full_pipes_are_logged([("a-command", "out", 1 << 20, b"\n")], subprocess.PIPE)


def test_any_full_pipe_is_logged_at_a_stop():
    """What a pipe's bytes cost to show, and how fast the screen is, mustn't matter to its log."""
    kinds = list(itertools.product(["out", "err"], [64 << 10, 1 << 20], [b"\n", b"\t\t", b"text\n"]))
    for width, stdout in (3, subprocess.PIPE), (200, subprocess.PIPE), (200, subprocess.DEVNULL):
        pipes = [(f"{at:0{width}}", *kind) for at, kind in enumerate(kinds)]
        check_full_pipes_are_logged(pipes, stdout)


def test_stuck_screen_does_not_block_a_stop():
    runner = start("--grace=100ms", "loud: yes", "shy: sleep 0.5; echo hi; echo $$ > pid; sleep 60")
    pid = take_number("pid")
    wait_until(lambda: Path("braid-logs/shy.out.log").read_text() == "hi\n")
    runner.terminate()
    assert runner.wait(timeout=20) == -signal.SIGTERM
    assert is_gone(pid)


def test_lost_screen_stops_the_commands():
    runner = start("loud: yes", "shy: echo $$ > pid; sleep 60")
    pid = take_number("pid")
    runner.stdout.close()
    assert runner.wait(timeout=20) == 141
    assert is_gone(pid)

    with open("/dev/full", "wb") as full:
        runner = start("a: echo hi; sleep 60", stdout=full)
    assert b"the screen is incomplete" in runner.communicate(timeout=20)[1]
    assert runner.returncode == 3


def test_last_words_are_logged_after_the_reader_has_gone():
    runner = start("a: trap 'echo bye; exit 0' TERM; for _ in $(seq 300); do echo up; sleep 0.1; done")
    assert runner.stdout.readline() == b"a | up\n"
    runner.stdout.close()
    assert runner.wait(timeout=20) == 141
    assert Path("braid-logs/a.out.log").read_text().endswith("up\nbye\n")


def test_pause_and_continue():
    runner = start("a: echo $$ > pid; exec sleep 60")
    pid = take_number("pid")
    for _ in range(2):
        runner.send_signal(signal.SIGTSTP)
        wait_until(lambda: state(runner.pid) == "T" and state(pid) == "T")
        runner.send_signal(signal.SIGCONT)
        wait_until(lambda: state(pid) != "T")
    runner.terminate()
    assert runner.communicate(timeout=20)[0] == b"a * ended by SIGTERM\n"


def test_pause_during_a_stop():
    """Pauses for longer than the whole stop may take. The command cleans up when it's told to."""
    clean_up = "echo $$ > pid; until [ -e resumed ]; do sleep 0.02; done; echo bye; exit 0"
    stray = "setsid sh -c 'echo $$ > pid; exec sleep 60' > /dev/null 2>&1"
    runner = start("--grace=3s", f"a: trap '{clean_up}' INT; {stray} & wait")
    stray_pid = take_number("pid")
    runner.send_signal(signal.SIGINT)
    take_number("pid")
    runner.send_signal(signal.SIGTSTP)
    wait_until(lambda: state(runner.pid) == "T")
    time.sleep(6.5)
    Path("resumed").touch()
    runner.send_signal(signal.SIGCONT)
    shown = runner.communicate(timeout=20)
    assert shown == (b"a | bye\na * exited with 0\n", b""), shown
    assert is_gone(stray_pid)


def test_reader_that_is_a_child_is_left_alone():
    """`braid > >(tee file)` makes the reader braid's own child, as any `exec braid` may."""
    reader = "{ cat; sleep 0.2; echo finished; }"
    stubborn = "a: trap '' TERM; echo $$ > pid; sleep 60"
    shell = ["bash", "-c", f'exec "$@" > >({reader})', "bash", PROGRAM, "--grace=100ms", stubborn]
    runner = subprocess.Popen(shell, stdout=subprocess.PIPE)
    take_number("pid")
    runner.terminate()
    shown = runner.communicate(timeout=20)[0]
    assert shown == b"a * ended by SIGKILL\nfinished\n", shown


run_tests(globals())
