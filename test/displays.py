#!/usr/bin/env python3
"""Gives the built program the tallest, widest and fastest displays."""
import subprocess
import time
from pathlib import Path

from helpers import peak_memory_kb, run_tests, running, start, take_number

LONG = b"x" * 60_000


def check_memory(name, runner):
    assert peak_memory_kb(runner.pid) < 32 << 10, (name, peak_memory_kb(runner.pid))


def test_only_the_first_and_last_versions_are_shown():
    Path("bars.sh").write_text(r"""
        printf 'x 0\ny 0\n'
        for i in $(seq 100); do printf '\033[2A\033[Kx %s\n\033[Ky %s\n' $i $i; done
        echo done
    """)
    shown = start("--tty", "--wait=5s", "a: sh bars.sh").communicate(timeout=20)[0]
    assert shown == b"a | x 0\na | y 0\na | x 100\na | y 100\na | done\na * exited with 0\n"


def test_endless_displays_fit_in_memory():
    """The screen is stuck."""
    frames = {
        "tall": b"\x1b[1000F" + (b"x" * 600 + b"\n") * 1000,
        "redrawn": b"\x1b[100F" + (b"\x1b[1mx\x1b[22mx" * 300 + b"\n") * 100,
        "wide": b"\x1b[100F" + (LONG + b"\n") * 100,
        "upward": b"\n" * 100 + (LONG + b"\x1b[F") * 100,
        "erased": b"\x1b[100A\x1b[J\x1b[100B\n",
    }
    for name, frame in frames.items():
        Path("frames").write_bytes(frame * (1 + 1_000_000 // len(frame)))
        for options in [], ["--tty"]:
            with running(*options, "--color=always", f"{name}: while cat frames; do :; done") as runner:
                time.sleep(1)
                check_memory(name, runner)


def test_lines_that_were_long_are_not_kept():
    """Each is long for a while, and is shown like that, before it's written over."""
    Path("long").write_bytes(LONG)
    draw = r"for _ in $(seq 100); do printf '\033[100A\n\033[100B\n'"
    draw += r"; cat long; sleep 0.03; printf '\r\033[K'; done"
    command = f"a: {draw}; echo 0 > drawn; sleep 60"
    with running("--wait=10ms", command, stdout=subprocess.DEVNULL) as runner:
        take_number("drawn")
        check_memory("shortened", runner)


def test_unfinished_line_is_heard_beside_displays():
    Path("frames").write_bytes(b"".join(b"\x1b[100F" + b"bar %d\n" % n * 100 for n in range(1000)))
    loud = "while cat frames; do :; done"
    quiet = "sleep 0.5; printf half; sleep 60"
    with running("--tty", f"a: {loud}", f"b: {loud} >&2", f"c: {quiet}") as runner:
        # Each display gets 100 rows a second.
        assert any(runner.stdout.readline() == b"c ~ half\n" for _ in range(2000))


run_tests(globals())
