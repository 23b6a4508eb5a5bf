#!/usr/bin/env python3
"""Floods the built program in each way, with a screen that can't keep up."""
import time
from pathlib import Path

from helpers import peak_memory_kb, run_tests, running, start

FLOODS = {
    "lines": "yes a flood of lines",
    "errors": "yes a flood of errors >&2",
    "indented": "yes '  at a frame'",
    "blank": "yes ''",
    "endless": "tr '\\0' x < /dev/zero",
    "progress": "yes 50% | tr '\\n' '\\r'",
}


def test_quiet_command_is_heard():
    """Counts bytes and not seconds, so that a slow machine gives the same answer."""
    quiet = "quiet: until [ -e speak ]; do sleep 0.02; done; echo hello; printf half"
    floods = [f"{name}: {line}" for name, line in FLOODS.items()]
    with running(*floods, quiet) as runner:
        runner.stdout.read(1 << 20)
        Path("speak").touch()
        while Path("braid-logs/quiet.out.log").read_text() != "hello\nhalf":
            time.sleep(0.02)
        time.sleep(0.5)

        # The floods get a turn each, after what's already on its way. Two have 256 KiB blocks.
        assert b"quiet    | hello\nquiet    ~ half\n" in runner.stdout.read(1 << 20)
        assert peak_memory_kb(runner.pid) < 64 << 10


def is_heard_beside(flood, speech, row):
    """Runs both in one command. Counts the screen's reads, of which the wait should take 20."""
    Path("spoken").unlink(missing_ok=True)
    command = f"f: {flood} & sleep 0.3; {speech}; touch spoken; wait"
    with running(command) as runner:
        shown, reads = b"", 0
        while row not in shown and reads < 200:
            time.sleep(0.01)
            shown = shown[-100:] + runner.stdout.raw.read(16 << 10)
            reads += Path("spoken").exists()
        return row in shown


def test_other_pipe_is_heard():
    assert is_heard_beside(FLOODS["lines"], "echo ERROR >&2", b"\nf ! ERROR\n")
    assert is_heard_beside(FLOODS["lines"], "printf ERROR >&2", b"\nf ~ ERROR\n")
    assert is_heard_beside(FLOODS["errors"], "echo ERROR", b"\nf | ERROR\n")
    assert is_heard_beside(FLOODS["indented"], "echo ERROR >&2", b"\nf ! ERROR\n")


def test_report_is_whole_beside_floods():
    """One of the floods is the crashing command's own, and the report's last line has no end."""
    lines = ["panic: no", "[signal SIGSEGV]", "  at f", "}", "note: that's all"]
    Path("crash").write_text("\n".join(lines))
    report = "".join(f"t ! {line}\n" for line in lines[:-1]) + f"t ~ {lines[-1]}\n"
    crash = "t: yes busy & sleep 0.3; cat crash >&2; wait"
    both = "w: yes out & yes error >&2"
    with running(crash, both) as runner:
        first = next(row for row in runner.stdout if row.startswith((b"t !", b"t ~")))
        assert (first + runner.stdout.read(len(report) - len(first))).decode() == report
        assert peak_memory_kb(runner.pid) < 64 << 10


def test_costliest_floods_fit_in_memory():
    """Each makes as much as it can of its bytes, or never ends what it began. The screen is stuck."""
    colors = b"\x1b[1;2;3;4;5;6;7;8;9;38;2;255;255;255;48;2;255;255;255m"
    costly = {
        "colors": (colors, b"\x1b[1mx\x1b[22mx"),
        "tabs": (colors, b"\t"),
        "rows": (colors, b"\t\n"),
        "sequence": (b"\x1b[", b"1;"),
        "title": (b"\x1b]0;", b"x"),
    }
    for name, (opening, repeated) in costly.items():
        Path("start").write_bytes(opening)
        Path("rest").write_bytes(repeated * 100_000)
        flood = f"{name}: cat start; while cat rest; do :; done"
        with running("--color=always", flood) as runner:
            time.sleep(1)
            assert peak_memory_kb(runner.pid) < 32 << 10, name


def test_nothing_is_lost_or_split():
    count = 200_000
    trace = "Error %d\\n  at f\\n  at g\\n"
    traces = f"awk 'BEGIN {{ for (i = 0; i < {count}; i++) printf \"{trace}\", i }}'"
    names = "abcd"
    runner = start("--wait=1m", *(f"{name}: {traces}" for name in names))
    shown = runner.communicate()[0]
    assert runner.returncode == 0
    rows = [row for row in shown.decode().splitlines() if not row.endswith("* exited with 0")]
    seen = dict.fromkeys(names, 0)
    for at in range(0, len(rows), 3):
        name = rows[at][0]
        lines = [f"Error {seen[name]}", "  at f", "  at g"]
        assert rows[at : at + 3] == [f"{name} | {line}" for line in lines]
        seen[name] += 1

    written = "".join(f"Error {i}\n  at f\n  at g\n" for i in range(count))
    for name in names:
        assert seen[name] == count
        assert Path(f"braid-logs/{name}.out.log").read_text() == written


run_tests(globals())
