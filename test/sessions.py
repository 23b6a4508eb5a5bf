#!/usr/bin/env python3
"""Checks what a stop does to each process in a command's session, and to those outside it."""
import signal
from pathlib import Path

from helpers import is_gone, start, take_number

# A service that takes a moment to save its work.
Path("db").write_text("""
exec 2>/dev/null
save() { trap '' INT TERM; sleep 0.3; echo "saved after $1"; exit 0; }
trap 'save INT' INT
trap 'save TERM' TERM
echo $$ > pid
for _ in $(seq 300); do sleep 0.1; done
""")


def stop_db(line, kind, grace="1h", log="braid-logs/a.out.log"):
    """Stops a command that starts db, and returns what db had written when braid ended."""
    runner = start(f"--grace={grace}", f"a: {line}")
    pid = take_number("pid")
    runner.send_signal(kind)
    assert runner.wait(timeout=20) == -kind
    assert is_gone(pid), line
    return Path(log).read_text()


def test_db_in_another_group_is_asked():
    for line in "timeout 30 sh db; true", "bash -c 'set -m; sh db & wait'":
        assert stop_db(line, signal.SIGINT) == "saved after INT\n"
        assert stop_db(line, signal.SIGTERM) == "saved after TERM\n"


for name, test in list(globals().items()):
    if name.startswith("test_"):
        test()
