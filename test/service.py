"""service.py NAME GROUP PARENT OUTPUT

Starts a process at one kind of place in the session. That writes its number to NAME.pid and each
signal that it gets to NAME.heard, and runs until there's a file named `finish`, or for a minute.
"""
import os
import signal
import sys
import time
from pathlib import Path

name, group, parent, output = sys.argv[1:]
launcher = os.getpid()
if os.fork():
    signal.signal(signal.SIGINT, signal.SIG_DFL)
    if parent == "child":
        os.wait()
    os._exit(0)

while parent == "orphan" and os.getppid() == launcher:
    time.sleep(0.01)
if group == "apart":
    os.setpgid(0, 0)
if output == "redirected":
    for stream in 1, 2:
        os.dup2(os.open(os.devnull, os.O_WRONLY), stream)

# A process may give itself a name that looks like the fields after it in /proc.
Path("/proc/self/comm").write_bytes(b"\xff) Z 1 1 1\n(")

heard = os.open(f"{name}.heard", os.O_WRONLY | os.O_CREAT | os.O_TRUNC)
for kind in signal.SIGINT, signal.SIGTERM, signal.SIGHUP, signal.SIGQUIT:
    signal.signal(kind, lambda *_, kind=kind: os.write(heard, f"{kind.name}\n".encode()))

Path(f"{name}.pid").write_text(f"{os.getpid()}\n")
deadline = time.monotonic() + 60
while not Path("finish").exists() and time.monotonic() < deadline:
    time.sleep(0.02)
os.write(heard, b"saved\n")
