#!/usr/bin/env python3
"""Checks what a stop does to each process in a command's session, and to those outside it."""
import itertools
import os
import resource
import shlex
import signal
import sys
import time
from pathlib import Path

from helpers import is_gone, run_tests, start, state, take_number, wait_until

resource.setrlimit(resource.RLIMIT_CORE, (0, 0))  # SIGQUIT would dump cores.

STOP_SIGNALS = signal.SIGINT, signal.SIGTERM, signal.SIGHUP, signal.SIGQUIT

# Each kind of place that a process can have in a session, by name.
PLACES = {
    "-".join(place): place
    for place in itertools.product(["together", "apart"], ["child", "orphan"], ["piped", "redirected"])
}

# A service that takes a moment to save its work.
Path("db").write_text("""
exec 2>/dev/null
save() { trap '' INT TERM; sleep 0.3; echo "saved after $1"; exit 0; }
trap 'save INT' INT
trap 'save TERM' TERM
echo $$ > pid
for _ in $(seq 300); do sleep 0.1; done
""")


def stop_db(line, kind, grace="1h", log="braid-logs/a.out.log"):
    """Stops a command that starts db, and returns what db had written when braid ended."""
    runner = start(f"--grace={grace}", f"a: {line}")
    pid = take_number("pid")
    time.sleep(0.1)  # A subshell that started db has exited by now.
    runner.send_signal(kind)
    assert runner.wait(timeout=20) == -kind
    assert is_gone(pid), line
    return Path(log).read_text()


def test_db_in_another_group_is_asked():
    for line in "timeout 30 sh db; true", "bash -c 'set -m; sh db & wait'":
        assert stop_db(line, signal.SIGINT) == "saved after INT\n"
        assert stop_db(line, signal.SIGTERM) == "saved after TERM\n"


def test_db_is_waited_for_after_its_command_has_ended():
    for db in "sh db", "timeout 30 sh db":
        line = f"({db} > log 2>&1 &); exec sleep 30"
        assert stop_db(line, signal.SIGTERM, log="log") == "saved after TERM\n"


def test_stubborn_db_is_killed_after_its_command_has_ended():
    line = "(trap '' INT TERM; sh db > log 2>&1 &); exec sleep 30"
    assert stop_db(line, signal.SIGTERM, grace="1s", log="log") == ""


def test_background_db_gets_sigterm_after_ctrl_c():
    for line in "sh db & wait", "sh db & sleep 30":
        assert stop_db(line, signal.SIGINT, grace="3s") == "saved after TERM\n"
    line = "(sh db > log 2>&1 &); sleep 30"
    assert stop_db(line, signal.SIGINT, grace="3s", log="log") == "saved after TERM\n"


def test_slow_cleanup_is_not_interrupted():
    """It ignores SIGINT only once it has heard it, and so does the `sleep` that it then starts."""
    clean_up = 'trap "" INT; sleep 3 && echo saved; exit 0'
    line = f"trap '{clean_up}' INT; echo $$ > pid; for _ in $(seq 300); do sleep 0.1; done"
    assert stop_db(line, signal.SIGINT, grace="5s") == "saved\n"


def test_process_under_timeout_is_paused():
    runner = start("a: timeout 30 sh -c 'echo $$ > pid; exec sleep 30'; true")
    pid = take_number("pid")
    runner.send_signal(signal.SIGTSTP)
    wait_until(lambda: state(runner.pid) == "T" and state(pid) == "T")
    runner.send_signal(signal.SIGCONT)
    wait_until(lambda: state(pid) != "T")
    runner.terminate()
    assert runner.wait(timeout=20) == -signal.SIGTERM and is_gone(pid)


def service(name, *arguments):
    return shlex.join([sys.executable, str(Path(__file__).with_name("service.py")), name, *arguments])


def start_services(grace, services):
    """Runs each service in a command of its own. Returns braid, and the services' numbers."""
    Path("finish").unlink(missing_ok=True)
    commands = [f"{name}: {service(name, *how)}; exec sleep 60" for name, how in services.items()]
    runner = start(f"--grace={grace}", *commands)
    return runner, [take_number(f"{name}.pid") for name in services]


def heard(name):
    return Path(f"{name}.heard").read_text().split()


def test_every_process_is_asked_once():
    for kind in STOP_SIGNALS:
        runner, pids = start_services("1h", PLACES)
        runner.send_signal(kind)
        wait_until(lambda: all(heard(name) for name in PLACES))
        time.sleep(0.1)
        Path("finish").touch()
        # The runtime sends itself the signal and then exits, which can outrun SIGQUIT alone.
        assert runner.wait(timeout=20) == -kind or (kind, runner.returncode) == (signal.SIGQUIT, 131)
        assert all(map(is_gone, pids))
        for name in PLACES:
            assert heard(name) == [kind.name, "saved"], (name, heard(name))


def test_every_paused_process_is_asked_once():
    """Linux sends SIGHUP to a group that's still paused when it loses its parent."""
    runner, pids = start_services("1h", PLACES)
    for pid in pids:
        os.kill(pid, signal.SIGSTOP)
    wait_until(lambda: all(state(pid) == "T" for pid in pids))
    Path("finish").touch()
    runner.terminate()
    assert runner.wait(timeout=20) == -signal.SIGTERM
    assert all(map(is_gone, pids))
    for name in PLACES:
        assert heard(name) == ["SIGTERM", "saved"], (name, heard(name))


def test_a_stop_lasts_as_long_as_any_process():
    """Each place gets a run of its own, so that no other keeps braid waiting."""
    for (name, place), ending in itertools.product(PLACES.items(), ["saves", "grace", "ctrl-c"]):
        runner, [pid] = start_services("400ms" if ending == "grace" else "1h", {name: place})
        began = time.monotonic()
        runner.send_signal(signal.SIGINT)
        if ending == "grace":
            wait_until(lambda: is_gone(pid) or runner.poll() is not None)
            assert time.monotonic() - began >= 0.4, name
        else:
            wait_until(lambda: heard(name))
            time.sleep(0.4)
            assert runner.poll() is None and not is_gone(pid), (name, ending)
        if ending == "saves":
            Path("finish").touch()
        if ending == "ctrl-c":
            runner.send_signal(signal.SIGINT)
        shown = runner.communicate(timeout=20)
        assert is_gone(pid), (name, ending)
        assert ("saved" in heard(name)) == (ending == "saves"), (name, ending)
        assert shown == (f"{name} * ended by SIGINT\n".encode(), b""), shown
        assert runner.returncode == -signal.SIGINT


def test_process_that_keeps_replacing_itself_is_waited_for_and_killed():
    """A look at /proc can miss both the old process and the new one. Each adds a byte to a file."""
    Path("hop").write_text('trap "" TERM; echo >> hops; [ $1 = 0 ] || sh hop $(($1 - 1)) &')
    hops = Path("hops")
    for option in "+m", "-m":
        hops.write_text("")
        line = f"bash -c 'set {option}; sh hop 20000 &' > /dev/null 2>&1; exec sleep 60"
        runner = start("--grace=500ms", f"a: {line}")
        wait_until(lambda: hops.stat().st_size > 10)
        began = time.monotonic()
        runner.terminate()
        assert runner.wait(timeout=20) == -signal.SIGTERM
        assert time.monotonic() - began >= 0.5
        count = hops.stat().st_size
        time.sleep(0.2)
        assert hops.stat().st_size == count


def test_nothing_outside_the_covered_sessions_is_touched():
    Path("finish").unlink(missing_ok=True)
    detached = "orphan", "redirected"
    lines = {
        "daemon": f"setsid {service('daemon', 'together', *detached)}; echo $$ > pid; sleep 60",
        "left": service("left", "together", *detached),
        "left-apart": service("left-apart", "apart", *detached),
    }
    names = [*lines, "stranger"]
    os.system(service("stranger", "together", *detached))
    runner = start("--grace=0s", *(f"{name}: {line}" for name, line in lines.items()))
    pids = [take_number(f"{name}.pid") for name in names]
    take_number("pid")
    for _ in "left", "left-apart":
        assert runner.stdout.readline().endswith(b" * exited with 0\n")
    runner.send_signal(signal.SIGTSTP)
    wait_until(lambda: state(runner.pid) == "T")
    assert all(state(pid) != "T" for pid in pids)
    runner.send_signal(signal.SIGCONT)
    runner.terminate()
    assert runner.wait(timeout=20) == -signal.SIGTERM
    Path("finish").touch()
    wait_until(lambda: all(map(is_gone, pids)))
    for name in names:
        assert heard(name) == ["saved"], name


def test_session_number_is_not_freed_during_a_stop():
    """If the shell were collected, a stranger's session could get its number."""
    runner, [pid] = start_services("1h", {"a": PLACES["apart-orphan-redirected"]})
    runner.terminate()
    assert runner.stdout.readline() == b"a * ended by SIGTERM\n"
    assert state(os.getsid(pid)) == "Z"
    Path("finish").touch()
    assert runner.wait(timeout=20) == -signal.SIGTERM


def check_pause(runner, pids):
    runner.send_signal(signal.SIGTSTP)
    wait_until(lambda: all(state(pid) == "T" for pid in [runner.pid, *pids]))
    runner.send_signal(signal.SIGCONT)
    wait_until(lambda: all(state(pid) in "RS" for pid in pids))
    time.sleep(0.1)  # braid listens for Ctrl-Z again once it has continued them all.


def test_every_process_is_paused_and_goes_on():
    """The second pause comes during a stop, when some of the commands have ended."""
    runner, pids = start_services("1h", PLACES)
    check_pause(runner, pids)
    runner.terminate()
    wait_until(lambda: all(heard(name) for name in PLACES))
    assert runner.stdout.readline().endswith(b" * ended by SIGTERM\n")
    check_pause(runner, pids)
    Path("finish").touch()
    assert runner.wait(timeout=20) == -signal.SIGTERM
    for name in PLACES:
        assert heard(name) == ["SIGTERM", "saved"], (name, heard(name))


def test_shells_with_job_control_do_not_notice_a_pause():
    """If one saw its job paused, its `wait` would return, and it would end the job as it exited."""
    line = "echo $$ > pid; exec sleep 60"
    for _ in range(4):
        line = f"set -m; bash -c {shlex.quote(line)} & wait; echo noticed"
    runner = start(f"a: exec bash -c {shlex.quote(line)} 2>/dev/null")
    pid = take_number("pid")
    for _ in range(10):
        check_pause(runner, [pid])
    assert Path("braid-logs/a.out.log").read_text() == ""
    runner.terminate()
    assert runner.wait(timeout=20) == -signal.SIGTERM and is_gone(pid)


run_tests(globals())
