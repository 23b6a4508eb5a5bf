#!/usr/bin/env python3
"""Runs real commands with --tty."""
import fcntl
import os
import resource
import signal
import struct
import subprocess
import sys
import termios
from pathlib import Path

from helpers import PROGRAM, run_tests, start, state, take_number, wait_until


def run(*arguments, **options):
    done = subprocess.run([PROGRAM, "--tty", *arguments], capture_output=True, timeout=60, **options)
    return done.returncode, done.stdout.decode()


def log(name):
    return Path(f"braid-logs/{name}.log").read_bytes()


def set_size(terminal, rows, columns):
    fcntl.ioctl(terminal, termios.TIOCSWINSZ, struct.pack("4H", rows, columns, 0, 0))


def start_in_window(rows, columns, *arguments, term="xterm"):
    """Returns braid, and the window that's its controlling terminal."""
    window, screen = os.openpty()
    set_size(window, rows, columns)
    runner = subprocess.Popen(
        [PROGRAM, "--tty", *arguments],
        stdout=screen,
        env={**os.environ, "TERM": term},
        start_new_session=True,
        preexec_fn=lambda: fcntl.ioctl(1, termios.TIOCSCTTY, 0),
    )
    os.close(screen)
    return runner, window


def test_only_the_outputs_are_terminals():
    Path("probe.sh").write_text("""
        for n in 0 1 2; do
          if [ -t $n ]; then echo "$n is a terminal"; else echo "$n is no terminal"; fi
        done
        read -r line || echo "no input"
        (: < /dev/tty) 2>/dev/null || echo "can't ask"
        sleep 1
        echo oops >&2
        exit 3
    """)
    assert run("a: : > /dev/stderr; sh probe.sh") == (
        1,
        "a | 0 is no terminal\na | 1 is a terminal\na | 2 is a terminal\n"
        "a | no input\na | can't ask\na ! oops\na * exited with 3\n",
    )


def test_output_is_not_buffered():
    shown = "a | first\nb | second\nb * exited with 0\na * exited with 0\n"
    assert run("a: (echo first; sleep 2) | grep first", "b: sleep 1; echo second") == (0, shown)


def test_pipes_sizes_and_variables():
    probe = "if [ -t 1 ] || [ -t 2 ]; then stty size <&1; stty size <&2; else echo pipes; fi; env >&2"
    variables = {**os.environ, "PAGER": "less", "GIT_PAGER": "more"}
    assert run("--pipes", "db", f"db: {probe}", f"website: {probe}", env=variables)[0] == 0
    assert log("db.out") == b"pipes\n"
    assert log("website.out") == b"24 70\n24 70\n"
    differences = set(log("db.err").splitlines()) ^ set(log("website.err").splitlines())
    assert differences == {b"PAGER=less", b"GIT_PAGER=more", b"PAGER=cat", b"GIT_PAGER=cat"}
    assert b"PAGER=cat" not in log("db.err")


def test_terminals_fit_the_window():
    for term in "xterm", "dumb":
        runner, _ = start_in_window(40, 100, "a: stty size <&1", "web: stty size <&2", term=term)
        assert runner.wait(timeout=20) == 0
        assert log("a.out") == log("web.out") == b"40 94\n"


def test_resize_reaches_each_process_after_both_terminals():
    """The second resize comes while braid is stopped."""
    Path("watch.py").write_text("""if True:
        import os, signal, sys
        signal.pthread_sigmask(signal.SIG_BLOCK, [signal.SIGWINCH])
        os.system(f"echo 0 > {sys.argv[1]}")
        while signal.sigtimedwait([signal.SIGWINCH], 60):
            print(*os.get_terminal_size(1), *os.get_terminal_size(2))
    """)
    watch = f"{sys.executable} watch.py"
    commands = f"a: {watch} a; true", f"b: timeout 60 {watch} b; true", f"c: {watch} c &", f"p: {watch} p"
    for term in "xterm", "dumb":
        runner, window = start_in_window(24, 80, "--pipes=p", *commands, term=term)
        for name in "abcp":
            take_number(name)
        set_size(window, 50, 120)
        wait_until(lambda: all(log(f"{name}.out") == b"116 50 116 50\n" for name in "abc"))
        runner.send_signal(signal.SIGSTOP)
        set_size(window, 5, 10)
        runner.send_signal(signal.SIGCONT)
        wait_until(lambda: all(log(f"{name}.out") == b"116 50 116 50\n20 5 20 5\n" for name in "abc"))
        runner.terminate()
        assert runner.wait(timeout=20) == -signal.SIGTERM
        assert b"Traceback" not in log("p.err")


def test_logs_are_exact_when_commands_exit_at_once():
    odd = b"a\nb\r\n\tc\x00\x03\x04\x13\x1a\xff\x1b[2Ano end"
    long = os.urandom(200_000) + odd
    Path("odd").write_bytes(odd)
    Path("long").write_bytes(long)
    names = [f"c{number}" for number in range(30)]
    assert run(*(f"{name}: cat odd >&2; exec cat long" for name in names))[0] == 0
    for name in names:
        assert (log(f"{name}.out"), log(f"{name}.err")) == (long, odd)


def test_command_lasts_as_long_as_its_terminals_and_its_shell():
    assert run("a: (sleep 0.3; echo late) &") == (0, "a | late\na * exited with 0\n")
    assert run("a: exec >&- 2>&-; sleep 0.3; exit 4") == (1, "a * exited with 4\n")


def test_service_is_paused_and_stopped():
    service = "import os, time; print('ready'); os.system('echo $PPID > pid'); time.sleep(60)"
    runner = start("--tty", f'a: exec {sys.executable} -c "{service}"')
    pid = take_number("pid")
    runner.send_signal(signal.SIGTSTP)
    wait_until(lambda: state(runner.pid) == "T" and state(pid) == "T")
    runner.send_signal(signal.SIGCONT)
    wait_until(lambda: state(pid) != "T")
    runner.terminate()
    assert runner.communicate(timeout=20) == (b"a | ready\na * ended by SIGTERM\n", b"")
    assert log("a.out") == b"ready\n"


def test_full_terminal_is_logged_behind_a_stuck_screen():
    Path("fill.py").write_text("""if True:
        import os, select, time
        os.set_blocking(1, False)
        written = 0
        while select.select([], [1], [], 0.5)[1]:
            written += os.write(1, b"\\n" * 1000)
        os.system(f"echo {written} > count")
        time.sleep(60)
    """)
    runner = start("--tty", "--grace=0s", f"a: exec {sys.executable} fill.py")
    count = take_number("count")
    runner.terminate()
    assert runner.wait(timeout=20) == -signal.SIGTERM
    assert log("a.out") == b"\n" * count
    assert runner.stderr.read() == b""


def test_others_run_when_terminals_run_out():
    """The logs take 40 of the descriptors, and the terminals would take 40 more."""
    commands = [f"c{number:02}: echo hi" for number in range(20)]
    code, shown = run(*commands, preexec_fn=lambda: resource.setrlimit(resource.RLIMIT_NOFILE, (75, 75)))
    started = shown.count(" * exited with 0\n")
    assert code == 1 and 0 < started == shown.count(" | hi\n"), shown
    assert shown.count(" * couldn't start: ") == 20 - started


run_tests(globals())
