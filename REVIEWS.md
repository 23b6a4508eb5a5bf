# Reviews

## 2027-01-07, at "Say that a recap's usual memory is for plain ASCII"
I ran the built program on pipes, on a pty and in tmux: real crashes of Go, Python and Node, the progress of cargo,
git, curl and rich under `--tty`, braid inside braid, odd escape sequences, the edges of `--recap`, `--wait` and
`--grace`, 400 commands, too few descriptors, a limit on file size, a closed screen, `nohup`, an ignored SIGCHLD,
stops behind a slow screen, and 2,000 short runs with recaps. I saw no panic or hang, and no fault in `--recap`
against its ticket.

### Bugs, worst first
**1. A real stack trace of over 8 KiB is cut, and another command's lines land inside it.** Both inputs failed in
10 runs of 10, beside `'b: for i in $(seq 40); do echo tick; sleep .02; done'`.
- Go's trace of over 100 frames. Build this with `go build -trimpath -o crash`, in a module named
  `github.com/example/shop/internal/services/billing`, and run `'x: sleep .2; ./crash; sleep 1'`. It writes 9 KB
  with no pause.

      package main
      func walk(n int, name string) int { if n == 0 { panic("bad node") }; return walk(n-1, name) + 1 }
      func main() { walk(500, "x") }

  Several `b | tick` rows came between two frames of goroutine 1. The same text without Go's line
  `...N frames elided...` stayed whole.
- A chained Python trace whose first message has two lines, as database errors often do. Run
  `'x: sleep .2; python3 chain.py; sleep 1'`, which writes 11 KB.

      def f(n):
          if n == 0: raise ValueError("query failed\nSELECT 1")
          g(n - 1)
      def g(n): f(n)
      try: f(80)
      except ValueError as e: raise RuntimeError("request failed") from e

  Several `b | tick` rows came between `ValueError: query failed` and `SELECT 1`, so the final error was parted
  from its cause. With a message of one line it stayed whole.

Each should be in one piece, by SPEC.md and rule 5. README.md says that a stack trace isn't cut at a run's 8 KiB,
and NOTES.md names a goroutine's frames, and the end and the chain of a Python trace.

**2. Ctrl-C during a flood can put two commands' text on one line.** On a terminal, run
`braid 'a: yes AAAAAAAAAAAAAAAAAAAA' 'b: yes BBBBBBBBBBBBBBBBBBBB'`, and press Ctrl-C. No line should hold text from
two commands, by SPEC.md and rule 1. On a pty, 10 runs of 50 had a line like the first below, and 34 of 50 had a
mixed line when lines had 3,000 characters and the reader was slow. In tmux, with loops of `echo` for `yes`, 2 runs
of 40 did. The second line is one of those, with a's text under b's name alone.

    b | BBBBBBBBBBBB^Ca | AAAAAAAAAAAAAAAAAAAA
    b | BBBBBBBBBB^CAAAAAAAAAAAA

It never happened with `kill -INT` in place of the key, or with the terminal's `noflsh` set, in 50 runs of each.

**3. A color outlasts a restored cursor (minor).**
`braid --color always 'a: printf "\0337\033[31mred\0338plain\nnext\n"'` shows `plain` and `next` in red. They should
have no color, as in tmux: README.md says that each character has the color that it would have on its own terminal.

**4. Erasing to a line's start erases its rest too (minor).** `braid 'a: printf "hello world\033[6D\033[1K\n"'`
shows a blank row. It should keep `world`, as tmux does, since the stream neither erased it nor wrote over it (rule 12).

### For the owner to decide
Each of these follows README.md or NOTES.md, or they don't mention it. I tried each, and it could hurt a user.
- **A failure can get no recap after Ctrl-C.** With `'a: sleep 30 & echo boom; exit 4'`, the shape of
  `db & npm start`, nothing says that a failed until the stop, and then it has no recap. Nor has a command that
  exited with 4 well before the stop, if the screen was too far behind for its pipe to be read to its end.
- **A display can push the error out of a recap.** Its live lines are finished when the command ends, so they come
  after an error that was written later. With `--recap 3`,
  `'a: printf "p\nq\nr\n\033[3Ap1\nq1\nr1\n"; echo fatal >&2; sleep .05; exit 1'` recaps p1, q1 and r1, without
  `fatal`. rich's three progress bars also came after a Python trace that was written later.
- **A status that's written at a line's start takes the line's text away.**
  `printf "[    ] Starting postgres\r[FAIL]\n"` shows only `[FAIL]`, on the screen and in the recap.
- **A display with a wrapped line can erase a message above it.** Under `--tty` at 80 columns,
  `printf "s\n\033[AERROR disk full\n%0100d\n\033[2A\033[Jdone\n" 0` never shows the error. A terminal would keep it.
- **A move down from the lowest line writes over that line.** `printf "one\033[Etwo\033[Ethree\n"` shows only `three`.
- **A full reset (`ESC c`) is dropped,** so a color that was set before it stays on.
- **Commands don't get all that a shell would pass them.** Variables named `STET_…` are removed, and so are
  descriptors above 2, so `braid "a: cat "<(echo hi)` fails. Neither is written down.
- **Sending the screen to one of the run's own logs spoils that log silently.**
  `braid 'a: echo hi' > braid-logs/a.out.log` leaves rows in it, and exits with 0.
- **SIGKILL to braid leaves the commands' children running,** as the `sleep` in `'a: sleep 60; true'`.

## 2027-01-07, at "Say more exactly what's proved of traces, recaps and stops"
A second review of the same code, in places that the first left alone. I tried a quiet command's delay beside ten kinds
of flood on fast and slow screens, sockets and nonblocking pipes as the screen, what commands inherit, odd log folders,
logs that are cut or replaced in use, 70 s runs for leaks and idle CPU, a cleanup of 70 s, mixed signals, Ctrl-Z under
bash, `| head`, `| tee` and `| less`, Java's traces, and `node --test`, npm, gcc and tput under `--tty`. I saw no panic,
hang or leak, and no wrong log that went unreported.

### Bugs, worst first
**1. The first Ctrl-C kills the commands, if something else began the stop.** Save this as db.sh:

    trap 'trap "" INT TERM; sleep 3; echo saved; exit' INT TERM
    while :; do echo up; sleep .1; done

Run `braid --grace 20s 'db: exec sh db.sh' | head -1`. It shows one row and then seems to hang, since db is saving.
Press Ctrl-C once, after 1.5 s. db should get to save: rule 10 allows an early kill only if "I press Ctrl-C again", and
README.md says "a second Ctrl-C". It was killed at once, with no `saved` in its log, in 3 runs of 3 in tmux. The same
happened with no pipe, when one Ctrl-C came half a second after a SIGTERM. With `| head -1` alone, or with the Ctrl-C
alone, db saved.

**2. Two more Python traces of over 8 KiB are cut.** They're like bug 1 above, so try them on its cure. Run each as
`'x: sleep .2; python3 t.py; sleep 1'`, beside that bug's `b`. Each writes 11 KB, and should be in one piece, by SPEC.md
and rule 5. Each was cut in 10 runs of 10.

    import sys
    sys.stderr.write("\rloading 40%")
    def f(n):
        if n == 0: raise ValueError("bad row")
        g(n - 1)
    def g(n): f(n)
    f(80)

- As it stands, this is a crash during a progress bar. `b | tick` rows came between the last frame and
  `ValueError: bad row`. Without the bar, it stayed whole in 10 runs of 10.
- Take out the bar, and replace the last line with `try: f(80)` and
  `except ValueError as e: e.add_note("in users.csv"); raise`. `b | tick` rows came between the error and its note.

**3. A tab erases the text that it passes over.** `braid 'a: printf "Starting postgres\r\t\t\t[ OK ]\n"'` shows only
spaces and `[ OK ]`. It should keep `Starting postgres`, as tmux does: that's left of the new text, and the stream
neither wrote over it nor erased it (rule 12). With `\033[24C` for the tabs, it's kept. `printf "ERROR disk full\r\t\n"`
shows a blank row.

**4. A color that's written as `38;05;N` is dropped, with the rest of its sequence (minor).** With `--color always`,
`printf "\033[38;05;196mred\n"` has no color, and `printf "\033[31mred\033[48;05;21;0mplain\nnext\n"` shows `plain` and
`next` in red. tmux reads `05` as `5`, so it shows the first in red and those two words plain. README.md says that each
character has the color that it would have on its own terminal.

**5. A command can be named after a word in a variable's value (minor).** `braid 'DEBUG="app db http" true'` labels its
rows and logs `db`, and `'NODE_OPTIONS="--trace-warnings --enable-source-maps --no-deprecation" node -e 1'` is named
`--enable-source-maps`. NOTES.md says that it's named after its program, so they should be `true` and `node`.

**6. Ctrl-Z twice, on a terminal that has stalled, takes two `fg`s (minor).** Run `'a: yes' 'b: yes'` from bash on a
pty, stop reading the pty, and send Ctrl-Z twice, 5 to 150 ms apart. Read again, and type `fg`. braid and its commands
should go on. They were paused again, in 4 tries of 4. It never happened in tmux, which kept up.

### For the owner to decide
Each of these follows README.md or NOTES.md, or they don't mention it. I tried each, and it could hurt a user.
- **An indented flood keeps a quiet command waiting about ten times as long as a plain one.** On a terminal that takes
  100 KB/s, another command's error came after 4.5 s beside `yes "  at frame"`, and after 0.5 s beside `yes "at frame"`.
  At 20 KB/s, that was 26 s and 1.5 s. Three `cat`s of indented JSON made it 10 s at 100 KB/s. Rule 4 says "a short wait".
- **A stuck screen can keep a command from cleaning up.** Under `| less`, take a service that has filled its pipe, and
  whose trap is `echo saving; touch saved`. At Ctrl-C it's blocked for all of `--grace`, and is killed with nothing saved.
- **A trace that replaces a display is shown in pieces, and out of order.** Redraw two lines ten times a second, then
  write `ESC[2A ESC[J` and a trace of five lines in one go, and keep running. Off a terminal, its last three lines came
  first as `~` rows, then another command's rows, and then its first two. It came whole after 2 s. A trace of 132 lines
  never did: its first 32 finished rows came 2 s before the rest.
- **`tput cuu1` isn't followed when TERM is `tmux-256color` or `screen`.** There it's `ESC M`, so a display that
  collapses under `xterm-256color` shows every version.
- **Text is run together where a control is dropped.** `printf "10%%\033[H20%%\033[H30%%\n"` shows `10%20%30%`, and
  `printf "one\ftwo\vthree\0four\n"` shows `onetwothreefour`.
- **On a stuck screen, braid ends 5 s after `--grace`,** though NOTES.md says that it gives up after 3 s. That was 10 s
  when a log was incomplete and standard error was stuck too. A supervisor's limit has to allow for it.
