# braid

braid runs several commands at once, such as a web server and its database, and keeps their output readable on one
screen. It puts a name on every line, keeps stack traces in one piece, collapses progress bars, keeps each
command's colors to itself, and takes turns when one floods. It also saves each command's exact output in logs.
It runs on Linux.

## Running it
Build braid in this folder, which takes a few minutes because it checks the proofs and runs the tests:

    $ stet release -o out/braid

Then give it one argument for each command. An argument is a line for `/bin/sh`, after an optional `NAME:`.

    $ out/braid 'web: printf Starting; sleep 2; echo " done"' 'db: sleep 1; echo no >&2; exit 4' | cat
    web ~ Starting
    db  ! no
    db  * exited with 4
    web | Starting done
    web * exited with 0
    $ cat braid-logs/web.out.log
    Starting done

The `| cat` keeps every row in view. On a terminal, unfinished lines such as `Starting` stay at the bottom and are
redrawn in place. Elsewhere, one that keeps changing gets a new row each second. The mark after a name says what
the row is:

| Mark | Row |
|-|-|
| `\|` | a line of standard output |
| `!` | a line of standard error |
| `~` | an unfinished line, which is shown again, whole, if it ends |
| `+` | part of a line of over 65,536 characters, which goes on in that pipe's next row |
| `*` | a note from braid |

braid runs until every command has ended, even if one fails. Ctrl-C stops them all, a second Ctrl-C kills them, and
Ctrl-Z pauses them. braid exits with 0 if they all succeeded, 1 if one didn't, 2 if it couldn't begin, 3 if a log or
the screen is incomplete, and 141 if its reader went away. After a signal, it ends by that signal.

| Option | Default | Meaning |
|-|-|-|
| `--logs FOLDER` | `braid-logs` | where NAME.out.log and NAME.err.log go, replacing the last run's |
| `--wait TIME` | `200ms` | how long to wait for the rest of a line or a stack trace |
| `--grace TIME` | `5s` | how long the commands get to stop before they're killed |
| `--color auto\|always\|off` | `auto` | `auto` shows colors on a terminal, unless NO_COLOR is set |
| `--tty` | | gives the commands terminals instead of pipes |
| `--pipes NAME` | | keeps that command on pipes under `--tty`, and may be repeated |
| `--recap N` | | at the end, shows each failed command's last N lines again, for N from 1 to 100 |

The next sections describe each feature, and NOTES.md has the finer rules.

## Stack traces and floods
Lines that belong together are shown in one piece. An indented line stays with the line above it, and so does any
line that arrives within 10 ms of the line before it on the same pipe. So a crash report that's written in one go
stays whole, whatever it says. Lines that only their timing joins may be parted once they make 8 KiB of rows, or once
the first has waited `--wait`, so a command that talks steadily isn't held back for longer than that. A stack
trace among them isn't cut there.

A pipe that floods is slowed to the screen's pace. The same command's other pipe isn't, so its lines are behind
only what's already waiting for the screen, and the other commands' turns.

## Recaps
With `--recap N`, once everything else has been shown, each command that ended in any way but exiting with 0
gets a recap, in the order that you gave the commands. With `--recap 2`, a run might end:

    db  * recap: exited with 4
    db  | connecting
    db  ! refused

- The lines are its last N from output and errors together, in the order they were shown, with the same marks
  and colors. A `+` row counts as a line. Notes don't, and nor do the `~` rows of a line that went on to change or end.
- A line that never ended counts once, unless it's blank, with its last text and the `~` mark. Such lines come
  last, the output's before the errors'.
- If the first of the N is inside a stack trace, the recap begins at that trace's first line, and so has more
  than N. A trace here is one pipe's lines that are kept together for their text, such as indented and blank ones,
  and not for their timing alone. One that was cut, by a wait or at 256 KiB of rows, counts from the cut.
- After a stop, only the commands that had failed before it began get one.
- It changes no log, no exit code and no earlier row, even if the screen is lost during the recaps.

braid keeps N rows of each command for this, and at most three traces beside them. A hundred of the longest rows
take about 7 MiB in plain ASCII, and took 470 MiB when every character changed its colors.

## Terminals
On pipes, many commands drop their colors and progress bars, or buffer their output. With `--tty`, each
command's output and errors go to two terminals of its own, and all that this page says of a pipe goes for
those. Its input is still empty, and it has no controlling terminal.
- Each is as high as your window, and as wide as what's left beside the name and the mark, but at least 20
  columns. Without a window, braid assumes one of 24 by 80. When your window changes they do too, and then
  the command's processes get SIGWINCH.
- These commands get `PAGER=cat` and `GIT_PAGER=cat`, since a pager would wait forever.
- The terminals change no byte, so the logs are exact.

Use `--pipes` for a program that draws the whole screen, or that waits for an answer from its terminal, since none
comes.

## Displays of several lines
braid follows each stream's moves up and down (`ESC[nA`, `B`, `E` and `F`) and its erasing downward (`ESC[J`),
on pipes too. A move stops at the stream's first line, at its lowest so far, and at 100 lines above that.

After a move up, each line that the stream writes is *live*. It's shown as an unfinished line, with its latest
text, even after its newline. Lines that were finished before keep their rows, so you're left with a display's
first version and its last. Live lines are finished from the top down:
- at the first newline after a move up, those above the line that it ends
- after 2 seconds without a move up, those above the cursor, and then newlines finish lines again
- when the stream closes, those above the cursor, while the rest end as `~` rows unless they're blank
- any that no move can reach, and the oldest of those that have over 65,536 characters between them.

## Stopping
Each command runs in a session of its own, and its processes are all those in that session, whatever
their group, parent or output. A stop covers each command that hadn't ended when it began.
1. braid sends its signal to each of those processes, once.
2. At half of `--grace`, any that was set to ignore the signal when the stop began gets SIGTERM. A shell's
   background jobs ignore Ctrl-C, so that's when db hears of it in `db & npm start`.
3. braid ends as soon as they've all gone. When `--grace` is over, or at a second Ctrl-C, it kills the rest.
   If something else began the stop, such as `| head` or a SIGTERM, it still takes two.

Ctrl-Z pauses the same processes, and they go on when braid does.

At Ctrl-C, Ctrl-\ and Ctrl-Z, a terminal usually throws away the output that it hasn't shown yet, which would
join parts of two rows. So braid turns on its `noflsh` mode, and turns it off again when it ends or is paused.
Meanwhile those keys don't throw away what you've typed ahead, and the terminal's own `^C` may land anywhere.

**The session is the limit.** A process that has made its own, as by `setsid`, isn't asked or paused, and
nor is whatever was left by a command that ended before the stop. These run on, unless they lose their
parent during the stop, when they may be killed with the rest. So to start something that's meant to stay,
give it its own session, no parent and none of braid's pipes:

    braid 'web: setsid -f db > db.log 2>&1; npm start'

## Limits
- A recap can miss a command's last error, since a display's lines may be finished after it. A line that never
  ended comes last in a recap, so the other pipe's later lines can part it from its trace.
- `db & npm start` can get no recap after Ctrl-C, even if npm failed earlier, since db kept the command from
  ending. The same goes for a failed command whose output was still waiting for a slow screen.
- On a slow screen, an indented flood delays a quiet command about ten times as long as a plain one does. That
  was 4.5 s at 100 KB/s.
- A stuck screen, as under `| less`, can block a cleanup that prints until `--grace` is over and it's killed.
- A trace that replaces a display comes in pieces, and at first out of order. Any trace of over 8 KiB can be parted
  at a line that only its timing joins, such as a message's unindented second line or a note after a Python error.
- Some escape sequences aren't followed, such as `38;05;N`, `ESC M`, `ESC[H` and `ESC c`, and restoring the cursor
  doesn't restore its color. So a color can be lost or stay on, a display can show every version, and text can run
  together.
- A redraw can hide text that a terminal would keep. `\r[FAIL]` replaces its whole line, a move down from the lowest
  line stays on that line, and a display whose lines wrap moves up too far, since a line counts as one however
  wide it is. The log still has it all.
- `'test:unit: cmd'` is named `test`, and runs `unit: cmd`. A command with no name can be named after a word in a
  quoted variable, as `db` in `DEBUG="app db http" cmd`.
- Commands get no descriptor above 2, so your shell's `<(…)` can't reach them, and no variable named `STET_…`.
- Sending braid's output to one of that run's own logs spoils the log, with no warning.
- Ctrl-C can still cut a row short while braid is in the background or writes to a pipe.
- If braid is killed outright, its commands' shells die but their children run on, and your terminal
  stays in `noflsh` mode.

## What's proved
Stet's prover checks these for every input, at each release. They end where braid calls the system.
- **Rows.** A row that's made from a line shows the command's name, the mark and all of the line's characters on one
  line, and nothing else. It leaves no color behind. No two commands share a name, and each command's process, logs
  and rows go by the same one. This goes by a small model of a terminal, src/viewer.stet.
- **Lines.** Outside a display, a line gets one row at its newline, or a `+` row when it's too long, and waiting can
  only add a `~` row. In a display, no move, newline or wait loses, repeats, changes or reorders a line that has text.
  When a pipe closes, each line that's left unfinished has a `~` row, unless it's blank.
- **Turns.** While rows wait for the screen, none is lost or repeated, and each pipe's stay in order, except that a
  live line's `~` row may go ahead. The commands that have rows to show take turns, and a flood costs nobody their
  place. A turn holds whole rows of one command, and is at most 8 KiB unless its rows were held together.
- **Recaps.** A recap has only its own command's rows, unchanged. Lines that never ended come last, and unless they fill
  it, the last finished rows come before them, in order. Recaps come in the commands' order, once they've all ended and
  nothing else is left to show.
- **Logs.** All that's read from a pipe is given to that pipe's own log, once, unchanged and in order, and nothing else
  is. After a failed write the log is never added to, so it has no gap. A failed write or read makes the exit code 3,
  unless braid ends by a signal.
- **Stopping.** Of the processes that braid finds in /proc, it signals only those in the sessions that it's looking
  for, alone or with their groups. It kills a stop's sessions only when its timer says that the grace period is over,
  and no signal but a second Ctrl-C shortens that period.
- **Memory.** However a pipe is flooded, the text of its waiting rows is at most 33 MiB, plus 17 KiB for each character
  of the padded name. Once it has moved up, that's 150 MiB, plus 1.6 MiB for each. These limits are loose, and leave
  out the unfinished rows at a terminal's bottom, braid's notes, the recaps and all bookkeeping.

## What's only tested
Everything else is only tested, on a simulated machine and with real commands. That includes these:
- Bytes are decoded into the right characters, colors and redraws, and a display's cursor goes to the right line.
- The right lines are held together, so that a stack trace stays in one piece, on the screen and in a recap.
- Things happen on time, so a quiet command is heard during a flood, and an unfinished line appears after its wait.
- The rows reach the screen. A redraw at a terminal's bottom erases no finished line, and Ctrl-C joins no rows.
- A recap appears for just the commands that failed, has your N lines, misses no unended one, and changes nothing else.
- Each pipe is read to its end, its log file then has the exact bytes, and the file's removal is noticed.
- A stop covers the right sessions and orphans, asks each process, obeys `--grace` and Ctrl-C, and leaves nothing
  running.
- Ctrl-Z and all of `--tty` work as described, and your terminal's modes are put back.
- The whole program stays under 32 MiB in each of five costly floods and five costly displays, with a stuck screen.

To check it all, run `stet prove --thorough`, and then `stet test --thorough --scripts`.
