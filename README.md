# braid

Runs several commands together on one screen, on Linux. It puts a name on every line, keeps stack
traces in one piece, collapses progress bars, keeps each command's colors to itself, and takes turns
when one floods. Each command's exact bytes go to its logs.

Build it with `stet release -o out/braid`, and put out/ on your PATH.

    $ braid 'web: printf Starting; sleep 1; echo " done"' 'db: sleep 0.5; echo no >&2; exit 4' | cat
    web ~ Starting
    db  ! no
    db  * exited with 4
    web | Starting done
    web * exited with 0

Each argument is a line for `/bin/sh`, after an optional `NAME:`. The mark says what a row is:

| Mark | Row |
|-|-|
| `\|` | a line of standard output |
| `!` | a line of standard error |
| `~` | an unfinished line, which is shown again, whole, if it ends |
| `+` | part of a line of over 65,536 characters, which goes on in that pipe's next row |
| `*` | a note from braid |

Lines that belong together are shown in one piece. An indented line stays with the line above it, and
so does any line that arrives within 10 ms of the line before it on the same pipe. So a crash report
that's written in one go stays whole, whatever it says. Lines that only their timing joins may be parted
once their run has 8 KiB of rows, or once its first line has waited `--wait`, so a steady talker isn't
held back for longer than that. A stack trace in such a run isn't cut there, and a report that's over
within 100 ms waits with its last line.

A pipe that floods is slowed to the screen's pace. The same command's other pipe isn't, so its lines are
behind only what's already waiting for the screen, and the other commands' turns.

On a terminal, unfinished lines stay at the bottom and are redrawn in place. Elsewhere, one that keeps
changing gets a new row each second.

| Option | Default | Meaning |
|-|-|-|
| `--logs FOLDER` | `braid-logs` | where NAME.out.log and NAME.err.log go, replacing the last run's |
| `--wait TIME` | `200ms` | how long to wait for the rest of a line or a stack trace |
| `--grace TIME` | `5s` | how long the commands get to stop before they're killed |
| `--color auto\|always\|off` | `auto` | `auto` shows colors on a terminal, unless NO_COLOR is set |

It runs until every command has ended. Ctrl-C stops them all, a second Ctrl-C kills them, and Ctrl-Z
pauses them. It exits with 0 if they all succeeded, 1 if one didn't, 2 if it couldn't begin, 3 if a log
or the screen is incomplete, and 141 if its reader went away. After a signal, it ends by that signal.

The commands write to pipes, so many will drop their colors or buffer their output unless you ask, as
with `FORCE_COLOR=1` or `PYTHONUNBUFFERED=1`. NOTES.md has the finer rules.

## What's proved
- Every command with text ready for the screen has one place in line. Each turn goes to the first in
  line and moves everyone else up, and nobody loses their place however much another command adds.
- A turn holds one command's oldest blocks of rows, whole and in order, and is at most 8 KiB unless
  it's a single block.
- The bytes that are counted as waiting in line for a pipe are exactly that pipe's own, with braid's
  notes counted as errors. Using that count to decide which pipes to read is only tested.
- Whatever a command writes, a row that's made from it is one line: it ends with a newline, and has no
  other newline or carriage return.
- Each piece that's given to a log is passed to its file unchanged, once. A failed write is reported to
  the caller, and that log is never added to again.

## What's only tested
- That each pipe's bytes reach the right log and the right name, and that a quiet command's pipe is
  read during a flood. The built program is tested with random bytes, six kinds of flood and a stuck
  screen, and the simulated one with a failing disk.
- That while one of a command's pipes floods, the other is in line for the screen after its usual wait,
  on a fast, slow or stuck screen.
- That finished lines are the same whatever the timing, which is compared with a plain model.
- Which lines stay together, and how long a steady talker is held, for generated text and timing.
- Recognizing traces, the waits, unfinished lines, redraws, colors, and the rows at a terminal's bottom.
- Stopping and pausing real processes.

That a shown character is never a control character is part of its type, which is checked at run time
as the bytes are decoded.
