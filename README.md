# braid

Runs several commands together on one screen, on Linux. It puts a name on every line, keeps stack
traces in one piece, collapses progress bars, keeps each command's colors to itself, and takes turns
when one floods. Each command's exact bytes go to its logs.

Build it with `stet release -o out/braid`, and put out/ on your PATH.

    $ braid 'web: printf Starting; sleep 1; echo " done"' 'db: sleep 0.5; echo no >&2; exit 4' | cat
    web ~ Starting
    db  ! no
    db  * exited with 4
    web | Starting done
    web * exited with 0

Each argument is a line for `/bin/sh`, after an optional `NAME:`. The mark says what a row is:

| Mark | Row |
|-|-|
| `\|` | a line of standard output |
| `!` | a line of standard error |
| `~` | an unfinished line, which is shown again, whole, if it ends |
| `+` | part of a line of over 65,536 characters, which goes on in that pipe's next row |
| `*` | a note from braid |

Lines that belong together are shown in one piece. An indented line stays with the line above it, and
so does any line that arrives within 10 ms of the line before it on the same pipe. So a crash report
that's written in one go stays whole, whatever it says. Lines that only their timing joins may be parted
once their run has 8 KiB of rows, or once its first line has waited `--wait`, so a steady talker isn't
held back for longer than that. A stack trace in such a run isn't cut there, and a report that's over
within 100 ms waits with its last line.

A pipe that floods is slowed to the screen's pace. The same command's other pipe isn't, so its lines are
behind only what's already waiting for the screen, and the other commands' turns.

On a terminal, unfinished lines stay at the bottom and are redrawn in place. Elsewhere, one that keeps
changing gets a new row each second.

| Option | Default | Meaning |
|-|-|-|
| `--logs FOLDER` | `braid-logs` | where NAME.out.log and NAME.err.log go, replacing the last run's |
| `--wait TIME` | `200ms` | how long to wait for the rest of a line or a stack trace |
| `--grace TIME` | `5s` | how long the commands get to stop before they're killed |
| `--color auto\|always\|off` | `auto` | `auto` shows colors on a terminal, unless NO_COLOR is set |

It runs until every command has ended. Ctrl-C stops them all, a second Ctrl-C kills them, and Ctrl-Z
pauses them. It exits with 0 if they all succeeded, 1 if one didn't, 2 if it couldn't begin, 3 if a log
or the screen is incomplete, and 141 if its reader went away. After a signal, it ends by that signal.

The commands write to pipes, so many will drop their colors or buffer their output unless you ask, as
with `FORCE_COLOR=1` or `PYTHONUNBUFFERED=1`. NOTES.md has the finer rules.

## Stopping
Each command runs in a session of its own, and its processes are all those in that session, whatever
their group, parent or output. A stop covers each command that hadn't ended when it began.
1. braid sends its signal to each of those processes, once.
2. At half of `--grace`, any that was set to ignore the signal when the stop began gets SIGTERM. A shell's
   background jobs ignore Ctrl-C, so that's when db hears of it in `db & npm start`.
3. braid ends as soon as they've all gone. When `--grace` is over, or at a second Ctrl-C, it kills the rest.

Ctrl-Z pauses the same processes, and they go on when braid does.

**The session is the limit.** A process that has made its own, as by `setsid`, isn't asked or paused, and
nor is whatever was left by a command that ended before the stop. These run on, unless they lose their
parent during the stop, when they may be killed with the rest. So to start something that's meant to stay,
give it its own session, no parent and none of braid's pipes:

    $ braid 'web: setsid -f db > db.log 2>&1; npm start'

## What's proved
**Rows.** These go by a small model of a terminal, src/viewer.stet.
- Whatever a command writes, a row that's made from it is one line. It shows the command's name, the
  mark and all of the line's characters, in order, and nothing else.
- A row leaves no color or attribute behind, and if its name isn't colored it has no escape sequence.
- No two commands share a name, and each command's process, logs and rows go by the same one.

The proofs start from a line's characters. Decoding the bytes into those, with their colors and
redraws, is only tested.

**From a pipe to the screen.**
- Each piece that's read goes once to its own pipe's decoder, except for what's still in a pipe when
  a stop gives up on it, which is only logged.
- A line gets one row at its newline, with its pipe's mark, or a `+` row when it's too long to take
  more. Waiting never ends a line or changes it, and can only add a `~` row.
- While rows are held in groups and runs, none is lost, repeated or reordered. When a pipe closes, none
  stays held back, and a last line with no end is marked `~`, unless it's blank.
- A command's turns hold its own two pipes' rows, each pipe's in order, and braid's notes about it,
  and nothing else. They never end inside a row, and a turn that's taken is in the next frame, whole.
- Every command with text in line for the screen has one place there. Each turn goes to the first in
  line and moves everyone else up, and nobody loses their place however much another command adds.
- A turn holds one command's oldest blocks of rows, whole and in order, and is at most 8 KiB unless
  it's a single block.

The proofs end at the frame, which is the text to write next. Writing it is only tested. So is when
things happen: that a pipe does get read, and that held rows are let go after their wait.

**Logs.**
- All that's read from a pipe is given to that pipe's own NAME.out.log or NAME.err.log, once and in
  order, and nothing else is. Each piece is passed to the file unchanged.
- After a failed write, that log is never added to again, so it has no gap. A failed write or read
  marks the run as incomplete for good. Its exit code is then 3, unless it ends by a signal.

The proofs end at the calls to the system. That a log starts empty, that a pipe is read to its end, that
the file then has those bytes, and that its removal is noticed, are only tested.

**Stopping.**
- Of the processes in /proc, only one that was read as being in a covered session is signaled, alone or
  with its group.
- The step that kills the sessions does so exactly when the timetable says that the grace period is over.
  No repeated signal but Ctrl-C shortens that period.
- However long braid is held up, the timetable allows at least nine rounds of killing before it gives up
  on a command.

Which sessions are covered, reading /proc, that every process is asked and has gone in the end, which
orphans are killed, and leaving a Ctrl-Z pause out of `--grace`, are only tested.

**Memory.**
- A pipe with 64 KiB of its own rows in line for the screen isn't read until `--grace` is over, and one
  with 8 MiB is read only for its log.
- Whatever a pipe is flooded with, and however slow the screen is, its rows that are held or in line
  come to at most 33 MiB, plus 17 KiB for each character of the padded name. What's kept of an
  unfinished line or an unfinished escape sequence has a limit too.

That limit is loose, to allow for the longest lines with a new color for each character. It counts bytes
of text, and leaves out the lists' spare room, braid's notes, the rows at a terminal's bottom and the
frame that's being written. What the process really takes is only measured.

## What's only tested
- Decoding, tabs and redraws, whose words are compared with a simulated terminal's, and that each
  character has the color that it would have if its pipe had the terminal to itself.
- That the log files have the exact bytes, and that a quiet command's pipe is read during a flood. The
  built program is tested with random bytes, floods and a stuck screen, and the simulated one with three
  commands writing at once and with a failing disk.
- That the built program stays under 32 MiB in each of five costly floods, with a stuck screen.
- That while one of a command's pipes floods, the other is in line for the screen after its usual wait,
  on a fast, slow or stuck screen.
- That finished lines are the same whatever the timing, which is compared with a plain model.
- Which lines stay together, and how long a steady talker is held, for generated text and timing.
- Recognizing traces, the waits, and when an unfinished line is shown.
- That a redraw at a terminal's bottom never erases a finished line or leaves a stale row, for generated
  text with wide characters, narrow windows and resizes. That's on one simulated terminal. It doesn't
  cover a resize between measuring the window and writing the frame, or how others rewrap their rows:
  tmux can leave a stale `~` row when its window shrinks.
- Stopping and pausing real processes, including with full pipes of up to 1 MiB and a stuck screen, and with
  a process at each kind of place in a session. Who gets SIGTERM at half of `--grace` is also tested with
  generated processes in a simulated /proc.

That a shown character is never a control character is part of its type, which is checked at run time
as the bytes are decoded.
