# braid

Runs several commands together on one screen, on Linux. It puts a name on every line, keeps stack
traces in one piece, collapses progress bars, keeps each command's colors to itself, and takes turns
when one floods. Each command's exact bytes go to its logs.

Build it with `stet release -o out/braid`, and put out/ on your PATH.

    $ braid 'web: printf Starting; sleep 1; echo " done"' 'db: sleep 0.5; echo no >&2; exit 4' | cat
    web ~ Starting
    db  ! no
    db  * exited with 4
    web | Starting done
    web * exited with 0

Each argument is a line for `/bin/sh`, after an optional `NAME:`. The mark says what a row is:

| Mark | Row |
|-|-|
| `\|` | a line of standard output |
| `!` | a line of standard error |
| `~` | an unfinished line, which is shown again, whole, if it ends |
| `+` | part of a line of over 65,536 characters, which goes on in that pipe's next row |
| `*` | a note from braid |

Lines that belong together are shown in one piece. An indented line stays with the line above it, and
so does any line that arrives within 10 ms of the line before it on the same pipe. So a crash report
that's written in one go stays whole, whatever it says. Lines that only their timing joins may be parted
once their run has 8 KiB of rows, or once its first line has waited `--wait`, so a steady talker isn't
held back for longer than that. A stack trace in such a run isn't cut there, and a report that's over
within 100 ms waits with its last line.

Some of a trace's lines can't be told by their text, such as the unindented second line of an error's message,
or a note after a Python error. Only their timing joins them, so a trace of over 8 KiB can be parted there.

A pipe that floods is slowed to the screen's pace. The same command's other pipe isn't, so its lines are
behind only what's already waiting for the screen, and the other commands' turns.

On a terminal, unfinished lines stay at the bottom and are redrawn in place. Elsewhere, one that keeps
changing gets a new row each second.

| Option | Default | Meaning |
|-|-|-|
| `--logs FOLDER` | `braid-logs` | where NAME.out.log and NAME.err.log go, replacing the last run's |
| `--wait TIME` | `200ms` | how long to wait for the rest of a line or a stack trace |
| `--grace TIME` | `5s` | how long the commands get to stop before they're killed |
| `--color auto\|always\|off` | `auto` | `auto` shows colors on a terminal, unless NO_COLOR is set |
| `--tty` | | gives the commands terminals instead of pipes |
| `--pipes NAME` | | keeps that command on pipes under `--tty`, and may be repeated |
| `--recap N` | | at the end, shows each failed command's last N lines again, for N from 1 to 100 |

It runs until every command has ended. Ctrl-C stops them all, a second Ctrl-C kills them, and Ctrl-Z
pauses them. It exits with 0 if they all succeeded, 1 if one didn't, 2 if it couldn't begin, 3 if a log
or the screen is incomplete, and 141 if its reader went away. After a signal, it ends by that signal.

NOTES.md has the finer rules.

## Recaps
With `--recap N`, once everything else has been shown, each command that ended in any way but exiting with 0
gets a recap, in the order that you gave the commands. With `--recap 2`, a run might end:

    db  * recap: exited with 4
    db  | connecting
    db  ! refused

- The lines are its last N from output and errors together, in the order they were shown, with the same marks
  and colors. A `+` row counts as a line. Notes don't, and nor do the `~` rows of a line that went on to change or end.
- A line that never ended counts once, unless it's blank, with its last text and the `~` mark. Such lines come
  last, the output's before the errors'.
- If the first of the N is inside a stack trace, the recap begins at that trace's first line, and so has more
  than N. A trace here is one pipe's lines that are kept together for their text, such as indented and blank ones,
  and not for their timing alone. One that was cut, by a wait or at 256 KiB of rows, counts from the cut.
- After a stop, only the commands that had failed before it began get one.
- It changes no log, no exit code and no earlier row, even if the screen is lost during the recaps.

braid keeps N rows of each command for this. A hundred of the longest take about 7 MiB in plain ASCII. If
each character changes its colors and attributes, it's far more: the costliest that was tried took 470 MiB. Beside
those it keeps at most three traces, of up to 256 KiB of rows or one line each.

## Terminals
On pipes, many commands drop their colors and progress bars, or buffer their output. With `--tty`, each
command's output and errors go to two terminals of its own, and all that this page says of a pipe goes for
those. Its input is still empty, and it has no controlling terminal.
- Each is as high as your window, and as wide as what's left beside the name and the mark, but at least 20
  columns. Without a window, braid assumes one of 24 by 80. When your window changes they do too, and then
  the command's processes get SIGWINCH.
- These commands get `PAGER=cat` and `GIT_PAGER=cat`, since a pager would wait forever.
- The terminals change no byte, so the logs are exact.

There are some limits:
- Programs that draw the whole screen are better on `--pipes`. So is one that reads an answer from its
  output's terminal, since none comes.
- A command that changes its terminal's modes, as by `stty sane`, may add carriage returns to its own log.
- If a command's first process opens one of its terminals again to read, as in `exec 3<> /dev/stderr`, Linux
  makes that its controlling terminal. It's never yours.

## Displays of several lines
braid follows each stream's moves up and down (`ESC[nA`, `B`, `E` and `F`) and its erasing downward (`ESC[J`),
on pipes too. A move stops at the stream's first line, at its lowest so far, and at 100 lines above that.

After a move up, each line that the stream writes is *live*. It's shown as an unfinished line, with its latest
text, even after its newline. Lines that were finished before keep their rows, so you're left with a display's
first version and its last. Live lines are finished from the top down:
- at the first newline after a move up, those above the line that it ends
- after 2 seconds without a move up, those above the cursor, and then newlines finish lines again
- when the stream closes, those above the cursor, while the rest end as `~` rows unless they're blank
- any that no move can reach, and the oldest of those that have over 65,536 characters between them.

A line counts as one however wide it is. So a tool that lets a line wrap, and then moves up by its rows, goes
too far, and may write over its own live lines.

## Stopping
Each command runs in a session of its own, and its processes are all those in that session, whatever
their group, parent or output. A stop covers each command that hadn't ended when it began.
1. braid sends its signal to each of those processes, once.
2. At half of `--grace`, any that was set to ignore the signal when the stop began gets SIGTERM. A shell's
   background jobs ignore Ctrl-C, so that's when db hears of it in `db & npm start`.
3. braid ends as soon as they've all gone. When `--grace` is over, or at a second Ctrl-C, it kills the rest.
   If something else began the stop, such as `| head` or a SIGTERM, it still takes two.

Ctrl-Z pauses the same processes, and they go on when braid does.

At Ctrl-C, Ctrl-\ and Ctrl-Z, a terminal usually throws away the output that it hasn't shown yet, which would
join parts of two rows. So braid turns on its `noflsh` mode, and turns it off again when it ends or is paused.
The terminal's own `^C` may still land anywhere. There are some limits:
- braid leaves the mode alone in the background, and when its output is a pipe, so a key can cut a row then.
- It can't put the mode back if it's killed outright, or if your shell has taken the terminal back first.
- These keys no longer throw away what you've typed ahead, so your shell gets that.

**The session is the limit.** A process that has made its own, as by `setsid`, isn't asked or paused, and
nor is whatever was left by a command that ended before the stop. These run on, unless they lose their
parent during the stop, when they may be killed with the rest. So to start something that's meant to stay,
give it its own session, no parent and none of braid's pipes:

    $ braid 'web: setsid -f db > db.log 2>&1; npm start'

## Limits
- A recap can miss a command's last error, since a display's lines may be finished after it. A line that never
  ended comes last in a recap, so the other pipe's later lines can part it from its trace.
- `db & npm start` can get no recap after Ctrl-C, even if npm failed earlier, since db kept the command from
  ending. The same goes for a failed command whose output was still waiting for a slow screen.
- On a slow screen, an indented flood delays a quiet command about ten times as long as a plain one does. That
  was 4.5 s at 100 KB/s.
- A stuck screen, as under `| less`, can block a cleanup that prints until `--grace` is over and it's killed.
- A trace that replaces a display comes in pieces, and at first out of order. One of over 8 KiB can also be parted
  at a line that only its timing joins, such as a message's unindented second line or a note after a Python error.
- Some escape sequences aren't followed, such as `38;05;N`, `ESC M`, `ESC[H` and `ESC c`, and restoring the cursor
  doesn't restore its color. So a color can be lost or stay on, a display can show every version, and text can run
  together.
- A redraw can hide text that a terminal would keep. `\r[FAIL]` replaces its whole line, a move down from the lowest
  line stays on that line, and a display whose lines wrap can move up too far. The log still has it all.
- `'test:unit: cmd'` is named `test`, and runs `unit: cmd`. A command with no name can be named after a word in a
  quoted variable, as `db` in `DEBUG="app db http" cmd`.
- Commands get no descriptor above 2, so your shell's `<(…)` can't reach them, and no variable named `STET_…`.
- Sending braid's output to one of that run's own logs spoils the log, with no warning.
- If braid is killed outright, its commands' children run on.

## What's proved
**Rows.** These go by a small model of a terminal, src/viewer.stet.
- Whatever a command writes, a row that's made from it is one line. It shows the command's name, the
  mark and all of the line's characters, in order, and nothing else.
- A row leaves no color or attribute behind, and if its name isn't colored it has no escape sequence.
- No two commands share a name, and each command's process, logs and rows go by the same one.

The proofs start from a line's characters. Decoding the bytes into those, with their colors and
redraws, is only tested. So is cutting an unfinished line to fit at a terminal's bottom.

**From a pipe to the screen.** Rows that belong together are held back, and then wait in line as one *block*.
The commands take *turns* to show their blocks.
- Each piece that's read goes once to its own pipe's decoder, except for what's still in a pipe when
  a stop gives up on it, which is only logged.
- Outside a display, a line gets one row at its newline, with its pipe's mark, or a `+` row when it's too
  long to take more. Waiting never ends it or changes it, and can only add a `~` row.
- In a display, no move, newline or wait loses, repeats, changes or reorders a line that has any text: it's
  still live, or has its finished row. Writing or erasing changes only the cursor's line, and erasing
  downward those below it too. Where the cursor goes, and when a live line is finished, are only tested.
- While rows are held back, none is lost or repeated, and only a live line's `~` row can pass
  them. When a pipe closes, none stays held back, and each line that's left unfinished has a `~` row after
  the last finished one, unless it's blank.
- A command's turns hold its own two pipes' rows, each pipe's in order, and braid's notes about it,
  and nothing else. They never end inside a row, and each is whole in the text that's written next.
- Every command with text in line for the screen has one place there. Each turn goes to the first in
  line and moves everyone else up, and nobody loses their place however much another command adds.
- A turn holds one command's oldest blocks of rows, whole and in order, and is at most 8 KiB unless
  it's a single block.

Which rows belong together is only tested, so it isn't proved that a stack trace stays in one piece. Writing
the text is only tested too, and so is when things happen: that a pipe does get read, and that held rows are
let go after their wait. That the terminal throws no text away at Ctrl-C is only tested as well.

**Recaps.**
- After its note, a recap has its own command's last finished rows, unchanged and in the order that they were
  sent to the screen. If the first of them is marked as continuing a trace, it goes back to the nearest that isn't.
  No more are kept than it can show, apart from one trace for each pipe's unfinished line.
- Lines that never ended come last, the output's first, and count toward its size. Each has had a `~` row already.
  If they fill the recap, any finished rows before them are still that command's own.
- Recaps come in the order that you gave the commands, and only once every command has ended and nothing else is
  left to show.
- A command should get a recap exactly if it ends in failure before a stop. That decision is proved, but it's only
  tested that the recap then appears, for that command and no other. A command hasn't ended until braid has read
  both its pipes to their end, even if its shell has exited.

These are only tested too: which rows are marked as continuing a trace, and so that a recap's trace is whole and
has a limit; that a row's own mark is read rightly, that no unended line is missed, that the size is your N, the
note's words, and that `--recap` changes no log, exit code or earlier row.

**Logs.**
- All that's read from a pipe is given to that pipe's own NAME.out.log or NAME.err.log, once and in
  order, and nothing else is. Each piece is passed to the file unchanged.
- After a failed write, that log is never added to again, so it has no gap. A failed write or read
  marks the run as incomplete for good. Its exit code is then 3, unless it ends by a signal.

The proofs end at the calls to the system. That a log starts empty, that a pipe is read to its end, that
the file then has those bytes, and that its removal is noticed, are only tested. So is that a command's two
terminals aren't swapped, and change no byte.

**Stopping.**
- When braid looks through /proc for the commands' processes, it signals only those that it found in a session
  that the stop covers, alone or with their groups. This leaves out the processes that lose their parent during a
  stop, which braid kills whatever their session. That it picks those rightly is only tested.
- The sessions are killed when the stop's timer says that the grace period is over, and not before. Whatever
  signal the timer began with, no later one shortens that period but a Ctrl-C that's 200 ms or more after the first.
- However long braid is held up, the timer allows at least nine rounds of killing before braid gives up on a
  command.

These are only tested too: which sessions a stop covers, reading /proc, that every process is asked and has gone in
the end, and that the timer is set to your `--grace`, is told of each signal, is obeyed, and leaves out a Ctrl-Z pause.

**Memory.**
- A pipe with 64 KiB of its own rows in line for the screen isn't read until `--grace` is over, and one
  with 8 MiB is read only for its log.
- Whatever a pipe is flooded with, and however slow the screen is, its rows that are held or in line
  come to at most 33 MiB, plus 17 KiB for each character of the padded name. Once it has moved up,
  that's 150 MiB, plus 1.6 MiB for each. What's kept of its unfinished and live lines, or of an unfinished
  escape sequence, has a limit too.

Those limits are loose. The first allows for the longest lines with a new color for each character, and the
second also for each byte ending 100 erased lines, so it says little more than that there is a limit. They
count bytes of text, and leave out the lists' spare room, braid's notes, the rows at a terminal's bottom, the
lines kept for a recap and the frame that's being written. What the process really takes is only measured.

## What's only tested
- Decoding, tabs and redraws, whose words are compared with a simulated terminal's, and that each
  character has the color that it would have if its pipe had the terminal to itself.
- That the log files have the exact bytes, and that a quiet command's pipe is read during a flood. The
  built program is tested with random bytes, floods and a stuck screen, and the simulated one with three
  commands writing at once and with a failing disk.
- That the built program stays under 32 MiB in each of five costly floods and five costly displays, with a
  stuck screen.
- That a recap matches a plain model, and that the rows before it are the same as without `--recap`, for generated
  text and timing. The built program's recaps are tested after floods, and on stuck, closed and full screens.
- All of `--tty`, with real commands: sizes, resizes, variables, exact logs, stopping and running out of terminals.
- That a display's lines end as in a plain model, for generated moves and timing, and that displays of any
  height leave another command's unfinished line its rows at a terminal's bottom.
- That while one of a command's pipes floods, the other is in line for the screen after its usual wait,
  on a fast, slow or stuck screen.
- That finished lines are the same whatever the timing, which is compared with a plain model.
- Which lines stay together, and how long a steady talker is held, for generated text and timing.
- Recognizing traces, the waits, and when an unfinished line is shown.
- That a redraw at a terminal's bottom never erases a finished line or leaves a stale row, for generated
  text with wide characters, narrow windows and resizes. That's on one simulated terminal. It doesn't
  cover a resize between measuring the window and writing the frame, or how others rewrap their rows:
  tmux can leave a stale `~` row when its window shrinks.
- That Ctrl-C, Ctrl-\ and Ctrl-Z join no rows on a real terminal that's behind, even after a pause or a spell in
  the background, and that its modes are left as they were found.
- Stopping and pausing real processes, including with full pipes of up to 1 MiB and a stuck screen, and with
  a process at each kind of place in a session. Who gets SIGTERM at half of `--grace` is also tested with
  generated processes in a simulated /proc.

That a shown character is never a control character is part of its type, which is checked at run time
as the bytes are decoded.
