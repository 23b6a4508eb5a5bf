# Notes

## Open questions
- **Which gives way, a report's being whole or the limit of `--wait`?** They clash when a report takes
  a few milliseconds to write: its first line has had its wait, while its last may still get an
  indented line. The report wins. A run that's over within 100 ms (or half of `--wait`, if that's
  less) is held whole for its last line's wait, and only a longer one counts as a steady talker.
- **Can a pause be seen in a pipe that isn't being read?** No, since a pipe keeps no times. If a
  command's pipe is 64 KiB ahead of the screen for the whole of a pause, the report after it counts as
  part of the flood, and can be parted at the flood's next 8 KiB. Its indented lines still stay together.
- **Should a stop reach everything that a command ever started?** It doesn't. A process whose parent had
  already exited survives if it ignores the signal and has its output redirected, as after
  `(db > log 2>&1 &); npm start` and Ctrl-C. One under `timeout` is killed without being asked first, and
  SIGKILL to braid kills only the shells. Tracking every descendant would reach them, but would also kill
  daemons that are meant to stay, such as a build server.
- **Should braid say when a stop gives up on a slow screen?** It drops the rows that are still waiting and
  says nothing, since it ends by the signal and the logs are whole. It could say so on standard error,
  though that's often the same stuck screen.
- **Should a display that moves up a row to redraw be collapsed?** Each version is shown, as with
  `docker compose`. Collapsing it would mean holding finished lines back, or taking them off the screen.
- **Is a color a command's or a pipe's?** SPEC.md says a child's, but each pipe has its own, since the order
  of writes to two pipes isn't known. So a color that's set on standard output doesn't reach the errors.
- **Should unfinished lines that don't fit at a terminal's bottom get ordinary rows?** They're cut or only
  counted, so a narrow or short window can hide one until it ends. Ordinary rows would show them all, but
  wouldn't be redrawn in place.
- **Should braid wrap long finished lines itself?** The terminal does, so the later rows have no name.
  Wrapping would name each row, but would put breaks into text that's copied.

## Rules that must always hold
1. No line on my screen holds text from two commands, and each line says whose it is.
2. Each command's log holds exactly the bytes that it wrote. If it can't, I'm told.
3. An unfinished line is marked as unfinished. A line whose rest has been written isn't, however far behind the screen is.
4. An unfinished line or a lone error is shown after a short wait, whoever is flooding, even its own command.
5. A stack trace stays in one piece. A short report that a command writes in one go, after a pause, has no other command's line inside it.
6. One command's colors and progress bars never touch another's lines.
7. When I stop the runner, my commands stop too, and their last words are kept.
8. A flood can't fill my memory.

## Other rules
- A name has only ASCII letters, digits, `_`, `-` and `.`. A command with none is named after its program, with `-2` and so on if that's taken.
- A command's input is /dev/null, and it can't open the terminal, so it can't ask questions.
- A command has ended when its shell has exited and both its pipes have closed. A process that it leaves with its output redirected runs on.
- A command that fails doesn't stop the others.
- Everything that's shown goes to standard output, including the commands' errors.
- Indented and blank lines stay with the line above, and so do `Caused by:`, `stack backtrace:`, the end and the chain of a Python trace, and a Go goroutine's frames.
- Such a group is cut after a silence of `--wait`, when one of its lines has been unfinished for that long, after ten times `--wait` in all, or at 256 KiB of rows.
- When such a line joins one run of lines to the next, they're held together. The earlier lines go once they've waited `--wait` and the pipe speaks again after a pause, or at 256 KiB of rows.
- An unfinished line that begins within 10 ms of the line before it stays with that line too, except at a terminal's bottom.
- Lines that are more than 10 ms apart count as one run if braid was too busy to look at their pipe in between.
- A command's lines are shown in the order they were read, except that its other pipe's lines come after a group or a run and not inside it, and a flood on one pipe may pass a group on the other.
- A line that has had its usual wait passes a group on the other pipe if that pipe is flooding: it has 64 KiB waiting for the screen, or its group has reached 8 KiB or comes from a steady talker. It's then behind only what's already waiting for the screen, and the other commands' turns.
- A flood is slowed, and none of its lines is dropped until a stop's `--grace` is over. A pipe with 64 KiB waiting for the screen isn't read, or logged, until some of that is shown or `--grace` is over. Its waits don't run meanwhile, but the command's other pipe goes on as usual.
- Text that's written after a carriage return, a backspace or a move left replaces the rest of the line. Moves count a terminal's columns, but a move past the end shows as one space. A saved cursor position lasts until its line ends.
- Colors, attributes, and moves and erasures within the line are understood. Other escape sequences and control characters are dropped, so a display that redraws several lines shows every version.
- On the screen, tabs become spaces, and bytes that aren't UTF-8 become U+FFFD.
- An unfinished line that's blank isn't shown.
- At a terminal's bottom, long unfinished lines are cut to share half the window. If there are more than it has rows, the rest are only counted. In a window too narrow for a name, a mark and a character, the terminal cuts those rows.
- When the window's size changes, the unfinished lines are laid out and drawn again at once. An old `~` row can stay behind if the terminal rewraps it out of the window, as tmux does, or if I press Enter.
- A run is refused if another is writing one of its logs, or if a log is a symbolic link.
- A log that can't be written ends there. The screen says so at once, and the commands go on. Logs aren't synced, so a power cut can lose their ends.
- A log also counts as incomplete if, when its command ends, another program has removed it or changed its size. Renaming it is fine, and bytes that are overwritten in place aren't noticed.
- SIGINT, SIGTERM, SIGHUP and SIGQUIT are passed on to each command's process group. If the screen is lost, they get SIGTERM.
- When `--grace` is over, the groups of the commands that haven't ended are killed, along with any process that has lost its parent since the stop began. Any other is out of reach, and is reported if it holds a pipe.
- A child that braid inherited, such as the reader in `braid … > >(tee file)`, is neither signaled nor waited for. A process that such a child orphans during a stop is taken for a command's.
- For a second after that, pipes are read until 8 MiB of their rows are waiting. What's left in one then, up to Linux's usual limit of 1 MiB, goes only to its log, and a note says so.
- A screen that's still behind 3 s after `--grace` is given up on.
- A pause by Ctrl-Z doesn't count toward `--grace`. After `--grace`, neither does time in which braid is held up count toward giving up.
- If braid itself gets SIGKILL, only each command's shell is killed with it.
