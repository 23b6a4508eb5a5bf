# Notes

## Open questions
- Should a trace's last line stay with it in a recap, if that line has no newline and the other pipe wrote after it? Rule 5 says so, but lines that never ended come last, and other recaps were to stay as they were. It still comes last.

## Rules that must always hold
1. No line on my screen holds text from two commands, even as I stop them, and each line says whose it is.
2. Each command's log holds exactly the bytes that it wrote, on pipes or on terminals, even if it exits at once or is stopped. If it can't, I'm told.
3. An unfinished line is marked as unfinished. A line whose rest has been written isn't, however far behind the screen is, unless it's live.
4. An unfinished line or a lone error is shown after a short wait, whoever is flooding, even its own command.
5. A stack trace stays in one piece, in a recap too. A short report that a command writes in one go, after a pause, has no other command's line inside it.
6. One command's colors and progress bars never touch another's lines.
7. When I stop the runner, my commands stop too, and their last words are kept.
8. A flood can't fill my memory, and nor can a recap, or a display, however tall or fast.
9. When braid has ended after a stop, nothing that it's allowed to kill still runs in the session of a command that the stop covered.
10. braid kills no process that was there when the stop began until it has been asked and `--grace` is over, unless I've pressed Ctrl-C twice. The exception is a process with its own session that loses its parent during the stop, which may be killed unasked.
11. A stop never touches a process that none of my commands started, apart from an inherited child's orphan (below).
12. A redraw keeps a line off my screen only if that line's own stream wrote over it or erased it.
13. A display, however tall or fast, never crowds out another command's unfinished line.
14. A recap holds only its own command's lines, each as it was shown.
15. `--recap` changes no log, no exit code and no row before the recaps.
16. When braid ends or is paused, it leaves my terminal as it found it.

## Other rules
- A name has only ASCII letters, digits, `_`, `-` and `.`. A command with none is named after its program, with `-2` and so on if that's taken.
- A command's input is /dev/null, and it can't open the terminal, so it can't ask questions.
- What's said here of a pipe goes for each of a command's terminals too.
- "My window" is the terminal on braid's standard output, even if TERM is `dumb`. SIGWINCH goes to each process in the command's session, and only if the terminals' size has changed.
- `--pipes` without `--tty` changes nothing, but an unknown name is still refused. It takes the names that braid makes up too.
- A command has ended when its shell has exited and both its pipes have closed. A process that it leaves with its output redirected runs on.
- A command that fails doesn't stop the others.
- Everything that's shown goes to standard output, including the commands' errors.
- Indented and blank lines stay with the line above, and so do `Caused by:`, `stack backtrace:`, the end and the chain of a Python trace, and a Go goroutine's frames, with the line that says how many were elided. A Python trace or a goroutine may begin after other text on its line, such as a progress bar.
- Such a group is cut after a silence of `--wait`, when one of its lines has been unfinished for that long, after ten times `--wait` in all, or at 256 KiB of rows. The rest of it is a group of the same kind.
- When such a line joins one run of lines to the next, they're held together. The earlier lines go once they've waited `--wait` and the pipe speaks again after a pause, or at 256 KiB of rows.
- An unfinished line that begins within 10 ms of the line before it stays with that line too, except at a terminal's bottom.
- Lines that are more than 10 ms apart count as one run if braid was too busy to look at their pipe in between.
- A short report's being whole wins over `--wait`. A run that's over within 100 ms, or half of `--wait` if that's less, is held whole for its last line's wait.
- A pause can't be seen in a pipe that isn't being read. The report after such a pause counts as part of the flood, and can be parted at its next 8 KiB, though indented lines still stay together.
- A command's lines are shown in the order they were read, except that its other pipe's lines come after a group or a run and not inside it, and a flood on one pipe may pass a group on the other.
- A line that has had its usual wait passes a group on the other pipe if that pipe is flooding: it has 64 KiB waiting for the screen, or its group has reached 8 KiB or comes from a steady talker. It's then behind only what's already waiting for the screen, and the other commands' turns.
- A flood is slowed, and none of its lines is dropped until a stop's `--grace` is over. A pipe with 64 KiB waiting for the screen isn't read, or logged, until some of that is shown or `--grace` is over. Its waits don't run meanwhile, but the command's other pipe goes on as usual.
- Text that's written after a carriage return, a backspace or a move left replaces the rest of the line. Moves count a terminal's columns, but a move past the end shows as one space.
- A tab keeps the text that it passes over, and adds spaces only past the line's end.
- If there's text right of the cursor's column, `ESC[1K` keeps it, turns each other column into a space, and leaves the cursor there. Otherwise it empties the line and goes to its start, as `ESC[2K` does. A space counts as text only if it has a color or an attribute.
- Restoring a saved cursor goes back to the line and the column where it was saved, if no newline or `+` row came between. Otherwise it does nothing.
- Colors, attributes, moves and erasures within the line, moves up and down, and erasing downward are understood. Other escape sequences and control characters are dropped.
- A move up that's stopped where it began still counts as one. `ESC[nA` and `B` keep the column.
- An erased line that's then finished gets a blank row.
- Once 2 seconds have passed without a move up, a move down finishes the live lines that it leaves above the cursor.
- When a newline or a move up or down finds over 65,536 characters in a stream's live lines, the top ones are finished until the rest fit. A live line that gets a `+` row finishes those above it first.
- A live line counts as unfinished for stack traces too, so a trace is cut above a line that stays live for longer than `--wait`.
- Showing live lines never cuts a trace or a report. They wait up to one more `--wait` for finished lines that are being held back, and then go ahead of them.
- At a terminal's bottom, a stream's live lines are redrawn together. They may fill all of the window that other streams' unfinished lines don't need.
- Off a terminal, each live line has its own wait, and its own row each second. Its `~` row is repeated with the same text only if a finished row has come since, or the display's `~` rows were too large to remember.
- Each pipe has its own color, so one that's set on standard output doesn't reach the errors.
- The terminal wraps long finished lines, so their later rows have no name.
- On the screen, tabs become spaces, and bytes that aren't UTF-8 become U+FFFD.
- An unfinished line that's blank isn't shown.
- At a terminal's bottom, long unfinished lines are cut to share half the window. If there are more than it has rows, the tallest displays lose their last lines first, and those are only counted. In a window too narrow for a name, a mark and a character, the terminal cuts those rows.
- When the window's size changes, the unfinished lines are laid out and drawn again at once. An old `~` row can stay behind if the terminal rewraps it out of the window, as tmux does, or if I press Enter.
- A run is refused if another is writing one of its logs, or if a log is a symbolic link.
- A log that can't be written ends there. The screen says so at once, and the commands go on. Logs aren't synced, so a power cut can lose their ends.
- A log also counts as incomplete if, when its command ends, another program has removed it or changed its size. Renaming it is fine, and bytes that are overwritten in place aren't noticed.
- SIGINT, SIGTERM, SIGHUP and SIGQUIT each begin a stop, and are the signal that it sends. If the screen is lost, it sends SIGTERM. A paused process is continued, so that it can act on that.
- A signal that comes during a stop isn't passed on. Two Ctrl-Cs within 200 ms count as one, and any SIGINT counts as a Ctrl-C.
- A stop covers each command that hadn't ended when it began, including one whose pipes braid hadn't yet read to their end.
- braid sends a process the stop's signal once, but a parent such as `timeout` may pass on its own copy too. A process that starts during a stop isn't asked, but is waited for and killed like the rest.
- The SIGTERM at half of `--grace` goes by what a process ignored when the stop began, even if that was SIGTERM. It's left out if the killing has begun.
- A command's note comes when it ends, though braid may go on waiting for the rest of its session.
- When `--grace` is over, the covered sessions are killed, along with any of braid's descendants that has lost its parent since the stop began. Any other process is out of reach, as is one that braid may not signal, and is reported if it holds a pipe.
- If /proc can't be read, only each shell's own process group is reached, and a stop lasts for all of `--grace` and a second more. A process that /proc hides isn't waited for unless it holds a pipe.
- A child that braid inherited, such as the reader in `braid … > >(tee file)`, is neither signaled nor waited for. A process that such a child orphans during a stop is taken for a command's.
- For a second after `--grace`, pipes are read until 8 MiB of their rows are waiting. What's left in one then, up to Linux's usual limit of 1 MiB, goes only to its log, and a note says so.
- A screen that's still behind 3 s after `--grace` is given up on, silently.
- braid sets `noflsh` on any terminal that's its standard output, even if TERM is `dumb` or it isn't braid's controlling terminal. After `fg`, it does so before its next write, or within 10 ms if one is under way.
- A pause by Ctrl-Z doesn't count toward `--grace`. After `--grace`, neither does time in which braid is held up count toward giving up.
- If braid itself gets SIGKILL, only each command's shell is killed with it.
- A command that couldn't start has failed, and gets a recap. One that a stop covers gets none, even if its shell had exited before the stop.
- In a recap, the lines that never ended count toward its N. They include a display's live lines that end as `~` rows, from the top down. A blank finished line counts too.
- A line that never ended is in the trace above it only if its last `~` row was shown with that trace. At a terminal's bottom it isn't, once it has had its wait.
- If such a line is the first of a recap's N, its trace comes straight before it, without the other pipe's lines that came since. Otherwise it still comes last, so those lines can part it from its trace.
- During a stop, the recaps come once every command has its note, and are given up on with the rest of a screen that's behind.
- If the screen is lost during the recaps, the exit code stays as it was. Unless the reader just went away, standard error says that they're incomplete.
- A signal that comes while the recaps are being written still ends braid by that signal.
