# Notes

## Rules that must always hold
README.md's list of limits says where braid is known to fall short of these.

1. No line on my screen holds text from two commands, even as I stop them, and each line says whose it is.
2. One command's colors and progress bars never touch another's lines. A redraw keeps a line off my screen only if that line's own stream wrote over it or erased it.
3. Each command's log holds exactly the bytes that it wrote, on pipes or on terminals, even if it exits at once or is stopped. If it can't, I'm told.
4. An unfinished line is marked as unfinished. A line whose rest has been written isn't, however far behind the screen is, unless it's live.
5. An unfinished line or a lone error is shown after a short wait. No flood holds it up, even its own command's, and no display crowds it out, however tall or fast.
6. A stack trace stays in one piece, in a recap too. A short report that a command writes in one go, after a pause, has no other command's line inside it.
7. A flood can't fill my memory, and nor can a recap, or a display, however tall or fast.
8. A recap holds only its own command's lines, each as it was shown. `--recap` changes no log, no exit code and no row before the recaps.
9. When I stop braid, my commands stop too, and their last words are kept. Once it has ended, nothing that it's allowed to kill still runs in the session of a command that the stop covered.
10. braid kills no process that was there when the stop began until it has been asked and `--grace` is over, unless I've pressed Ctrl-C twice. The exception is a process with its own session that loses its parent during the stop, which may be killed unasked.
11. A stop never touches a process that none of my commands started, apart from an inherited child's orphan (below).
12. When braid ends or is paused, it leaves my terminal as it found it.

## Other rules
**Commands**
- A name has only ASCII letters, digits, `_`, `-` and `.`. A command with none is named after its program, with `-2` and so on if that's taken. Two commands that are given the same name are refused.
- A command's input is /dev/null, and it can't open the terminal, so it can't ask questions.
- A command has ended when its shell has exited and both its pipes have closed. A process that it leaves with its output redirected runs on.
- `--pipes` takes the names that braid makes up too. An unknown name is refused, even without `--tty`.
- "My window" is the terminal on braid's standard output, even if TERM is `dumb`. SIGWINCH goes to each process in the command's session, and only if the terminals' size has changed.
- A command that changes its terminal's modes, as by `stty sane`, may add carriage returns to its own log. If its first process opens one of its terminals again to read, Linux makes that its controlling terminal. It's never mine.

**Rows**
- Everything that's shown goes to standard output, including the commands' errors.
- The terminal wraps long finished lines, so their later rows have no name. An unfinished line that's blank isn't shown.
- Colors, attributes, moves and erasures within the line, moves up and down, and erasing downward are understood. Other escape sequences and control characters are dropped, and bytes that aren't UTF-8 become U+FFFD.
- Each pipe has its own color, so one that's set on standard output doesn't reach the errors.
- Text that's written after a carriage return, a backspace or a move left replaces the rest of the line. Moves count a terminal's columns, but a move past the end shows as one space.
- A tab keeps the text that it passes over, and adds spaces only past the line's end.
- If there's text right of the cursor's column, `ESC[1K` keeps it, turns each other column into a space, and leaves the cursor there. Otherwise it empties the line and goes to its start, as `ESC[2K` does. A space counts as text only if it has a color or an attribute.
- Restoring a saved cursor goes back to the line and the column where it was saved, if no newline or `+` row came between. Otherwise it does nothing.

**Groups, runs and floods**
- A *group* is lines that their text joins: indented and blank ones, `Caused by:`, `stack backtrace:`, the end and the chain of a Python trace, and a Go goroutine's frames, with the line that says how many were elided. A Python trace or a goroutine may begin after other text on its line, such as a progress bar.
- A group is cut after a silence of `--wait`, when one of its lines has been unfinished or live for that long, after ten times `--wait` in all, or at 256 KiB of rows. The rest of it is a group of the same kind.
- A *run* is lines that their timing joins. That includes an unfinished line that begins within 10 ms of the line before it, except at a terminal's bottom, and lines that are further apart if braid was too busy to look at their pipe in between.
- When a group joins one run to the next, they're held together. The earlier lines go once they've waited `--wait` and the pipe speaks again after a pause, or at 256 KiB of rows.
- A short report's being whole wins over `--wait`. A run that's over within 100 ms, or half of `--wait` if that's less, is held whole for its last line's wait.
- A command's lines are shown in the order they were read, except that its other pipe's lines come after a group or a run and not inside it, and a flood on one pipe may pass a group on the other.
- A line that has had its usual wait passes a group on the other pipe if that pipe is flooding: it has 64 KiB waiting for the screen, or its group has reached 8 KiB or comes from a steady talker.
- A pipe with 64 KiB waiting for the screen isn't read, or logged, until some of that is shown or a stop's `--grace` is over. None of its lines is dropped before then.
- While a pipe isn't read, its waits don't run, and a pause in it can't be seen. The report after such a pause counts as part of the flood, and can be parted at its next 8 KiB, though not inside a group.

**Displays and a terminal's bottom**
- A move up that's stopped where it began still counts as one. `ESC[nA` and `B` keep the column.
- An erased line that's then finished gets a blank row.
- Once 2 seconds have passed without a move up, a move down finishes the live lines that it leaves above the cursor.
- Live lines are held to their 65,536 characters at each newline and each move up or down. One that gets a `+` row finishes those above it first.
- Showing live lines never cuts a trace or a report. They wait up to one more `--wait` for finished lines that are being held back, and then go ahead of them.
- Off a terminal, each live line has its own wait, and its own row each second. Its `~` row is repeated with the same text only if a finished row has come since, or the display's `~` rows were too large to remember.
- At a terminal's bottom, long unfinished lines are cut to share half the window. In a window too narrow for a name, a mark and a character, the terminal cuts those rows.
- A stream's live lines are redrawn there together, and may fill all of the window that other streams' unfinished lines don't need. If there are more lines than rows, the tallest displays lose their last lines first, and those are only counted.
- When the window's size changes, the unfinished lines are laid out and drawn again at once. An old `~` row can stay behind if the terminal rewraps it out of the window, as tmux does, or if I press Enter.

**Logs**
- A run is refused if another is writing one of its logs, or if a log is a symbolic link.
- A log that can't be written ends there. The screen says so at once, and the commands go on. Logs aren't synced, so a power cut can lose their ends.
- A log also counts as incomplete if, when its command ends, another program has removed it or changed its size. Renaming it is fine, and bytes that are overwritten in place aren't noticed.

**Stops and pauses**
- SIGINT, SIGTERM, SIGHUP and SIGQUIT each begin a stop, and are the signal that it sends. If the screen is lost, it sends SIGTERM. A paused process is continued, so that it can act on that.
- A signal that comes during a stop isn't passed on. Two Ctrl-Cs within 200 ms count as one, and any SIGINT counts as a Ctrl-C.
- A stop covers a command whose pipes braid hadn't yet read to their end, even if its shell had exited. Its note comes when it ends, though braid may go on waiting for the rest of its session.
- A parent such as `timeout` may pass on its own copy of the stop's signal. A process that starts during a stop isn't asked, but is waited for and killed like the rest.
- The SIGTERM at half of `--grace` is sent even if the ignored signal was SIGTERM. It's left out if the killing has begun.
- When `--grace` is over, the covered sessions are killed, along with any of braid's descendants that has lost its parent since the stop began. Any other process is out of reach, as is one that braid may not signal, and is reported if it holds a pipe.
- If /proc can't be read, only each shell's own process group is reached, and a stop lasts for all of `--grace` and a second more. A process that /proc hides isn't waited for unless it holds a pipe.
- A child that braid inherited, such as the reader in `braid … > >(tee file)`, is neither signaled nor waited for. A process that such a child orphans during a stop is taken for a command's.
- For a second after `--grace`, pipes are read until 8 MiB of their rows are waiting. What's left in one then, up to Linux's usual limit of 1 MiB, goes only to its log, and a note says so.
- On a stuck screen, braid ends about 5 s after `--grace`, or 10 s if it has an error to report and standard error is stuck too. Rows and recaps that are still waiting 3 s after `--grace` are never shown, and nothing says so.
- A pause by Ctrl-Z doesn't count toward `--grace`. After `--grace`, neither does time in which braid is held up count toward giving up.
- braid sets `noflsh` on any terminal that's its standard output, even if TERM is `dumb` or it isn't braid's controlling terminal. After `fg`, it does so before its next write, or within 10 ms if one is under way. It can't put the mode back if my shell has taken the terminal back first.

**Recaps**
- A command that couldn't start has failed, and gets a recap.
- Blank finished lines count toward a recap's N, and so do the lines that never ended. Those include a display's live lines that end as `~` rows, from the top down.
- A line that never ended is in the trace above it only if its last `~` row was shown with that trace. At a terminal's bottom it isn't, once it has had its wait. If it's the first of the N, its trace comes straight before it, without the other pipe's lines that came since.
- During a stop, the recaps come once every command has its note. A signal that comes while they're being written still ends braid by that signal.
- Apart from its N rows, what's kept for a recap is at most 256 KiB of rows, or one line, for each trace.
- If the screen is lost during the recaps, standard error says that they're incomplete, unless the reader just went away.
