# Notes

## Open questions
- **Is a child's log one file?** The spec says that it matches the child's bytes exactly, but a child
  has two pipes, and nothing records the order of writes across them. So each child gets two files,
  NAME.out.log and NAME.err.log. A command that begins with `exec 2>&1;` gets one log in true order.
- **Should a flood be skipped on the screen?** The spec only asks for fair turns, so no line is
  dropped. A child that writes faster than the screen takes it has to wait, and on a fast terminal
  its lines can still scroll a quiet child's line away quickly.
- **Does a child have one current color or two?** Each of its pipes remembers its own, since a shared
  one would depend on which pipe happened to be read first.

## Rules that must always hold
1. No line on my screen holds text from two commands, and each line says whose it is.
2. Each command's log holds exactly the bytes that it wrote. If it can't, I'm told.
3. An unfinished line is shown after a short wait, and is marked as unfinished.
4. A flooding command never keeps a quiet one from being heard.
5. A stack trace stays in one piece.
6. One command's colors and progress bars never touch another's lines.
7. When I stop the runner, my commands stop too, and their last words are kept.
