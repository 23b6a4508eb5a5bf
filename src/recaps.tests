import ./helpers { escaped, frames_after }
import ./screen { Screen }
import ./sources { Source }
import ./windows { Window }

fn new_screen(count: Count, has_colors: Bool = false, window: Window? = none) -> Screen {
  Screen.new(["a", "b"], screen.Options { wait: 200ms, has_colors, window, recap_lines: count })
}

fn fail_job(edit screen: Screen, job: Size) {
  for source in Source.all.reversed() { screen.close(job, source) }
  screen.notice(job, "failed")
  screen.note_failure(job, "failed")
}

// The errors are written first. In the texts, ^ stands for ESC[, and a comma for a pause of 1.5 s.
// There's one after each text too. The rows come without the note and the name.
fn recap_of(count: Count, output: Str, errors: Str, window: Window? = none) -> Text {
  var screen = new_screen(count, window: window)
  for (source, text) in [(Source.error, errors), (Source.output, output)] {
    for piece in text.split(',') {
      screen.push(0, source, escaped(piece))
      _ = frames_after(edit screen, 1.5s)
    }
  }

  last_words(edit screen)
}

fn last_words(edit screen: Screen) -> Text {
  fail_job(edit screen, 0)
  _ = frames_after(edit screen, 0s)
  text = screen.next_recap() else panic("it failed")
  expect text.starts_with("a * recap: failed\n") and screen.next_recap() is none
  text.lines()[1..].map(row => "{row[2..]}").join(" ")
}

test "which lines count, on a terminal or off one" {
  window: Window? = each(none, Window { columns: 10, rows: 5 })
  for (count, output, errors, expected) in [
    (3, "", "", ""),
    (3, "one\ntwo\n\n~\n", "", "| two | | ~"),
    (3, "Starting, done\n", "no\n", "! no | Starting done"),
    (3, "one\n10%,\r50%,\r90% of it all", "", "| one ~ 90% of it all"),
    (3, "one\nworking,\r^K", "  ", "| one"),
    (3, "one\ntwo\nout", "err", "| two ~ out ~ err"),
    (1, "one\nout", "err", "~ err"),
    (5, "x0\ny0\n,^2Fx1\ny1\n,^2Fx2\ny2\n", "", "| x0 | y0 | x2 | y2"),
    (5, "^Ax\ny\n\nz^2F", "err", "| x ~ y ~ z ~ err"),
    (2, "^Ax\ny\nz^2F", "", "~ y ~ z"),
  ] {
    expect recap_of(count, output, errors, window) == expected
  }
}

test "a + row counts as a line" {
  full = "x".repeat(65_536)
  expect recap_of(2, "one\n{full}y", "") == "+ {full} ~ y"
}

test "how far a recap reaches back, on a terminal or off one" {
  window: Window? = each(none, Window { columns: 10, rows: 5 })
  traceback = "Traceback (most recent call last):"
  for (count, output, errors, expected) in [
    (2, "out\n", "one\nError\n f\n g\n", "! Error !  f !  g | out"),
    (1, " out\n", "Error\n f\n", "|  out"),
    (1, "Error\n f\n, g\n\n", "", "|  g |"),
    (3, "Error\n f\n, g\n\n", "", "| Error |  f |  g |"),
    (1, "{traceback}\n f\n, g\nKeyError\n", "", "|  g | KeyError"),
    (1, "{traceback}\n f\n,{traceback}\n g\nKeyError\n", "", "| {traceback} |  g | KeyError"),
    (1, "goroutine 1\nf()\n f\n,g()\n g\nh()\n h\n", "", "| g() |  g | h() |  h"),
    (1, "Error\n f\n, g", "", "~  g"),
    (1, "Error\n f\n g,h", "", "~  gh"),
    (1, "^Aone\nError\n f\n g^3F", "", "~ Error ~  f ~  g"),
  ] {
    expect recap_of(count, output, errors, window) == expected
  }
}

test "a trace's last line that never ended brings the trace, whatever the other pipe writes" {
  window: Window? = each(none, Window { columns: 10, rows: 5 })
  var screen = new_screen(1, window: window)
  screen.push(0, :error, "one\nError\n f\n g")
  _ = frames_after(edit screen, 20ms)
  screen.push(0, :output, each("", "half", "out\n".repeat(1000)))
  expect last_words(edit screen) == "! Error !  f ~  g"
}

test "a trace that's cut by its size counts from the cut" {
  frames = " {"x".repeat(94)}\n".repeat(3000)
  recap = recap_of(1, "Traceback (most recent call last):\n{frames}KeyError\n", "")
  expect recap.count("|  x") == 3000 - 2621 and recap.ends_with("x | KeyError")
}
