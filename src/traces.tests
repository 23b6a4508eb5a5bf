import ./helpers { cells_of }

// Returns the number of lines in each group.
fn group_sizes(text: Str) -> List<Int> {
  var sizes = List<Int>(), current: Trace? = none
  for line in text.lines() {
    cells = cells_of(line)
    current = if current is some(trace) { trace.continued_by(cells) } else { none }
    if current is none {
      current = begun_by(cells)
      sizes.push(0)
    }

    sizes[sizes.size - 1] += 1
  }

  sizes
}

test "indented and blank lines belong to the line above" {
  expect group_sizes("a\nb\n c\n\n d\ne\n f") == [1, 4, 2]
  expect group_sizes(" a\n b\nc") == [2, 1]
}

test "a Java trace keeps its causes" {
  trace = """
    java.lang.IllegalStateException: no
        at App.main(App.java:5)
    Caused by: java.io.IOException
        at App.read(App.java:9)
        ... 1 more
    next
    """
  expect group_sizes(trace) == [5, 1]
}

test "a Python trace keeps its last line and its chain" {
  trace = """
    before
    Traceback (most recent call last):
      File "a.py", line 1, in <module>
    KeyError: 'a'

    During handling of the above exception, another exception occurred:

    Traceback (most recent call last):
      File "a.py", line 3, in <module>
    ValueError: no
    next
    """
  expect group_sizes(trace) == [1, 9, 1]
}

test "a Go panic keeps its functions" {
  trace = """
    panic: no

    goroutine 7 [running]:
    main.work(...)
        /app/main.go:9
    created by main.main in goroutine 1
        /app/main.go:5 +0x18
    exit status 2
    """
  expect group_sizes(trace) == [7, 1]
}

// What a progress bar has left on the line where a trace begins.
table Bar | text: Str {
  absent  | ""
  plain   | "loading 40%"
  padded  | "loading 40%   "
  aligned | " 40%|####      | 4/10 [00:01<00:02]"
}

// What a runtime writes first, the two things that it may repeat, and what it writes last.
data Report { start: Str, frame: Str, other: Str, end: Str }

const traceback = "Traceback (most recent call last):\n"

const reports = [
  Report {
    start: traceback,
    frame: "  File \"a.py\", line 5, in walk\n    walk(n - 1)\n",
    other: "KeyError: 1\n\nDuring handling of the above exception:\n\n{traceback}",
    end: "  [Previous line repeated 996 more times]\nValueError: bad row\n",
  },
  Report {
    start: "  + Exception Group {traceback}",
    frame: "  |   File \"a.py\", line 5, in walk\n",
    other: "  +-+---- 1 ----\n    | {traceback}    |   File \"a.py\", line 7\n",
    end: "    +----\n",
  },
  Report {
    start: "panic: bad node\n\ngoroutine 1 [running]:\n",
    frame: "main.walk(0x0?)\n    main.go:2 +0x45\n",
    other: "...402 frames elided...\n",
    end: "main.main()\n    main.go:3 +0x18\n",
  },
  Report {
    start: "goroutine 7 [running]:\n",
    frame: "main.walk(...)\n    main.go:2\n",
    other: "...additional frames elided...\n",
    end: "created by main.main\n    main.go:3 +0x18\n",
  },
  Report {
    start: "java.lang.IllegalStateException: no\n",
    frame: "    at App.walk(App.java:5)\n",
    other: "Caused by: java.io.IOException\n",
    end: "    ... 1 more\n",
  },
]

test "wherever a trace begins, its text holds all of it together, and not the line after it" (
  are_frames: List<Bool>,
) {
  (bar, report) = (each(Bar.all), reports[each(0..reports.size)])
  middle = are_frames.map(is_frame => if is_frame { report.frame } else { report.other })
  trace = "{bar.text}{report.start}{report.frame}{middle.join("")}{report.end}"
  expect group_sizes("{trace}next") == [trace.lines().size, 1]
}
