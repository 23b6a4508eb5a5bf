import ./decoder { Glyph }
import ./styles

// Returns the number of lines in each group.
fn group_sizes(text: Str) -> List<Int> {
  var sizes = List<Int>(), current: Trace? = none
  for line in text.lines() {
    cells = line.char_list().map(char => Cell { glyph: Glyph(char), style: styles.plain })
    current = if current is some(trace) { trace.continued_by(cells) } else { none }
    if current is none {
      current = begun_by(cells)
      sizes.push(0)
    }

    sizes[sizes.size - 1] += 1
  }

  sizes
}

test "indented and blank lines belong to the line above" {
  expect group_sizes("a\nb\n c\n\n d\ne\n f") == [1, 4, 2]
  expect group_sizes(" a\n b\nc") == [2, 1]
}

test "a Java trace keeps its causes" {
  trace = """
    java.lang.IllegalStateException: no
        at App.main(App.java:5)
    Caused by: java.io.IOException
        at App.read(App.java:9)
        ... 1 more
    next
    """
  expect group_sizes(trace) == [5, 1]
}

test "a Python trace keeps its last line and its chain" {
  trace = """
    before
    Traceback (most recent call last):
      File "a.py", line 1, in <module>
    KeyError: 'a'

    During handling of the above exception, another exception occurred:

    Traceback (most recent call last):
      File "a.py", line 3, in <module>
    ValueError: no
    next
    """
  expect group_sizes(trace) == [1, 9, 1]
}

test "a Go panic keeps its functions" {
  trace = """
    panic: no

    goroutine 7 [running]:
    main.work(...)
        /app/main.go:9
    created by main.main in goroutine 1
        /app/main.go:5 +0x18
    exit status 2
    """
  expect group_sizes(trace) == [7, 1]
}
