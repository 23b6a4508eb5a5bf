// Recognizes the lines that continue the one before them, as a stack trace's frames do.
import ./lines { Cell }

// The kind of group that the lines so far make. Python ends a trace with a line that isn't
// indented, and Go doesn't indent the names of functions.
pub type Trace = other | python | python_chain | go

// Unindented lines that only ever come in the middle of a trace, and what each says about it.
const joiners: [(Str, Trace)] = [
  ("Caused by:", :other),
  ("stack backtrace:", :other),
  ("During handling of the above exception", :python_chain),
  ("The above exception was the direct cause", :python_chain),
  ("goroutine ", :go),
]

// The kind of group that this line would begin.
pub fn begun_by(line: [Cell]) -> Trace {
  if lines.starts_with(line, "Traceback (most recent call last):") { return :python }
  joined_as(line) else :other
}

// Returns what the group becomes with this line, or none if the line isn't part of it.
pub fn Trace.continued_by(self, line: [Cell]) -> Trace? {
  if lines.is_blank(line) {
    return if self is :go { :other } else { self }
  }

  if line[0].glyph == ' ' { return self }
  if joined_as(line) is some(trace) { return trace }
  match self {
    :python => :other
    :python_chain => begun_by(line)
    :go if is_go_frame(line) => :go
    :go | :other => none
  }
}

fn joined_as(line: [Cell]) -> Trace? {
  (_, trace) = try joiners.first_where(((prefix, _)) => lines.starts_with(line, prefix))
  trace
}

fn is_go_frame(line: [Cell]) -> Bool {
  line.last()?.glyph == ')' or lines.starts_with(line, "created by ")
}
