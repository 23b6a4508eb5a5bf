// Recognizes the lines that continue the one before them, as a stack trace's frames do.
import ./lines { Cell }

// The kind of group that the lines so far make. Python ends a trace with a line that isn't
// indented, and Go doesn't indent the names of functions. `maybe_python` has had Python's header in
// the middle of a line, where it may follow a progress bar or be part of something else.
pub type Trace = other | maybe_python | python | python_chain | go

const python_header = "Traceback (most recent call last):"

// Unindented lines that only ever come in the middle of a trace, and what each says about it.
const joiners: [(Str, Trace)] = [
  ("Caused by:", :other),
  ("stack backtrace:", :other),
  ("During handling of the above exception", :python_chain),
  ("The above exception was the direct cause", :python_chain),
  ("goroutine ", :go),
]

// Moves on past this line, and returns whether it continued the group.
pub fn Trace.follow(edit self, line: [Cell]) -> Bool {
  continued = @continued_by(line)
  self = continued else begun_by(line)
  continued is not none
}

// The kind of group that this line would begin.
fn begun_by(line: [Cell]) -> Trace { announced_by(line) else joined_as(line) else :other }

// Returns what the group becomes with this line, or none if the line isn't part of it.
pub fn Trace.continued_by(self, line: [Cell]) -> Trace? {
  if lines.is_blank(line) {
    return if self is :go { :other } else { self }
  }

  if line[0].glyph == ' ' {
    if self is :python or (self is :maybe_python and is_python_frame(line)) { return :python }
    return announced_by(line) else if self is :maybe_python { :other } else { self }
  }

  if joined_as(line) is some(trace) { return trace }
  match self {
    :python | :python_chain => begun_by(line)
    :go if is_go_frame(line) => :go
    :go | :maybe_python | :other => none
  }
}

// The kind of trace whose header is in this line. A progress bar's text may come before it.
fn announced_by(line: [Cell]) -> Trace? {
  if lines.starts_with(line, python_header) { return :python }
  if lines.ends_with(line, python_header) { return :maybe_python }
  if lines.ends_with(line, "]:") and lines.contains(line, "goroutine ") { :go } else { none }
}

fn joined_as(line: [Cell]) -> Trace? {
  (_, trace) = try joiners.first_where(((prefix, _)) => lines.starts_with(line, prefix))
  trace
}

// A trace that's quoted, or is in an exception group, is indented further or has a margin of bars.
// So has its last line.
fn is_python_frame(line: [Cell]) -> Bool {
  lines.starts_with(line, "  ") and line.get(2)?.glyph is not some(' ' | '|')
}

fn is_go_frame(line: [Cell]) -> Bool {
  lines.ends_with(line, ")")
    or lines.starts_with(line, "created by ")
    or lines.ends_with(line, " frames elided...")
}
