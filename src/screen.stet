// Decides what the screen shows next, from what the commands wrote and the time that has passed.
// It does no input or output. Jobs are numbered in the order of their names.
import ./commands { Name }
import ./footer { Footer, Unfinished, Window }
import ./rows { Label }
import ./streams { Block, Source, Stream }
import ./turns { Turns }

// A job with this much waiting for the screen isn't read until some of it has been shown.
const max_waiting_bytes = 64 << 10

// `window` is none unless the screen is a terminal that can redraw.
pub data Options { wait: Duration, has_colors: Bool = false, window: Window? = none }

// `clock` only runs while the job is being read. The rest of a line or a trace may be in its pipe
// the whole time that it isn't, so that time mustn't count as silence.
type Feed { label: Label, output: Stream, error: Stream, clock: Duration = 0s }

pub type Screen { feeds: List<Feed>, turns: Turns, window: Window?, footer: Footer = Footer.new() }

pub fn Screen.new(names: [Name], options: Options) -> Screen {
  previews: streams.Previews = if options.window is none { :in_blocks } else { :in_footer }
  feeds = rows.labels(names, options.has_colors).map(label => Feed {
    label,
    output: Stream.new(label, :output, options.wait, previews),
    error: Stream.new(label, :error, options.wait, previews),
  })

  Screen { feeds, turns: Turns.new(names.size), window: options.window }
}

pub fn Screen.is_terminal(self) -> Bool { @window is not none }

pub fn Screen.resize(edit self, window: Window) { @window = window }

// Whether to read more from this job. It depends on no other job.
pub fn Screen.has_room(self, job: Size) -> Bool { @turns.waiting_bytes(job) < max_waiting_bytes }

pub fn Screen.pass_time(edit self, elapsed: Duration) {
  for job in 0..@feeds.size {
    if @has_room(job) { @feeds[job].clock += elapsed }
  }
}

pub fn Screen.push(edit self, job: Size, source: Source, bytes: [u8]) {
  now = @feeds[job].clock
  @feeds[job].stream(source).push(bytes, now)
}

pub fn Screen.close(edit self, job: Size, source: Source) {
  now = @feeds[job].clock
  @feeds[job].stream(source).close(now)
}

// Adds a row of the runner's own. If the job's pipes have closed, it follows all of their text.
pub fn Screen.notice(edit self, job: Size, message: Str) {
  @queue_ready_blocks(job)
  @turns.add(job, @feeds[job].label.notice(message))
}

// Puts all that's due in line for the screen. Read the pipes first, in case a line's end has come.
pub fn Screen.catch_up(edit self) {
  for job in 0..@feeds.size {
    now = @feeds[job].clock
    for source in Source.all { @feeds[job].stream(source).catch_up(now) }
    @queue_ready_blocks(job)
  }
}

pub fn Screen.time_until_due(self) -> Duration? {
  var soonest: Duration? = none
  for job, feed in @feeds {
    if @has_room(job) and streams.earlier(feed.output.due(), feed.error.due()) is some(due) {
      soonest = streams.earlier(soonest, due - feed.clock)
    }
  }

  soonest
}

// Returns the text to write next. Ask only when the last has been written, so that whoever has
// spoken since then has a place in line.
pub fn Screen.next_frame(edit self) -> Text? {
  finished = @turns.next()?.text else ""
  frame = @footer.frame(finished, @footer_rows())
  if frame.is_empty() { none } else { frame }
}

// Returns the text that erases the footer, if there is one. The next frame draws it again.
pub fn Screen.frame_without_footer(edit self) -> Text? {
  frame = @footer.frame("", [])
  if frame.is_empty() { none } else { frame }
}

fn Screen.footer_rows(self) -> List<Text> {
  window = @window else return []
  var unfinished = List<Unfinished>()
  for feed in @feeds {
    for source in Source.all {
      cells = feed.stream(source).footer_cells[..]
      if not cells.is_empty() { unfinished.push(Unfinished { label: feed.label, cells }) }
    }
  }

  footer.layout(unfinished, window)
}

fn Screen.queue_ready_blocks(edit self, job: Size) {
  while @feeds[job].next_block() is some(block) { @turns.add(job, block.text) }
}

fn Feed.stream(self, source: Source) -> edit Stream {
  if source is :output { @output } else { @error }
}

fn Feed.next_block(edit self) -> Block? {
  if goes_first(@output, @error) { return @output.next_block() }
  if goes_first(@error, @output) { return @error.next_block() }
  none
}

// A job's blocks are shown in the order that they began, so one may have to wait for a group that
// the other pipe is holding back. A flood doesn't, since it would pile up.
fn goes_first(stream: Stream, other: Stream) -> Bool {
  began = stream.ready_since() else return false
  if other.ready_since() is some(other_began) { return began <= other_began }
  held = other.holding_since() else return true
  began <= held or stream.ready_bytes >= max_waiting_bytes
}
