// Decides what the screen shows next, from what the commands wrote and the time that has passed.
// It does no input or output. Jobs are numbered in the order of their names.
import ./bounds
import ./commands { Name }
import ./footer { Footer, Unfinished }
import ./recaps { Recap }
import ./rows { Label }
import ./sources { Source }
import ./streams { Stream }
import ./turns { Entry, Turns }
import ./windows { Window }

// A pipe with this much waiting for the screen isn't read until some of it has been shown.
const max_waiting_bytes = 64 << 10

// When the commands are killed, what's left in a pipe is read anyway, up to this much waiting. A
// usual pipe's 64 KiB fit even if they're all blank lines, under a name of 80 characters.
const full_bytes = 8 << 20

// `window` is none unless the screen is a terminal that can redraw.
pub data Options {
  wait: Duration,
  has_colors: Bool = false,
  window: Window? = none,
  recap_lines: recaps.Count? = none,
}

// `recap` is none without --recap, and once it has been shown.
type Feed { label: Label, output: Stream, error: Stream, recap: Recap? }
  claim @output.label() == @label and @output.mark == :output
  claim @error.label() == @label and @error.mark == :error
  claim if @recap is some(recap) { recap.label == @label }

pub type Screen {
  feeds: List<Feed>,
  turns: Turns,
  window: Window?,
  footer: Footer = Footer.new(),
  now: Duration = 0s,
}
  // A job's turns hold its own two pipes' rows and its own notes, and nothing else.
  claim @turns.job_count() == @feeds.size
  claim every job, feed in @feeds { feed.accounts_for(@turns.history(job)) }

  // Its recap is made from just the pipes' rows in its own turns, in their order.
  claim every job, feed in @feeds {
    if feed.recap is some(recap) { recap.given_text() == piped_text(@turns.history(job)) }
  }

  claim every method {
    @feeds.size == old @feeds.size
      and every job, feed in @feeds { feed.label == (old @feeds)[job].label }
  }

  // Whatever a pipe is flooded with, and however slow the screen is, its rows can't fill memory.
  // The weight covers all that its stream holds. An ordinary flood stops far below this limit,
  // which allows for the longest lines with a different color for each character.
  claim every job, feed in @feeds {
    @turns.waiting(job, :output) + feed.output.weight() <= feed.output.max_weight()
      and @turns.waiting(job, :error) + feed.error.weight() <= feed.error.max_weight()
  }

// Whether these entries are all that has been taken from each pipe, in order, with notes between.
spec fn Feed.accounts_for(self, entries: [Entry]) -> Bool {
  text_from(:output, entries) == @output.holder.given
    and text_from(:error, entries) == @error.holder.given
    and every entry in entries {
      rows.ends_row(entry.text) and (entry.source is not none or @label.is_notice(entry.text))
    }
}

// A released block is only kept out of line by lines that the other pipe is holding back, and then
// only while less than 64 KiB is.
spec fn Feed.is_caught_up(self) -> Bool {
  (@output.holder.ready_bytes() == 0 or @error.holder.held_back() != [])
    and (@error.holder.ready_bytes() == 0 or @output.holder.held_back() != [])
    and max(@output.holder.ready_bytes(), @error.holder.ready_bytes()) < bounds.slowed_bytes
}

spec fn text_from(source: Source, entries: [Entry]) -> [u8] {
  entries.flat_map(entry => if entry.source == source { entry.text.bytes } else { [] })
}

spec fn piped_text(entries: [Entry]) -> [u8] {
  entries.flat_map(entry => if entry.source is none { [] } else { entry.text.bytes })
}

// The bytes of a pipe's rows that are no longer held back, and haven't had their turn.
pub spec fn Screen.released_bytes(self, job: Int, source: Source) -> Int {
  feed = @feeds.get(job) else return 0
  @turns.waiting(job, source) + feed.stream(source).holder.ready_bytes()
}

pub spec fn Screen.job_count(self) -> Int { @feeds.size }

pub spec fn Screen.label(self, job: Int) -> Label {
  require 0 <= job < @job_count()

  @feeds[job].label
}

pub fn Screen.new(names: [Name], options: Options) -> Screen {
  claim result.job_count() == names.size
  claim every job, name in names { result.label(job).says(name) }

  previews: streams.Previews = if options.window is none { :in_blocks } else { :in_footer }
  feeds = rows.labels(names, options.has_colors).map(label => Feed {
    label,
    output: Stream.new(label, :output, options.wait, previews),
    error: Stream.new(label, :error, options.wait, previews),
    recap: options.recap_lines.map(count => Recap.new(label, count)),
  })

  Screen { feeds, turns: Turns.new(names.size), window: options.window }
}

pub fn Screen.is_terminal(self) -> Bool { @window is not none }

pub fn Screen.label_columns(self, job: Size) -> Int { @feeds[job].label.columns() }

pub fn Screen.resize(edit self, window: Window) {
  if @window != window { @footer.note_resize() }
  @window = window
}

// Whether to read more from this pipe. It depends on no other pipe, even of the same job.
pub fn Screen.has_room(self, job: Size, source: Source) -> Bool {
  claim result == (@turns.waiting(job, source) < bounds.slowed_bytes)

  @turns.waiting_bytes(job, source) < max_waiting_bytes
}

// Whether this pipe mustn't be given more, even a command's last words.
pub fn Screen.is_full(self, job: Size, source: Source) -> Bool {
  claim result == (@released_bytes(job, source) >= bounds.full_bytes)

  @turns.waiting_bytes(job, source) + @feeds[job].stream(source).holder.ready_bytes() >= full_bytes
}

pub fn Screen.pass_time(edit self, elapsed: Duration) {
  @now += elapsed
  for job in 0..@feeds.size {
    for source in Source.all {
      if not @has_room(job, source) { @feeds[job].stream(source).skip_time(elapsed) }
    }
  }
}

pub fn Screen.push(edit self, job: Size, source: Source, bytes: [u8]) {
  proved require bytes.size <= bounds.read_bytes
    and @released_bytes(job, source) < bounds.full_bytes

  // The bytes go to that pipe's stream, and to no other.
  claim Stream.push.calls.size == 1
  claim before Stream.push(stream, pushed, _) {
    pushed == bytes and identical(stream, (old @feeds)[job].stream(source))
  }

  @feeds[job].stream(source).push(bytes, @now)
}

pub fn Screen.close(edit self, job: Size, source: Source) {
  // That pipe's stream is closed, and no other.
  claim Stream.close.calls.size == 1
  claim before Stream.close(stream, _) { identical(stream, (old @feeds)[job].stream(source)) }

  @feeds[job].stream(source).close(@now)
}

// Adds a row of the runner's own. If the job's pipes have closed, it follows all of their text.
pub fn Screen.notice(edit self, job: Size, message: Str) {
  claim every Label.notice(_, said) returned row {
    said == message and @turns.history(job).last() == Entry { source: none, text: row }
  }

  claim Label.notice.calls.size == 1
  claim every source: Source {
    @released_bytes(job, source) == (old self).released_bytes(job, source)
  }

  @queue_ready_blocks(job)
  @turns.add(job, none, @feeds[job].label.notice(message))
}

// Gives the job a recap, if there are any. `ending` has the words of its last note.
pub fn Screen.note_failure(edit self, job: Size, ending: Str) {
  if edit @feeds[job].recap is some(recap) { recap.note_failure(ending) }
}

// Puts all that's due in line for the screen. Read the pipes first, in case a line's end has come.
pub fn Screen.catch_up(edit self) {
  claim every feed in @feeds { feed.is_caught_up() }

  for job in 0..@feeds.size {
    for source in Source.all { @feeds[job].stream(source).catch_up(@now) }
    @queue_ready_blocks(job)
  }
}

pub fn Screen.time_until_due(self) -> Duration? {
  var soonest: Duration? = none
  for job, feed in @feeds {
    for source in Source.all {
      if @has_room(job, source) { soonest = sooner(soonest, feed.stream(source).due()) }
      soonest = sooner(soonest, @passes_flood_at(job, source))
    }
  }

  (try soonest) - @now
}

fn sooner(a: Duration?, b: Duration?) -> Duration? {
  if a is some(first) and b is some(second) { min(first, second) } else { a else b }
}

// Returns the text to write next. Ask only when the last has been written, so that whoever has
// spoken since then has a place in line.
pub fn Screen.next_frame(edit self) -> Text? {
  // A turn that's taken is in the frame.
  claim Turns.next.calls.size == 1
  claim every Turns.next(_) returned next {
    if next is some(turn) { (result else "").bytes.contains(turn.text) }
  }

  finished = @turns.next()?.text else ""
  frame = @footer.frame(finished, @footer_rows())
  if frame.is_empty() { none } else { frame }
}

// Returns the next failed job's recap. Ask only when every job has ended, and no frame is left.
pub fn Screen.next_recap(edit self) -> Text? {
  // The first job that's owed a recap gets its own, once.
  claim (result is none) == (old @feeds).all(feed => not feed.is_owed_recap())
  claim every job, feed in old @feeds {
    if feed.is_owed_recap()
        and every earlier in 0..job { not (old @feeds)[earlier].is_owed_recap() } {
      result is some(text)
        and feed.recap is some(recap)
        and recap.is_shown_by(text, feed.output.unended, feed.error.unended)
        and @feeds[job].recap is none
    } else {
      @feeds[job] == feed
    }
  }

  job = try @feeds.find_where(feed => feed.is_owed_recap())
  edit feed = @feeds[job]
  (try feed.recap.take()).into_text(feed.output.unended, feed.error.unended)
}

// Returns the text that erases the footer, if there is one. The next frame draws it again.
pub fn Screen.frame_without_footer(edit self) -> Text? {
  frame = @footer.frame("", [])
  if frame.is_empty() { none } else { frame }
}

fn Screen.footer_rows(self) -> List<Text> {
  window = @window else return []
  var unfinished = List<Unfinished>()
  for feed in @feeds {
    for source in Source.all {
      lines = feed.stream(source).footer_lines[..]
      if not lines.is_empty() { unfinished.push(Unfinished { label: feed.label, lines }) }
    }
  }

  footer.layout(unfinished, window)
}

fn Screen.queue_ready_blocks(edit self, job: Size) {
  claim @feeds[job].is_caught_up()
  claim every source: Source {
    @released_bytes(job, source) == (old self).released_bytes(job, source)
  }

  claim every other in 0..@feeds.size { other == job or @feeds[other] == (old @feeds)[other] }

  while Source.all.first_where(source => @goes_first(job, source)) is some(source) {
    invariant @released_bytes(job, :output) == (old self).released_bytes(job, :output)
    invariant @released_bytes(job, :error) == (old self).released_bytes(job, :error)

    block = @feeds[job].stream(source).next_block() else panic("only a ready block goes first")
    if edit @feeds[job].recap is some(recap) { recap.add_rows(source, block.rows()) }
    @turns.add(job, source, block.text)
  }
}

fn Feed.is_owed_recap(self) -> Bool { @recap is some(recap) and recap.has_failed() }

fn Feed.stream(self, source: Source) -> edit Stream {
  if source is :output { @output } else { @error }
}

// A job's blocks are shown in the order that they began, so one may have to wait for a group that
// the other pipe is holding back. A flood doesn't, since it would pile up.
fn Screen.goes_first(self, job: Size, source: Source) -> Bool {
  own = @feeds[job].stream(source).holder
  other = @feeds[job].stream(source.other()).holder
  block = own.oldest_ready() else return false
  if other.oldest_ready() is some(rival) { return block.began <= rival.began }
  held = other.holding_since() else return true
  block.began <= held
    or own.ready_bytes() >= max_waiting_bytes
    or @passes_flood_at(job, source) is some(due) and due <= @now
}

// A flood can hold its group back for as long as the screen is behind, so the other pipe's block
// waits for it no longer than its own usual wait. Returns none unless a block is behind a flood.
fn Screen.passes_flood_at(self, job: Size, source: Source) -> Duration? {
  block = try @feeds[job].stream(source).holder.oldest_ready()
  other = source.other()
  is_flooding = not @has_room(job, other) or @feeds[job].stream(other).holder.is_holding_flood()
  if is_flooding { block.due } else { none }
}
