// Shares the screen among the commands. Those that have something to show wait in line, and one
// that has had its turn goes to the back.
import ./sources { Source }

// A turn is this long at most, unless its first entry is longer.
const max_turn_bytes = 8 << 10

// The text of a pipe's block, or of a note from the runner, which has no `source`.
pub data Entry { source: Source?, text: Text }

// For proofs, `shown` has the entries that have had their turn.
type Backlog {
  entries: Deque<Entry> = Deque(),
  output_bytes: Int = 0,
  error_bytes: Int = 0,
  shown: ProofOnly<List<Entry>> = proof_only([]),
}
  claim @output_bytes == bytes_from(:output, @list())
  claim @error_bytes == bytes_from(:error, @list())

pub type Turns { backlogs: List<Backlog>, line: List<Size> = [] }
  // A job is in line once if it has something to show, and otherwise not at all.
  claim every job in @line {
    job < @backlogs.size and not @backlogs[job].entries.is_empty()
  }
  claim every job in 0..@backlogs.size { @backlogs[job].entries.is_empty() or @line.has(job) }
  claim every i in 0..@line.size {
    every j in 0..i { @line[i] != @line[j] }
  }

pub data Turn { job: Size, text: Text }

pub fn Turns.new(job_count: Size) -> Turns {
  claim result.job_count() == job_count and every job in 0..job_count { result.history(job) == [] }

  Turns { backlogs: List.filled(job_count, Backlog {}) }
}

pub fn Turns.waiting_bytes(self, job: Size, source: Source) -> Int {
  // One pipe's flood never counts against the other.
  claim result == @waiting(job, source)

  if source is :output { @backlogs[job].output_bytes } else { @backlogs[job].error_bytes }
}

pub fn Turns.add(edit self, job: Size, source: Source?, take text: Text) {
  // However much a job adds, nobody loses their place.
  claim @line == old @line or @line == old @line + [job]
  claim @backlogs[job].list() == (old @backlogs[job]).list() + [Entry { source, text: old text }]
  claim every other in 0..@backlogs.size {
    other == job or @backlogs[other] == old @backlogs[other]
  }

  claim @history(job) == (old self).history(job) + [Entry { source, text: old text }]

  edit backlog = @backlogs[job]
  if backlog.entries.is_empty() { @line.push(job) }
  backlog.push(Entry { source, text })
}

pub fn Turns.next(edit self) -> Turn? {
  claim (result is none) == (old @backlogs).all(backlog => backlog.entries.is_empty())

  // The first in line has the turn, and everyone else moves up by one.
  claim if result is some(turn) {
    turn.job == old @line[0] and @line.starts_with((old @line)[1..])
  }

  // A turn is that job's oldest entries, whole and in order, and no other job's.
  claim if result is some(turn) {
    is_turn(turn.text, (old @backlogs)[turn.job].list(), @backlogs[turn.job].list())
      and every other in 0..@backlogs.size {
        other == turn.job or @backlogs[other] == old @backlogs[other]
      }
  }

  claim every job in 0..@backlogs.size { @history(job) == (old self).history(job) }
  claim every job in 0..@backlogs.size {
    every source: Source { @waiting(job, source) <= (old self).waiting(job, source) }
  }

  job = try @line.first()
  @line.remove(0)
  text = @backlogs[job].take_turn()
  if not @backlogs[job].entries.is_empty() { @line.push(job) }
  Turn { job, text }
}

pub spec fn Turns.job_count(self) -> Int { @backlogs.size }

// The bytes of one pipe's entries that haven't had their turn.
pub spec fn Turns.waiting(self, job: Int, source: Source) -> Int {
  backlog = @backlogs.get(job) else return 0
  bytes_from(source, backlog.list())
}

// Every entry that the job has added: those that have had their turn, and then those that wait.
pub spec fn Turns.history(self, job: Int) -> [Entry] {
  backlog = @backlogs.get(job) else return []
  backlog.shown + backlog.list()
}

spec fn Backlog.list(self) -> [Entry] { @entries.into_list() }

spec fn bytes_from(source: Source, entries: [Entry]) -> Int {
  entries.sum(entry => if entry.source == source { entry.text.size } else { 0 })
}

spec fn is_turn(text: Str, before: [Entry], after: [Entry]) -> Bool {
  count = before.size - after.size
  count >= 1
    and after == before[count..]
    and text.bytes == joined(before[..count])
    and (count == 1 or text.size <= 8 << 10)
}

spec fn joined(entries: [Entry]) -> [u8] {
  last = entries.last() else return []
  joined(entries[..entries.size - 1]) + last.text.bytes
}

fn Backlog.push(edit self, take entry: Entry) {
  if entry.source == :output { @output_bytes += entry.text.size }
  if entry.source == :error { @error_bytes += entry.text.size }
  @entries.push_back(entry)
}

fn Backlog.pop(edit self) -> Text {
  entry = @entries.pop_front() else panic("only a job with entries is in line")
  if entry.source == :output { @output_bytes -= entry.text.size }
  if entry.source == :error { @error_bytes -= entry.text.size }
  @shown = proof_only(@shown + [entry])
  entry.text
}

fn Backlog.take_turn(edit self) -> Text {
  claim is_turn(result, (old self).list(), @list())
  claim @shown + @list() == old @shown + (old self).list()

  var text = @pop()
  while @entries.first() is some(entry) and text.size + entry.text.size <= max_turn_bytes {
    text.add(@pop())
  }

  text
}
