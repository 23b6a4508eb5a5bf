// Shares the screen among the commands. Those that have something to show wait in line, and one
// that has had its turn goes to the back.

// A turn is this long at most, unless its first block is longer.
const max_turn_bytes = 8 << 10

type Backlog { blocks: Deque<Text> = Deque(), size: Int = 0 }

pub type Turns { backlogs: List<Backlog>, line: List<Size> = [] }

pub data Turn { job: Size, text: Text }

pub fn Turns.new(job_count: Size) -> Turns {
  Turns { backlogs: List.filled(job_count, Backlog {}) }
}

pub fn Turns.is_empty(self) -> Bool { @line.is_empty() }

pub fn Turns.waiting_bytes(self, job: Size) -> Int { @backlogs[job].size }

pub fn Turns.add(edit self, job: Size, take block: Text) {
  edit backlog = @backlogs[job]
  if backlog.blocks.is_empty() { @line.push(job) }
  backlog.size += block.size
  backlog.blocks.push_back(block)
}

pub fn Turns.next(edit self) -> Turn? {
  job = try @line.first()
  @line.remove(0)
  text = @backlogs[job].take_turn()
  if not @backlogs[job].blocks.is_empty() { @line.push(job) }
  Turn { job, text }
}

fn Backlog.take_turn(edit self) -> Text {
  var text = @blocks.pop_front() else panic("only a job with blocks is in line")
  while @blocks.first() is some(block) and text.size + block.size <= max_turn_bytes {
    text.add(block)
    @blocks.pop_front()
  }

  @size -= text.size
  text
}
