// Holds back one pipe's rows until it's known which belong together, and releases them as blocks.
//
// Whether a line has continuations is only known when the next one arrives, so the latest group of
// lines is held back for a short wait. A group is lines that belong together by their text. Groups
// also stay together if they come in one run, with no pause between their lines.
//
// `now` and a block's times are real. Every other time is by the pipe's own clock.
import ./blocks { Block, Row }
import ./bounds

// A command can write indented lines without end. These limits keep it from holding the screen or
// filling memory. A Java stack overflow's 1,024 frames fit in one group.
const max_group_bytes = 256 << 10
const max_group_waits = 10

// A silence that's longer than this ends a run, and a run is parted once it has this many bytes.
const max_run_gap = 10ms
const max_run_bytes = 8 << 10

// A run that lasts longer than this comes from a steady talker, and isn't a short report.
const max_report_time = 100ms

// A group that's this large and still growing isn't worth making the other pipe wait for.
const flood_bytes = 8 << 10

// `is_steady` says that one of its lines came from a steady talker.
type Group { block: Block, opened: Duration, grew: Duration, is_steady: Bool }

// `bytes` counts the rows since it was last parted.
type Run { began: Duration, grew: Duration, bytes: Int = 0 }

// The earlier groups that a run has joined to the latest one. `due` is when they may leave it.
type Lead { block: Block, due: Duration }

// The blocks that have been released, oldest first.
type Ready { blocks: Deque<Block> = Deque(), bytes: Int = 0 }
  claim @bytes == @text().size

// A block that was released. One that `may_pass` didn't wait for the rows that were held back.
spec data Released { text: List<u8>, may_pass: Bool = false }

// For proofs, `released` has every block so far, and `given` the text of those that have been
// taken.
pub type Holder {
  wait: Duration,
  run: Run? = none,
  lead: Lead? = none,
  group: Group? = none,
  ready: Ready = Ready {},
  released: ProofOnly<List<Released>> = proof_only([]),
  pub readonly given: ProofOnly<List<u8>> = proof_only([]),
}
  // No released block is lost, repeated or reordered: it has been taken, or is still ready.
  claim @given + @ready.text() == @released.flat_map(block => block.text)
  claim every method except [next_block] { @given == old @given }

// All the rows that it has been given to pass, or else all the others. Those have been released or
// are still held back, in order.
pub spec fn Holder.received(self, may_pass: Bool) -> [u8] {
  released_text(@released, may_pass) + if may_pass { [] } else { @held_back() }
}

spec fn released_text(released: [Released], may_pass: Bool) -> [u8] {
  released.flat_map(block => if block.may_pass == may_pass { block.text } else { [] })
}

// The rows that are being held back, in case more lines belong with them.
pub spec fn Holder.held_back(self) -> [u8] {
  lead = if @lead is some(it) { it.block.text.bytes } else { [] }
  lead + if @group is some(it) { it.block.text.bytes } else { [] }
}

pub spec fn Holder.held(self) -> [u8] { @ready.text() + @held_back() }

spec fn Ready.text(self) -> [u8] { @blocks.items().flat_map(block => block.text.bytes) }

// Whether it has all the rows that it had `before`, and then these.
pub spec fn Holder.has_gained(self, before: Holder, text: [u8]) -> Bool {
  @received(false) == before.received(false) + text
    and @received(true) == before.received(true)
    and @held().size == before.held().size + text.size
}

// Whether what's held back is within its limit, for rows of up to this size.
pub spec fn Holder.fits(self, row_bytes: Int) -> Bool {
  row_bytes >= bounds.group_bytes
    and @held_back().size <= bounds.group_bytes + row_bytes
    and if @group is some(group) {
      group.block.text.size <= row_bytes and (@lead?.block.text.size else 0) < bounds.group_bytes
    }
}

spec fn Holder.still_fits(self, before: Holder, added_bytes: Int) -> Bool {
  every row_bytes: Int {
    if before.fits(row_bytes) and added_bytes <= row_bytes { @fits(row_bytes) }
  }
}

pub fn Holder.new(wait: Duration) -> Holder { Holder { wait } }

// Returns whether that has released any earlier rows.
pub fn Holder.add_finished(edit self, take row: Row, now: Duration, clock: Duration) -> Bool {
  claim @has_gained(old self, (old row).text) and @still_fits(old self, (old row).text.size)

  ready_bytes = @ready.bytes
  row_bytes = row.text.size  // Reading this later would copy every row.

  // Continuations can chain one run to the next without end, so those get no more than the wait.
  if @run is none and @lead is some(lead) and lead.due <= clock { @release_lead() }

  run_began = @run?.began else clock
  is_steady = clock - run_began > min(max_report_time, @wait / 2)
  if edit @group is some(group) and group.takes(row) {
    group.block.push(row)
    group.grew = clock
    group.is_steady = group.is_steady or is_steady
  } else {
    if @run_has_room() { @move_group_to_lead() } else { @release_group() }
    row.is_continuation = false  // A trace that was cut begins again here.
    @group = Group {
      block: Block.new(row, now, now + @wait),
      opened: clock,
      grew: clock,
      is_steady,
    }
  }

  @run = Run { began: run_began, grew: clock, bytes: (@run?.bytes else 0) + row_bytes }
  @ready.bytes > ready_bytes
}

// A `~` row isn't held back for its own sake, but it may join the group, so release that next.
pub fn Holder.add_unfinished(edit self, take row: Row, now: Duration) {
  claim @has_gained(old self, (old row).text) and @still_fits(old self, 0)

  if edit @group is some(group) and group.takes(row) { return group.block.push(row) }
  @release_group()
  @released = proof_only(@released + [Released { text: row.text.bytes }])
  @ready.push(Block.new(row, now, now))
}

// Releases the block at once, ahead of what's held back.
pub fn Holder.pass(edit self, take block: Block) {
  claim @received(true) == (old self).received(true) + (old block).text.bytes
  claim @received(false) == (old self).received(false) and @still_fits(old self, 0)
  claim @held().size == (old self).held().size + (old block).text.size

  @released = proof_only(@released + [Released { text: block.text.bytes, may_pass: true }])
  @ready.push(block)
}

fn Group.takes(self, row: Row) -> Bool {
  row.is_continuation and @block.text.size + row.text.size <= max_group_bytes
}

fn Holder.run_has_room(self) -> Bool {
  run = @run else return false
  held_bytes = (@lead?.block.text.size else 0) + (@group?.block.text.size else 0)
  run.bytes < max_run_bytes and held_bytes < max_group_bytes
}

fn Holder.move_group_to_lead(edit self) {
  group = @group.take() else return
  if edit @lead is some(lead) {
    lead.block.append(group.block)
  } else {
    // Only the group's lines in this run count, so a report that follows an old line isn't overdue.
    since = max(group.opened, @run?.began else group.opened)
    @lead = Lead { block: group.block, due: since + @wait }
  }
}

// Releases the lead too, in the same block.
pub fn Holder.release_group(edit self) {
  claim @lead is none and @group is none
  claim @has_gained(old self, []) and @held() == (old self).held()

  @move_group_to_lead()
  @release_lead()
}

fn Holder.release_lead(edit self) {
  claim @lead is none and @group == old @group
  claim @has_gained(old self, []) and @held() == (old self).held()

  lead = @lead.take() else return
  @released = proof_only(@released + [Released { text: lead.block.text.bytes }])
  @ready.push(lead.block)
  if edit @run is some(run) { run.bytes = 0 }
}

// When an unfinished line began, if it belongs with the group by its timing or by its text so far.
// A live line may be older than the group's last, and then counts from that.
pub fn Holder.tail_began(self, changed: Duration, is_continuation: Bool) -> Duration? {
  group = try @group
  began = max(changed, group.grew)
  if is_continuation or began - group.grew <= max_run_gap { began } else { none }
}

fn Holder.group_due(self, tail_began: Duration?) -> Duration? {
  group = try @group
  min((tail_began else group.grew) + @wait, group.opened + @wait * max_group_waits)
}

// Only a steady talker is parted from its latest group. A report waits for it, to stay whole.
fn Holder.lead_due(self) -> Duration? {
  if (try @group).is_steady { @lead?.due } else { none }
}

// A run ends when the pipe is found to have been silent, and not by the time between two reads,
// which also counts the time that the runner was busy.
fn Holder.run_due(self) -> Duration? { (try @run).grew + max_run_gap }

// When one of the two functions below will next have something to do.
pub fn Holder.due(self, tail_began: Duration?) -> Duration? {
  [@run_due(), @group_due(tail_began), @lead_due()].filter_map(due => due).min()
}

pub fn Holder.end_silent_run(edit self, clock: Duration) {
  if @run_due() is some(due) and due <= clock { @run = none }
}

// Releases the rows that have had their wait, and returns whether there were any.
pub fn Holder.release_due(edit self, tail_began: Duration?, clock: Duration) -> Bool {
  claim @has_gained(old self, []) and @still_fits(old self, 0)

  ready_bytes = @ready.bytes
  if @group_due(tail_began) is some(due) and due <= clock { @release_group() }
  if @lead_due() is some(due) and due <= clock { @release_lead() }
  @ready.bytes > ready_bytes
}

pub fn Holder.has_group(self) -> Bool { @group is not none }

// When the lines that are being held back began.
pub fn Holder.holding_since(self) -> Duration? { @lead?.block.began else @group?.block.began }

// Whether the group that's being held back looks like a flood of indented lines.
pub fn Holder.is_holding_flood(self) -> Bool {
  @group is some(group) and (group.is_steady or group.block.text.size >= flood_bytes)
}

pub fn Holder.oldest_ready(self) -> read Block? { @ready.blocks.first() }

pub fn Holder.ready_bytes(self) -> Int {
  claim result == @held().size - @held_back().size

  @ready.bytes
}

pub fn Holder.next_block(edit self) -> Block? {
  spec text = if result is some(block) { block.text.bytes } else { [] }
  claim (result is none) == ((old self).ready_bytes() == 0)
  claim @given == old @given + text and @held().size == (old self).held().size - text.size
  claim @released == old @released and @lead == old @lead and @group == old @group

  block = try @ready.pop()
  @given = proof_only(@given + block.text.bytes)
  block
}

fn Ready.push(edit self, take block: Block) {
  claim @text() == (old self).text() + (old block).text.bytes

  @bytes += block.text.size
  @blocks.push_back(block)
}

fn Ready.pop(edit self) -> Block? {
  claim if result is some(block) {
    (old self).text() == block.text.bytes + @text()
  } else {
    @text() == [] and (old self).text() == []
  }

  block = try @blocks.pop_front()
  @bytes -= block.text.size
  block
}
