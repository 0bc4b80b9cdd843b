// A backup's rules: how the stream is cut into records, and what the mover does next. A record
// stays here until it's on a tape, so a pause can neither lose it nor split it.
import ./layout { Extent, RecordSize, Stamp }
import ./span { Span }

pub type Backup {
  pub readonly record_size: RecordSize,
  pub readonly start: u64,
  pub readonly position: u64,  // where `record` begins in the stream
  pub readonly record: List<u8> = [],
  pub readonly has_ended: Bool = false,
  // The tape that it paused on was closed, and found to have been copied over or cut.
  pub readonly has_lost_tape: Bool = false,
  pub readonly extents: List<Extent> = [],  // where its records are, with one for each stamp
  pub readonly received: ProofOnly<List<u8>> = proof_only([]),
  pub readonly written: ProofOnly<List<u8>> = proof_only([]),
}
  // Each byte that has arrived was written once, in order, or is still waiting for its turn.
  claim @received == @written + @record
  claim @position == @start + @written.size
  claim @record.size <= @record_size

pub type Step = receive(max_bytes: Size) | write | pause_at_window | finish

pub fn Backup.new(record_size: RecordSize, start: u64) -> Backup {
  Backup { record_size, start, position: start }
}

pub fn Backup.next_step(self, window: Span) -> Step {
  // Only the last record of a stream is short, and none is written outside the window.
  claim if result is :write {
    @record.size == @record_size or (@has_ended and @record.size > 0)
  }

  claim if result is :write {
    window.start <= @position and @position + @record.size <= window.end
  }

  // It doesn't finish with anything unwritten, or pause while the window has room for a record.
  claim (result is :finish) == (@has_ended and @written == @received)
  claim if result is :pause_at_window {
    @position < window.start or @position + @record_size > window.end
  }

  claim if result is :receive(count) { count > 0 and @record.size + count == @record_size }

  // A stream may end just at the window's edge, so it takes another byte to cause a pause.
  if @record.is_empty() {
    return if @has_ended { :finish } else { :receive(@record_size) }
  }

  if @position < window.start or i128(@position) + @record.size > window.end {
    return :pause_at_window
  }

  missing = @record_size - @record.size
  if missing == 0 or @has_ended { :write } else { :receive(missing) }
}

// A window has to take up the stream where it stands, and can't end inside a record.
pub fn Backup.accepts(self, window: Span) -> Bool {
  window.start <= @position <= window.end
    and (window.is_endless() or (window.end - @position) % u64(@record_size) == 0)
}

pub fn Backup.receive(edit self, bytes: [u8]) {
  require @record.size + bytes.size <= @record_size
  claim @received == old @received + bytes

  @record.extend(bytes)
  @received = proof_only(@received + bytes)
}

pub fn Backup.end_stream(edit self) { @has_ended = true }

pub fn Backup.mark_tape_lost(edit self) {
  claim identical(self, Backup { ..old self, has_lost_tape: true })

  @has_lost_tape = true
}

// Call this once `record` is on the tape, as the entry with this stamp at this offset.
pub fn Backup.mark_written(edit self, stamp: Stamp, offset: Size) {
  claim @written == old @written + old @record
  claim @extents.last() is some(extent) and extent.stamp == stamp and extent.last == offset
  claim every index, was in old @extents {
    index < @extents.size and (@extents[index] == was or was.stamp == stamp)
  }

  if edit @extents.last() is some(extent) and extent.stamp == stamp {
    extent.last = offset
  } else {
    @extents.push(Extent { stamp, first: offset, last: offset })
  }

  @written = proof_only(@written + @record)
  @position += u64(@record.size)
  @record.clear()
}

pub fn Backup.bytes_moved(self) -> u64 { @position - @start }

test "a record waits at the window's edge, and the last one may be short" {
  var backup = Backup(4, 0)
  first = Span { start: 0, end: 4 }
  backup.receive("abc")
  expect backup.next_step(first) == :receive(1)
  backup.receive("d")
  expect backup.next_step(first) == :write
  backup.mark_written(1 << 63, 0)
  expect backup.next_step(first) == :receive(4)

  backup.receive("e")
  backup.end_stream()
  expect backup.next_step(first) == :pause_at_window
  second = Span { start: 4, end: 8 }
  expect backup.next_step(second) == :write and backup.record == "e"
  backup.mark_written(1 << 63, 44)
  expect backup.next_step(second) == :finish and backup.bytes_moved() == 5
}

test "a window can't skip bytes or split a record" {
  backup = Backup(4, 8)
  expect backup.accepts(Span { start: each(0, 8), end: each(8, 16, u64.max_value()) })
  expect not backup.accepts(Span { start: 12, end: 16 })
  expect not backup.accepts(Span { start: 0, end: each(4, 14) })
}
