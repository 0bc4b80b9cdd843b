// A restore's rules: which of the stream's bytes the tape is at, and what the mover does next.
import ./layout { stream_follows, stream_precedes, RecordSize }
import ./span { Span }

pub type Restore {
  pub readonly record_size: RecordSize,
  // The part of the client's read that hasn't been sent yet.
  pub readonly wanted: Span,
  // The stream offset of the next record on the tape. A record may reach past the largest u64.
  pub readonly head: i128,
  // The offset at which the client last placed the tape. What lies before that may be anything.
  pub readonly placed_at: i128,
  // The record that ends at `head`, or nothing. It's kept, since a read may end partway through it.
  pub readonly record: List<u8> = [],
  // While this is true, no window changes `head`. Only the client's moving the tape ends that.
  pub readonly is_place_known: Bool,
  pub readonly bytes_moved: u64 = 0,
}

pub type Step =
  | wait_for_read
  | pause_at_window
  | pause_for_tape
  | send
  | read_record
  | skip_record
  | back_up

// The tape is taken to be at the window's start. An empty window leaves its place to the next one.
pub fn Restore.new(record_size: RecordSize, window: Span) -> Restore {
  start = window.start
  Restore {
    record_size,
    wanted: Span { start, end: start },
    head: start,
    placed_at: start,
    is_place_known: not window.is_empty(),
  }
}

pub fn Restore.next_step(self, window: Span) -> Step {
  claim (result is :wait_for_read) == (@wanted.start == @wanted.end)
  claim (result is :pause_at_window)
    == (@wanted.start < @wanted.end and not (window.start <= @wanted.start < window.end))
  claim if result is :send { @sendable(window).size > 0 }

  next = @wanted.start
  if @wanted.is_empty() { return :wait_for_read }
  if not (window.start <= next < window.end) { return :pause_at_window }
  if next < @placed_at { return :pause_for_tape }
  if next < @head - @record.size { return :back_up }
  if next < @head { return :send }
  if next < @head + @record_size { :read_record } else { :skip_record }
}

// The part of the record that's wanted next and is inside the window.
pub fn Restore.sendable(self, window: Span) -> [u8] {
  claim if result.size > 0 {
    window.start <= @wanted.start and @wanted.start + result.size <= min(window.end, @wanted.end)
  }

  record_start = @head - @record.size
  from = i128(@wanted.start)
  to = min(@head, i128(min(@wanted.end, window.end)))
  if from < record_start or from < window.start or from >= to { return [] }
  @record[Int(from - record_start)..Int(to - record_start)]
}

pub fn Restore.ask_for(edit self, wanted: Span) { @wanted = wanted }

pub fn Restore.mark_sent(edit self, count: Size) {
  claim @wanted.start == old @wanted.start + count and @wanted.end == old @wanted.end

  @wanted = Span { start: @wanted.start + u64(count), end: @wanted.end }
  @bytes_moved += u64(count)
}

pub fn Restore.hold(edit self, take record: List<u8>) {
  claim every stream: List<u8> {
    if 0 <= old @head <= stream.size and stream[old @head..].starts_with(old record) {
      @agrees_with(stream)
    }
  }

  @head += record.size
  @record = record
  @is_place_known = true
}

// The mover has passed a record without reading it. `distance` is negative if it went back.
pub fn Restore.mark_passed(edit self, distance: Int) {
  @head += distance
  @record.clear()
  @is_place_known = true
}

// Where the tape is in the stream after a pause. If its place is known and the client hasn't moved
// it, it keeps that place, whatever the window. Any other tape is at the start of the new window,
// or else goes on from the last one.
pub fn Restore.head_after_pause(self, was_tape_moved: Bool, new_window: Span?) -> i128 {
  if (was_tape_moved or not @is_place_known) and new_window is some(window) {
    window.start
  } else {
    @head
  }
}

pub fn Restore.resume(edit self, was_tape_moved: Bool, new_window: Span?) {
  // A pause never changes which bytes the client gets next.
  claim @wanted == old @wanted
  claim every stream: List<u8> {
    if (old self).agrees_with(stream) { @agrees_with(stream) }
  }

  if @is_place_known and not was_tape_moved { return }
  @head = @head_after_pause(was_tape_moved, new_window)
  @placed_at = @head
  @record.clear()
  @is_place_known = new_window is some(window) and not window.is_empty()
}

// The record that's held is the part of `stream` that the restore takes it for.
pub spec fn Restore.agrees_with(self, stream: [u8]) -> Bool {
  @record.size == 0
    or (@record.size <= @head <= stream.size and @record == stream[@head - @record.size..@head])
}

// The restore is right about its tape, whose head is at this offset in `file`. That covers the held
// record, and every record that it could reach by going forward or back.
pub spec fn Restore.is_in_step(self, file: [u8], offset: Int, stream: [u8]) -> Bool {
  @agrees_with(stream)
    and stream_follows(file, offset, stream, @head)
    and stream_precedes(file, offset, stream, @placed_at, @head)
}

pub proof fn what_is_sent_is_what_was_asked_for(restore: Restore, window: Span, stream: [u8]) {
  require restore.agrees_with(stream)
  claim every index, byte in restore.sendable(window) {
    byte == stream[restore.wanted.start + index]
  }
}

test "a read may begin and end inside records, and go back" {
  window = Span { start: 0, end: 7 }
  var restore = Restore(4, window)
  expect restore.next_step(window) == :wait_for_read
  restore.ask_for(Span { start: 5, end: 8 })
  expect restore.next_step(window) == :skip_record
  restore.mark_passed(4)
  expect restore.next_step(window) == :read_record
  restore.hold("efgh".bytes)
  expect restore.next_step(window) == :send and restore.sendable(window) == "fg"
  restore.mark_sent(2)
  expect restore.next_step(window) == :pause_at_window

  wider = Span { start: 0, end: 8 }
  restore.resume(false, wider)
  expect restore.sendable(wider) == "h"
  restore.mark_sent(1)
  restore.ask_for(Span { start: 3, end: 4 })
  expect restore.next_step(wider) == :back_up
}

test "a tape that was moved is at the new window's start, or goes on from the last tape" {
  window = Span { start: 12, end: 16 }
  expect Restore(4, Span { start: 0, end: 0 }).head_after_pause(false, window) == 12
  var restore = Restore(4, Span { start: 0, end: 8 })
  expect restore.head_after_pause(false, window) == 0
  restore.hold("abcd".bytes)
  expect restore.head_after_pause(false, window) == 4
  expect restore.head_after_pause(true, window) == 12
  expect restore.head_after_pause(true, none) == 4
}
