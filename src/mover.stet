// The mover's states, and what a client may ask in each. Nothing here touches a tape or a socket.
import ./backup { Backup }
import ./layout { stream_follows, Extent, RecordSize }
import ./refusal { Refusal }
import ./restore { Restore }
import ./span { whole_stream, Span }
import ./tape { Landmark, Spot }

pub table PauseReason | code: u32 {
  end_of_media        | 1
  end_of_file         | 2
  seek                | 3
  end_of_window       | 5
}

pub table HaltReason | code: u32 {
  connection_closed  | 1
  aborted            | 2
  connection_error   | 4
  media_error        | 5
}

pub type Phase = idle | listening | active | paused(PauseReason) | halted(HaltReason)

// NDMP numbers these 0 and 1, and calls them READ and WRITE, as seen from the data connection.
pub type Mode = backup | restore
pub type Transfer = backup(Backup) | restore(Restore)

// What the mover's rules need to know of the device.
pub type DeviceStatus = closed | unloaded | loaded(TapeStatus)

pub data TapeStatus { spot: Spot, is_writable: Bool, capacity: Size }

const default_record_size = 10_240

pub type Mover {
  pub readonly phase: Phase = :idle,
  pub readonly record_size: RecordSize = default_record_size,
  pub readonly window: Span = whole_stream,
  pub transfer: Transfer? = none,
  // Where the tape was when the mover last paused, and the window set since then that may say where
  // it is now.
  pub readonly paused_at: Landmark? = none,
  pub readonly new_window: Span? = none,
}

pub fn Mover.new() -> Mover { Mover {} }

pub fn Mover.mode(self) -> Mode? {
  match try @transfer {
    :backup(_) => :backup
    :restore(_) => :restore
  }
}

// While this is true the tape is the mover's, and the client can't move or change it.
pub fn Mover.is_running(self) -> Bool { @phase is :listening | :active }

pub fn Mover.is_paused_in(self, mode: Mode) -> Bool { @phase is :paused(_) and @mode() == mode }

// MOVER_CLOSE halts a backup for the same reason, but with some of its stream unwritten.
pub fn Mover.has_finished_backup(self) -> Bool {
  @phase is :halted(:connection_closed)
    and @transfer is some(:backup(job))
    and job.next_step(@window) is :finish
}

// Where the records are of a backup that hasn't halted.
pub fn Mover.kept_records(self) -> [Extent] {
  if @phase is not :halted(_) and @transfer is some(:backup(job)) { job.extents } else { [] }
}

// `is_rewritten` is whether a restore's tape has been written again beside where it paused.
pub type Command =
  | set_record_size(u32)
  | set_window(offset: u64, length: u64)
  | start(Mode)
  | read(offset: u64, length: u64)
  | resume(is_rewritten: Bool)
  | close
  | abort
  | stop

table is_allowed(command: Command, phase: Phase) -> Bool {
  :set_record_size(_) or :start(_) | :idle                               => true
  :set_window(_, _)                | :idle or :paused(_)                 => true
  :read(_, _)                      | :active                             => true
  :resume(_) or :close             | :paused(_)                          => true
  :abort                           | :listening or :active or :paused(_) => true
  :stop                            | :halted(_)                          => true
  _                                | _                                   => false
}

pub fn Mover.obey(edit self, command: Command, device: DeviceStatus) fails Refusal {
  claim if fails { identical(self, old self) }

  // A command is refused for the mover's state exactly when that state is wrong for it.
  claim (fails :illegal_state) == not match old @phase {
    :idle => command is :set_record_size(_) | :set_window(_, _) | :start(_)
    :listening => command is :abort
    :active => command is :abort or (command is :read(_, _) and old @transfer is some(:restore(_)))
    :paused(_) => command is :set_window(_, _) | :resume(_) | :close | :abort
    :halted(_) => command is :stop
  }

  // The device's state and an unfinished read refuse just the commands that they're wrong for.
  claim if not fails :illegal_state {
    needs_tape = command is :start(_) | :resume(_)
    needs_to_write =
      command is :start(:backup) or (command is :resume(_) and old @transfer is some(:backup(_)))
    (fails :device_not_open) == (needs_tape and device is :closed)
      and (fails :no_tape_loaded) == (needs_tape and device is :unloaded)
      and (fails :permission)
        == (needs_to_write and device is :loaded(tape) and not tape.is_writable)
      and (fails :read_in_progress)
        == (command is :read(_, _)
          and old @transfer is some(:restore(job))
          and job.wanted.start < job.wanted.end)
  }

  // Each command leads to its own state, so an abort can't pass for a job that finished.
  claim if succeeds {
    @phase == match command {
      :set_record_size(_) | :set_window(_, _) | :read(_, _) => old @phase
      :start(_) => Phase.listening
      :resume(_) => Phase.active
      :close => Phase.halted(:connection_closed)
      :abort => Phase.halted(:aborted)
      :stop => Phase.idle
    }
  }

  // The record size is the one that the client last set.
  claim @record_size
    == if succeeds and command is :set_record_size(size) { Int(size) } else { old @record_size }

  // A backup starts at the window's offset, with the client's record size and nothing in hand.
  claim if succeeds and command is :start(:backup) {
    @transfer is some(:backup(job))
      and job.start == @window.start
      and job.record_size == old @record_size
      and job.received.size == 0
      and not job.has_ended
  }

  // Neither job starts inside a record, so a restore can start wherever its backup did.
  claim if succeeds and command is :start(_) { @window.start % @record_size == 0 }

  // A paused backup takes a window of whole records from where it stands, and goes on with any tape
  // that it can write. The session has already refused one that stands before its records.
  claim if old @phase is :paused(_) and old @transfer is some(:backup(job)) {
    if command is :set_window(offset, length) and offset == job.position {
      fits = i128(offset) + length <= u64.max_value() and length % job.record_size == 0
      if fits or length == u64.max_value() { succeeds }
    } else if command is :resume(_) and device is :loaded(tape) and tape.is_writable {
      succeeds and @phase is :active
    }
  }

  // No command alters a backup's records, or ends it without halting first.
  claim if old @transfer is some(:backup(_)) and old @phase is not :idle | :halted(_) {
    identical(@transfer, old @transfer)
  }

  // A restore's tape starts at the window's offset, which is known unless the window is empty.
  claim if succeeds and command is :start(:restore) {
    @transfer is some(:restore(job))
      and job.head == @window.start
      and job.placed_at == @window.start
      and job.is_place_known == (@window.start < @window.end)
  }

  // No window shifts a known place, and nor does a pause that leaves the tape where it was.
  claim if old @transfer is some(:restore(job)) and job.is_place_known {
    if command is :set_window(_, _)
        or (command is :resume(is_rewritten)
          and device is :loaded(tape)
          and (old self).has_paused_at(tape, is_rewritten)) {
      identical(@transfer, old @transfer)
    }
  }

  // A window is set as it was asked for. Of those in one pause, the last that isn't empty is kept.
  claim if succeeds and command is :set_window(offset, length) {
    was_placed = old @new_window is some(earlier) and earlier.start < earlier.end
    is_range(@window, offset, length)
      and @new_window
        == if was_placed and @window.start == @window.end { old @new_window } else { @window }
  } else if command is not :stop {
    @window == old @window and @new_window == old @new_window
  }

  claim command is :stop or @paused_at == old @paused_at

  // A read asks for the bytes that the client named, and no other command changes what's wanted.
  claim if succeeds and command is :read(offset, length) {
    @transfer is some(:restore(job)) and is_range(job.wanted, offset, length)
  } else if old @transfer is some(:restore(was)) and command is not :start(_) | :stop {
    @transfer is some(:restore(job)) and job.wanted == was.wanted
  }

  // A restore goes on from the place that the client has stated, if any, and holds no old record.
  claim if succeeds
      and command is :resume(is_rewritten)
      and device is :loaded(tape)
      and (old self).stated_place(tape, is_rewritten) is some(at) {
    @transfer is some(:restore(job))
      and job.head == at
      and job.placed_at == at
      and job.record.size == 0
      and job.is_place_known == (@new_window is some(window) and window.start < window.end)
  }

  // A restore on a loaded tape can always start or continue at a record's boundary, unless that's
  // before the end of a tape or file that it has just met. It can always continue where it was,
  // except that it takes a window to leave a tape's end, since any tape may have lost records.
  claim if device is :loaded(tape) {
    if command is :start(:restore) and old @phase is :idle {
      succeeds == (@window.start % @record_size == 0)
    } else if command is :resume(is_rewritten)
        and old @phase is :paused(reason)
        and old @transfer is some(:restore(job)) {
      at = (old self).stated_place(tape, is_rewritten) else job.head
      has_left_end = reason is :end_of_media and not (old self).has_paused_at(tape, is_rewritten)
      if has_left_end and old @new_window is none {
        fails :precondition
      } else if at == job.head or (at % @record_size == 0 and (at > job.head or reason is :seek)) {
        succeeds and @phase is :active
      }
    }
  }

  if not is_allowed(command, @phase) { fail Refusal.illegal_state }
  match command {
    :set_record_size(size) => @record_size = RecordSize.of(size) else fail Refusal.illegal_args
    :set_window(offset, length) =>
      @set_window(Span.of(offset, length) else fail Refusal.illegal_args)
    :start(mode) => @start(mode, device)
    :read(offset, length) => @begin_read(offset, length)
    :resume(is_rewritten) => @resume(device, is_rewritten)
    :close => @halt(:connection_closed)
    :abort => @halt(:aborted)
    :stop => self = Mover { record_size: @record_size }
  }
}

pub spec fn is_range(span: Span, offset: u64, length: u64) -> Bool {
  span.start == offset
    and span.end == if length == u64.max_value() { length } else { offset + length }
}

spec fn Mover.has_paused_at(self, tape: TapeStatus, is_rewritten: Bool) -> Bool {
  @paused_at is some(paused)
    and tape.spot.is_on_tape_of(paused.spot)
    and tape.spot.offset == paused.spot.offset
    and not is_rewritten
}

// Where a client that continues a restore is saying that the tape is in the stream, by the rules in
// NOTES.md. It says nothing if the place is known and the tape is where the mover paused.
pub spec fn Mover.stated_place(self, tape: TapeStatus, is_rewritten: Bool) -> Int? {
  some(:restore(job)) = @transfer else return none
  if job.is_place_known and @has_paused_at(tape, is_rewritten) { return none }
  if @new_window is some(window) { window.start } else { job.head }
}

pub spec fn Mover.is_in_step(self, file: [u8], offset: Int, stream: [u8]) -> Bool {
  @transfer is some(:restore(job)) and job.is_in_step(file, offset, stream)
}

// Either what a client that continues is saying of the tape's place is true, or it's saying nothing
// and the restore was in step when it paused.
pub spec fn Mover.is_told_truth(
  self,
  tape: TapeStatus,
  is_rewritten: Bool,
  file: [u8],
  stream: [u8],
) -> Bool {
  if @stated_place(tape, is_rewritten) is some(at) {
    stream_follows(file, tape.spot.offset, stream, at)
  } else {
    @paused_at is some(paused) and @is_in_step(file, paused.spot.offset, stream)
  }
}

fn Mover.set_window(edit self, window: Span) {
  if @transfer is some(:backup(job)) and not job.accepts(window) { fail Refusal.illegal_args }
  @window = window

  // An empty window doesn't take back what an earlier one in this pause said of the tape's place.
  if window.is_empty() and @new_window is some(earlier) and not earlier.is_empty() { return }
  @new_window = window
}

fn Mover.start(edit self, mode: Mode, device: DeviceStatus) {
  tape = usable_tape(device, mode)
  check_record_boundary(@window.start, @record_size)
  match mode {
    :backup => {
      // A record that no tape can hold would have the client load one tape after another.
      job = Backup(@record_size, @window.start)
      if not job.accepts(@window) or @record_size > tape.capacity { fail Refusal.precondition }
      @transfer = :backup(job)
    }
    :restore => @transfer = :restore(Restore(@record_size, @window))
  }

  @phase = :listening
}

fn Mover.begin_read(edit self, offset: u64, length: u64) {
  some(:restore(job)) = edit @transfer else fail Refusal.illegal_state
  if not job.wanted.is_empty() { fail Refusal.read_in_progress }
  wanted = Span.of(offset, length) else fail Refusal.illegal_args
  if wanted.is_empty() { fail Refusal.illegal_args }
  job.ask_for(wanted)
}

fn Mover.resume(edit self, device: DeviceStatus, is_rewritten: Bool) {
  tape = usable_tape(device, @mode() else panic("a paused mover has a transfer"))
  paused = @paused_at?.spot else panic("a pause leaves a landmark")
  is_same_tape = tape.spot.is_on_tape_of(paused) and not is_rewritten
  was_tape_moved = not is_same_tape or tape.spot.offset != paused.offset

  // The mover paused at the end of a tape or a file, and has been given a later one.
  is_past_end = @phase is :paused(:end_of_media | :end_of_file)
    and (not is_same_tape or tape.spot.offset > paused.offset)
  if edit @transfer is some(:restore(job)) {
    head = job.head_after_pause(was_tape_moved, @new_window)
    if head != job.head { check_record_boundary(head, @record_size) }

    // The next tape or file can't begin before the last one ended. A client that says so has most
    // likely sent its old window again, and the mover would skip records if it believed that.
    if head < job.head and is_past_end { fail Refusal.precondition }

    // An emptied or cut file ends as a sound one does, so only the client knows what comes next.
    if @phase is :paused(:end_of_media) and was_tape_moved and @new_window is none {
      fail Refusal.precondition
    }

    job.resume(was_tape_moved, @new_window)
  }

  @phase = :active
}

fn usable_tape(device: DeviceStatus, mode: Mode) -> TapeStatus {
  match device {
    :closed => fail Refusal.device_not_open
    :unloaded => fail Refusal.no_tape_loaded
    :loaded(tape) if mode is :backup and not tape.is_writable => fail Refusal.permission
    :loaded(tape) => tape
  }
}

// A tape can only stand between records, so any other offset for it would shift the restored bytes.
fn check_record_boundary(offset: i128, record_size: RecordSize) {
  if offset % record_size != 0 { fail Refusal.precondition }
}

// What happens to the mover as it works

pub fn Mover.mark_connected(edit self) {
  require @phase is :listening

  @phase = :active
}

pub fn Mover.pause(edit self, reason: PauseReason, take landmark: Landmark) {
  require @phase is :active

  @phase = :paused(reason)
  (@paused_at, @new_window) = (landmark, none)
}

pub fn Mover.halt(edit self, reason: HaltReason) { @phase = :halted(reason) }

// `position` is the offset in the stream of the next byte to be moved.
pub data Progress { position: u64, bytes_moved: u64 = 0, bytes_left_to_read: u64 = 0 }

pub fn Mover.progress(self) -> Progress {
  claim if @transfer is some(:backup(job)) { result.position == job.start + job.written.size }
  claim if @transfer is some(:restore(job)) { result.position == job.wanted.start }

  match @transfer {
    none => Progress { position: @window.start }
    some(:backup(job)) => Progress { position: job.position, bytes_moved: job.bytes_moved() }
    some(:restore(job)) => Progress {
      position: job.wanted.start,
      bytes_moved: job.bytes_moved,
      bytes_left_to_read: job.wanted.length(),
    }
  }
}
