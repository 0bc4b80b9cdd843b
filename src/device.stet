// The tape that a session has open, if any, and NDMP's tape interface to it.
import io
import ./layout { max_record_size, Extent }
import ./library { Loan }
import ./mover { DeviceStatus, TapeStatus }
import ./refusal { Refusal }
import ./reply
import ./request { TapeOperation, TapeRequest }
import ./shelf { Shelf }
import ./tape { has_left_file_alone, has_synced_every_change, Tape }
import ./xdr

// A client opens a device by the name of a tape, or of a library's drive. Either way, there's a
// loan if the tape is a library's.
pub data TapeDevice { tape: Tape? = none, loan: Loan? = none }

// Carries out a request, and returns the fields that follow the error code in its reply.
pub fn TapeDevice.run(edit self, shelf: Shelf, request: TapeRequest) -> List<u8> fails Refusal {
  // A request that's refused changes neither the device nor the tape's file. IO_ERR isn't a
  // refusal: it means that damage, the disk or a shutdown has stopped the work, perhaps partway.
  claim if fails and not fails :io { identical(self, old self) and has_left_file_alone() }
  claim never uses files except [
    files.read,
    Tape.open,
    io.Appender.add,
    io.Appender.cut_to,
    io.Appender.sync,
  ]

  // Whatever a request has written or erased is on the disk before the client is answered.
  claim if succeeds { has_synced_every_change() }

  claim not fails :illegal_state and not fails :not_authorized

  // It's refused for its state exactly when that state is wrong for it.
  claim (fails :device_opened) == (request is :open(_, _) and old @tape is not none)
  claim (fails :device_not_open) == (request is not :open(_, _) and old @tape is none)
  claim (fails :no_tape_loaded)
    == (library.open failed :no_tape_loaded
      or (request is not :open(_, _) | :close and old @tape is some(tape) and not tape.is_loaded))
  claim (fails :permission)
    == (request is :write(_) | :operate(:write_marks, _)
      and old @tape is some(tape)
      and tape.is_loaded
      and not tape.is_writable())

  match request {
    :open(name, is_writable) => {
      if @tape is not none { fail Refusal.device_opened }
      @open(shelf, name, is_writable)
      []
    }
    :close => {
      @close()
      []
    }
    :get_state => reply.tape_state(@loaded(), rewinds: @loan?.drive is none)
    :operate(operation, count) => xdr.words([operate(edit @loaded(), operation, count)])
    :write(record) => xdr.words([write(edit @loaded(), record)])
    :read(count) => xdr.opaque(read_up_to(edit @loaded(), count))
  }
}

pub fn TapeDevice.status(self) -> DeviceStatus {
  claim if @tape is some(tape) and tape.is_loaded {
    result is :loaded(status)
      and status.spot.tape == tape.name
      and status.spot.identity == tape.identity
      and status.spot.offset == tape.head.offset
      and status.is_writable == tape.is_writable()
      and status.capacity == tape.capacity
  } else if @tape is none {
    result is :closed
  } else {
    result is :unloaded
  }

  tape = @tape else return :closed
  if not tape.is_loaded { return :unloaded }
  :loaded(TapeStatus {
    spot: tape.spot(),
    is_writable: tape.is_writable(),
    capacity: tape.capacity,
  })
}

// A device that can't write at all erases nothing, and has its own refusal for a write.
pub fn TapeDevice.would_erase(self, extents: [Extent]) -> Bool {
  @tape is some(tape) and tape.is_loaded and tape.is_writable() and tape.stands_before(extents)
}

pub fn TapeDevice.sync(edit self) {
  claim if succeeds and old @tape is not none { Tape.sync returned _ }

  if edit @tape is some(tape) { tape.sync() }
}

fn TapeDevice.loaded(self) -> edit Tape fails Refusal {
  edit tape = @tape else fail Refusal.device_not_open
  if not tape.is_loaded { fail Refusal.no_tape_loaded }
  tape
}

fn TapeDevice.open(edit self, shelf: Shelf, name: [u8], is_writable: Bool) {
  if shelf.library is none {
    @tape = shelf.open(name, is_writable)
  } else {
    (tape, loan) = library.open(shelf, name, is_writable)
    self = TapeDevice { tape, loan }
  }
}

// The tape is released even if its last file mark can't be written.
pub fn TapeDevice.close(edit self) {
  var tape = @tape.take() else fail Refusal.device_not_open
  tape.finish_file() catch refusal {
    @end_loan(tape)
    fail refusal
  }

  @end_loan(tape)
}

fn TapeDevice.end_loan(edit self, tape: Tape) {
  if @loan.take() is some(loan) { loan.end(tape) }
}

// Returns the part of `count` that couldn't be done.
fn operate(edit tape: Tape, operation: TapeOperation, count: u32) -> u32 {
  claim if fails and not fails :io { identical(tape, old tape) and has_left_file_alone() }
  claim if succeeds { has_synced_every_change() }

  match operation {
    :forward_files => return tape.space_files(:forward, count)
    :back_files => return tape.space_files(:backward, count)
    :forward_records => return tape.space_records(:forward, count)
    :back_records => return tape.space_records(:backward, count)
    :rewind => tape.rewind()
    :write_marks => tape.write_marks(count)
    :unload => tape.unload()
    :test_ready => {}
  }

  0
}

// A write or a read of no bytes succeeds, and doesn't move the tape.
fn write(edit tape: Tape, record: [u8]) -> u32 {
  claim if succeeds and result > 0 { Tape.write_record(record: record) returned _ }
  claim if fails and not fails :io { identical(tape, old tape) and has_left_file_alone() }
  claim if succeeds { result == record.size }
  claim if succeeds { has_synced_every_change() }
  claim if succeeds {
    after Tape.write_record returned _ { Tape.sync returned _ }
  }

  if not tape.is_writable() { fail Refusal.permission }
  if record.size > max_record_size { fail Refusal.illegal_args }
  if record.is_empty() { return 0 }
  tape.write_record(record)
  tape.sync()
  u32(record.size)
}

// The rest of a record that's longer than `count` is skipped, as NDMP says.
fn read_up_to(edit tape: Tape, count: u32) -> List<u8> {
  if count == 0 { return [] }
  var record = tape.read_record()
  record.truncate(count)
  record
}
