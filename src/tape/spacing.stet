// Moving a tape's head without reading its records.
part of tape

pub type Direction = forward | backward

fn Tape.move_to(edit self, position: Position) { (@head, @owes_mark) = (position, false) }

// Moves over one record, and returns its size. It stops where `read_record` does, and fails with
// :end_of_media at the start of the tape too.
pub fn Tape.pass_record(edit self, direction: Direction) -> layout.RecordSize {
  claim never uses files except [files.read]
  claim @name == old @name
  claim if succeeds {
    distance = result + 2 * label_size
    @head.offset == old @head.offset + if direction is :forward { distance } else { -distance }
  } else {
    identical(self, old self)
  }

  // It passes the record that's beside the head, and only reports a mark or an end that's there.
  claim every file: List<u8> {
    if io.holds(@name, file) and direction is :forward {
      if succeeds {
        has_entry_at(file, old @head.offset, result)
      } else if fails :end_of_file {
        has_entry_at(file, @head.offset, 0)
      } else if fails :end_of_media {
        @head.offset == file.size
      }
    }
  }

  claim every file: List<u8> {
    if io.holds(@name, file) and direction is :backward {
      if succeeds {
        size_at(file, old @head.offset - label_size) == result
      } else if fails :end_of_file {
        size_at(file, @head.offset - label_size) == 0
      } else if fails :end_of_media {
        @head.offset == 0
      }
    }
  }

  (label, next) = @peek(direction)
  if label.is_mark() { fail Refusal.end_of_file }
  @move_to(next)
  label.size
}

// Returns how many of the records it couldn't pass.
pub fn Tape.space_records(edit self, direction: Direction, count: u32) -> u32 {
  claim if fails { fails :io }

  var left = count
  while left > 0 {
    _ = @pass_record(direction) catch :end_of_file | :end_of_media { break }
    left -= 1
    let_others_run()
  }

  left
}

// Stops just beyond the last mark that it passes, and returns how many it couldn't pass.
pub fn Tape.space_files(edit self, direction: Direction, count: u32) -> u32 {
  claim if fails { fails :io }

  var left = count
  while left > 0 {
    (label, next) = @peek(direction) catch :end_of_media { break }
    @move_to(next)
    if label.is_mark() { left -= 1 }
    let_others_run()
  }

  left
}

// A move that a shutdown interrupts fails, so that it doesn't seem to have met the tape's end.
fn let_others_run() {
  if not tasks.yield_now() { fail Refusal.io }
}

pub fn Tape.rewind(edit self) {
  @finish_file()
  @move_to(Position {})
}

pub fn Tape.unload(edit self) {
  @rewind()
  @is_loaded = false
}
