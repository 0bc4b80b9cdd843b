// Reading a tape's records and labels, and finding damage.
//
// The claims on what's read suppose that the file doesn't change meanwhile, since a program that
// ignores the lock could change it.
part of tape

// At a file mark, this fails with :end_of_file and stays before the mark. After the last entry, it
// fails with :end_of_media.
pub fn Tape.read_record(edit self) -> List<u8> {
  claim never uses files except [files.read]
  claim @name == old @name
  claim if succeeds {
    result.size > 0 and @head.offset == old @head.offset + result.size + 2 * label_size
  } else {
    identical(self, old self)
  }

  // It returns the record that's at the head, and only reports a mark or an end that's there.
  claim every file: List<u8> {
    if io.holds(@name, file) {
      if succeeds {
        has_data_at(file, old @head.offset, result)
      } else if fails :end_of_file {
        has_entry_at(file, @head.offset, 0)
      } else if fails :end_of_media {
        @head.offset == file.size
      }
    }
  }

  (label, next) = @peek(:forward)
  if label.is_mark() { fail Refusal.end_of_file }
  record = @read_bytes(@head.offset + label_size, label.size)
  if Label.of(record, label.tag) != label { fail @damage() }
  @move_to(next)
  record
}

// Returns the back label of the entry beside the head, and the position on its far side.
fn Tape.peek(self, direction: Direction) -> (Label, Position) {
  match direction {
    :forward => {
      if @head.offset == @file_size() { fail Refusal.end_of_media }
      front = @read_label(@head.offset)
      label = Label { ..front, tag: :block_number(@head.block_number) }
      next = @head.after(label)
      is_whole = @read_label(next.offset - label_size) == label
      if not is_whole or (front.stamp() is none and front != label) { fail @damage() }
      @check_entry_belongs(front)
      (label, next)
    }
    :backward => {
      if @head.offset == 0 { fail Refusal.end_of_media }
      label = @read_label(@head.offset - label_size)
      (label, @head.before(label) else fail @damage())
    }
  }
}

// Returns none unless a sound label with a stamp is there.
fn Tape.stamp_at(self, offset: Size) -> Stamp? {
  claim every file: List<u8> {
    every stamp: Stamp {
      if succeeds and io.holds(@name, file) {
        (result == stamp) == has_stamp_at(file, offset, stamp)
      }
    }
  }

  (try @label_at(offset)).stamp()
}

fn Tape.label_at(self, offset: Size) -> Label? {
  bytes = @file().read_exact(offset, label_size) catch e { fail disk_failure(e) }
  Label.decode(try bytes)
}

fn Tape.read_label(self, offset: Int) -> Label {
  Label.decode(@read_bytes(offset, label_size)) else fail @damage()
}

fn Tape.read_bytes(self, offset: Int, size: Int) -> List<u8> {
  bytes = @file().read_exact(offset, size) catch e { fail disk_failure(e) }
  bytes else fail @damage()
}

fn Tape.file_size(self) -> Size {
  @file().size() catch e { fail disk_failure(e) }
}

// An entry that a crash has torn counts as damage too. If it passed for the end of the tape, so
// would a file that was cut short, and a restore would go on to the next tape with a gap.
fn Tape.damage(self) -> Refusal {
  Log.line("the tape {@name} is damaged near byte {@head.offset}")
  :io
}
