// Writing, erasing and syncing a tape.
part of tape

// A tape that was written with a larger capacity may hold more than this one allows.
pub fn Tape.space_left(self) -> Size { max(@capacity - @head.used, 0) }

pub spec fn Tape.has_room_for(self, size: Int) -> Bool {
  @head.used + size <= @capacity and @head.file_number < max_marks
}

// Whether a write here would erase part of one of these extents. It goes by the stamps in the file,
// so it holds for an old tape, and under any name.
pub fn Tape.stands_before(self, extents: [Extent]) -> Bool {
  claim never uses files except [files.read]
  claim if fails { fails :io }

  // It never misses an extent whose last entry is still ahead, and never objects past them all.
  claim every file: List<u8> {
    if succeeds and not result and io.holds(@name, file) {
      every extent in extents {
        extent.last < @head.offset or not has_stamp_at(file, extent.last, extent.stamp)
      }
    }
  }

  claim if succeeds and result {
    any extent in extents { @head.offset <= extent.last }
  }

  if extents.is_empty() or @head.offset >= @file_size() { return false }
  for extent in extents {
    if extent.last < @head.offset { continue }

    // It looks at both ends, since a cut may have taken the last, or damage may hide the nearest.
    nearest = max(@head.offset, extent.first)
    if @stamp_at(extent.last) == extent.stamp or @stamp_at(nearest) == extent.stamp { return true }
  }

  false
}

// As on a real tape, a write erases all that follows it. It's durable after `sync`.
pub fn Tape.write_record(edit self, record: [u8]) {
  require 1 <= record.size <= max_record_size

  // A record is taken whole or not at all, and only a tape with no room for it says that it's full.
  claim (fails :end_of_media)
    == ((old self).is_writable() and not (old self).has_room_for(record.size))
  claim if succeeds { @head.used == old @head.used + record.size }
  claim never fails :end_of_file
  claim if succeeds { Tape.write_entry(data: record) returned _ }
  claim Tape.write_entry.calls.size <= 1
  claim if fails and not fails :io { identical(self, old self) and has_left_file_alone() }
  claim if succeeds { not @is_synced }
  claim if io.Appender.sync failed { fails :io } else if @is_synced { has_synced_every_change() }

  if not @is_writable() { fail Refusal.permission }
  if record.size > @space_left() or @head.file_number >= max_marks { fail Refusal.end_of_media }
  @write_entry(record)
}

pub fn Tape.write_marks(edit self, count: u32) {
  claim if succeeds { has_synced_every_change() }
  claim if fails and not fails :io { identical(self, old self) and has_left_file_alone() }
  claim if fails { fails :io or fails :permission or fails :end_of_media }

  if not @is_writable() { fail Refusal.permission }
  if @head.file_number + Int(count) > max_marks { fail Refusal.end_of_media }
  for _ in 0..count {
    @write_entry([])
    _ = tasks.yield_now()  // It goes on if it's canceled, since a shutdown closes tapes this way.
  }

  @sync()
}

fn Tape.write_entry(edit self, data: [u8]) {
  proved require @head.file_number < max_marks
  claim if succeeds { not @is_synced } else { fails :io }
  claim before io.Appender.add {
    after io.Appender.cut_to returned _ { io.Appender.sync returned _ }
  }

  // It adds one entry, in the form that reading expects, once all that followed the head is gone.
  claim io.Appender.add.calls.size <= 1
  claim if succeeds { io.Appender.add returned _ }
  claim before io.Appender.add(log, bytes) {
    log.size <= old @head.offset
      and bytes.size == data.size + 2 * label_size
      and has_data_at(bytes, 0, data)
  }

  @erase_rest()
  if @head.offset == 0 { @stamp = layout.new_stamp() }
  label = Label.of(data, :block_number(@head.block_number))
  front = Label { ..label, tag: :stamp(@stamp) }
  tail = Tail { offset: @head.offset, bytes: front.encode(), is_own: true }
  if edit @medium is :writable(log) {
    log.add(concat([tail.bytes, data, label.encode()])) catch e { fail disk_failure(e) }
  } else {
    panic("the callers refuse a read-only tape")
  }

  prove @head == old @head
  @identity.note_entry(@head, front)
  @tail = tail
  @head = @head.after(label)
  @owes_mark = not label.is_mark()
  @is_synced = false
}

// The cut is synced at once, or a power loss could leave old records after new ones.
fn Tape.erase_rest(edit self) {
  claim if succeeds { @head == old @head } else { fails :io }
  claim io.Appender.sync failed
    or (after io.Appender.cut_to returned _ { io.Appender.sync returned _ })

  // This runs for each record, so one read will do if it finds the last one that was written.
  if not (@tail.is_own and @has_tail()) { @check_file_as_left() }
  if @medium is not :writable(found) or found.size <= @head.offset { return }
  tail = @read_tail(@head.offset)
  if edit @medium is :writable(log) {
    log.cut_to(@head.offset) catch e { fail disk_failure(e) }
  }

  @identity.note_erasure(@head)
  (@tail, @is_synced) = (tail, false)
  @sync()
}

// Leaves the tape as if a record had just been written here.
pub fn Tape.end_at_head(edit self) {
  claim if succeeds and @medium is :writable(log) {
    @head == old @head
      and log.size <= @head.offset
      and @owes_mark == (@head.file_number < max_marks)
  }

  claim before io.Appender.cut_to(_, size) { size == old @head.offset }
  claim io.Appender.add never called

  @erase_rest()
  @owes_mark = @is_writable() and @head.file_number < max_marks
}

// Empties the file for good. One that looks empty is cut and synced too, since whatever emptied it
// may not have reached the disk.
pub fn Tape.blank(edit self) {
  claim if succeeds { has_emptied_file() } else { fails :io }

  :writable(log) = edit @medium else panic("a tape is opened for writing before it's blanked")
  log.cut_to(0) catch e { fail disk_failure(e) }
  @move_to(Position {})
  (@identity, @tail, @is_synced) = (Identity {}, Tail {}, false)
  @sync()
}

// If this fails, what was written since the last sync is lost, and the head's place with it. So
// the tape is unloaded, and the client has to open it again.
pub fn Tape.sync(edit self) {
  claim if succeeds { @is_synced and @head == old @head } else { fails :io }

  if not @is_synced and edit @medium is :writable(log) {
    @is_synced = true
    log.sync() catch e {
      (@is_loaded, @owes_mark, @head, @tail) = (false, false, Position {}, Tail {})
      fail disk_failure(e)
    }
  }
}

// Ends the file that was being written, as a drive does before it rewinds or is closed.
pub fn Tape.finish_file(edit self) {
  claim if succeeds { has_synced_every_change() } else { fails :io }

  if @owes_mark { @write_marks(1) }
}
