// Whether a tape is still the same tape. A file's lock only keeps out other sessions and servers,
// and only while the tape is open. So there are five checks, and this file has them in order.
//
// Three are for a tape that has been out of a job's or a drive's hands. They go by what was noted
// when it was let go.
//
// - `Spot.is_on_tape_of` finds that another tape has taken the name. It reads nothing, and passes
//   a tape that has been cut, added to or rewritten after its first record.
// - `Tape.is_rewritten_at` adds what a paused restore needs: that the entries beside its spot
//   haven't been written again. Only those two count, since a write further along does it no harm.
// - `Tape.return_to` adds what a library's drive needs: that its head can stand where it was left.
//   A drive has no stream to keep in step with, so it accepts a copy that has other entries.
//
// Two are for a tape that's open, whose file another program may copy over. That leaves the open
// tape's identity as it was, so these look at the file.
//
// - `Tape.check_file_as_left` guards writes, and a backup's notices. It looks at the file's end as
//   well as its start, since a copy of the same tape would lose the records just written.
// - `Tape.check_entry_belongs` guards each step forward. It looks only at stamps, so it usually
//   reads nothing more, and a reader still gets the sound records of a tape whose end was changed.
part of tape

// Which tape it is

// What tells apart tapes that have had the same name: the stamp of the first entry, which an old or
// blank tape lacks, and the front label of the first record, if there is one.
pub data Identity { stamp: Stamp? = none, first_label: List<u8> = [] }

// An entry with this front label has been written at this position.
fn Identity.note_entry(edit self, at: Position, front: Label) {
  claim if at.offset == 0 { @stamp == front.stamp() } else { @stamp == old @stamp }

  if at.offset == 0 { @stamp = front.stamp() }
  if at.used == 0 {
    @first_label = if front.is_mark() { [] } else { front.encode() }
  }
}

// All that followed this position has been erased.
fn Identity.note_erasure(edit self, at: Position) {
  if at.offset == 0 { @stamp = none }
  if at.used == 0 { @first_label = [] }
}

// A damaged label will do, so that a damaged tape can still be opened and written over.
fn Tape.read_first_label(self) -> List<u8> {
  for offset in 0..=@file_size() - label_size by 2 * label_size {
    bytes = @read_bytes(offset, label_size)
    is_mark = Label.decode(bytes) is some(label) and label.is_mark()
    if not is_mark { return bytes }
  }

  []
}

// Which tape this is, and where its head stands in the file. Where that is in a backup's stream is
// the tape's "place", which only a restore keeps track of.
pub data Spot { tape: Text, identity: Identity = Identity {}, offset: Size }

pub fn Tape.spot(self) -> Spot {
  claim result.tape == @name and result.identity == @identity and result.offset == @head.offset

  Spot { tape: @name, identity: @identity, offset: @head.offset }
}

// A tape that had only file marks is still the same once it has a record, if its stamp shows that.
pub fn Spot.is_on_tape_of(self, earlier: Spot) -> Bool {
  claim if result {
    @tape == earlier.tape and @identity.stamp == earlier.identity.stamp
  }

  claim if @tape == earlier.tape and @identity == earlier.identity { result }

  was = earlier.identity
  had_only_marks = was.stamp is not none and was.first_label.is_empty()
  @tape == earlier.tape
    and @identity.stamp == was.stamp
    and (had_only_marks or @identity.first_label == was.first_label)
}

// A paused restore's tape

// What lies on one side of an offset. An old tape's entry has no stamp.
type Side = nothing | damage | entry(Stamp?)

pub type Sides { before: Side, after: Side }

// Where a job paused. Only a restore notes the entries that were beside that spot.
pub data Landmark { spot: Spot, sides: Sides? = none }

// Whatever is written later has a new stamp, so it can't pass for either entry.
pub fn Tape.note_sides(edit self) -> Sides {
  @stamp = layout.new_stamp()
  Sides { before: @side_before(@head.offset), after: @side_after(@head.offset) }
}

// Whether an entry beside the landmark has been erased and written again, wherever the head is now.
pub fn Tape.is_rewritten_at(self, landmark: Landmark) -> Bool {
  claim never uses files except [files.read]
  claim if fails { fails :io }

  // If an entry followed the spot, and a stamped one does now, the stamps decide.
  claim every file: List<u8> {
    every stamp: Stamp {
      if succeeds
          and io.holds(@name, file)
          and has_stamp_at(file, landmark.spot.offset, stamp)
          and landmark.sides is some(sides)
          and sides.after is :entry(was) {
        result == (was != stamp)
      }
    }
  }

  offset = landmark.spot.offset
  sides = landmark.sides else panic("a restore's landmark has its sides")

  // A write erases all that follows it, so a later entry that's still there vouches for both.
  after = @side_after(offset)
  if after is :entry(_) and sides.after is not :nothing { return after != sides.after }
  @side_before(offset) != sides.before
}

fn Tape.side_after(self, offset: Size) -> Side {
  if offset >= @file_size() { return :nothing }
  front = @label_at(offset) else return :damage
  :entry(front.stamp())
}

fn Tape.side_before(self, offset: Size) -> Side {
  back = @label_at(Size.of(offset - label_size) else return :nothing) else return :damage
  @side_after(Size.of(offset - back.entry_size()) else return :damage)
}

// A closed drive's tape

// Where a tape stood when it was closed.
pub type Bookmark { spot: Spot, head: Position }

pub fn Tape.bookmark(self) -> Bookmark { Bookmark { spot: @spot(), head: @head } }

// Fails if the file has since been replaced by another tape, or cut before that spot. A copy may
// have other entries than the tape had, and a write inside one of those could never be read back.
pub fn Tape.return_to(edit self, bookmark: Bookmark) {
  claim never uses files except [files.read]
  claim if succeeds {
    @head == bookmark.head
      and (@spot().is_on_tape_of(bookmark.spot) or bookmark.spot.is_on_tape_of(@spot()))
  }

  // A cut beyond the spot may have taken the first record, and left the tape as it was earlier.
  (now, was) = (@spot(), bookmark.spot)
  if not now.is_on_tape_of(was) and not was.is_on_tape_of(now) { fail Refusal.io }
  @move_to(bookmark.head)
  @move_to(@peek(:backward).1)
  @move_to(@peek(:forward).1)
  if @head != bookmark.head { fail Refusal.io }
}

// An open tape that's being written

// Bytes near the end of a tape's file, which show that it's as this opening left it. They're the
// front label of the last entry if it wrote that, and otherwise the file's last bytes.
data Tail { offset: Size = 0, bytes: List<u8> = [], is_own: Bool = false }

const max_tail_size = 4096

fn Tape.read_tail(self, end: Size) -> Tail {
  offset = max(end - max_tail_size, 0)
  Tail { offset, bytes: @read_bytes(offset, end - offset) }
}

fn Tape.has_tail(self) -> Bool {
  found = @file().read_exact(@tail.offset, @tail.bytes.size) catch e { fail disk_failure(e) }
  found == @tail.bytes
}

// Fails unless the file begins and ends as this opening left it. A copy may have the same size, and
// a touch is no change, so neither the size nor the time would do.
pub fn Tape.check_file_as_left(self) {
  claim never uses files except [files.read]
  claim if fails { fails :io }

  // It only passes a file that still has the tape's stamp, and the bytes that were kept of its end.
  claim every file: List<u8> {
    if succeeds and io.holds(@name, file) {
      (every stamp: Stamp { has_stamp_at(file, 0, stamp) == (@identity.stamp == stamp) })
        and (@tail.bytes.size == 0 or appears_at(file, @tail.bytes, @tail.offset))
    }
  }

  // Finding the first record may take a long search, which an entry of its own makes needless.
  is_intact = @has_tail()
    and @stamp_at(0) == @identity.stamp
    and (@tail.is_own or @read_first_label() == @identity.first_label)
  if not is_intact { fail @replacement() }
}

// Syncs the tape, and fails unless its file is still as this opening left it. It syncs even if
// nothing was written, since that's what finds a file that was moved or has another size.
pub fn Tape.confirm(edit self) {
  claim if succeeds and (old self).is_writable() {
    io.Appender.sync returned _
      and (after io.Appender.sync returned _ { Tape.check_file_as_left returned _ })
  }

  if @is_writable() { @is_synced = false }
  @sync()
  @check_file_as_left()
}

// An open tape that's being read

// Fails if the entry with this front label is another tape's. One with the first entry's stamp is
// this tape's, and for any other it takes a look at the file's start to tell.
fn Tape.check_entry_belongs(self, front: Label) {
  if front.stamp() != @identity.stamp and @stamp_at(0) != @identity.stamp { fail @replacement() }
}

fn Tape.replacement(self) -> Refusal {
  Log.line("the tape {@name} was replaced while it was open")
  :io
}
