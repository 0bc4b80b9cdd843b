// A virtual tape in its drive. Its methods fail with a Refusal, and log why if the disk is at
// fault.
import io
import tasks
import ./layout {
  has_data_at, has_entry_at, has_stamp_at, label_size, max_record_size, size_at, Extent, Label,
  Position, Stamp,
}
import ./refusal { Refusal }

// File marks use none of the capacity, so that a full tape can still be given one. This keeps them
// from filling the disk.
pub const max_marks = 100_000

// Each kind holds the file's lock, which keeps out other sessions and other servers. A read-only
// tape could have been opened for writing, and a protected one couldn't.
type Medium = protected(io.File) | read_only(io.File) | writable(io.Appender)

// What tells apart tapes that have had the same name: the stamp of the first entry, which an old or
// blank tape lacks, and the front label of the first record, if there is one.
pub data Identity { stamp: Stamp? = none, first_label: List<u8> = [] }

// An entry with this front label has been written at this position.
fn Identity.note_entry(edit self, at: Position, front: Label) {
  claim if at.offset == 0 { @stamp == front.stamp() } else { @stamp == old @stamp }

  if at.offset == 0 { @stamp = front.stamp() }
  if at.used == 0 {
    @first_label = if front.is_mark() { [] } else { front.encode() }
  }
}

// All that followed this position has been erased.
fn Identity.note_erasure(edit self, at: Position) {
  if at.offset == 0 { @stamp = none }
  if at.used == 0 { @first_label = [] }
}

// Bytes near the end of a tape's file, which show that it's as this opening left it. They're the
// front label of the last entry if it wrote that, and otherwise the file's last bytes.
data Tail { offset: Size = 0, bytes: List<u8> = [], is_own: Bool = false }

const max_tail_size = 4096

pub type Tape {
  pub readonly name: Text,
  pub readonly identity: Identity = Identity {},
  // The stamp for what's written. It's new at each opening, at each write at the tape's start, and
  // at each landmark.
  pub readonly stamp: Stamp,
  pub readonly capacity: Size,
  pub readonly head: Position = Position {},
  pub readonly is_loaded: Bool = true,
  medium: Medium,
  tail: Tail = Tail {},
  owes_mark: Bool = false,  // A record was written, or a backup ended, and it hasn't moved since.
  pub readonly is_synced: Bool = true,
}
  claim @name == file_name(@medium)
  // The mark that's owed always fits, so a close or a rewind is never refused halfway.
  claim if @owes_mark { @medium is :writable(_) and @head.file_number < max_marks }
  claim @is_synced or @medium is :writable(_)
  // A tape only counts itself as synced if the disk has just synced it, or nothing has changed. The
  // exception is a sync that fails, which is reported, and unloads the tape for good.
  claim every method {
    if io.Appender.sync failed {
      fails and not @is_loaded
    } else if @is_synced {
      io.Appender.sync returned _
        or (old @is_synced and not io.Appender.add returned _ and not io.Appender.cut_to returned _)
    }
  }
  claim every method { old @is_loaded or not @is_loaded }

// Opening a tape for writing makes a write of no bytes, which these don't count.
spec fn has_added_nothing() -> Bool {
  (every io.Appender.add(_, bytes) returned _ { bytes.size == 0 })
    and (every io.Appender.add(_, bytes) failed _ { bytes.size == 0 })
}

pub spec fn has_left_file_alone() -> Bool {
  has_added_nothing() and io.Appender.cut_to never called
}

// Each write and each cut so far was followed by a sync of the file, which succeeded.
pub spec fn has_synced_every_change() -> Bool {
  (after io.Appender.add(_, bytes) returned _ { bytes.size == 0 or io.Appender.sync returned _ })
    and (after io.Appender.cut_to returned _ { io.Appender.sync returned _ })
}

// A file was cut to nothing and then synced, and nothing was added to it.
pub spec fn has_emptied_file() -> Bool {
  io.Appender.cut_to(size: 0) returned _
    and (after io.Appender.cut_to returned _ { io.Appender.sync returned _ })
    and has_added_nothing()
}

spec fn file_name(medium: Medium) -> Str {
  match medium {
    :protected(file) | :read_only(file) => file.name
    :writable(log) => log.file.name
  }
}

pub type Direction = forward | backward

pub fn Tape.open(path: Path, capacity: Size, is_writable: Bool) -> Tape {
  // A tape is never opened without its file's lock, and only a protected one shares that.
  claim if succeeds { io.open_appender returned _ or io.File.lock returned _ }
  claim before io.File.lock(shared: is_shared) { not is_shared or io.open_to_write failed }
  claim has_added_nothing()
  claim if fails {
    fails :no_device or fails :device_busy or fails :write_protect or fails :io
  }

  medium = open_medium(path, is_writable) catch e {
    fail match e.reason {
      :missing | :is_folder | :not_file | :invalid => Refusal.no_device
      :busy => Refusal.device_busy
      :denied | :read_only if is_writable => Refusal.write_protect
      else => disk_failure(e)
    }
  }

  var tape = Tape { name: path.display(), stamp: layout.new_stamp(), capacity, medium }
  tape.identity = Identity { stamp: tape.stamp_at(0), first_label: tape.read_first_label() }
  tape.tail = tape.read_tail(tape.file_size())
  tape
}

fn Tape.read_tail(self, end: Size) -> Tail {
  offset = max(end - max_tail_size, 0)
  Tail { offset, bytes: @read_bytes(offset, end - offset) }
}

// A damaged label will do, so that a damaged tape can still be opened and written over.
fn Tape.read_first_label(self) -> List<u8> {
  for offset in 0..=@file_size() - label_size by 2 * label_size {
    bytes = @read_bytes(offset, label_size)
    is_mark = Label.decode(bytes) is some(label) and label.is_mark()
    if not is_mark { return bytes }
  }

  []
}

fn open_medium(path: Path, is_writable: Bool) -> Medium {
  // Only the operator makes tapes, and open_appender would create one that's missing.
  stat = io.stat(path) else fail io.error(path, :missing)
  if stat.kind is not :file { fail io.error(path, :not_file) }
  if is_writable { return :writable(open_log(path)) }

  // Only a file that may be written can be locked by one holder, so readers share any other.
  file = io.open_to_write(path, create: false) catch io.Error { reason: :denied | :read_only, .. } {
    protected = io.open(path)
    protected.lock(wait: 0s, shared: true)
    return :protected(protected)
  }

  file.lock(wait: 0s)
  :read_only(file)
}

const max_opening_tries = 10_000

// Until its first write, an appender takes a touch for a change of the file. So that write comes at
// once, and has no bytes, and `check_not_overwritten` looks for real changes. If a touch still
// comes first, it tries again.
fn open_log(path: Path) -> io.Appender {
  claim has_added_nothing()
  claim if succeeds { io.open_appender returned _ }

  for _ in 0..max_opening_tries {
    var log = io.open_appender(path, wait: 0s)
    log.add([]) catch io.Error { reason: :changed, .. } { continue }
    return log
  }

  fail io.error(path, :changed)
}

fn disk_failure(error: io.Error) -> Refusal {
  Log.line("a tape failed: {error}")
  :io
}

pub fn Tape.is_writable(self) -> Bool { @medium is :writable(_) }

pub fn Tape.is_protected(self) -> Bool { @medium is :protected(_) }

// Which tape this is, and where its head stands.
pub data Place { tape: Text, identity: Identity = Identity {}, offset: Size }

pub fn Tape.place(self) -> Place {
  claim result.tape == @name and result.identity == @identity and result.offset == @head.offset

  Place { tape: @name, identity: @identity, offset: @head.offset }
}

// A tape that had only file marks is still the same once it has a record, if its stamp shows that.
pub fn Place.is_on_tape_of(self, earlier: Place) -> Bool {
  claim if result {
    @tape == earlier.tape and @identity.stamp == earlier.identity.stamp
  }

  claim if @tape == earlier.tape and @identity == earlier.identity { result }

  was = earlier.identity
  had_only_marks = was.stamp is not none and was.first_label.is_empty()
  @tape == earlier.tape
    and @identity.stamp == was.stamp
    and (had_only_marks or @identity.first_label == was.first_label)
}

// What lies on one side of an offset. An old tape's entry has no stamp.
type Side = nothing | damage | entry(Stamp?)

// A place on a tape, and the entries that were beside it.
pub type Landmark { pub readonly offset: Size, before: Side, after: Side }

// Whatever is written later has a new stamp, so it can't pass for either entry.
pub fn Tape.landmark(edit self) -> Landmark {
  @stamp = layout.new_stamp()
  offset = @head.offset
  Landmark { offset, before: @side_before(offset), after: @side_after(offset) }
}

// Whether an entry beside the landmark has been erased and written again, wherever the head is now.
pub fn Tape.is_rewritten_at(self, landmark: Landmark) -> Bool {
  claim never uses files except [files.read]
  claim if fails { fails :io }

  // If an entry followed the place, and a stamped one does now, the stamps decide.
  claim every file: List<u8> {
    every stamp: Stamp {
      if succeeds
          and io.holds(@name, file)
          and has_stamp_at(file, landmark.offset, stamp)
          and landmark.after is :entry(was) {
        result == (was != stamp)
      }
    }
  }

  // A write erases all that follows it, so a later entry that's still there vouches for both.
  after = @side_after(landmark.offset)
  if after is :entry(_) and landmark.after is not :nothing { return after != landmark.after }
  @side_before(landmark.offset) != landmark.before
}

fn Tape.side_after(self, offset: Size) -> Side {
  if offset >= @file_size() { return :nothing }
  front = @label_at(offset) else return :damage
  :entry(front.stamp())
}

fn Tape.side_before(self, offset: Size) -> Side {
  back = @label_at(Size.of(offset - label_size) else return :nothing) else return :damage
  @side_after(Size.of(offset - back.entry_size()) else return :damage)
}

// A tape that was written with a larger capacity may hold more than this one allows.
pub fn Tape.space_left(self) -> Size { max(@capacity - @head.used, 0) }

pub spec fn Tape.has_room_for(self, size: Int) -> Bool {
  @head.used + size <= @capacity and @head.file_number < max_marks
}

// Writing

// Whether a write here would erase part of one of these extents. It goes by the stamps in the file,
// so it holds for an old tape, and under any name.
pub fn Tape.stands_before(self, extents: [Extent]) -> Bool {
  claim never uses files except [files.read]
  claim if fails { fails :io }

  // It never misses an extent whose last entry is still ahead, and never objects past them all.
  claim every file: List<u8> {
    if succeeds and not result and io.holds(@name, file) {
      every extent in extents {
        extent.last < @head.offset or not has_stamp_at(file, extent.last, extent.stamp)
      }
    }
  }

  claim if succeeds and result {
    any extent in extents { @head.offset <= extent.last }
  }

  if extents.is_empty() or @head.offset >= @file_size() { return false }
  for extent in extents {
    if extent.last < @head.offset { continue }

    // It looks at both ends, since a cut may have taken the last, or damage may hide the nearest.
    nearest = max(@head.offset, extent.first)
    if @stamp_at(extent.last) == extent.stamp or @stamp_at(nearest) == extent.stamp { return true }
  }

  false
}

// As on a real tape, a write erases all that follows it. It's durable after `sync`.
pub fn Tape.write_record(edit self, record: [u8]) {
  require 1 <= record.size <= max_record_size

  // A record is taken whole or not at all, and only a tape with no room for it says that it's full.
  claim (fails :end_of_media)
    == ((old self).is_writable() and not (old self).has_room_for(record.size))
  claim if succeeds { @head.used == old @head.used + record.size }
  claim never fails :end_of_file
  claim if succeeds { Tape.write_entry(data: record) returned _ }
  claim Tape.write_entry.calls.size <= 1
  claim if fails and not fails :io { identical(self, old self) and has_left_file_alone() }
  claim if succeeds { not @is_synced }
  claim if io.Appender.sync failed { fails :io } else if @is_synced { has_synced_every_change() }

  if not @is_writable() { fail Refusal.permission }
  if record.size > @space_left() or @head.file_number >= max_marks { fail Refusal.end_of_media }
  @write_entry(record)
}

pub fn Tape.write_marks(edit self, count: u32) {
  claim if succeeds { has_synced_every_change() }
  claim if fails and not fails :io { identical(self, old self) and has_left_file_alone() }
  claim if fails { fails :io or fails :permission or fails :end_of_media }

  if not @is_writable() { fail Refusal.permission }
  if @head.file_number + Int(count) > max_marks { fail Refusal.end_of_media }
  for _ in 0..count {
    @write_entry([])
    _ = tasks.yield_now()  // It goes on if it's canceled, since a shutdown closes tapes this way.
  }

  @sync()
}

fn Tape.write_entry(edit self, data: [u8]) {
  proved require @head.file_number < max_marks
  claim if succeeds { not @is_synced } else { fails :io }
  claim before io.Appender.add {
    after io.Appender.cut_to returned _ { io.Appender.sync returned _ }
  }

  // It adds one entry, in the form that reading expects, once all that followed the head is gone.
  claim io.Appender.add.calls.size <= 1
  claim if succeeds { io.Appender.add returned _ }
  claim before io.Appender.add(log, bytes) {
    log.size <= old @head.offset
      and bytes.size == data.size + 2 * label_size
      and has_data_at(bytes, 0, data)
  }

  @erase_rest()
  if @head.offset == 0 { @stamp = layout.new_stamp() }
  label = Label.of(data, :block_number(@head.block_number))
  front = Label { ..label, tag: :stamp(@stamp) }
  tail = Tail { offset: @head.offset, bytes: front.encode(), is_own: true }
  if edit @medium is :writable(log) {
    log.add(concat([tail.bytes, data, label.encode()])) catch e { fail disk_failure(e) }
  } else {
    panic("the callers refuse a read-only tape")
  }

  prove @head == old @head
  @identity.note_entry(@head, front)
  @tail = tail
  @head = @head.after(label)
  @owes_mark = not label.is_mark()
  @is_synced = false
}

// The cut is synced at once, or a power loss could leave old records after new ones.
fn Tape.erase_rest(edit self) {
  claim if succeeds { @head == old @head } else { fails :io }
  claim io.Appender.sync failed
    or (after io.Appender.cut_to returned _ { io.Appender.sync returned _ })

  // This runs for each record, so one read will do if it finds the last one that was written.
  if not (@tail.is_own and @has_tail()) { @check_not_overwritten() }
  if @medium is not :writable(found) or found.size <= @head.offset { return }
  tail = @read_tail(@head.offset)
  if edit @medium is :writable(log) {
    log.cut_to(@head.offset) catch e { fail disk_failure(e) }
  }

  @identity.note_erasure(@head)
  (@tail, @is_synced) = (tail, false)
  @sync()
}

// Leaves the tape as if a record had just been written here.
pub fn Tape.end_at_head(edit self) {
  claim if succeeds and @medium is :writable(log) {
    @head == old @head
      and log.size <= @head.offset
      and @owes_mark == (@head.file_number < max_marks)
  }

  claim before io.Appender.cut_to(_, size) { size == old @head.offset }
  claim io.Appender.add never called

  @erase_rest()
  @owes_mark = @is_writable() and @head.file_number < max_marks
}

// Empties the file for good. One that looks empty is cut and synced too, since whatever emptied it
// may not have reached the disk.
pub fn Tape.blank(edit self) {
  claim if succeeds { has_emptied_file() } else { fails :io }

  :writable(log) = edit @medium else panic("a tape is opened for writing before it's blanked")
  log.cut_to(0) catch e { fail disk_failure(e) }
  @move_to(Position {})
  (@identity, @tail, @is_synced) = (Identity {}, Tail {}, false)
  @sync()
}

// If this fails, what was written since the last sync is lost, and the head's place with it. So
// the tape is unloaded, and the client has to open it again.
pub fn Tape.sync(edit self) {
  claim if succeeds { @is_synced and @head == old @head } else { fails :io }

  if not @is_synced and edit @medium is :writable(log) {
    @is_synced = true
    log.sync() catch e {
      (@is_loaded, @owes_mark, @head, @tail) = (false, false, Position {}, Tail {})
      fail disk_failure(e)
    }
  }
}

// Syncs the tape, and fails unless its file is still as this opening left it. It syncs even if
// nothing was written, since that's what finds a file that was moved or has another size.
pub fn Tape.confirm(edit self) {
  claim if succeeds and (old self).is_writable() {
    io.Appender.sync returned _
      and (after io.Appender.sync returned _ { Tape.check_not_overwritten returned _ })
  }

  if @is_writable() { @is_synced = false }
  @sync()
  @check_not_overwritten()
}

// A copy over the file ignores its lock, and may leave its size as it was.
pub fn Tape.check_not_overwritten(self) {
  claim never uses files except [files.read]
  claim if fails { fails :io }

  // It only passes a file that still has the tape's stamp, and the bytes that were kept of its end.
  claim every file: List<u8> {
    if succeeds and io.holds(@name, file) {
      (every stamp: Stamp { has_stamp_at(file, 0, stamp) == (@identity.stamp == stamp) })
        and (@tail.bytes.size == 0 or appears_at(file, @tail.bytes, @tail.offset))
    }
  }

  // Finding the first record may take a long search, which an entry of its own makes needless.
  is_intact = @has_tail()
    and @stamp_at(0) == @identity.stamp
    and (@tail.is_own or @read_first_label() == @identity.first_label)
  if not is_intact { fail @replacement() }
}

fn Tape.has_tail(self) -> Bool {
  found = @file().read_exact(@tail.offset, @tail.bytes.size) catch e { fail disk_failure(e) }
  found == @tail.bytes
}

// Ends the file that was being written, as a drive does before it rewinds or is closed.
pub fn Tape.finish_file(edit self) {
  claim if succeeds { has_synced_every_change() } else { fails :io }

  if @owes_mark { @write_marks(1) }
}

// Reading

// The claims on what's read suppose that the file doesn't change meanwhile, since a program that
// ignores the lock could change it.

// At a file mark, this fails with :end_of_file and stays before the mark. After the last entry, it
// fails with :end_of_media.
pub fn Tape.read_record(edit self) -> List<u8> {
  claim never uses files except [files.read]
  claim @name == old @name
  claim if succeeds {
    result.size > 0 and @head.offset == old @head.offset + result.size + 2 * label_size
  } else {
    identical(self, old self)
  }

  // It returns the record that's at the head, and only reports a mark or an end that's there.
  claim every file: List<u8> {
    if io.holds(@name, file) {
      if succeeds {
        has_data_at(file, old @head.offset, result)
      } else if fails :end_of_file {
        has_entry_at(file, @head.offset, 0)
      } else if fails :end_of_media {
        @head.offset == file.size
      }
    }
  }

  (label, next) = @peek(:forward)
  if label.is_mark() { fail Refusal.end_of_file }
  record = @read_bytes(@head.offset + label_size, label.size)
  if Label.of(record, label.tag) != label { fail @damage() }
  @move_to(next)
  record
}

// Returns the back label of the entry beside the head, and the position on its far side.
fn Tape.peek(self, direction: Direction) -> (Label, Position) {
  match direction {
    :forward => {
      if @head.offset == @file_size() { fail Refusal.end_of_media }
      front = @read_label(@head.offset)
      label = Label { ..front, tag: :block_number(@head.block_number) }
      next = @head.after(label)
      is_whole = @read_label(next.offset - label_size) == label
      if not is_whole or (front.stamp() is none and front != label) { fail @damage() }
      @check_not_replaced(front)
      (label, next)
    }
    :backward => {
      if @head.offset == 0 { fail Refusal.end_of_media }
      label = @read_label(@head.offset - label_size)
      (label, @head.before(label) else fail @damage())
    }
  }
}

// A copy over the file ignores its lock. An entry with the first one's stamp is this tape's, and
// for any other it takes a look at the file's start to tell.
fn Tape.check_not_replaced(self, front: Label) {
  if front.stamp() != @identity.stamp and @stamp_at(0) != @identity.stamp { fail @replacement() }
}

fn Tape.replacement(self) -> Refusal {
  Log.line("the tape {@name} was replaced while it was open")
  :io
}

// Returns none unless a sound label with a stamp is there.
fn Tape.stamp_at(self, offset: Size) -> Stamp? {
  claim every file: List<u8> {
    every stamp: Stamp {
      if succeeds and io.holds(@name, file) {
        (result == stamp) == has_stamp_at(file, offset, stamp)
      }
    }
  }

  (try @label_at(offset)).stamp()
}

fn Tape.label_at(self, offset: Size) -> Label? {
  bytes = @file().read_exact(offset, label_size) catch e { fail disk_failure(e) }
  Label.decode(try bytes)
}

fn Tape.read_label(self, offset: Int) -> Label {
  Label.decode(@read_bytes(offset, label_size)) else fail @damage()
}

fn Tape.read_bytes(self, offset: Int, size: Int) -> List<u8> {
  bytes = @file().read_exact(offset, size) catch e { fail disk_failure(e) }
  bytes else fail @damage()
}

fn Tape.file_size(self) -> Size {
  @file().size() catch e { fail disk_failure(e) }
}

fn Tape.file(self) -> read io.File {
  match @medium {
    :protected(file) | :read_only(file) => file
    :writable(log) => log.file
  }
}

// An entry that a crash has torn counts as damage too. If it passed for the end of the tape, so
// would a file that was cut short, and a restore would go on to the next tape with a gap.
fn Tape.damage(self) -> Refusal {
  Log.line("the tape {@name} is damaged near byte {@head.offset}")
  :io
}

// Positioning

fn Tape.move_to(edit self, position: Position) { (@head, @owes_mark) = (position, false) }

// Moves over one record, and returns its size. It stops where `read_record` does, and fails with
// :end_of_media at the start of the tape too.
pub fn Tape.pass_record(edit self, direction: Direction) -> layout.RecordSize {
  claim never uses files except [files.read]
  claim @name == old @name
  claim if succeeds {
    distance = result + 2 * label_size
    @head.offset == old @head.offset + if direction is :forward { distance } else { -distance }
  } else {
    identical(self, old self)
  }

  // It passes the record that's beside the head, and only reports a mark or an end that's there.
  claim every file: List<u8> {
    if io.holds(@name, file) and direction is :forward {
      if succeeds {
        has_entry_at(file, old @head.offset, result)
      } else if fails :end_of_file {
        has_entry_at(file, @head.offset, 0)
      } else if fails :end_of_media {
        @head.offset == file.size
      }
    }
  }

  claim every file: List<u8> {
    if io.holds(@name, file) and direction is :backward {
      if succeeds {
        size_at(file, old @head.offset - label_size) == result
      } else if fails :end_of_file {
        size_at(file, @head.offset - label_size) == 0
      } else if fails :end_of_media {
        @head.offset == 0
      }
    }
  }

  (label, next) = @peek(direction)
  if label.is_mark() { fail Refusal.end_of_file }
  @move_to(next)
  label.size
}

// Returns how many of the records it couldn't pass.
pub fn Tape.space_records(edit self, direction: Direction, count: u32) -> u32 {
  claim if fails { fails :io }

  var left = count
  while left > 0 {
    _ = @pass_record(direction) catch :end_of_file | :end_of_media { break }
    left -= 1
    let_others_run()
  }

  left
}

// Stops just beyond the last mark that it passes, and returns how many it couldn't pass.
pub fn Tape.space_files(edit self, direction: Direction, count: u32) -> u32 {
  claim if fails { fails :io }

  var left = count
  while left > 0 {
    (label, next) = @peek(direction) catch :end_of_media { break }
    @move_to(next)
    if label.is_mark() { left -= 1 }
    let_others_run()
  }

  left
}

// A move that a shutdown interrupts fails, so that it doesn't seem to have met the tape's end.
fn let_others_run() {
  if not tasks.yield_now() { fail Refusal.io }
}

// Where a tape stood when it was closed.
pub type Bookmark { place: Place, head: Position }

pub fn Tape.bookmark(self) -> Bookmark { Bookmark { place: @place(), head: @head } }

// Fails if the file has since been replaced by another tape, or cut before that place. A copy may
// have other entries than the tape had, and a write inside one of those could never be read back.
pub fn Tape.return_to(edit self, bookmark: Bookmark) {
  claim never uses files except [files.read]
  claim if succeeds {
    @head == bookmark.head
      and (@place().is_on_tape_of(bookmark.place) or bookmark.place.is_on_tape_of(@place()))
  }

  // A cut beyond the place may have taken the first record, and left the tape as it was earlier.
  (now, was) = (@place(), bookmark.place)
  if not now.is_on_tape_of(was) and not was.is_on_tape_of(now) { fail Refusal.io }
  @move_to(bookmark.head)
  @move_to(@peek(:backward).1)
  @move_to(@peek(:forward).1)
  if @head != bookmark.head { fail Refusal.io }
}

pub fn Tape.rewind(edit self) {
  @finish_file()
  @move_to(Position {})
}

pub fn Tape.unload(edit self) {
  @rewind()
  @is_loaded = false
}
