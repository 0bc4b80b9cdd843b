// An open virtual tape. Its methods fail with a Refusal, and log why if the disk is at fault.
import io
import tasks
import ./layout {
  has_data_at, has_entry_at, has_stamp_at, label_size, max_record_size, size_at, Extent, Label,
  Position, Stamp,
}
import ./refusal { Refusal }

part tape/opening, tape/reading, tape/sameness, tape/spacing, tape/writing

// File marks use none of the capacity, so that a full tape can still be given one. This keeps them
// from filling the disk.
pub const max_marks = 100_000

// Each kind holds the file's lock, which keeps out other sessions and other servers. A read-only
// tape could have been opened for writing, and a protected one couldn't.
type Medium = protected(io.File) | read_only(io.File) | writable(io.Appender)

pub type Tape {
  pub readonly name: Text,
  pub readonly identity: Identity = Identity {},
  // The stamp for what's written. It's new at each opening, at each write at the tape's start, and
  // at each pause of a restore.
  pub readonly stamp: Stamp,
  pub readonly capacity: Size,
  pub readonly head: Position = Position {},
  pub readonly is_loaded: Bool = true,
  medium: Medium,
  tail: Tail = Tail {},
  owes_mark: Bool = false,  // A record was written, or a backup ended, and it hasn't moved since.
  pub readonly is_synced: Bool = true,
}
  claim @name == file_name(@medium)
  // The mark that's owed always fits, so a close or a rewind is never refused halfway.
  claim if @owes_mark { @medium is :writable(_) and @head.file_number < max_marks }
  claim @is_synced or @medium is :writable(_)
  // A tape only counts itself as synced if the disk has just synced it, or nothing has changed. The
  // exception is a sync that fails, which is reported, and unloads the tape for good.
  claim every method {
    if io.Appender.sync failed {
      fails and not @is_loaded
    } else if @is_synced {
      io.Appender.sync returned _
        or (old @is_synced and not io.Appender.add returned _ and not io.Appender.cut_to returned _)
    }
  }
  claim every method { old @is_loaded or not @is_loaded }

// Opening a tape for writing makes a write of no bytes, which these don't count.
spec fn has_added_nothing() -> Bool {
  (every io.Appender.add(_, bytes) returned _ { bytes.size == 0 })
    and (every io.Appender.add(_, bytes) failed _ { bytes.size == 0 })
}

pub spec fn has_left_file_alone() -> Bool {
  has_added_nothing() and io.Appender.cut_to never called
}

// Each write and each cut so far was followed by a sync of the file, which succeeded.
pub spec fn has_synced_every_change() -> Bool {
  (after io.Appender.add(_, bytes) returned _ { bytes.size == 0 or io.Appender.sync returned _ })
    and (after io.Appender.cut_to returned _ { io.Appender.sync returned _ })
}

// A file was cut to nothing and then synced, and nothing was added to it.
pub spec fn has_emptied_file() -> Bool {
  io.Appender.cut_to(size: 0) returned _
    and (after io.Appender.cut_to returned _ { io.Appender.sync returned _ })
    and has_added_nothing()
}

spec fn file_name(medium: Medium) -> Str {
  match medium {
    :protected(file) | :read_only(file) => file.name
    :writable(log) => log.file.name
  }
}

fn disk_failure(error: io.Error) -> Refusal {
  Log.line("a tape failed: {error}")
  :io
}

pub fn Tape.is_writable(self) -> Bool { @medium is :writable(_) }

pub fn Tape.is_protected(self) -> Bool { @medium is :protected(_) }

fn Tape.file(self) -> read io.File {
  match @medium {
    :protected(file) | :read_only(file) => file
    :writable(log) => log.file
  }
}
