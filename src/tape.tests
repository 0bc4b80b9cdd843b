import file_details
import system { FakeDisk }
import ./reply
import ./scene { Entry }

fn disk_with_blank_tape() -> FakeDisk {
  var disk = FakeDisk.new()
  disk.files["a.tape"] = []
  disk
}

with Fs, Disk, FileInfo, FileControl = disk_with_blank_tape()

const capacity = 12

fn open(is_writable: Bool = true) -> Tape { Tape.open("a.tape", capacity, is_writable) }

fn tape_bytes() -> List<u8> { copy Fs.files.get("a.tape") else panic("no tape") }

fn record_all(records: [Str]) {
  var tape = open()
  for record in records { tape.write_record(record) }
  tape.finish_file()
}

type Few = u32 where it <= 3

type Step =
  | write(Few)
  | marks(Few)
  | read
  | records(Direction, Few)
  | files(Direction, Few)
  | rewind

// A tape as a list, in which an empty entry is a file mark.
type Model { entries: List<List<u8>> = [], at: Int = 0, just_wrote: Bool = false }

fn Model.write(edit self, entry: [u8]) {
  @entries.truncate(@at)
  @entries.push(entry)
  (@at, @just_wrote) = (@at + 1, not entry.is_empty())
}

fn Model.space(edit self, direction: Direction, count: u32, by_files: Bool) -> u32 {
  var left = count
  while left > 0 {
    is_mark =
      (@entries.get(if direction is :forward { @at } else { @at - 1 }) else break).is_empty()
    if is_mark and not by_files { break }
    @at += if direction is :forward { 1 } else { -1 }
    @just_wrote = false
    if is_mark == by_files { left -= 1 }
  }

  left
}

test "a tape agrees with a plain list" (steps: List<Step>) {
  var tape = open(), model = Model {}
  for index, step in steps {
    match step {
      :write(extra) => {
        record = List.filled(Int(extra) + 1, u8.wrap(index))
        if model.entries[..model.at].sum(entry => entry.size) + record.size > capacity {
          expect tape.write_record(record) fails :end_of_media
        } else {
          tape.write_record(record)
          model.write(record)
        }
      }
      :marks(count) => {
        tape.write_marks(count)
        for _ in 0..count { model.write([]) }
      }
      :read => {
        if model.at == model.entries.size {
          expect tape.read_record() fails :end_of_media
        } else if model.space(:forward, 1, false) == 1 {
          expect tape.read_record() fails :end_of_file
        } else {
          expect tape.read_record() == model.entries[model.at - 1]
        }
      }
      :records(way, count) =>
        expect tape.space_records(way, count) == model.space(way, count, false)
      :files(way, count) => expect tape.space_files(way, count) == model.space(way, count, true)
      :rewind => {
        tape.rewind()
        if model.just_wrote { model.write([]) }
        model.at = 0
      }
    }

    passed = model.entries[..model.at]
    last_mark = passed.find_last_where(entry => entry.is_empty()) else -1
    expect tape.head.file_number == passed.count(entry => entry.is_empty())
    expect tape.head.block_number == model.at - last_mark - 1
  }
}

type Entries = List<Entry> where it.size <= 4

// Writes over the tape twice in one opening, and returns its spot at the start after each time.
fn spots_after_writing(entries: [Entry]) -> List<Spot> {
  var tape = open(), spots = List<Spot>()
  for _ in 0..2 {
    for entry in entries {
      if entry is :mark { tape.write_marks(1) } else { tape.write_record(entry.text) }
    }

    tape.rewind()
    spots.push(tape.spot())
  }

  spots
}

test "a tape is the same when it's opened again, and another when it's written from its start" (
  entries: Entries,
) {
  // Writing nothing would leave the earlier tape.
  spots = spots_after_writing(entries + [Entry.mark])
  expect open().spot() == spots[1]
  expect not spots[1].is_on_tape_of(spots[0])
}

// The claims about restores suppose this of a tape, so they'd say nothing if no real tape met it.
test "what a tape writes is a stream to the claims, at its own place and no other" {
  record_all(["abcd", "efgh", "ij"])
  file = tape_bytes()
  expect file.size == 170
  claim layout.stream_follows(file, 0, "abcdefghij", 0)
  claim layout.stream_follows(file, 44, "abcdefghij", 4)
  claim layout.stream_precedes(file, 130, "abcdefghij", 0, 10)
  claim not layout.stream_follows(file, 44, "abcdefghij", 0)
  claim not layout.stream_follows(file, 0, "abcdefghiJ", 0)
}

test "a tape has to exist, and be free" {
  expect Tape.open("b.tape", capacity, each(true, false)) fails :no_device
  expect not Fs.files.has("b.tape")

  first = open(each(true, false))
  expect open(each(true, false)) fails :device_busy
  expect first.is_loaded
}

test "a tape that's open for reading can't be written" {
  var tape = open(is_writable: false)
  expect tape.write_record("a") fails :permission
  expect tape.write_marks(1) fails :permission
}

test "a file that can't be written is a write-protected tape" {
  record_all(["abc"])
  file_details.chmod("a.tape", 0x100)
  expect open() fails :write_protect
  var tape = open(is_writable: false)
  expect tape.read_record() == "abc"
}

test "a tape's state says that it's write-protected exactly when it can't be opened for writing" {
  file_details.chmod("a.tape", each(0x100, 0x180))
  var is_refused = false
  _ = open() catch :write_protect { is_refused = true }

  tape = open(is_writable: not is_refused and each(true, false))
  expect reply.tape_state(tape).be32(0) == if is_refused { 0x10 } else { 0 }
}

test "a full tape takes a file mark, but not too many" {
  var tape = open()
  tape.write_record("abcdefghijkl")
  tape.write_marks(1)
  expect tape.write_marks(max_marks) fails :end_of_media
  expect tape.head.file_number == 1
}

// Leaves these records and a file mark on the tape, in the old layout or the new.
fn record_in_either_layout(records: [Str]) {
  if each(false, true) {
    Fs.files["a.tape"] = scene.old_tape(records + ["|"])
  } else {
    record_all(records)
  }
}

test "a record that's changed or cut short at any byte is an error" {
  record_in_either_layout(["abc", "def"])
  at = each(43..86)
  is_cut = at > 43 and each(true, false)
  var bytes = tape_bytes()
  if is_cut { bytes.truncate(at) } else { bytes[at] ^= 1 }
  Fs.files["a.tape"] = bytes

  var tape = open()
  expect tape.read_record() == "abc"
  expect tape.read_record() fails :io

  // The head is still before the damage, so a write replaces it.
  tape.write_record("ghi")
  expect tape.pass_record(:backward) == 3
  expect tape.read_record() == "ghi"
}

test "an entry that's missing, repeated or out of place is an error, though its labels are sound" {
  record_in_either_layout(["abc", "def", "ghi"])
  bytes = tape_bytes()
  (first, second, third, mark) = (bytes[..43], bytes[43..86], bytes[86..129], bytes[129..])
  damaged = each(
    concat([first, third, mark]),
    concat([first, mark]),
    concat([first, first, second, third, mark]),
    concat([first, third, second, mark]),
    concat([first, second[..23], third[23..], mark]),
  )
  Fs.files["a.tape"] = damaged

  var tape = open()
  expect tape.read_record() == "abc"
  expect tape.read_record() fails :io
  expect tape.pass_record(:forward) fails :io
}

test "a failed sync unloads the tape, and keeps only what was synced" {
  var tape = open()
  tape.write_record("abc")
  tape.sync()
  tape.write_record("def")
  Disk.failing_syncs = 1
  expect tape.sync() fails :io
  expect not tape.is_loaded
  expect Fs.files.get("a.tape")?.size == 43
}

test "a tape that's ended at its head is given a mark, unless it has too many" {
  set_time_limit(120s)
  marks = each(0, 1, max_marks)
  Fs.files["a.tape"] = scene.old_tape(List.filled(marks, "|"[..]) + ["old"])
  var tape = open()
  expect tape.space_files(:forward, u32(marks)) == 0
  tape.end_at_head()
  tape.confirm()
  expect Fs.files.get("a.tape")?.size == 40 * marks
  tape.finish_file()
  expect Fs.files.get("a.tape")?.size == 40 * min(marks + 1, max_marks)
}
