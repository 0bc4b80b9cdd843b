// How a tape is laid out in its file. The file is a row of entries, so an empty file is a blank
// tape. An entry is a record or a file mark, with a label on each side of its data, so that the
// tape can move in either direction. A label has these big-endian numbers:
//
//     4 bytes  the size of the data, which is 0 for a file mark
//     8 bytes  in the front label, a stamp, and in the back one, how many records lie between the
//              last file mark and this entry
//     4 bytes  the CRC-32 of the data
//     4 bytes  the CRC-32 of the 16 bytes above
//
// An old tape's entries have no stamps, and have the back label on both sides.
import clock
import crc

pub const max_record_size = 1 << 20
pub const label_size = 20

pub type RecordSize = Int where 1 <= it <= max_record_size
pub type DataSize = Int where 0 <= it <= max_record_size

// A random number that tells entries apart from those that were written at any other time. Its top
// bit is set, so that it can't be taken for a block number.
pub type Stamp = u64 where it >= 1 << 63

pub fn new_stamp() -> Stamp { u64(clock.random_id(Int.max_value())) + (1 << 63) }

pub type Tag = stamp(Stamp) | block_number(Size)
pub data Label { size: DataSize, tag: Tag, checksum: u32 }

pub fn Label.of(data: [u8], tag: Tag) -> Label {
  require data.size <= max_record_size

  Label { size: data.size, tag, checksum: crc.crc32(0, data) }
}

pub fn Label.stamp(self) -> Stamp? {
  if @tag is :stamp(stamp) { stamp } else { none }
}

pub fn Label.is_mark(self) -> Bool { @size == 0 }

pub fn Label.entry_size(self) -> Int { @size + 2 * label_size }

pub fn Label.encode(self) -> List<u8> {
  claim result.size == label_size and size_at(result, 0) == @size

  var out = List<u8>()
  out.put_be32(u32(@size))
  out.put_be64(match @tag {
    :stamp(stamp) => stamp
    :block_number(number) => u64(number)
  })

  out.put_be32(@checksum)
  out.put_be32(crc.crc32(0, out))
  out
}

pub fn Label.decode(bytes: [u8]) -> Label? {
  claim if result is some(label) { label.size == size_at(bytes, 0) }

  if bytes.size != label_size or bytes.be32(16) != crc.crc32(0, bytes[..16]) { return none }
  tag = try bytes.be64(4)
  Label {
    size: try DataSize.of(try bytes.be32(0)),
    tag: if Stamp.of(tag) is some(stamp) { :stamp(stamp) } else { :block_number(try Size.of(tag)) },
    checksum: try bytes.be32(12),
  }
}

// What claims say of a tape's file

// The size of data that the label at this offset gives, or -1 if the file has no room for a label.
pub spec fn size_at(file: [u8], offset: Int) -> Int {
  if offset < 0 or offset + label_size > file.size { return -1 }
  big_endian(file[offset..offset + 4])
}

// An entry with this much data begins at this offset, and both of its labels say so.
pub spec fn has_entry_at(file: [u8], offset: Int, size: Int) -> Bool {
  size >= 0 and size_at(file, offset) == size and size_at(file, offset + label_size + size) == size
}

pub spec fn has_data_at(file: [u8], offset: Int, data: [u8]) -> Bool {
  has_entry_at(file, offset, data.size)
    and file[offset + label_size..offset + label_size + data.size] == data
}

pub spec fn has_stamp_at(file: [u8], offset: Int, stamp: Stamp) -> Bool {
  0 <= offset <= file.size - label_size
    and Label.decode(file[offset..offset + label_size]) is some(label)
    and label.tag == :stamp(stamp)
}

// The records from this offset to the next file mark, or to the tape's end, are the bytes of
// `stream` from `at` on. A client says just this when it gives a tape's place.
pub spec fn stream_follows(file: [u8], offset: Int, stream: [u8], at: Int) -> Bool {
  decreases max(file.size - offset, 0)

  size = size_at(file, offset)
  if size <= 0 or not has_entry_at(file, offset, size) { return true }
  0 <= at <= stream.size - size
    and has_data_at(file, offset, stream[at..at + size])
    and stream_follows(file, offset + size + 2 * label_size, stream, at + size)
}

// The records just before this offset are `stream[from..to]`, with no file mark among them.
pub spec fn stream_precedes(file: [u8], offset: Int, stream: [u8], from: Int, to: Int) -> Bool {
  decreases max(to - from, 0)

  if to <= from { return to == from }
  size = size_at(file, offset - label_size)
  start = offset - size - 2 * label_size
  0 < size <= to <= stream.size
    and has_data_at(file, start, stream[to - size..to])
    and stream_precedes(file, start, stream, from, to - size)
}

// A row of entries that have one stamp. `first` and `last` are the offsets at which the outer two
// begin. A write erases all that follows it, so what's left of a row is always its beginning.
pub data Extent { stamp: Stamp, first: Size, last: Size }

// Positions

// A place between two entries. `offset` is where that is in the file, and `used` counts only the
// data before it, which is what a tape's capacity limits.
pub data Position {
  offset: Size = 0,
  used: Size = 0,
  file_number: Size = 0,
  block_number: Size = 0,
}

pub fn Position.after(self, label: Label) -> Position {
  Position {
    offset: @offset + label.entry_size(),
    used: @used + label.size,
    file_number: if label.is_mark() { @file_number + 1 } else { @file_number },
    block_number: if label.is_mark() { 0 } else { @block_number + 1 },
  }
}

// Returns none if no entry with this back label can lie before this position.
pub fn Position.before(self, label: Label) -> Position? {
  :block_number(block_number) = label.tag else return none
  Position {
    offset: try Size.of(@offset - label.entry_size()),
    used: try Size.of(@used - label.size),
    file_number: try Size.of(if label.is_mark() { @file_number - 1 } else { @file_number }),
    block_number,
  }
}

pub proof fn a_step_back_undoes_a_step_forward(position: Position, label: Label) {
  require label.tag == :block_number(position.block_number)
  require position.offset + position.used + position.file_number + position.block_number < 1 << 55
  claim position.after(label).before(label) == position
}

test "a label reads back, unless a bit of it is flipped" (label: Label, bit: u8) {
  var bytes = label.encode()
  expect Label.decode(bytes) == label
  bytes[Int(bit) / 8 % label_size] ^= u8(1) << (bit % 8)
  expect Label.decode(bytes) is none
}

// A power loss can leave zeros, which mustn't pass for a file mark.
expect Label.decode([0; label_size]) is none

// Tapes outlive the program, so the layout mustn't change by accident.
expect Label.of("123456789", :block_number(2))
  .encode()
  .starts_with([0, 0, 0, 9, 0, 0, 0, 0, 0, 0, 0, 2, 0xcb, 0xf4, 0x39, 0x26])

expect Label.of("123456789", :stamp(0x8000_0000_0000_0102))
  .encode()
  .starts_with([0, 0, 0, 9, 0x80, 0, 0, 0, 0, 0, 1, 2, 0xcb, 0xf4, 0x39, 0x26])
