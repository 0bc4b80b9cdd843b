// The commands of a SCSI medium changer, and the data that answers them.
import ./places { arm, barcode_size, first_drive, first_slot, Cartridge, Obstacle, Places, Shape }

// Why a command was refused. The code is the additional sense code, and then its qualifier.
pub table Sense     | code: u16 {
  unknown_command   | 0x2000
  invalid_field     | 0x2400
  invalid_element   | 0x2101
  source_empty      | 0x3b0e
  destination_full  | 0x3b0d
  removal_prevented | 0x5302
  write_protected   | 0x2700
}

pub table sense_of(obstacle: Obstacle) -> Sense {
  :no_such_place    => :invalid_element
  :empty_source     => :source_empty
  :full_destination => :destination_full
  :open_tape        => :removal_prevented
  :protected_tape   => :write_protected
  :missing_file     => :write_protected
  :backup_records   => :write_protected
}

pub fn Sense.encode(self) -> List<u8> {
  fixed_format: u8 = 0x70
  illegal_request: u8 = 5
  concat([[fixed_format, 0, illegal_request, 0, 0, 0, 0, 10], zeros(4), @code.be_bytes(), zeros(4)])
}

// The cases are in the order of their codes.
pub type ElementType = any | transport | storage | import_export | data_transfer

pub data Query { element_type: ElementType, start: Int, count: Size, wants_barcodes: Bool }

pub type Action =
  | test_ready
  | inquire
  | report_shape
  | restock
  | move(from: Int, to: Int)
  | report_elements(Query)

pub data Command { action: Action, max_size: Size = 0 }

// `supported` has a byte for each of the command's, with the bits that may be set there.
table Opcode                | code: u8 | supported: [u8] {
  test_unit_ready           | 0x00     | [0xff, 0, 0, 0, 0, 0]
  initialize_element_status | 0x07     | [0xff, 0, 0, 0, 0, 0]
  inquiry                   | 0x12     | [0xff, 0, 0, 0xff, 0xff, 0]
  mode_sense                | 0x1a     | [0xff, 0x08, 0xbf, 0, 0xff, 0]
  move_medium               | 0xa5     | [0xff, 0, 0, 0, 0xff, 0xff, 0xff, 0xff, 0, 0, 0, 0]
  read_element_status       | 0xb8     | [0xff, 0x1f, 0xff, 0xff, 0xff, 0xff, 2, 0xff, 0xff, 0xff, 0, 0]
}

const address_page: u8 = 0x1d

pub fn parse(cdb: [u8]) -> Command fails Sense {
  opcode =
    Opcode.all.first_where(known => cdb.first() == known.code) else fail Sense.unknown_command
  if cdb.size < opcode.supported.size { fail Sense.invalid_field }
  for index, bits in opcode.supported {
    if (cdb[index] & ~bits) != 0 { fail Sense.invalid_field }
  }

  match opcode {
    :test_unit_ready => Command { action: :test_ready }
    :initialize_element_status => Command { action: :restock }
    :inquiry => Command { action: :inquire, max_size: cdb.load_be16(3) }
    :mode_sense => {
      // The top bit asks for the default values, which are the current ones.
      if (cdb[2] & 0x3f) != address_page { fail Sense.invalid_field }
      Command { action: :report_shape, max_size: cdb[4] }
    }
    :move_medium => Command { action: :move(cdb.load_be16(4), cdb.load_be16(6)) }
    :read_element_status => {
      query = Query {
        element_type: ElementType.all.get(cdb[1] & 0x0f) else fail Sense.invalid_field,
        start: cdb.load_be16(2),
        count: cdb.load_be16(4),
        wants_barcodes: (cdb[1] & 0x10) != 0,
      }

      Command { action: :report_elements(query), max_size: cdb.load_be32(6) & 0xff_ffff }
    }
  }
}

fn zeros(count: Size) -> List<u8> { List.filled(count, u8(0)) }

fn shorts(numbers: [Int]) -> List<u8> {
  var out = List<u8>()
  for number in numbers { out.put_be16(u16(number)) }
  out
}

// A medium changer with removable media that follows SPC-3, and its vendor, product and revision.
pub fn inquiry_data() -> List<u8> {
  concat([[0x08, 0x80, 5, 2, 31, 0, 0, 0], "vtape   ", "Virtual Library ", "1   "])
}

// A header with no block descriptors, and the page that gives each type's first address and count.
pub fn mode_data(shape: Shape) -> List<u8> {
  fields = shorts([arm, 1, first_slot, shape.slots, 0, 0, first_drive, shape.drives, 0])
  concat([[u8(fields.size + 5), 0, 0, 0], [address_page, u8(fields.size)], fields])
}

// A header, and then a page for each type of element that's reported, in order of address.
pub fn element_status(library: Places, query: Query) -> List<u8> {
  ranges: [(ElementType, Int, Int); 3] = [
    (:transport, arm, 1),
    (:data_transfer, first_drive, library.shape.drives),
    (:storage, first_slot, library.shape.slots),
  ]
  var reported = List<Int>(), pages = List<u8>()
  for (element_type, first, count) in ranges {
    if query.element_type is not :any and query.element_type != element_type { continue }
    var descriptors = List<List<u8>>()
    for address in max(first, query.start)..first + count {
      if reported.size == query.count { break }
      reported.push(address)
      tape = copy library.tapes.get(address)
      descriptors.push(descriptor(element_type, address, tape, query.wants_barcodes))
    }

    size = (descriptors.first() else continue).size
    flags: u8 = if query.wants_barcodes { 0x80 } else { 0 }
    pages.append(concat([
      [u8(Int(element_type)), flags],
      shorts([size]),
      counted(descriptors.flatten()),
    ]))
  }

  shorts([reported.first() else 0, reported.size]) + counted(pages)
}

// The count has three bytes after a reserved one, which no library is large enough to reach.
fn counted(body: [u8]) -> List<u8> { concat([u32(body.size).be_bytes(), body]) }

fn descriptor(
  element_type: ElementType,
  address: Int,
  tape: Cartridge?,
  has_barcode: Bool,
) -> List<u8> {
  accessible: u8 = if element_type is :transport { 0 } else { 0x08 }
  full: u8 = if tape is none { 0 } else { 1 }
  source = if tape?.source is some(slot) { concat([[0x80], shorts([slot])]) } else { zeros(3) }
  tag = if has_barcode { volume_tag(tape) } else { [] }
  concat([shorts([address]), [accessible | full], zeros(6), source, tag, zeros(4)])
}

fn volume_tag(tape: Cartridge?) -> List<u8> {
  name = tape?.name else return zeros(barcode_size + 4)
  concat([name.pad_end(barcode_size), zeros(4)])
}
