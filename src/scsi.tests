import ./client { hex }

// Tape a has gone from 1024 to 257, and b is in 1025.
fn status(cdb: Str) -> List<u8> {
  var library = Places(Shape { drives: 2, slots: 3 })
  library.restock(["a", "b"], [])
  library.move(1024, 257)
  :report_elements(query) = parse(hex(cdb)).action else panic("another command")
  element_status(library, query)
}

test "elements of any type come in order of address, up to the count" {
  expect status("B8 00 0000 0004 00 00FFFF 0000") == hex("""
    0000 0004 00000058
    01 00 0010 00000010  0000 00 000000000000 00 0000 00000000
    04 00 0010 00000020  0100 08 000000000000 00 0000 00000000
                         0101 09 000000000000 80 0400 00000000
    02 00 0010 00000010  0400 08 000000000000 00 0000 00000000
    """)
}

test "a report keeps to its type and start, and may be empty" {
  expect status("B8 04 0101 FFFF 02 00FFFF 0000")
    == hex("0101 0001 00000018  04 00 0010 00000010  0101 09 000000000000 80 0400 00000000")
  expect status("B8 10 0200 0001 00 00FFFF 0000")
    == hex("0400 0001 0000003C  02 80 0034 00000034  0400 08") + zeros(49)
  for fields in ["03 0000 FFFF", "00 0000 0000", "00 0403 FFFF", "01 0001 FFFF"] {
    expect status("B8 {fields} 00 00FFFF 0000") == zeros(8)
  }
}

test "each command is refused if it's short, and may be padded" {
  cdb = hex(
    each(
      "00 00000000 00",
      "07 00000000 00",
      "12 0000 0024 00",
      "1A 08 1D 00 FF 00",
      "1A 00 9D 00 FF 00",
      "A5 00 0000 0400 0100 00000000",
      "B8 12 0400 0001 00 0000FF 0000",
    )
  )
  expect parse(cdb + zeros(4)) == parse(cdb)
  for size in 1..cdb.size { expect parse(cdb[..size]) fails :invalid_field }
}

test "a field that isn't supported is refused" {
  for cdb in [
    "00 00000000 01",                  // a linked command
    "12 01 00 00FF 00",                // vital product data
    "12 00 80 00FF 00",                // a page of that
    "1A 00 1E 00 FF 00",               // another mode page
    "1A 00 5D 00 FF 00",               // changeable values
    "1A 00 1D 01 FF 00",               // a subpage
    "A5 00 0001 0400 0100 00000000",   // another arm
    "A5 00 0000 0400 0100 00000100",   // turning the tape over
    "B8 05 0000 FFFF 00 00FFFF 0000",  // an unknown type of element
    "B8 04 0000 FFFF 01 00FFFF 0000",  // device identifiers
  ] {
    expect parse(hex(cdb)) fails :invalid_field
  }
}

expect parse(hex(each("", "08", "08 00000000 00"))) fails :unknown_command
expect Sense.source_empty.encode() == hex("70 00 05 00000000 0A 00000000 3B0E 00000000")
expect inquiry_data().size == 36 and inquiry_data()[4] == 36 - 5

test "any bytes after a known code are read or refused" (opcode: Opcode, rest: List<u8>) {
  _ = parse(concat([[opcode.code], rest])) catch sense { expect sense is :invalid_field }
}
