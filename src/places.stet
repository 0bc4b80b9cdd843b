// Which tape is where in a library, and the rules that change that. Nothing here touches a file.
import bytes { Bytes }

pub const max_drives = 16
pub const max_slots = 1000

// The addresses of a library's elements.
pub const arm = 0
pub const first_drive = 256
pub const first_slot = 1024

pub const barcode_size = 32

pub data Shape { drives: Size = 0, slots: Size = 0, blank_slot: Int? = none }
  where drives <= max_drives and slots <= max_slots

pub fn Shape.has_drive(self, address: Int) -> Bool {
  first_drive <= address < first_drive + @drives
}

pub fn Shape.has_slot(self, address: Int) -> Bool { first_slot <= address < first_slot + @slots }

// A slot that a new tape may take, or that a drive's tape may be sent back to. A client returns a
// tape to its source unasked, so that's never the blanking slot.
fn Shape.has_home(self, address: Int) -> Bool { @has_slot(address) and @blank_slot != address }

pub fn Shape.has_place(self, address: Int) -> Bool { @has_drive(address) or @has_slot(address) }

pub fn Shape.drive_names(self) -> List<Text> { List.filled_by(@drives, index => "drive{index}") }

pub fn Shape.drive_named(self, device: Str) -> Int? {
  first_drive + try @drive_names().find_where(name => name == device)
}

pub fn is_barcode(name: Str) -> Bool {
  1 <= name.size <= barcode_size and name.bytes.all(byte => byte is '!'..='~')
}

// `source` is the slot that a drive's tape last came from, unless that's the blanking slot.
pub data Cartridge { name: Text, source: Int? = none }
pub Cartridge is Bytes

pub type Places {
  pub readonly shape: Shape,
  pub readonly tapes: Map<Int, Cartridge> = Map(),  // by address, so no place has two
}
  // Each tape is in a slot or a drive that exists, and in no other.
  claim every address, _ in @tapes { @shape.has_place(address) }
  claim every first, tape in @tapes {
    every second, other in @tapes { first == second or tape.name != other.name }
  }
  // A client that sends a tape back to its source never blanks it.
  claim every _, tape in @tapes { tape.source is none or tape.source != @shape.blank_slot }

pub fn Places.new(shape: Shape) -> Places { Places { shape } }

fn Places.address_of(self, name: Str) -> Int? {
  for address, tape in @tapes {
    if tape.name == name { return address }
  }

  none
}

pub fn Places.is_in_drive(self, name: Str) -> Bool {
  @address_of(name) is some(address) and @shape.has_drive(address)
}

// Puts a tape in a place, unless there's no such place, it's full, or the tape already has one.
pub fn Places.admit(edit self, address: Int, tape: Cartridge) {
  if @shape.has_place(address) and not @tapes.has(address) and @address_of(tape.name) is none {
    has_source = tape.source is some(slot) and @shape.has_home(slot)
    @tapes[address] = if has_source { tape } else { Cartridge { name: tape.name } }
  }
}

// Why a move is refused. The last three only stop a move to the blanking slot.
pub type Obstacle =
  | no_such_place
  | empty_source
  | full_destination
  | open_tape
  | protected_tape
  | missing_file
  | backup_records

// One tape has gone to an empty place, and no other is lost or disturbed.
pub spec fn Places.is_after_move(self, was: Places, from: Int, to: Int) -> Bool {
  was.tapes.has(from)
    and not was.tapes.has(to)
    and not @tapes.has(from)
    and @tapes.has(to)
    and @tapes[to].name == was.tapes[from].name
    and every other: Int {
      other == from or other == to or @tapes.get(other) == was.tapes.get(other)
    }
}

pub fn Places.move(edit self, from: Int, to: Int) fails Obstacle {
  // It's refused for the first thing that's wrong, and then changes nothing.
  claim if not (@shape.has_place(from) and @shape.has_place(to)) {
    fails :no_such_place
  } else if not (old @tapes).has(from) {
    fails :empty_source
  } else if (old @tapes).has(to) {
    fails :full_destination
  } else {
    succeeds
  }

  claim if succeeds { @is_after_move(old self, from, to) } else { identical(self, old self) }

  if not @shape.has_place(from) or not @shape.has_place(to) { fail Obstacle.no_such_place }
  var tape = copy @tapes.get(from) else fail Obstacle.empty_source
  if @tapes.has(to) { fail Obstacle.full_destination }

  if @shape.has_slot(to) { tape.source = none } else if @shape.has_home(from) { tape.source = from }
  @tapes.swap_remove(from)
  @tapes[to] = tape
}

// Lets go of the closed tapes that weren't found, and gives slots to the new ones.
pub fn Places.restock(edit self, found: [Text], open: [Text]) {
  // A tape that's still there, or is open, keeps its place.
  claim every address, tape in old @tapes {
    if found.has(tape.name) or open.has(tape.name) { @tapes.get(address) == tape }
  }

  // No new tape takes the blanking slot.
  claim if @shape.blank_slot is some(slot) and @tapes.has(slot) {
    @tapes.get(slot) == (old @tapes).get(slot)
  }

  inside = @names()
  present = Set.of(found.filter(name => inside.has(name)))
  @tapes.retain((_, tape) => present.has(tape.name) or open.has(tape.name))

  newcomers = @outsiders(found).filter(name => is_barcode(name)).sorted()
  for index, slot in @free_slots().first_items(newcomers.size) {
    @admit(slot, Cartridge { name: newcomers[index] })
  }
}

// Those of these tapes that have no place.
pub fn Places.outsiders(self, names: [Text]) -> List<Str> {
  from names

  inside = @names()
  var outside = List<Str>()
  for name in names {
    if not inside.has(name) { outside.push(name) }
  }

  outside
}

fn Places.names(self) -> Set<Text> { Set.of(@tapes.map((_, tape) => copy tape.name)) }

// An empty slot isn't free while a drive's tape may go back to it.
fn Places.free_slots(self) -> List<Int> {
  kept = @tapes.filter_map((_, tape) => tape.source)
  List
    .filled_by(@shape.slots, index => first_slot + index)
    .filter(slot => @shape.has_home(slot) and not @tapes.has(slot) and not kept.has(slot))
}
