// The folder of tapes. The device that a client calls NAME is the file NAME.tape.
import io
import ./places { Shape }
import ./refusal { Refusal }
import ./tape { Tape }

pub data Shelf { folder: Path, capacity: Size, library: Shape? }

pub fn Shelf.open(self, device: [u8], is_writable: Bool) -> Tape {
  // A name with a slash makes the path invalid, so it can't lead out of the folder.
  name = device.utf8() else fail Refusal.no_device
  Tape.open(@path(name), @capacity, is_writable)
}

fn Shelf.path(self, name: Str) -> Path { "{@folder}/{name}.tape" }

pub fn Shelf.drive_names(self) -> List<Text> { @library?.drive_names() else [] }

pub fn Shelf.devices(self) -> List<Text> {
  io.list_names(@folder).filter_map(name => copy try name.strip_suffix(".tape"))
}

// The devices that are files, and so not folders or links to nothing.
pub fn Shelf.tapes(self) -> List<Text> { @devices().filter(name => is_file(@path(name))) }

fn is_file(path: Path) -> Bool {
  // These are a link that leaves the folder, and a loop of links.
  stat = io.stat(path) catch io.Error { reason: :denied | :invalid, .. } { return false }
  stat?.kind == :file
}

// Whether two names lead to one file. A name that can't be looked up can't be opened either.
pub fn Shelf.are_linked(self, first: Str, second: Str) -> Bool {
  io.is_same_file(@path(first), @path(second)) catch _ { false }
}

// Whether a session of any server has this tape to itself.
pub fn Shelf.is_locked(self, name: Str) -> Bool {
  _ = @open(name, is_writable: false) catch refusal { return refusal is :device_busy }
  false
}
