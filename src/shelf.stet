// The folder of tapes. The device that a client calls NAME is the file NAME.tape.
import io
import ./refusal { Refusal }
import ./tape { Tape }

pub data Shelf { folder: Path, capacity: Size }

pub fn Shelf.open(self, device: [u8], is_writable: Bool) -> Tape {
  // A name with a slash makes the path invalid, so it can't lead out of the folder.
  name = device.utf8() else fail Refusal.no_device
  Tape.open("{@folder}/{name}.tape", @capacity, is_writable)
}

pub fn Shelf.devices(self) -> List<Text> {
  io.list_names(@folder).filter_map(name => copy try name.strip_suffix(".tape"))
}
