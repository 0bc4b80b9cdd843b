// The file in the folder of tapes that keeps a library's places across restarts. It has a CRC-32,
// and then the encoded places.
import bytes { Bytes }
import crc
import error
import io
import ./places { Cartridge, Places, Shape }

data Ledger { tapes: Map<Int, Cartridge> }
Ledger is Bytes { is_saved = true }

fn path(folder: Path) -> Path { "{folder}/library.places" }

// Keeps other servers from running this library, until the result is dropped.
pub fn lock(folder: Path) -> io.Lock {
  io.lock("{folder}/", wait: 0s) catch io.Error { reason: :busy, .. } {
    fail error.other("another server is running this library")
  }
}

// The new places are durable when this returns, and a crash before then leaves the old or the new.
pub fn save(folder: Path, places: Places) {
  body = bytes.encode(Ledger { tapes: places.tapes })
  io.save(path(folder), concat([crc.crc32(0, body).be_bytes(), body]))
}

// Leaves out each tape whose element isn't in `shape`.
pub fn load(folder: Path, shape: Shape) -> Places {
  var places = Places(shape)
  saved = io.read(path(folder)) catch io.Error { reason: :missing, .. } { return places }
  ledger = decode(saved) else fail error.other("the saved places in library.places are damaged")
  for address, tape in ledger.tapes { places.admit(address, tape) }
  places
}

fn decode(saved: [u8]) -> Ledger? {
  body = try saved.slice(4, saved.size)
  if saved.be32(0) != crc.crc32(0, body) { return none }
  bytes.try_decode<Ledger>(body)
}
