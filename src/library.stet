// A tape library, which all sessions share.
import ./ledger
import ./places { is_barcode, Places, Shape }
import ./shelf { Shelf }

// Call this while holding the ledger's lock.
pub fn start(shelf: Shelf, shape: Shape) -> Places {
  var places = ledger.load(shelf.folder, shape)
  restock(edit places, shelf, open: [])
  places
}

// Brings the places up to date with the folder, and saves them.
fn restock(edit places: Places, shelf: Shelf, open: [Text]) {
  found = shelf.tapes()
  places.restock(found, open)
  ledger.save(shelf.folder, places)
  for name in places.outsiders(found) {
    if is_barcode(name) {
      Log.line("the tape {name} stays outside the library, which has no room")
    } else {
      Log.line("the tape {name} stays outside the library, since its name can't be a barcode")
    }
  }
}
