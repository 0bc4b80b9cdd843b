// A tape library, which all sessions share.
import io
import semaphore
import tasks
import ./layout { Extent }
import ./ledger
import ./places { is_barcode, Obstacle, Places, Shape }
import ./refusal { Refusal }
import ./shelf { Shelf }
import ./tape { has_emptied_file, has_left_file_alone, Bookmark, Tape }

// A panic in one of these methods would end the server, so they only store what's decided outside.
pub shared port Library = State { view, set_places, set_stance, take_robot, lend, release }

// Saving the places waits, so whatever acts on them takes its turn.
pub shared port Turn = semaphore.Semaphore

// How a closed drive's tape was left. It's lost if it can't be put back where it stood.
type Stance = at_start | past_start(Bookmark) | unloaded | lost

pub type State {
  pub readonly places: Places,
  stances: Map<Int, Stance> = Map(),  // by address, and at the start if there is none
  robot_holder: tasks.Notify? = none,
  open_tapes: Map<tasks.Notify, Text> = Map(),
}

// With no library, there are no places.
pub fn State.new(take places: Places = Places(Shape {})) -> State { State { places } }

fn State.view(self) -> State { self }

fn State.set_places(edit self, take places: Places) { @places = places }

fn State.set_stance(edit self, drive: Int, take stance: Stance) { @stances[drive] = stance }

fn State.take_robot(edit self, key: tasks.Notify) -> Bool {
  if @robot_holder is none { @robot_holder = key }
  @robot_holder == key
}

fn State.lend(edit self, key: tasks.Notify, name: Str) { @open_tapes[key] = name }

fn State.release(edit self, key: tasks.Notify) {
  if @robot_holder == key { @robot_holder = none }
  @open_tapes.swap_remove(key)
}

// A session's hold on the robot or a tape, which is released however the session ends.
pub unique type Hold { key: tasks.Notify } cleanup Library.release(key)

pub fn hold_robot() -> Hold fails Refusal {
  hold = Hold { key: tasks.Notify.new() }
  if not Library.take_robot(hold.key) { fail Refusal.device_busy }
  hold
}

// Call this while holding the ledger's lock.
pub fn start(shelf: Shelf) -> State {
  var places = ledger.load(shelf.folder, shelf.library else return State())
  restock(edit places, shelf, open: [])
  State(places)
}

// Brings the places up to date with the folder, and saves them.
fn restock(edit places: Places, shelf: Shelf, open: [Text]) {
  found = shelf.tapes()
  places.restock(found, open)
  ledger.save(shelf.folder, places)
  for name in places.outsiders(found) {
    if is_barcode(name) {
      Log.line("the tape {name} stays outside the library, which has no room")
    } else {
      Log.line("the tape {name} stays outside the library, since its name can't be a barcode")
    }
  }
}

pub fn take_inventory(shelf: Shelf) fails Refusal {
  claim if fails { fails :io }

  in_turn(state => {
    var places = state.places
    restock(edit places, shelf, state.open_tapes.values()) catch e { fail disk_failure(e) }
    Library.set_places(places)
  })
}

pub fn move(shelf: Shelf, from: Int, to: Int, kept: [Extent]) fails Obstacle | Refusal {
  claim if fails { fails Obstacle(_) or fails :io }

  in_turn(state => state.move(shelf, from, to, kept))
}

fn State.move(self, shelf: Shelf, from: Int, to: Int, kept: [Extent]) fails Obstacle | Refusal {
  // A move is saved before it's reported, and before any session can see it.
  claim if succeeds { io.save returned _ and Library.set_places called }
  claim before Library.set_places(places) {
    io.save returned _ and places.is_after_move(@places, from, to)
  }

  claim before ledger.save(_, places) { places.is_after_move(@places, from, to) }
  claim if fails { Library.set_places never called }
  claim if fails { fails Obstacle(_) or fails :io }

  // No session has the tape open.
  claim before ledger.save {
    @places.tapes.get(from) is some(tape) and every _, name in @open_tapes { name != tape.name }
  }

  // A move to the blanking slot is only saved, or done, once its tape is empty on the disk.
  spec is_blanking = @places.shape.blank_slot == to
  claim before ledger.save {
    if is_blanking { has_emptied_file() }
  }

  claim if succeeds and is_blanking { has_emptied_file() }

  // No other move alters a tape, and a refused one isn't saved either.
  claim if not is_blanking { has_left_file_alone() }
  claim if fails Obstacle(_) { has_left_file_alone() and ledger.save never called }
  claim never uses files except [
    files.read,
    Tape.open,
    io.Appender.cut_to,
    io.Appender.sync,
    ledger.save,
  ]

  // The only tape that it opens is the one that's moved, which no session has open.
  claim before Shelf.open(_, device) {
    @places.tapes.get(from) is some(tape)
      and device == tape.name.bytes
      and every _, name in @open_tapes { name != tape.name }
  }

  var places = @places
  places.move(from, to)
  moved = places.tapes[to].name
  if @is_open(shelf, moved) { fail Obstacle.open_tape }

  // This comes before the save, so that no crash leaves the tape in that slot with its records.
  if places.shape.blank_slot == to { blank(shelf, moved, kept) }
  ledger.save(shelf.folder, places) catch e { fail disk_failure(e) }
  Library.set_places(places)
  if places.shape.has_drive(to) { Library.set_stance(to, :at_start) }
}

fn blank(shelf: Shelf, name: Str, kept: [Extent]) fails Obstacle | Refusal {
  var tape = shelf.open(name, is_writable: true) catch refusal {
    match refusal {
      :device_busy => fail Obstacle.open_tape
      :write_protect => fail Obstacle.protected_tape
      :no_device => fail Obstacle.missing_file
      else => fail refusal
    }
  }

  if tape.stands_before(kept) { fail Obstacle.backup_records }
  tape.blank()
  Log.line("the tape {name} was blanked")
}

// A file's lock isn't enough to go by, since an open tape's file may be replaced, and readers share
// the lock of a protected one.
fn State.is_open(self, shelf: Shelf, name: Str) -> Bool {
  @open_tapes.any((_, open) => open == name or shelf.are_linked(open, name))
    or shelf.is_locked(name)
}

// While this lasts, its tape can't be moved or leave the library. `drive` is where that tape is,
// unless it was opened by name.
pub type Loan { hold: Hold, pub readonly drive: Int? }

pub fn open(shelf: Shelf, device: [u8], is_writable: Bool) -> (Tape, Loan) fails Refusal {
  name = device.utf8() else fail Refusal.no_device
  in_turn(state => match state.places.shape.drive_named(name) {
    some(drive) => state.open_drive(shelf, drive, is_writable)
    none => state.open_by_name(shelf, name, is_writable)
  })
}

fn State.open_by_name(self, shelf: Shelf, name: Str, is_writable: Bool) -> (Tape, Loan) {
  // A tape in a drive is never opened by name, and one that's opened is noted as open.
  claim before Shelf.open(_, device) {
    device == name.bytes and every address, tape in @places.tapes {
      tape.name != name or not @places.shape.has_drive(address)
    }
  }

  claim if succeeds { Library.lend(name: name) called }

  if @places.is_in_drive(name) { fail Refusal.device_busy }
  (shelf.open(name, is_writable), lend(name, drive: none))
}

fn State.open_drive(self, shelf: Shelf, drive: Int, is_writable: Bool) -> (Tape, Loan) {
  // It opens only the tape that the places have in this drive, and notes that as open.
  claim before Shelf.open(_, device) {
    @places.tapes.get(drive) is some(held) and device == held.name.bytes
  }

  claim if succeeds {
    @places.tapes.get(drive) is some(held) and Library.lend(name: held.name) called
  }

  // A drive that's free has no tape loaded exactly when it's empty or was unloaded.
  claim if not fails :device_busy {
    (fails :no_tape_loaded)
      == (not @places.tapes.has(drive) or @stances.get(drive) is some(:unloaded))
  }

  name = @places.tapes.get(drive)?.name else fail Refusal.no_tape_loaded
  if @open_tapes.values().has(name) { fail Refusal.device_busy }
  stance = @stances.get(drive) else Stance.at_start
  if stance is :unloaded { fail Refusal.no_tape_loaded }
  if stance is :lost { fail lost_spot(name) }

  // The drive still exists if its tape's file doesn't.
  var tape = shelf.open(name, is_writable) catch :no_device { fail lost_spot(name) }

  // It stays lost unless the tape is put back now, and closed in good order later.
  Library.set_stance(drive, :lost)
  if stance is :past_start(bookmark) {
    tape.return_to(bookmark) catch _ { fail lost_spot(name) }
  }

  (tape, lend(name, drive))
}

fn lost_spot(name: Str) -> Refusal {
  Log.line("the tape {name} isn't as it was left in its drive")
  :io
}

fn lend(name: Str, drive: Int?) -> Loan {
  hold = Hold { key: tasks.Notify.new() }
  Library.lend(hold.key, name)
  Loan { hold, drive }
}

// Leaves a drive's tape where it stands, for the next session.
pub fn Loan.end(take self, tape: Tape) { Library.set_stance(@drive else return, stance_of(tape)) }

fn stance_of(tape: Tape) -> Stance {
  if not tape.is_loaded { return :unloaded }
  if tape.head.offset == 0 { :at_start } else { :past_start(tape.bookmark()) }
}

// No other session opens or moves a tape while `act` runs. Only a shutdown ends the wait for that.
fn in_turn<R: Owned, E>(act: fn(State) -> R fails E | Refusal) -> R fails E | Refusal {
  semaphore.with_permit(Turn, () => act(Library.view())) catch tasks.CancelReason(_) {
    fail Refusal.io
  }
}

fn disk_failure(error: io.Error) -> Refusal {
  Log.line("the library failed: {error}")
  :io
}
