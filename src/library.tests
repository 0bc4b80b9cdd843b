// A library's tapes and drives, as a client sees them.
import server/scenarios { checkpoint, close, kill, remove_file, set_disk_fault, wait, write_file }
import ./client as ndmp { Client, no_rewind, ok, opaque, words }
import ./scene { base_options, old_tape, with_library }

with scenarios

test "a refused command gets the first code that applies, and moves nothing" {
  with_library(() => {
    var client = Client.with_robot("client"), second = Client.signed_in("second")
    expect second.open("b", :read) == ok
    expect client.try_move(1027, 258) == "21/01"
    expect client.try_move(1027, 1024) == "3B/0E"
    expect client.try_move(1025, 1025) == "3B/0D"
    expect client.try_move(1025, 256) == "53/02"
    expect client.scsi("A5 00").0 == "24/00"
    expect client.scsi("08 00 00 00 00 00").0 == "20/00"
    expect client.places() == "1024=a 1025=b 1026=c"

    expect second.open_robot() == ndmp.device_busy
    expect second.try_move(1024, 256) == "error {ndmp.device_not_open}"
    close("client")
    wait(1s)
    expect second.open_robot() == ok
  })
}

test "an open tape stays where it is, even if its file is removed or replaced" {
  with_library(() => {
    var client = Client.with_robot("client"), second = Client.signed_in("second")
    expect second.open("a", :write) == ok
    remove_file("tapes/a.tape")
    client.take_inventory()
    expect client.try_move(1024, 256) == "53/02"
    write_file("tapes/a.tape", "")
    expect client.try_move(1024, 256) == "53/02"

    close("second")
    wait(1s)
    client.move(1024, 256)
    expect client.open("a", :read) == ndmp.device_busy
  })
}

test "a tape that was opened outside the library isn't moved until it's closed" {
  with_library(() => {
    var client = Client.with_robot("client")
    write_file("tapes/d.tape", "")
    expect client.open("d", :read) == ok
    client.take_inventory()
    expect client.try_move(1027, 256) == "53/02"
    client.close_tape()
    client.move(1027, 256)
  })
}

// Drives

test "drives are listed first, don't rewind, and outrank tapes of their names" {
  with_library(() => {
    var client = Client.with_robot("client")
    for name in ["drive1", "drive2"] { write_file("tapes/{name}.tape", old_tape([name])) }
    client.take_inventory()
    drives = ["drive0", "drive1"].flat_map(name => opaque(name) + words([0, 0]))
    tapes = ["a", "b", "c", "drive2"].flat_map(name => opaque(name) + words([1, 0]))
    expect client.request(ndmp.config_get_tape_info).body
      == words([ok, 1]) + opaque("virtual tape") + words([6]) + drives + tapes

    expect client.open("drive1", :read) == ndmp.no_tape_loaded
    expect client.open("drive00", :read) == ndmp.no_device
    client.move(1027, 256)
    expect client.contents("drive0") == ["drive1"]
    expect client.open("drive2", :read) == ok
    expect client.tape_state() == (0, 0, 0)
    client.change_tape("drive0", :read)
    expect client.tape_state() == (no_rewind, 0, 1)
  })
}

test "a drive's tape stays where it was closed, for any session, until it's unloaded" {
  with_library(() => {
    var client = Client.with_robot("client"), second = Client.signed_in("second")
    client.move(1024, 256)
    client.prepare("drive0", ["LBL1"])
    expect client.open("a", :read) == ndmp.device_busy
    client.take_inventory()

    expect second.open("drive0", :write) == ok
    expect second.tape_state() == (no_rewind, 1, 0)
    expect second.write("abcd") == [ok, 4]
    expect second.mtio(:off) == [ok, 0]
    expect client.open("drive0", :read) == ndmp.device_busy
    second.close_tape()
    for drive in ["drive0", "drive1"] { expect client.open(drive, :read) == ndmp.no_tape_loaded }
    client.move(256, 1024)
    expect client.contents("a") == ["LBL1", "|", "abcd", "|"]
  })
}

test "a restart keeps the places, and puts each drive's tape at its start" {
  with_library(() => {
    var before = Client.with_robot("before")
    before.move(1024, 256)
    before.move(1025, 1027)
    before.prepare("drive0", ["LBL1"])
    kill()
    for name in ["d", "e"] { write_file("tapes/{name}.tape", "") }
    since = checkpoint()
    scenarios.start([])

    var client = Client.with_robot("after")
    expect client.places() == "256=a<1024 1025=d 1026=c 1027=b"
    expect since.was_logged("tape e stays outside") and client.contents("e").is_empty()
    expect client.contents("drive0") == ["LBL1", "|"]
    remove_file("tapes/c.tape")
    client.take_inventory()
    expect client.places() == "256=a<1024 1025=d 1026=e 1027=b"
  })
}

test "a close that the disk fails frees the drive, and doesn't rewind it unseen" {
  is_full = each(true, false)
  with_library(() => {
    var client = Client.with_robot("client")
    client.move(1024, 256)
    expect client.open("drive0", :write) == ok
    expect client.write("LBL1") == [ok, 4]
    set_disk_fault(if is_full { :full } else { :error })
    expect client.call(ndmp.tape_close) == [ndmp.io_error]
    set_disk_fault(:ok)
    expect client.open("drive0", :write) == if is_full { ok } else { ndmp.no_tape_loaded }
    if is_full { expect client.tape_state() == (no_rewind, 0, 1) }
  })
}

// Jobs

// Leaves a backup paused at the end of tape a, in drive0.
fn with_full_drive<E>(scene: fn(edit Client) fails E) {
  with_library(() => {
    var client = Client.with_robot("client")
    client.move(1024, 256)
    client.begin(:backup, "drive0")
    expect client.try_move(256, 1024) == "53/02"
    client.send_data("abcdefghijklmnop")
    close(client.data_name())
    expect client.news() == "paused EOM at 12"
    scene(edit client)
  })
}

test "a backup and a restore go over two tapes through the robot" {
  with_full_drive(client => {
    expect client.mtio(:off) == [ok, 0]
    client.swap_a_for_b(:write)
    client.resume()
    expect client.news() == "halted CLOSED"
    client.end_job()
    client.move(256, 1025)
    expect client.contents("a") == ["abcd", "efgh", "ijkl", "|"]
    expect client.contents("b") == ["mnop", "|"]

    client.move(1024, 256)
    client.begin(:restore, "drive0")
    client.move(1026, 257)  // The robot works while the mover is active.
    client.read(0, 16)
    expect client.news() == "paused EOF at 12"
    expect client.mtio(:off) == [ok, 0]
    client.swap_a_for_b(:read)
    client.resume()
    expect client.receive_data() == "abcdefghijklmnop"
  })
}

test "a paused backup's records are kept in any drive, and under the tape's own name" {
  with_full_drive(client => {
    client.change_tape("drive0", :write)
    client.resume()
    expect client.news() == "paused EOM at 12"
    client.close_tape()
    client.move(256, 257)
    expect client.open("drive1", :write) == ok
    expect client.call(ndmp.mover_continue) == [ndmp.precondition]
    expect client.places() == "257=a<1024 1025=b 1026=c"

    client.close_tape()
    client.move(257, 1024)
    expect client.open("a", :write) == ok
    expect client.write("LBL1") == [ndmp.precondition, 0]
    client.close_tape()

    // It was closed after each of two EOM pauses.
    expect client.contents("a") == ["abcd", "efgh", "ijkl", "|", "|"]
  })
}

// Sessions that act at the same time

test "an open and a move of one tape take turns, however slowly the move is saved" {
  (device, from, to, refusal) =
    each(("a", 1024, 257, ndmp.device_busy), ("drive0", 256, 1025, ndmp.no_tape_loaded))
  delay = each(0s, 1s, 2s)
  with_library(() => {
    var client = Client.with_robot("client")
    client.move(1025, 256)
    set_disk_fault(:slow(2s), optional: true)
    (moved, opened) = simulate(
      only: [],
      () => tasks.all(
        () => {
          _ = tasks.sleep(1s)
          client.try_move(from, to)
        },
        () => {
          var second = Client.signed_in("second")
          _ = tasks.sleep(delay)
          second.open(device, :write)
        },
      ),
    )

    expect (moved == "good" and opened == refusal) or (moved == "53/02" and opened == ok)
  })
}

// Anything that two sessions and the operator do

table Element | address: Int {
  drive0      | 256
  drive1      | 257
  slot0       | 1024
  slot1       | 1025
  slot2       | 1026
  slot3       | 1027
}

fn Element.is_drive(self) -> Bool { @address < 1024 }

type Reel = a | b | c | d | e
type Who = Int where 0 <= it <= 1

// `load`, `blank` and `use` are the moves and opens that are likely to work.
type Action =
  | move(Element, Element)
  | load(Reel, Who)
  | blank(Reel)
  | open_name(Who, Reel)
  | open_drive(Who, Who)
  | use(Who)
  | write(Who)
  | unload(Who)
  | close(Who)
  | add_or_remove(Reel)
  | take_inventory
  | restart

type Actions = List<Action> where 20 <= it.size <= 40

// `entries` is none if the tape has no file.
data ModelTape {
  entries: List<Text>? = none,
  place: Element? = none,
  source: Element? = none,
  at: Int = 0,
  is_unloaded: Bool = false,
  owes_mark: Bool = false,
  user: Who? = none,
}

fn ModelTape.write(edit self, entry: Str) {
  edit entries = @entries else panic("an open tape has a file")
  entries.truncate(@at)
  entries.push(entry)
  (@at, @owes_mark) = (@at + 1, entry != "|")
}

fn ModelTape.is_in_drive(self) -> Bool { @place is some(element) and element.is_drive() }

type Model {
  tapes: List<ModelTape>,
  blank_slot: Element?,
  clients: List<Client> = [],
  count: Int = 0,
}

fn Model.find(self, element: Element) -> Int? { @tapes.find_where(tape => tape.place == element) }

fn Model.connect(edit self) {
  @clients = [Client.with_robot("first-{@count}"), Client.signed_in("second-{@count}")]
  @take_inventory()
}

fn Model.take_inventory(edit self) {
  for edit tape in @tapes {
    if tape.entries is none { tape = ModelTape {} }
  }

  for slot in Element.all[2..] {
    if slot == @blank_slot { continue }
    if @tapes.any(tape => tape.place == slot or tape.source == slot) { continue }
    new = @tapes.find_where(tape => tape.entries is not none and tape.place is none) else return
    @tapes[new].place = slot
  }
}

fn Model.move(edit self, from: Element, to: Element) {
  answer = @clients[0].try_move(from.address, to.address)
  expect answer == match @find(from) {
    none => "3B/0E"
    some(_) if @find(to) is not none => "3B/0D"
    some(index) if @tapes[index].user is not none => "53/02"
    some(index) if to == @blank_slot and @tapes[index].entries is none => "27/00"
    some(_) => "good"
  }

  if answer == "good" and @find(from) is some(index) {
    edit tape = @tapes[index]
    source = if from.is_drive() { tape.source } else { some(from) }
    tape = ModelTape {
      entries: if to == @blank_slot { some([]) } else { tape.entries },
      place: to,
      source: if to.is_drive() and source != @blank_slot { source } else { none },
    }
  }
}

fn Model.open_name(edit self, who: Who, reel: Reel) {
  @close(who)
  answer = @clients[who].open(reel.name, :write)
  edit tape = @tapes[Int(reel)]
  if tape.is_in_drive() or tape.user is not none {
    expect answer == ndmp.device_busy
  } else {
    expect answer == if tape.entries is none { ndmp.no_device } else { ok }
  }

  if answer == ok {
    (tape.user, tape.at, tape.is_unloaded) = (some(who), 0, false)
  }
}

fn Model.open_drive(edit self, who: Who, drive: Element) {
  @close(who)
  answer = @clients[who].open(drive.name, :write)
  expect answer == match @tapes.first_where(tape => tape.place == drive) {
    some(tape) if tape.user is not none => ndmp.device_busy
    some(tape) if not tape.is_unloaded => if tape.entries is some(entries)
        and entries.size >= tape.at {
      ok
    } else {
      ndmp.io_error
    }
    else => ndmp.no_tape_loaded
  }

  if answer == ok and @find(drive) is some(index) { @tapes[index].user = who }
}

// Each record is one letter, which differs from step to step.
fn Model.write(edit self, who: Who) {
  record = "{Char(u8(65 + @count))}"
  edit tape = @tapes.first_where(each => each.user == who) else return
  used = (tape.entries else [])[..tape.at].count(entry => entry != "|")
  answer = if tape.is_unloaded {
    ndmp.no_tape_loaded
  } else if used == 12 {
    ndmp.eom_error
  } else {
    ok
  }

  expect @clients[who].write(record)[0] == answer
  if answer == ok { tape.write(record) }
}

fn Model.unload(edit self, who: Who) {
  edit tape = @tapes.first_where(each => each.user == who) else return
  expect @clients[who].mtio(:off)[0] == if tape.is_unloaded { ndmp.no_tape_loaded } else { ok }
  if tape.owes_mark { tape.write("|") }
  (tape.is_unloaded, tape.at) = (true, 0)
}

fn Model.close(edit self, who: Who) {
  edit tape = @tapes.first_where(each => each.user == who) else return
  @clients[who].close_tape()
  if tape.owes_mark { tape.write("|") }
  tape.user = none
}

fn Model.add_or_remove(edit self, reel: Reel) {
  edit tape = @tapes[Int(reel)]
  if tape.entries is none {
    write_file("tapes/{reel.name}.tape", "")
    tape.entries = []
  } else if tape.user is none {
    remove_file("tapes/{reel.name}.tape")
    tape.entries = none
  }
}

fn Model.restart(edit self) {
  kill()
  scenarios.start([])
  for edit tape in @tapes {
    tape = ModelTape { entries: tape.entries, place: tape.place, source: tape.source }
  }

  @connect()
}

fn Model.act(edit self, action: Action) {
  @count += 1
  match action {
    :move(from, to) => @move(from, to)
    :load(reel, drive) => @move(@tapes[Int(reel)].place else return, Element.all[drive])
    :blank(reel) => @move(@tapes[Int(reel)].place else return, @blank_slot else Element.slot3)
    :open_name(who, reel) => @open_name(who, reel)
    :open_drive(who, drive) => @open_drive(who, Element.all[drive])
    :use(who) => {
      @open_drive(who, Element.all[who])
      @write(who)
    }
    :write(who) => @write(who)
    :unload(who) => @unload(who)
    :close(who) => @close(who)
    :add_or_remove(reel) => @add_or_remove(reel)
    :take_inventory => {
      @clients[0].take_inventory()
      @take_inventory()
    }
    :restart => @restart()
  }
}

fn Model.places(self) -> Text {
  full = Element.all.filter_map(element => {
    index = try @find(element)
    source = if @tapes[index].source is some(slot) { "<{slot.address}" } else { "" }
    "{element.address}={Reel.all[index].name}{source}"
  })

  full.join(" ")
}

test "a library agrees with a plain list of tapes" (actions: Actions) {
  blank_slot: Element? = each(none, some(Element.slot0), some(Element.slot3))
  options: List<Text> = if blank_slot is some(slot) { ["--blank-slot={slot.address}"] } else { [] }
  with_library(options: options, scene: () => {
    blank = ModelTape { entries: [] }
    var model = Model { tapes: [blank, blank, blank, ModelTape {}, ModelTape {}], blank_slot }
    model.connect()
    for action in actions {
      model.act(action)
      expect model.clients[0].places() == model.places()
    }

    // Each record is on the tape that it was meant for, as a server with no library reads it.
    kill()
    scenarios.start(base_options)
    var reader = Client.signed_in("reader")
    for reel in Reel.all {
      if model.tapes[Int(reel)].entries is some(entries) {
        expect reader.contents(reel.name) == entries
      }
    }
  })
}
