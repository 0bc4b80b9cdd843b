// Tapes that are written again, and what's then restored from them.
import server/scenarios { close, kill, power_loss, start, write_file }
import ./client as ndmp { Client, endless, ok }
import ./scene { file_of, tape_file, texts, with_library, with_server, Entry }

with scenarios

// Backups that write nothing to a tape

test "a backup whose first record doesn't fit erases what followed its place" {
  with_server(capacity: 12, scene: () => {
    var client = Client.signed_in("client")
    client.prepare("a", ["JOB1JOB1", "|", "old"])
    client.open_after_label("a", :write)
    client.start_mover(:backup, record_size: 8)
    client.send_data("abcdefghijk")
    close(client.data_name())
    expect client.news() == "paused EOM at 0"
    client.change_tape("b", :write)
    client.resume()
    expect client.news() == "halted CLOSED"
    client.end_job()
    expect client.contents("a") == ["JOB1JOB1", "|", "|"]
    expect client.contents("b") == ["abcdefgh", "ijk", "|"]

    client.open_after_label("a", :read)
    client.start_mover(:restore, record_size: 8)
    client.read(0, 11)
    expect client.news() == "paused EOF at 0"
    client.change_tape("b", :read)
    client.resume()
    expect client.receive_data() == "abcdefghijk"
  })
}

fn with_used_tape<E>(scene: fn(edit Client) fails E) {
  with_server(capacity: 100, scene: () => {
    var client = Client.signed_in("client")
    client.prepare("a", ["old1", "old2"])
    scene(edit client)
  })
}

fn Client.back_up_nothing(edit self) {
  @begin(:backup, "a")
  close(@data_name())
  expect @news() == "halted CLOSED"
}

test "an empty backup restores as empty" {
  with_used_tape(client => {
    client.back_up_nothing()
    client.end_job()
    expect client.contents("a") == ["|"]

    client.begin(:restore, "a")
    client.read(0, endless)
    expect client.news() == "paused EOF at 0" and client.receive_data() == ""
  })
}

test "a crash doesn't bring back what an empty backup erased" {
  has_lost_power = each(false, true)
  with_used_tape(client => {
    client.back_up_nothing()
    if has_lost_power { power_loss() } else { kill() }
    start([])
    var reader = Client.signed_in("reader")
    expect reader.contents("a").is_empty()
  })
}

test "a backup that's aborted while it listens erases nothing" {
  with_used_tape(client => {
    expect client.open("a", :write) == ok
    expect client.call(ndmp.mover_set_record_size, ndmp.words([4])) == [ok]
    expect client.call(ndmp.mover_listen, ndmp.words([0, 1]))[0] == ok
    client.abort_job()
    expect client.contents("a") == ["old1", "old2", "|"]
  })
}

type Entries = List<Entry> where it.size <= 4
type Few = Int where 0 <= it <= 2

// How a backup stops after its records, and what happens next.
type Stop = end_of_stream | end_of_tape | end_of_window | abort
type Sequel = close | rewind | unload | power_loss

test "a backup's end or EOM leaves just what came before it and its records, however few" (
  before: Entries,
  after: Entries,
  records: Few,
  stop: Stop,
  sequel: Sequel,
) {
  (kept, rest) = (["LBL1"] + texts(before), texts(after))
  kept_size = kept.sum(entry => if entry == "|" { 0 } else { entry.size })
  capacity = if stop is :end_of_tape { kept_size + 4 * records + 3 } else { 100 }
  with_server(capacity: capacity, scene: () => {
    var client = Client.signed_in("client")
    write_file("tapes/a.tape", tape_file(kept + rest, stamp: 1))
    expect client.open("a", :write) == ok
    client.space_over(kept)
    expect client.set_window(0, if stop is :end_of_window { 4 * records } else { endless }) == ok
    client.start_mover(:backup)
    will_pause = stop is :end_of_tape | :end_of_window
    client.send_data("abcd".repeat(if will_pause { records + 1 } else { records }))
    if stop is :abort {
      expect client.call(ndmp.mover_abort) == [ok]
    } else {
      close(client.data_name())
    }

    expect client.news() == match stop {
      :end_of_stream => "halted CLOSED"
      :end_of_tape => "paused EOM at {4 * records}"
      :end_of_window => "paused EOW at {4 * records}"
      :abort => "halted ABORTED"
    }

    match sequel {
      :close => client.close_tape()
      :rewind => expect client.mtio(:rew) == [ok, 0]
      :unload => expect client.mtio(:off) == [ok, 0]
      :power_loss => {}
    }

    power_loss()
    start([])
    var reader = Client.signed_in("reader"), expected = kept + List.filled(records, "abcd"[..])
    if records == 0 and stop is :end_of_window | :abort {
      expected.extend(rest)
    } else if sequel is not :power_loss {
      expected.push("|")
    }

    expect reader.contents("a").join(" ") == expected.join(" ")
  })
}

// Tapes that are rewritten in a restore's pause

fn Client.rewrite_after_label(edit self) {
  @open_after_label("a", :write)
  @write_all(["efgh", "ijkl"])
  @close_tape()
}

test "a tape that's rewritten after its label is a change of tape, by name or in a drive" {
  (earlier_length, device) = (each(0, 1), each("a", "drive0"))
  with_library(() => {
    var client = Client.with_robot("client"), second = Client.signed_in("second")
    client.prepare("a", ["LBL1", "|", "abcd"])
    if device == "drive0" { client.move(1024, 256) }
    client.open_after_label(device, :read)
    client.start_restore(window: (0, 4))
    if earlier_length > 0 { client.read(0, earlier_length) }
    expect client.receive_data().size == earlier_length
    client.read_until_seek(4, 4)
    client.close_tape()
    if device == "drive0" {
      client.move(256, 1024)
      second.rewrite_after_label()
      client.move(1024, 256)
    } else {
      client.rewrite_after_label()
    }

    client.open_after_label(device, :read)
    expect client.resume_with(4, 8) == "efgh"
  })
}

test "a tape that's rewritten after its label, and never closed, is a change of tape" {
  with_server(capacity: 100, scene: () => {
    var client = Client.signed_in("client")
    expect client.open("a", :write) == ok
    client.write_all(["LBL1", "|", "abcd"])
    expect client.mtio(:rew) == [ok, 0] and client.mtio(:fsf) == [ok, 0]
    client.start_restore(window: (0, 4))
    client.read_until_seek(4, 4)
    client.write_all(["efgh", "ijkl"])
    expect client.mtio(:rew) == [ok, 0] and client.mtio(:fsf) == [ok, 0]
    expect client.resume_with(4, 8) == "efgh"
  })
}

test "a write further along isn't a change of tape" {
  with_server(capacity: 100, scene: () => {
    var client = Client.signed_in("client")
    client.prepare("a", ["LBL1", "|", "abcd", "efgh", "ijkl", "|", "more"])
    client.open_after_label("a", :read)
    client.start_restore(window: (0, 4))
    client.read_until_seek(8, 4)
    client.change_tape("a", :write)
    expect client.mtio(:fsf, 2) == [ok, 0]
    client.write_all(["next"])
    client.close_tape()
    client.open_after_label("a", :read)
    expect client.resume_with(8, 4) == "ijkl"
  })
}

type NewEntries = List<Entry> where 1 <= it.size <= 2
type Index = Int where 0 <= it <= 5
type Writer = same_opening | new_opening | other_session

// Someone spaces over this many entries, or all there are, and writes some more.
data Rewrite { writer: Writer, at: Index, entries: NewEntries }

type Rewrites = List<Rewrite> where it.size <= 2
type Pauses = List<Rewrites> where 1 <= it.size <= 3

// Each entry has its text, and a number that no other has had.
type Model { entries: List<(Text, Int)> = [], count: Int = 0 }

fn Model.go_to(self, edit client: Client, at: Int) {
  expect client.mtio(:rew) == [ok, 0]
  client.space_over(@entries.first_items(at).map(entry => entry.0[..]))
}

fn Model.write(edit self, edit client: Client, at: Int, entries: [Str]) {
  @go_to(edit client, at)
  client.write_all(entries)
  expect client.mtio(:rew) == [ok, 0]
  @entries.truncate(at)
  for entry in if entries.last() == "|" { copy entries } else { entries + ["|"] } {
    @count += 1
    @entries.push((entry, @count))
  }
}

test "a tape is another exactly when an entry beside its place was erased and written again" (
  entries: Entries,
  index: Index,
  pauses: Pauses,
) {
  with_server(capacity: 100, scene: () => {
    var client = Client.signed_in("client"), other = Client.signed_in("other"), model = Model {}
    expect client.open("a", :write) == ok
    model.write(edit client, 0, ["LBL1"] + texts(entries))
    var place = min(index, model.entries.size)
    model.go_to(edit client, place)
    client.start_restore(window: (0, 4))
    client.read_until_seek(20, 4)
    for rewrites in pauses {
      sides = copy model.entries[max(place - 1, 0)..min(place + 1, model.entries.size)]
      for rewrite in rewrites {
        written = texts(rewrite.entries)
        if rewrite.writer is :other_session {
          client.close_tape()
          expect other.open("a", :write) == ok
          model.write(edit other, rewrite.at, written)
          other.close_tape()
          expect client.open("a", :write) == ok
        } else {
          if rewrite.writer is :new_opening { client.change_tape("a", :write) }
          model.write(edit client, rewrite.at, written)
        }
      }

      place = min(place, model.entries.size)
      model.go_to(edit client, place)
      has_changed = client.has_changed_tape()
      expect has_changed == sides.any(side => not model.entries.has(side))
      if has_changed { expect client.resume_with(0, 4) == "" }
      expect client.news() == "paused SEEK at 20"
    }
  })
}

test "a rewritten tape is refused the last one's window, wherever its entries now end" {
  (later, is_another) = each(("abcd", true), ("ef", true), ("efghijkl", true), ("", false))
  with_server(capacity: 100, scene: () => {
    var client = Client.signed_in("client")
    client.prepare("a", ["LBL1", "|", "abcd"])
    client.open_after_label("a", :write)
    client.start_mover(:restore)
    client.read(0, 8)
    expect client.news() == "paused EOF at 4"
    expect client.mtio(:bsr) == [ok, 0]
    expect client.write(later)[0] == ok
    client.close_tape()
    client.open_after_label("a", :read)
    expect client.set_window(0, endless) == ok
    expect client.call(ndmp.mover_continue) == [if is_another { ndmp.precondition } else { ok }]
  })
}

test "damage beside a tape's place isn't a change of tape" {
  at = each(0, 24, 44, 68)
  with_server(capacity: 100, scene: () => {
    var client = Client.signed_in("client")
    client.prepare("a", ["LBL1", "|", "abcd", "efgh"])
    client.open_after_label("a", :read)
    expect client.mtio(:fsr) == [ok, 0]
    client.start_restore(window: (0, 4))
    client.read_until_seek(20, 4)
    var file = file_of("a")
    file[84 + at] ^= 1
    write_file("tapes/a.tape", file)
    expect not client.has_changed_tape()
  })
}

test "a cut just at a tape's place isn't a change of tape" {
  with_server(capacity: 100, scene: () => {
    var client = Client.signed_in("client")
    client.prepare("a", ["abcd", "efgh"])
    expect client.set_window(0, 4) == ok
    client.begin(:restore, "a")
    client.read(0, 8)
    expect client.news() == "paused SEEK at 4" and client.receive_data() == "abcd"
    client.close_tape()
    write_file("tapes/a.tape", file_of("a")[..44])
    expect client.open("a", :read) == ok
    expect client.mtio(:fsr) == [ok, 0]
    expect client.resume_with(2, 8) == ""
    expect client.news() == "paused EOM at 4"
  })
}

test "an empty backup at a tape's place is a change of tape" {
  with_server(capacity: 100, scene: () => {
    var client = Client.signed_in("client"), second = Client.signed_in("second")
    client.prepare("a", ["LBL1", "|", "abcd"])
    client.open_after_label("a", :read)
    client.start_restore(window: (0, 4))
    client.read_until_seek(4, 4)
    client.close_tape()

    second.open_after_label("a", :write)
    second.start_mover(:backup)
    close(second.data_name())
    expect second.news() == "halted CLOSED"
    second.end_job()
    expect second.contents("a") == ["LBL1", "|", "|"]

    client.open_after_label("a", :read)
    expect client.set_window(2, 8) == ok
    expect client.call(ndmp.mover_continue) == [ndmp.precondition]
    expect client.resume_with(4, 8) == ""
    expect client.news() == "paused EOF at 4"
  })
}
