// Which tapes count as the same one when a paused restore is continued.
import server/scenarios { close, write_file }
import /src/client as ndmp { Client, endless, ok }
import /src/reels { with_reels }
import /src/scene { file_of, old_tape, texts, with_library, with_server, Entry }

with scenarios

// Telling one tape from another

test "another tape under the same name is a change of tape, though it stands at the same place" {
  is_rewritten = each(false, true)
  with_reels(client => {
    client.start_on("a", records: 0, window: (0, 8))
    client.read_until_seek(8, 4)
    if is_rewritten {
      client.change_tape("a", :write)
      for record in ["ijkl", "mnop", "qrst", "uvwx"] { expect client.write(record) == [ok, 4] }
      expect client.mtio(:rew) == [ok, 0]
    } else {
      client.close_tape()
      write_file("tapes/a.tape", file_of("c"))
      expect client.open("a", :read) == ok
    }

    expect client.resume_with(8, 16) == "ijkl"
  })
}

test "a tape is replaced by another that begins with the same record, but not by its own bytes" {
  (source, wanted) = each(("b", "mnop"), ("a", "qrst"))
  with_server(capacity: 100, scene: () => {
    var client = Client.signed_in("client")
    client.prepare("a", ["abcd", "efgh", "ijkl", "qrst"])
    client.prepare("b", ["abcd", "mnop", "qrst", "uvwx"])
    client.start_on("a", records: 0, window: (0, 8))
    client.read_until_seek(12, 4)
    client.close_tape()
    write_file("tapes/a.tape", file_of(source))
    expect client.open("a", :read) == ok
    expect client.resume_with(8, 16) == wanted
  })
}

test "tapes that begin with a file mark are told apart by their first records" {
  with_reels(client => {
    client.prepare("b", ["|", "abcd", "efgh"])
    client.prepare("c", ["|", "ijkl", "mnop", "qrst", "uvwx"])
    client.open_after_label("b", :read)
    client.start_restore(window: (0, 8))
    client.read_until_seek(8, 4)

    client.close_tape()
    write_file("tapes/b.tape", file_of("c"))
    client.open_after_label("b", :read)
    expect client.resume_with(8, 16) == "ijkl"
  })
}

test "the last tape's window is refused for the next tape, even under the same name" {
  with_reels(client => {
    client.start_on("b", records: 0, window: (0, 99))
    client.read(0, 12)
    expect client.news() == "paused EOF at 8"
    client.close_tape()
    write_file("tapes/b.tape", file_of("c"))
    expect client.open("b", :read) == ok
    expect client.set_window(0, 99) == ok
    expect client.call(ndmp.mover_continue) == [ndmp.precondition]
    expect client.resume_with(8, 99) == "abcdefghijkl"
  })
}

test "a tape that's written, read, added to and opened again is still the same tape" {
  with_server(capacity: 24, scene: () => {
    var client = Client.signed_in("client")
    expect client.open("a", :write) == ok
    for record in ["abcd", "efgh"] { expect client.write(record) == [ok, 4] }
    expect client.mtio(:rew) == [ok, 0]
    client.start_restore(window: (0, 4))
    client.read_until_seek(4, 8)
    expect client.mtio(:fsr, 2) == [ok, 0]
    expect client.write("ijkl") == [ok, 4]
    client.change_tape("a", :read)
    expect client.resume_with(4, 8) == "efghijkl"
  })
}

test "a restore goes by the tape, and not by the drive that it's in" {
  is_changed = each(true, false)
  with_library(() => {
    var client = Client.with_robot("client")
    client.prepare("a", ["LBL1"])
    write_file("tapes/b.tape", file_of("a"))
    client.append("a", ["abcd", "efgh"])
    client.append("b", ["ijkl", "mnop"])
    client.move(1024, 256)
    client.open_after_label("drive0", :read)
    client.start_restore(window: (0, 8))
    client.read(12, 4)
    expect client.news() == "paused SEEK at 12"

    if is_changed {
      client.swap_a_for_b(:read)
    } else {
      client.close_tape()
      client.move(256, 257)
      expect client.open("drive1", :read) == ok
    }

    expect client.mtio(:fsf) == [ok, 0]
    expect client.set_window(8, 8) == ok
    client.resume()
    expect client.receive_data() == if is_changed { "mnop" } else { "" }
    if not is_changed { expect client.news() == "paused EOF at 12" }
  })
}

type SomeEntries = List<Entry> where 1 <= it.size <= 3

// What happens to a tape in a pause. One that's copied back has its file's own bytes written again.
type Fate = copied_back | appended | rewritten | replaced | replaced_by_old

fn first_record(entries: [Entry]) -> Entry? { entries.first_where(entry => entry is not :mark) }

test "a tape is another exactly when it was written anew, or is old and has another first record" (
  earlier: SomeEntries,
  later: SomeEntries,
  is_old: Bool,
) {
  (first, second) = (texts(earlier), texts(later))
  with_server(capacity: 100, scene: () => {
    var client = Client.signed_in("client")
    client.prepare("b", second)
    for fate in Fate.all {
      if is_old { write_file("tapes/a.tape", old_tape(first)) } else { client.prepare("a", first) }
      client.start_on("a", records: 0, window: (0, 4))
      client.read_until_seek(20, 4)
      client.close_tape()
      match fate {
        :copied_back => write_file("tapes/a.tape", file_of("a"))
        :appended => client.append("a", second)
        :rewritten => client.prepare("a", second)
        :replaced => write_file("tapes/a.tape", file_of("b"))
        :replaced_by_old => write_file("tapes/a.tape", old_tape(second))
      }

      expect client.open("a", :read) == ok
      has_changed = client.has_changed_tape()
      expect has_changed == match fate {
        :copied_back => false
        :appended => is_old and first_record(earlier) != first_record(earlier + later)
        :rewritten | :replaced => true
        :replaced_by_old => not is_old or first_record(earlier) != first_record(later)
      }

      if not has_changed { expect client.news() == "paused SEEK at 20" }
      client.abort_job()
    }
  })
}

test "a tape whose first record is rewritten after a file mark is another tape" {
  with_reels(client => {
    client.prepare("a", ["|", "abcd"])
    client.start_on("a", records: 0, window: (0, 4))
    client.read_until_seek(20, 4)
    client.change_tape("a", :write)
    expect client.mtio(:fsf) == [ok, 0]
    expect client.write("efgh") == [ok, 4]
    expect client.mtio(:rew) == [ok, 0]
    expect client.has_changed_tape()
  })
}

// A tape that's rewritten beside where the restore paused

fn Client.rewrite_after_label(edit self) {
  @open_after_label("a", :write)
  @write_all(["efgh", "ijkl"])
  @close_tape()
}

test "a tape that's rewritten after its label is a change of tape, by name or in a drive" {
  (earlier_length, device) = (each(0, 1), each("a", "drive0"))
  with_library(() => {
    var client = Client.with_robot("client"), second = Client.signed_in("second")
    client.prepare("a", ["LBL1", "|", "abcd"])
    if device == "drive0" { client.move(1024, 256) }
    client.open_after_label(device, :read)
    client.start_restore(window: (0, 4))
    if earlier_length > 0 { client.read(0, earlier_length) }
    expect client.receive_data().size == earlier_length
    client.read_until_seek(4, 4)
    client.close_tape()
    if device == "drive0" {
      client.move(256, 1024)
      second.rewrite_after_label()
      client.move(1024, 256)
    } else {
      client.rewrite_after_label()
    }

    client.open_after_label(device, :read)
    expect client.resume_with(4, 8) == "efgh"
  })
}

test "a tape that's rewritten after its label, and never closed, is a change of tape" {
  with_server(capacity: 100, scene: () => {
    var client = Client.signed_in("client")
    expect client.open("a", :write) == ok
    client.write_all(["LBL1", "|", "abcd"])
    expect client.mtio(:rew) == [ok, 0] and client.mtio(:fsf) == [ok, 0]
    client.start_restore(window: (0, 4))
    client.read_until_seek(4, 4)
    client.write_all(["efgh", "ijkl"])
    expect client.mtio(:rew) == [ok, 0] and client.mtio(:fsf) == [ok, 0]
    expect client.resume_with(4, 8) == "efgh"
  })
}

test "a write further along isn't a change of tape" {
  with_server(capacity: 100, scene: () => {
    var client = Client.signed_in("client")
    client.prepare("a", ["LBL1", "|", "abcd", "efgh", "ijkl", "|", "more"])
    client.open_after_label("a", :read)
    client.start_restore(window: (0, 4))
    client.read_until_seek(8, 4)
    client.change_tape("a", :write)
    expect client.mtio(:fsf, 2) == [ok, 0]
    client.write_all(["next"])
    client.close_tape()
    client.open_after_label("a", :read)
    expect client.resume_with(8, 4) == "ijkl"
  })
}

type Entries = List<Entry> where it.size <= 4
type NewEntries = List<Entry> where 1 <= it.size <= 2
type Index = Int where 0 <= it <= 5
type Writer = same_opening | new_opening | other_session

// Someone spaces over this many entries, or all there are, and writes some more.
data Rewrite { writer: Writer, at: Index, entries: NewEntries }

type Rewrites = List<Rewrite> where it.size <= 2
type Pauses = List<Rewrites> where 1 <= it.size <= 3

// Each entry has its text, and a number that no other has had.
type Model { entries: List<(Text, Int)> = [], count: Int = 0 }

fn Model.go_to(self, edit client: Client, at: Int) {
  expect client.mtio(:rew) == [ok, 0]
  client.space_over(@entries.first_items(at).map(entry => entry.0[..]))
}

fn Model.write(edit self, edit client: Client, at: Int, entries: [Str]) {
  @go_to(edit client, at)
  client.write_all(entries)
  expect client.mtio(:rew) == [ok, 0]
  @entries.truncate(at)
  for entry in if entries.last() == "|" { copy entries } else { entries + ["|"] } {
    @count += 1
    @entries.push((entry, @count))
  }
}

test "a tape is another exactly when an entry beside its place was erased and written again" (
  entries: Entries,
  index: Index,
  pauses: Pauses,
) {
  with_server(capacity: 100, scene: () => {
    var client = Client.signed_in("client"), other = Client.signed_in("other"), model = Model {}
    expect client.open("a", :write) == ok
    model.write(edit client, 0, ["LBL1"] + texts(entries))
    var place = min(index, model.entries.size)
    model.go_to(edit client, place)
    client.start_restore(window: (0, 4))
    client.read_until_seek(20, 4)
    for rewrites in pauses {
      sides = copy model.entries[max(place - 1, 0)..min(place + 1, model.entries.size)]
      for rewrite in rewrites {
        written = texts(rewrite.entries)
        if rewrite.writer is :other_session {
          client.close_tape()
          expect other.open("a", :write) == ok
          model.write(edit other, rewrite.at, written)
          other.close_tape()
          expect client.open("a", :write) == ok
        } else {
          if rewrite.writer is :new_opening { client.change_tape("a", :write) }
          model.write(edit client, rewrite.at, written)
        }
      }

      place = min(place, model.entries.size)
      model.go_to(edit client, place)
      has_changed = client.has_changed_tape()
      expect has_changed == sides.any(side => not model.entries.has(side))
      if has_changed { expect client.resume_with(0, 4) == "" }
      expect client.news() == "paused SEEK at 20"
    }
  })
}

test "a rewritten tape is refused the last one's window, wherever its entries now end" {
  (later, is_another) = each(("abcd", true), ("ef", true), ("efghijkl", true), ("", false))
  with_server(capacity: 100, scene: () => {
    var client = Client.signed_in("client")
    client.prepare("a", ["LBL1", "|", "abcd"])
    client.open_after_label("a", :write)
    client.start_mover(:restore)
    client.read(0, 8)
    expect client.news() == "paused EOF at 4"
    expect client.mtio(:bsr) == [ok, 0]
    expect client.write(later)[0] == ok
    client.close_tape()
    client.open_after_label("a", :read)
    expect client.set_window(0, endless) == ok
    expect client.call(ndmp.mover_continue) == [if is_another { ndmp.precondition } else { ok }]
  })
}

test "damage beside a tape's place isn't a change of tape" {
  at = each(0, 24, 44, 68)
  with_server(capacity: 100, scene: () => {
    var client = Client.signed_in("client")
    client.prepare("a", ["LBL1", "|", "abcd", "efgh"])
    client.open_after_label("a", :read)
    expect client.mtio(:fsr) == [ok, 0]
    client.start_restore(window: (0, 4))
    client.read_until_seek(20, 4)
    var file = file_of("a")
    file[84 + at] ^= 1
    write_file("tapes/a.tape", file)
    expect not client.has_changed_tape()
  })
}

test "a cut just at a tape's place isn't a change of tape" {
  with_server(capacity: 100, scene: () => {
    var client = Client.signed_in("client")
    client.prepare("a", ["abcd", "efgh"])
    expect client.set_window(0, 4) == ok
    client.begin(:restore, "a")
    client.read(0, 8)
    expect client.news() == "paused SEEK at 4" and client.receive_data() == "abcd"
    client.close_tape()
    write_file("tapes/a.tape", file_of("a")[..44])
    expect client.open("a", :read) == ok
    expect client.mtio(:fsr) == [ok, 0]
    expect client.resume_with(2, 8) == ""
    expect client.news() == "paused EOM at 4"
  })
}

test "an empty backup at a tape's place is a change of tape" {
  with_server(capacity: 100, scene: () => {
    var client = Client.signed_in("client"), second = Client.signed_in("second")
    client.prepare("a", ["LBL1", "|", "abcd"])
    client.open_after_label("a", :read)
    client.start_restore(window: (0, 4))
    client.read_until_seek(4, 4)
    client.close_tape()

    second.open_after_label("a", :write)
    second.start_mover(:backup)
    close(second.data_name())
    expect second.news() == "halted CLOSED"
    second.end_job()
    expect second.contents("a") == ["LBL1", "|", "|"]

    client.open_after_label("a", :read)
    expect client.set_window(2, 8) == ok
    expect client.call(ndmp.mover_continue) == [ndmp.precondition]
    expect client.resume_with(4, 8) == ""
    expect client.news() == "paused EOF at 4"
  })
}
