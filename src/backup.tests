// What a backup keeps on its tapes, and what it erases.
import server/scenarios { close, kill, power_loss, start, write_file }
import ./client as ndmp { Client, endless, ok, precondition }
import ./scene { file_of, old_tape, tape_file, texts, with_server, Entry }

with scenarios

const stream = "abcdefghijklmnopqrstuvwxyz01"

fn Client.send_stream(self, size: Int) {
  @send_data(stream[..size])
  close(@data_name())
}

fn Client.expect_no_writing(edit self) {
  state = @call(ndmp.mover_get_state)
  expect @call(ndmp.mover_continue) == [precondition]
  expect @write("LBL1") == [precondition, 0]
  expect @mtio(:eof) == [precondition, 0]
  expect @call(ndmp.mover_get_state) == state
}

fn Client.resume_to_end(edit self) {
  @resume()
  expect @news() == "halted CLOSED"
  @end_job()
}

// What a client may write while its backup is paused

test "a backup doesn't write over its full tape when that's opened again" {
  with_server(capacity: 12, scene: () => {
    var client = Client.signed_in("client")
    client.begin(:backup, "a")
    client.send_stream(16)
    expect client.news() == "paused EOM at 12"
    client.change_tape("a", :write)
    client.expect_no_writing()

    client.change_tape("b", :write)
    client.resume_to_end()
    expect client.contents("a") == ["abcd", "efgh", "ijkl", "|"]
    expect client.contents("b") == ["mnop", "|"]
  })
}

test "a backup doesn't write over an earlier tape, until that's emptied" {
  with_server(capacity: 12, scene: () => {
    var client = Client.signed_in("client")
    client.begin(:backup, "a")
    client.send_stream(28)
    expect client.news() == "paused EOM at 12"
    client.change_tape("b", :write)
    client.resume()
    expect client.news() == "paused EOM at 24"
    client.change_tape("a", :write)
    client.expect_no_writing()

    client.close_tape()
    write_file("tapes/a.tape", "")
    expect client.open("a", :write) == ok
    client.resume_to_end()
    expect client.contents("a") == ["yz01", "|"]
  })
}

test "a backup that's spaced back only goes on once it's spaced forward again" {
  with_server(capacity: 100, scene: () => {
    var client = Client.signed_in("client")
    expect client.set_window(0, 8) == ok
    client.begin(:backup, "a")
    client.send_stream(16)
    expect client.news() == "paused EOW at 8"
    expect client.mtio(:bsr) == [ok, 0]
    expect client.set_window(8, 8) == ok
    client.expect_no_writing()

    expect client.mtio(:fsr) == [ok, 0]
    client.resume_to_end()
    expect client.contents("a") == ["abcd", "efgh", "ijkl", "mnop", "|"]
  })
}

// Leaves a backup paused with "abcd efgh |" on tape a, and that tape closed.
fn with_full_tape<E>(scene: fn(edit Client) fails E) {
  with_server(() => {
    var client = Client.signed_in("client")
    client.begin(:backup, "a")
    client.send_stream(12)
    expect client.news() == "paused EOM at 8"
    client.close_tape()
    scene(edit client)
  })
}

test "before a backup's records, requests that write nothing are answered as usual" {
  with_full_tape(client => {
    expect client.call(ndmp.mover_continue) == [ndmp.device_not_open]
    expect client.open("a", :read) == ok
    expect client.call(ndmp.mover_continue) == [ndmp.permission]
    expect client.write("x") == [ndmp.permission, 0]

    client.change_tape("a", :write)
    expect client.write("") == [ok, 0]
    expect client.mtio(:eof, 0) == [ok, 0]
    expect client.request(ndmp.tape_read, ndmp.words([4])).body.ends_with("abcd")
    expect client.mtio(:off) == [ok, 0]
    expect client.call(ndmp.mover_continue) == [ndmp.no_tape_loaded]
    client.close_tape()
    expect client.contents("a") == ["abcd", "efgh", "|"]
  })
}

test "a damaged label doesn't lay a backup's other records open" {
  at = each(0, 44)
  with_full_tape(client => {
    var bytes = file_of("a")
    bytes[at] ^= 1
    write_file("tapes/a.tape", bytes)
    expect client.open("a", :write) == ok
    client.expect_no_writing()
  })
}

test "once the mover halts, its records may be overwritten" {
  (code, news) = each((ndmp.mover_abort, "halted ABORTED"), (ndmp.mover_close, "halted CLOSED"))
  with_full_tape(client => {
    expect client.open("a", :write) == ok
    expect client.call(code) == [ok]
    expect client.news() == news
    expect client.write("LBL1") == [ok, 4]
  })
}

// Anything that happens in a backup's pauses

type Reel = a | b | c
type Few = Int where 0 <= it <= 4

// A number counts entries back from the tape's end. The last four steps happen to the file while
// it's closed, and `overwrite` is another session's.
type Action =
  | resume
  | label
  | mark
  | space_back
  | go_to(Few)
  | load(Reel)
  | empty
  | cut(Few)
  | copy_of(Reel)
  | overwrite(Few)

type Actions = List<Action> where 12 <= it.size <= 30

// All records are alike, so that their bytes can't tell the server whose they are.
const record = "0000"

// `is_kept` is true of the backup's records, and of what lies between two from one opening.
data ModelEntry { is_mark: Bool = false, is_kept: Bool = false }

fn ModelEntry.text(self) -> Str {
  if @is_mark { "|" } else { record }
}

type Model {
  tapes: List<List<ModelEntry>>,
  reel: Reel = :a,
  at: Int = 0,
  owes_mark: Bool = false,
  first_kept: Int? = none,  // where the backup first wrote in this opening
  position: Int = 0,
}

fn Model.tape(self) -> edit List<ModelEntry> { @tapes[Int(@reel)] }

fn Model.path(self) -> Text { "tapes/{@reel.name}.tape" }

fn Model.back_from_end(self, count: Int) -> Int { max(@tape().size - count, 0) }

fn Model.passed(self) -> List<Str> { @tape()[..@at].map(entry => entry.text()) }

fn Model.write(edit self, entry: ModelEntry) {
  edit entries = @tapes[Int(@reel)]
  entries.truncate(@at)
  entries.push(entry)
  (@at, @owes_mark) = (@at + 1, not entry.is_mark)
}

fn Model.expect_record(edit self, edit client: Client) {
  @position += 4
  expect client.news() == "paused EOW at {@position}"
  first = @first_kept else @at
  @write(ModelEntry {})
  @first_kept = first
  for index in first..@at { @tapes[Int(@reel)][index].is_kept = true }
}

fn Model.rewind(edit self) {
  if @owes_mark { @write(ModelEntry { is_mark: true }) }
  @at = 0
}

fn Model.act(edit self, edit client: Client, action: Action) {
  answer = if @tape()[@at..].any(entry => entry.is_kept) { precondition } else { ok }
  match action {
    :resume => {
      expect client.set_window(@position, 4) == ok
      expect client.call(ndmp.mover_continue) == [answer]
      if answer == ok { @expect_record(edit client) }
    }
    :label | :mark => {
      is_mark = action is :mark
      expect (if is_mark { client.mtio(:eof) } else { client.write(record) })[0] == answer
      if answer == ok { @write(ModelEntry { is_mark }) }
    }
    :space_back => if client.mtio(:bsr) == [ok, 0] { (@at, @owes_mark) = (@at - 1, false) }
    :go_to(count) => {
      expect client.mtio(:rew) == [ok, 0]
      @rewind()
      @at = @back_from_end(count)
      client.space_over(@passed())
    }
    else => {
      @close(edit client)
      @act_on_shelf(action)
      expect client.open(@reel.name, :write) == ok
    }
  }
}

fn Model.close(edit self, edit client: Client) {
  client.close_tape()
  @rewind()
  @first_kept = none
}

fn Model.act_on_shelf(edit self, action: Action) {
  match action {
    :load(reel) => @reel = reel
    :empty => @cut(0)
    :cut(count) => @cut(@back_from_end(count))
    :copy_of(reel) => {
      write_file(@path(), file_of(reel.name))
      @tapes[Int(@reel)] = @tapes[Int(reel)]
    }
    :overwrite(count) => {
      var other = Client.signed_in("other")
      expect other.open(@reel.name, :write) == ok
      @at = @back_from_end(count)
      other.space_over(@passed())
      expect other.write(record) == [ok, 4]
      @write(ModelEntry {})
      @close(edit other)
      close(other.name)
    }
    else => panic("that takes an open tape")
  }
}

fn Model.cut(edit self, size: Int) {
  @tapes[Int(@reel)].truncate(size)
  file = file_of(@reel.name)
  write_file(@path(), file[..@tape().sum(entry => if entry.is_mark { 40 } else { 44 })])
}

test "a paused backup's client may write exactly where none of its records lie ahead" (
  actions: Actions,
) {
  with_server(capacity: 1000, scene: () => {
    // Tape a is blank, and b and c are old tapes that look the same.
    used: List<ModelEntry> = [ModelEntry {}, ModelEntry {}, ModelEntry { is_mark: true }]
    var client = Client.signed_in("client"), model = Model { tapes: [[], used, used] }
    for name in ["b", "c"] {
      write_file("tapes/{name}.tape", old_tape([record, record, "|"]))
    }

    expect client.set_window(0, 4) == ok
    client.begin(:backup, "a")
    client.send_data(record.repeat(actions.size + 2))
    model.expect_record(edit client)
    for action in actions { model.act(edit client, action) }

    model.close(edit client)
    for reel in Reel.all {
      expect client.contents(reel.name).join(" ")
        == model.tapes[Int(reel)].map(entry => entry.text()).join(" ")
    }
  })
}

// What a backup erases

test "a backup whose first record doesn't fit erases what followed its place" {
  with_server(capacity: 12, scene: () => {
    var client = Client.signed_in("client")
    client.prepare("a", ["JOB1JOB1", "|", "old"])
    client.open_after_label("a", :write)
    client.start_mover(:backup, record_size: 8)
    client.send_data("abcdefghijk")
    close(client.data_name())
    expect client.news() == "paused EOM at 0"
    client.change_tape("b", :write)
    client.resume()
    expect client.news() == "halted CLOSED"
    client.end_job()
    expect client.contents("a") == ["JOB1JOB1", "|", "|"]
    expect client.contents("b") == ["abcdefgh", "ijk", "|"]

    client.open_after_label("a", :read)
    client.start_mover(:restore, record_size: 8)
    client.read(0, 11)
    expect client.news() == "paused EOF at 0"
    client.change_tape("b", :read)
    client.resume()
    expect client.receive_data() == "abcdefghijk"
  })
}

fn with_used_tape<E>(scene: fn(edit Client) fails E) {
  with_server(capacity: 100, scene: () => {
    var client = Client.signed_in("client")
    client.prepare("a", ["old1", "old2"])
    scene(edit client)
  })
}

fn Client.back_up_nothing(edit self) {
  @begin(:backup, "a")
  close(@data_name())
  expect @news() == "halted CLOSED"
}

test "an empty backup restores as empty" {
  with_used_tape(client => {
    client.back_up_nothing()
    client.end_job()
    expect client.contents("a") == ["|"]

    client.begin(:restore, "a")
    client.read(0, endless)
    expect client.news() == "paused EOF at 0" and client.receive_data() == ""
  })
}

test "a crash doesn't bring back what an empty backup erased" {
  has_lost_power = each(false, true)
  with_used_tape(client => {
    client.back_up_nothing()
    if has_lost_power { power_loss() } else { kill() }
    start([])
    var reader = Client.signed_in("reader")
    expect reader.contents("a").is_empty()
  })
}

test "a backup that's aborted while it listens erases nothing" {
  with_used_tape(client => {
    expect client.open("a", :write) == ok
    expect client.call(ndmp.mover_set_record_size, ndmp.words([4])) == [ok]
    expect client.call(ndmp.mover_listen, ndmp.words([0, 1]))[0] == ok
    client.abort_job()
    expect client.contents("a") == ["old1", "old2", "|"]
  })
}

type Entries = List<Entry> where it.size <= 4
type RecordCount = Int where 0 <= it <= 2

// How a backup stops after its records, and what happens next.
type Stop = end_of_stream | end_of_tape | end_of_window | abort
type Sequel = close | rewind | unload | power_loss

test "a backup's end or EOM leaves just what came before it and its records, however few" (
  before: Entries,
  after: Entries,
  records: RecordCount,
  stop: Stop,
  sequel: Sequel,
) {
  (kept, rest) = (["LBL1"] + texts(before), texts(after))
  kept_size = kept.sum(entry => if entry == "|" { 0 } else { entry.size })
  capacity = if stop is :end_of_tape { kept_size + 4 * records + 3 } else { 100 }
  with_server(capacity: capacity, scene: () => {
    var client = Client.signed_in("client")
    write_file("tapes/a.tape", tape_file(kept + rest, stamp: 1))
    expect client.open("a", :write) == ok
    client.space_over(kept)
    expect client.set_window(0, if stop is :end_of_window { 4 * records } else { endless }) == ok
    client.start_mover(:backup)
    will_pause = stop is :end_of_tape | :end_of_window
    client.send_data("abcd".repeat(if will_pause { records + 1 } else { records }))
    if stop is :abort {
      expect client.call(ndmp.mover_abort) == [ok]
    } else {
      close(client.data_name())
    }

    expect client.news() == match stop {
      :end_of_stream => "halted CLOSED"
      :end_of_tape => "paused EOM at {4 * records}"
      :end_of_window => "paused EOW at {4 * records}"
      :abort => "halted ABORTED"
    }

    match sequel {
      :close => client.close_tape()
      :rewind => expect client.mtio(:rew) == [ok, 0]
      :unload => expect client.mtio(:off) == [ok, 0]
      :power_loss => {}
    }

    power_loss()
    start([])
    var reader = Client.signed_in("reader"), expected = kept + List.filled(records, "abcd"[..])
    if records == 0 and stop is :end_of_window | :abort {
      expected.extend(rest)
    } else if sequel is not :power_loss {
      expected.push("|")
    }

    expect reader.contents("a").join(" ") == expected.join(" ")
  })
}
