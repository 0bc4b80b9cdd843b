// Whether an open tape is still the same one, once another program has been at its file.
import file_details
import io
import system { FileTime }
import server/scenarios { close, write_file }
import /src/client as ndmp { Client, endless, ok }
import /src/reels { with_reels }
import /src/scene { file_of, old_tape, tape_file, with_library, with_server }

with scenarios

test "a tape that's copied over while it's open halts a restore" {
  is_paused = each(true, false)
  with_reels(client => {
    client.start_on("b", records: 0, window: (0, if is_paused { 0 } else { 8 }))
    if is_paused { client.read_until_seek(0, 4) }
    write_file("tapes/b.tape", file_of("c"))
    if is_paused { expect client.resume_with(0, 8) == "" } else { client.read(0, 4) }
    expect client.receive_data() == ""
    expect client.news() == "halted MEDIA_ERROR"
  })
}

test "a backup halts if a tape of the same size is copied over its records" {
  with_server(capacity: 100, scene: () => {
    var client = Client.signed_in("client")
    client.prepare("b", ["11112222"])
    expect client.set_window(0, 8) == ok
    client.begin(:backup, "a")
    client.send_data("abcdefghijkl")
    close(client.data_name())
    expect client.news() == "paused EOW at 8"
    expect file_of("a").size == 88 and file_of("b").size == 88

    write_file("tapes/a.tape", file_of("b"))
    expect client.set_window(8, 8) == ok
    client.resume()
    expect client.news() == "halted MEDIA_ERROR"
  })
}

test "a backup halts if a tape is copied over its label before it starts" {
  with_server(capacity: 100, scene: () => {
    var client = Client.signed_in("client")
    client.prepare("a", ["LBL1"])
    client.prepare("b", ["LBL2"])
    client.open_after_label("a", :write)
    write_file("tapes/a.tape", file_of("b"))
    client.start_mover(:backup)
    client.send_data("abcd")
    close(client.data_name())
    expect client.news() == "halted MEDIA_ERROR"
    client.end_job()
    expect client.contents("a") == ["LBL2", "|"]
  })
}

// Any copy, at any point in a backup

type Start = blank | labeled | old_labeled

fn Start.file(self) -> List<u8> {
  match self {
    :blank => []
    :labeled => tape_file(["LBL1", "|"], stamp: 1)
    :old_labeled => old_tape(["|", "LBL1", "|"])
  }
}

// A twin is a copy of the tape as it was before the backup, with a record of its own after that.
type Source = blank | stranger | old_stranger | twin

// It has the size that's asked for, if that leaves room for a record.
fn Source.file(self, start: Start, size: Int) -> List<u8> {
  base: List<u8> = if self is :twin { start.file() } else { [] }
  record = "x".repeat(max(size - base.size - 40, 1))
  match self {
    :blank => []
    :stranger | :twin => base + tape_file([record], stamp: 2)
    :old_stranger => old_tape([record])
  }
}

type Few = Int where 0 <= it <= 3
type Growth = Int where -1 <= it <= 1

// What a backup meets after its first records.
type Limit = end_of_stream | end_of_window | end_of_tape

// The copy comes before the mover starts, once it has written some of those records, or in the
// pause after them.
type Timing = before_start | after(Few) | in_pause(Answer)
type Answer = same_window | new_window | next_tape | unload_for_next_tape

data Mishap { start: Start, records: Few, limit: Limit, source: Source, growth: Growth, at: Timing }

fn Mishap.copy_over(self) -> List<u8> {
  file = @source.file(@start, file_of("a").size + @growth)
  write_file("tapes/a.tape", file)
  file
}

// Leaves out copies that only add to the tape, a tape that's full while blank, and a pause that
// never comes.
fn Mishap.is_possible(self) -> Bool {
  written = match @at {
    :before_start => 0
    :after(count) => min(count, @records)
    :in_pause(_) => @records
  }

  only_adds = written == 0 and (@source is :twin or (@source is :blank and @start is :blank))
  not only_adds
    and not (@start is :blank and @records == 0 and @limit is :end_of_tape)
    and not (@at is :in_pause(_) and @limit is :end_of_stream)
}

test "whatever is copied over a backup's open tape, and whenever, its next notice is a media error" (
  mishap: Mishap,
) {
  if not mishap.is_possible() { return }
  size = 4 * mishap.records
  used = size + if mishap.start is :blank { 0 } else { 4 }
  with_server(capacity: if mishap.limit is :end_of_tape { used } else { 100 }, scene: () => {
    var client = Client.signed_in("client"), copied = List<u8>()
    write_file("tapes/a.tape", mishap.start.file())
    expect client.open("a", :write) == ok
    expect client.mtio(:fsf, 9)[0] == ok
    if mishap.at is :before_start { copied = mishap.copy_over() }
    expect client.set_window(0, if mishap.limit is :end_of_window { size } else { endless }) == ok
    client.start_mover(:backup)

    early = if mishap.at is :after(count) { min(count, mishap.records) } else { 0 }
    client.send_data("abcd".repeat(early))
    if mishap.at is :after(_) { copied = mishap.copy_over() }
    extra = if mishap.limit is :end_of_stream { 0 } else { 1 }
    client.send_data("abcd".repeat(mishap.records - early + extra))
    close(client.data_name())

    if mishap.at is :in_pause(answer) {
      expect client.news().starts_with("paused")
      if answer is :unload_for_next_tape { expect client.mtio(:off) == [ok, 0] }
      copied = mishap.copy_over()
      if answer is not :same_window { expect client.set_window(size, endless) == ok }
      if answer is :next_tape | :unload_for_next_tape {
        _ = client.call(ndmp.tape_close)
        expect client.open("b", :write) == ok
      }

      client.resume()
    }

    expect client.news() == "halted MEDIA_ERROR"

    // The tape that was copied in is left whole.
    _ = client.call(ndmp.tape_close)
    expect file_of("a") == copied and file_of("b").is_empty()
  })
}

test "a backup doesn't pause again on a tape whose file is gone, or has been made anew" {
  is_made_anew = each(false, true)
  with_server(capacity: 100, scene: () => {
    var client = Client.signed_in("client")
    expect client.set_window(0, 4) == ok
    client.begin(:backup, "a")
    client.send_data("abcdefgh")
    expect client.news() == "paused EOW at 4"
    scenarios.remove_file("tapes/a.tape")
    if is_made_anew { write_file("tapes/a.tape", tape_file(["1111"], stamp: 2)) }
    client.resume()
    expect client.news() == "halted MEDIA_ERROR"
  })
}

test "a backup halts if its tape's file is renamed, unless it has closed that tape" {
  is_closed = each(false, true)
  with_server(capacity: 100, scene: () => {
    var client = Client.signed_in("client")
    expect client.set_window(0, 4) == ok
    client.begin(:backup, "a")
    client.send_data("abcdefgh")
    close(client.data_name())
    expect client.news() == "paused EOW at 4"
    if is_closed { client.close_tape() }
    scenarios.main_host().run_function(() => {
      io.rename("tapes/a.tape", "tapes/d.tape") catch e { panic("{e}") }
    })

    if is_closed { expect client.open("b", :write) == ok }
    expect client.set_window(4, 4) == ok
    client.resume()
    expect client.news() == if is_closed { "halted CLOSED" } else { "halted MEDIA_ERROR" }
    if is_closed {
      client.end_job()
      expect client.contents("d") == ["abcd", "|"] and client.contents("b") == ["efgh", "|"]
    }
  })
}

test "a tape that a backup lost doesn't halt the next one" {
  with_server(() => {
    var client = Client.signed_in("client")
    client.begin(:backup, "a")
    client.send_data("abcdefghijkl")
    expect client.news() == "paused EOM at 8"
    write_file("tapes/a.tape", "")
    expect client.call(ndmp.tape_close) == [ndmp.io_error]
    expect client.open("b", :write) == ok
    client.abort_job()
    close(client.data_name())

    client.begin(:backup, "b")
    close(client.data_name())
    expect client.news() == "halted CLOSED"
  })
}

// Touches

// Gives the file a time that it hasn't had, however little has passed since it was written.
fn touch(tape: Str) {
  scenarios.main_host().run_function(() => {
    stat = (io.stat("tapes/{tape}.tape") catch e { panic("{e}") }) else panic("no tape")
    time = FileTime.from_seconds(stat.modified.seconds + 1)
    file_details.set_times("tapes/{tape}.tape", time, time) catch e { panic("{e}") }
  })
}

test "a backup goes on to a tape that was touched after it was opened" {
  with_server(capacity: 12, scene: () => {
    var client = Client.signed_in("client")
    client.begin(:backup, "a")
    client.send_data("abcdefghijklmnop")
    close(client.data_name())
    expect client.news() == "paused EOM at 12"
    client.change_tape("b", :write)
    touch("b")
    client.resume()
    expect client.news() == "halted CLOSED"
    client.end_job()
    expect client.contents("b") == ["mnop", "|"]
  })
}

test "a tape that's touched stays locked, and takes a write" {
  with_server(() => {
    var client = Client.signed_in("client"), second = Client.signed_in("second")
    client.prepare("a", ["LBL1"])
    client.open_after_label("a", :write)
    touch("a")
    expect second.open("a", :write) == ndmp.device_busy
    expect client.write("abcd") == [ok, 4]
    client.close_tape()
    expect client.contents("a") == ["LBL1", "|", "abcd", "|"]
  })
}

// In a job, the touch comes once the mover has started.
type Step = reopen(ndmp.Access) | write | read | operate(ndmp.Mtio) | job(ndmp.Job)
type Steps = List<(Step, Bool)> where 3 <= it.size <= 12

// Returns every answer. It touches the tape at each step that says so, if `may_touch`.
fn answers(steps: Steps, device: Str, tape: Str, may_touch: Bool) -> List<Text> {
  var client = Client.signed_in("client-{tape}"), found = List<Text>()
  expect client.open(device, :write) == ok
  for (step, is_touched) in steps {
    is_running = step is :job(job) and client.try_job(job)
    if is_touched and may_touch { touch(tape) }
    found.push(match step {
      :reopen(access) => "{client.call(ndmp.tape_close)} {client.open(device, access)}"
      :write => "{client.write("one")}"
      :read => "{client.call(ndmp.tape_read, ndmp.words([4]))}"
      :operate(operation) => "{client.mtio(operation)}"
      :job(job) => if is_running { client.run_job(job) } else { "refused" }
    })
  }

  found.push("{client.call(ndmp.tape_close)} {file_of(tape).size}")
  found
}

fn Client.try_job(edit self, job: ndmp.Job) -> Bool {
  if @mtio(:tur)[0] != ok or (job is :backup and @write("")[0] != ok) { return false }
  @start_mover(job)
  true
}

fn Client.run_job(edit self, job: ndmp.Job) -> Text {
  if job is :backup {
    @send_data("abcde")
    close(@data_name())
  } else {
    @read(0, endless)
  }

  news = @news()
  data = if job is :restore { @receive_data() } else { "" }
  if news.starts_with("paused") {
    expect @call(ndmp.mover_abort) == [ok]
    expect @news() == "halted ABORTED"
  }

  if job is :restore { close(@data_name()) }
  expect @call(ndmp.mover_stop) == [ok]
  "{news} {data}"
}

test "touching a tape's file changes no answer, whenever it's done" (
  start: Start,
  steps: Steps,
  is_in_drive: Bool,
) {
  with_library(() => {
    var client = Client.with_robot("client")
    for tape in ["a", "b"] { write_file("tapes/{tape}.tape", start.file()) }
    if is_in_drive {
      client.move(1024, 256)
      client.move(1025, 257)
    }

    expect answers(steps, if is_in_drive { "drive0" } else { "a" }, "a", may_touch: true)
      == answers(steps, if is_in_drive { "drive1" } else { "b" }, "b", may_touch: false)
  })
}
