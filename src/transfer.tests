// Whole jobs: in many shapes, several at once, and with things going wrong.
import tasks
import server/scenarios {
  checkpoint, close, power_loss, send_sigterm, set_disk_fault, start, write_file,
}
import ./client as ndmp { Client, endless, ok }
import ./scene { file_of, with_server }

with scenarios

const alphabet = "abcdefghijklmnopqrstuvwxyz"

// Gives the mover a window or a tape whenever it asks. Where it should ask is worked out here.
// Returns the offset in the stream at which each tape that it used begins.
fn back_up(
  edit client: Client,
  stream: Str,
  devices: [Str],
  record_size: Int,
  window_size: Int,
) -> List<Int> {
  expect client.set_window(0, window_size) == ok
  client.begin(:backup, devices[0], record_size)
  for piece in stream.bytes.chunks(7) { client.send_data(piece) }
  close(client.data_name())

  var starts: List<Int> = [0], used = 0
  for offset in 0..stream.size by record_size {
    if offset > 0 and offset % window_size == 0 {
      expect client.news() == "paused EOW at {offset}"
      expect client.set_window(offset, window_size) == ok
      client.resume()
    }

    size = min(record_size, stream.size - offset)
    if used + size > 10 {
      expect client.news() == "paused EOM at {offset}"
      client.change_tape(devices[starts.size], :write)
      client.resume()
      starts.push(offset)
      used = 0
    }

    used += size
  }

  expect client.news() == "halted CLOSED"
  client.end_job()
  starts
}

// Reads to the end of the last tape, through windows that take no account of records or tapes.
fn restore_all(edit client: Client, devices: [Str], record_size: Int, window_size: Int) -> Text {
  expect client.set_window(0, window_size) == ok
  client.begin(:restore, devices[0], record_size)
  client.read(0, endless)

  var restored = "", tape_index = 0
  loop {
    news = client.news()
    restored.add(client.receive_data())
    expect news.ends_with(" at {restored.size}")
    if news.starts_with("paused SEEK") {
      expect restored.size % window_size == 0
      expect client.set_window(restored.size, window_size) == ok
    } else {
      tape_index += 1
      client.change_tape(devices.get(tape_index) else break, :read)

      // The backup left this tape blank, and it takes a window to go on from there.
      if news.starts_with("paused EOM") {
        expect client.set_window(restored.size, window_size) == ok
      }
    }

    client.resume()
  }

  expect client.call(ndmp.mover_close) == [ok]
  expect client.news() == "halted CLOSED"
  client.end_job()
  restored
}

type Small = Int where 1 <= it <= 5

// Three tapes hold this much, with records of any Small size.
type StreamSize = Int where 0 <= it <= 26

test "a restore matches the backup, whatever the sizes" (
  size: StreamSize,
  record_size: Small,
  records_per_window: Small,
  restore_window: Small,
) {
  with_server(() => {
    var client = Client.signed_in("client")
    _ = back_up(
      edit client,
      alphabet[..size],
      ["a", "b", "c"],
      record_size,
      record_size * records_per_window,
    )
    expect restore_all(edit client, ["a", "b", "c"], record_size, 3 * restore_window)
      == alphabet[..size]
  })
}

// Restores each range in turn, from a backup whose tapes begin at `starts`. It loads a tape only
// when the mover pauses for a byte on it, and leaves all seeking on that tape to the mover.
fn restore_ranges(
  edit client: Client,
  ranges: [(Int, Int)],
  starts: [Int],
  record_size: Int,
  window_size: Int,
) -> List<Text> {
  devices = ["a", "b", "c"]
  var loaded = 0, window = (0, window_size), restored = List<Text>()
  expect client.set_window(0, window_size) == ok
  client.begin(:restore, devices[0], record_size)
  for (from, to) in ranges {
    client.read(from, to - from)
    var bytes = client.receive_data()
    while from + bytes.size < to {
      next = from + bytes.size
      needed = starts.count(start => start <= next) - 1
      is_in_window = window.0 <= next < window.1
      expect client.news()
        == "paused {if is_in_window and needed > loaded { "EOF" } else { "SEEK" }} at {next}"
      expect needed != loaded or not is_in_window

      window = (if needed == loaded { next } else { starts[needed] }, next + window_size)
      if needed != loaded { client.change_tape(devices[needed], :read) }
      loaded = needed
      expect client.set_window(window.0, window.1 - window.0) == ok
      client.resume()
      bytes.add(client.receive_data())
    }

    restored.push(bytes)
  }

  restored
}

type Cut = Int where 0 <= it < 26
type Cuts = List<(Cut, Cut)> where 2 <= it.size <= 8

test "any parts of a backup can be restored, in any order, whatever the sizes" (
  missing: Cut,
  record_size: Small,
  records_per_window: Small,
  restore_window: Small,
  cuts: Cuts,
) {
  // Small numbers are drawn most often, and this makes those the backups that span tapes.
  stream = alphabet[..alphabet.size - missing]
  ranges = cuts.map(((one, other)) => {
    (first, second) = (one % stream.size, stream.size - 1 - other % stream.size)
    (min(first, second), max(first, second) + 1)
  })

  with_server(() => {
    var client = Client.signed_in("client")
    starts =
      back_up(edit client, stream, ["a", "b", "c"], record_size, record_size * records_per_window)
    expect restore_ranges(edit client, ranges, starts, record_size, 5 * restore_window - 4)
      == ranges.map(((from, to)) => copy stream[from..to])
  })
}

test "clients that run jobs at once each get their own stream back" {
  with_server(() => {
    restored = simulate(only: [], () => tasks.map(["a", "b", "c"], device => {
      var client = Client.signed_in("client-{device}")
      _ = back_up(edit client, "to tape {device}", [device], 4, 8)
      restore_all(edit client, [device], 4, 6)
    }))

    expect restored == ["to tape a", "to tape b", "to tape c"]
  })
}

test "whatever fails, the tapes hold the start of the stream, and all that the client was told of" {
  with_server(() => {
    stream = alphabet[..14]
    var client = Client.signed_in("client"), confirmed = 0
    client.begin(:backup, "a")
    simulate(() => try_to_back_up(edit client, stream, edit confirmed) catch _ {})

    power_loss()
    start([])
    var reader = Client.signed_in("reader")
    entries = reader.contents("a") + reader.contents("b")
    kept = entries.filter(entry => entry is not "|" | "!").join("")
    expect stream.starts_with(kept) and kept.size >= confirmed
  })
}

// Gives up at the first sign of trouble.
fn try_to_back_up(edit client: Client, stream: Str, edit confirmed: Int) {
  client.send_data(stream)
  close(client.data_name())
  if client.news() != "paused EOM at 8" { return }
  confirmed = 8
  if client.call(ndmp.tape_close) != [ok] or client.open("b", :write) != ok { return }
  if client.call(ndmp.mover_continue) != [ok] { return }
  if client.news() == "halted CLOSED" { confirmed = stream.size }
}

test "a disk that's full or failing halts a backup, and doesn't pass for the end of a tape" {
  fault = each(scenarios.DiskFault.full, scenarios.DiskFault.error)
  with_server(() => {
    var client = Client.signed_in("client")
    client.begin(:backup, "a")
    set_disk_fault(fault)
    client.send_data(alphabet)
    expect client.news() == "halted MEDIA_ERROR"
  })
}

test "a damaged record halts a restore, and isn't sent" {
  with_server(() => {
    var client = Client.signed_in("client")
    client.prepare("a", ["abcd", "efgh"])
    bytes = file_of("a")
    write_file("tapes/a.tape", bytes.replace("efgh", "eFgh"))
    client.begin(:restore, "a")
    client.read(0, 4)
    expect client.receive_data() == "abcd"
    client.read(4, 4)
    expect client.news() == "halted MEDIA_ERROR"
    expect client.receive_data() == ""
  })
}

// Restores the two files of tape a and then tape b, and never sets a window. Returns what's sent,
// and whether an error stopped it.
fn restore_until_error(edit client: Client) -> (Text, Bool) {
  client.begin(:restore, "a")
  client.read(0, endless)
  var news = client.news(), was_refused = false
  if news.starts_with("paused EOF") {
    expect client.mtio(:fsf) == [ok, 0]
    client.resume()
    news = client.news()
  }

  if news != "halted MEDIA_ERROR" {
    client.change_tape("b", :read)
    was_refused = client.call(ndmp.mover_continue) != [ok]
    if not was_refused { news = client.news() }
  }

  (client.receive_data(), was_refused or news == "halted MEDIA_ERROR")
}

type Harm = cut | change

test "wherever a tape is cut or changed, a restore gets an error before any wrong byte" {
  set_time_limit(120s)
  (harm, at) = (each(Harm.all), each(0..210))
  with_server(() => {
    var client = Client.signed_in("client")
    client.prepare("a", ["abcd", "efgh", "|", "ij"])
    client.prepare("b", ["klmn"])
    var bytes = file_of("a")
    expect bytes.size == 210
    if harm is :cut { bytes.truncate(at) } else { bytes[at] ^= 1 }
    write_file("tapes/a.tape", bytes)

    (restored, has_failed) = restore_until_error(edit client)
    expect alphabet.starts_with(restored) and has_failed
  })
}

test "a shutdown in the middle of a backup keeps its whole records" {
  with_server(() => {
    var client = Client.signed_in("client")
    client.begin(:backup, "a")
    client.send_data("abcdef")
    since = checkpoint()
    send_sigterm()
    expect since.exit_codes() == [0]

    start([])
    var reader = Client.signed_in("reader")
    expect reader.contents("a") == ["abcd", "|"]
  })
}

test "an aborted restore's receiver gets all that was counted, however long it waits" {
  stream = alphabet.repeat(8000)
  record_size = each(1000, 1024, 200_000)
  with_server(capacity: stream.size, scene: () => {
    var client = Client.signed_in("client")
    client.prepare("a", stream.bytes.chunks(record_size).map(record => record.utf8() else ""))
    client.begin(:restore, "a", record_size)
    client.read(0, endless)
    scenarios.wait(1s)
    expect client.call(ndmp.mover_abort) == [ok]
    expect client.news() == "halted ABORTED"
    count = client.call(ndmp.mover_get_state)[8]
    expect 0 < count < stream.size
    client.end_job()

    scenarios.wait(1h)
    received = scenarios.write_bytes(client.data_name(), [], 1s)
    expect received.bytes().size == count and received.bytes() == stream[..count]
    expect received.is_closed()
  })
}
