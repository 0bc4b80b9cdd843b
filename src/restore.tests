// Where a restore takes its tape to be in the stream, as a client sees it.
import server/scenarios
import ./client as ndmp { Client, ok }
import ./scene { with_server }

with scenarios

const stream = "abcdefghijklmnopqrstuvwx"

// Each tape holds a part of the stream, in records of 4 bytes, and then a file mark.
table Reel | start: Int | end: Int {
  a        | 0          | 24
  b        | 0          | 8
  c        | 8          | 24
}

fn with_reels<E>(scene: fn(edit Client) fails E) {
  with_server(capacity: stream.size, scene: () => {
    var client = Client.signed_in("client")
    for reel in Reel.all {
      var records = List<Str>()
      for offset in reel.start..reel.end by 4 { records.push(stream[offset..offset + 4]) }
      client.prepare(reel.name, records)
    }

    scene(edit client)
  })
}

// Starts a restore, with the tape spaced forward by some records.
fn Client.start_on(edit self, reel: Reel, records: Int, window: (Int, Int)) {
  expect @open(reel.name, :read) == ok
  expect @mtio(:fsr, records) == [ok, 0]
  expect @set_window(window.0, window.1) == ok
  @start_mover(:restore)
}

fn Client.read_until_seek(edit self, offset: Int, length: Int) {
  @read(offset, length)
  expect @news() == "paused SEEK at {offset}"
}

// Continues with a new window, and returns what's sent.
fn Client.resume_with(edit self, offset: Int, length: Int) -> Text {
  expect @set_window(offset, length) == ok
  @resume()
  @receive_data()
}

test "a new window leaves the tape's place alone, whatever was read before" {
  earlier_length = each(0, 1, 8)
  (offset, wanted) = each((16, "qrst"), (13, "nopqr"))
  with_reels(client => {
    client.start_on(:a, records: 0, window: (0, 8))
    if earlier_length > 0 { client.read(0, earlier_length) }
    expect client.receive_data() == stream[..earlier_length]
    client.read_until_seek(offset, wanted.size)
    expect client.resume_with(offset, 8) == wanted
  })
}

test "a window that nothing is read from leaves the tape's place alone" {
  with_reels(client => {
    client.start_on(:a, records: 0, window: (0, 8))
    client.read_until_seek(16, 4)
    expect client.resume_with(8, 8) == ""
    expect client.news() == "paused SEEK at 16"
    expect client.resume_with(16, 8) == "qrst"
  })
}

test "a tape that ends a pause where it began hasn't moved" {
  records = each(0, 2)
  with_reels(client => {
    client.start_on(:a, records: 0, window: (0, 8))
    client.read_until_seek(16, 4)
    expect client.mtio(:fsr, records) == [ok, 0]
    expect client.mtio(:rew) == [ok, 0]
    expect client.resume_with(16, 8) == "qrst"
  })
}

test "a new tape keeps the place that came with it" {
  with_reels(client => {
    client.start_on(:b, records: 0, window: (0, 8))
    client.read_until_seek(20, 4)
    client.change_tape("c", :read)
    expect client.resume_with(8, 8) == ""
    expect client.news() == "paused SEEK at 20"
    expect client.resume_with(16, 8) == "uvwx"
  })
}

test "bytes before the place where the tape was put wait for it to be moved" {
  with_reels(client => {
    client.start_on(:a, records: 2, window: (8, 8))
    client.read_until_seek(0, 4)
    expect client.resume_with(0, 8) == ""
    expect client.news() == "paused SEEK at 0"
    expect client.mtio(:rew) == [ok, 0]
    expect client.resume_with(0, 8) == "abcd"
  })
}

test "after an empty first window, the next one gives the tape's place" {
  with_reels(client => {
    client.start_on(:a, records: 4, window: (0, 0))
    client.read_until_seek(16, 4)
    expect client.resume_with(16, 8) == "qrst"
  })
}

test "a window gives the place of a tape that was moved in the same pause" {
  with_reels(client => {
    client.start_on(:a, records: 0, window: (0, 8))
    client.read_until_seek(16, 4)
    expect client.mtio(:fsr, 4) == [ok, 0]
    expect client.resume_with(16, 8) == "qrst"
  })
}
