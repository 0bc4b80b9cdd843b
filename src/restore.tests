// Where a restore takes its tape to be in the stream, as a client sees it.
import server/scenarios
import ./client as ndmp { Client, ok }
import ./scene { with_server }

with scenarios

const stream = "abcdefghijklmnopqrstuvwx"

// Each tape holds a part of the stream, in records of 4 bytes, and then a file mark.
table Reel | start: Int | end: Int {
  a        | 0          | 24
  b        | 0          | 8
  c        | 8          | 24
}

fn with_reels<E>(scene: fn(edit Client) fails E) {
  with_server(capacity: stream.size, scene: () => {
    var client = Client.signed_in("client")
    for reel in Reel.all {
      var records = List<Str>()
      for offset in reel.start..reel.end by 4 { records.push(stream[offset..offset + 4]) }
      client.prepare(reel.name, records)
    }

    scene(edit client)
  })
}

// Starts a restore, with the tape spaced forward by some records.
fn Client.start_on(edit self, reel: Reel, records: Int, window: (Int, Int)) {
  expect @open(reel.name, :read) == ok
  expect @mtio(:fsr, records) == [ok, 0]
  expect @set_window(window.0, window.1) == ok
  @start_mover(:restore)
}

fn Client.read_until_seek(edit self, offset: Int, length: Int) {
  @read(offset, length)
  expect @news() == "paused SEEK at {offset}"
}

// Continues with a new window, and returns what's sent.
fn Client.resume_with(edit self, offset: Int, length: Int) -> Text {
  expect @set_window(offset, length) == ok
  @resume()
  @receive_data()
}

test "a new window leaves the tape's place alone, whatever was read before" {
  earlier_length = each(0, 1, 8)
  (offset, wanted) = each((16, "qrst"), (13, "nopqr"))
  with_reels(client => {
    client.start_on(:a, records: 0, window: (0, 8))
    if earlier_length > 0 { client.read(0, earlier_length) }
    expect client.receive_data() == stream[..earlier_length]
    client.read_until_seek(offset, wanted.size)
    expect client.resume_with(offset, 8) == wanted
  })
}

test "a window that nothing is read from leaves the tape's place alone" {
  with_reels(client => {
    client.start_on(:a, records: 0, window: (0, 8))
    client.read_until_seek(16, 4)
    expect client.resume_with(8, 8) == ""
    expect client.news() == "paused SEEK at 16"
    expect client.resume_with(16, 8) == "qrst"
  })
}

test "a tape that ends a pause where it began hasn't moved" {
  records = each(0, 2)
  with_reels(client => {
    client.start_on(:a, records: 0, window: (0, 8))
    client.read_until_seek(16, 4)
    expect client.mtio(:fsr, records) == [ok, 0]
    expect client.mtio(:rew) == [ok, 0]
    expect client.resume_with(16, 8) == "qrst"
  })
}

test "a new tape keeps the place that came with it" {
  with_reels(client => {
    client.start_on(:b, records: 0, window: (0, 8))
    client.read_until_seek(20, 4)
    client.change_tape("c", :read)
    expect client.resume_with(8, 8) == ""
    expect client.news() == "paused SEEK at 20"
    expect client.resume_with(16, 8) == "uvwx"
  })
}

test "bytes before the place where the tape was put wait for it to be moved" {
  with_reels(client => {
    client.start_on(:a, records: 2, window: (8, 8))
    client.read_until_seek(0, 4)
    expect client.resume_with(0, 8) == ""
    expect client.news() == "paused SEEK at 0"
    expect client.mtio(:rew) == [ok, 0]
    expect client.resume_with(0, 8) == "abcd"
  })
}

test "after an empty first window, the next one gives the tape's place" {
  with_reels(client => {
    client.start_on(:a, records: 4, window: (0, 0))
    client.read_until_seek(16, 4)
    expect client.resume_with(16, 8) == "qrst"
  })
}

test "a window gives the place of a tape that was moved in the same pause" {
  with_reels(client => {
    client.start_on(:a, records: 0, window: (0, 8))
    client.read_until_seek(16, 4)
    expect client.mtio(:fsr, 4) == [ok, 0]
    expect client.resume_with(16, 8) == "qrst"
  })
}

test "the last window in a pause that isn't empty gives a new tape's place" {
  (earlier, later) = each(((0, 8), (8, 8)), ((8, 8), (1, 0)))
  with_reels(client => {
    client.start_on(:b, records: 0, window: (0, 8))
    client.read_until_seek(20, 4)
    client.change_tape("c", :read)
    expect client.set_window(earlier.0, earlier.1) == ok
    expect client.resume_with(later.0, later.1) == ""
    expect client.news() == "paused SEEK at 20"
    expect client.resume_with(16, 8) == "uvwx"
  })
}

test "a tape that's changed with no window, or an empty one, takes its place from the next" {
  has_empty_window = each(false, true)
  with_reels(client => {
    client.start_on(:b, records: 0, window: (0, 8))
    client.read_until_seek(20, 4)
    client.change_tape("c", :read)
    if has_empty_window { expect client.set_window(0, 0) == ok }
    client.resume()
    expect client.news() == "paused SEEK at 20"
    expect client.resume_with(8, 16) == "uvwx"
  })
}

test "reading a record makes the place of a tape that came with no window known" {
  with_reels(client => {
    client.start_on(:b, records: 0, window: (0, 10))
    client.read(8, 8)
    expect client.news() == "paused EOF at 8"
    client.change_tape("c", :read)
    client.resume()
    expect client.news() == "paused SEEK at 10"
    expect client.resume_with(10, 8) == "ijklmnop"
  })
}

test "skipping a record makes the place known, so that a window may begin inside a record" {
  with_reels(client => {
    client.start_on(:b, records: 0, window: (0, 32))
    client.read(28, 4)
    expect client.news() == "paused EOF at 28"
    client.change_tape("c", :read)
    client.resume()
    expect client.news() == "paused EOF at 28"
    expect client.resume_with(27, 8) == ""
    expect client.news() == "paused EOF at 28"
  })
}

// Any restore by a client that tells the truth

type Offset = Int where 0 <= it < 24
type Records = Int where 0 <= it <= 6
type ReadLength = Int where 1 <= it <= 9

table WindowSize | length: Int {
  empty          | 0
  short          | 3
  long           | 8
  whole          | 99
}

// What the client may do in a pause. `window_for_read` begins at the next byte that it wants.
type Change = put(Reel, Records) | window(Offset, WindowSize) | window_for_read(WindowSize)
type Changes = List<Change> where it.size <= 3

// The client asks for these bytes unless a read is still going on. Then it answers any pause.
data Turn { offset: Offset, length: ReadLength, changes: Changes }

type Turns = List<Turn> where 4 <= it.size <= 12
data Plan { reel: Reel, records: Records, window: WindowSize, turns: Turns }
type Plans = List<Plan> where 4 <= it.size <= 8

type Pause = seek | end_of_file

// What the client knows. It takes the bytes that it expects straight from the stream.
type Model {
  reel: Reel,
  at: Int,  // where the tape really is in the stream
  put_at: Int,
  is_place_known: Bool,
  window: (Int, Int),
  wanted: (Int, Int) = (0, 0),
  pause: Pause? = none,
}

fn Reel.after(self, records: Int) -> Int { min(@start + 4 * records, @end) }

fn Model.expect_what_follows(edit self, edit client: Client) {
  var bytes = ""
  @pause = none
  while @wanted.0 < @wanted.1 and @pause is none {
    next = @wanted.0
    if not (@window.0 <= next < @window.0 + @window.1) or next < @put_at {
      @pause = :seek
    } else if next >= @reel.end {
      if @at < @reel.end { @is_place_known = true }
      (@at, @pause) = (@reel.end, :end_of_file)
    } else {
      bytes.add(stream[next..next + 1])
      (@at, @is_place_known) = (next / 4 * 4 + 4, true)
      @wanted.0 += 1
    }
  }

  expect client.receive_data() == bytes
  if @pause is some(pause) {
    expect client.news() == "paused {if pause is :seek { "SEEK" } else { "EOF" }} at {@wanted.0}"
  }
}

fn Model.put(edit self, edit client: Client, reel: Reel, at: Int) {
  if reel == @reel {
    expect client.mtio(:rew) == [ok, 0]
  } else {
    client.change_tape(reel.name, :read)
  }

  expect client.mtio(:fsr, (at - reel.start) / 4) == [ok, 0]
  (@reel, @at) = (reel, at)
}

fn Model.set_window(edit self, edit client: Client, offset: Int, length: Int) -> (Int, Int) {
  expect client.set_window(offset, length) == ok
  @window = (offset, length)
  @window
}

// Makes the changes, then sets one more window if they would mislead the mover, and continues.
fn Model.answer_pause(edit self, edit client: Client, changes: [Change]) {
  (old_reel, old_at) = (@reel, @at)
  var windows = List<(Int, Int)>()
  for change in changes {
    match change {
      :put(reel, records) => @put(edit client, reel, reel.after(records))
      :window(offset, size) => windows.push(@set_window(edit client, offset, size.length))
      :window_for_read(size) => windows.push(@set_window(edit client, @wanted.0, size.length))
    }
  }

  if (@reel, @at) != (old_reel, old_at) { @is_place_known = false }
  is_at_end = @pause is some(:end_of_file)
  if is_at_end and @at != old_at and windows.is_empty() {
    windows.push(@set_window(edit client, @at, @window.1))
  }

  if not @is_place_known and not windows.is_empty() {
    (offset, length) = windows.last_where(window => window.1 > 0) else windows[windows.size - 1]
    if offset != @at { _ = @set_window(edit client, @at, length) }

    // The next tape can't begin before the last one ended.
    if is_at_end and @reel != old_reel and @at < old_at {
      expect client.call(ndmp.mover_continue) == [ndmp.precondition]
      @put(edit client, @reel, old_at)
      _ = @set_window(edit client, @at, length)
    }

    (@put_at, @is_place_known) = (@at, length > 0)
  } else if not @is_place_known and is_at_end {
    @put_at = @at
  }

  client.resume()
}

test "a truthful client gets the bytes that it asks for, in any order of windows, tapes and reads" (
  plans: Plans,
) {
  with_reels(client => {
    for plan in plans {
      at = plan.reel.after(plan.records)
      window = (at, plan.window.length)
      var model = Model { reel: plan.reel, at, put_at: at, is_place_known: window.1 > 0, window }
      client.start_on(plan.reel, (at - plan.reel.start) / 4, window)
      for turn in plan.turns {
        if model.pause is none {
          model.wanted = (turn.offset, min(turn.offset + turn.length, stream.size))
          client.read(turn.offset, model.wanted.1 - turn.offset)
          model.expect_what_follows(edit client)
        }

        if model.pause is not none {
          model.answer_pause(edit client, turn.changes)
          model.expect_what_follows(edit client)
        }
      }

      expect client.call(ndmp.mover_abort) == [ok]
      expect client.news() == "halted ABORTED"
      client.end_job()
    }
  })
}
