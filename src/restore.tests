// Where a restore takes its tape to be in the stream, as a client sees it.
import server/scenarios { write_file }
import ./client as ndmp { Client, ok }
import ./reels { stream, with_reels, Reel, Shape }
import ./scene { file_of, old_tape, with_server }

with scenarios

test "a new window leaves the tape's place alone, whatever was read before" {
  earlier_length = each(0, 1, 8)
  (offset, wanted) = each((16, "qrst"), (13, "nopqr"))
  with_reels(client => {
    client.start_on("a", records: 0, window: (0, 8))
    if earlier_length > 0 { client.read(0, earlier_length) }
    expect client.receive_data() == stream[..earlier_length]
    client.read_until_seek(offset, wanted.size)
    expect client.resume_with(offset, 8) == wanted
  })
}

test "a window that nothing is read from leaves the tape's place alone" {
  with_reels(client => {
    client.start_on("a", records: 0, window: (0, 8))
    client.read_until_seek(16, 4)
    expect client.resume_with(8, 8) == ""
    expect client.news() == "paused SEEK at 16"
    expect client.resume_with(16, 8) == "qrst"
  })
}

test "a tape that ends a pause where it began hasn't moved" {
  records = each(0, 2)
  with_reels(client => {
    client.start_on("a", records: 0, window: (0, 8))
    client.read_until_seek(16, 4)
    expect client.mtio(:fsr, records) == [ok, 0]
    expect client.mtio(:rew) == [ok, 0]
    expect client.resume_with(16, 8) == "qrst"
  })
}

test "a new tape keeps the place that came with it" {
  with_reels(client => {
    client.start_on("b", records: 0, window: (0, 8))
    client.read_until_seek(20, 4)
    client.change_tape("c", :read)
    expect client.resume_with(8, 8) == ""
    expect client.news() == "paused SEEK at 20"
    expect client.resume_with(16, 8) == "uvwx"
  })
}

test "bytes before the place where the tape was put wait for it to be moved" {
  with_reels(client => {
    client.start_on("a", records: 2, window: (8, 8))
    client.read_until_seek(0, 4)
    expect client.resume_with(0, 8) == ""
    expect client.news() == "paused SEEK at 0"
    expect client.mtio(:rew) == [ok, 0]
    expect client.resume_with(0, 8) == "abcd"
  })
}

test "after an empty first window, the next one gives the tape's place" {
  with_reels(client => {
    client.start_on("a", records: 4, window: (0, 0))
    client.read_until_seek(16, 4)
    expect client.resume_with(16, 8) == "qrst"
  })
}

test "a window gives the place of a tape that was moved in the same pause" {
  with_reels(client => {
    client.start_on("a", records: 0, window: (0, 8))
    client.read_until_seek(16, 4)
    expect client.mtio(:fsr, 4) == [ok, 0]
    expect client.resume_with(16, 8) == "qrst"
  })
}

test "the last window in a pause that isn't empty gives a new tape's place" {
  (earlier, later) = each(((0, 8), (8, 8)), ((8, 8), (1, 0)))
  with_reels(client => {
    client.start_on("b", records: 0, window: (0, 8))
    client.read_until_seek(20, 4)
    client.change_tape("c", :read)
    expect client.set_window(earlier.0, earlier.1) == ok
    expect client.resume_with(later.0, later.1) == ""
    expect client.news() == "paused SEEK at 20"
    expect client.resume_with(16, 8) == "uvwx"
  })
}

test "a tape that's changed with no window, or an empty one, takes its place from the next" {
  has_empty_window = each(false, true)
  with_reels(client => {
    client.start_on("b", records: 0, window: (0, 8))
    client.read_until_seek(20, 4)
    client.change_tape("c", :read)
    if has_empty_window { expect client.set_window(0, 0) == ok }
    client.resume()
    expect client.news() == "paused SEEK at 20"
    expect client.resume_with(8, 16) == "uvwx"
  })
}

test "reading a record makes the place of a tape that came with no window known" {
  with_reels(client => {
    client.start_on("b", records: 0, window: (0, 10))
    client.read(8, 8)
    expect client.news() == "paused EOF at 8"
    client.change_tape("c", :read)
    client.resume()
    expect client.news() == "paused SEEK at 10"
    expect client.resume_with(10, 8) == "ijklmnop"
  })
}

test "skipping a record makes the place known, so that a window may begin inside a record" {
  with_reels(client => {
    client.start_on("b", records: 0, window: (0, 32))
    client.read(28, 4)
    expect client.news() == "paused EOF at 28"
    client.change_tape("c", :read)
    client.resume()
    expect client.news() == "paused EOF at 28"
    expect client.resume_with(27, 8) == ""
    expect client.news() == "paused EOF at 28"
  })
}

test "a restore can go back from a short last record, and finds nothing beyond it" {
  offset = each(21, 22, 29)
  with_reels(shape: Shape { last_size: 2 }, scene: client => {
    client.start_on("a", records: 0, window: (0, 99))
    client.read(20, 2)
    expect client.receive_data() == "uv"
    client.read(17, 4)
    expect client.receive_data() == "rstu"
    client.read(offset, 4)
    expect client.news() == "paused EOF at {max(offset, 22)}"
    expect client.receive_data() == if offset == 21 { "v" } else { "" }
  })
}

test "a tape that's cut between records ends early, and the next one's window shows the gap" {
  with_reels(client => {
    whole = file_of("b")
    write_file("tapes/b.tape", whole[..44])
    client.start_on("b", records: 0, window: (0, 99))
    client.read(0, 12)
    expect client.news() == "paused EOM at 4"
    client.change_tape("c", :read)
    expect client.resume_with(8, 99) == "abcd"
    expect client.news() == "paused SEEK at 4"
  })
}

test "a restore doesn't go on from a tape that's cut between records, unless it's given a window" {
  with_reels(client => {
    whole = file_of("b")
    write_file("tapes/b.tape", whole[..44])
    client.start_on("b", records: 0, window: (0, 99))
    client.read(0, 12)
    expect client.news() == "paused EOM at 4"
    client.change_tape("c", :read)
    expect client.call(ndmp.mover_continue) == [ndmp.precondition]
    expect client.receive_data() == "abcd"

    // A whole copy of the tape has the rest.
    client.change_tape("a", :read)
    expect client.mtio(:fsr) == [ok, 0]
    expect client.resume_with(4, 99) == "efghijkl"
  })
}

test "a restore doesn't go on from an emptied tape, unless it's given a window" {
  with_reels(client => {
    write_file("tapes/b.tape", "")
    client.begin(:restore, "b")
    client.read(0, 8)
    expect client.news() == "paused EOM at 0"
    client.change_tape("c", :read)
    expect client.call(ndmp.mover_continue) == [ndmp.precondition]
    expect client.resume_with(8, 8) == ""
    expect client.news() == "paused SEEK at 0"
  })
}

test "an old tape opens, takes appends and restores" {
  with_server(capacity: 16, scene: () => {
    var client = Client.signed_in("client")
    write_file("tapes/a.tape", old_tape(["VOL1", "|", "abcd", "efgh"]))
    client.append("a", ["ijkl"])
    expect client.contents("a") == ["VOL1", "|", "abcd", "efgh", "ijkl", "|"]

    client.open_after_label("a", :read)
    client.start_mover(:restore)
    for offset in [6, 0] {
      client.read(offset, 6)
      expect client.receive_data() == stream[offset..offset + 6]
    }
  })
}

// Any restore by a client that tells the truth

type Offset = Int where 0 <= it < 30
type Records = Int where 0 <= it <= 6
type ReadLength = Int where 1 <= it <= 9

table WindowSize | length: Int {
  empty          | 0
  short          | 3
  long           | 8
  whole          | 99
}

// What the client may do in a pause. `window_for_read` begins at the next byte that it wants.
type Change = put(Reel, Records) | window(Offset, WindowSize) | window_for_read(WindowSize)
type Changes = List<Change> where it.size <= 3

// The client asks for these bytes unless a read is still going on. Then it answers any pause.
data Turn { offset: Offset, length: ReadLength, changes: Changes }

type Turns = List<Turn> where 4 <= it.size <= 12

// A read that goes past the end of the backup never finishes, so only some plans allow one.
data Plan { reel: Reel, records: Records, window: WindowSize, turns: Turns, may_overrun: Bool }
type Plans = List<Plan> where 4 <= it.size <= 8

type Pause = seek | end_of_file

// What the client knows. It takes the bytes that it expects straight from the stream.
type Model {
  shape: Shape,
  reel: Reel,
  at: Int,        // where the tape really is in the stream
  taken_at: Int,  // where the mover last had a tape, or was told that one is
  put_at: Int,
  is_place_known: Bool,
  window: (Int, Int),
  wanted: (Int, Int) = (0, 0),
  pause: Pause? = none,
}

fn Model.end(self) -> Int { @shape.place(@reel, @reel.count) }

fn Model.expect_what_follows(edit self, edit client: Client) {
  var bytes = ""
  @pause = none
  while @wanted.0 < @wanted.1 and @pause is none {
    next = @wanted.0
    if not (@window.0 <= next < @window.0 + @window.1) or next < @put_at {
      @pause = :seek
    } else if next >= @end() {
      if @at < @end() { @is_place_known = true }
      (@at, @taken_at, @pause) = (@end(), @end(), :end_of_file)
    } else {
      bytes.add(stream[next..next + 1])
      record_end = min((next + 1).round_up(@shape.record_size), @end())
      (@at, @taken_at, @is_place_known) = (record_end, record_end, true)
      @wanted.0 += 1
    }
  }

  expect client.receive_data() == bytes
  if @pause is some(pause) {
    expect client.news() == "paused {if pause is :seek { "SEEK" } else { "EOF" }} at {@wanted.0}"
  }
}

fn Model.put(edit self, edit client: Client, reel: Reel, at: Int) {
  if reel == @reel {
    expect client.mtio(:rew) == [ok, 0]
  } else {
    client.change_tape(reel.name, :read)
  }

  expect client.mtio(:fsr, at.ceil_div(@shape.record_size) - reel.first) == [ok, 0]
  (@reel, @at) = (reel, at)
}

fn Model.set_window(edit self, edit client: Client, offset: Int, length: Int) -> (Int, Int) {
  expect client.set_window(offset, length) == ok
  @window = (offset, length)
  @window
}

// Makes the changes, then sets one more window if they would mislead the mover, and continues.
fn Model.answer_pause(edit self, edit client: Client, changes: [Change]) {
  (old_reel, old_at, was_place_known) = (@reel, @at, @is_place_known)
  var windows = List<(Int, Int)>()
  for change in changes {
    match change {
      :put(reel, records) => @put(edit client, reel, @shape.place(reel, records))
      :window(offset, size) => windows.push(@set_window(edit client, offset, size.length))
      :window_for_read(size) => windows.push(@set_window(edit client, @wanted.0, size.length))
    }
  }

  if (@reel, @at) != (old_reel, old_at) { @is_place_known = false }
  is_at_end = @pause is some(:end_of_file)
  if is_at_end and @at != old_at and windows.is_empty() {
    windows.push(@set_window(edit client, @at, @window.1))
  }

  if not @is_place_known and not windows.is_empty() {
    (offset, length) = windows.last_where(window => window.1 > 0) else windows[windows.size - 1]
    if offset != @at { _ = @set_window(edit client, @at, length) }

    // The next tape can't begin before the last one ended, and none can be put after a short
    // record.
    is_too_early = is_at_end and @reel != old_reel and @at < old_at
    short_size = @at % @shape.record_size
    if is_too_early or (short_size > 0 and @at != @taken_at) {
      expect client.call(ndmp.mover_continue) == [ndmp.precondition]
      at = if is_too_early { old_at } else { @at - short_size }
      @put(edit client, if at <= @end() { @reel } else { old_reel }, at)
      _ = @set_window(edit client, @at, length)
    }

    if was_place_known and (@reel, @at) == (old_reel, old_at) {
      @is_place_known = true
    } else {
      (@put_at, @taken_at, @is_place_known) = (@at, @at, length > 0)
    }
  } else if not @is_place_known and is_at_end {
    @put_at = @at
  }

  client.resume()
}

test "a truthful client gets the bytes that it asks for, in any order of windows, tapes and reads" (
  shape: Shape,
  plans: Plans,
) {
  with_reels(shape: shape, scene: client => {
    for plan in plans {
      // A restore can't start after a short record.
      records =
        min(plan.reel.first + min(plan.records, plan.reel.count), shape.size() / shape.record_size)
      at = records * shape.record_size
      window = (at, plan.window.length)
      var model = Model {
        shape,
        reel: plan.reel,
        at,
        taken_at: at,
        put_at: at,
        is_place_known: window.1 > 0,
        window,
      }

      client.start_on(plan.reel.name, records - plan.reel.first, window, shape.record_size)
      for turn in plan.turns {
        if model.pause is none {
          limit = shape.size() + if plan.may_overrun { shape.record_size } else { 0 }
          offset = turn.offset % limit
          model.wanted = (offset, min(offset + turn.length, limit))
          client.read(offset, model.wanted.1 - offset)
          model.expect_what_follows(edit client)
        }

        if model.pause is not none {
          model.answer_pause(edit client, turn.changes)
          model.expect_what_follows(edit client)
        }
      }

      client.abort_job()
    }
  })
}
