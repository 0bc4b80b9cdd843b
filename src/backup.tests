// What a client may write while its backup is paused.
import server/scenarios { close, read_file_bytes, write_file }
import ./client as ndmp { Client, ok, precondition }
import ./scene { with_server }

with scenarios

const stream = "abcdefghijklmnopqrstuvwxyz01"

fn Client.send_stream(self, size: Int) {
  @send_data(stream[..size])
  close(@data_name())
}

fn Client.expect_no_writing(edit self) {
  state = @call(ndmp.mover_get_state)
  expect @call(ndmp.mover_continue) == [precondition]
  expect @write("LBL1") == [precondition, 0]
  expect @mtio(:eof) == [precondition, 0]
  expect @call(ndmp.mover_get_state) == state
}

fn Client.finish_backup(edit self) {
  @resume()
  expect @news() == "halted CLOSED"
  @end_job()
}

test "a backup doesn't write over its full tape when that's opened again" {
  with_server(capacity: 12, scene: () => {
    var client = Client.signed_in("client")
    client.begin(:backup, "a")
    client.send_stream(16)
    expect client.news() == "paused EOM at 12"
    client.change_tape("a", :write)
    client.expect_no_writing()

    client.change_tape("b", :write)
    client.finish_backup()
    expect client.contents("a") == ["abcd", "efgh", "ijkl", "|"]
    expect client.contents("b") == ["mnop", "|"]
  })
}

test "a backup doesn't write over an earlier tape, until that's emptied" {
  with_server(capacity: 12, scene: () => {
    var client = Client.signed_in("client")
    client.begin(:backup, "a")
    client.send_stream(28)
    expect client.news() == "paused EOM at 12"
    client.change_tape("b", :write)
    client.resume()
    expect client.news() == "paused EOM at 24"
    client.change_tape("a", :write)
    client.expect_no_writing()

    expect client.call(ndmp.tape_close) == [ok]
    write_file("tapes/a.tape", "")
    expect client.open("a", :write) == ok
    client.finish_backup()
    expect client.contents("a") == ["yz01", "|"]
  })
}

test "a backup that's spaced back only goes on once it's spaced forward again" {
  with_server(capacity: 100, scene: () => {
    var client = Client.signed_in("client")
    expect client.set_window(0, 8) == ok
    client.begin(:backup, "a")
    client.send_stream(16)
    expect client.news() == "paused EOW at 8"
    expect client.mtio(:bsr) == [ok, 0]
    expect client.set_window(8, 8) == ok
    client.expect_no_writing()

    expect client.mtio(:fsr) == [ok, 0]
    client.finish_backup()
    expect client.contents("a") == ["abcd", "efgh", "ijkl", "mnop", "|"]
  })
}
