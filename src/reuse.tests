// Tapes that are written again, and what's then restored from them.
import server/scenarios { close, kill, power_loss, start }
import ./client as ndmp { Client, endless, ok }
import ./scene { with_server }

with scenarios

// Backups that write nothing to a tape

test "a backup whose first record doesn't fit erases what followed its place" {
  with_server(capacity: 12, scene: () => {
    var client = Client.signed_in("client")
    client.prepare("a", ["JOB1JOB1", "|", "old"])
    expect client.open("a", :write) == ok
    expect client.mtio(:fsf) == [ok, 0]
    client.start_mover(:backup, record_size: 8)
    client.send_data("abcdefghijk")
    close(client.data_name())
    expect client.news() == "paused EOM at 0"
    client.change_tape("b", :write)
    client.resume()
    expect client.news() == "halted CLOSED"
    client.end_job()
    expect client.contents("a") == ["JOB1JOB1", "|", "|"]
    expect client.contents("b") == ["abcdefgh", "ijk", "|"]

    expect client.open("a", :read) == ok
    expect client.mtio(:fsf) == [ok, 0]
    client.start_mover(:restore, record_size: 8)
    client.read(0, 11)
    expect client.news() == "paused EOF at 0"
    client.change_tape("b", :read)
    client.resume()
    expect client.receive_data() == "abcdefghijk"
  })
}

fn with_used_tape<E>(scene: fn(edit Client) fails E) {
  with_server(capacity: 100, scene: () => {
    var client = Client.signed_in("client")
    client.prepare("a", ["old1", "old2"])
    scene(edit client)
  })
}

fn Client.back_up_nothing(edit self) {
  @begin(:backup, "a")
  close(@data_name())
  expect @news() == "halted CLOSED"
}

test "an empty backup restores as empty" {
  with_used_tape(client => {
    client.back_up_nothing()
    client.end_job()
    expect client.contents("a") == ["|"]

    client.begin(:restore, "a")
    client.read(0, endless)
    expect client.news() == "paused EOF at 0" and client.receive_data() == ""
  })
}

test "a crash doesn't bring back what an empty backup erased" {
  has_lost_power = each(false, true)
  with_used_tape(client => {
    client.back_up_nothing()
    if has_lost_power { power_loss() } else { kill() }
    start([])
    var reader = Client.signed_in("reader")
    expect reader.contents("a").is_empty()
  })
}

test "a backup that's aborted while it listens erases nothing" {
  with_used_tape(client => {
    expect client.open("a", :write) == ok
    expect client.call(ndmp.mover_set_record_size, ndmp.words([4])) == [ok]
    expect client.call(ndmp.mover_listen, ndmp.words([0, 1]))[0] == ok
    client.abort_job()
    expect client.contents("a") == ["old1", "old2", "|"]
  })
}
