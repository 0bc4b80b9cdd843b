// The mover interface, as a client sees it.
import server/scenarios { close, listen_at, wait }
import ./client as ndmp { Client, endless, ok, words }
import ./scene { with_server }

with scenarios

test "a backup pauses at a window's edge and a tape's end, and goes on from there" {
  with_server(() => {
    var client = Client.signed_in("client")
    expect client.set_window(0, 4) == ok
    client.begin(:backup, "a")
    for piece in ["ab", "cdefghi", "jklmn"] { client.send_data(piece) }
    close(client.data_name())

    expect client.news() == "paused EOW at 4"
    expect client.call(ndmp.mover_get_state)[..18]
      == [ok, 0, 3, 5, 0, 4, 1, 0, 4, 0, 4, 0, 0, 0, 0, 0, 4, 1]
    client.resume()
    expect client.news() == "paused EOW at 4"
    expect client.set_window(8, 4) == ndmp.illegal_args
    expect client.set_window(4, endless) == ok
    client.resume()

    // Half of the next record would fit on this tape.
    expect client.news() == "paused EOM at 8"
    client.resume()
    expect client.news() == "paused EOM at 8"
    wait(3h)
    client.change_tape("b", :write)
    client.resume()
    expect client.news() == "halted CLOSED"
    client.end_job()
    expect client.contents("a") == ["abcd", "efgh", "|"]
    expect client.contents("b") == ["ijkl", "mn", "|"]
  })
}

test "a stream that just fills its window and its tape doesn't pause" {
  with_server(() => {
    var client = Client.signed_in("client")
    expect client.set_window(0, 10) == ok
    client.begin(:backup, "a", record_size: 5)
    client.send_data("abcdefghij")
    close(client.data_name())
    expect client.news() == "halted CLOSED"
  })
}

test "requests in the wrong state leave a running backup as it was" {
  with_server(() => {
    var client = Client.signed_in("client")
    client.begin(:backup, "a")
    client.send_data("abcdef")
    states = (client.call(ndmp.mover_get_state), client.call(ndmp.tape_get_state))

    for code in [ndmp.mover_continue, ndmp.mover_stop, ndmp.mover_close, ndmp.tape_close] {
      expect client.call(code) == [ndmp.illegal_state]
    }

    expect client.call(ndmp.mover_set_record_size, words([2])) == [ndmp.illegal_state]
    expect client.call(ndmp.mover_listen, words([0, 1])) == [ndmp.illegal_state, 0]
    expect client.set_window(0, 4) == ndmp.illegal_state
    expect client.mtio(:rew) == [ndmp.illegal_state, 0]
    expect client.write("x") == [ndmp.illegal_state, 0]
    expect (client.call(ndmp.mover_get_state), client.call(ndmp.tape_get_state)) == states

    client.send_data("gh")
    close(client.data_name())
    expect client.news() == "halted CLOSED"
    client.end_job()
    expect client.contents("a") == ["abcd", "efgh", "|"]
  })
}

test "a mover that's aborted while it listens is as new once it's stopped" {
  with_server(() => {
    var client = Client.signed_in("client"), stranger = Client("stranger")
    expect client.call(ndmp.mover_set_record_size, words([4])) == [ok]
    idle = client.call(ndmp.mover_get_state)
    expect stranger.call(ndmp.mover_get_state)
      == [ndmp.not_authorized] + List.filled(idle.size - 1, 0)

    expect client.call(ndmp.mover_listen, words([0, 1])) == [ndmp.device_not_open, 0]
    expect client.open("a", :write) == ok
    expect client.call(ndmp.mover_listen, words([0, 0])) == [ndmp.illegal_args, 0]
    expect client.call(ndmp.mover_listen, words([0, 1]))[0] == ok
    expect client.call(ndmp.mover_abort) == [ok]
    expect client.news() == "halted ABORTED"
    client.end_job()
    expect client.call(ndmp.mover_get_state) == idle
  })
}

test "a restore goes on across a window, a file mark and a tape" {
  with_server(() => {
    var client = Client.signed_in("client")
    client.prepare("a", ["abcd", "efgh"])
    client.prepare("b", ["VOL2", "|", "ijkl", "mn"])
    expect client.set_window(0, 6) == ok
    client.begin(:restore, "a")
    client.read(0, endless)
    expect client.news() == "paused SEEK at 6"
    expect client.receive_data() == "abcdef"

    expect client.set_window(6, endless) == ok
    client.resume()
    expect client.news() == "paused EOF at 8"
    expect client.mtio(:fsf) == [ok, 0]
    client.resume()
    expect client.news() == "paused EOM at 8"
    client.resume()
    expect client.news() == "paused EOM at 8"

    client.change_tape("b", :read)
    expect client.mtio(:fsf) == [ok, 0]
    expect client.call(ndmp.mover_continue) == [ndmp.precondition]
    expect client.set_window(8, endless) == ok
    client.resume()
    expect client.news() == "paused EOF at 14"
    expect client.call(ndmp.mover_close) == [ok]
    expect client.news() == "halted CLOSED"
    expect client.receive_data() == "ghijklmn"
  })
}

test "a restore doesn't take a tape's label for the end of the tape before" {
  with_server(() => {
    var client = Client.signed_in("client")
    client.prepare("a", ["abcd"])
    client.prepare("b", ["VOL2", "efgh"])
    client.begin(:restore, "a")
    client.read(5, 2)
    expect client.news() == "paused EOF at 5"
    client.change_tape("b", :read)
    expect client.mtio(:fsr) == [ok, 0]
    client.resume()
    expect client.receive_data() == "fg"

    client.read(1, 2)
    expect client.news() == "paused SEEK at 1"
    client.change_tape("a", :read)
    expect client.set_window(0, 4) == ok
    client.resume()
    expect client.receive_data() == "bc"
    close(client.data_name())
    expect client.news() == "halted CLOSED"
  })
}

test "a restore finds any range on a tape, forward or back" {
  with_server(() => {
    var client = Client.signed_in("client")
    client.prepare("a", ["abc", "def", "ghi", "j"])
    client.begin(:restore, "a", record_size: 3)
    for start in [9, 0, 7, 2, 3, 8, 1, 6, 5, 4] {
      for end in [10, start + 1] {
        client.read(start, end - start)
        expect client.receive_data() == "abcdefghij"[start..end]
      }
    }
  })
}

test "a restore counts a short record by its own size, whether it skips it or backs over it" {
  with_server(() => {
    var client = Client.signed_in("client")
    client.prepare("a", ["a", "bcd", "ef", "ghi", "j"])
    client.begin(:restore, "a", record_size: 3)
    for start in [9, 0, 7, 2, 5] {
      client.read(start, 1)
      expect client.receive_data() == "abcdefghij"[start..start + 1]
    }
  })
}

test "a record that's too large halts a restore, whether it's read or skipped" {
  with_server(() => {
    var client = Client.signed_in("client")
    client.prepare("a", ["abcdefgh"])
    for offset in [0, 6] {
      client.begin(:restore, "a")
      client.read(offset, 1)
      expect client.news() == "halted MEDIA_ERROR"
      client.end_job()
    }
  })
}

const data_servers: List<Text> = ["--data-servers=127.0.0.1:9000,127.0.0.1:9001"]

fn connect_for_backup(edit client: Client, ports: [Int]) -> List<Int> {
  addresses = ports.flat_map(
    port => words([0x7f00_0001, port, 1]) + ndmp.opaque("name") + ndmp.opaque("value")
  )
  client.call(ndmp.mover_connect, words([0, 1, ports.size]) + addresses)
}

test "the mover connects to the first data server that's allowed and answers" {
  with_server(options: data_servers, scene: () => {
    var client = Client.signed_in("client")
    expect client.call(ndmp.config_get_connection_type) == [ok, 1, 1]
    listen_at(client.data_name(), 9001)
    listen_at("not-allowed", 9002)
    expect client.open("a", :write) == ok
    expect client.call(ndmp.mover_set_record_size, words([4])) == [ok]
    expect connect_for_backup(edit client, []) == [ndmp.illegal_args]
    expect connect_for_backup(edit client, [9002, 9000]) == [ndmp.connect_error]
    expect connect_for_backup(edit client, [9002, 9000, 9001]) == [ok]

    client.send_data("abcdef")
    close(client.data_name())
    expect client.news() == "halted CLOSED"
    client.end_job()
    expect client.contents("a") == ["abcd", "ef", "|"]
  })
}

test "the mover takes up to 64 addresses to connect to" {
  with_server(() => {
    var client = Client.signed_in("client")
    expect client.open("a", :write) == ok
    expect client.call(ndmp.mover_set_record_size, words([4])) == [ok]
    idle = client.call(ndmp.mover_get_state)
    for (count, answer) in [(64, ndmp.connect_error), (65, ndmp.illegal_args)] {
      expect connect_for_backup(edit client, List.filled(count, 9000)) == [answer]
      expect client.call(ndmp.mover_get_state) == idle
    }
  })
}

test "a backup only starts at a multiple of the record size" {
  length = each(0, 8, endless)
  with_server(options: data_servers, scene: () => {
    var client = Client.signed_in("client")
    expect client.open("a", :write) == ok
    expect client.call(ndmp.mover_set_record_size, words([4])) == [ok]
    expect client.set_window(3, length) == ok
    idle = client.call(ndmp.mover_get_state)
    expect client.call(ndmp.mover_listen, words([0, 1])) == [ndmp.precondition, 0]
    expect connect_for_backup(edit client, [9000]) == [ndmp.precondition]
    expect client.call(ndmp.mover_get_state) == idle

    expect client.set_window(4, length) == ok
    client.start_mover(:backup)
  })
}

test "a restore refuses the last tape's window for the next tape" {
  with_server(() => {
    var client = Client.signed_in("client")
    client.prepare("a", ["abcd"])
    client.prepare("b", ["efgh", "ijkl"])
    client.begin(:restore, "a")
    client.read(0, 12)
    expect client.news() == "paused EOF at 4"
    client.change_tape("b", :read)
    expect client.set_window(0, endless) == ok
    expect client.call(ndmp.mover_continue) == [ndmp.precondition]

    expect client.set_window(4, endless) == ok
    client.resume()
    expect client.receive_data() == "abcdefghijkl"
  })
}
