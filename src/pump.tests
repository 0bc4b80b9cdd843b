// The mover interface, as a client sees it.
import server/scenarios { close, wait }
import ./client as ndmp { Client, endless, ok, words }
import ./scene { with_server }

with scenarios

test "a backup pauses at a window's edge and a tape's end, and goes on from there" {
  with_server(() => {
    var client = Client.signed_in("client")
    expect client.set_window(0, 4) == ok
    client.begin(:backup, "a")
    for piece in ["ab", "cdefghi", "jklmn"] { client.send_data(piece) }
    close(client.data_name())

    expect client.news() == "paused EOW at 4"
    expect client.call(ndmp.mover_get_state)[..18]
      == [ok, 0, 3, 5, 0, 4, 1, 0, 4, 0, 4, 0, 0, 0, 0, 0, 4, 1]
    client.resume()
    expect client.news() == "paused EOW at 4"
    expect client.set_window(8, 4) == ndmp.illegal_args
    expect client.set_window(4, endless) == ok
    client.resume()

    // Half of the next record would fit on this tape.
    expect client.news() == "paused EOM at 8"
    client.resume()
    expect client.news() == "paused EOM at 8"
    wait(3h)
    client.change_tape("b", :write)
    client.resume()
    expect client.news() == "halted CLOSED"
    client.end_job()
    expect client.contents("a") == ["abcd", "efgh", "|"]
    expect client.contents("b") == ["ijkl", "mn", "|"]
  })
}

test "a stream that just fills its window and its tape doesn't pause" {
  with_server(() => {
    var client = Client.signed_in("client")
    expect client.set_window(0, 10) == ok
    client.begin(:backup, "a", record_size: 5)
    client.send_data("abcdefghij")
    close(client.data_name())
    expect client.news() == "halted CLOSED"
  })
}

test "requests in the wrong state leave a running backup as it was" {
  with_server(() => {
    var client = Client.signed_in("client")
    client.begin(:backup, "a")
    client.send_data("abcdef")
    states = (client.call(ndmp.mover_get_state), client.call(ndmp.tape_get_state))

    for code in [ndmp.mover_continue, ndmp.mover_stop, ndmp.mover_close, ndmp.tape_close] {
      expect client.call(code) == [ndmp.illegal_state]
    }

    expect client.call(ndmp.mover_set_record_size, words([2])) == [ndmp.illegal_state]
    expect client.call(ndmp.mover_listen, words([0, 1])) == [ndmp.illegal_state, 0]
    expect client.set_window(0, 4) == ndmp.illegal_state
    expect client.mtio(:rew) == [ndmp.illegal_state, 0]
    expect client.write("x") == [ndmp.illegal_state, 0]
    expect (client.call(ndmp.mover_get_state), client.call(ndmp.tape_get_state)) == states

    client.send_data("gh")
    close(client.data_name())
    expect client.news() == "halted CLOSED"
    client.end_job()
    expect client.contents("a") == ["abcd", "efgh", "|"]
  })
}

test "a mover that's aborted while it listens is as new once it's stopped" {
  with_server(() => {
    var client = Client.signed_in("client"), stranger = Client("stranger")
    expect client.call(ndmp.mover_set_record_size, words([4])) == [ok]
    idle = client.call(ndmp.mover_get_state)
    expect stranger.call(ndmp.mover_get_state)
      == [ndmp.not_authorized] + List.filled(idle.size - 1, 0)

    expect client.call(ndmp.mover_listen, words([0, 1])) == [ndmp.device_not_open, 0]
    expect client.open("a", :write) == ok
    expect client.call(ndmp.mover_listen, words([0, 0])) == [ndmp.illegal_args, 0]
    expect client.call(ndmp.mover_listen, words([0, 1]))[0] == ok
    expect client.call(ndmp.mover_abort) == [ok]
    expect client.news() == "halted ABORTED"
    client.end_job()
    expect client.call(ndmp.mover_get_state) == idle
  })
}
