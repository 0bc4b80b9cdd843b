// The tape interface, as a client sees it.
import tasks
import server/scenarios { close, power_loss, start, wait }
import ./client as ndmp { Client, ok, opaque, words }
import ./scene { with_server }

with scenarios

test "a client writes records and marks, and finds them again" {
  with_server(() => {
    var client = Client.signed_in("client")
    expect client.open("a", :write) == ok
    expect client.write("one") == [ok, 3]
    expect client.mtio(:eof) == [ok, 0]
    expect client.write("") == [ok, 0]
    expect client.write("three") == [ok, 5]
    expect client.write("big") == [ndmp.eom_error, 0]
    expect client.call(ndmp.tape_get_state) == [0, ok, 0, 1, 0, 0, 1, 0, 10, 0, 2]

    expect client.mtio(:rew) == [ok, 0]
    expect client.mtio(:fsr, 5) == [ok, 4]
    expect client.mtio(:fsf, 5) == [ok, 3]
    expect client.mtio(:bsf) == [ok, 0]
    expect client.mtio(:bsr, 2) == [ok, 1]
    expect client.request(ndmp.tape_read, words([2])).body == words([ok]) + opaque("th")
    expect client.call(ndmp.tape_read, words([2])) == [ndmp.eof_error, 0]
    client.close_tape()
    expect client.contents("a") == ["one", "|", "three", "|"]
  })
}

test "RAW mode writes, and a read of no bytes gets nothing and doesn't move the tape" {
  with_server(() => {
    var client = Client.signed_in("client")
    expect client.open("a", :raw) == ok
    expect client.write("abcd") == [ok, 4]
    expect client.call(ndmp.tape_read, words([0])) == [ok, 0]
    client.close_tape()
    expect client.contents("a") == ["abcd", "|"]

    expect client.open("a", :read) == ok
    expect client.call(ndmp.tape_read, words([0])) == [ok, 0]
    expect client.request(ndmp.tape_read, words([4])).body == words([ok]) + opaque("abcd")
  })
}

test "a tape that's only opened for reading isn't said to be write-protected" {
  with_server(() => {
    var client = Client.signed_in("client")
    expect client.open("a", :read) == ok
    expect client.call(ndmp.tape_get_state) == [0, ok, 0, 0, 0, 0, 0, 0, 10, 0, 10]
  })
}

test "nothing about tapes is allowed before signing in" {
  with_server(() => {
    var client = Client("stranger")
    expect client.open("a", :read) == ndmp.not_authorized
    expect client.call(ndmp.config_get_tape_info) == [ndmp.not_authorized, 0]
  })
}

test "the tapes are those in the folder, and no others" {
  with_server(() => {
    var client = Client.signed_in("client")
    devices = ["a", "b", "c"].flat_map(name => opaque(name) + words([1, 0]))
    expect client.request(ndmp.config_get_tape_info).body
      == words([ok, 1]) + opaque("virtual tape") + words([3]) + devices
    for name in ["d", "../outside", "", "a\0"] {
      expect client.open(name, :write) == ndmp.no_device
    }
  })
}

test "a tape device refuses what its state doesn't allow" {
  with_server(() => {
    var client = Client.signed_in("client")
    expect client.call(ndmp.tape_close) == [ndmp.device_not_open]
    expect client.call(ndmp.tape_get_state) == [0, ndmp.device_not_open, 0, 0, 0, 0, 0, 0, 0, 0, 0]
    expect client.call(ndmp.tape_open, opaque("a") + words([3])) == [ndmp.illegal_args]

    expect client.open("a", :read) == ok
    expect client.open("b", :write) == ndmp.device_opened
    expect client.write("x") == [ndmp.permission, 0]
    expect client.call(ndmp.tape_mtio, words([8, 1])) == [ndmp.illegal_args, 0]
    expect client.mtio(:tur) == [ok, 0]
    expect client.mtio(:off) == [ok, 0]
    expect client.mtio(:tur) == [ndmp.no_tape_loaded, 0]
    client.close_tape()
  })
}

test "of clients that open a tape at once, one gets it" {
  with_server(() => {
    errors = simulate(only: [], () => tasks.map_index(3, index => {
      var client = Client.signed_in("client-{index}")
      client.open("a", if index == 0 { :read } else { :write })
    }))

    expect errors.sorted() == [ok, ndmp.device_busy, ndmp.device_busy]
  })
}

test "a client that disconnects has its file ended and its tape released" {
  with_server(() => {
    var first = Client.signed_in("first"), second = Client.signed_in("second")
    expect first.open("a", :write) == ok
    expect first.write("one") == [ok, 3]
    close("first")
    wait(1s)
    expect second.contents("a") == ["one", "|"]
  })
}

test "whatever fails, a confirmed record is kept, and nothing that it replaced comes back" {
  with_server(() => {
    var client = Client.signed_in("before")
    expect client.open("a", :write) == ok
    for record in ["old", "too"] { expect client.write(record) == [ok, 3] }
    expect client.mtio(:rew) == [ok, 0]
    answer = simulate(() => client.write("new") catch _ { List<Int>() })

    power_loss()
    start([])
    var reader = Client.signed_in("after")
    found = reader.contents("a").join(" ")

    // If the session was canceled, before or after its reply, it has ended the file with a mark,
    // which a power loss may have torn.
    was_kept = found is "new" | "new |" | "new !"
    expect was_kept or (answer != [ok, 3] and found is "old too |" | "" | "!")
  })
}
