// These tests run the real main on a simulated network, disk and clock.
import server/scenarios { checkpoint, send_sigterm, write_bytes }
import ./client as ndmp { Client, credentials, frame, ok, words }
import ./scene { with_server }

with scenarios

test "only version 4 is agreed to, and only once" {
  with_server(() => {
    var client = Client("a")
    expect client.call(ndmp.connect_open, words([3])) == [ndmp.illegal_args]
    expect client.call(ndmp.connect_open, words([4])) == [ok]
    expect client.call(ndmp.connect_open, words([4])) == [ndmp.illegal_state]

    last = write_bytes("a", frame(4, ndmp.connect_close, []), 1s)
    expect last.bytes().is_empty() and last.is_closed()
  })
}

test "a request that isn't understood gets an error in the header, and the session goes on" {
  with_server(() => {
    var client = Client("a")
    unknown = client.request(0x401)
    expect unknown.header_error == ndmp.not_supported and unknown.body.is_empty()
    expect client.request(ndmp.connect_open, [0, 0]).header_error == ndmp.xdr_decode
    expect client.call(ndmp.connect_open, words([4])) == [ok]
  })
}

test "a request may come in fragments, and a stray reply is ignored" {
  with_server(() => {
    var client = Client("a")
    stray = words([0x8000_001c, 1, 0, 1, ndmp.connect_open, 1, 0, 4])
    expect write_bytes("a", stray + words([8, 2, 0]), 1s).bytes().is_empty()
    reply = client.exchange(words([0x8000_0014, 0, ndmp.connect_open, 0, 0, 4]))
    expect reply.reply_sequence == 2 and reply.words() == [ok]
  })
}

test "a message that's too short or too long closes the connection" {
  with_server(() => {
    for index, bytes in [words([0x8000_0004, 1]), words([0xffff_ffff])] {
      client = Client("client-{index}")
      expect write_bytes(client.name, bytes, 10s).is_closed()
    }
  })
}

test "a message may have 4 KiB before sign-in, and 1 MiB more after it" {
  (is_signed_in, limit) = each((false, 4096), (true, 1_052_672))
  with_server(() => {
    var client = if is_signed_in { Client.signed_in("a") } else { Client("a") }
    padding = "\0".repeat(limit - 24)  // The header counts, and the record mark doesn't.
    expect client.call(ndmp.config_get_server_info, padding)[0] == ok
    last = write_bytes("a", frame(3, ndmp.config_get_server_info, padding + "\0"), 10s)
    expect last.bytes().is_empty() and last.is_closed()
  })
}

test "a shutdown doesn't wait for an idle client" {
  with_server(() => {
    _ = Client("a")
    since = checkpoint()
    send_sigterm()
    expect since.exit_codes() == [0]
    expect checkpoint().at - since.at < 1000
  })
}

test "a client can learn how to sign in, and do so" {
  with_server(() => {
    var client = Client("a")
    expect client.call(ndmp.config_get_server_info).last_items(2) == [1, 1]
    expect client.call(ndmp.config_get_auth_attr, words([1])) == [ok, 1]
    expect client.call(ndmp.config_get_auth_attr, words([2])) == [ndmp.illegal_args, 0]
    expect client.call(ndmp.connect_client_auth, words([0])) == [ndmp.illegal_args]
    expect client.call(ndmp.connect_client_auth, credentials("ann", ndmp.password)) == [ok]
  })
}

test "a wrong name or password closes the connection" {
  with_server(() => {
    wrong = [credentials("bob", ndmp.password), credentials("ann", ""), credentials("ann", [0xff])]
    for index, body in wrong {
      var client = Client("client-{index}")
      expect client.call(ndmp.connect_client_auth, body) == [ndmp.not_authorized]
      expect client.is_closed
    }
  })
}
