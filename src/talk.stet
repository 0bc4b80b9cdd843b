// Handles one control connection, from the greeting to its end.
import net
import tasks
import server/listener { Connection, EndReason }
import ./layout { max_record_size }
import ./message { Framer, Message }
import ./reply
import ./request { Kind }
import ./session { Session, Setup }

const max_size_before_sign_in = 4 << 10
const max_message_size = max_record_size + max_size_before_sign_in

pub const options: listener.Options = listener.Options {
  request_read_timeout: 60s,
  shutdown_timeout: 4s,
  files_per_connection: 3,  // a tape, a data connection and the listener for that
  memory_per_connection: 4 * max_record_size,
  limits: tasks.Limits { cpu: :per_slice(10s), memory: (1 << 20) + 16 * max_message_size },
}

pub fn handle_connection(edit connection: Connection, setup: Setup) {
  var client = Session(setup, connection.socket)
  converse(edit connection, edit client) catch reason {
    client.finish()
    fail reason
  }

  client.finish()
}

fn converse(edit connection: Connection, edit client: Session) {
  // No request can see a pause or a halt, or change the tape, before the mover's records are
  // synced.
  claim before Session.run {
    (after Session.step_mover returned _ { Session.settle_mover returned _ })
      and (after respond returned _ { Session.settle_mover returned _ })
  }

  var framer = Framer()
  connection.send(framer.notice(reply.connection_status(:connected, "")))
  while not client.is_over {
    // A job may wait for hours for its next tape. TCP keepalive drops a client that has died.
    if client.is_signed_in { connection.idle_timeout = forever }

    // A full server drops an idle stranger to make room, or strangers could keep every place.
    connection.evict_when_full = if client.is_signed_in { :unused } else { :any_idle }
    connection.mark_idle()

    // The mover's steps and the client's requests take turns, so neither can hold up the other.
    if client.is_moving() {
      if listener.is_draining() or not tasks.yield_now() { fail EndReason.draining }
      client.step_mover(edit connection)
      send_notice(edit connection, edit client, edit framer)
      if connection.buffered_size() == 0 and Net.peek(connection.socket) is :quiet { continue }
    } else if client.owes_byte() {
      client.send_owed_byte(edit connection)
    }

    max_size = if client.is_signed_in { max_message_size } else { max_size_before_sign_in }
    received = message.receive(edit connection, max_size) else return

    // The server asks nothing, so anything but a request is ignored.
    if received.is_request { connection.send(respond(edit client, edit framer, received)) }
    send_notice(edit connection, edit client, edit framer)
  }
}

fn send_notice(edit connection: Connection, edit client: Session, edit framer: Framer) {
  if client.settle_mover() is some(notice) { connection.send(framer.notice(notice)) }
}

fn respond(edit client: Session, edit framer: Framer, received: Message) -> List<u8> {
  kind = Kind.of_code(received.code) else return framer.rejection(received, :not_supported)
  if not client.supports(kind) { return framer.rejection(received, :not_supported) }
  fields = client.run(request.parse(kind, received.body)) catch refusal {
    if refusal is :xdr_decode { return framer.rejection(received, refusal) }
    return framer.reply(received, reply.failure(kind, refusal))
  }

  if kind is :connect_close { return [] }  // It has no reply.
  framer.reply(received, reply.success(kind, fields))
}

pub fn send_goodbye(socket: net.Conn, reason: EndReason) {
  // A refusal takes the place of the greeting, so it's only for a client that hasn't had one.
  if reason is :full and Net.bytes_written(socket) == 0 {
    var framer = Framer()
    _ = Net.write(socket, framer.notice(reply.connection_status(:refused, "the server is full")))
  }
}
