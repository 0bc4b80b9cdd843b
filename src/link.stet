// The mover's data connection. A session has one task, so each wait here gives way as soon as a
// request arrives on the control connection. A wait that gives way has lost nothing.
import addr { Addr }
import net { Conn, LocalPort }
import sockets { Sockets }
import tasks
import server/listener { Connection, EndReason }
import ./refusal { Refusal }

// NDMP version 4 has only IPv4 addresses.
pub data Address { ip: u32, port: u16 }

// `socket` is a listener until a peer connects from one of the `trusted` addresses.
pub type Link {
  pub readonly address: Address,
  socket: Conn,
  pub readonly trusted: List<Addr> = [],
  // A socket whose last write stopped partway can't be ended cleanly. So a send that gives way also
  // takes the next byte, which makes a whole write once there's room.
  held_byte: u8? = none,
  is_finished: Bool = false,  // The stream's end follows as soon as no byte is held.
}

// Listens at a free port, for the client or a data server. The address has the IP at which the
// client reached this server.
pub fn Link.listen(host: Host, data_servers: [Url], control: Conn) -> Link {
  // It trusts the client's address and the listed ones, and no other.
  claim if succeeds {
    every ip: Addr {
      result.trusted.has(ip)
        == (peer_ip(control) returned some(ip)
          or data_servers.any(server => listed_ip(server) == ip))
    }
  }

  client = peer_ip(control) else fail Refusal.connect
  local = Sockets.local_address(control)?.endpoint() else fail Refusal.connect
  :v4(ip) = local.address.unmapped() else fail Refusal.not_supported
  socket = net.listen(host, 0) catch e {
    Log.line("can't listen for a data connection: {e}")
    fail Refusal.connect
  }

  port = LocalPort.of_conn(socket) else panic("a TCP listener has a port")
  trusted = data_servers.filter_map(server => listed_ip(server)) + [client]
  Link { address: Address { ip, port: u16(port) }, socket, trusted }
}

fn peer_ip(socket: Conn) -> Addr? { (try Sockets.peer_address(socket)?.endpoint()).address }

// Returns none for a host's name, which `dial` never matches either.
fn listed_ip(server: Url) -> Addr? { addr.parse((try net.destination(server)).host) }

// Connects to the first of the addresses that the operator allows and that answers.
pub fn Link.connect(allowed: [Url], addresses: [Address]) -> Link {
  for address in addresses {
    socket = dial(allowed, address) catch e {
      Log.line("can't make a data connection: {e}")
      continue
    }

    Net.reset_on_close(socket)
    return Link { address, socket }
  }

  fail Refusal.connect
}

fn dial(allowed: [Url], address: Address) -> Conn {
  destination = net.check_allowed_host(allowed, "{Addr.v4(address.ip)}", address.port)
  net.connect(destination.host, destination.port)
}

pub type Arrival = connected | not_yet | broken

// How long a stream of strangers can keep a request waiting.
const max_time_on_strangers = 250ms

// The first trusted peer to connect takes the listener's place.
pub fn Link.accept(edit self, edit control: Connection) -> Arrival {
  // Only a peer at a trusted address becomes the data connection. Until then the listener stays.
  claim if succeeds and result is :connected {
    any peer_ip(peer) returned some(ip) { peer.id() == @socket.id() and @trusted.has(ip) }
  } else {
    identical(self, old self)
  }

  var accepted = until_request(edit control, () => Net.accept(@socket))

  // A client may connect and at once send a request that needs the mover to be active. So this
  // looks through the listener's queue first, where strangers may be ahead of it.
  if accepted is :canceled { accepted = @accept_queued() }
  deadline = Clock.monotonic() + max_time_on_strangers
  loop {
    match take accepted {
      :ok(peer) => if @admit(peer) { return :connected }
      :canceled | :timed_out => return :not_yet
      :closed | :malformed => return :broken
    }

    if not tasks.yield_now() or Clock.monotonic() > deadline { return :not_yet }
    accepted = @accept_queued()
  }
}

fn Link.accept_queued(self) -> Net.accept { tasks.limit_waits(1ms, () => Net.accept(@socket)) }

// A stranger is reset, so that a data server that wasn't listed can't think that its job is done.
fn Link.admit(edit self, take peer: Conn) -> Bool {
  Net.reset_on_close(peer)
  ip = peer_ip(peer) else {
    Log.line("dropped a data connection that has no address")
    return false
  }

  if not @trusted.has(ip) {
    Log.line("dropped a data connection from {ip}, which isn't the client or in --data-servers")
    return false
  }

  @socket = peer
  true
}

// There are no bytes if the wait gave way.
pub type Input = bytes(List<u8>) | ended | broken

pub fn Link.receive(self, edit control: Connection, max_bytes: Size) -> Input {
  until_request(edit control, () => {
    var bytes = List<u8>()
    match Net.read(@socket, edit bytes, max_bytes) {
      :ok(_) | :canceled | :timed_out => Input.bytes(bytes)
      :closed => Input.ended
      :malformed => Input.broken
    }
  })
}

// Returns how many of the bytes it took, or none if the peer has closed the connection.
pub fn Link.send(edit self, edit control: Connection, bytes: [u8]) -> Size? {
  require not @is_behind()

  (ending, count) = until_request(edit control, () => net.write_counted(@socket, bytes, forever))
  if ending is :closed | :malformed { return none }
  if count == 0 or count == bytes.size { return count }
  @held_byte = bytes[count]
  count + 1
}

pub fn Link.is_behind(self) -> Bool { @held_byte is not none }

// Sends the byte that's held, unless the wait gives way. Returns false if the peer has closed the
// connection.
pub fn Link.catch_up(edit self, edit control: Connection) -> Bool {
  while @held_byte is some(byte) {
    waited = until_request(edit control, () => Net.wait_for_any([], [@socket.id()]))

    // Only write_some can finish an earlier write without sending all that was left of it.
    :sent(count) = Net.write_some(@socket, [byte]) else return false
    if count > 0 {
      @held_byte = none
      if @is_finished { Net.shutdown(@socket) }
    }

    if waited is not :ready(_) { break }
  }

  true
}

// Ends the stream cleanly, now or once the link has caught up. A link that's dropped without this
// is reset, so that its peer can't take a job that failed for one that finished.
pub fn Link.finish(edit self) {
  @is_finished = true
  if @held_byte is none { Net.shutdown(@socket) }
}

pub fn Link.has_peer(self) -> Bool { peer_ip(@socket) is not none }

shared port Done = Flag { raise, is_raised }

type Flag { key: tasks.Notify, was_raised: Bool = false }

fn Flag.raise(edit self) {
  @was_raised = true
  @key.wake_all()
}

fn Flag.is_raised(self) -> Bool { @was_raised }

// Runs `wait`, and cancels it if the control connection has input first.
fn until_request<T: Owned>(edit control: Connection, wait: concurrent fn() -> T) -> T {
  key = tasks.Notify.new()
  with Done = Flag { key } {
    (ending, outcome) = tasks.race(
      () => watch_control(edit control, key),
      () => {
        value = wait()

        // If this side won, it would cancel the listener's wait, and that ends a session.
        Done.raise()
        _ = tasks.sleep(forever)
        value
      },
    )
    if ending is some(reason) { fail reason }
    outcome
  }
}

fn watch_control(edit control: Connection, key: tasks.Notify) -> EndReason? {
  _ = control.wait_for_input_or(key, forever, () => Done.is_raised()) catch reason { return reason }
  none
}
