// NDMP's messages on the wire: a header and a body, framed by RPC's record marking (RFC 5531).
import server/listener { Connection, EndReason }
import ./refusal { Refusal }
import ./reply { Notice }
import ./xdr

const header_size = 24
const last_fragment: u32 = 0x8000_0000

table Direction | code: u32 {
  request       | 0
  reply         | 1
}

pub data Message { sequence: u32, is_request: Bool, code: u32, body: List<u8> }

// Returns none if the message is too short to have a header.
pub fn receive(edit connection: Connection, max_size: Size) -> Message? {
  var bytes = List<u8>()
  loop {
    mark = try connection.read_exact(4).be32(0)
    size = Int(mark & ~last_fragment)
    if size > max_size - bytes.size { fail EndReason.too_long }
    bytes.append(connection.read_exact(size))
    if (mark & last_fragment) != 0 { return parse(bytes) }
  }
}

fn parse(bytes: [u8]) -> Message? {
  Message {
    sequence: try bytes.be32(0),
    is_request: bytes.be32(8) == Direction.request.code,
    code: try bytes.be32(12),
    body: try bytes.slice(header_size, bytes.size),
  }
}

// Numbers and frames the messages that the server sends on one connection.
pub type Framer { last_sequence: u32 = 0 }

pub fn Framer.new() -> Framer { Framer {} }

pub fn Framer.notice(edit self, notice: Notice) -> List<u8> {
  @frame(:request, notice.code, 0, none, notice.body)
}

pub fn Framer.reply(edit self, to: Message, body: [u8]) -> List<u8> {
  @frame(:reply, to.code, to.sequence, none, body)
}

// The reply to a request that wasn't understood has its error in the header, and no body.
pub fn Framer.rejection(edit self, to: Message, refusal: Refusal) -> List<u8> {
  @frame(:reply, to.code, to.sequence, refusal, [])
}

fn Framer.frame(
  edit self,
  direction: Direction,
  code: u32,
  reply_sequence: u32,
  refusal: Refusal?,
  body: [u8],
) -> List<u8> {
  // Sequence numbers wrap around to 1, and the protocol's clock wraps in 2106.
  @last_sequence = @last_sequence.checked_add(1) else 1
  time_stamp = u32.wrap(Clock.now().seconds())

  mark = last_fragment | u32(header_size + body.size)
  error = refusal?.code else 0
  concat([
    xdr.words([mark, @last_sequence, time_stamp, direction.code, code, reply_sequence, error]),
    body,
  ])
}
