// The requests that this server knows, and how to read them.
import ./xdr

// A reply has all of its fields even if the request failed. `words_before` and `words_after` count
// the words of zeros that then stand around its error code.
pub table Kind  | code: u32 | words_before: Size | words_after: Size {
  connect_open  | 0x900     | 0                  | 0
  connect_close | 0x902     | 0                  | 0
}

pub fn Kind.of_code(code: u32) -> Kind? { Kind.all.first_where(kind => kind.code == code) }

pub type Request = open(version: u32) | close

pub fn parse(kind: Kind, body: [u8]) -> Request {
  var reader = xdr.Reader(body)
  match kind {
    :connect_open => :open(reader.word())
    :connect_close => :close
  }
}
