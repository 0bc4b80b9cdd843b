// The requests that this server knows, and how to read them.
import ./refusal { Refusal }
import ./xdr

// A reply has all of its fields even if the request failed. `words_before` and `words_after` count
// the words of zeros that then stand around its error code.
pub table Kind           | code: u32 | words_before: Size | words_after: Size {
  connect_open           | 0x900     | 0                  | 0
  connect_client_auth    | 0x901     | 0                  | 0
  connect_close          | 0x902     | 0                  | 0
  config_get_auth_attr   | 0x103     | 0                  | 1
  config_get_server_info | 0x108     | 0                  | 4
}

pub fn Kind.of_code(code: u32) -> Kind? { Kind.all.first_where(kind => kind.code == code) }

pub const text_auth: u32 = 1

pub type Request =
  | open(version: u32)
  | sign_in(user: List<u8>, password: List<u8>)
  | close
  | auth_attributes
  | server_info

pub fn parse(kind: Kind, body: [u8]) -> Request {
  var reader = xdr.Reader(body)
  match kind {
    :connect_open => :open(reader.word())
    :connect_client_auth => {
      check_auth_type(reader.word())
      :sign_in(reader.opaque(), reader.opaque())
    }
    :connect_close => :close
    :config_get_auth_attr => {
      check_auth_type(reader.word())
      :auth_attributes
    }
    :config_get_server_info => :server_info
  }
}

fn check_auth_type(auth_type: u32) {
  if auth_type != text_auth { fail Refusal.illegal_args }
}
