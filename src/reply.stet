// The bodies of the server's replies and notices.
import ./refusal { Refusal }
import ./request { Kind, text_auth }
import ./xdr { opaque, words }

pub const protocol_version: u32 = 4

// `fields` is what follows the error code.
pub fn success(kind: Kind, fields: [u8]) -> List<u8> {
  concat([zeros(kind.words_before), words([0]), fields])
}

pub fn failure(kind: Kind, refusal: Refusal) -> List<u8> {
  zeros(kind.words_before) + words([refusal.code]) + zeros(kind.words_after)
}

fn zeros(word_count: Size) -> List<u8> { List.filled(4 * word_count, u8(0)) }

// The vendor, the product, its revision, and the ways to sign in.
pub fn server_info() -> List<u8> {
  opaque("vtape") + opaque("Virtual Tape Backup Endpoint") + opaque("1") + words([1, text_auth])
}

pub fn auth_attributes() -> List<u8> { words([text_auth]) }

// A message that the client didn't ask for, and doesn't answer.
pub data Notice { code: u32, body: List<u8> }

pub table ConnectionStatus | code: u32 {
  connected                | 0
  refused                  | 2
}

pub fn connection_status(status: ConnectionStatus, reason: Str) -> Notice {
  Notice { code: 0x502, body: words([status.code, protocol_version]) + opaque(reason) }
}
