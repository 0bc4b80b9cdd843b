// The parts of XDR (RFC 4506) that NDMP's messages are made of.
import ./refusal { Refusal }

pub type Reader { rest: [u8] }

pub fn Reader.new(bytes: [u8]) -> Reader { Reader { rest: bytes } }

pub fn Reader.word(edit self) -> u32 {
  number = @rest.be32(0) else fail Refusal.xdr_decode
  @rest = @rest[4..]
  number
}

pub fn Reader.quad(edit self) -> u64 {
  number = @rest.be64(0) else fail Refusal.xdr_decode
  @rest = @rest[8..]
  number
}

// Reads a string, or opaque data of variable length.
pub fn Reader.opaque(edit self) -> List<u8> {
  size = Int(@word())
  padded_size = size.round_up(4)
  if padded_size > @rest.size { fail Refusal.xdr_decode }
  bytes = copy @rest[..size]
  @rest = @rest[padded_size..]
  bytes
}

pub fn words(numbers: [u32]) -> List<u8> {
  var out = List<u8>()
  for number in numbers { out.put_be32(number) }
  out
}

pub fn quads(numbers: [u64]) -> List<u8> {
  var out = List<u8>()
  for number in numbers { out.put_be64(number) }
  out
}

pub fn opaque(bytes: [u8]) -> List<u8> {
  var out = words([u32(bytes.size)])
  out.extend(bytes)
  out.grow_to(out.size.round_up(4), 0)
  out
}

expect opaque("abcde") == "\0\0\0\x05abcde\0\0\0"

test "what's written reads back" (bytes: List<u8>, word: u32, quad: u64) {
  encoded = opaque(bytes) + words([word]) + quads([quad])
  var reader = Reader(encoded)
  expect reader.opaque() == bytes
  expect reader.word() == word
  expect reader.quad() == quad
  expect reader.word() fails :xdr_decode
}

test "a length is checked against the bytes that are left" {
  encoded = words([0xffff_ffff, 0])
  var reader = Reader(encoded)
  expect reader.opaque() fails :xdr_decode
}
