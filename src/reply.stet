// The bodies of the server's replies and notices.
import ./link { Address }
import ./mover { HaltReason, Mover, PauseReason }
import ./refusal { Refusal }
import ./request { Kind, local_address, tcp_address, text_auth }
import ./tape { Tape }
import ./xdr { opaque, quads, words }

pub const protocol_version: u32 = 4

// `fields` is what follows the error code.
pub fn success(kind: Kind, fields: [u8]) -> List<u8> {
  concat([zeros(kind.words_before), words([0]), fields])
}

pub fn failure(kind: Kind, refusal: Refusal) -> List<u8> {
  zeros(kind.words_before) + words([refusal.code]) + zeros(kind.words_after)
}

fn zeros(word_count: Size) -> List<u8> { List.filled(4 * word_count, u8(0)) }

// The vendor, the product, its revision, and the ways to sign in.
pub fn server_info() -> List<u8> {
  opaque("vtape") + opaque("Virtual Tape Backup Endpoint") + opaque("1") + words([1, text_auth])
}

pub fn auth_attributes() -> List<u8> { words([text_auth]) }

pub fn connection_types() -> List<u8> { words([1, tcp_address]) }

const rewind_attribute: u32 = 1

// There's one model. A library's drives come first, and outrank tapes of the same names. Each other
// tape is a device too, which rewinds when it's closed.
pub fn tape_info(drives: [Text], tapes: [Text]) -> List<u8> {
  count = drives.size + tapes.count(name => not drives.has(name))
  var out = words([1]) + opaque("virtual tape") + words([u32(count)])
  for name in drives { out.append(opaque(name) + words([0, 0])) }
  for name in tapes {
    if not drives.has(name) { out.append(opaque(name) + words([rewind_attribute, 0])) }
  }

  out
}

const no_rewind_flag: u32 = 0x08
const write_protect_flag: u32 = 0x10

pub fn tape_state(tape: Tape, rewinds: Bool = true) -> List<u8> {
  var flags: u32 = if tape.is_protected() { write_protect_flag } else { 0 }
  if not rewinds { flags |= no_rewind_flag }
  soft_errors: u32 = 0
  block_size: u32 = 0  // Records may have any size.
  block_number = u32.wrap(tape.head.block_number)
  words([flags, u32(tape.head.file_number), soft_errors, block_size, block_number])
    + quads([u64(tape.capacity), u64(tape.space_left())])
}

// There's one model, with one device, which has no attributes or capabilities.
pub fn scsi_info(device: Str) -> List<u8> {
  words([1]) + opaque("virtual library") + words([1]) + opaque(device) + zeros(2)
}

// The controller, the target and the LUN.
pub fn scsi_state() -> List<u8> { zeros(3) }

const good_status: u32 = 0
const check_condition: u32 = 2

// A command's reply has its status, how many bytes the device took, its data and its sense.
pub fn scsi_data(data: [u8]) -> List<u8> { words([good_status, 0]) + opaque(data) + opaque([]) }

pub fn scsi_refusal(sense: [u8]) -> List<u8> {
  words([check_condition, 0]) + opaque([]) + opaque(sense)
}

pub fn mover_state(mover: Mover, data_address: Address?) -> List<u8> {
  mode: u32 = match mover.mode() {
    some(:backup) => 0
    some(:restore) => 1
    none => 2
  }

  state_and_reasons: [u32; 3] = match mover.phase {
    :idle => [0, 0, 0]
    :listening => [1, 0, 0]
    :active => [2, 0, 0]
    :paused(reason) => [3, reason.code, 0]
    :halted(reason) => [4, 0, reason.code]
  }

  progress = mover.progress()
  record_number = u32.wrap(progress.position.ceil_div(u64(mover.record_size)))
  concat([
    words([mode]),
    words(state_and_reasons),
    words([u32(mover.record_size), record_number]),
    quads([progress.bytes_moved, progress.position, progress.bytes_left_to_read]),
    quads([mover.window.start, mover.window.length()]),
    address(data_address),
  ])
}

// A TCP address is a list, here of one, and each item ends with a list of settings.
pub fn address(data_address: Address?) -> List<u8> {
  Address { ip, port } = data_address else return words([local_address])
  words([tcp_address, 1, ip, port, 0])
}

// A message that the client didn't ask for, and doesn't answer.
pub data Notice { code: u32, body: List<u8> }

pub table ConnectionStatus | code: u32 {
  connected                | 0
  refused                  | 2
}

pub fn connection_status(status: ConnectionStatus, reason: Str) -> Notice {
  Notice { code: 0x502, body: words([status.code, protocol_version]) + opaque(reason) }
}

pub fn mover_halted(reason: HaltReason) -> Notice {
  Notice { code: 0x503, body: words([reason.code]) }
}

pub fn mover_paused(reason: PauseReason, position: u64) -> Notice {
  Notice { code: 0x504, body: words([reason.code]) + quads([position]) }
}
