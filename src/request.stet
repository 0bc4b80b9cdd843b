// The requests that this server knows, and how to read them.
import ./link { Address }
import ./mover { Command, Mode }
import ./refusal { Refusal }
import ./xdr

// A reply has all of its fields even if the request failed. `words_before` and `words_after` count
// the words of zeros that then stand around its error code.
pub table Kind               | code: u32 | words_before: Size | words_after: Size {
  connect_open               | 0x900     | 0                  | 0
  connect_client_auth        | 0x901     | 0                  | 0
  connect_close              | 0x902     | 0                  | 0
  config_get_connection_type | 0x102     | 0                  | 1
  config_get_auth_attr       | 0x103     | 0                  | 1
  config_get_tape_info       | 0x106     | 0                  | 1
  config_get_scsi_info       | 0x107     | 0                  | 1
  config_get_server_info     | 0x108     | 0                  | 4
  scsi_open                  | 0x200     | 0                  | 0
  scsi_close                 | 0x201     | 0                  | 0
  scsi_get_state             | 0x202     | 0                  | 3
  scsi_execute_cdb           | 0x206     | 0                  | 4
  tape_open                  | 0x300     | 0                  | 0
  tape_close                 | 0x301     | 0                  | 0
  tape_get_state             | 0x302     | 1                  | 9
  tape_mtio                  | 0x303     | 0                  | 1
  tape_write                 | 0x304     | 0                  | 1
  tape_read                  | 0x305     | 0                  | 1
  mover_get_state            | 0xa00     | 0                  | 17
  mover_listen               | 0xa01     | 0                  | 1
  mover_continue             | 0xa02     | 0                  | 0
  mover_abort                | 0xa03     | 0                  | 0
  mover_stop                 | 0xa04     | 0                  | 0
  mover_set_window           | 0xa05     | 0                  | 0
  mover_read                 | 0xa06     | 0                  | 0
  mover_close                | 0xa07     | 0                  | 0
  mover_set_record_size      | 0xa08     | 0                  | 0
  mover_connect              | 0xa09     | 0                  | 0
}

pub fn Kind.of_code(code: u32) -> Kind? { Kind.all.first_where(kind => kind.code == code) }

pub fn Kind.needs_library(self) -> Bool {
  self is :config_get_scsi_info | :scsi_open | :scsi_close | :scsi_get_state | :scsi_execute_cdb
}

pub const text_auth: u32 = 1
pub const local_address: u32 = 0
pub const tcp_address: u32 = 1

pub type Request =
  | open(version: u32)
  | sign_in(user: List<u8>, password: List<u8>)
  | close
  | auth_attributes
  | server_info
  | connection_types
  | tape_info
  | tape(TapeRequest)
  | mover(MoverRequest)
  | robot(RobotRequest)

pub type RobotRequest =
  | info
  | open(device: List<u8>)
  | close
  | get_state
  | execute(cdb: List<u8>, max_size: u32)

pub type MoverRequest =
  | get_state
  | listen(Mode)
  | connect(Mode, List<Address>)
  | resume
  | command(PlainCommand)

// A continue isn't passed straight to the mover, since it first takes a look at the tape.
type PlainCommand = Command where it is not :resume(_)

pub type TapeRequest =
  | open(device: List<u8>, is_writable: Bool)
  | close
  | get_state
  | operate(TapeOperation, count: u32)
  | write(record: List<u8>)
  | read(count: u32)

// The cases of these types are in the order of their numbers in the protocol.
pub type TapeOperation =
  | forward_files
  | back_files
  | forward_records
  | back_records
  | rewind
  | write_marks
  | unload
  | test_ready

type OpenMode = read | read_write | raw

pub fn Request.needs_sign_in(self) -> Bool {
  self is not :open(_) | :sign_in(_, _) | :close | :auth_attributes | :server_info
}

// Whether it writes where a paused backup's tape stands, or lets the backup do so. The mark that a
// close or a rewind may add comes straight after a write, so there's nothing for it to erase.
pub fn Request.leads_to_write(self) -> Bool {
  match self {
    :tape(:write(record)) => not record.is_empty()
    :tape(:operate(:write_marks, count)) => count > 0
    :mover(:resume) => true
    else => false
  }
}

pub fn parse(kind: Kind, body: [u8]) -> Request {
  var reader = xdr.Reader(body)
  match kind {
    :connect_open => :open(reader.word())
    :connect_client_auth => {
      check_auth_type(reader.word())
      :sign_in(reader.opaque(), reader.opaque())
    }
    :connect_close => :close
    :config_get_auth_attr => {
      check_auth_type(reader.word())
      :auth_attributes
    }
    :config_get_server_info => :server_info
    :config_get_connection_type => :connection_types
    :config_get_tape_info => :tape_info
    :config_get_scsi_info => :robot(:info)
    :scsi_open => :robot(:open(reader.opaque()))
    :scsi_close => :robot(:close)
    :scsi_get_state => :robot(:get_state)
    :scsi_execute_cdb => :robot(read_scsi_command(edit reader))
    :tape_open => :tape(:open(reader.opaque(), read_case(edit reader, OpenMode.all) is not :read))
    :tape_close => :tape(:close)
    :tape_get_state => :tape(:get_state)
    :tape_mtio => :tape(:operate(read_case(edit reader, TapeOperation.all), reader.word()))
    :tape_write => :tape(:write(reader.opaque()))
    :tape_read => :tape(:read(reader.word()))
    :mover_get_state => :mover(:get_state)
    :mover_listen => :mover(:listen(read_tcp_mode(edit reader)))
    :mover_connect => :mover(:connect(read_tcp_mode(edit reader), read_addresses(edit reader)))
    :mover_continue => :mover(:resume)
    :mover_abort => :mover(:command(:abort))
    :mover_stop => :mover(:command(:stop))
    :mover_set_window => :mover(:command(:set_window(reader.quad(), reader.quad())))
    :mover_read => :mover(:command(:read(reader.quad(), reader.quad())))
    :mover_close => :mover(:command(:close))
    :mover_set_record_size => :mover(:command(:set_record_size(reader.word())))
  }
}

fn check_auth_type(auth_type: u32) {
  if auth_type != text_auth { fail Refusal.illegal_args }
}

fn read_case<T: Copy + Owned>(edit reader: xdr.Reader, cases: [T]) -> T {
  cases.get(reader.word()) else fail Refusal.illegal_args
}

fn read_scsi_command(edit reader: xdr.Reader) -> RobotRequest {
  (_flags, _timeout, max_size) = (reader.word(), reader.word(), reader.word())
  (cdb, _data_out) = (reader.opaque(), reader.opaque())
  :execute(cdb, max_size)
}

// Reads a mode and the type of an address. There's no data service here, so that has to be TCP.
fn read_tcp_mode(edit reader: xdr.Reader) -> Mode {
  mode = read_case(edit reader, Mode.all)
  if reader.word() != tcp_address { fail Refusal.illegal_args }
  mode
}

// Each address may take 10 seconds to try.
const max_addresses = 64

fn read_addresses(edit reader: xdr.Reader) -> List<Address> {
  count = reader.word()
  if not (1 <= count <= max_addresses) { fail Refusal.illegal_args }
  var addresses = List<Address>()
  for _ in 0..count {
    ip = reader.word()
    port = u16.of(reader.word()) else fail Refusal.illegal_args
    addresses.push(Address { ip, port })

    // Names and values of settings follow, and this server knows none.
    setting_count = reader.word()
    for _ in 0..setting_count { _ = (reader.opaque(), reader.opaque()) }
  }

  addresses
}

test "any body is read or refused" (kind: Kind, numbers: List<u32>, tail: List<u8>) {
  _ = parse(kind, xdr.words(numbers) + tail) catch refusal {
    expect refusal is :xdr_decode | :illegal_args
  }
}
