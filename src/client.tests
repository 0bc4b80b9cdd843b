// An NDMP client for scenes. It has the protocol's numbers and encoding written out again, so that
// it shares no mistake with the server.
import codec
import net
import server/scenarios { connect_to, write_bytes, write_bytes_until }

pub const connect_open = 0x900
pub const connect_client_auth = 0x901
pub const connect_close = 0x902
pub const config_get_connection_type = 0x102
pub const config_get_auth_attr = 0x103
pub const config_get_tape_info = 0x106
pub const config_get_scsi_info = 0x107
pub const config_get_server_info = 0x108
pub const scsi_open = 0x200
pub const scsi_close = 0x201
pub const scsi_get_state = 0x202
pub const scsi_execute_cdb = 0x206
pub const tape_open = 0x300
pub const tape_close = 0x301
pub const tape_get_state = 0x302
pub const tape_mtio = 0x303
pub const tape_write = 0x304
pub const tape_read = 0x305
pub const mover_get_state = 0xa00
pub const mover_listen = 0xa01
pub const mover_continue = 0xa02
pub const mover_abort = 0xa03
pub const mover_stop = 0xa04
pub const mover_set_window = 0xa05
pub const mover_read = 0xa06
pub const mover_close = 0xa07
pub const mover_set_record_size = 0xa08
pub const mover_connect = 0xa09
pub const notify_connection_status = 0x502
pub const notify_mover_halted = 0x503
pub const notify_mover_paused = 0x504

pub const ok = 0
pub const not_supported = 1
pub const device_busy = 2
pub const device_opened = 3
pub const not_authorized = 4
pub const permission = 5
pub const device_not_open = 6
pub const io_error = 7
pub const illegal_args = 9
pub const no_tape_loaded = 10
pub const eof_error = 12
pub const eom_error = 13
pub const no_device = 16
pub const xdr_decode = 18
pub const illegal_state = 19
pub const connect_error = 23
pub const precondition = 26

pub type Mtio = fsf | bsf | fsr | bsr | rew | eof | off | tur
pub type Access = read | write | raw
pub type Job = backup | restore

pub fn words(numbers: [Int]) -> List<u8> { numbers.flat_map(n => copy u32(n).be_bytes()[..]) }

pub fn opaque(bytes: [u8]) -> List<u8> {
  concat([words([bytes.size]), bytes, "\0".repeat((4 - bytes.size % 4) % 4)])
}

pub fn hex(digits: Str) -> List<u8> {
  codec.from_hex(digits.words().list().join("")) else panic("not hexadecimal")
}

pub const password = "0123456789abcdef"

pub fn credentials(user: Str, secret: [u8]) -> List<u8> {
  words([1]) + opaque(user) + opaque(secret)
}

pub fn frame(sequence: Int, code: Int, body: [u8]) -> List<u8> {
  concat([words([0x8000_0018 + body.size, sequence, 0, 0, code, 0, 0]), body])
}

pub data Received { code: Int, reply_sequence: Int, header_error: Int, body: List<u8> }

pub fn Received.words(self) -> List<Int> {
  List.filled_by(@body.size / 4, index => word_at(@body, index))
}

fn word_at(bytes: [u8], index: Int) -> Int { Int(bytes.be32(4 * index) else panic("too short")) }

// The connection closed, or the server was silent for a minute.
pub data NoMessage {}

pub type Client {
  pub readonly name: Text,
  pub readonly is_closed: Bool = false,
  sent_count: Int = 0,
  received_count: Int = 0,
  unread: List<u8> = [],
  notices: Deque<Received> = Deque(),
}

// Connects, and reads the greeting.
pub fn Client.new(name: Str) -> Client {
  var client = Client { name }
  greeting = client.notice()
  expect greeting.code == notify_connection_status and greeting.words() == [0, 4, 0]
  client
}

fn has_message(bytes: [u8]) -> Bool {
  bytes.size >= 4 and bytes.size - 4 >= word_at(bytes, 0) - 0x8000_0000
}

// Sends some bytes, and returns the next message.
pub fn Client.exchange(edit self, bytes: [u8]) -> Received {
  // In a scene, a write to a closed connection would open a new one.
  if not @is_closed and (not bytes.is_empty() or not has_message(@unread)) {
    more = write_bytes_until(@name, bytes, 1m, reply => has_message(@unread + reply.bytes()))
    @unread.append(more.bytes())
    @is_closed = more.is_closed()
  }

  if not has_message(@unread) { fail NoMessage {} }
  rest = @unread.split_off(4 + word_at(@unread, 0) - 0x8000_0000)
  whole = replace(edit @unread, rest)
  @received_count += 1
  expect word_at(whole, 1) == @received_count
  expect word_at(whole, 3) == if word_at(whole, 5) == 0 { 0 } else { 1 }
  Received {
    code: word_at(whole, 4),
    reply_sequence: word_at(whole, 5),
    header_error: word_at(whole, 6),
    body: whole[28..],
  }
}

// Sends a request and returns its reply. Notices that come first are kept for `notice`.
pub fn Client.request(edit self, code: Int, body: [u8] = []) -> Received {
  @sent_count += 1
  var received = @exchange(frame(@sent_count, code, body))
  while received.reply_sequence == 0 {
    @notices.push_back(received)
    received = @exchange([])
  }

  expect received.code == code and received.reply_sequence == @sent_count
  received
}

// Sends a request, and returns the words of its reply.
pub fn Client.call(edit self, code: Int, body: [u8] = []) -> List<Int> {
  reply = @request(code, body)
  expect reply.header_error == ok
  reply.words()
}

pub fn Client.notice(edit self) -> Received { @notices.pop_front() else @exchange([]) }

pub fn Client.signed_in(name: Str) -> Client {
  var client = Client(name)
  expect client.call(connect_client_auth, credentials("ann", password)) == [ok]
  client
}

pub fn Client.open(edit self, device: Str, access: Access) -> Int {
  @call(tape_open, opaque(device) + words([Int(access)]))[0]
}

pub fn Client.close_tape(edit self) { expect @call(tape_close) == [ok] }

pub const no_rewind = 8

// Returns the tape's flags, file number and block number.
pub fn Client.tape_state(edit self) -> (Int, Int, Int) {
  state = @call(tape_get_state)
  expect state[1] == ok
  (state[2], state[3], state[6])
}

// Returns the error and the residual count.
pub fn Client.mtio(edit self, operation: Mtio, count: Int = 1) -> List<Int> {
  @call(tape_mtio, words([Int(operation), count]))
}

pub fn Client.write(edit self, record: [u8]) -> List<Int> { @call(tape_write, opaque(record)) }

// Returns a tape's records, with "|" for a file mark, and "!" last if it's damaged.
pub fn Client.contents(edit self, device: Str) -> List<Text> {
  expect @open(device, :read) == ok
  var entries = List<Text>()
  loop {
    reply = @request(tape_read, words([1 << 20]))
    error = word_at(reply.body, 0)
    if error == ok {
      entries.push(reply.body[8..8 + word_at(reply.body, 1)].utf8_lossy())
    } else if error == eof_error {
      entries.push("|")
      expect @mtio(:fsf) == [ok, 0]
    } else {
      expect error == eom_error or error == io_error
      if error == io_error { entries.push("!") }
      break
    }
  }

  @close_tape()
  entries
}

pub const endless = -1

fn range(offset: Int, length: Int) -> List<u8> {
  concat([u64(offset).be_bytes(), u64.wrap(length).be_bytes()])
}

pub fn Client.set_window(edit self, offset: Int, length: Int) -> Int {
  @call(mover_set_window, range(offset, length))[0]
}

// Opens a tape, and starts the mover on it.
pub fn Client.begin(edit self, job: Job, device: Str, record_size: Int = 4) {
  expect @open(device, if job is :backup { :write } else { :read }) == ok
  @start_mover(job, record_size)
}

// Has the mover listen, and makes the data connection.
pub fn Client.start_mover(edit self, job: Job, record_size: Int = 4) {
  expect @call(mover_set_record_size, words([record_size])) == [ok]
  address = @call(mover_listen, words([Int(job), 1]))
  expect address[..4] == [ok, 1, 1, 0x7f00_0001]
  connect_to(@data_name(), net.Port.of(address[4]) else panic("not a port"))
  @send_data("")
}

pub fn Client.start_restore(edit self, window: (Int, Int), record_size: Int = 4) {
  expect @set_window(window.0, window.1) == ok
  @start_mover(:restore, record_size)
}

// Starts a restore, with the tape spaced forward by some records.
pub fn Client.start_on(
  edit self,
  device: Str,
  records: Int,
  window: (Int, Int),
  record_size: Int = 4,
) {
  expect @open(device, :read) == ok
  expect @mtio(:fsr, records) == [ok, 0]
  @start_restore(window, record_size)
}

pub fn Client.data_name(self) -> Text { "{@name}-data" }

pub fn Client.send_data(self, bytes: [u8]) { _ = write_bytes(@data_name(), bytes, 10ms) }

pub fn Client.receive_data(self) -> Text {
  write_bytes(@data_name(), [], 200ms).bytes().utf8_lossy()
}

pub fn Client.read(edit self, offset: Int, length: Int) {
  expect @call(mover_read, range(offset, length)) == [ok]
}

// Asks for bytes that the restore has to pause for, with nothing sent.
pub fn Client.read_until_seek(edit self, offset: Int, length: Int) {
  @read(offset, length)
  expect @news() == "paused SEEK at {offset}" and @receive_data() == ""
}

// Fills a tape by hand. "|" stands for a file mark.
pub fn Client.prepare(edit self, device: Str, entries: [Str]) {
  expect @open(device, :write) == ok
  @write_all(entries)
  @close_tape()
}

// Like `prepare`, but keeps what the tape holds.
pub fn Client.append(edit self, device: Str, entries: [Str]) {
  expect @open(device, :write) == ok
  expect @mtio(:fsf, 99)[0] == ok
  @write_all(entries)
  @close_tape()
}

pub fn Client.write_all(edit self, entries: [Str]) {
  for entry in entries {
    expect (if entry == "|" { @mtio(:eof) } else { @write(entry) })[0] == ok
  }
}

// Spaces forward over these entries.
pub fn Client.space_over(edit self, entries: [Str]) {
  for entry in entries {
    expect @mtio(if entry == "|" { :fsf } else { :fsr }) == [ok, 0]
  }
}

// Opens a tape, and spaces past its first file mark.
pub fn Client.open_after_label(edit self, device: Str, access: Access) {
  expect @open(device, access) == ok
  expect @mtio(:fsf) == [ok, 0]
}

pub fn Client.change_tape(edit self, device: Str, access: Access) {
  @close_tape()
  expect @open(device, access) == ok
}

pub fn Client.resume(edit self) { expect @call(mover_continue) == [ok] }

// Continues with a new window, and returns what's sent.
pub fn Client.resume_with(edit self, offset: Int, length: Int) -> Text {
  expect @set_window(offset, length) == ok
  @resume()
  @receive_data()
}

// Only a change of tape makes a window give its place, and so refuses one inside a record.
pub fn Client.has_changed_tape(edit self) -> Bool {
  expect @set_window(9, 8) == ok
  answer = @call(mover_continue)
  expect answer == [ok] or answer == [precondition]
  answer != [ok]
}

// Stops a mover that has halted, and closes its tape.
pub fn Client.end_job(edit self) {
  expect @call(mover_stop) == [ok]
  @close_tape()
}

pub fn Client.abort_job(edit self) {
  expect @call(mover_abort) == [ok]
  expect @news() == "halted ABORTED"
  @end_job()
}

// Returns the mover's next notice, such as "paused EOM at 8" or "halted ABORTED".
pub fn Client.news(edit self) -> Text {
  notice = @notice()
  match notice.words() {
    [reason, 0, position] if notice.code == notify_mover_paused => {
      "paused {["NA", "EOM", "EOF", "SEEK", "?", "EOW"][reason]} at {position}"
    }
    [reason] if notice.code == notify_mover_halted => {
      "halted {["NA", "CLOSED", "ABORTED", "INTERNAL_ERROR", "CONNECT_ERROR", "MEDIA_ERROR"][reason]}"
    }
    else => panic("not a notice from the mover")
  }
}

// The robot

pub fn Client.open_robot(edit self) -> Int { @call(scsi_open, opaque("robot"))[0] }

pub fn Client.with_robot(name: Str) -> Client {
  var client = Client.signed_in(name)
  expect client.open_robot() == ok
  client
}

// Returns "good", a sense code such as "3B/0E", or NDMP's error as in "error 6", and then the data.
pub fn Client.scsi(edit self, cdb: Str, max_size: Int = 1 << 20) -> (Text, List<u8>) {
  body = @request(scsi_execute_cdb, words([1, 0, max_size]) + opaque(hex(cdb)) + words([0])).body
  if word_at(body, 0) != ok { return ("error {word_at(body, 0)}", []) }
  if word_at(body, 1) == 0 {
    data = body[16..16 + word_at(body, 3)]
    expect body == words([ok, 0, 0]) + opaque(data) + words([0])
    return ("good", data)
  }

  (code, qualifier) = (body[32].hex(2), body[33].hex(2))
  sense = hex("70 00 05 00000000 0A 00000000 {code} {qualifier} 00000000")
  expect body == words([ok, 2, 0, 0]) + opaque(sense)
  ("{code}/{qualifier}".upper_ascii(), [])
}

pub fn Client.scsi_data(edit self, cdb: Str, max_size: Int = 1 << 20) -> List<u8> {
  (status, data) = @scsi(cdb, max_size)
  expect status == "good"
  data
}

pub fn Client.try_move(edit self, from: Int, to: Int) -> Text {
  @scsi("A5 00 0000 {from.hex(4)} {to.hex(4)} 00000000", max_size: 0).0
}

pub fn Client.move(edit self, from: Int, to: Int) { expect @try_move(from, to) == "good" }

// Has the robot change the tape in drive0.
pub fn Client.swap_a_for_b(edit self, access: Access) {
  @close_tape()
  @move(256, 1024)
  @move(1025, 256)
  expect @open("drive0", access) == ok
}

pub fn Client.take_inventory(edit self) { expect @scsi_data("07 00000000 00").is_empty() }

// Lists the full elements, as in "256=a<1024 1025=b", where a has come from slot 1024.
pub fn Client.places(edit self) -> Text {
  report = @scsi_data("B8 10 0000 FFFF 00 FFFFFF 0000")
  var found = List<Text>(), rest = report[8..]
  while not rest.is_empty() {
    end = 8 + word_at(rest, 1)
    for element in rest[8..end].chunks(52) {
      source = if element[9] == 0x80 { "<{element.load_be16(10)}" } else { "" }
      barcode = element[12..44].trim_end().utf8_lossy()
      if (element[2] & 1) == 1 { found.push("{element.load_be16(0)}={barcode}{source}") }
    }

    rest = rest[end..]
  }

  found.join(" ")
}
