// What the server knows of one client, and what each request does to that.
import net
import server/auth_throttle
import server/config
import server/listener { Connection }
import ./device { TapeDevice }
import ./pump { Network, Pump }
import ./refusal { Refusal }
import ./reply
import ./request { Kind, Request }
import ./robot { Robot }
import ./shelf { Shelf }
import ./tape { has_left_file_alone, Tape }

// What the operator chose, which is the same for every session.
pub data Setup { tokens: config.Tokens, shelf: Shelf, network: Network }

pub type Session {
  setup: read Setup,
  control: net.ConnId,
  has_agreed_version: Bool = false,
  pub readonly is_signed_in: Bool = false,
  pub readonly is_over: Bool = false,
  device: TapeDevice = TapeDevice {},
  pump: Pump = Pump(),
  robot: Robot = Robot(),
}
  // A session is only signed in once the server has accepted a password.
  claim every method {
    if @is_signed_in {
      old @is_signed_in or auth_throttle.verify_token_text returned :valid(_)
    }
  }

pub fn Session.new(setup: Setup, control: net.ConnId) -> Session {
  claim not result.is_signed_in

  Session { setup, control }
}

pub fn Session.supports(self, kind: Kind) -> Bool {
  not kind.needs_library() or @setup.shelf.library is not none
}

// Carries out a request, and returns the fields that follow the error code in its reply.
pub fn Session.run(edit self, request: Request) -> List<u8> fails Refusal {
  claim before TapeDevice.run { old @is_signed_in }
  claim before Pump.run { old @is_signed_in }
  claim before Robot.run { old @is_signed_in }
  claim before Shelf.devices { old @is_signed_in }

  // The client can only look at a tape that the mover is using.
  claim before TapeDevice.run(_, _, command) {
    command is :get_state or old @pump.mover.phase is not :listening | :active
  }

  // Such requests are refused, and not just ignored.
  claim if request is :tape(_) | :mover(_) | :robot(_) | :tape_info {
    (fails :not_authorized) == not old @is_signed_in
  }

  claim if request is :tape(command) and old @is_signed_in {
    (fails :illegal_state)
      == (command is not :get_state and old @pump.mover.phase is :listening | :active)
  }

  claim if succeeds {
    TapeDevice.run never failed and Pump.run never failed and Robot.run never failed
  }

  // No refused request changes the session or a tape, though a wrong password ends the session.
  claim if fails and not fails :io and request is not :sign_in(_, _) {
    identical(self, old self) and has_left_file_alone()
  }

  // In a backup's pause, a write or a continue only goes ahead once the tape has been searched for
  // that backup's records, and none was found.
  claim before Tape.write_record { (old self).is_clear_of_backup() }
  claim before TapeDevice.run(_, _, command) {
    if command is :operate(:write_marks, count) and count > 0 { (old self).is_clear_of_backup() }
  }

  claim before Pump.run(_, command) {
    if command is :resume { (old self).is_clear_of_backup() }
  }

  // Until a backup halts, a tape is only blanked once all of it has been searched in the same way.
  claim before Tape.blank(tape) {
    if old @pump.mover.phase is not :halted(_) and old @pump.mover.transfer is some(:backup(job)) {
      any Tape.stands_before(searched, extents) returned false {
        searched.name == tape.name and searched.head.offset == 0 and extents == job.extents
      }
    }
  }

  // Only a request to the mover changes it, except that closing a tape can doom a paused backup.
  claim if request is not :mover(_) {
    identical(@pump, old @pump)
      or (request is :tape(:close) and identical(@pump, (old @pump).doomed()))
  }

  // Only a request to the tape changes that, and none does while the mover is using it.
  claim if request is not :tape(_) or old @pump.mover.phase is :listening | :active {
    identical(@device, old @device)
  }

  if request.needs_sign_in() and not @is_signed_in { fail Refusal.not_authorized }
  @protect_backup(request)
  match request {
    :open(version) => @agree_version(version)
    :sign_in(user, password) => @sign_in(user, password)
    :close => @is_over = true
    :auth_attributes => return reply.auth_attributes()
    :server_info => return reply.server_info()
    :connection_types => return reply.connection_types()
    :tape_info => return reply.tape_info(@setup.shelf.drive_names(), @devices())
    :tape(command) => {
      if @is_moving() and command is not :get_state { fail Refusal.illegal_state }
      if command is :close { @pump.note_closing(@device) }
      return @device.run(@setup.shelf, command)
    }
    :mover(command) => return @pump.run(command, @device, @setup.network, @control)
    :robot(command) => return @robot.run(@setup.shelf, command, @pump.mover.kept_records())
  }

  []
}

spec fn Session.is_clear_of_backup(self) -> Bool {
  if @pump.mover.phase is :paused(_)
      and @pump.mover.transfer is some(:backup(job))
      and @device.tape is some(tape)
      and tape.is_loaded
      and tape.is_writable() {
    any Tape.stands_before(searched, extents) returned false {
      searched.spot() == tape.spot() and extents == job.extents
    }
  } else {
    true
  }
}

// Refuses a request that would erase a record of a backup that's paused.
fn Session.protect_backup(self, request: Request) fails Refusal {
  claim never uses files except [files.read]
  claim if fails {
    (fails :io or fails :precondition) and @pump.mover.phase is :paused(_)
  }

  if request.leads_to_write()
      and @pump.mover.is_paused_in(:backup)
      and @device.would_erase(@pump.mover.kept_records()) {
    fail Refusal.precondition
  }
}

fn Session.agree_version(edit self, version: u32) {
  if @has_agreed_version { fail Refusal.illegal_state }
  if version != reply.protocol_version { fail Refusal.illegal_args }
  @has_agreed_version = true
}

// A wrong name or password ends the session, so each guess costs a connection.
fn Session.sign_in(edit self, user: [u8], password: [u8]) {
  claim if succeeds {
    any auth_throttle.verify_token_text(_, token, _) returned :valid(owner) {
      token.bytes == password and owner.bytes == user
    }
  }

  is_valid = password.utf8() is some(token)
    and auth_throttle.verify_token_text(@control, token, @setup.tokens) is :valid(owner)
    and owner.bytes == user
  if not is_valid {
    @is_over = true
    fail Refusal.not_authorized
  }

  @is_signed_in = true
}

fn Session.devices(self) -> List<Text> {
  @setup.shelf.devices() catch e {
    Log.line("can't list the tapes: {e}")
    fail Refusal.io
  }
}

pub fn Session.is_moving(self) -> Bool { @pump.mover.is_running() }

pub fn Session.step_mover(edit self, edit control: Connection) {
  @pump.step(edit @device, edit control)
}

pub fn Session.owes_byte(self) -> Bool { @pump.owes_byte() }

pub fn Session.send_owed_byte(edit self, edit control: Connection) {
  @pump.send_owed_byte(edit control)
}

pub fn Session.settle_mover(edit self) -> reply.Notice? { @pump.settle(edit @device) }

// Closes the tape, if the client left it open.
pub fn Session.finish(edit self) {
  @device.close() catch _ {}  // A fault of the disk is in the log, and there's no client to tell.
}
