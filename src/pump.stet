// NDMP's mover interface. It joins a session's mover to its device and its data connection.
//
// `run` answers a request, and `step` does a little of a running job's work. Either may pause or
// halt the mover, so `settle` follows each, to do what has to come before the client is told.
import io
import net
import server/listener { Connection }
import ./device { TapeDevice }
import ./layout { stream_follows }
import ./link { Link }
import ./mover { is_range, HaltReason, Mode, Mover, PauseReason }
import ./refusal { Refusal }
import ./reply { Notice }
import ./request { MoverRequest }
import ./tape { has_synced_every_change, Landmark, Tape }
import ./transfer

// Where the operator lets data connections be made.
pub data Network { listen_host: Host, data_servers: List<Url> }

pub type Pump {
  pub readonly mover: Mover = Mover(),
  link: Link? = none,
  // The link of a restore that has ended. Its receiver may still be waiting, and the system soon
  // gives up on the unsent bytes of a socket that's closed.
  draining: Link? = none,
  owes_notice: Bool = false,  // The mover has paused or halted, and the client hasn't been told.
}

pub fn Pump.new() -> Pump { Pump {} }

// Carries out a request, and returns the fields that follow the error code in its reply.
pub fn Pump.run(
  edit self,
  request: MoverRequest,
  device: TapeDevice,
  network: Network,
  control: net.Conn,
) -> List<u8> fails Refusal {
  claim if fails { identical(self, old self) }

  // A request that halts a running mover leaves its records to be synced.
  claim if (old @mover).is_running() and not @mover.is_running() { @owes_notice }

  // The mover gets the client's own command, and the device as it is.
  claim if request is :command(command) { Mover.obey(command: command) called }
  claim if request is :resume {
    Mover.obey(command: :resume(Tape.is_rewritten_at returned true)) called
      or (fails :io and Tape.is_rewritten_at failed)
  }

  claim if request is :listen(mode) | :connect(mode, _) { Mover.obey(command: :start(mode)) called }
  claim (fails :illegal_state) == (Mover.obey failed :illegal_state)
  claim if succeeds { Mover.obey never failed }
  claim before Mover.obey(_, _, status) { status == device.status() }

  // A restore only goes on once its tape has been looked at where it paused.
  claim if succeeds and request is :resume and @mover.transfer is some(:restore(_)) {
    any Tape.is_rewritten_at(_, landmark) returned _ { old @mover.paused_at == landmark }
  }

  // Only the start of another job lets go of the last restore's receiver.
  claim identical(@draining, old @draining) or (succeeds and request is :listen(_) | :connect(_, _))

  // No request alters the records of a backup that's under way.
  claim if old @mover.transfer is some(:backup(_)) and old @mover.phase is not :idle | :halted(_) {
    identical(@mover.transfer, old @mover.transfer)
  }

  // Only a read changes which bytes a restore sends next, and then to those that the client named.
  claim if succeeds and request is :command(:read(offset, length)) {
    @mover.transfer is some(:restore(job)) and is_range(job.wanted, offset, length)
  } else if old @mover.transfer is some(:restore(was))
      and old @mover.phase is not :idle | :halted(_) {
    @mover.transfer is some(:restore(job)) and job.wanted == was.wanted
  }

  // If the client tells the truth about its tape, a restore is in step with it when it starts, and
  // whenever it's continued.
  claim every file: List<u8> {
    every stream: List<u8> {
      if succeeds and device.tape is some(tape) {
        if request is :listen(:restore) | :connect(:restore, _) {
          if stream_follows(file, tape.head.offset, stream, @mover.window.start) {
            @mover.is_in_step(file, tape.head.offset, stream)
          }
        } else if request is :resume
            and device.status() is :loaded(status)
            and (old @mover).is_told_truth(
              status,
              Tape.is_rewritten_at returned true,
              file,
              stream,
            ) {
          @mover.is_in_step(file, tape.head.offset, stream)
        }
      }
    }
  }

  // A new window or read changes nothing about that.
  claim if request is :get_state | :command(:set_window(_, _) | :read(_, _)) {
    every file: List<u8> {
      every stream: List<u8> {
        every offset: Size {
          @mover.is_in_step(file, offset, stream) == (old @mover).is_in_step(file, offset, stream)
        }
      }
    }
  }

  match request {
    :get_state => reply.mover_state(@mover, @link?.address)
    :resume => {
      @mover.obey(:resume(@is_tape_rewritten(device)), device.status())
      []
    }
    :command(command) => {
      @mover.obey(command, device.status())
      if command is :abort | :close { @owes_notice = true }
      []
    }
    :listen(mode) => {
      started = @started(mode, device)
      @link = Link.listen(network.listen_host, network.data_servers, control)
      (@mover, @draining) = (started, none)
      reply.address(@link?.address)
    }
    :connect(mode, addresses) => {
      var started = @started(mode, device)
      @link = Link.connect(network.data_servers, addresses)
      started.mark_connected()
      (@mover, @draining) = (started, none)
      []
    }
  }
}

fn Pump.is_tape_rewritten(self, device: TapeDevice) -> Bool {
  @mover.is_paused_in(:restore)
    and device.tape is some(tape)
    and tape.is_loaded
    and tape.is_rewritten_at(@mover.paused_at else panic("a pause leaves a landmark"))
}

// This starts a copy, so that the mover stays idle if its link can't be made.
fn Pump.started(self, mode: Mode, device: TapeDevice) -> Mover {
  var started = @mover
  started.obey(:start(mode), device.status())
  started
}

// Call this before the device's tape is closed, since that's a paused backup's last look at it. If
// its records are gone, the backup halts when it's continued.
pub fn Pump.note_closing(edit self, device: TapeDevice) {
  claim never uses files except [files.read]
  claim identical(self, old self)
    or (device.tape is not none and identical(self, (old self).doomed()))

  if @mover.phase is :paused(_)
      and @mover.paused_at is some(paused)
      and device.tape is some(tape)
      and tape.spot().is_on_tape_of(paused.spot)
      and edit @mover.transfer is some(:backup(job)) {
    tape.check_file_as_left() catch _ { job.mark_tape_lost() }
  }
}

// What a pump becomes if its backup is paused, and loses its tape.
pub spec fn Pump.doomed(self) -> Pump {
  var pump = self
  if @mover.phase is :paused(_) and @mover.transfer is some(:backup(was)) {
    var job = was
    job.mark_tape_lost()
    pump.mover.transfer = :backup(job)
  }

  pump
}

// Does a little of a running mover's work. It waits only until the client sends something.
pub fn Pump.step(edit self, edit device: TapeDevice, edit control: Connection) {
  // A listening mover moves no data, and only goes on once its link has accepted a peer.
  claim if old @mover.phase is :listening {
    Link.send never called
      and Link.receive never called
      and (@mover.phase is not :active or Link.accept returned :connected)
  }

  // A pause records where the tape really is, and forgets the windows that came before it.
  claim if @mover.phase is :paused(_) and (old @mover).is_running() {
    device.tape is some(tape)
      and @mover.paused_at is some(paused)
      and paused.spot.tape == tape.name
      and paused.spot.identity == tape.identity
      and paused.spot.offset == tape.head.offset
      and @mover.new_window is none
  }

  // A backup only gains what its data connection gave, and only lets go of a record that the tape
  // has taken. It's only said to have finished once all of its stream is written.
  claim if succeeds and (old @mover).is_running() and old @mover.transfer is some(:backup(was)) {
    @mover.transfer is some(:backup(job))
      and (if last Link.receive returned :bytes(bytes) {
        job.received == was.received + bytes
      } else {
        job.received == was.received
      })
      and (if Tape.write_record returned _ {
        job.written == was.written + was.record
      } else {
        job.written == was.written
      })
      and (if @mover.phase is :halted(:connection_closed) {
        job.has_ended and job.written == job.received
      })
  }

  // A restore that's in step with the device's tape stays so, and sends the stream's bytes from the
  // offset that's wanted next.
  claim never uses files except [files.read, transfer.step_backup]
  claim every file: List<u8> {
    every stream: List<u8> {
      if succeeds
          and @mover.phase is not :halted(_)
          and old device.tape is some(was)
          and io.holds(was.name, file)
          and (old @mover).is_in_step(file, was.head.offset, stream) {
        device.tape is some(tape)
          and tape.name == was.name
          and @mover.is_in_step(file, tape.head.offset, stream)
      }
    }
  }

  claim before Link.send(_, _, bytes) {
    old @mover.transfer is some(:restore(job)) and every stream: List<u8> {
      if job.agrees_with(stream) { appears_at(stream, bytes, job.wanted.start) }
    }
  }

  // It moves on by exactly as much as went out, so no byte is skipped or sent twice.
  claim if succeeds and old @mover.transfer is some(:restore(was)) {
    @mover.transfer is some(:restore(job))
      and if last Link.send returned some(count) {
        job.wanted.start == was.wanted.start + count and job.wanted.end == was.wanted.end
      } else {
        job.wanted == was.wanted
      }
  }

  // A step keeps to the client's window, and the mover pauses for the reason that the step gave.
  // A media error only takes that pause's place if the disk can't read the entries beside it.
  claim before transfer.step_backup(_, window) { window == old @mover.window }
  claim before transfer.step_restore(_, window) { window == old @mover.window }
  claim if succeeds and (old @mover).is_running() {
    every reason: PauseReason {
      (@mover.phase == :paused(reason))
        == (transfer.step_backup returned :pause(reason)
          or (transfer.step_restore returned :pause(reason) and Tape.note_sides never failed))
    }
  }

  claim if Tape.note_sides failed { @mover.phase is :halted(:media_error) }

  claim if succeeds { @owes_notice == (@mover.phase is not :listening | :active) }

  // A step can't leave a write that the next pause would fail to sync, or hide a sync that failed.
  claim if succeeds and device.tape is some(tape) and old device.tape is some(was) {
    if io.Appender.sync failed {
      @mover.phase is :halted(:media_error)
    } else if tape.is_synced {
      (was.is_synced or io.Appender.sync returned _) and has_synced_every_change()
    }
  }

  edit data = @link else panic("a running mover has a link")
  edit tape = device.tape else panic("a running mover has a tape")
  if @mover.phase is :listening {
    match data.accept(edit control) {
      :connected => @mover.mark_connected()
      :not_yet => {}
      :broken => @mover.halt(:connection_error)
    }
  } else if @mover.transfer is some(:backup(job)) and job.has_lost_tape {
    @mover.halt(:media_error)
  } else if @mover.mode() is some(:restore) and data.is_behind() {
    // A restore doesn't read on or pause until all that it has counted has gone out.
    if not data.catch_up(edit control) { @mover.halt(:connection_closed) }
  } else {
    window = @mover.window
    edit current = @mover.transfer else panic("a running mover has a transfer")
    outcome = match edit current {
      :backup(job) => transfer.step_backup(edit job, window, edit tape, data, edit control)
      :restore(job) => transfer.step_restore(edit job, window, edit tape, edit data, edit control)
    }

    match outcome {
      :go_on => {}
      :pause(reason) => pause(edit @mover, reason, edit tape)
      :halt(reason) => @mover.halt(reason)
    }
  }

  @owes_notice = not @mover.is_running()
}

fn pause(edit mover: Mover, reason: PauseReason, edit tape: Tape) {
  var landmark = Landmark { spot: tape.spot() }
  if mover.mode() is some(:restore) {
    landmark.sides = tape.note_sides() catch _ { return mover.halt(:media_error) }
  }

  mover.pause(reason, landmark)
}

// If the mover has just paused or halted, this makes its records durable, and returns the notice.
pub fn Pump.settle(edit self, edit device: TapeDevice) -> Notice? {
  claim if result is not none {
    TapeDevice.sync returned _ or @mover.phase is :halted(:media_error)
  }

  // Unless it reports a media error, the disk has synced whatever the tape hadn't. Only then does
  // the data connection close cleanly.
  claim if result is not none
      and @mover.phase is not :halted(:media_error)
      and old device.tape is some(tape) {
    tape.is_synced or io.Appender.sync returned _
  }

  claim before Link.finish { TapeDevice.sync returned _ }

  // A backup only reports a pause or success once its tape is confirmed. At EOM or the stream's end
  // that tape has been ended at its head, and no other notice cuts or writes one.
  claim if result is not none and device.tape is not none and is_at_backups_end(@mover) {
    Tape.end_at_head returned _ and (after Tape.end_at_head returned _ { Tape.confirm returned _ })
  }

  claim if result is not none and device.tape is not none and @mover.is_paused_in(:backup) {
    Tape.confirm returned _
  }

  claim before Tape.end_at_head { is_at_backups_end(old @mover) }
  claim never uses files except [files.read, Tape.end_at_head, Tape.sync]

  // The client is told once, with the mover's own reason and the offset of the next byte to move.
  claim (result is not none) == old @owes_notice and not @owes_notice
  claim identical(@mover, old @mover) or @mover.phase is :halted(:media_error)
  claim if result is some(notice) {
    match @mover.phase {
      :paused(reason) => notice == reply.mover_paused(reason, @mover.progress().position)
      :halted(reason) => notice == reply.mover_halted(reason)
      else => false
    }
  }

  if not replace(edit @owes_notice, false) { return none }
  ready_tape(@mover, edit device) catch _ { @mover.halt(:media_error) }
  if @mover.phase is :halted(reason) { @end_link(reason) }
  notice_of(@mover)
}

// A backup has come to the end of its tape, or has written all of its stream.
spec fn is_at_backups_end(mover: Mover) -> Bool {
  mover.transfer is some(:backup(job))
    and (mover.phase is :paused(:end_of_media)
      or (mover.phase is :halted(:connection_closed)
        and job.has_ended
        and job.written == job.received))
}

// Makes the tape's records durable. A backup's tape is first ended, if that's due, and confirmed.
fn ready_tape(mover: Mover, edit device: TapeDevice) {
  vouches_for_records = mover.is_paused_in(:backup) or mover.has_finished_backup()
  if vouches_for_records and edit device.tape is some(tape) {
    // Even if it wrote nothing here, older records mustn't pass for the rest of its stream.
    if mover.phase is :paused(:end_of_media) | :halted(_) { tape.end_at_head() }
    tape.confirm()
  }

  device.sync()
}

fn Pump.end_link(edit self, reason: HaltReason) {
  var data = @link.take() else return
  if not ends_cleanly(@mover, reason) { return }
  has_receiver = @mover.mode() is some(:restore) and data.has_peer()
  data.finish()
  if has_receiver { @draining = data }
}

// A backup's sender sees a clean close only if all that it sent is on tape. A restore's receiver
// also does after an abort, once it has read all that the mover counted.
fn ends_cleanly(mover: Mover, reason: HaltReason) -> Bool {
  if mover.transfer is some(:backup(_)) {
    mover.has_finished_backup()
  } else {
    reason is :connection_closed | :aborted
  }
}

fn notice_of(mover: Mover) -> Notice {
  match mover.phase {
    :paused(reason) => reply.mover_paused(reason, mover.progress().position)
    :halted(reason) => reply.mover_halted(reason)
    :idle | :listening | :active => panic("only a pause or a halt owes a notice")
  }
}

// Whether a restore was aborted partway through a send, and its last byte has yet to go.
pub fn Pump.owes_byte(self) -> Bool { @draining is some(data) and data.is_behind() }

// This waits only until the client sends something. There's nobody to tell if the receiver has
// gone.
pub fn Pump.send_owed_byte(edit self, edit control: Connection) {
  if edit @draining is some(data) { _ = data.catch_up(edit control) }
}
