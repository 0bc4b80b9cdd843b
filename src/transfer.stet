// Takes one step of a transfer, by doing to the tape or the data connection what its rules ask for.
import io
import server/listener { Connection }
import ./backup { Backup }
import ./layout { has_entry_at }
import ./link { Link }
import ./mover { HaltReason, PauseReason }
import ./refusal { Refusal }
import ./restore { Restore }
import ./span { Span }
import ./tape { has_synced_every_change, Direction, Tape }

pub type Outcome = go_on | pause(PauseReason) | halt(HaltReason)

pub fn step_backup(
  edit job: Backup,
  window: Span,
  edit tape: Tape,
  data: Link,
  edit control: Connection,
) -> Outcome {
  // What goes to the tape is the waiting record, whole, and it lies inside the window.
  claim before Tape.write_record(_, record) {
    record == old job.record
      and window.start <= old job.position
      and old job.position + record.size <= window.end
  }

  claim before Tape.write_record(_, record) {
    record.size == old job.record_size or old job.has_ended
  }

  // A record counts as written exactly when the tape has taken it.
  claim Tape.write_record.calls.size <= 1
  claim if Tape.write_record returned _ {
    job.written == old job.written + old job.record
  } else {
    job.written == old job.written
  }

  // It notes where each record went, and with which stamp.
  claim if Tape.write_record returned _ {
    job.extents.last() is some(extent)
      and extent.stamp == tape.stamp
      and extent.last == old tape.head.offset
  } else {
    job.extents == old job.extents
  }

  // It takes in just what the data connection gave, and only finishes once that has ended and all
  // of it is written.
  claim Link.receive.calls.size <= 1
  claim if last Link.receive returned :bytes(bytes) {
    job.received == old job.received + bytes
  } else {
    job.received == old job.received
  }

  claim job.has_ended == (old job.has_ended or Link.receive returned :ended)
  claim if succeeds {
    (result is :halt(:connection_closed))
      == (old job.has_ended and old job.written == old job.received)
  }

  // It pauses with EOW exactly when it has bytes that the window has no room for, and with EOM
  // exactly when a record is due that the tape has no room for. Either way, the record waits.
  claim if succeeds {
    was = old job
    is_inside = window.start <= was.position and was.position + was.record.size <= window.end
    is_due =
      is_inside and was.record.size > 0 and (was.record.size == was.record_size or was.has_ended)
    is_full = (old tape).is_writable() and not (old tape).has_room_for(was.record.size)
    (result is :pause(:end_of_window)) == (was.record.size > 0 and not is_inside)
      and (result is :pause(:end_of_media)) == (is_due and is_full)
      and result is not :pause(:seek | :end_of_file)
  }

  claim if succeeds and result is :pause(_) {
    identical(job, old job) and identical(tape, old tape)
  }

  // A sync that fails halts the backup, and anything that's written is left for a later sync.
  claim if io.Appender.sync failed {
    succeeds and result is :halt(:media_error)
  } else if tape.is_synced {
    (old tape.is_synced or io.Appender.sync returned _) and has_synced_every_change()
  }

  match job.next_step(window) {
    :receive(max_bytes) => match data.receive(edit control, max_bytes) {
      :bytes(bytes) => job.receive(bytes)
      :ended => job.end_stream()
      :broken => return :halt(:connection_error)
    }
    :write => {
      offset = tape.head.offset
      tape.write_record(job.record) catch refusal { return at_tape_failure(refusal) }
      job.mark_written(tape.stamp, offset)
    }
    :pause_at_window => return :pause(:end_of_window)
    :finish => return :halt(:connection_closed)
  }

  :go_on
}

pub fn step_restore(
  edit job: Restore,
  window: Span,
  edit tape: Tape,
  edit data: Link,
  edit control: Connection,
) -> Outcome {
  // It sends only what the rules allow, and moves on by exactly as much as went out.
  claim before Link.send(_, _, bytes) { bytes == (old job).sendable(window) }
  claim Link.send.calls.size <= 1
  claim if last Link.send returned some(count) {
    job.wanted.start == old job.wanted.start + count and job.wanted.end == old job.wanted.end
  } else {
    job.wanted == old job.wanted
  }

  // A restore that's in step with its tape sends the stream's own bytes, and stays in step, whether
  // it reads, skips or backs up.
  claim never uses files except [files.read]
  claim tape.name == old tape.name
  claim before Link.send(_, _, bytes) {
    every stream: List<u8> {
      if (old job).agrees_with(stream) { appears_at(stream, bytes, old job.wanted.start) }
    }
  }

  claim every file: List<u8> {
    every stream: List<u8> {
      if succeeds
          and result is not :halt(_)
          and io.holds(tape.name, file)
          and (old job).is_in_step(file, old tape.head.offset, stream) {
        job.is_in_step(file, tape.head.offset, stream)
      }
    }
  }

  // Reading or skipping a record makes the tape's place known, and nothing here forgets it.
  claim if succeeds and result is not :halt(_) {
    job.placed_at == old job.placed_at
      and job.is_place_known == (old job.is_place_known or tape.head != old tape.head)
  }

  // It pauses with SEEK exactly when the next byte that's wanted is outside the window, or before
  // the place where the tape was put.
  claim if succeeds {
    next = old job.wanted.start
    is_in_reach = window.start <= next < window.end and next >= old job.placed_at
    (result is :pause(:seek)) == (next < old job.wanted.end and not is_in_reach)
      and result is not :pause(:end_of_window)
  }

  // It only pauses with EOF or EOM if a mark or the tape's end lies between the head and that byte.
  claim every file: List<u8> {
    every stream: List<u8> {
      if succeeds
          and result is :pause(reason)
          and reason is not :seek
          and io.holds(tape.name, file)
          and (old job).is_in_step(file, old tape.head.offset, stream) {
        job.head <= job.wanted.start < job.wanted.end
          and if reason is :end_of_file {
            has_entry_at(file, tape.head.offset, 0)
          } else {
            tape.head.offset == file.size
          }
      }
    }
  }

  claim if succeeds and result is :pause(_) {
    identical(job, old job) and identical(tape, old tape)
  }

  // While bytes are wanted, a step that goes on either offers some, or moves the tape toward them.
  claim if succeeds and result is :go_on and old job.wanted.start < old job.wanted.end {
    if old job.wanted.start >= old job.head {
      job.head > old job.head
    } else {
      job.head < old job.head or any Link.send(_, _, bytes) returned some(_) { bytes.size > 0 }
    }
  }

  match job.next_step(window) {
    // The peer has nothing to say in a restore, so this only waits for it to close.
    :wait_for_read => if data.receive(edit control, 4096) is not :bytes(_) {
      return :halt(:connection_closed)
    }
    :pause_at_window | :pause_for_tape => return :pause(:seek)
    :send => {
      count = data.send(edit control, job.sendable(window)) else return :halt(:connection_closed)
      job.mark_sent(count)
    }
    :read_record => {
      record = tape.read_record() catch refusal { return at_tape_failure(refusal) }
      if record.size > job.record_size { return at_oversized_record(tape) }
      job.hold(record)
    }
    :skip_record => return pass_record(edit job, edit tape, :forward)
    :back_up => return pass_record(edit job, edit tape, :backward)
  }

  :go_on
}

fn pass_record(edit job: Restore, edit tape: Tape, direction: Direction) -> Outcome {
  size = tape.pass_record(direction) catch refusal { return at_tape_failure(refusal) }
  if size > job.record_size { return at_oversized_record(tape) }
  job.mark_passed(if direction is :forward { size } else { -size })
  :go_on
}

fn at_oversized_record(tape: Tape) -> Outcome {
  Log.line("the tape {tape.name} has a record that's larger than the mover's record size")
  :halt(:media_error)
}

table at_tape_failure(refusal: Refusal) -> Outcome {
  :end_of_media => :pause(:end_of_media)
  :end_of_file  => :pause(:end_of_file)
  else          => :halt(:media_error)
}
