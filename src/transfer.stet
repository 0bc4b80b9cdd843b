// Takes one step of a transfer, by doing to the tape or the data connection what its rules ask for.
import server/listener { Connection }
import ./backup { Backup }
import ./link { Link }
import ./mover { HaltReason, PauseReason }
import ./refusal { Refusal }
import ./span { Span }
import ./tape { Tape }

pub type Outcome = go_on | pause(PauseReason) | halt(HaltReason)

pub fn step_backup(
  edit job: Backup,
  window: Span,
  edit tape: Tape,
  data: Link,
  edit control: Connection,
) -> Outcome {
  // What goes to the tape is the waiting record, whole, and it lies inside the window.
  claim before Tape.write_record(_, record) {
    record == old job.record
      and window.start <= old job.position
      and old job.position + record.size <= window.end
  }

  // A record counts as written exactly when the tape has taken it.
  claim Tape.write_record.calls.size <= 1
  claim if Tape.write_record returned _ {
    job.written == old job.written + old job.record
  } else {
    job.written == old job.written
  }

  match job.next_step(window) {
    :receive(max_bytes) => match data.receive(edit control, max_bytes) {
      :bytes(bytes) => job.receive(bytes)
      :ended => job.end_stream()
      :broken => return :halt(:connection_error)
    }
    :write => {
      tape.write_record(job.record) catch refusal { return at_tape_failure(refusal) }
      job.mark_written()
    }
    :pause_at_window => return :pause(:end_of_window)
    :finish => return :halt(:connection_closed)
  }

  :go_on
}

table at_tape_failure(refusal: Refusal) -> Outcome {
  :end_of_media => :pause(:end_of_media)
  :end_of_file  => :pause(:end_of_file)
  else          => :halt(:media_error)
}
