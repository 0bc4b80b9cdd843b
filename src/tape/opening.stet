// Opening a tape's file, and taking its lock.
part of tape

pub fn Tape.open(path: Path, capacity: Size, is_writable: Bool) -> Tape {
  // A tape is never opened without its file's lock, and only a protected one shares that.
  claim if succeeds { io.open_appender returned _ or io.File.lock returned _ }
  claim before io.File.lock(shared: is_shared) { not is_shared or io.open_to_write failed }
  claim has_added_nothing()
  claim if fails {
    fails :no_device or fails :device_busy or fails :write_protect or fails :io
  }

  medium = open_medium(path, is_writable) catch e {
    fail match e.reason {
      :missing | :is_folder | :not_file | :invalid => Refusal.no_device
      :busy => Refusal.device_busy
      :denied | :read_only if is_writable => Refusal.write_protect
      else => disk_failure(e)
    }
  }

  var tape = Tape { name: path.display(), stamp: layout.new_stamp(), capacity, medium }
  tape.identity = Identity { stamp: tape.stamp_at(0), first_label: tape.read_first_label() }
  tape.tail = tape.read_tail(tape.file_size())
  tape
}

fn open_medium(path: Path, is_writable: Bool) -> Medium {
  // Only the operator makes tapes, and open_appender would create one that's missing.
  stat = io.stat(path) else fail io.error(path, :missing)
  if stat.kind is not :file { fail io.error(path, :not_file) }
  if is_writable { return :writable(open_log(path)) }

  // Only a file that may be written can be locked by one holder, so readers share any other.
  file = io.open_to_write(path, create: false) catch io.Error { reason: :denied | :read_only, .. } {
    protected = io.open(path)
    protected.lock(wait: 0s, shared: true)
    return :protected(protected)
  }

  file.lock(wait: 0s)
  :read_only(file)
}

const max_opening_tries = 10_000

// Until its first write, an appender takes a touch for a change of the file. So that write comes at
// once, and has no bytes, and `check_file_as_left` looks for real changes. If a touch still
// comes first, it tries again.
fn open_log(path: Path) -> io.Appender {
  claim has_added_nothing()
  claim if succeeds { io.open_appender returned _ }

  for _ in 0..max_opening_tries {
    var log = io.open_appender(path, wait: 0s)
    log.add([]) catch io.Error { reason: :changed, .. } { continue }
    return log
  }

  fail io.error(path, :changed)
}
