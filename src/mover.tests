fn loaded(tape: Str = "a", is_writable: Bool = true) -> DeviceStatus {
  :loaded(TapeStatus { spot: Spot { tape, offset: 0 }, is_writable, capacity: 10 })
}

type Stage = idle | listening | active | paused | halted

// A mover with records of 4 bytes, which has been through each stage up to this one.
fn mover_at(stage: Stage, mode: Mode) -> Mover {
  var mover = Mover()
  mover.obey(:set_record_size(4), :closed)
  if Int(stage) >= 1 { mover.obey(:start(mode), loaded()) }
  if Int(stage) >= 2 { mover.mark_connected() }
  if Int(stage) >= 3 {
    mover.pause(:end_of_media, Landmark { spot: Spot { tape: "a", offset: 0 } })
  }

  if Int(stage) >= 4 { mover.halt(:aborted) }
  mover
}

fn view(mover: Mover) -> (Phase, Int, Span, Progress) {
  (mover.phase, mover.record_size, mover.window, mover.progress())
}

test "each command works in its own states, and changes nothing in the others" {
  rules: List<(Command, List<Stage>)> = [
    (:set_record_size(2), [:idle]),
    (:set_window(0, 8), [:idle, :paused]),
    (:start(:backup), [:idle]),
    (:read(0, 1), [:active]),
    (:resume(is_rewritten: false), [:paused]),
    (:close, [:paused]),
    (:abort, [:listening, :active, :paused]),
    (:stop, [:halted]),
  ]
  stage = each(Stage.all)
  for (command, stages) in rules {
    var mover = mover_at(stage, :restore)
    if stages.has(stage) {
      mover.obey(command, loaded())
      expect view(mover) != view(mover_at(stage, :restore))
    } else {
      expect mover.obey(command, loaded()) fails :illegal_state
      expect view(mover) == view(mover_at(stage, :restore))
    }
  }
}

test "a backup starts and resumes only with a tape that it can write" {
  stage = each(Stage.idle, Stage.paused)
  command: Command = if stage is :idle { :start(:backup) } else { :resume(is_rewritten: false) }
  var mover = mover_at(stage, :backup)
  expect mover.obey(command, :closed) fails :device_not_open
  expect mover.obey(command, :unloaded) fails :no_tape_loaded
  expect mover.obey(command, loaded(is_writable: false)) fails :permission
}

test "sizes and windows that can't work are refused" {
  var mover = mover_at(:idle, :backup)
  expect mover.obey(:set_record_size(each(0, 0x10_0001)), :closed) fails :illegal_args
  expect mover.obey(:set_window(2, u64.max_value() - 1), :closed) fails :illegal_args

  mover.obey(:set_window(1, 6), :closed)
  expect mover.obey(:start(each(Mode.all)), loaded()) fails :precondition
  mover.obey(:set_window(0, 11), :closed)
  mover.obey(:set_record_size(11), :closed)
  expect mover.obey(:start(:backup), loaded()) fails :precondition
}

test "a restore takes one read at a time, and a backup takes none" {
  var restoring = mover_at(:active, :restore), backing_up = mover_at(:active, :backup)
  expect restoring.obey(:read(0, 0), loaded()) fails :illegal_args
  restoring.obey(:read(0, 1), loaded())
  expect restoring.obey(:read(1, 1), loaded()) fails :read_in_progress
  expect backing_up.obey(:read(0, 1), loaded()) fails :illegal_state
}

test "a new tape can't begin inside a record" {
  var mover = mover_at(:paused, :restore)
  mover.obey(:set_window(6, 8), :closed)
  expect mover.obey(:resume(is_rewritten: false), loaded("b")) fails :precondition
}
