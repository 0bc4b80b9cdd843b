// vtape --listen HOST:PORT --tapes FOLDER [--capacity BYTES] [--data-servers IP[:PORT],...]
//       [--drives N --slots M [--blank-slot ADDRESS]]
//
// An NDMP version 4 tape and mover server, which keeps each virtual tape in a file. The variable
// TOKENS lists who may sign in, as USER:PASSWORD pairs with commas between them.
import cli
import io
import net
import semaphore
import settings
import tasks
import server/config
import server/listener
import ./ledger
import ./library { Library, Turn }
import ./places { max_drives, max_slots, Shape }
import ./pump { Network }
import ./session { Setup }
import ./shelf { Shelf }
import ./talk
import ./tape { Tape }

// Only a tape's own methods change a file, so their claims about syncing cover every change. The
// exception is a library's saved places.
claim never uses files except [
  files.read,
  Tape.open,
  Tape.write_entry,
  Tape.end_at_head,
  Tape.blank,
  Tape.sync,
  io.lock,
  ledger.save,
]

type Capacity = Int where 1 <= it <= 1 << 50
type DriveCount = Int where 1 <= it <= max_drives
type SlotCount = Int where 1 <= it <= max_slots

data Options is cli.Cli {
  listen: net.Address,  // where clients connect
  tapes: cli.File,  // the folder that has a file NAME.tape for each tape
  capacity: Capacity = 1 << 30,  // how many bytes of records a tape holds
  data_servers: cli.Setting?,  // the IPv4 addresses that the mover may call, or be called from
  drives: DriveCount?,  // with --slots, makes the folder a library that has this many drives
  slots: SlotCount?,  // how many slots that library has
  blank_slot: Int?,  // the address of a slot that blanks each tape that's moved to it
}

fn Options.library_shape(self) -> Shape? {
  match (@drives, @slots) {
    (some(drives), some(slots)) => {
      shape = Shape { drives, slots, blank_slot: @blank_slot }
      if @blank_slot is some(address) and not shape.has_slot(address) {
        fail cli.invalid("vtape", "--blank-slot isn't the address of one of the library's slots")
      }

      shape
    }
    (none, none) if @blank_slot is not none => {
      fail cli.invalid("vtape", "--blank-slot takes a library, with --drives and --slots")
    }
    (none, none) => none
    else => fail cli.invalid("vtape", "a library takes both --drives and --slots")
  }
}

// The exit code is 2 for a bad option, and 1 for any other failure.
pub fn main() {
  options = cli.read<Options>("vtape")
  shelf = Shelf {
    folder: options.tapes.path(),
    capacity: options.capacity,
    library: options.library_shape(),
  }

  data_servers = if options.data_servers is some(list) {
    settings.parse_hosts(list.setting())
      else fail cli.invalid("vtape", "--data-servers isn't a list of addresses")
  } else {
    []
  }

  network = Network { listen_host: options.listen.host, data_servers }
  setup = Setup { tokens: config.tokens_from_env("TOKENS"), shelf, network }
  Log.line("tapes found: {shelf.devices().size}")

  _lock = if shelf.library is none { none } else { some(ledger.lock(shelf.folder)) }
  with Library = library.start(shelf), Turn = semaphore.Semaphore.new(1) {
    has_listened = listener.serve(
      options.listen.host,
      options.listen.port,
      talk.options,
      port => Console.line("listening on {options.listen.line_with_port(port)}"),
      connection => talk.handle_connection(edit connection, setup),
      talk.send_goodbye,
    )
    if not has_listened { tasks.quit(1) }
  }
}
