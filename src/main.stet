// TOKENS=USER:PASSWORD vtape --listen HOST:PORT --tapes FOLDER [--capacity BYTES]
//
// An NDMP version 4 tape and mover server, which keeps each virtual tape in a file.
import cli
import net
import tasks
import server/config
import server/listener
import ./pump { Network }
import ./session { Setup }
import ./shelf { Shelf }
import ./talk

type Capacity = Int where 1 <= it <= 1 << 50

data Options is cli.Cli {
  listen: net.Address,           // where clients connect
  tapes: cli.File,               // the folder that has a file NAME.tape for each tape
  capacity: Capacity = 1 << 30,  // how many bytes of records a tape holds
}

// The exit code is 2 for a bad option, and 1 for any other failure.
pub fn main() {
  options = cli.read<Options>("vtape")
  shelf = Shelf { folder: options.tapes.path(), capacity: options.capacity }
  network = Network { listen_host: options.listen.host }
  setup = Setup { tokens: config.tokens_from_env("TOKENS"), shelf, network }
  Log.line("tapes found: {shelf.devices().size}")

  has_listened = listener.serve(
    options.listen.host,
    options.listen.port,
    talk.options,
    port => Console.line("listening on {options.listen.line_with_port(port)}"),
    connection => talk.handle_connection(edit connection, setup),
    talk.send_goodbye,
  )
  if not has_listened { tasks.quit(1) }
}
