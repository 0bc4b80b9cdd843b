// TOKENS=USER:PASSWORD vtape --listen HOST:PORT
//
// An NDMP version 4 tape and mover server, which keeps each virtual tape in a file.
import cli
import net
import tasks
import server/config
import server/listener
import ./session { Setup }
import ./talk

data Options is cli.Cli {
  listen: net.Address,  // where clients connect
}

// The exit code is 2 for a bad option, and 1 for any other failure.
fn main() {
  options = cli.read<Options>("vtape")
  setup = Setup { tokens: config.tokens_from_env("TOKENS") }
  has_listened = listener.serve(
    options.listen.host,
    options.listen.port,
    talk.options,
    port => Console.line("listening on {options.listen.line_with_port(port)}"),
    connection => talk.handle_connection(edit connection, setup),
    talk.send_goodbye,
  )
  if not has_listened { tasks.quit(1) }
}
