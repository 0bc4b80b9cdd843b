// The blanking slot, as a client sees it.
import server/scenarios { checkpoint, kill, run_command, start, write_file }
import ./client as ndmp { Client }
import ./scene { library_options, with_library }

with scenarios

const blank_slot: List<Text> = ["--blank-slot=1027"]
const all_of_a: List<Text> = ["abcd", "efgh", "ijkl", "|"]

// Tape a is in 1024 and holds `all_of_a`. Tape b is in 1025 and holds a label. There's no other.
fn with_two_tapes<E>(scene: fn(edit Client) fails E, options: [Text] = blank_slot) {
  with_library(options: options, scene: () => {
    var client = Client.with_robot("client")
    scenarios.remove_file("tapes/c.tape")
    client.take_inventory()
    client.prepare("a", ["abcd", "efgh", "ijkl"])
    client.prepare("b", ["LBL1"])
    scene(edit client)
  })
}

// Starts the server again, and returns a new client of this name.
fn restart(name: Str) -> Client {
  start(library_options() + blank_slot)
  Client.with_robot(name)
}

test "the blanking slot has to be a slot of a library" {
  with_library(() => {
    kill()
    for (options, reason) in [
      ("--drives=2 --slots=4 --blank-slot=1028", "library's slots"),
      ("--drives=2 --slots=4 --blank-slot=1023", "library's slots"),
      ("--drives=2 --slots=4 --blank-slot=256", "library's slots"),
      ("--drives=2 --slots=4 --blank-slot=0", "library's slots"),
      ("--slots=4 --blank-slot=1027", "both --drives and --slots"),
      ("--blank-slot=1027", "takes a library"),
    ] {
      server = run_command("--listen=127.0.0.1:8090 --tapes=tapes {options}")
      expect server.exit_code == 2 and server.stderr.contains(reason)
    }
  })
}

test "a new tape stays outside when only the blanking slot is empty" {
  with_two_tapes(client => {
    for name in ["c", "d"] { write_file("tapes/{name}.tape", "") }
    since = checkpoint()
    client.take_inventory()
    expect client.places() == "1024=a 1025=b 1026=c" and since.was_logged("tape d stays outside")
    client = restart("after")
    expect client.places() == "1024=a 1025=b 1026=c"
  })
}

test "a tape that's in the blanking slot at a start is whole, and has no source once it leaves" {
  with_two_tapes(options: [], scene: client => {
    client.move(1024, 1027)
    expect client.contents("a") == all_of_a
    client = restart("after")
    expect client.places() == "1025=b 1027=a" and client.contents("a") == all_of_a

    client.move(1027, 256)
    expect client.places() == "256=a 1025=b"
    client.move(256, 257)
    expect client.places() == "257=a 1025=b" and client.contents("drive1") == all_of_a
  })
}

test "a slot that a restart makes the blanking slot is no longer a tape's source" {
  with_two_tapes(options: [], scene: client => {
    for (from, to) in [(1024, 1027), (1027, 256), (1025, 257)] { client.move(from, to) }
    expect client.places() == "256=a<1027 257=b<1025"
    client = restart("after")
    expect client.places() == "256=a 257=b<1025"
  })
}
