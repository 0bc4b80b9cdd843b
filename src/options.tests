// The options that a server won't start with.
import server/scenarios { kill, run_command, CommandResult }
import ./scene { base_options, with_library }

with scenarios

fn run_with(options: Str) -> CommandResult { run_command("{base_options.join(" ")} {options}") }

test "a library takes both of its options, each within its range" {
  with_library(() => {
    kill()
    for options in [
      "--drives=1",
      "--slots=1",
      "--drives=0 --slots=1",
      "--drives=17 --slots=1",
      "--drives=1 --slots=0",
      "--drives=1 --slots=1001",
    ] {
      expect run_with(options).exit_code == 2
    }
  })
}

test "the blanking slot has to be a slot of a library" {
  with_library(() => {
    kill()
    for (options, reason) in [
      ("--drives=2 --slots=4 --blank-slot=1028", "library's slots"),
      ("--drives=2 --slots=4 --blank-slot=1023", "library's slots"),
      ("--drives=2 --slots=4 --blank-slot=256", "library's slots"),
      ("--drives=2 --slots=4 --blank-slot=0", "library's slots"),
      ("--slots=4 --blank-slot=1027", "both --drives and --slots"),
      ("--blank-slot=1027", "takes a library"),
    ] {
      server = run_with(options)
      expect server.exit_code == 2 and server.stderr.contains(reason)
    }
  })
}
