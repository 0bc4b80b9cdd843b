// What a library makes of its folder and its saved places when it starts.
import server/scenarios { checkpoint, kill, read_file_bytes, run_command, start, write_file }
import ./client { hex }
import ./scene { base_options, library_options, restart, with_library }

with scenarios

test "a second server doesn't start on a library, or touch its places" {
  with_library(() => {
    saved = read_file_bytes("tapes/library.places")
    second = run_command("--listen=127.0.0.1:8091 --tapes=tapes --drives=1 --slots=1")
    expect second.exit_code == 1 and second.stderr.contains("another server is running")
    expect read_file_bytes("tapes/library.places") == saved
  })
}

test "places that an earlier version saved still open" {
  with_library(() => {
    kill()
    write_file("tapes/library.places", hex("""
      d65e5745 819c6366 19020482 df301732 4163e019 010182df
      30173241 61190004 19030482 df301732 4162e0
      """))
    var client = restart("client")
    expect client.places() == "257=a<1024 1026=c 1027=b"
  })
}

test "places that are changed or cut at any byte stop the server, and are left as they are" {
  with_library(() => {
    kill()
    saved = read_file_bytes("tapes/library.places") else panic("nothing was saved")
    for at in 0..saved.size {
      var changed = copy saved
      changed[at] ^= 1
      for damaged in [changed[..], saved[..at]] {
        write_file("tapes/library.places", damaged)
        server = run_command((base_options + library_options()).join(" "))
        expect server.exit_code == 1 and server.stderr.contains("are damaged")
        expect read_file_bytes("tapes/library.places") == damaged
      }
    }
  })
}

test "each tape that stays outside is logged" {
  with_library(() => {
    for name in ["b b", "d", "e"] { write_file("tapes/{name}.tape", "") }
    since = checkpoint()
    start([])
    outside = since.log_lines().filter(line => line.contains("stays outside"))
    expect outside.size == 2
    expect outside[0].contains("b b") and outside[0].contains("barcode")
    expect outside[1].contains("tape e ") and outside[1].contains("no room")
  })
}
