// Whether a closed drive still has the same tape when it's opened again.
import server/scenarios { remove_file, write_file }
import /src/client as ndmp { Client, no_rewind, ok }
import /src/scene { file_of, old_tape, with_library }

with scenarios

test "a drive whose tape is emptied doesn't open until the tape is moved" {
  with_library(() => {
    var client = Client.with_robot("client")
    client.move(1024, 256)
    client.prepare("drive0", ["LBL1"])
    whole = file_of("a")
    write_file("tapes/a.tape", "")
    for _ in 0..2 { expect client.open("drive0", :write) == ndmp.io_error }
    write_file("tapes/a.tape", whole)
    expect client.open("drive0", :read) == ndmp.io_error

    write_file("tapes/a.tape", "")
    client.move(256, 257)
    expect client.contents("drive1").is_empty()
  })
}

test "a drive opens at its place only if the same tape still reaches that" {
  with_library(() => {
    // Tapes b and c are copies of a. The drive's place will be inside b's last entry.
    var client = Client.with_robot("client")
    client.prepare("a", ["LBL1", "|", "abcd"])
    twin = file_of("a")
    client.prepare("a", ["LBL1"])
    for name in ["b", "c"] { write_file("tapes/{name}.tape", file_of("a")) }
    client.append("a", ["abcd"])
    client.append("b", ["abcde"])
    client.append("c", ["wxyz", "|", "more"])

    whole = file_of("a")
    broken: List<List<u8>> = [twin, file_of("b"), copy whole[..84], copy whole[..whole.size - 1]]
    for file in [whole, file_of("c")] + broken {
      write_file("tapes/a.tape", whole)
      client.move(1024, 256)
      expect client.contents("drive0").size == 4
      write_file("tapes/a.tape", file)
      if broken.has(file) {
        expect client.open("drive0", :write) == ndmp.io_error
      } else {
        expect client.open("drive0", :write) == ok
        expect client.tape_state() == (no_rewind, 2, 0)
        client.close_tape()
      }

      expect file_of("a") == file
      client.move(256, 1024)
    }
  })
}

test "a cut at a drive's place is no error, even if it takes the tape's first record" {
  with_library(() => {
    var client = Client.with_robot("client")
    client.prepare("a", ["|", "abcd"])
    client.move(1024, 256)
    client.open_after_label("drive0", :read)
    client.close_tape()
    write_file("tapes/a.tape", file_of("a")[..40])
    expect client.open("drive0", :read) == ok
    expect client.tape_state() == (no_rewind, 1, 0)
  })
}

test "a drive's tape may be replaced while it stands at its start" {
  with_library(() => {
    var client = Client.with_robot("client")
    client.move(1024, 256)
    expect client.open("drive0", :write) == ok
    expect client.write("LBL1") == [ok, 4]
    expect client.mtio(:rew) == [ok, 0]
    client.close_tape()
    remove_file("tapes/a.tape")
    expect client.open("drive0", :write) == ndmp.io_error
    write_file("tapes/a.tape", old_tape(["abcd"]))
    expect client.contents("drive0") == ["abcd"]
  })
}
