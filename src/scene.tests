// Runs the real main on a simulated network, disk and clock.
import crc
import server/scenarios
import ./client { Client }
import ./main

pub const base_options: List<Text> = ["--listen=127.0.0.1:8090", "--tapes=tapes"]

// The server has three blank tapes, a, b and c, which hold `capacity` bytes each.
pub fn with_server<E>(scene: fn() fails E, capacity: Int = 10, options: [Text] = []) {
  settings = base_options + options + ["--capacity={capacity}", "TOKENS=ann:{client.password}"]
  scenarios.run(
    main.main,
    settings: settings.map(setting => setting[..]),
    files: [("tapes/a.tape", ""), ("tapes/b.tape", ""), ("tapes/c.tape", ""), ("outside.tape", "")],
    () => scene() catch _ { panic("the server didn't answer") },
  )
}

const library_capacity = 12

pub fn library_options(drives: Int = 2, slots: Int = 4) -> List<Text> {
  ["--drives={drives}", "--slots={slots}"]
}

// The library has two drives and four slots, with those tapes in 1024, 1025 and 1026.
pub fn with_library<E>(scene: fn() fails E, options: [Text] = []) {
  with_server(scene, library_capacity, library_options() + options)
}

// Starts the library again with these options, and returns a new client that has its robot.
pub fn restart(name: Str, options: [Text] = library_options()) -> Client {
  scenarios.start(base_options + options + ["--capacity={library_capacity}"])
  Client.with_robot(name)
}

// For tests that draw what a tape holds.
pub table Entry | text: Str {
  one           | "one"
  two           | "two"
  mark          | "|"
}

pub fn texts(entries: [Entry]) -> List<Str> { entries.map(entry => entry.text) }

// The file of an old tape, as the server wrote it before tapes had stamps. "|" is a file mark.
pub fn old_tape(entries: [Str]) -> List<u8> { tape_file(entries, stamp: none) }

pub fn tape_file(entries: [Str], stamp: u32?) -> List<u8> {
  var file = List<u8>(), block_number = 0
  for entry in entries {
    data = if entry == "|" { "" } else { entry }
    back = label(data, 0, block_number)
    front = if stamp is some(number) { label(data, 1 << 31, number) } else { back }
    file.append(concat([front, data, back]))
    block_number = if entry == "|" { 0 } else { block_number + 1 }
  }

  file
}

fn label(data: Str, tag_high: Int, tag_low: Int) -> List<u8> {
  fields = client.words([data.size, tag_high, tag_low, crc.crc32(0, data)])
  fields + client.words([crc.crc32(0, fields)])
}

pub fn file_of(tape: Str) -> List<u8> {
  scenarios.read_file_bytes("tapes/{tape}.tape") else panic("no tape")
}
