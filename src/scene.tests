// Runs the real main on a simulated network, disk and clock.
import crc
import server/scenarios
import ./client
import ./main

// The server has three blank tapes, a, b and c, which hold `capacity` bytes each.
pub fn with_server<E>(scene: fn() fails E, capacity: Int = 10) {
  scenarios.run(
    main.main,
    settings: [
      "TOKENS=ann:{client.password}",
      "--listen=127.0.0.1:8090",
      "--tapes=tapes",
      "--capacity={capacity}",
      "--data-servers=127.0.0.1:9000,127.0.0.1:9001",
    ],
    files: [("tapes/a.tape", ""), ("tapes/b.tape", ""), ("tapes/c.tape", ""), ("outside.tape", "")],
    () => scene() catch _ { panic("the server didn't answer") },
  )
}

pub fn library_options(drives: Int = 2, slots: Int = 4) -> List<Text> {
  [
    "--listen=127.0.0.1:8090",
    "--tapes=tapes",
    "--capacity=12",
    "--drives={drives}",
    "--slots={slots}",
  ]
}

// The library has two drives and four slots, with blank tapes a, b and c in 1024, 1025 and 1026.
pub fn with_library<E>(scene: fn() fails E, options: [Text] = []) {
  settings = library_options() + options + ["TOKENS=ann:{client.password}"]
  scenarios.run(
    main.main,
    settings: settings.map(setting => setting[..]),
    files: [("tapes/a.tape", ""), ("tapes/b.tape", ""), ("tapes/c.tape", "")],
    () => scene() catch _ { panic("the server didn't answer") },
  )
}

// The file of an old tape, as the server wrote it before tapes had stamps. "|" is a file mark.
pub fn old_tape(entries: [Str]) -> List<u8> {
  var file = List<u8>(), block_number = 0
  for entry in entries {
    data = if entry == "|" { "" } else { entry }
    fields = client.words([data.size, 0, block_number, crc.crc32(0, data)])
    label = fields + client.words([crc.crc32(0, fields)])
    file.append(concat([label, data, label]))
    block_number = if entry == "|" { 0 } else { block_number + 1 }
  }

  file
}

pub fn file_of(tape: Str) -> List<u8> {
  scenarios.read_file_bytes("tapes/{tape}.tape") else panic("no tape")
}
