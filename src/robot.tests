// The robot, as a client sees it.
import tasks
import server/scenarios { close, kill, power_loss, remove_file, set_disk_fault, wait, write_file }
import ./client as ndmp { hex, Client, ok, opaque, words }
import ./scene { library_options, restart, with_library, with_server }

with scenarios

const scsi_requests = [
  ndmp.config_get_scsi_info,
  ndmp.scsi_open,
  ndmp.scsi_close,
  ndmp.scsi_get_state,
  ndmp.scsi_execute_cdb,
]

test "without a library, there's no robot and nothing is saved" {
  with_server(() => {
    var stranger = Client("stranger"), client = Client.signed_in("client")
    for code in scsi_requests {
      expect stranger.request(code).header_error == ndmp.not_supported
      expect client.request(code, opaque("robot")).header_error == ndmp.not_supported
    }

    expect client.open("drive0", :read) == ndmp.no_device
    expect scenarios.read_file_bytes("tapes/library.places") is none
  })
}

test "the robot refuses what a session's state doesn't allow" {
  with_library(() => {
    var stranger = Client("stranger"), client = Client.signed_in("client")
    for index, code in scsi_requests {
      expect stranger.call(code, words([0; 5]))
        == [ndmp.not_authorized] + List.filled([1, 0, 0, 3, 4][index], 0)
    }

    expect client.request(ndmp.config_get_scsi_info).body
      == words([ok, 1]) + opaque("virtual library") + words([1]) + opaque("robot") + words([0, 0])
    expect client.call(ndmp.scsi_open, opaque("a")) == [ndmp.no_device]
    expect client.open_robot() == ok
    expect client.open_robot() == ndmp.device_opened
    expect client.call(ndmp.scsi_get_state) == [ok, 0, 0, 0]
    expect client.call(ndmp.scsi_close) == [ok]
    for code in scsi_requests[2..] {
      expect client.call(code, words([0; 5]))[0] == ndmp.device_not_open
    }

    _ = Client.with_robot("next")
  })
}

test "of sessions that open the robot at once, one has it until it ends" {
  with_library(() => {
    errors = simulate(only: [], () => tasks.map_index(3, index => {
      var client = Client.signed_in("client-{index}")
      client.open_robot()
    }))

    expect errors.sorted() == [ok, ndmp.device_busy, ndmp.device_busy]
    close("client-{errors.find(ok) else panic("nobody has it")}")
    wait(1s)
    _ = Client.with_robot("next")
  })
}

test "the robot describes itself and a slot, in as many bytes as are asked for" {
  with_library(() => {
    var client = Client.with_robot("client")
    expect client.scsi_data("00 00000000 00").is_empty()
    expect client.scsi_data("12 0000 0001 00") == [0x08]
    expect client.scsi_data("12 0000 0100 00").size == 36
    expect client.scsi_data("12 0000 00FF 00", max_size: 5).size == 5
    expect client.scsi_data("1A 00 1D 00 FF 00")
      == hex("17 000000  1D 12  0000 0001  0400 0004  0000 0000  0100 0002  0000")
    expect client.scsi_data("1A 00 1D 00 00 00").is_empty()

    slot = hex("04 00 00 01 00 00 00 3C  02 80 00 34 00 00 00 34  04 00 09")
    whole = concat([slot, "\0".repeat(9), "a", " ".repeat(31), "\0".repeat(8)])
    expect client.scsi_data("B8 12 04 00 00 01 00 00 00 FF 00 00") == whole and whole.size == 68
    expect client.scsi_data("B8 12 04 00 00 01 00 00 00 08 00 00") == whole[..8]
  })
}

test "an inventory lets go of tapes that are gone, and takes in new ones, for good" {
  with_library(() => {
    var client = Client.with_robot("client")
    client.move(1024, 256)
    remove_file("tapes/b.tape")
    for name in ["e", "d"] { write_file("tapes/{name}.tape", "") }
    expect client.places() == "256=a<1024 1025=b 1026=c"
    client.take_inventory()
    expect client.places() == "256=a<1024 1025=d 1026=c 1027=e"

    write_file("tapes/b.tape", "")
    kill()
    client = restart("after")
    expect client.places() == "256=a<1024 1025=d 1026=c 1027=e"
  })
}

test "a tape whose element no longer exists counts as new" {
  with_library(() => {
    var client = Client.with_robot("client")
    for (from, to) in [(1026, 256), (1025, 257), (1024, 1027)] { client.move(from, to) }
    for (drives, slots, places) in [
      (2, 4, "256=c<1026 257=b<1025 1027=a"),
      (1, 4, "256=c<1026 1024=b 1027=a"),
      (1, 2, "256=c 1024=b 1025=a"),
      (1, 1, "256=c 1024=b"),
    ] {
      kill()
      client = restart("after-{drives}-{slots}", library_options(drives, slots))
      expect client.places() == places
    }
  })
}

test "a move that can't be saved isn't done" {
  fault = each(scenarios.DiskFault.full, scenarios.DiskFault.error)
  with_library(() => {
    var client = Client.with_robot("client")
    set_disk_fault(fault)
    expect client.try_move(1024, 256) == "error {ndmp.io_error}"
    set_disk_fault(:ok)
    expect client.places() == "1024=a 1025=b 1026=c"
    client.move(1025, 256)
    kill()
    client = restart("after")
    expect client.places() == "256=b<1025 1024=a 1026=c"
  })
}

test "whatever fails, a confirmed move is kept, and any other is whole or not done" {
  with_library(() => {
    var client = Client.with_robot("client")
    client.move(1024, 256)
    answer = simulate(() => client.try_move(256, 1027) catch _ { "no answer" })

    power_loss()
    var reader = restart("after")
    found = reader.places()
    expect found == "1025=b 1026=c 1027=a"
      or (answer != "good" and found == "256=a<1024 1025=b 1026=c")
  })
}
