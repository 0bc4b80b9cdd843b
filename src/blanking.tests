// The blanking slot, as a client sees it.
import file_details
import tasks
import server/scenarios {
  checkpoint, close, kill, power_loss, read_file_bytes, remove_file, set_disk_fault, write_file,
}
import ./client as ndmp { Client, ok }
import ./scene { file_of, library_options, restart, with_library }

with scenarios

const blank_slot: List<Text> = ["--blank-slot=1027"]
const with_blank_slot: List<Text> = library_options() + blank_slot
const all_of_a: List<Text> = ["abcd", "efgh", "ijkl", "|"]

// Tape a is in 1024 and holds `all_of_a`. Tape b is in 1025 and holds a label. There's no other.
fn with_two_tapes<E>(scene: fn(edit Client) fails E, options: [Text] = blank_slot) {
  with_library(options: options, scene: () => {
    var client = Client.with_robot("client")
    remove_file("tapes/c.tape")
    client.take_inventory()
    client.prepare("a", ["abcd", "efgh", "ijkl"])
    client.prepare("b", ["LBL1"])
    scene(edit client)
  })
}

test "a new tape stays outside when only the blanking slot is empty" {
  with_two_tapes(client => {
    for name in ["c", "d"] { write_file("tapes/{name}.tape", "") }
    since = checkpoint()
    client.take_inventory()
    expect client.places() == "1024=a 1025=b 1026=c" and since.was_logged("tape d stays outside")
    client = restart("after", with_blank_slot)
    expect client.places() == "1024=a 1025=b 1026=c"
  })
}

test "a tape that's in the blanking slot at a start is whole, and has no source once it leaves" {
  with_two_tapes(options: [], scene: client => {
    client.move(1024, 1027)
    expect client.contents("a") == all_of_a
    client = restart("after", with_blank_slot)
    expect client.places() == "1025=b 1027=a" and client.contents("a") == all_of_a

    client.move(1027, 256)
    expect client.places() == "256=a 1025=b"
    client.move(256, 257)
    expect client.places() == "257=a 1025=b" and client.contents("drive1") == all_of_a
  })
}

test "a slot that a restart makes the blanking slot is no longer a tape's source" {
  with_two_tapes(options: [], scene: client => {
    for (from, to) in [(1024, 1027), (1027, 256), (1025, 257)] { client.move(from, to) }
    expect client.places() == "256=a<1027 257=b<1025"
    client = restart("after", with_blank_slot)
    expect client.places() == "256=a 257=b<1025"
  })
}

test "a source that was lost to the blanking slot doesn't come back with that slot" {
  with_library(() => {
    var client = Client.with_robot("client")
    client.prepare("a", ["LBL1"])
    client.move(1024, 1027)
    client.move(1027, 256)
    expect client.places() == "256=a<1027 1025=b 1026=c"
    client = restart("second", with_blank_slot)
    expect client.places() == "256=a 1025=b 1026=c"
    client = restart("third")
    expect client.places() == "256=a 1025=b 1026=c"
    expect client.contents("drive0") == ["LBL1", "|"]
  })
}

fn is_blank(tape: Str) -> Bool { file_of(tape).is_empty() }

test "a move to the blanking slot blanks that tape alone, and logs it" {
  with_two_tapes(client => {
    since = checkpoint()
    client.move(1024, 1027)
    expect client.places() == "1025=b 1027=a"
    expect is_blank("a") and since.was_logged("tape a was blanked")
    expect client.contents("a").is_empty() and client.contents("b") == ["LBL1", "|"]
  })
}

test "a drive's tape is blanked, goes back at its start, and takes a whole backup" {
  with_two_tapes(client => {
    client.move(1025, 256)
    client.open_after_label("drive0", :read)
    client.close_tape()
    client.move(256, 1027)
    client.move(1027, 256)
    expect client.places() == "256=b 1024=a"

    expect client.open("drive0", :write) == ok
    expect client.tape_state() is (_, 0, 0)
    expect client.call(ndmp.tape_read, ndmp.words([4]))[0] == ndmp.eom_error
    client.start_mover(:backup)
    client.send_data("mnopqrstuvwx")
    close(client.data_name())
    expect client.news() == "halted CLOSED"
    client.end_job()
    client.move(256, 1025)
    expect client.contents("b") == ["mnop", "qrst", "uvwx", "|"]
  })
}

test "only a move blanks" {
  with_two_tapes(client => {
    client.move(1024, 1027)
    kill()
    client = restart("second", with_blank_slot)
    expect client.places() == "1025=b 1027=a" and is_blank("a")
    client.prepare("a", ["LBL2"])
    expect client.try_move(1027, 1027) == "3B/0D"
    client.take_inventory()
    client = restart("third", with_blank_slot)
    client.move(1027, 1024)
    expect client.contents("a") == ["LBL2", "|"]
  })
}

test "a damaged tape is blanked too" {
  with_two_tapes(client => {
    write_file("tapes/a.tape", "x".repeat(21))
    expect client.contents("a") == ["!"]
    client.move(1024, 1027)
    expect client.contents("a").is_empty()
  })
}

// Refusals

fn write_protect(tape: Str) {
  scenarios.main_host().run_function(() => {
    file_details.chmod("tapes/{tape}.tape", 0o444) catch e { panic("{e}") }
  })
}

test "any move's refusals come first, and erase nothing" {
  is_protected = each(false, true)
  with_two_tapes(client => {
    if is_protected { write_protect("a") }
    var second = Client.signed_in("second")
    expect second.open("a", :read) == ok
    expect client.try_move(1024, 1027) == "53/02"
    expect client.try_move(1026, 1027) == "3B/0E"
    expect client.try_move(1028, 1027) == "21/01"
    second.close_tape()
    expect client.scsi("A5 00 0000 0400 0403 0000 01 00").0 == "24/00"
    client.move(1025, 1027)
    expect client.try_move(1024, 1027) == "3B/0D"
    expect client.places() == "1024=a 1027=b" and client.contents("a") == all_of_a
  })
}

test "a write-protected tape can go anywhere but the blanking slot" {
  with_two_tapes(client => {
    write_protect("a")
    expect client.try_move(1024, 1027) == "27/00"
    client.move(1024, 1026)
    expect client.contents("a") == all_of_a

    // A refusal leaves a drive's tape where it stood, and saves nothing.
    client.move(1026, 256)
    expect client.contents("drive0") == all_of_a
    expect client.try_move(256, 1027) == "27/00"
    expect client.open("drive0", :read) == ok
    expect client.tape_state() is (_, 1, 0)
    client = restart("after", with_blank_slot)
    expect client.places() == "256=a<1026 1025=b"
  })
}

test "a tape whose file is gone isn't blanked, or made again" {
  with_two_tapes(client => {
    remove_file("tapes/a.tape")
    expect client.try_move(1024, 1027) == "27/00"
    expect client.places() == "1024=a 1025=b" and read_file_bytes("tapes/a.tape") is none
  })
}

// Jobs

// Leaves a backup paused with "mnop qrst uvwx |" on tape a, which is closed in drive0.
fn with_paused_backup<E>(scene: fn(edit Client) fails E) {
  with_two_tapes(client => {
    client.move(1024, 256)
    client.begin(:backup, "drive0")
    client.send_data("mnopqrstuvwxyz01")
    expect client.news() == "paused EOM at 12"
    expect client.try_move(256, 1027) == "53/02"
    client.close_tape()
    scene(edit client)
  })
}

test "a backup's client may blank its next tape, but none that it has written until it halts" {
  with_paused_backup(client => {
    expect client.try_move(256, 1027) == "27/00"
    client.move(256, 1024)
    expect client.try_move(1024, 1027) == "27/00"
    client.move(1025, 1027)
    client.move(1027, 256)
    expect client.open("drive0", :write) == ok
    client.resume()
    expect client.try_move(1024, 1027) == "27/00"

    client.send_data("23456789ABCD")
    expect client.news() == "paused EOM at 24"
    client.close_tape()
    for from in [256, 1024] { expect client.try_move(from, 1027) == "27/00" }
    client.move(256, 1025)
    expect client.contents("a") == ["mnop", "qrst", "uvwx", "|"]
    expect client.contents("b") == ["yz01", "2345", "6789", "|"]

    expect client.call(ndmp.mover_abort) == [ok]
    client.move(1024, 1027)
    expect is_blank("a")
  })
}

test "a paused backup's records aren't blanked through a link, or for a damaged label" {
  at = each(0, 88)
  with_paused_backup(client => {
    var bytes = file_of("a")
    bytes[at] ^= 1
    write_file("tapes/a.tape", bytes)
    scenarios.main_host().run_function(() => {
      file_details.make_symlink("a.tape", at: "tapes/link.tape") catch e { panic("{e}") }
    })

    client.take_inventory()
    for from in [256, 1026] { expect client.try_move(from, 1027) == "27/00" }
    expect file_of("a") == bytes
  })
}

test "another session may blank a paused backup's tape, which the backup then accepts" {
  with_paused_backup(client => {
    expect client.call(ndmp.scsi_close) == [ok]
    var second = Client.with_robot("second")
    second.move(256, 1027)
    expect is_blank("a")
    expect client.open("a", :write) == ok
    client.resume()
  })
}

test "a restore doesn't skip a tape that's blanked in its pause" {
  with_two_tapes(client => {
    expect client.set_window(0, 4) == ok
    client.begin(:restore, "a")
    client.read(0, 8)
    expect client.news() == "paused SEEK at 4"
    client.close_tape()
    client.move(1024, 1027)
    expect client.open("a", :read) == ok
    expect client.set_window(4, 4) == ok
    client.resume()
    expect client.news() == "paused EOM at 4"
    client.change_tape("b", :read)
    expect client.call(ndmp.mover_continue) == [ndmp.precondition]
    expect client.receive_data() == "abcd"
  })
}

// Sessions that act at the same time

test "a write that races a blanking either stops it or lands on the blank tape" {
  delay = each(0s, 1s, 2s, 6s)
  with_two_tapes(client => {
    set_disk_fault(:slow(2s))
    (moved, _) = simulate(
      only: [],
      () => tasks.all(
        () => {
          _ = tasks.sleep(1s)
          client.try_move(1024, 1027)
        },
        () => {
          var second = Client.signed_in("second")
          _ = tasks.sleep(delay)
          second.append("a", ["|"])
        },
      ),
    )

    found = client.contents("a")
    expect (moved == "good" and found == ["|"]) or (moved == "53/02" and found == all_of_a + ["|"])
  })
}

// Bad disks and crashes

test "a move that's tried again after the disk failed it blanks the tape for good" {
  good_syncs = each(0..4)
  with_two_tapes(client => {
    set_disk_fault(:error_after(good_syncs))
    expect client.try_move(1024, 1027) == "error {ndmp.io_error}"
    set_disk_fault(:ok)
    expect client.places() == "1024=a 1025=b" and is_blank("a")
    client.move(1024, 1027)
    power_loss()
    client = restart("after", with_blank_slot)
    expect client.places() == "1025=b 1027=a" and is_blank("a")
  })
}

test "whatever fails, a confirmed move leaves the tape blank, and any other whole or blank" {
  with_two_tapes(client => {
    answer = simulate(() => client.try_move(1024, 1027) catch _ { "no answer" })
    expect answer is "good" | "error 7" | "no answer"

    power_loss()
    client = restart("after", with_blank_slot)
    if client.places() == "1025=b 1027=a" {
      expect is_blank("a")
    } else {
      expect answer != "good" and client.places() == "1024=a 1025=b"
      expect is_blank("a") or client.contents("a") == all_of_a
    }

    expect client.contents("b") == ["LBL1", "|"]
  })
}
