// A library's tapes and drives, as a client sees them.
import server/scenarios { close, remove_file, wait, write_file }
import ./client as ndmp { Client, ok }
import ./scene { with_library }

with scenarios

fn Client.close_tape(edit self) { expect @call(ndmp.tape_close) == [ok] }

test "a refused command gets the first code that applies, and moves nothing" {
  with_library(() => {
    var client = Client.with_robot("client"), second = Client.signed_in("second")
    expect second.open("b", :read) == ok
    expect client.try_move(1027, 258) == "21/01"
    expect client.try_move(1027, 1024) == "3B/0E"
    expect client.try_move(1025, 1025) == "3B/0D"
    expect client.try_move(1025, 256) == "53/02"
    expect client.scsi("A5 00").0 == "24/00"
    expect client.scsi("08 00 00 00 00 00").0 == "20/00"
    expect client.places() == "1024=a 1025=b 1026=c"

    expect second.open_robot() == ndmp.device_busy
    expect second.try_move(1024, 256) == "error {ndmp.device_not_open}"
    close("client")
    wait(1s)
    expect second.open_robot() == ok
  })
}

test "an open tape stays where it is, even if its file is removed or replaced" {
  with_library(() => {
    var client = Client.with_robot("client"), second = Client.signed_in("second")
    expect second.open("a", :write) == ok
    remove_file("tapes/a.tape")
    client.take_inventory()
    expect client.try_move(1024, 256) == "53/02"
    write_file("tapes/a.tape", "")
    expect client.try_move(1024, 256) == "53/02"

    close("second")
    wait(1s)
    client.move(1024, 256)
    expect client.open("a", :read) == ndmp.device_busy
  })
}

test "a tape that was opened outside the library isn't moved until it's closed" {
  with_library(() => {
    var client = Client.with_robot("client")
    write_file("tapes/d.tape", "")
    expect client.open("d", :read) == ok
    client.take_inventory()
    expect client.try_move(1027, 256) == "53/02"
    client.close_tape()
    client.move(1027, 256)
  })
}
