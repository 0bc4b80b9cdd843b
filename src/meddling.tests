// What other programs do to the file of a tape that's open.
import server/scenarios { close, write_file }
import ./client as ndmp { Client, ok }
import ./scene { file_of, with_server }

with scenarios

test "a backup halts if a tape of the same size is copied over its records" {
  with_server(capacity: 100, scene: () => {
    var client = Client.signed_in("client")
    client.prepare("b", ["11112222"])
    expect client.set_window(0, 8) == ok
    client.begin(:backup, "a")
    client.send_data("abcdefghijkl")
    close(client.data_name())
    expect client.news() == "paused EOW at 8"
    expect file_of("a").size == 88 and file_of("b").size == 88

    write_file("tapes/a.tape", file_of("b"))
    expect client.set_window(8, 8) == ok
    client.resume()
    expect client.news() == "halted MEDIA_ERROR"
  })
}

test "a backup halts if a tape is copied over its label before it starts" {
  with_server(capacity: 100, scene: () => {
    var client = Client.signed_in("client")
    client.prepare("a", ["LBL1"])
    client.prepare("b", ["LBL2"])
    expect client.open("a", :write) == ok
    expect client.mtio(:fsf) == [ok, 0]
    write_file("tapes/a.tape", file_of("b"))
    client.start_mover(:backup)
    client.send_data("abcd")
    close(client.data_name())
    expect client.news() == "halted MEDIA_ERROR"
    client.end_job()
    expect client.contents("a") == ["LBL2", "|"]
  })
}
