fn stocked(names: [Text]) -> Places {
  var places = Places(Shape { drives: 2, slots: 4 })
  places.restock(names, [])
  places
}

fn Places.view(self) -> Text {
  @tapes.keys()
    .sorted()
    .map(address => {
      tape = @tapes[address]
      "{address}={tape.name}" + if tape.source is some(slot) { "<{slot}" } else { "" }
    })
    .join(" ")
}

test "new tapes fill the lowest slots in byte order, while there's room" {
  names: List<Text> = ["b", "a-1", "c", "a", "Z"]
  expect stocked(names).view() == "1024=Z 1025=a 1026=a-1 1027=b"
  expect stocked(names).outsiders(names) == ["c"]
}

test "only a name that can be a barcode takes a slot" {
  longest = "~".repeat(32)
  expect stocked(["", "a b", "é", "a\t", "\x7f", "x".repeat(33), longest, "!"]).view()
    == "1024=! 1025={longest}"
}

test "a tape remembers its slot from drive to drive, and no new tape takes that" {
  var places = stocked(["a", "b"])
  places.move(1024, 256)
  places.move(256, 257)
  places.restock(["a", "b", "c"], [])
  expect places.view() == "257=a<1024 1025=b 1026=c"

  places.move(257, 1027)
  places.restock(["a", "b", "c", "d"], [])
  expect places.view() == "1024=d 1025=b 1026=c 1027=a"
}

test "a tape that's gone leaves unless it's open, and a new one takes its slot at once" {
  var places = stocked(["a", "b", "c"])
  places.move(1024, 256)
  places.restock(["d", "e"], ["b", "never-seen"])
  expect places.view() == "1024=d 1025=b 1026=e"
}

test "a move is refused for the first thing that's wrong" {
  var places = stocked(["a", "b"])
  nowhere = each(0, 255, 258, 1023, 1028)
  expect places.move(1027, nowhere) fails :no_such_place
  expect places.move(nowhere, 1024) fails :no_such_place
  expect places.move(1027, 1024) fails :empty_source
  expect places.move(1025, each(1024, 1025)) fails :full_destination
  expect places.view() == "1024=a 1025=b"
}
