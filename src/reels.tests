// Three tapes that hold one backup between them, for scenes that restore it.
import ./client { Client }
import ./scene { with_server }

pub const stream = "abcdefghijklmnopqrstuvwxyz0123"

pub type Small = Int where 1 <= it <= 5

// A backup of the start of the stream, in six records. The last is short if `last_size` is less.
pub data Shape { record_size: Small = 4, last_size: Small = 4 }

pub fn Shape.size(self) -> Int { 5 * @record_size + min(@last_size, @record_size) }

// Each tape holds some of the records, and then a file mark.
pub table Reel | first: Int | count: Int {
  a            | 0          | 6
  b            | 0          | 2
  c            | 2          | 4
}

// Where a tape is in the stream once it has been spaced forward by some records.
pub fn Shape.place(self, reel: Reel, records: Int) -> Int {
  min((reel.first + min(records, reel.count)) * @record_size, @size())
}

pub fn with_reels<E>(scene: fn(edit Client) fails E, shape: Shape = Shape {}) {
  with_server(capacity: shape.size(), scene: () => {
    var client = Client.signed_in("client")
    for reel in Reel.all {
      var records = List<Str>()
      for index in 0..reel.count {
        records.push(stream[shape.place(reel, index)..shape.place(reel, index + 1)])
      }

      client.prepare(reel.name, records)
    }

    scene(edit client)
  })
}
