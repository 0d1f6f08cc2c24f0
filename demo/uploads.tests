import readonce { Memory }
import readonce/simulated { Client }

fn outcome(edit client: Client) -> Text {
  var reader = Reader.new()
  with Memory = edit client {
    "{receive(edit reader, reader.begin(0, Memory.size()))}" catch e { "{e}" }
  }
}

test "an upload arrives whole from a client that inverts it" {
  var reader = Reader.new()
  upload = with Memory = Client(encode(7, "a.txt", [1, 2, 3]), :inverts) {
    receive(edit reader, reader.begin(0, 24))
  }

  expect upload == Upload { id: 7, name: "a.txt", size: 3, checksum: 6 }
}

test "a long name or a short request is refused" {
  var long = Client(encode(7, "seventeen letters", []), :honest)
  expect outcome(edit long) == "the name is longer than 16 bytes"

  var short = Client(encode(7, "a.txt", [1, 2, 3])[..23], :honest)
  expect outcome(edit short) == "an offset or a size in the request is out of bounds"
}

test "a scrambling client gets nothing that an honest one couldn't" {
  var received = 0
  for seed in 0..2000 {
    var hostile = Client(encode(7, "a.txt", List.filled(100, u8(1))), :scrambles(seed))
    answer = outcome(edit hostile)
    var honest = Client(hostile.as_seen(), :honest)
    expect answer == outcome(edit honest)
    expect hostile.bytes_fetched_again() == 0
    if answer.contains("checksum") { received += 1 }
  }

  // Both outcomes have to be common for this to show anything.
  expect 200 < received < 1800
}

test "a name whose size doesn't fit in a byte can't be encoded" {
  expect encode(7, "a".repeat(255), []).size == header_size + 255
  expect encode(7, "a".repeat(256), []) fails DoesNotFit {}
}
