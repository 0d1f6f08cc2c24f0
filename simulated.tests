import ./readonce { Reader }

fn fetched(at: Size, size: Size) -> List<u8> {
  var bytes = List.filled(size, u8(0))
  Memory.fetch(at, edit bytes)
  bytes
}

test "an honest client only changes what it's told to" with Memory = Client([1, 2, 3], :honest) {
  expect fetched(0, 3) == [1, 2, 3] and fetched(1, 2) == [2, 3]
  Memory.write(1, [9])
  expect fetched(0, 2) == [1, 9]
}

test "a second fetch is counted, and gets another value" with Memory = Client([1, 2, 3], :inverts) {
  expect fetched(0, 2) == [1, 2]
  expect Memory.bytes_fetched() == 2 and Memory.bytes_fetched_again() == 0

  expect fetched(1, 2) == [253, 3]
  expect Memory.fetch_counts == [1, 2, 1] and Memory.bytes_fetched_again() == 1
  expect Memory.as_seen() == [1, 2, 3]
}

test "a scrambling client changes bytes in the middle of a fetch" {
  zeros = List.filled(64, u8(0))
  var client = Client(zeros, :scrambles(7))
  seen = with Memory = edit client { fetched(0, 64) }
  expect seen != zeros and seen == client.as_seen()
}

fn first_byte(edit reader: Reader) -> u8 { reader.u8(reader.begin(0, 4), 0) }

test "a buffer can be reused once the client is told" with Memory = Client([7, 8, 9, 10], :honest) {
  var reader = Reader.new()
  expect first_byte(edit reader) == 7
  Memory.write(0, [42])
  Memory.start_request()
  expect Memory.bytes_fetched() == 0

  expect first_byte(edit reader) == 42
  expect Memory.bytes_fetched() == 1 and Memory.bytes_fetched_again() == 0
  expect Memory.as_seen() == [42, 8, 9, 10]
  expect fetched(0, 1) == [42] and Memory.bytes_fetched_again() == 1
}

test "a client that isn't told counts across requests"
    with Memory = Client([7, 8, 9, 10], :honest) {
  var reader = Reader.new()
  expect first_byte(edit reader) == 7
  Memory.write(0, [42])
  expect first_byte(edit reader) == 42
  expect Memory.bytes_fetched_again() == 1 and Memory.as_seen() == [7, 8, 9, 10]
}

type Position = Int where 0 <= it < 4
type Event = fetch(Position) | write(Position, u8) | start_request

test "a client reports on just the current request, and acts the same whether or not it's told" (
  behavior: Behavior,
  events: List<Event>,
) {
  var told = Client([7, 8, 9, 10], behavior), untold = Client([7, 8, 9, 10], behavior)
  var counts = List.filled(4, 0), seen = copy told.bytes
  for event in events {
    match event {
      :fetch(at) => {
        byte = with Memory = edit told { fetched(at, 1)[0] }
        expect byte == with Memory = edit untold { fetched(at, 1)[0] }
        if counts[at] == 0 { seen[at] = byte }
        counts[at] += 1
      }
      :write(at, byte) => {
        told.write(at, [byte])
        untold.write(at, [byte])
      }
      :start_request => {
        told.start_request()
        counts.fill(0)
        seen = copy untold.bytes
      }
    }

    expect told.bytes == untold.bytes and told.as_seen() == seen
    for at, count in counts { expect told.fetch_counts[at] == count }
    expect told.bytes_fetched() == counts.count(count => count > 0)
    expect told.bytes_fetched_again() == counts.count(count => count > 1)
  }
}
