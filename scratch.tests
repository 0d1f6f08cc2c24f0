import ./simulated { Client }

with Memory = Client("0123456789abcdef", :inverts)

fn Scratch.text(edit self, start: Size, end: Size) -> Text {
  @with_saved(Span { start, end }, bytes => bytes.utf8_lossy())
}

fn fetches() -> List<Int> { Memory.fetch.calls.map(call => Int(call.args.at)) }

test "a second read is answered from the saved copy" {
  var scratch = Scratch.new(Limits {})
  expect scratch.text(2, 6) == "2345"
  expect scratch.text(2, 6) == "2345" and scratch.text(3, 5) == "34"
  expect fetches() == [2] and Memory.bytes_fetched() == 4
}

test "a read across saved ranges fetches only the gaps, and merges them all" {
  var scratch = Scratch.new(Limits {})
  expect scratch.text(14, 16) == "ef" and scratch.text(6, 8) == "67" and scratch.text(2, 4) == "23"
  expect scratch.used() == Limits { bytes: 6, ranges: 3, payloads: 0 }

  expect scratch.text(1, 10) == "123456789"
  expect scratch.used() == Limits { bytes: 11, ranges: 2, payloads: 0 }
  expect scratch.text(14, 16) == "ef"
  expect fetches() == [14, 6, 2, 1, 4, 8] and Memory.bytes_fetched_again() == 0
}

test "running out of bytes fetches nothing and loses nothing" {
  var scratch = Scratch.new(Limits { bytes: 6 })
  expect scratch.text(4, 6) == "45"
  expect scratch.text(2, 9) fails Error.out_of_scratch(:bytes)
  expect fetches() == [4]

  // This fills the scratch space exactly.
  expect scratch.text(2, 8) == "234567"
  expect scratch.text(8, 9) fails Error.out_of_scratch(:bytes)
  expect scratch.text(2, 8) == "234567"
}

test "a full table of ranges still takes a read that touches one" {
  var scratch = Scratch.new(Limits { ranges: 2 })
  expect scratch.text(2, 4) == "23" and scratch.text(8, 10) == "89"
  expect scratch.text(5, 7) fails Error.out_of_scratch(:ranges)
  expect fetches() == [2, 8]

  expect scratch.text(0, 2) == "01" and scratch.text(4, 8) == "4567"
  expect scratch.text(12, 13) == "c"
}

test "an empty read needs no scratch space" {
  var scratch = Scratch.new(Limits { bytes: 0, ranges: 0 })
  expect scratch.text(5, 5) == ""
  expect scratch.text(5, 6) fails Error.out_of_scratch(:bytes)
  expect Memory.fetch never called
}

test "clearing forgets what was saved" {
  var scratch = Scratch.new(Limits {})
  expect scratch.text(0, 2) == "01"
  scratch.clear()
  Memory.write(0, "xy")
  expect scratch.text(0, 2) == "xy"
}
