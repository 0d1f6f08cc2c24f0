// Serves large requests whose layout the client chose. It fails if one gets a wrong answer, or
// takes over a second of CPU time. Only a built program shows that, so test/layouts.sh runs this.

import random
import readonce { Limits, Link, Memory, Reader, View }
import tasks

// Memory that only copies, and counts the bytes that it has copied.
type Counting { bytes: List<u8>, fetched: Int = 0 }

Counting is Memory {
  fn size(self) -> Size { @bytes.size }

  fn fetch(edit self, at: Size, edit into: [u8]) {
    into.copy_from(@bytes[at..at + into.size])
    @fetched += into.size
  }
}

// Each byte is its offset modulo 256.
fn counting_up(size: Size) -> List<u8> { List.filled_by(size, at => u8.wrap(at)) }

type Direction = forward | backward

// Which of `count` items comes at this step.
fn Direction.index(self, step: Int, count: Int) -> Int {
  match self {
    :forward => step
    :backward => count - 1 - step
  }
}

fn check(is_right: Bool) {
  if not is_right { panic("a request got a wrong answer") }
}

// Prints how long a request took, and returns whether it was served in time.
fn is_quick<E: Copy>(name: Str, serve: fn() fails E) -> Bool {
  start = Clock.monotonic()
  tasks.isolated(limits: tasks.Limits { cpu: :total(1s) }, serve) catch tasks.StopReport(report) {
    Console.print("FAILED  {name}: {report}")
    return false
  }

  Console.print("{"{(Clock.monotonic() - start).ms()}".pad_start(3)} ms  {name}")
  true
}

// A million records each name a byte of a table of 2 MiB, which stays saved.
fn walk_beside_table(direction: Direction, is_table_first: Bool) {
  count = 1_000_000
  table_size = 2_097_152
  var memory = Counting { bytes: counting_up(16 * count + table_size) }
  var reader = Reader.new(Limits { bytes: table_size + 16 })
  with Memory = edit memory {
    request = reader.begin(0, Memory.size())
    shared = request.part(if is_table_first { 0 } else { 16 * count }, table_size)
    records = request.part(if is_table_first { table_size } else { 0 }, 16 * count)
    reader.save(shared)
    for step in 0..count {
      index = direction.index(step, count)
      record = records.part(16 * index, 16)
      (id, offset) = (reader.be32(record, 0), reader.be16(record, 8))
      byte = reader.u8(shared, offset)
      check(byte == offset % 256)
      if index == count - 1 { check((id, offset, byte) == (0xf0f1f2f3, 0xf8f9, 249)) }
      reader.give_back(record)
    }
  }

  check(reader.used() == Limits { bytes: table_size, ranges: 1, payloads: 1 })
  check(memory.fetched == 8_097_152)
}

// A batch of 16 MiB is saved whole before it's walked.
fn walk_saved_batch() {
  count = 1_048_576
  var memory = Counting { bytes: counting_up(16 * count) }
  var reader = Reader.new(Limits { bytes: 16_777_216 })
  with Memory = edit memory {
    request = reader.begin(0, Memory.size())
    reader.save(request)
    for index in 0..count {
      record = request.part(16 * index, 16)
      id = reader.be32(record, 0)
      reader.give_back(record)
      if index == 0 { check(id == 0x00010203) }
      if index == count / 2 - 1 { check(reader.used().bytes == 8_388_608) }
      if index == count - 1 { check(id == 0xf0f1f2f3) }
    }
  }

  check(reader.used().bytes == 0 and memory.fetched == 16_777_216)
}

const name_link = Link { offset: :le32(0), count: :le32(4) }

// A table of links, and then their names, of 16 bytes each.
fn links_and_names(count: Size, direction: Direction) -> List<u8> {
  var sent = List<u8>()
  for index in 0..count {
    sent.put_le32(u32(8 * count + 16 * direction.index(index, count)))
    sent.put_le32(16)
  }

  sent + counting_up(24 * count)[8 * count..]
}

fn read_names_last_to_first() {
  count = 600_000
  sent = links_and_names(count, :backward)
  var memory = Counting { bytes: sent }, reader = Reader.new(Limits { bytes: 16_777_216 })
  with Memory = edit memory {
    request = reader.begin(0, Memory.size())
    links = request.part(0, 8 * count)
    reader.save(links)
    for index in 0..count {
      name = reader.follow(links.part(8 * index, 8), name_link, request)
      reader.with_bytes(name, bytes => {
        if index == 0 { check(bytes == counting_up(256)[240..]) }
        if index == count - 1 { check(bytes == counting_up(16)) }
      })
    }

    check(reader.used() == Limits { bytes: 14_400_000, ranges: 1, payloads: 0 })
    check(reader.with_bytes(request, bytes => bytes == sent))
  }

  check(memory.fetched == 14_400_000)
}

// The same links lead to names from the first to the last, and the table isn't saved beforehand. So
// what's saved grows in two places, until it fills the limit.
fn read_links_and_names_in_turn() {
  count = 600_000
  sent = links_and_names(count, :forward)
  var reader = Reader.new(Limits { bytes: sent.size })
  with Memory = Counting { bytes: sent } {
    request = reader.begin(0, sent.size)
    for index in 0..count {
      reader.save(reader.follow(request.part(8 * index, 8), name_link, request))
    }

    check(reader.with_bytes(request, bytes => bytes == sent))
  }
}

// What a service does with each item, once it has read the item's entry in the table.
type Job =
  // Reads two fields and gives the item back.
  | walk
  // The same, once the whole request has been saved.
  | walk_saved
  // Reads the item as one slice, and keeps it.
  | names

// Items that lie end to end, apart from a table that comes after the first `below` of them.
data Layout {
  job: Job,
  direction: Direction,
  item_size: Size,
  count: Size,
  below: Size,
  // Where an item's two fields are, in the order that they're read.
  fields: (Size, Size),
  // How many bytes the limit allows beyond those that the job needs.
  spare: Size,
}

type TablePlace = first | between | last

const entry_size = 8

fn Layout.draw(edit rng: random.Rng, job: Job, direction: Direction, place: TablePlace) -> Layout {
  item_size = rng.between(8, 40)
  count = (8 << 20) / (item_size + entry_size)
  Layout {
    job,
    direction,
    item_size,
    count,
    below: match place {
      :first => 0
      :between => rng.between(1, count - 1)
      :last => count
    },
    fields: (rng.below(item_size - 3), rng.below(item_size - 3)),
    spare: if rng.chance(0.5) { 0 } else { rng.below(1 << rng.below(25)) },
  }
}

fn Layout.limits(self) -> Limits {
  items = if @job is :walk { 8 } else { @item_size * @count }
  Limits { bytes: entry_size * @count + items + @spare }
}

fn Layout.serve(self, sent: [u8]) {
  table_at = @item_size * @below
  table_size = entry_size * @count
  var reader = Reader.new(@limits())
  with Memory = Counting { bytes: sent } {
    request = reader.begin(0, table_size + @item_size * @count)
    entries = request.part(table_at, table_size)
    reader.save(if @job is :walk_saved { request } else { entries })
    for step in 0..@count {
      index = @direction.index(step, @count)
      entry = reader.with_bytes(entries, bytes => bytes.be64(entry_size * index))
      check(entry == sent.be64(table_at + entry_size * index))

      at = @item_size * index + if index < @below { 0 } else { table_size }
      @serve_item(edit reader, request.part(at, @item_size), sent[at..at + @item_size])
    }
  }
}

fn Layout.serve_item(self, edit reader: Reader, item: View, sent: [u8]) {
  match @job {
    :walk | :walk_saved => {
      for at in [@fields.0, @fields.1] { check(reader.be32(item, at) == sent.be32(at)) }
      reader.give_back(item)
    }
    :names => check(reader.with_bytes(item, bytes => bytes == sent))
  }
}

// Each job, in each direction, with its table in each place. Work that grew with the square of a
// request's 8 MiB would take many seconds.
fn drawn_layouts(edit rng: random.Rng) -> List<Layout> {
  var layouts = List<Layout>()
  for job in Job.all {
    for direction in Direction.all {
      for place in TablePlace.all {
        for _ in 0..4 { layouts.push(Layout.draw(edit rng, job, direction, place)) }
      }
    }
  }

  layouts
}

fn main() -> u8 {
  var results = List<Bool>()
  for direction in Direction.all {
    for is_table_first in [false, true] {
      side = if is_table_first { "above" } else { "below" }
      results.push(is_quick("a walk {direction.name}, {side} its table", () => {
        walk_beside_table(direction, is_table_first)
      }))
    }
  }

  results.push(is_quick("a walk forward through a saved batch", () => walk_saved_batch()))
  results.push(is_quick("names from last to first", () => read_names_last_to_first()))
  results.push(is_quick("links and names in turn", () => read_links_and_names_in_turn()))

  var rng = random.new(1)
  sent = rng.bytes(8 << 20)
  for layout in drawn_layouts(edit rng) {
    results.push(is_quick("{layout}", () => layout.serve(sent)))
  }

  u8(results.has(false))
}
