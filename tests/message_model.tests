// Compares calls on messages with their plain version. A plain message is a list of places, with
// one for each byte.

import random
import readonce { Error, Limits, Link, Memory, Message, Reader, Room, View }
import readonce/simulated { Client }
import ./comparing {
  Compared, Outcome, Pair, Service, SmallNumbers, Source, any_source, in_chunks, one_of, unwritten,
}
import ./helpers { Number, SinkFailed }
import ./plain { Place, Plain }

// `as_view` saves the first piece's own view, and `give_back` gives that back. A link goes from the
// step's part to the whole message, except that `from_view` or `to_view` puts the request in place
// of one.
type Action =
  | as_view
  | give_back
  | save
  | read
  | read_number(Number)
  | stream
  | stream_into
  | follow(Route)

type Ends = between_messages | from_view | to_view

data Route { offset: Source, count: Source, item_size: Size, ends: Ends }

data Step {
  action: Action,
  // The offset and size of each piece in the request.
  pieces: List<(Int, Int)>,
  // The part of the message that's used, which may lead outside it.
  at: Int,
  size: Int,
  chunk_size: Int = 3,
  // How many chunks a sink takes before it fails, or how many bytes a destination has room for.
  room: Size? = none,
}

fn each_byte(place: Place) -> List<Place> { List.filled_by(place.size, at => place.part(at, 1)) }

fn part_of(message: [Place], at: i128, size: i128) -> [Place] {
  if at < 0 or size < 0 or at + size > message.size { fail Error.out_of_bounds }
  message[Int(at)..Int(at + size)]
}

fn fetch(edit plain: Plain, message: [Place], seen: [u8]) -> List<u8> {
  message.flat_map(place => plain.fetch(place, seen))
}

fn read(edit plain: Plain, message: [Place], seen: [u8]) -> List<u8> {
  plain.mark(message, false)
  fetch(edit plain, message, seen)
}

fn field_of(record: [Place], source: Source) -> [Place] {
  from record

  if source.number is some(number) { part_of(record, source.at, number.size) } else { [] }
}

fn value_of(edit plain: Plain, record: [Place], source: Source, seen: [u8]) -> i128 {
  number = source.number else return source.at
  number.decode(fetch(edit plain, field_of(record, source), seen))
}

fn perform_plainly(edit plain: Plain, step: Step, seen: [u8]) -> Outcome {
  request = each_byte(plain.request)
  message = step.pieces.flat_map(((at, size)) => each_byte(plain.request.part(at, size)))
  part = part_of(message, step.at, step.size)
  match step.action {
    :as_view => {
      for (at, size) in step.pieces.first_items(1) {
        _ = read(edit plain, part_of(request, at, size), seen)
      }

      :done
    }
    :give_back => {
      for (at, size) in step.pieces.first_items(1) { plain.give_back(plain.request.part(at, size)) }
      :done
    }
    :save => {
      _ = read(edit plain, part, seen)
      :done
    }
    :read | :stream_into => {
      room = step.room else part.size
      if part.size > room { fail Error.too_large }
      plain.mark(part, step.action is :stream_into)
      :bytes(fetch(edit plain, part, seen) + List.filled(room - part.size, unwritten))
    }
    :read_number(number) =>
      :number(number.decode(read(edit plain, part_of(part, 0, number.size), seen)))
    :stream => {
      plain.mark(part, true)
      if step.room is some(room) and part.size > room * step.chunk_size {
        offered = part.first_items((room + 1) * step.chunk_size)
        return :sink_failed_after(in_chunks(fetch(edit plain, offered, seen), step.chunk_size))
      }

      :chunks(in_chunks(fetch(edit plain, part, seen), step.chunk_size))
    }
    :follow(route) => {
      record = if route.ends is :from_view { request[..] } else { part }
      base = if route.ends is :to_view { request[..] } else { message[..] }
      plain.mark(field_of(record, route.offset) + field_of(record, route.count), false)
      offset = value_of(edit plain, record, route.offset, seen)
      count = value_of(edit plain, record, route.count, seen)
      :bytes(read(edit plain, part_of(base, offset, count * route.item_size), seen))
    }
  }
}

fn read_into(edit reader: Reader, message: Message, room: Int) -> Outcome {
  var destination = List.filled(room, unwritten)
  reader.read_message(message, edit destination)
  :bytes(destination)
}

fn perform(edit reader: Reader, request: View, edit room: Room, step: Step) -> Outcome {
  pieces = step.pieces.map(((at, size)) => request.part(at, size))
  reader.join(pieces, edit room)
  message = room.message()
  part = message.part(step.at, step.size)
  match step.action {
    :as_view => {
      for piece in pieces.first_items(1) { reader.save(piece) }
      :done
    }
    :give_back => {
      for piece in pieces.first_items(1) { reader.give_back(piece) }
      :done
    }
    :save => {
      reader.save_message(part)
      :done
    }
    :read => read_into(edit reader, part, step.room else step.size)
    :read_number(number) => :number(number.read_message(edit reader, part, 0))
    :stream => {
      var buffer = List.filled(step.chunk_size, u8(0)), chunks = List<List<u8>>()
      reader.stream_message(part, edit buffer, chunk => {
        chunks.push(copy chunk)
        if step.room is some(count) and chunks.size > count { fail SinkFailed {} }
      }) catch SinkFailed(_) {
        return :sink_failed_after(chunks)
      }

      :chunks(chunks)
    }
    :stream_into => {
      var destination = List.filled(step.room else step.size, unwritten)
      reader.stream_message_into(part, edit destination)
      :bytes(destination)
    }
    :follow(Route { offset, count, item_size, ends }) => {
      link = Link { offset: offset.field(), count: count.field(), item_size }
      target = match ends {
        :between_messages => reader.follow_between_messages(part, link, message)
        :from_view => reader.follow_into_message(request, link, message)
        :to_view => {
          view = reader.follow_from_message(part, link, request)
          return :bytes(reader.with_bytes(view, bytes => copy bytes))
        }
      }

      read_into(edit reader, target, target.size())
    }
  }
}

Step is Compared {
  fn perform(self, edit service: Service, request: View, edit client: Client) -> Outcome {
    with Memory = edit client {
      perform(edit service.reader, request, edit service.room, self)
    }
  }

  fn perform_plainly(self, edit plain: Plain, seen: [u8]) -> Outcome {
    perform_plainly(edit plain, self, seen)
  }
}

// Takes these steps in a new Reader's first request. Every other seed sends small numbers.
fn compare(limits: Limits, size: Size, steps: [Step], seed: Int) -> List<Outcome> {
  small = if seed % 2 == 1 { SmallNumbers { one_in: 2, below: 8 } } else { none }
  var pair = Pair.new(limits, steps.map(step => step.pieces.size).max() else 0)
  pair.compare_request(size, steps, seed, small)
}

// Cuts a stretch of the request into pieces and shuffles them. A few are then lost, or replaced by
// one that may overlap the others.
fn any_pieces(edit rng: random.Rng, request_size: Size) -> List<(Int, Int)> {
  var pieces = List<(Int, Int)>(), at = rng.below(request_size)
  for _ in 0..rng.below(one_of(edit rng, [3, 8, 70])) {
    size = min(rng.below(5), request_size - at)
    pieces.push((at, size))
    at += size
  }

  rng.shuffle(edit pieces)
  for _ in 0..rng.below(3) {
    if rng.below(2) == 0 { _ = pieces.pop() }
    if rng.below(2) == 0 { pieces.push((rng.below(request_size - 8), rng.below(9))) }
  }

  rng.shuffle(edit pieces)
  pieces
}

fn any_step(edit rng: random.Rng, request_size: Size) -> Step {
  pieces = any_pieces(edit rng, request_size)
  whole = pieces.sum(piece => piece.1)
  at = rng.below(one_of(edit rng, [1, min(whole, 4) + 1, whole + 1]))
  route = Route {
    offset: any_source(edit rng),
    count: any_source(edit rng),
    item_size: rng.below(3),
    ends: one_of(edit rng, Ends.all),
  }

  number = one_of(edit rng, Number.all)
  Step {
    action: one_of(edit rng, [
      Action.as_view,
      :give_back,
      :save,
      :read,
      :read_number(number),
      :stream,
      :stream_into,
      :follow(route),
    ]),
    pieces,
    at,
    size: max(whole - at - one_of(edit rng, [0, 0, 0, 1, 2, 5, 20, -1]), 0),
    chunk_size: 1 + rng.below(12),
    room: if rng.below(4) == 0 { rng.below(12) } else { none },
  }
}

test "calls on few pieces and on many agree with the plain version" {
  var rng = random.new(each(0..8)), endings = Set<Text>(), long_endings = Set<Text>()
  for seed in 0..1500 {
    limits = Limits { bytes: rng.below(200), ranges: rng.below(8), payloads: rng.below(6) }
    steps = List.filled_by(1 + rng.below(10), _ => any_step(edit rng, 200))
    for index, outcome in compare(limits, 200, steps, seed) {
      ending = if outcome is :refused(error) { error.name } else { outcome.name }
      endings.add(ending)
      if steps[index].pieces.size > 30 and steps[index].size > 50 { long_endings.add(ending) }
    }
  }

  // The steps have to reach every way that the calls can end, even with many pieces.
  refusals: List<Text> = ["out_of_bounds", "out_of_scratch", "already_streamed", "too_large"]
  expect endings == Set.of(refusals + ["done", "bytes", "number", "chunks", "sink_failed_after"])
  expect long_endings == endings
}

test "every two pieces of five bytes agree with the plain version, whichever of those are used" {
  var choices = List<(Int, Int)>()
  for at in 0..5 {
    for size in 1..=5 - at { choices.push((at, size)) }
  }

  mask = each(0..32)
  marked = List.filled_by(5, at => (at, (mask >> at) & 1))
  size = marked.sum(piece => piece.1)
  first = Step { action: each(:save, :stream), pieces: marked, at: 0, size }
  limits = each(Limits { bytes: 4, ranges: 2, payloads: 2 }, Limits { ranges: 1, payloads: 1 })
  for a in choices {
    for b in choices {
      for action in [Action.read, :stream] {
        _ = compare(limits, 5, [first, Step { action, pieces: [a, b], at: 0, size: a.1 + b.1 }], 0)
      }
    }
  }
}

test "a part of many pieces is judged by where its bytes are, and not by where its pieces start" {
  // The first piece covers all of the others, until the part cuts it short.
  pieces = [(0, 48)] + List.filled_by(20, index => (40 - 2 * index, 2))
  at = each(0, 30, 41, 42, 43, 47, 48, 49)
  step = Step { action: each(:read, :stream), pieces, at, size: 88 - at - each(0, 1, 3) }
  _ = compare(Limits { bytes: each(40, 46), ranges: 1, payloads: each(1, 2) }, 48, [step], 0)
}
