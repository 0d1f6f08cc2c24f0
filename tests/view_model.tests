// Compares calls on views with their plain version.

import random
import readonce { Error, Limits, Link, Memory, Reader, View }
import readonce/simulated { Client }
import ./comparing {
  Compared, Few, Outcome, Pair, Service, SmallNumbers, Source, any_source, in_chunks, one_of,
  unwritten,
}
import ./helpers { Number, SinkFailed, run_count }
import ./plain { Place, Plain }

// `base` picks a view, as Step.view does.
data Route { offset: Source, count: Source, item_size: Few, base: Few }

// `part`, `rest` and `follow` keep their view for later steps. `begin_outside` is always refused.
type Action =
  | read_bytes
  | read_number
  | save
  | stream
  | stream_into
  | part
  | rest
  | follow(Route)
  | give_back
  | begin_outside

data Step {
  action: Action,
  // 0 is the current request, and 1 the latest view that was kept. Earlier requests' are kept too.
  view: Size = 0,
  // This counts from the start of the view, and may lead outside it.
  at: Int,
  size: Int,
  number: Number = :u8,
  chunk_size: Int,
  // How many chunks a sink takes before it fails, or how many bytes a destination has room for.
  room: Size? = none,
}

fn pick<T: Copy>(request: T, kept: [T], choice: Size) -> T {
  if choice == 0 { request } else { kept[kept.size - 1 - (choice - 1) % kept.size] }
}

fn Plain.read(edit self, place: Place, seen: [u8]) -> List<u8> {
  @mark([place], false)
  @fetch(place, seen)
}

fn Plain.keep(edit self, place: Place) -> Outcome {
  @kept.push(place)
  :view_of_size(place.size)
}

// A fixed number has no bytes.
fn Source.place_in(self, record: Place) -> Place {
  if @number is some(number) { record.part(@at, number.size) } else { record.part(0, 0) }
}

fn Plain.value_of(edit self, source: Source, record: Place, seen: [u8]) -> i128 {
  number = source.number else return source.at
  number.decode(@fetch(source.place_in(record), seen))
}

fn Plain.perform(edit self, step: Step, seen: [u8]) -> Outcome {
  view = pick(@request, @kept, step.view)
  match step.action {
    :read_bytes => :bytes(@read(view.part(step.at, step.size), seen))
    :read_number => :number(step.number.decode(@read(view.part(step.at, step.number.size), seen)))
    :save => {
      _ = @read(view.part(step.at, step.size), seen)
      :done
    }
    :stream => {
      payload = view.part(step.at, step.size)
      @mark([payload], true)
      if step.room is some(room) and payload.size > room * step.chunk_size {
        // The chunk that the sink fails at has been fetched too, but none after it.
        offered = payload.part(0, min((room + 1) * step.chunk_size, payload.size))
        return :sink_failed_after(in_chunks(@fetch(offered, seen), step.chunk_size))
      }

      :chunks(in_chunks(@fetch(payload, seen), step.chunk_size))
    }
    :stream_into => {
      payload = view.part(step.at, step.size)
      room = step.room else payload.size
      if payload.size > room and not payload.is_old { fail Error.too_large }
      @mark([payload], true)
      :bytes(@fetch(payload, seen) + List.filled(room - payload.size, unwritten))
    }
    :part => @keep(view.part(step.at, step.size))
    :rest => @keep(view.part(step.at, view.size - step.at))
    :follow(route) => {
      base = pick(@request, @kept, route.base)
      if view.is_old or base.is_old { fail Error.wrong_request }
      @mark([route.offset.place_in(view), route.count.place_in(view)], false)
      offset = @value_of(route.offset, view, seen)
      count = @value_of(route.count, view, seen)
      if offset + count * route.item_size > base.size { fail Error.out_of_bounds }
      @keep(base.part(Int(offset), Int(count * route.item_size)))
    }
    :give_back => {
      @give_back(view.part(step.at, step.size))
      :done
    }
    :begin_outside => {
      @end_request()
      fail Error.out_of_bounds
    }
  }
}

fn keep(edit kept: List<View>, view: View) -> Outcome {
  kept.push(view)
  :view_of_size(view.size())
}

fn perform(edit reader: Reader, request: View, edit kept: List<View>, step: Step) -> Outcome {
  view = pick(request, kept, step.view)
  match step.action {
    :read_bytes => :bytes(reader.with_bytes(view.part(step.at, step.size), bytes => copy bytes))
    :read_number => :number(step.number.read(edit reader, view, step.at))
    :save => {
      reader.save(view.part(step.at, step.size))
      :done
    }
    :stream => {
      var buffer = List.filled(step.chunk_size, u8(0)), chunks = List<List<u8>>()
      reader.stream(view.part(step.at, step.size), edit buffer, chunk => {
        chunks.push(copy chunk)
        if step.room is some(room) and chunks.size > room { fail SinkFailed {} }
      }) catch SinkFailed(_) {
        return :sink_failed_after(chunks)
      }

      :chunks(chunks)
    }
    :stream_into => {
      payload = view.part(step.at, step.size)
      var destination = List.filled(step.room else step.size, unwritten)
      reader.stream_into(payload, edit destination)
      :bytes(destination)
    }
    :part => keep(edit kept, view.part(step.at, step.size))
    :rest => keep(edit kept, view.rest(step.at))
    :follow(Route { offset, count, item_size, base }) => {
      link = Link { offset: offset.field(), count: count.field(), item_size }
      keep(edit kept, reader.follow(view, link, pick(request, kept, base)))
    }
    :give_back => {
      reader.give_back(view.part(step.at, step.size))
      :done
    }
    :begin_outside => keep(edit kept, reader.begin(step.at, Memory.size() - step.at + 1))
  }
}

Step is Compared {
  fn perform(self, edit service: Service, request: View, edit client: Client) -> Outcome {
    with Memory = edit client {
      perform(edit service.reader, request, edit service.kept, self)
    }
  }

  fn perform_plainly(self, edit plain: Plain, seen: [u8]) -> Outcome { plain.perform(self, seen) }
}

// Three in four of the requests that have a link are small numbers.
fn Pair.compare(edit self, size: Size, steps: [Step], seed: Int) -> List<Outcome> {
  has_link = steps.any(step => step.action is :follow(_))
  small = if has_link and seed % 4 != 0 { SmallNumbers { one_in: 3, below: 16 } } else { none }
  @compare_request(size, steps, seed, small)
}

type Near = Int where -1 <= it <= 25
type Short = Int where -1 <= it <= 9

type SmallStep {
  action: Action,
  view: Few,
  at: Near,
  size: Short,
  number: Number,
  chunk_size: Few,
  room: Few?,
}

test "small requests agree with the plain version" (
  bytes: Few,
  ranges: Few,
  payloads: Few,
  requests: List<List<SmallStep>>,
  seed: u8,
) {
  var pair = Pair.new(Limits { bytes: 5 * bytes, ranges, payloads })
  for index, request in requests {
    steps = request.map(step => {
      SmallStep { action, view, at, size, number, chunk_size, room } = step
      Step { action, view, at, size, number, chunk_size: chunk_size + 1, room }
    })

    _ = pair.compare(24, steps, Int(seed) + index)
  }
}

// Generated lists are short, so this is what builds up many ranges and then reads across them.
test "long requests agree with the plain version" {
  seed = each(0..24)
  var rng = random.new(seed)
  limits = Limits { bytes: 100 + rng.below(300), ranges: 8 + rng.below(50), payloads: 6 }
  var steps = List.filled_by(300, _ => {
    reads: Action = if rng.below(2) == 0 { :read_bytes } else { :read_number }
    streams: Action = if rng.below(2) == 0 { :stream } else { :stream_into }
    Step {
      action: if rng.below(25) == 0 { streams } else { reads },
      at: rng.below(400),
      size: if rng.below(12) == 0 { rng.below(80) } else { 1 + rng.below(4) },
      number: one_of(edit rng, Number.all),
      chunk_size: 1 + rng.below(20),
    }
  })

  var pair = Pair.new(limits)
  _ = pair.compare(400, steps, seed)

  // The second time, some views are given back from among the many ranges.
  for _ in 0..30 { steps[100 + rng.below(200)].action = :give_back }
  _ = pair.compare(400, steps, seed)
}

// Offsets and sizes are mostly small here, so that a step often fits a view that's been narrowed.
fn nested_step(edit rng: random.Rng) -> Step {
  route = Route {
    offset: any_source(edit rng),
    count: any_source(edit rng),
    item_size: rng.below(4),
    base: rng.below(3),
  }

  actions: List<Action> = [
    :read_bytes,
    :read_number,
    :save,
    :stream,
    :stream_into,
    :part,
    :rest,
    :follow(route),
    :follow(route),
    :give_back,
  ]
  Step {
    action: one_of(edit rng, actions),
    view: one_of(edit rng, [0, 0, 1, 1, 1, 2, 3, rng.below(30)]),
    at: rng.below(one_of(edit rng, [3, 10, 50])),
    size: rng.below(one_of(edit rng, [4, 12, 40])),
    number: one_of(edit rng, Number.all),
    chunk_size: 1 + rng.below(8),
    room: if rng.below(2) == 0 { rng.below(6) } else { none },
  }
}

test "links, views of views, old views and failing sinks agree with the plain version" {
  var rng = random.new(each(0..6)), of_links = Set<Text>(), of_streams = Set<Text>()
  for _ in 0..10 {
    limits = Limits {
      bytes: 5 + rng.below(45),
      ranges: 1 + rng.below(5),
      payloads: 1 + rng.below(3),
    }

    var pair = Pair.new(limits)
    for _ in 0..20 {
      var steps = List.filled_by(36, _ => nested_step(edit rng))

      // Little can succeed after a refused `begin`, so it comes late.
      if rng.below(2) == 0 { steps[30 + rng.below(3)].action = :begin_outside }
      for index, outcome in pair.compare(40 + rng.below(20), steps, rng.below(1000)) {
        ending = if outcome is :refused(error) { error.name } else { outcome.name }
        if steps[index].action is :follow(_) { of_links.add(ending) }
        if steps[index].action is :stream | :stream_into { of_streams.add(ending) }
      }
    }
  }

  // The steps have to reach every way that these calls can end, or they'd compare very little.
  refusals: List<Text> = ["out_of_bounds", "out_of_scratch", "already_streamed", "wrong_request"]
  expect of_links.keys().sorted() == (refusals + ["view_of_size"]).sorted()
  expect of_streams.keys().sorted()
    == (refusals + ["too_large", "bytes", "chunks", "sink_failed_after"]).sorted()
}

test "every three steps on five bytes agree with the plain version" {
  var choices = List<Step>()
  for action in [Action.read_bytes, :stream, :give_back] {
    for at in 0..5 {
      for size in 1..=5 - at { choices.push(Step { action, at, size, chunk_size: 3 }) }
    }
  }

  limits = each(Limits {}, Limits { bytes: 3, ranges: 1, payloads: 1 })
  for a in choices {
    for b in choices {
      var pair = Pair.new(limits)
      for c in choices { _ = pair.compare(5, [a, b, c], 0) }
    }
  }
}

test "giving back any view of seven bytes agrees with the plain version, whichever are saved" {
  mask = each(0..128)
  saved = List.filled_by(7, at => ((mask >> at) & 1) == 1)
  saves = List.filled_by(7, at => Step { action: :save, at, size: Int(saved[at]), chunk_size: 1 })
  reads = List.filled_by(7, at => Step { action: :read_bytes, at, size: 1, chunk_size: 1 })
  var pair = Pair.new(Limits { ranges: run_count(saved) + each(0, 1), payloads: each(0, 1) })
  for at in 0..=7 {
    for size in 0..=7 - at {
      give_back = Step { action: :give_back, at, size, chunk_size: 1 }
      _ = pair.compare(7, saves + [give_back, give_back] + reads, mask)
    }
  }
}

test "every link on six bytes agrees with the plain version, whichever of them are saved" {
  var sources: List<Source> = [Source { number: none, at: 0 }]
  for number in [Number.u8, :le16, :be32] {
    for at in 0..=min(4, 6 - number.size) { sources.push(Source { number, at }) }
  }

  mask = each(0..64)
  saved = List.filled_by(6, at => ((mask >> at) & 1) == 1)
  var saves = List<Step>()
  for at, is_saved in saved {
    if is_saved {
      saves.push(Step { action: :save, at, size: 1, chunk_size: 1 })
    }
  }

  // These leave a link so little room that either field, or only the two together, may not fit.
  for (spare_bytes, spare_ranges) in [(6, 0), (6, 1), (2, 0), (4, 2)] {
    limits = Limits { bytes: saves.size + spare_bytes, ranges: run_count(saved) + spare_ranges }
    for offset in sources {
      var pair = Pair.new(limits)
      for count in sources {
        route = Route { offset, count, item_size: 1, base: 0 }
        follow = Step { action: :follow(route), at: 0, size: 0, chunk_size: 1 }
        _ = pair.compare(6, saves + [follow], 1)
      }
    }
  }
}
