// Compares a Reader with a plain version that keeps a state for each byte, while the client
// scrambles its memory. The plain version calls nothing of the package's.

import random
import readonce { Error, Limits, Memory, Reader, View }
import readonce/simulated { Client }
import ./numbers { Number }

// `part` and `rest` keep their view for later steps.
type Action = read_bytes | read_number | save | stream | stream_into | part | rest

data Step {
  action: Action,
  // 0 is the current request, and 1 the latest view that was kept. Earlier requests' are kept too.
  view: Size = 0,
  // This counts from the start of the view, and may lead outside it.
  at: Int,
  size: Int,
  number: Number = :u8,
  chunk_size: Int,
}

type Outcome =
  | done
  | bytes(List<u8>)
  | number(u64)
  | chunks(List<List<u8>>)
  | view_of_size(Int)
  | refused(Error)

fn pick<T: Copy>(request: T, kept: [T], choice: Size) -> T {
  if choice == 0 { request } else { kept[kept.size - 1 - (choice - 1) % kept.size] }
}

// Where a view is in the shared memory.
data Place { start: Int, size: Int, is_old: Bool = false }

fn Place.part(self, at: Int, size: Int) -> Place {
  if at < 0 or size < 0 or at + size > @size { fail Error.out_of_bounds }
  Place { ..self, start: @start + at, size }
}

// The flags say what the current request has done with each byte of the shared memory.
data Plain {
  limits: Limits,
  request: Place = Place { start: 0, size: 0 },
  kept: List<Place> = [],
  saved: List<Bool> = [],
  streamed: List<Bool> = [],
  fetched: List<Bool> = [],
}

fn run_count(flags: [Bool]) -> Int {
  var runs = 0
  for at, flag in flags {
    if flag and (at == 0 or not flags[at - 1]) { runs += 1 }
  }

  runs
}

fn Plain.used(self) -> Limits {
  Limits {
    bytes: @saved.count(flag => flag),
    ranges: run_count(@saved),
    payloads: run_count(@streamed),
  }
}

fn Plain.begin(edit self, request: Place, memory_size: Size) {
  for edit place in @kept { place.is_old = true }
  @kept.push(request)
  @request = request
  untouched = List.filled(memory_size, false)
  (@saved, @streamed, @fetched) = (untouched, untouched, untouched)
}

// Marks a place's bytes as saved or as streamed, or else fails and changes nothing.
fn Plain.mark(edit self, place: Place, is_stream: Bool) {
  if place.is_old { fail Error.wrong_request }

  var next = copy self
  for at in place.start..place.start + place.size {
    if @streamed[at] and not @saved[at] { fail Error.already_streamed }
    if is_stream { next.streamed[at] = true } else { next.saved[at] = true }
  }

  used = next.used()
  if used.bytes > @limits.bytes { fail Error.out_of_scratch(:bytes) }
  if used.ranges > @limits.ranges { fail Error.out_of_scratch(:ranges) }
  if used.payloads > @limits.payloads { fail Error.out_of_scratch(:payloads) }
  self = next
}

fn Plain.fetch(edit self, place: Place, seen: [u8]) -> List<u8> {
  @fetched[place.start..][..place.size].fill(true)
  copy seen[place.start..][..place.size]
}

fn Plain.read(edit self, place: Place, seen: [u8]) -> List<u8> {
  @mark(place, false)
  @fetch(place, seen)
}

fn Plain.keep(edit self, place: Place) -> Outcome {
  @kept.push(place)
  :view_of_size(place.size)
}

// `seen` has each byte as it was when the real Reader first fetched it.
fn Plain.perform(edit self, step: Step, seen: [u8]) -> Outcome {
  view = pick(@request, @kept, step.view)
  match step.action {
    :read_bytes => :bytes(@read(view.part(step.at, step.size), seen))
    :read_number => :number(step.number.decode(@read(view.part(step.at, step.number.size), seen)))
    :save => {
      _ = @read(view.part(step.at, step.size), seen)
      :done
    }
    :stream => {
      payload = view.part(step.at, step.size)
      @mark(payload, true)
      :chunks(@fetch(payload, seen).chunks(step.chunk_size).map(chunk => copy chunk))
    }
    :stream_into => {
      payload = view.part(step.at, step.size)
      @mark(payload, true)
      :bytes(@fetch(payload, seen))
    }
    :part => @keep(view.part(step.at, step.size))
    :rest => @keep(view.part(step.at, view.size - step.at))
  }
}

fn keep(edit kept: List<View>, view: View) -> Outcome {
  kept.push(view)
  :view_of_size(view.size())
}

fn perform(edit reader: Reader, request: View, edit kept: List<View>, step: Step) -> Outcome {
  view = pick(request, kept, step.view)
  match step.action {
    :read_bytes => :bytes(reader.with_bytes(view.part(step.at, step.size), bytes => copy bytes))
    :read_number => :number(step.number.read(edit reader, view, step.at))
    :save => {
      reader.save(view.part(step.at, step.size))
      :done
    }
    :stream => {
      var buffer = List.filled(step.chunk_size, u8(0)), chunks = List<List<u8>>()
      reader.stream(view.part(step.at, step.size), edit buffer, chunk => chunks.push(copy chunk))
      :chunks(chunks)
    }
    :stream_into => {
      payload = view.part(step.at, step.size)
      var destination = List.filled(step.size, u8(0))
      reader.stream_into(payload, edit destination)
      :bytes(destination)
    }
    :part => keep(edit kept, view.part(step.at, step.size))
    :rest => keep(edit kept, view.rest(step.at))
  }
}

// A Reader and its plain version, which are given the same requests.
type Pair { reader: Reader, kept: List<View> = [], plain: Plain }

fn Pair.new(limits: Limits) -> Pair { Pair { reader: Reader.new(limits), plain: Plain { limits } } }

// The request has this many bytes on each side of it, which mustn't be fetched.
const margin = 5

fn Pair.compare_request(edit self, size: Size, steps: [Step], seed: Int) {
  var rng = random.new(seed)
  var client = Client(rng.bytes(size + 2 * margin), :scrambles(seed))
  request = with Memory = edit client { @reader.begin(margin, size) }
  @kept.push(request)
  @plain.begin(Place { start: margin, size }, client.bytes.size)

  for step in steps {
    outcome = with Memory = edit client {
      perform(edit @reader, request, edit @kept, step) catch e { Outcome.refused(e) }
    }

    expect outcome == (@plain.perform(step, client.as_seen()) catch e { Outcome.refused(e) })
    expect @reader.used() == @plain.used()

    // Each byte that was asked for has been fetched once, and no other has been fetched at all.
    for at, count in client.fetch_counts { expect count == Int(@plain.fetched[at]) }
  }
}

type Near = Int where -1 <= it <= 25
type Short = Int where -1 <= it <= 9
type Few = Int where 0 <= it <= 4
type SmallStep { action: Action, view: Few, at: Near, size: Short, number: Number, chunk_size: Few }

test "small requests agree with the plain version" (
  bytes: Few,
  ranges: Few,
  payloads: Few,
  requests: List<List<SmallStep>>,
  seed: u8,
) {
  var pair = Pair.new(Limits { bytes: 5 * bytes, ranges, payloads })
  for index, request in requests {
    steps = request.map(step => {
      SmallStep { action, view, at, size, number, chunk_size } = step
      Step { action, view, at, size, number, chunk_size: chunk_size + 1 }
    })

    pair.compare_request(24, steps, Int(seed) + index)
  }
}

fn one_of<T: Copy>(edit rng: random.Rng, choices: [T]) -> T { choices[rng.below(choices.size)] }

// Generated lists are short, so this is what builds up many ranges and then reads across them.
test "long requests agree with the plain version" {
  seed = each(0..24)
  var rng = random.new(seed)
  limits = Limits { bytes: 100 + rng.below(300), ranges: 8 + rng.below(50), payloads: 6 }
  steps = List.filled_by(300, _ => {
    reads: Action = if rng.below(2) == 0 { :read_bytes } else { :read_number }
    streams: Action = if rng.below(2) == 0 { :stream } else { :stream_into }
    Step {
      action: if rng.below(25) == 0 { streams } else { reads },
      at: rng.below(400),
      size: if rng.below(12) == 0 { rng.below(80) } else { 1 + rng.below(4) },
      number: one_of(edit rng, Number.all),
      chunk_size: 1 + rng.below(20),
    }
  })

  var pair = Pair.new(limits)
  pair.compare_request(400, steps, seed)
}

// Offsets and sizes are mostly small here, so that a step often fits a view that's been narrowed.
fn nested_step(edit rng: random.Rng) -> Step {
  Step {
    action: one_of(edit rng, Action.all),
    view: one_of(edit rng, [0, 0, 1, 1, 1, 2, 3, rng.below(30)]),
    at: rng.below(one_of(edit rng, [3, 10, 50])),
    size: rng.below(one_of(edit rng, [4, 12, 40])),
    number: one_of(edit rng, Number.all),
    chunk_size: 1 + rng.below(8),
  }
}

test "views of views, and of earlier requests, agree with the plain version" {
  var rng = random.new(each(0..12))
  var pair = Pair.new(Limits { bytes: 10 + rng.below(40), ranges: 1 + rng.below(5), payloads: 2 })
  for _ in 0..40 {
    steps = List.filled_by(25, _ => nested_step(edit rng))
    pair.compare_request(40 + rng.below(20), steps, rng.below(1000))
  }
}

test "every three steps on five bytes agree with the plain version" {
  var choices = List<Step>()
  for action in [Action.read_bytes, :stream] {
    for at in 0..5 {
      for size in 1..=5 - at { choices.push(Step { action, at, size, chunk_size: 3 }) }
    }
  }

  limits = each(Limits {}, Limits { bytes: 3, ranges: 1, payloads: 1 })
  for a in choices {
    for b in choices {
      var pair = Pair.new(limits)
      for c in choices { pair.compare_request(5, [a, b, c], 0) }
    }
  }
}
