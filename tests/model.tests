// Compares a Reader with a plain version that keeps a state for each byte, while the client
// scrambles its memory. The plain version calls nothing of the package's.

import random
import readonce { Error, Limits, Memory, Reader, View }
import readonce/simulated { Client }

type Action = read_bytes | read_number | stream | stream_into

// `at` counts from the start of the request, and may lead outside it.
data Step { action: Action, at: Int, size: Int, chunk_size: Int }

// What one request has done with each of its bytes.
data Plain { limits: Limits, saved: List<Bool>, streamed: List<Bool> }

fn run_count(flags: [Bool]) -> Int {
  var runs = 0
  for at, flag in flags {
    if flag and (at == 0 or not flags[at - 1]) { runs += 1 }
  }

  runs
}

fn Plain.used(self) -> Limits {
  Limits {
    bytes: @saved.count(flag => flag),
    ranges: run_count(@saved),
    payloads: run_count(@streamed),
  }
}

// Takes a step, or returns why it's refused.
fn Plain.apply(edit self, step: Step) -> Error? {
  if step.at < 0 or step.size < 0 or step.at + step.size > @saved.size { return :out_of_bounds }

  var next = copy self
  for at in step.at..step.at + step.size {
    if @streamed[at] and not @saved[at] { return :already_streamed }
    if step.action is :stream | :stream_into {
      next.streamed[at] = true
    } else {
      next.saved[at] = true
    }
  }

  used = next.used()
  if used.bytes > @limits.bytes { return :out_of_scratch(:bytes) }
  if used.ranges > @limits.ranges { return :out_of_scratch(:ranges) }
  if used.payloads > @limits.payloads { return :out_of_scratch(:payloads) }
  self = next
  none
}

fn perform(edit reader: Reader, request: View, step: Step) -> List<u8> {
  view = request.part(step.at, step.size)
  var out = List<u8>()
  match step.action {
    :read_number if step.size == 1 => out.push(reader.u8(request, step.at))
    :read_number if step.size == 2 => out.put_be16(reader.be16(request, step.at))
    :read_number if step.size == 4 => out.put_le32(reader.le32(request, step.at))
    :read_number if step.size == 8 => out.put_le64(reader.le64(request, step.at))
    :read_number | :read_bytes => reader.with_bytes(view, bytes => out.extend(bytes))
    :stream => {
      var buffer = List.filled(step.chunk_size, u8(0))
      reader.stream(view, edit buffer, chunk => out.extend(chunk))
    }
    :stream_into => {
      out.grow_to(step.size, 0)
      reader.stream_into(view, edit out)
    }
  }

  out
}

// The request has this many bytes on each side of it, which mustn't be fetched.
const margin = 5

fn compare_request(edit reader: Reader, limits: Limits, size: Size, steps: [Step], seed: Int) {
  untouched = List.filled(size, false)
  var plain = Plain { limits, saved: untouched, streamed: untouched }, rng = random.new(seed)
  var client = Client(rng.bytes(size + 2 * margin), :scrambles(seed))
  request = with Memory = edit client { reader.begin(margin, size) }

  for step in steps {
    var refusal: Error? = none
    bytes = with Memory = edit client {
      perform(edit reader, request, step) catch e {
        refusal = e
        List<u8>()
      }
    }

    expect refusal == plain.apply(step)
    expect reader.used() == plain.used()
    if refusal is none {
      expect bytes == client.as_seen()[margin + step.at..][..step.size]
    }

    // Each byte that was asked for has been fetched once, and no other has been fetched at all.
    for at, count in client.fetch_counts {
      offset = at - margin
      was_asked_for = 0 <= offset < size and (plain.saved[offset] or plain.streamed[offset])
      expect count == Int(was_asked_for)
    }
  }
}

type Near = Int where -1 <= it <= 25
type Short = Int where -1 <= it <= 9
type Few = Int where 0 <= it <= 4
type SmallStep { action: Action, at: Near, size: Short, chunk_size: Few }

test "small requests agree with the plain version" (
  bytes: Few,
  ranges: Few,
  payloads: Few,
  requests: List<List<SmallStep>>,
  seed: u8,
) {
  limits = Limits { bytes: 5 * bytes, ranges, payloads }
  var reader = Reader.new(limits)
  for number, request in requests {
    steps = request.map(step => {
      Step { action: step.action, at: step.at, size: step.size, chunk_size: step.chunk_size + 1 }
    })

    compare_request(edit reader, limits, 24, steps, Int(seed) + number)
  }
}

// Generated lists are short, so this is what builds up many ranges and then reads across them.
test "long requests agree with the plain version" {
  seed = each(0..24)
  var rng = random.new(seed)
  limits = Limits { bytes: 100 + rng.below(300), ranges: 8 + rng.below(50), payloads: 6 }
  steps = List.filled_by(300, _ => {
    reads: Action = if rng.below(2) == 0 { :read_bytes } else { :read_number }
    streams: Action = if rng.below(2) == 0 { :stream } else { :stream_into }
    Step {
      action: if rng.below(25) == 0 { streams } else { reads },
      at: rng.below(400),
      size: if rng.below(12) == 0 { rng.below(80) } else { 1 + rng.below(4) },
      chunk_size: 1 + rng.below(20),
    }
  })

  var reader = Reader.new(limits)
  compare_request(edit reader, limits, 400, steps, seed)
}

test "every three steps on five bytes agree with the plain version" {
  var choices = List<Step>()
  for action in [Action.read_bytes, :stream] {
    for at in 0..5 {
      for size in 1..=5 - at { choices.push(Step { action, at, size, chunk_size: 3 }) }
    }
  }

  limits = each(Limits {}, Limits { bytes: 3, ranges: 1, payloads: 1 })
  var reader = Reader.new(limits)
  for a in choices {
    for b in choices {
      for c in choices { compare_request(edit reader, limits, 5, [a, b, c], 0) }
    }
  }
}
