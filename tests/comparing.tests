// Takes the same steps with a Reader and with its plain version, while the client scrambles its
// memory. view_model.tests and message_model.tests supply the steps.

import random
import readonce { Error, Field, Limits, Memory, Reader, Room, View }
import readonce/simulated { Client }
import ./helpers { Number }
import ./plain { Place, Plain }

pub type Outcome =
  | done
  | bytes(List<u8>)
  | number(u64)
  | chunks(List<List<u8>>)
  | sink_failed_after(List<List<u8>>)
  | view_of_size(Int)
  | refused(Error)

pub fn in_chunks(bytes: [u8], size: Int) -> List<List<u8>> {
  bytes.chunks(size).map(chunk => copy chunk)
}

// A destination is filled with this first.
pub const unwritten: u8 = 0xee

// What a service holds from one step to the next.
pub data Service { reader: Reader, kept: List<View> = [], room: Room }

pub trait Compared {
  // This has to provide `client` as the Memory.
  perform(self, edit service: Service, request: View, edit client: Client) -> Outcome fails Error

  // `seen` has each byte as it was when the real Reader first fetched it.
  perform_plainly(self, edit plain: Plain, seen: [u8]) -> Outcome fails Error
}

// Random bytes would seldom make a link that fits, so some requests are small numbers. One in
// `one_in` of their bytes is drawn from those `below` a limit, and the others are zero.
pub data SmallNumbers { one_in: Int, below: u8 }

fn draw_bytes(size: Size, seed: Int, small: SmallNumbers?) -> List<u8> {
  var rng = random.new(seed)
  var bytes = rng.bytes(size)
  if small is some(SmallNumbers { one_in, below }) {
    for edit byte in bytes {
      byte = if rng.below(one_in) == 0 { byte % below } else { 0 }
    }
  }

  bytes
}

// A Reader and its plain version, which are given the same requests.
pub type Pair { service: Service, plain: Plain }

pub fn Pair.new(limits: Limits, max_pieces: Size = 0) -> Pair {
  Pair {
    service: Service { reader: Reader.new(limits), room: Room.new(max_pieces) },
    plain: Plain { limits },
  }
}

// The request has this many bytes on each side of it, which mustn't be fetched.
const margin = 5

// Returns how each step ended.
pub fn Pair.compare_request(
  edit self,
  size: Size,
  steps: [any Compared],
  seed: Int,
  small: SmallNumbers?,
) -> List<Outcome> {
  var client = Client(draw_bytes(size + 2 * margin, seed, small), :scrambles(seed))
  request = with Memory = edit client { @service.reader.begin(margin, size) }
  @service.kept.push(request)
  @plain.begin(Place { start: margin, size }, client.bytes.size)

  var outcomes = List<Outcome>()
  for step in steps {
    outcome = step.perform(edit @service, request, edit client) catch e { Outcome.refused(e) }
    expected = step.perform_plainly(edit @plain, client.as_seen()) catch e { Outcome.refused(e) }
    expect outcome == expected and @service.reader.used() == @plain.used()

    // Each byte that was asked for has been fetched once, and no other has been fetched at all.
    for at, count in client.fetch_counts { expect count == Int(@plain.fetched[at]) }
    outcomes.push(outcome)
  }

  outcomes
}

pub type Few = Int where 0 <= it <= 4

// Where a link gets its offset or its count: from a number in the record, or else `at` itself.
pub data Source { number: Number?, at: Few }

pub fn Source.field(self) -> Field {
  if @number is some(number) { number.field(@at) } else { :fixed(@at) }
}

pub fn any_source(edit rng: random.Rng) -> Source {
  Source { number: Number.all.get(rng.below(Number.all.size + 1)), at: rng.below(5) }
}

pub fn one_of<T: Copy>(edit rng: random.Rng, choices: [T]) -> T { choices[rng.below(choices.size)] }
