// A plain version of a Reader, with a state for each byte. It calls nothing of the package's.

import readonce { Error, Limits }
import ./helpers { run_count }

// Where a view is in the shared memory.
pub data Place { start: Int, size: Int, is_old: Bool = false }

pub fn Place.part(self, at: Int, size: Int) -> Place {
  if at < 0 or size < 0 or at + size > @size { fail Error.out_of_bounds }
  Place { ..self, start: @start + at, size }
}

// The flags say what the current request has done with each byte of the shared memory.
pub data Plain {
  limits: Limits,
  request: Place = Place { start: 0, size: 0 },
  kept: List<Place> = [],
  saved: List<Bool> = [],
  streamed: List<Bool> = [],
  fetched: List<Bool> = [],
}

pub fn Plain.used(self) -> Limits {
  Limits {
    bytes: @saved.count(flag => flag),
    ranges: run_count(@saved),
    payloads: run_count(@streamed),
  }
}

pub fn Plain.end_request(edit self) {
  for edit place in @kept { place.is_old = true }
  @request.is_old = true
  @saved.fill(false)
  @streamed.fill(false)
}

pub fn Plain.begin(edit self, request: Place, memory_size: Size) {
  @end_request()
  @kept.push(request)
  @request = request
  untouched = List.filled(memory_size, false)
  (@saved, @streamed, @fetched) = (untouched, untouched, untouched)
}

// Marks all of these places' bytes as saved or as streamed, or else fails and changes nothing.
pub fn Plain.mark(edit self, places: [Place], is_stream: Bool) {
  if places.any(place => place.is_old) { fail Error.wrong_request }

  // This looks at the new marks too, so a payload can't hold the same unsaved byte twice.
  var next = copy self
  for place in places {
    for at in place.start..place.start + place.size {
      if next.streamed[at] and not @saved[at] { fail Error.already_streamed }
      if is_stream { next.streamed[at] = true } else { next.saved[at] = true }
    }
  }

  @change_to(next)
}

// None of a place's bytes is saved any more, and the place counts as a payload.
pub fn Plain.give_back(edit self, place: Place) {
  if place.is_old { fail Error.wrong_request }

  var next = copy self
  next.saved[place.start..][..place.size].fill(false)
  next.streamed[place.start..][..place.size].fill(true)
  @change_to(next)
}

fn Plain.change_to(edit self, take next: Plain) {
  used = next.used()
  if used.bytes > @limits.bytes { fail Error.out_of_scratch(:bytes) }
  if used.ranges > @limits.ranges { fail Error.out_of_scratch(:ranges) }
  if used.payloads > @limits.payloads { fail Error.out_of_scratch(:payloads) }
  self = next
}

pub fn Plain.fetch(edit self, place: Place, seen: [u8]) -> List<u8> {
  @fetched[place.start..][..place.size].fill(true)
  copy seen[place.start..][..place.size]
}
