import ./tests/helpers { run_count }

const world = 24

type Position = Int where 0 <= it < world

fn span_of(a: Position, b: Position) -> Span { Span { start: min(a, b), end: max(a, b) + 1 } }

fn RangeSet.listed(self) -> List<(Int, Int)> {
  @ranges[..@count].map(range => (Int(range.start), Int(range.end)))
}

test "ranges that touch or overlap are merged" {
  var set = RangeSet.new(3)
  set.add(Span { start: 10, end: 12 })
  set.add(Span { start: 2, end: 4 })
  set.add(Span { start: 6, end: 7 })
  expect set.listed() == [(2, 4), (6, 7), (10, 12)]

  set.add(Span { start: 4, end: 5 })
  set.add(Span { start: 9, end: 10 })
  expect set.listed() == [(2, 5), (6, 7), (9, 12)]

  set.add(Span { start: 0, end: 20 })
  expect set.listed() == [(0, 20)] and set.size == 20
}

test "a set agrees with a flag for each position" (capacity: u8, spans: List<(Position, u8)>) {
  var set = RangeSet.new(capacity % 6), members = List.filled(world, false)
  for (start, extra) in spans {
    span = span_of(start, min(start + Int(extra % 7), world - 1))
    has_all = members[span.start..span.end].all(is_member => is_member)
    expect set.first_gap(span).span.is_empty() == has_all
    expect set.overlaps(span) == members[span.start..span.end].has(true)

    var wanted = copy members
    wanted[span.start..span.end].fill(true)
    expect set.has_room_for(span) == (run_count(wanted) <= capacity % 6)
    if not set.has_room_for(span) { continue }

    loop {
      gap = set.first_gap(span)
      expect members[span.start..gap.span.start].all(is_member => is_member)
      expect not members[gap.span.start..gap.span.end].has(true)
      expect gap.rank == members[..gap.span.start].count(is_member => is_member)
      if gap.span.is_empty() { break }
      members[gap.span.start..gap.span.end].fill(true)
      set.fill(gap)
    }

    expect members == wanted
    expect set.count == run_count(members) and set.size == members.count(is_member => is_member)
  }
}

test "spans are joined unless there's space between them" {
  span = Span { start: 4, end: 8 }
  expect span.joined(Span { start: 8, end: 9 }) == Span { start: 4, end: 9 }
  expect span.joined(Span { start: 2, end: 5 }) == Span { start: 2, end: 8 }
  expect span.joined(Span { start: 5, end: 6 }) == span
  expect span.joined(each(Span { start: 2, end: 3 }, Span { start: 9, end: 10 })) is none

  empty = Span { start: 20, end: 20 }
  expect span.joined(empty) == span and empty.joined(span) == span
}

test "a table has room for two spans if it can hold the runs that they'd leave" {
  mask = each(0..256)
  members = List.filled_by(8, at => ((mask >> at) & 1) == 1)
  capacity = run_count(members) + each(0..3)
  var set = RangeSet.new(capacity), spans = List<Span>()
  for at, is_member in members {
    if is_member { set.add(span_of(at, at)) }
    for last in at..8 { spans.push(span_of(at, last)) }
  }

  for a in spans {
    for b in spans {
      if a.joined(b) is not none { continue }

      var wanted = copy members
      for span in [a, b] { wanted[span.start..span.end].fill(true) }
      expect set.has_room_for_both(a, b) == (run_count(wanted) <= capacity)
    }
  }
}

test "a table takes any places whose runs it can hold, even if some only fit after others" {
  mask = each(0..256)
  members = List.filled_by(8, at => ((mask >> at) & 1) == 1)
  capacity = run_count(members) + each(0..2)
  var set = RangeSet.new(capacity)
  for at, is_member in members {
    if is_member { set.add(span_of(at, at)) }
  }

  for added in 0..256 {
    var wanted = copy members, places = Places.empty()
    for at in 0..8 {
      if ((added >> at) & 1) == 0 { continue }
      wanted[at] = true
      places.add(span_of(at, at))
    }

    expect set.has_room_for_all(places) == (run_count(wanted) <= capacity)
    if not set.has_room_for_all(places) { continue }

    var grown = copy set
    grown.add_all(places)
    expect List.filled_by(8, at => grown.overlaps(span_of(at, at))) == wanted
  }
}

test "removing a span trims the ranges at its ends, drops those inside it, or cuts one in two" {
  var set = RangeSet.new(3)
  for start in [2, 8, 14] { set.add(Span { start, end: start + 4 }) }
  expect not set.has_room_without(Span { start: 9, end: 11 })

  expect set.remove(Span { start: 5, end: 15 }) == Span { start: 3, end: 9 }
  expect set.listed() == [(2, 5), (15, 18)] and set.size == 6

  expect set.remove(Span { start: 3, end: 4 }) == Span { start: 1, end: 2 }
  expect set.listed() == [(2, 3), (4, 5), (15, 18)] and set.size == 5
}

test "a table loses any span if it can hold the runs that are left" {
  mask = each(0..256)
  members = List.filled_by(8, at => ((mask >> at) & 1) == 1)
  capacity = run_count(members) + each(0..2)
  var set = RangeSet.new(capacity)
  for at, is_member in members {
    if is_member { set.add(span_of(at, at)) }
  }

  for first in 0..8 {
    for last in first..8 {
      span = span_of(first, last)
      var wanted = copy members
      wanted[span.start..span.end].fill(false)
      expect set.has_room_without(span) == (run_count(wanted) <= capacity)
      if not set.has_room_without(span) { continue }

      var left = copy set
      freed = left.remove(span)
      expect freed.start == members[..span.start].count(is_member => is_member)
      expect freed.end == members[..span.end].count(is_member => is_member)
      expect left.count == run_count(wanted) and left.size == set.size - freed.size()
      for at, is_wanted in wanted {
        gap = left.first_gap(span_of(at, at))
        expect gap.span.is_empty() == is_wanted
        expect gap.rank == wanted[..at + 1].count(is_member => is_member)
      }
    }
  }
}
