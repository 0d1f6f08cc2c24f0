// Counts the ranges that the two spans of a link in a view would need, for view_scratch.stet.

part of ranges

// Whether the table has room for two spans that have space between them. It may have room for both
// and not for one of them alone, if the other joins ranges together.
pub fn RangeSet.has_room_for_both(self, a: Span, b: Span) -> Bool {
  proved require a.is_apart_from(b)
  claim result == (@count_with_both(a, b) <= @capacity())

  proof totals_with_both(self, a, b)
  @spare_ranges() + @count_touching(a) + @count_touching(b) >= 2
}

// The rest is for the claims, and is never compiled.

// Neither is empty, and there's space between them.
pub spec fn Span.is_apart_from(self, other: Span) -> Bool {
  @start < @end and other.start < other.end and (@end < other.start or other.end < @start)
}

// The counts of positions and of runs, with two spans added.

pub spec fn RangeSet.size_with_both(self, a: Span, b: Span) -> Int {
  opaque

  range_list(0, position_limit).count(position => @has_with_both(a, b, position))
}

pub spec fn RangeSet.count_with_both(self, a: Span, b: Span) -> Int {
  opaque

  range_list(0, position_limit).count(position => @starts_run_with_both(a, b, position))
}

spec fn RangeSet.starts_run_with_both(self, a: Span, b: Span, position: Int) -> Bool {
  @has_with_both(a, b, position) and not @has_with_both(a, b, position - 1)
}

pub spec fn RangeSet.has_with_both(self, a: Span, b: Span, position: Int) -> Bool {
  @has(position) or a.has(position) or b.has(position)
}

proof fn totals_with_both_below(set: RangeSet, a: Span, b: Span, end: Int) {
  require end >= 0, a.is_apart_from(b)
  decreases end
  claim range_list(0, end).count(position => set.has_with_both(a, b, position))
      + set.members(0, end)
    == range_list(0, end).count(position => set.has(position) or a.has(position))
      + range_list(0, end).count(position => set.has(position) or b.has(position))
  claim range_list(0, end).count(position => set.starts_run_with_both(a, b, position))
      + set.runs(0, end)
    == range_list(0, end).count(position => set.starts_run_with(a, position))
      + range_list(0, end).count(position => set.starts_run_with(b, position))

  if end > 0 { totals_with_both_below(set, a, b, end - 1) }
}

// Spans that are apart each change the totals by as much as they would alone.
pub proof fn totals_with_both(set: RangeSet, a: Span, b: Span) {
  require a.is_apart_from(b)
  claim set.size_with_both(a, b) == set.size_with(a) + set.size_with(b) - set.size
  claim set.count_with_both(a, b) == set.count_with(a) + set.count_with(b) - set.count
  claim set.count_with(a) <= set.count + 1 and set.count_with(b) <= set.count + 1

  totals(set)
  totals_with_both_below(set, a, b, position_limit)
  count_with_span(set, a)
  count_with_span(set, b)
}

pub proof fn totals_with_joined(set: RangeSet, a: Span, b: Span, both: Span) {
  require a.joined(b) == both
  claim set.size_with_both(a, b) == set.size_with(both)
  claim set.count_with_both(a, b) == set.count_with(both)

  prove every position: Int { both.has(position) == (a.has(position) or b.has(position)) }
}

// Two spans add no more positions than they have, and at most two runs. If `a` joins no range, then
// `b` by itself needs no more of the table than is used now or with both.
pub proof fn bounds_with_both(set: RangeSet, a: Span, b: Span) {
  claim set.size_with_both(a, b) <= set.size + a.size() + b.size()
  claim set.count_with_both(a, b) <= set.count + 2
  claim if not set.touches(a) {
    set.count_with(b) <= max(set.count, set.count_with_both(a, b))
  }

  size_with_span(set, a)
  size_with_span(set, b)
  count_with_span(set, a)
  count_with_span(set, b)
  if a.joined(b) is some(both) {
    totals_with_joined(set, a, b, both)
    size_with_span(set, both)
    count_with_span(set, both)
  } else {
    totals_with_both(set, a, b)
  }
}

pub proof fn order_is_ignored(set: RangeSet, a: Span, b: Span) {
  claim set.size_with_both(a, b) == set.size_with_both(b, a)
  claim set.count_with_both(a, b) == set.count_with_both(b, a)
}
