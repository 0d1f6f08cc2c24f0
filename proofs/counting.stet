// Lemmas that show that a RangeSet's totals are what you get by counting its positions one by one.

part of ranges

// Counts the positions and the runs up to the end of the first `count` ranges.
proof fn totals_of_first(set: RangeSet, count: Int) {
  require 0 < count <= set.count
  decreases count
  claim set.members(0, set.ranges[count - 1].end) == set.ranges[count - 1].end_rank()
  claim set.runs(0, set.ranges[count - 1].end) == count

  range = set.ranges[count - 1]
  below = if count == 1 { 0 } else { set.ranges[count - 2].end }
  if count > 1 { totals_of_first(set, count - 1) }
  prove every position in below..range.start { not set.has(position) }
  prove set.members(below, range.start) == 0
  prove set.members(range.start, range.end) == range.end - range.start
  prove set.runs(below, range.start) == 0
  prove set.runs(range.start + 1, range.end) == 0
}

pub proof fn totals(set: RangeSet) {
  claim set.members(0, position_limit) == set.size
  claim set.runs(0, position_limit) == set.count

  end = if set.count == 0 { 0 } else { set.ranges[set.count - 1].end }
  if set.count > 0 { totals_of_first(set, set.count) }
  prove set.members(end, position_limit) == 0
  prove set.runs(end, position_limit) == 0
}

proof fn size_with_below(set: RangeSet, span: Span, end: Int) {
  require end >= 0
  decreases end
  claim range_list(0, end).count(position => set.has(position) or span.has(position))
    == set.members(0, end) + set.lacking(span.start, end.clamp(span.start, span.end))

  if end > 0 { size_with_below(set, span, end - 1) }
}

pub proof fn size_with_span(set: RangeSet, span: Span) {
  claim set.size_with(span) == set.size + set.lacking(span.start, span.end)

  totals(set)
  size_with_below(set, span, position_limit)
}

// If no run starts in a stretch or reaches into it from below, the set has none of it.
proof fn has_a_run(set: RangeSet, start: Int, end: Int) {
  require start <= end
  decreases end - start
  claim if not set.has(start - 1) and set.runs(start, end) == 0 { not set.has_any(start - 1, end) }

  if start < end { has_a_run(set, start, end - 1) }
}

// A span swallows each run that starts in it or just above it, and starts one unless it joins one.
proof fn count_with_below(set: RangeSet, span: Span, end: Int) {
  require end >= 0, span.start < span.end
  decreases end
  claim range_list(0, end).count(position => set.starts_run_with(span, position))
    == set.runs(0, end)
      - set.runs(span.start, end.clamp(span.start, span.end + 1))
      + Int(end > span.start and not set.has(span.start - 1))

  if end > 0 { count_with_below(set, span, end - 1) }
}

pub proof fn count_with_span(set: RangeSet, span: Span) {
  claim if span.start < span.end and not set.touches(span) { set.count_with(span) == set.count + 1 }
  claim if set.touches(span) { set.count_with(span) <= set.count }
  claim if span.start == span.end { set.count_with(span) == set.count }

  totals(set)
  if span.start < span.end {
    end = min(span.end + 1, position_limit)
    count_with_below(set, span, position_limit)
    has_a_run(set, span.start, end)
  }
}

// The runs that start below a position are the ranges that do.
proof fn runs_below(set: RangeSet, position: Int, count: Int) {
  require position >= 0, 0 <= count <= set.count
  require every i in 0..set.count { (set.ranges[i].start < position) == (i < count) }
  claim set.runs(0, position) == count

  end = if count == 0 { 0 } else { set.ranges[count - 1].end }
  if count > 0 { totals_of_first(set, count) }
  prove set.runs(min(position, end), max(position, end)) == 0
}

// A span makes one run of itself and the ranges that it touches, which are `first..end`.
proof fn count_with_merged(set: RangeSet, span: Span, first: Int, end: Int) {
  require span.start < span.end, 0 <= first <= set.count, 0 <= end <= set.count
  require every i in 0..set.count { (set.ranges[i].end < span.start) == (i < first) }
  require every i in 0..set.count { (set.ranges[i].start <= span.end) == (i < end) }
  claim set.count_with(span) == set.count + 1 - (end - first)

  totals(set)
  count_with_below(set, span, position_limit)
  runs_below(set, span.start, first + Int(set.has(span.start - 1)))
  runs_below(set, min(span.end + 1, position_limit), end)
}

// A span adds no more positions than it has, and at most one run.
pub proof fn growth_is_bounded(now: RangeSet, earlier: RangeSet, span: Span) {
  require now.is_union_of(earlier, span)
  claim now.size <= earlier.size + span.size() and now.count <= earlier.count + 1

  totals(now)
  size_with_span(earlier, span)
  count_with_span(earlier, span)
  prove now.members(0, position_limit) == earlier.size_with(span)
  prove now.runs(0, position_limit) == earlier.count_with(span)
}

// The first gap at or above `from` adds its size to what a span lacks.
pub proof fn gap_is_counted(set: RangeSet, span: Span, from: Int, gap: Span) {
  require span.start <= from <= gap.start, gap.end <= span.end
  require every position in from..gap.start { set.has(position) }
  require every position in gap.start..gap.end { not set.has(position) }
  claim set.lacking(span.start, gap.end) == set.lacking(span.start, from) + gap.size()
  claim set.lacking(span.start, gap.end) <= set.lacking(span.start, span.end)

  prove set.lacking(gap.start, gap.end) == gap.size()
}

// A set can't hold more positions than there are.
proof fn gap_cannot_overflow(set: RangeSet, gap: Gap) {
  require set.is_gap(gap)
  claim set.size + gap.span.size() <= position_limit

  size_with_span(set, gap.span)
  prove set.lacking(gap.span.start, gap.span.end) == gap.span.size()
}
