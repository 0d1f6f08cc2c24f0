// Lemmas that show what removing a span does to a RangeSet's positions and totals.

part of ranges

// Ranges never touch, so only the first that ends above a span can surround it.
proof fn surrounded_by_one_range(set: RangeSet, span: Span, index: Int) {
  require span.start < span.end, 0 <= index <= set.count
  require every i in 0..set.count { (set.ranges[i].end <= span.end) == (i < index) }
  claim set.surrounds(span) == (index < set.count and set.ranges[index].start < span.start)

  prove if set.surrounds(span) { set.has(span.end) }
  prove if index < set.count { not set.has(set.ranges[index].start - 1) }
}

// The table has the earlier ranges before `below` and from `above` on, trimmed to leave out a span.
spec fn RangeSet.is_cut_from(
  self,
  earlier: RangeSet,
  span: Span,
  freed: Span,
  below: Int,
  above: Int,
) -> Bool {
  0 <= below <= earlier.count
    and 0 <= above <= earlier.count
    and @count == below + (earlier.count - above)
    and (every i in 0..earlier.count {
      was = earlier.ranges[i]
      (was.start < span.start) == (i < below)
        and (was.end <= span.end) == (i < above)
        and was.allows_rank(span.start, freed.start)
        and was.allows_rank(span.end, freed.end)
    })
    and every i in 0..@count {
      now = @ranges[i]
      if i < below {
        was = earlier.ranges[i]
        now.start == was.start and now.end == min(was.end, span.start) and now.rank == was.rank
      } else {
        was = earlier.ranges[i - below + above]
        now.start == max(was.start, span.end)
          and now.end == was.end
          and now.end_rank() == was.end_rank() - freed.size()
      }
    }
}

proof fn other_positions_are_kept(
  now: RangeSet,
  earlier: RangeSet,
  span: Span,
  freed: Span,
  below: Int,
  above: Int,
) {
  require now.is_cut_from(earlier, span, freed, below, above)
  claim every position: Size {
    now.has(position) == (earlier.has(position) and not span.has(position))
      and now.has_closed_up(earlier, span, freed, position)
  }
}

proof fn size_without_below(now: RangeSet, earlier: RangeSet, span: Span, end: Int) {
  require end >= 0, now.is_difference_of(earlier, span)
  decreases end
  claim now.members(0, end)
    == earlier.members(0, end) - earlier.members(span.start, end.clamp(span.start, span.end))

  if end > 0 { size_without_below(now, earlier, span, end - 1) }
}

pub proof fn size_without_span(now: RangeSet, earlier: RangeSet, span: Span) {
  require now.is_difference_of(earlier, span)
  claim now.size == earlier.size - earlier.members(span.start, span.end)

  totals(now)
  totals(earlier)
  size_without_below(now, earlier, span, position_limit)
}

// Each run that starts in a span is lost, and one starts just above it if the set goes on there.
proof fn count_without_below(set: RangeSet, span: Span, end: Int) {
  require end >= 0, span.start < span.end
  decreases end
  claim range_list(0, end).count(position => set.starts_run_without(span, position))
    == set.runs(0, end)
      - set.runs(span.start, end.clamp(span.start, span.end + 1))
      + Int(end > span.end and set.has(span.end))

  if end > 0 { count_without_below(set, span, end - 1) }
}

// If no run starts in a stretch that ends with one of the set's positions, the set has all of it.
proof fn is_in_one_run(set: RangeSet, start: Int, last: Int) {
  require start <= last + 1, set.has(last)
  decreases last + 1 - start
  claim (set.runs(start, last + 1) == 0)
    == every position in start - 1..last + 1 { set.has(position) }

  if start <= last and set.has(last - 1) { is_in_one_run(set, start, last - 1) }
}

pub proof fn count_without_span(set: RangeSet, span: Span) {
  claim if span.start < span.end and set.surrounds(span) {
    set.count_without(span) == set.count + 1
  } else {
    set.count_without(span) <= set.count
  }

  totals(set)
  if span.start < span.end {
    count_without_below(set, span, position_limit)
    if set.has(span.end) { is_in_one_run(set, span.start, span.end) }
  }
}
