// Lemmas that show that places can be counted, and then added to a RangeSet, a run at a time.

part of ranges

// Whether this is an earlier set with some of `all` added, in a table of the same size.
pub spec fn RangeSet.is_on_the_way(self, earlier: RangeSet, all: SpecSet<Int>) -> Bool {
  @capacity() == earlier.capacity() and every position: Int {
    if earlier.has(position) { @has(position) } else { all.has(position) or not @has(position) }
  }
}

// Whether `rest` is a part of `all` that doesn't start in the middle of a run.
pub spec fn is_tail_of(rest: SpecSet<Int>, all: SpecSet<Int>) -> Bool {
  opaque

  every position: Int {
    if rest.has(position) {
      all.has(position) and (rest.has(position - 1) or not all.has(position - 1))
    }
  }
}

pub spec fn RangeSet.has_all_but(self, all: SpecSet<Int>, rest: SpecSet<Int>) -> Bool {
  every position: Int {
    if all.has(position) { @has(position) or rest.has(position) }
  }
}

// Whether only `rest` can still join one of this set's ranges to what's below it. Once nothing can,
// each range is one that the set will end with, so the table can't overflow on the way.
pub spec fn RangeSet.has_joined_up(self, all: SpecSet<Int>, rest: SpecSet<Int>) -> Bool {
  opaque

  every position: Int {
    if all.has(position) and @has(position + 1) { @has(position) or rest.has(position) }
  }
}

proof fn totals_with_run_below(
  set: RangeSet,
  all: SpecSet<Int>,
  run: Span,
  rest: SpecSet<Int>,
  end: Int,
) {
  require 0 <= end <= position_limit, splits_at(all, run, rest)
  decreases end
  claim range_list(0, end).count(position => set.has(position) or all.has(position))
      + set.members(0, end)
    == range_list(0, end).count(position => set.has(position) or run.has(position))
      + range_list(0, end).count(position => set.has(position) or rest.has(position))
  claim range_list(0, end).count(position => set.starts_run_with_all(all, position))
      + set.runs(0, end)
    == range_list(0, end).count(position => set.starts_run_with(run, position))
      + range_list(0, end).count(position => set.starts_run_with_all(rest, position))

  if end > 0 { totals_with_run_below(set, all, run, rest, end - 1) }
}

// A run changes the totals by as much as it would alone.
pub proof fn totals_with_run(set: RangeSet, all: SpecSet<Int>, run: Span, rest: SpecSet<Int>) {
  require splits_at(all, run, rest)
  claim set.size_with_all(all) == set.size_with(run) + set.size_with_all(rest) - set.size
  claim set.count_with_all(all) == set.count_with(run) + set.count_with_all(rest) - set.count

  totals(set)
  totals_with_run_below(set, all, run, rest, position_limit)
}

pub proof fn totals_with_none(set: RangeSet, all: SpecSet<Int>) {
  claim set.size <= set.size_with_all(all) <= position_limit
  claim 0 <= set.count_with_all(all) <= position_limit
  claim if has_none(all) {
    set.size_with_all(all) == set.size and set.count_with_all(all) == set.count
  }

  totals(set)
}

pub proof fn totals_with_one_span(set: RangeSet, all: SpecSet<Int>, span: Span) {
  require every position: Int { all.has(position) == span.has(position) }
  claim set.size_with_all(all) == set.size_with(span)
  claim set.count_with_all(all) == set.count_with(span)
}

pub proof fn totals_with_same(set: RangeSet, a: SpecSet<Int>, b: SpecSet<Int>) {
  require every position: Int { a.has(position) == b.has(position) }
  claim set.size_with_all(a) == set.size_with_all(b)
  claim set.count_with_all(a) == set.count_with_all(b)
}

// One of the runs needs no more than all of them do, though it may have to wait for others.
pub proof fn run_fits(now: RangeSet, earlier: RangeSet, all: SpecSet<Int>, run: Span) {
  require now.is_on_the_way(earlier, all), run.start < run.end, not all.has(run.start - 1)
  require every position in run.start..run.end { all.has(position) }
  claim now.size_with(run) <= earlier.size_with_all(all)
  claim if now.has_joined_up(all, SpecSet()) { now.count_with(run) <= earlier.count_with_all(all) }
  claim now.has_slot_for(run) == (now.count_with(run) <= now.capacity())

  count_with_span(now, run)
  prove if now.has_joined_up(all, SpecSet()) {
    every position in 0..position_limit {
      if now.starts_run_with(run, position) { earlier.starts_run_with_all(all, position) }
    }
  }
}

pub proof fn run_is_whole(all: SpecSet<Int>, before: SpecSet<Int>, run: Span, rest: SpecSet<Int>) {
  require is_tail_of(before, all), splits_at(before, run, rest)
  claim is_tail_of(rest, all) and not all.has(run.start - 1)
  claim every position in run.start..run.end { all.has(position) }
  claim all.has(run.start) and all.has(run.end - 1)
}

// A run is either added, or touches no range and so can't join one.
pub proof fn run_joins_up(
  now: RangeSet,
  was: RangeSet,
  all: SpecSet<Int>,
  before: SpecSet<Int>,
  run: Span,
  rest: SpecSet<Int>,
) {
  require splits_at(before, run, rest), not all.has(run.start - 1), was.has_joined_up(all, before)
  require now.is_union_of(was, run) or (identical(now, was) and not was.touches(run))
  claim now.has_joined_up(all, rest)
  claim if was.has_joined_up(all, SpecSet()) { now.has_joined_up(all, SpecSet()) }
}

pub proof fn all_is_joined_up(set: RangeSet, all: SpecSet<Int>, rest: SpecSet<Int>) {
  require has_none(rest), set.has_joined_up(all, rest)
  claim set.has_joined_up(all, SpecSet())
}
