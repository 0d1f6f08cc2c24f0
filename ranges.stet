// A set of positions, kept as sorted ranges in a table of fixed size. Ranges that touch are merged.

part links/view_ranges, proofs/counting, proofs/removing, proofs/runs

import ./places { Places, has_none, splits_at }

// The positions from `start` up to, but not including, `end`. They're in the shared memory, unless
// whatever holds or returns the span says otherwise.
pub data Span { start: Size, end: Size } where start <= end

pub fn Span.empty() -> Span { Span { start: 0, end: 0 } }

pub fn Span.size(self) -> Size { @end - @start }

pub fn Span.is_empty(self) -> Bool { @start == @end }

// Returns what's left of this span above one of its parts.
pub fn Span.after(self, part: Span) -> Span {
  require part.end <= @end

  Span { start: part.end, end: @end }
}

// Returns the one span that has the positions of both, or none if there's space between them.
pub fn Span.joined(self, other: Span) -> Span? {
  if @is_empty() { return other }
  if other.is_empty() { return self }
  if @end < other.start or other.end < @start { return none }
  Span { start: min(@start, other.start), end: max(@end, other.end) }
}

// `rank` is how many positions the ranges before this one hold.
data Range { start: Size, end: Size, rank: Size }

// Only the first `count` ranges are in use. `size` is how many positions they hold.
pub type RangeSet { ranges: List<Range>, pub readonly count: Size, pub readonly size: Size }
  where count <= ranges.size
  claim is_ordered(@ranges, @count) and is_ranked(@ranges, @count, @size)

// A run of positions that the set lacks. `index` is that of the first range above it, and `rank` is
// how many of the set's positions are below it. It's out of date once the set has changed.
pub type Gap { pub readonly span: Span, pub readonly rank: Size, index: Size }

pub fn RangeSet.new(capacity: Size) -> RangeSet {
  claim every position: Int { not result.has(position) }
  claim result.capacity() == capacity

  RangeSet { ranges: List.filled(capacity, Range { start: 0, end: 0, rank: 0 }), count: 0, size: 0 }
}

pub fn RangeSet.clear(edit self) {
  claim every position: Int { not @has(position) }
  claim @capacity() == (old self).capacity()

  @count = 0
  @size = 0
}

// Returns the lowest run of the span's positions that the set lacks. If it lacks none, the gap is
// an empty one at the span's end.
pub inline fn RangeSet.first_gap(self, span: Span) -> Gap {
  claim span.start <= result.span.start and result.span.end <= span.end
  claim if result.span.is_empty() { result.span.end == span.end } else { @is_gap(result) }
  claim every position in span.start..result.span.start {
    @has(position) and @ranks(position, result.rank - (result.span.start - position))
  }

  claim if not span.is_empty() { result.span.start - span.start <= result.rank <= @size }
  claim every position in result.span.start..result.span.end { not @has(position) }
  claim result.span.end == span.end or @has(result.span.end)

  var index = @first_ending_after(span.start), start = span.start
  if index < @count and @ranges[index].start <= start {
    range = @ranges[index]
    index += 1
    if span.end <= range.end {
      rank = range.rank + (span.end - range.start)
      return Gap { span: Span { start: span.end, end: span.end }, rank, index }
    }

    start = range.end
  }

  if index == @count {
    return Gap { span: Span { start, end: span.end }, rank: @size, index }
  }

  above = @ranges[index]
  Gap { span: Span { start, end: min(above.start, span.end) }, rank: above.rank, index }
}

// Whether the set has any position of a span that isn't empty.
pub inline fn RangeSet.overlaps(self, span: Span) -> Bool {
  claim if not result {
    every position in span.start..span.end { not @has(position) }
  }

  claim if result and span.start < span.end { @has_any(span.start, span.end) }

  index = @first_ending_after(span.start)
  prove if index < @count { @has(max(@ranges[index].start, span.start)) }
  index < @count and @ranges[index].start < span.end
}

pub fn RangeSet.spare_ranges(self) -> Size { @ranges.size - @count }

// Whether the table has room for a span that isn't empty. One that touches a range needs none.
pub inline fn RangeSet.has_room_for(self, span: Span) -> Bool {
  claim if span.start < span.end { result == @has_slot_for(span) }
  claim if span.start < span.end { result == (@count_with(span) <= @capacity()) } by {
    count_with_span(self, span)
  }

  if @count < @ranges.size { return true }
  index = @first_ending_after(span.start - 1)
  prove if index < @count { @has(max(@ranges[index].start, span.start - 1)) }
  index < @count and @ranges[index].start <= span.end
}

// Whether the table has room for all of these places, once they've been merged with its ranges.
pub fn RangeSet.has_room_for_all(self, places: Places) -> Bool {
  claim result == (@count_with_all(places.positions()) <= @capacity())

  var count = Int(@count), rest = places
  spec var before = places.positions()
  while rest.next_run() is some(run) {
    invariant identical(before, rest.positions())
    invariant count + @count_with_all(rest.positions())
      == @count + @count_with_all(places.positions())
    decreases rest.left()

    proof totals_with_run(self, before, run, rest.positions())
    proof totals_with_none(self, rest.positions())
    proof totals_with_none(self, places.positions())
    spec before = rest.positions()
    count += 1 - @count_touching(run)
  }

  proof totals_with_none(self, before)
  count <= @ranges.size
}

// Whether the table has room to lose a span that isn't empty. One that cuts a range in two needs a
// slot for the second half.
pub fn RangeSet.has_room_without(self, span: Span) -> Bool {
  proved require span.start < span.end
  claim result == (@count < @capacity() or not @surrounds(span))
  claim result == (@count_without(span) <= @capacity()) by { count_without_span(self, span) }

  if @count < @ranges.size { return true }
  index = @first_ending_after(span.end)
  proof surrounded_by_one_range(self, span, index)
  index == @count or span.start <= @ranges[index].start
}

// Counts the ranges that a span would be merged with.
fn RangeSet.count_touching(self, span: Span) -> Size {
  proved require span.start < span.end
  claim @count_with(span) == @count + 1 - result

  first = @first_ending_after(span.start - 1)
  end = @ranges[..@count].partition_point(range => range.start <= span.end)
  proof count_with_merged(self, span, first, end)
  end - first
}

// Adds a span that the table has room for.
pub fn RangeSet.add(edit self, span: Span) {
  proved require @has_slot_for(span)
  claim @is_union_of(old self, span)

  var rest = span
  while not rest.is_empty() {
    invariant span.start <= rest.start and rest.end == span.end
    invariant @is_union_of(old self, Span { start: span.start, end: rest.start })
    invariant @has_slot_for(rest)
    decreases rest.size()

    gap = @first_gap(rest)
    if not gap.span.is_empty() { @fill(gap) }
    prove @has(gap.span.end - 1)
    rest = rest.after(gap.span)
  }
}

// Places that fit together are added in two passes over their runs, since a run may only fit once a
// later one has joined two ranges.
pub type Pass = those_that_fit | the_rest

// Adds places that the table has room for.
pub fn RangeSet.add_all(edit self, places: Places) {
  spec all = places.positions()

  proved require @count_with_all(all) <= @capacity()
  claim @is_union_with_all(old self, all)

  spec earlier = self
  @add_runs(places, :those_that_fit, proof_only(earlier))
  @add_runs(places, :the_rest, proof_only(earlier))
}

// Makes one pass for a call of `add_all` that began at `earlier`.
inline fn RangeSet.add_runs(edit self, places: Places, pass: Pass, earlier: ProofOnly<RangeSet>) {
  spec all = places.positions()

  proved require earlier.count_with_all(all) <= earlier.capacity() and @is_on_the_way(earlier, all)
  proved require pass is :those_that_fit or @has_joined_up(all, SpecSet())
  claim @is_on_the_way(earlier, all) and @has_joined_up(all, SpecSet())
  claim if pass is :the_rest { @is_union_with_all(earlier, all) }

  var rest = places
  while rest.next_run() is some(run) {
    invariant @is_on_the_way(earlier, all) and is_tail_of(rest.positions(), all)
    invariant @has_joined_up(all, rest.positions())
    invariant if pass is :the_rest {
      @has_joined_up(all, SpecSet()) and @has_all_but(all, rest.positions())
    }

    decreases rest.left()

    proof run_fits(self, earlier, all, run)
    if pass is :the_rest or @has_room_for(run) { @add(run) }
  }
}

// Adds a gap that isn't empty, merging it with the ranges that it touches.
pub inline fn RangeSet.fill(edit self, gap: Gap) {
  proved require @is_gap(gap) and @has_slot_for(gap.span)
  claim @is_union_of(old self, gap.span)
  claim @size == old @size + gap.span.size()
  claim every position in gap.span.start..gap.span.end {
    @ranks(position, gap.rank + (position - gap.span.start))
  }

  claim every position: Size, earlier: Size {
    if (old self).ranks(position, earlier) {
      @ranks(position, if earlier < gap.rank { earlier } else { earlier + gap.span.size() })
    }
  }

  proof gap_cannot_overflow(self, gap)
  Gap { span, rank, index } = gap
  joins_below = index > 0 and @ranges[index - 1].end == span.start
  joins_above = index < @count and @ranges[index].start == span.end
  for edit range in @ranges[index..@count] { range.rank += span.size() }
  @size += span.size()

  if joins_below and joins_above {
    @ranges[index - 1].end = @ranges[index].end
    @ranges.copy_items(index + 1, index, @count - index - 1)
    @count -= 1
  } else if joins_below {
    @ranges[index - 1].end = span.end
  } else if joins_above {
    @ranges[index] = Range { start: span.start, end: @ranges[index].end, rank }
  } else {
    @ranges.copy_items(index, index + 1, @count - index)
    @ranges[index] = Range { start: span.start, end: span.end, rank }
    @count += 1
  }
}

// Removes a span that isn't empty, and that the table has room to lose. Returns the ranks that its
// positions had.
pub fn RangeSet.remove(edit self, span: Span) -> Span {
  proved require span.start < span.end and (@count < @capacity() or not @surrounds(span))
  claim @is_difference_of(old self, span)
  claim result.end <= old @size and @size == old @size - result.size()
  claim every position: Int { @has_closed_up(old self, span, result, position) }

  freed = Span { start: @count_below(span.start), end: @count_below(span.end) }

  // The ranges before `below` stay, and those from `above` on move to follow them. A range that
  // reaches past both ends of the span is in both groups.
  below = @ranges[..@count].partition_point(range => range.start < span.start)
  above = @first_ending_after(span.end)
  proof surrounded_by_one_range(self, span, above)
  @ranges.copy_items(above, below, @count - above)
  @count = below + (@count - above)
  @size -= freed.size()

  if below > 0 {
    @ranges[below - 1].end = min(@ranges[below - 1].end, span.start)
  }

  if below < @count {
    @ranges[below].start = max(@ranges[below].start, span.end)
    @ranges[below].rank = freed.end
  }

  for edit range in @ranges[below..@count] { range.rank -= freed.size() }
  proof other_positions_are_kept(self, old self, span, freed, below, above)
  freed
}

// Counts the set's positions below this one.
fn RangeSet.count_below(self, position: Size) -> Size {
  claim result <= @size and result <= position
  claim every i in 0..@count { @ranges[i].allows_rank(position, result) }

  index = @first_ending_after(position)
  if index == @count { return @size }
  @ranges[index].rank + max(position - @ranges[index].start, 0)
}

// Returns the index of the first range that has `position` or lies above it, or else `count`.
inline fn RangeSet.first_ending_after(self, position: Int) -> Size {
  claim result <= @count
  claim every i in 0..@count { (@ranges[i].end <= position) == (i < result) }

  // Requests are mostly read from front to back, which needs no search.
  if @count == 0 or @ranges[@count - 1].end <= position { return @count }
  @ranges[..@count - 1].partition_point(range => range.end <= position)
}

// The claims above are written in terms of these definitions, which are never compiled.

pub spec fn Span.has(self, position: Int) -> Bool { @start <= position < @end }

pub spec fn RangeSet.has(self, position: Int) -> Bool {
  any i in 0..@count { @ranges[i].start <= position < @ranges[i].end }
}

pub spec fn RangeSet.has_any(self, start: Int, end: Int) -> Bool {
  any position in start..end { @has(position) }
}

pub spec fn RangeSet.touches(self, span: Span) -> Bool { @has_any(span.start - 1, span.end + 1) }

// Whether the set has all of a span, and the positions on both sides of it.
pub spec fn RangeSet.surrounds(self, span: Span) -> Bool {
  every position in span.start - 1..span.end + 1 { @has(position) }
}

pub spec fn RangeSet.capacity(self) -> Int { @ranges.size }

pub spec fn RangeSet.has_slot_for(self, span: Span) -> Bool {
  @count < @capacity() or @touches(span)
}

// Whether this is an earlier set with a span added, in a table of the same size.
pub spec fn RangeSet.is_union_of(self, earlier: RangeSet, span: Span) -> Bool {
  @capacity() == earlier.capacity() and every position: Int {
    @has(position) == (earlier.has(position) or span.has(position))
  }
}

// The same, with a span removed.
pub spec fn RangeSet.is_difference_of(self, earlier: RangeSet, span: Span) -> Bool {
  @capacity() == earlier.capacity() and every position: Int {
    @has(position) == (earlier.has(position) and not span.has(position))
  }
}

// Every position is below this.
pub const position_limit = 1 << 56

// These count positions one by one, so they don't depend on the totals that the code keeps.

pub spec fn RangeSet.members(self, start: Int, end: Int) -> Int {
  range_list(start, end).count(position => @has(position))
}

pub spec fn RangeSet.runs(self, start: Int, end: Int) -> Int {
  range_list(start, end).count(position => @has(position) and not @has(position - 1))
}

// How many positions the set would hold with a span added.
pub spec fn RangeSet.size_with(self, span: Span) -> Int {
  opaque

  range_list(0, position_limit).count(position => @has(position) or span.has(position))
}

// How many separate runs those would form.
pub spec fn RangeSet.count_with(self, span: Span) -> Int {
  opaque

  range_list(0, position_limit).count(position => @starts_run_with(span, position))
}

spec fn RangeSet.starts_run_with(self, span: Span, position: Int) -> Bool {
  (@has(position) or span.has(position)) and not (@has(position - 1) or span.has(position - 1))
}

// How many runs there would be with a span removed.
pub spec fn RangeSet.count_without(self, span: Span) -> Int {
  opaque

  range_list(0, position_limit).count(position => @starts_run_without(span, position))
}

spec fn RangeSet.starts_run_without(self, span: Span, position: Int) -> Bool {
  @has(position) and not span.has(position) and (span.has(position - 1) or not @has(position - 1))
}

// The counts of positions and of runs, with any positions added.

pub spec fn RangeSet.size_with_all(self, all: SpecSet<Int>) -> Int {
  opaque

  range_list(0, position_limit).count(position => @has(position) or all.has(position))
}

pub spec fn RangeSet.count_with_all(self, all: SpecSet<Int>) -> Int {
  opaque

  range_list(0, position_limit).count(position => @starts_run_with_all(all, position))
}

spec fn RangeSet.starts_run_with_all(self, all: SpecSet<Int>, position: Int) -> Bool {
  (@has(position) or all.has(position)) and not (@has(position - 1) or all.has(position - 1))
}

pub spec fn RangeSet.is_union_with_all(self, earlier: RangeSet, all: SpecSet<Int>) -> Bool {
  @capacity() == earlier.capacity() and every position: Int {
    @has(position) == (earlier.has(position) or all.has(position))
  }
}

pub spec fn RangeSet.lacking(self, start: Int, end: Int) -> Int {
  range_list(start, end).count(position => not @has(position))
}

// No range is empty, and each lies above all the earlier ones without touching them.
spec fn is_ordered(ranges: [Range], count: Int) -> Bool {
  count <= ranges.size and every i in 0..count {
    ranges[i].start < ranges[i].end and every j in 0..i { ranges[j].end < ranges[i].start }
  }
}

// Each range's rank is where the previous one's ranks end, and `size` is where the last one's do.
spec fn is_ranked(ranges: [Range], count: Int, size: Int) -> Bool {
  count <= ranges.size
    and (if count == 0 { size } else { ranges[0].rank }) == 0
    and every i in 0..count {
      ranges[i].rank <= ranges[i].start
        and ranges[i].end_rank() == (if i + 1 < count { ranges[i + 1].rank } else { size })
        and ranges[i].end_rank() <= size
        and every j in 0..i { ranges[j].end_rank() <= ranges[i].rank }
    }
}

spec fn Range.end_rank(self) -> Int { @rank + (@end - @start) }

// Whether a position could have this many of the set's below it, to judge by one of its ranges.
spec fn Range.allows_rank(self, position: Int, rank: Int) -> Bool {
  if position < @start { return rank <= @rank }
  if position > @end { return rank >= @end_rank() }
  rank == @rank + (position - @start)
}

// Whether the set has a position, with this many others below it.
pub spec fn RangeSet.ranks(self, position: Int, rank: Int) -> Bool {
  any i in 0..@count {
    @ranges[i].start <= position < @ranges[i].end
      and rank == @ranges[i].rank + (position - @ranges[i].start)
  }
}

// Whether a position that was below a removed span has kept its rank, and one that was above it has
// come down by the ranks that were freed.
pub spec fn RangeSet.has_closed_up(
  self,
  earlier: RangeSet,
  span: Span,
  freed: Span,
  position: Int,
) -> Bool {
  every rank: Int {
    if earlier.ranks(position, rank) and not span.has(position) {
      if position < span.start {
        rank < freed.start and @ranks(position, rank)
      } else {
        rank >= freed.end and @ranks(position, rank - freed.size())
      }
    }
  }
}

// The gap isn't empty, and lies between the ranges that its index says.
pub spec fn RangeSet.is_gap(self, gap: Gap) -> Bool {
  gap.span.start < gap.span.end
    and gap.index <= @count
    and gap.rank == (if gap.index < @count { @ranges[gap.index].rank } else { @size })
    and every i in 0..@count {
      if i < gap.index {
        @ranges[i].end <= gap.span.start
      } else {
        gap.span.end <= @ranges[i].start
      }
    }
}
