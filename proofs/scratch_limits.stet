// Lemmas that show that the scratch space takes whatever fits its limits.

part of scratch

pub proof fn small_span_is_taken(scratch: Scratch, limits: Limits, span: Span) {
  require scratch.has_limits(limits), scratch.used().payloads == 0
  claim if scratch.used().bytes + span.size() <= limits.bytes
      and scratch.used().ranges < limits.ranges {
    scratch.refusal_to_save(span) is none
  }

  claim if limits.payloads > 0 { scratch.refusal_to_stream(span) is none }

  ranges.size_with_span(scratch.saved, span)
  ranges.count_with_span(scratch.saved, span)
  ranges.count_with_span(scratch.payloads, span)
}

// A span that touches what's gone shares its entry, and can't cut a saved range in two.
pub proof fn gone_span_is_taken(scratch: Scratch, span: Span) {
  claim if span.is_empty() or scratch.touches_gone(span) {
    scratch.refusal_to_give_back(span) is none
  }

  ranges.count_without_span(scratch.saved, span)
  ranges.count_with_span(scratch.payloads, span)
}

// The first span to be given back takes one entry, and cuts no range if none goes on past it.
pub proof fn first_span_is_taken(scratch: Scratch, earlier: Scratch, limits: Limits, span: Span) {
  require scratch.has_limits(limits), limits.payloads > 0, scratch.has_same_payloads_as(earlier)
  require every position: Size { not earlier.has_used(position) }
  require not scratch.is_saved(span.end)
  claim scratch.refusal_to_give_back(span) is none

  ranges.count_without_span(scratch.saved, span)
  ranges.count_with_span(scratch.payloads, span)
}

pub proof fn saving_uses_little(now: Scratch, earlier: Scratch, span: Span) {
  require now.has_saved(earlier, span)
  claim now.used().bytes <= earlier.used().bytes + span.size()
  claim now.used().ranges <= earlier.used().ranges + 1

  ranges.growth_is_bounded(now.saved, earlier.saved, span)
}

pub proof fn same_places_are_judged_alike(scratch: Scratch, a: SpecSet<Int>, b: SpecSet<Int>) {
  require every position: Int { a.has(position) == b.has(position) }
  claim scratch.refusal_to_save_all(a) == scratch.refusal_to_save_all(b)
  claim scratch.payloads.count_with_all(a) == scratch.payloads.count_with_all(b)

  ranges.totals_with_same(scratch.saved, a, b)
}

// If all of a read's runs fit together, one of them can only be short of a range, and only until
// the others have joined up the ranges that they touch.
proof fn run_is_taken(now: Scratch, earlier: Scratch, all: SpecSet<Int>, run: Span) {
  require earlier.refusal_to_save_all(all) is none, now.is_saving(earlier, all)
  require run.start < run.end, not all.has(run.start - 1)
  require every position in run.start..run.end { all.has(position) }
  claim if now.saved.has_slot_for(run) or now.saved.has_joined_up(all, SpecSet()) {
    now.refusal_to_save(run) is none and now.saved.has_slot_for(run)
  }

  ranges.run_fits(now.saved, earlier.saved, all, run)
}
