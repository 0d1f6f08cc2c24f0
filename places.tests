fn Places.runs(self) -> List<(Int, Int)> {
  var rest = self, runs = List<(Int, Int)>()
  while rest.next_run() is some(run) { runs.push((run.start, run.end)) }
  runs
}

fn listing(spans: [(Size, Size)]) -> Places {
  var places = Places.empty()
  for (start, end) in spans { places.add(Span { start, end }) }
  places
}

test "spans that touch, overlap or repeat make one run, in whatever order they're listed" {
  expect listing([]).runs().is_empty()
  expect listing([(4, 6), (0, 2), (1, 5)]).runs() == [(0, 6)]
  expect listing([(9, 10), (2, 8), (3, 4), (9, 10), (0, 2)]).runs() == [(0, 8), (9, 10)]
}

test "a window has the pieces that start in it, and cuts the last one short" {
  by_place = [
    Piece { at: 6, span: Span { start: 0, end: 4 } },
    Piece { at: 2, span: Span { start: 8, end: 8 } },
    Piece { at: 0, span: Span { start: 10, end: 12 } },
    Piece { at: 2, span: Span { start: 20, end: 24 } },
  ]

  window = Span { start: 2, end: 8 }
  expect listing([]).with_window(by_place, window).runs() == [(0, 2), (20, 24)]
  expect listing([(30, 31), (5, 6), (19, 20)]).with_window(by_place, window).runs()
    == [(0, 2), (5, 6), (19, 24), (30, 31)]
}
