fn span(start: Distance, end: Distance) -> Span { Span { start, end } }

test "spans that only touch avoid each other" {
  expect span(0, 5).avoids(span(5, 9)) and span(5, 9).avoids(span(0, 5))
  expect not span(0, 6).avoids(span(5, 9)) and not span(6, 7).avoids(span(5, 9))
}

test "flaws may be unsorted, nested or outside the span" {
  flaws = [span(70, 80), span(0, 15), span(30, 50), span(35, 40), span(200, 210)]
  expect span(10, 100).clear_runs(flaws) == [span(15, 30), span(50, 70), span(80, 100)]
  expect span(32, 48).clear_runs(flaws).is_empty()
}

type Small = Int where 0 <= it <= 20

test "the runs are all of the clear wood, unbroken" (start: Small, marks: List<(Small, Small)>) {
  flaws = marks.map(((at, size)) => span(2 * at, 2 * at + 1 + size / 4))
  runs = span(start, start + 20).clear_runs(flaws)
  for at in 0..50 {
    is_clear = start <= at < start + 20 and not flaws.any(flaw => flaw.start <= at < flaw.end)
    expect runs.any(run => run.start <= at < run.end) == is_clear
  }

  for i in 1..runs.size { expect runs[i - 1].end < runs[i].start }
}

test "what's left of a span beside another is the wood that's at least the gap away" (
  start: Small,
  other_start: Small,
  gap: Small,
) {
  (whole, other) = (span(start, start + 6), span(other_start, other_start + 3))
  (ahead, past) = (whole.ahead_of(other, gap), whole.past(other, gap))
  for at in start..start + 6 {
    expect (ahead.start <= at < ahead.end) == (at < other.start - gap)
    expect (past.start <= at < past.end) == (at >= other.end + gap)
  }

  expect whole.contains(ahead) and whole.contains(past)
}
