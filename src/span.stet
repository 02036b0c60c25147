// Lengths and stretches of wood, in whole units of the caller's choosing.

pub type Length = Int where it >= 1
pub type Distance = Int where it >= 0

// The wood from `start` up to `end`. Two spans that only touch share no wood.
pub data Span { start: Distance, end: Distance } where start <= end

pub fn Span.length(self) -> Distance { @end - @start }

pub fn Span.contains(self, other: Span) -> Bool { @start <= other.start and other.end <= @end }

pub fn Span.avoids(self, other: Span) -> Bool { @end <= other.start or other.end <= @start }

// Returns the part of this span that ends at least `gap` before the other starts. It may be empty.
pub fn Span.ahead_of(self, other: Span, gap: Distance) -> Span {
  Span { ..self, end: (other.start - gap).clamp(@start, @end) }
}

// Returns the part of this span that starts at least `gap` after the other ends. It may be empty.
pub fn Span.past(self, other: Span, gap: Distance) -> Span {
  Span { ..self, start: max(@start, other.end + min(gap, @end - other.end)) }
}

// Somewhere in this span, there's this much wood with no flaw.
pub spec fn Span.has_clear(self, flaws: [Span], length: Int) -> Bool {
  opaque
  any start: Int {
    @start <= start and start + length <= @end and misses(flaws, start, start + length)
  }
}

pub spec fn misses(flaws: [Span], start: Int, end: Int) -> Bool {
  every flaw in flaws { flaw.end <= start or end <= flaw.start }
}

pub proof fn all_clear_without_flaws(span: Span, flaws: [Span]) {
  require flaws.is_empty()
  claim every length: Length { span.has_clear(flaws, length) == (length <= span.length()) }

  prove misses(flaws, span.start, span.end)
}

// Returns the stretches of this span that lie between the flaws, in order. The flaws may be in any
// order, overlap each other, or lie outside the span.
pub fn Span.clear_runs(self, flaws: [Span]) -> List<Span> {
  claim every run in result { @contains(run) and run.start < run.end }
  claim every run in result {
    every flaw in flaws { run.avoids(flaw) }
  }

  claim every run in result {
    run.start == @start or any flaw in flaws { flaw.end == run.start }
  }

  claim every at in 1..result.size { result[at - 1].end <= result[at].start }

  // No clear wood is overlooked.
  claim every length: Length {
    @has_clear(flaws, length) == any run in result { length <= run.end - run.start }
  }

  in_order = flaws.sorted_by(flaw => flaw.start)
  var runs = List<Span>(), start = @start
  for at, flaw in in_order {
    invariant every passed in in_order[..at] { passed.end <= start }
    invariant every from: Int {
      every to: Int {
        if @start <= from < to <= @end and from < start and misses(flaws, from, to) {
          any run in runs { run.start <= from and to <= run.end }
        }
      }
    }

    end = min(flaw.start, @end)
    if start < end { runs.push(Span { start, end }) }
    start = max(start, flaw.end)
  }

  if start < @end { runs.push(Span { start, end: @end }) }
  prove every run in runs { misses(flaws, run.start, run.end) }
  runs
}
