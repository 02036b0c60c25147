// Chooses which piece to cut next, and from which wood. No plan is kept between calls, so there's
// none to repair when a customer arrives or a split turns up.

import ./board { LineId }
import ./forecast { Forecast, Saw, best_of, try_ways }
import ./queue { Queue, Want }
import ./reach { Reach, has_wood }
import ./span { Length }
import ./stock { Run, are_in_order }
import ./supply { Supply }
import ./way { Ways, is_way_for }

// How many waiting pieces of a material are looked at when its wood is chosen. This bounds the time
// that a call takes, and not the queue.
const pieces_in_view = 256

pub data Choice {
  want: Want,
  // The piece is cut from the start of this.
  run: Run,
  // Every forecast that was weighed, including those for other wood and other lines.
  forecasts: List<Forecast>,
}

// Returns none if there's no wood for any order whose turn it may be.
pub fn choose(saw: Saw, queue: Queue, runs: [Run], reach: Reach, stop: Length?) -> Choice? {
  proved require are_in_order(runs) and reach.is_of(runs)

  claim if result is some(Choice { want, run, .. }) {
    queue.may_serve(want.line, reach)
      and queue.was_ordered(want.line, run.wood.material, want.length)
      and lies_in(run, runs, saw.kerf)
      and want.length <= run.span.length()
  }

  // An order behind a shortage passes nobody who has wood.
  claim if result is some(Choice { want, .. }) {
    is_behind_shortage = any line: LineId {
      line.order < want.line.order
        and queue.is_owed_to(line)
        and not queue.orders[line.order - 1].agrees_to_wait
        and not reach.covers(queue.line(line).material, queue.line(line).length)
    }

    not is_behind_shortage or every line: LineId {
      if line.order < want.line.order and queue.is_owed_to(line) {
        not reach.covers(queue.line(line).material, queue.line(line).length)
      }
    }
  }

  claim if result is none {
    every line: LineId {
      if queue.may_serve(line, reach) {
        not has_wood(runs, queue.line(line).material, queue.line(line).length)
      }
    }
  }

  // Only a customer who doesn't agree to wait can hold up a line that has wood.
  claim if result is none and queue.do_all_agree() {
    every line: LineId {
      if queue.is_owed_to(line) {
        not has_wood(runs, queue.line(line).material, queue.line(line).length)
      }
    }
  }

  owed = queue.wants()
  cuttable = owed.filter(want => reach.covers(want.material, want.length))
  first = try cuttable.first()
  prove every at, order in queue.orders[..first.line.order - 1] {
    every index, line in order.lines {
      if line.owed > 0 and not order.is_canceled {
        queue.is_owed_to(LineId { order: at + 1, index })
          and not reach.covers(line.material, line.length)
      }
    }
  }

  if not queue.may_serve(first.line, reach) { return none }

  last_order = last_to_go_ahead(queue, reach, owed, first)
  at_stop = keeping_stop(queue, reach, cuttable, stop, last_order)

  // Two lines that would save moving the stop are tried before the one that's first in the queue.
  var forecasts = List<Forecast>()
  for candidate in [at_stop, least_shared(cuttable, first.line.order), first] {
    want = candidate else continue
    tried = try_wood(saw, want, cuttable, runs)
    best = best_of(tried) else continue
    run = best.way.past_margin()

    // When wood is short, a piece that went ahead might take what an earlier or longer one needs.
    is_settled = want == first or best.has_wood_for_all()
    forecasts.append(tried)
    if is_settled { return Choice { want, run, forecasts } }
  }

  none
}

// It's one of the runs, less at most a blade's width at a start that needs a trim anyway.
pub spec fn lies_in(run: Run, runs: [Run], kerf: Int) -> Bool {
  any whole in runs {
    whole.wood == run.wood
      and whole.span.end == run.span.end
      and 0 <= run.span.start - whole.span.start <= if whole.span.start == 0 { 0 } else { kerf }
  }
}

// Returns the last order whose lines may be cut ahead of `first`. None goes ahead past a shortage,
// since that would use up the short order's limit, and stop the saw before those who were passed.
// The order that `first` is in passes nobody, so it's always included.
inline fn last_to_go_ahead(queue: Queue, reach: Reach, owed: [Want], first: Want) -> Int {
  shortage = owed.first_where(want => {
    not reach.covers(want.material, want.length) and not queue.agrees_to_wait(want.line.order)
  })

  max(first.line.order, shortage?.line.order else queue.orders.size)
}

// Returns the earliest want, up to `last_order`, that can be cut with the stop where it is. It has
// to be allowed all of its pieces now, or the stop would come back to this length anyway.
fn keeping_stop(
  queue: Queue,
  reach: Reach,
  cuttable: [Want],
  stop: Length?,
  last_order: Int,
) -> Want? {
  claim if result is some(found) {
    cuttable.has(found)
      and found.line.order <= last_order
      and queue.may_serve(found.line, reach, found.count)
  }

  want = try cuttable.first_where(want => want.length == stop and want.line.order <= last_order)
  if queue.may_serve(want.line, reach, want.count) { want } else { none }
}

// Returns the want of this order whose length is needed again latest, or never. The order then ends
// with the stop where a following one wants it, and nobody is overtaken.
fn least_shared(cuttable: [Want], order: Int) -> Want? {
  claim if result is some(found) { cuttable.has(found) and found.line.order == order }

  own = cuttable.filter(want => want.line.order == order)
  if own.size == 1 { return own[0] }

  var next_use = Map<Length, Size>()
  for at, want in reverse cuttable {
    if want.line.order != order { next_use[want.length] = at }
  }

  own.max_by(want => (next_use.get(want.length) else cuttable.size, want.length))
}

// Returns the forecasts for cutting a piece of `want` next. There are none if it's too far back to
// be in view.
fn try_wood(saw: Saw, want: Want, cuttable: [Want], runs: [Run]) -> List<Forecast> {
  proved require are_in_order(runs)
  claim every forecast in result { is_way_for(want, forecast.way, runs, saw.kerf) }
  claim if cuttable.first() == want
      and want.count >= 1
      and has_wood(runs, want.material, want.length) {
    not result.is_empty()
  }

  same_material = cuttable.filter(other => other.material == want.material)
  pieces = next_pieces(same_material)
  chosen = pieces.find(want) else return []
  waiting = pieces.map(piece => piece.length)

  ways = Ways.to_cut(want, runs, same_material, saw.kerf)
  supply = Supply.new(saw, want.material, runs, waiting.min() else want.length)
  spaced = try_ways(supply, ways.spaced, waiting, chosen)
  if spaced.any(forecast => forecast.has_wood_for_all()) { return spaced }

  // Somebody goes short, perhaps for lack of the margin that was left for the blade. Cutting into
  // a neighbor instead is a last resort, so it's only for the first piece, which has to be cut now.
  // A piece that would go ahead can wait for its turn.
  if cuttable.first() != want { return spaced }
  spaced + try_ways(supply, ways.into_neighbor, waiting, chosen)
}

// Returns the wants in order, each repeated for every piece that it's owed.
fn next_pieces(wants: [Want]) -> List<Want> {
  claim if wants.first() is some(first) and first.count >= 1 { result.first() == first }

  var pieces = List<Want>()
  for want in wants {
    pieces.grow_by(min(want.count, pieces_in_view - pieces.size), want)
  }

  pieces
}
