// Lists the places on the rack that a piece could be cut from.

import ./queue { Want }
import ./reach { has_wood }
import ./reserve
import ./span { Distance, Span }
import ./stock { Run, are_in_order }

// One way to cut a piece: from this run, starting `margin` into it.
pub data Way { run: Run, margin: Distance, cuts_into_neighbor: Bool = false }
  where margin <= run.span.length()

pub fn Way.past_margin(self) -> Run {
  Run { ..@run, span: Span { ..@run.span, start: @run.span.start + @margin } }
}

// The blade reaches across a flaw that's narrower than itself. So a piece that starts just past one
// costs some wood from the run before it, its neighbor.
pub data Ways {
  // These take nothing from the neighbor, since they leave a margin for the blade if it needs one.
  spaced: List<Way>,
  // These leave no margin, and cut into the neighbor.
  into_neighbor: List<Way>,
}

// Returns the ways to cut one piece of `want`, less those that take wood which a longer piece has
// to have. `wants` are all of its material.
pub fn Ways.to_cut(want: Want, runs: [Run], wants: [Want], kerf: Distance) -> Ways {
  proved require are_in_order(runs)
  claim every way in result.spaced { is_way_for(want, way, runs, kerf) }
  claim every way in result.into_neighbor { is_way_for(want, way, runs, kerf) }
  claim if has_wood(runs, want.material, want.length) {
    result.spaced.size + result.into_neighbor.size > 0
  }

  labels = reserve.labels_of(runs, want.material)
  scarce = reserve.scarce_lengths(labels, wants, want.length)
  var spaced = List<Way>(), into_neighbor = List<Way>()
  spaced.reserve(labels.size)
  for done, label in labels {
    invariant every way in spaced { is_way_for(want, way, runs, kerf) }
    invariant every way in into_neighbor { is_way_for(want, way, runs, kerf) }
    invariant spaced.size + into_neighbor.size > 0 or every passed in labels[..done] {
      every run in passed {
        not reserve.may_cut(want.length, run.span, passed, kerf, scarce)
      }
    }

    for at, run in label {
      invariant every way in spaced { is_way_for(want, way, runs, kerf) }
      invariant spaced.size + into_neighbor.size > 0
        or (every passed in labels[..done] {
          every other in passed {
            not reserve.may_cut(want.length, other.span, passed, kerf, scarce)
          }
        }
          and every other in label[..at] {
            not reserve.may_cut(want.length, other.span, label, kerf, scarce)
          })

      past_blade = if label.get(at - 1) is some(before) {
        run.span.past(before.span, kerf)
      } else {
        run.span
      }

      if reserve.may_cut(want.length, past_blade, label, kerf, scarce) {
        spaced.push(Way { run, margin: past_blade.start - run.span.start })
      }

      if past_blade != run.span and reserve.may_cut(want.length, run.span, label, kerf, scarce) {
        into_neighbor.push(Way { run, margin: 0, cuts_into_neighbor: true })
      }
    }
  }

  Ways { spaced, into_neighbor }
}

pub spec fn is_way_for(want: Want, way: Way, runs: [Run], kerf: Int) -> Bool {
  runs.has(way.run)
    and way.run.wood.material == want.material
    and way.margin + want.length <= way.run.span.end - way.run.span.start
    and way.margin <= if way.run.span.start == 0 { 0 } else { kerf }
}
