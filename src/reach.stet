// Says whether the rack has wood for a piece.

import ./board { Material }
import ./span { Distance, Length }
import ./stock { Run }

pub spec fn has_wood(runs: [Run], material: Material, length: Int) -> Bool {
  any run in runs {
    run.wood.material == material and length <= run.span.end - run.span.start
  }
}

// The longest piece that the rack could give of each material.
pub type Reach { longest: Map<Material, Distance> }

pub spec fn Reach.is_of(self, runs: [Run]) -> Bool {
  every material: Material {
    every length: Length {
      @covers(material, length) == has_wood(runs, material, length)
    }
  }
}

pub fn Reach.of(runs: [Run]) -> Reach {
  claim result.is_of(runs)

  var longest = Map<Material, Distance>()
  for at, run in runs {
    invariant every material: Material {
      every needed: Length {
        (longest.get(material) is some(most) and most >= needed)
          == has_wood(runs[..at], material, needed)
      }
    }

    edit length = longest.get_or_insert(run.wood.material, 0)
    length = max(length, run.span.length())
  }

  Reach { longest }
}

pub fn Reach.covers(self, material: Material, length: Length) -> Bool {
  @longest.get(material) is some(longest) and longest >= length
}
