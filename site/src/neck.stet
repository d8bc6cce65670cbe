// Limits how large the copies can be in a chain that runs toward a point where two rims touch.
//
// The pockets there shrink far more slowly than the copies in them. The nth is 1/n of a radius
// across, and its copies are nearer 1/n². So going by a pocket's size alone, the search would open
// millions that have nothing to show.
import ./layout { are_touching }
import ./plane { Circle, Point }
import ./source { Source }
import ./stroke { Figure }
import ./warp { Warp }

// Rims that touch may really be a hair apart, and then a chain ends up to this far from the point.
const leeway = 0.1

// Two umbrellas that touch. A chain between them reflects sources and other umbrellas, and none of
// those is inside `clearing`, whose center is the point of contact.
pub type Neck { first: Int, second: Int, clearing: Circle }

// The most that a copy can measure, in the square's units, and the most that its line is stretched.
pub data Reach { size: F64, stretch: F64 }

pub fn necks_of(rims: [Circle], figures: [Figure], sources: [Source]) -> List<Neck> {
  var found = List<Neck>()
  for second, rim in rims {
    for first in 0..second {
      if not are_touching(rims[first], rim) { continue }
      center = rim.center.toward(rims[first].center, rim.radius)
      var radius = max(rim.radius, rims[first].radius)
      for i, other in rims {
        if i == first or i == second { continue }
        radius = min(radius, center.distance_to(other.center) - other.radius)
      }

      for source in sources {
        if not (source.is_outside[first] or source.is_outside[second]) { continue }
        while radius > leeway and source.may_enter(figures, Circle { center, radius }) {
          radius /= 2.0
        }
      }

      found.push(Neck { first, second, clearing: Circle { center, radius } })
    }
  }

  found
}

pub fn Neck.joins(self, a: Int, b: Int) -> Bool { (min(a, b), max(a, b)) == (@first, @second) }

// The limits on every copy in a pocket of this chain. It's none for one too shallow to have any.
//
// A warp takes whatever is at least `room` from its pole to within power / room of its focus. Each
// further turn in these two umbrellas lessens the power, and brings the pole nearer to the point of
// contact, so the same holds all the way down.
pub fn Neck.reach(self, pocket: Warp) -> Reach? {
  :inverted(it) = pocket else return none
  room = @clearing.radius - leeway - it.pole.distance_to(@clearing.center)
  if room <= 0.0 { return none }
  Reach { size: 2.0 * it.power.length() / room, stretch: it.power.length() / (room * room) }
}

// How many reflections the search goes to. Rims that overlap by the layout's hair have a chain that
// turns back on itself after some 3,800, and its pockets then no longer nest. Those that have been
// snapped together overlap by far less.
pub fn deepest_among(rims: [Circle]) -> Size {
  claim result == 100_000 or result == 2000
  claim result == 100_000 or any later in 0..rims.size {
    any earlier in 0..later { rims[earlier].gap_to(rims[later]) < -1e-10 }
  }

  for later, rim in rims {
    for earlier in 0..later {
      if rims[earlier].gap_to(rim) < -1e-10 { return 2000 }
    }
  }

  100_000
}
