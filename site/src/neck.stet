// Limits how large the copies can be in a chain that runs toward a point where two rims touch.
//
// The pockets there shrink far more slowly than the copies in them. The nth is 1/n of a radius
// across, and its copies are nearer 1/n². So going by a pocket's size alone, the search would open
// millions that have nothing to show.
import ./contact { Contact, contacts_among }
import ./plane { Circle, Point }
import ./source { Source }
import ./stroke { Figure }
import ./warp { Warp }

// Rims that touch may really be a hair apart, and then a chain ends up to this far from the point.
const leeway = 0.1

// Two umbrellas that touch at `point`. Each source that a chain between them can reflect stays at
// least its own clearance from there. They and the other umbrellas all stay `least_clearance` away.
pub type Neck { first: Int, second: Int, point: Point, clearances: List<F64>, least_clearance: F64 }

// A disk that holds a copy, and the most that its line is stretched.
pub data Reach { disk: Circle, stretch: F64 }

pub fn necks_of(rims: [Circle], figures: [Figure], sources: [Source]) -> List<Neck> {
  contacts_among(rims).map(contact => neck_at(contact, rims, figures, sources))
}

fn neck_at(contact: Contact, rims: [Circle], figures: [Figure], sources: [Source]) -> Neck {
  Contact { first, second, point } = contact
  var clearances = List.filled(sources.size, 0.0), least_clearance = F64.infinity()
  for i, source in sources {
    if source.shrunk[first] is none and source.shrunk[second] is none { continue }
    var disk = Circle { center: point, radius: rims[second].radius }
    while disk.radius > leeway and source.may_enter(figures, disk) { disk.radius /= 2.0 }
    clearances[i] = disk.radius
    least_clearance = min(least_clearance, disk.radius)
  }

  for i, other in rims {
    if i == first or i == second { continue }
    least_clearance = min(least_clearance, point.distance_to(other.center) - other.radius)
  }

  Neck { first, second, point, clearances, least_clearance }
}

pub fn Neck.joins(self, a: Int, b: Int) -> Bool { (min(a, b), max(a, b)) == (@first, @second) }

// How far a pocket's pole is from the point of contact. The deeper in this chain, the nearer.
fn Neck.distance_to(self, pocket: Warp) -> F64 {
  if pocket is :inverted(it) { it.pole.distance_to(@point) } else { F64.infinity() }
}

pub fn nearest_neck(necks: [Neck], pocket: Warp) -> Int? {
  var nearest: Int? = none, least = F64.infinity()
  for index, neck in necks {
    distance = neck.distance_to(pocket)
    if distance < least { (nearest, least) = (index, distance) }
  }

  nearest
}

// The limits on one source's copy in a pocket. It's none if the pocket isn't deep enough for any.
pub fn Neck.source_reach(self, source: Int, pocket: Warp) -> Reach? {
  @reach(@clearances[source], pocket)
}

// Each further turn in these two umbrellas lessens a warp's power, and brings its pole nearer. So
// no copy in the rest of the chain is wider than this disk or stretched more, though it's
// elsewhere.
pub fn Neck.chain_reach(self, pocket: Warp) -> Reach? { @reach(@least_clearance, pocket) }

// A warp takes whatever is at least `room` from its pole to within power / room of its focus.
fn Neck.reach(self, clearance: F64, pocket: Warp) -> Reach? {
  :inverted(it) = pocket else return none
  room = clearance - leeway - @distance_to(pocket)
  if room <= 0.0 { return none }
  radius = it.power.length() / room
  Reach { disk: Circle { center: it.focus, radius }, stretch: radius / room }
}

// How many reflections the search goes to. Rims that overlap by the layout's hair have a chain that
// turns back on itself after some 3,800, and its pockets then no longer nest. Those that have been
// snapped together overlap by far less.
pub fn deepest_among(rims: [Circle]) -> Size {
  claim result == 100_000 or result == 2000
  claim result == 100_000 or any later in 0..rims.size {
    any earlier in 0..later { rims[earlier].gap_to(rims[later]) < -1e-10 }
  }

  for later, rim in rims {
    for earlier in 0..later {
      if rims[earlier].gap_to(rim) < -1e-10 { return 2000 }
    }
  }

  100_000
}
