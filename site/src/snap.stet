// Chooses where an umbrella ends up when it's dragged. It slides round the others, and snaps to
// them when it's close. These are only proposals, and the Layout has the last word.
import ./layout { Layout, Umbrella, greatest_radius, least_radius, square_reach }
import ./plane { Circle, Point }

// The hues of the canopies, in the order that new umbrellas take them.
const hues = [352, 42, 196, 268, 150, 18, 222, 316, 84, 174, 246, 58]

// The layout allows more overlap than this, but more would cut the chains short (see neck.stet).
const rounding = 1e-10

// A place for an umbrella, and how many others it was put against.
data Berth { rim: Circle, contacts: Int }

// Moves an umbrella as near to `center` as it can go. It snaps from up to `reach` away.
pub fn move(edit layout: Layout, index: Int, center: Point, reach: F64) {
  wanted = Circle { ..layout.umbrellas[index].rim, center }
  put(edit layout, index, settle(wanted, others_than(layout, index), reach))
}

// Resizes an umbrella. It snaps to a rim that's within `reach`, and past that it's pushed aside.
pub fn resize(edit layout: Layout, index: Int, rim: Circle, reach: F64) {
  wanted = Circle { ..rim, radius: rim.radius.clamp(least_radius, greatest_radius) }
  others = others_than(layout, index)
  if others.map(other => wanted.gap_to(other)).min() is some(gap) and gap.abs() <= reach {
    if put(edit layout, index, wanted.grown_by(gap)) { return }
  }

  put(edit layout, index, settle(wanted, others, 0.0))
}

// Gives an umbrella a new rim, and returns false if there's no room for that.
fn put(edit layout: Layout, index: Int, rim: Circle) -> ignorable Bool {
  // Rounding would change an umbrella that's snapped back, and Undo would count that as a step.
  before = layout.umbrellas[index].rim
  if rim.center.distance_to(before.center) + (rim.radius - before.radius).abs() < 1e-9 {
    return true
  }

  layout.place(index, rim)
}

// Opens a new umbrella as near to `wanted` as there's room. Returns false if it couldn't.
pub fn open(edit layout: Layout, wanted: Circle) -> ignorable Bool {
  hue = hues.first_where(it => layout.umbrellas.all(other => other.hue != it)) else return false
  if layout.add(Umbrella { rim: settle(wanted, layout.rims(), 0.0), hue }) { return true }

  // The nearest room is off the square. From halfway in, no crowd is large enough for that.
  inland = Circle { ..wanted, center: wanted.center.held_within(square_reach / 2.0) }
  layout.add(Umbrella { rim: settle(inland, layout.rims(), 0.0), hue })
}

fn others_than(layout: Layout, index: Int) -> List<Circle> {
  var others = layout.rims()
  _ = others.remove(index)
  others
}

// Of the free berths that are about as near as the nearest, this takes the one that touches most.
fn settle(wanted: Circle, others: [Circle], reach: F64) -> Circle {
  free = berths(wanted, others)
    .filter(berth => others.all(other => other.gap_to(berth.rim) >= -rounding))
  nearest = free.map(berth => berth.rim.center.distance_to(wanted.center)).min() else return wanted
  best = free
    .filter(berth => berth.rim.center.distance_to(wanted.center) <= max(nearest, reach))
    .min_by(berth => (-berth.contacts, berth.rim.center.distance_to(wanted.center)))
  best?.rim else wanted
}

// The nearest free place is always where it's wanted, or against one other, or between two.
fn berths(wanted: Circle, others: [Circle]) -> List<Berth> {
  // When the umbrella touches another, its center is on that one's orbit.
  orbits = others.map(other => Circle { ..other, radius: other.radius + wanted.radius })
  var found: List<Berth> = [Berth { rim: wanted, contacts: 0 }]
  for i, orbit in orbits {
    against = orbit.center.toward(wanted.center, orbit.radius)
    found.push(Berth { rim: Circle { ..wanted, center: against }, contacts: 1 })
    for earlier in orbits[..i] {
      for center in crossings(earlier, orbit) {
        found.push(Berth { rim: Circle { ..wanted, center }, contacts: 2 })
      }
    }
  }

  found
}

fn crossings(a: Circle, b: Circle) -> List<Point> {
  apart = a.center.distance_to(b.center)
  along = (apart * apart + a.radius * a.radius - b.radius * b.radius) / (2.0 * apart)
  aside_squared = a.radius * a.radius - along * along
  if not (aside_squared >= 0.0) { return [] }
  direction = (b.center - a.center) / apart
  offset = Point { x: along, y: aside_squared.sqrt() }
  [a.center + direction.times(offset), a.center + direction.times(offset.conjugate())]
}
