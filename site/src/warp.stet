// What a run of round mirrors does to the plane.
//
// However many mirrors there are, the result is always one inversion, which is then turned and
// moved. So a copy that's a hundred reflections deep costs no more to draw than the first.
import ./plane { Circle, Point }

// As complex numbers, this takes z to focus + power / (z - pole), with the divisor conjugated if
// `flips`. The pole is thrown to infinity, and distant marks land near the focus.
pub data Inversion { pole: Point, focus: Point, power: Point, flips: Bool }

pub type Warp = unchanged | inverted(Inversion)

// The warp of a single mirror, which swaps the inside of its rim with the outside.
pub fn Warp.mirror(rim: Circle) -> Warp {
  power = Point { x: rim.radius * rim.radius }
  :inverted(Inversion { pole: rim.center, focus: rim.center, power, flips: true })
}

fn Inversion.facing(self, point: Point) -> Point {
  if @flips { point.conjugate() } else { point }
}

pub fn Warp.apply(self, point: Point) -> Point {
  :inverted(it) = self else return point
  it.focus + it.power.over(it.facing(point - it.pole))
}

// This warp and then the next. It divides by zero if they meet in the same mirror, so use a Route,
// which can't.
pub fn Warp.then(self, next: Warp) -> Warp {
  :inverted(first) = self else return next
  :inverted(second) = next else return self
  offset = first.focus - second.pole
  shift = first.power.over(offset)
  :inverted(Inversion {
    pole: first.pole - first.facing(shift),
    focus: next.apply(first.focus),
    power: second.power.times(second.facing(shift.over(offset))) * -1.0,
    flips: first.flips != second.flips,
  })
}

pub fn Warp.undone(self) -> Warp {
  :inverted(it) = self else return self
  :inverted(Inversion { ..it, pole: it.focus, focus: it.pole, power: it.facing(it.power) })
}

// Where a disk goes. It's none if the disk holds the pole, and so is turned inside out, or so
// nearly does that the image would be too large for rounding to leave its rim in the right place.
pub fn Warp.image(self, disk: Circle) -> Circle? {
  :inverted(it) = self else return disk
  offset = it.facing(disk.center - it.pole)
  room = offset.dot(offset) - disk.radius * disk.radius
  if room <= offset.dot(offset) * 1e-9 { return none }
  Circle {
    center: it.focus + it.power.times(offset.conjugate()) / room,
    radius: it.power.length() * disk.radius / room,
  }
}

// How many times longer a tiny mark at this point becomes.
pub fn Warp.stretch_at(self, point: Point) -> F64 {
  @most_stretch(Circle { center: point, radius: 0.0 })
}

// The greatest stretch anywhere in a disk, which is infinite if that holds the pole.
pub fn Warp.most_stretch(self, disk: Circle) -> F64 {
  :inverted(it) = self else return 1.0
  nearest = max(disk.center.distance_to(it.pole) - disk.radius, 0.0)
  it.power.length() / (nearest * nearest)
}

// How much a straight line across the disk can curve. The middle of its image is at most this share
// of the image's radius from where a straight line would be.
pub fn Warp.bend(self, disk: Circle) -> F64 {
  :inverted(it) = self else return 0.0
  disk.radius / disk.center.distance_to(it.pole)
}

// Whether the pole is between two points, or near enough that they're a right angle apart as it
// sees them. The line between them is then thrown the long way round, so their images can't be
// joined.
pub fn Warp.separates(self, a: Point, b: Point) -> Bool {
  // That's so whenever the line from one to the other runs through the pole.
  claim if self is :inverted(inversion) and is_boxed_in(inversion.pole, a, b) { result }

  :inverted(it) = self else return false
  (a.x - it.pole.x) * (b.x - it.pole.x) + (a.y - it.pole.y) * (b.y - it.pole.y) <= 0.0
}

// Whether a point is in the box that has these two corners, as all of the line between them is.
// Ink is never nearly as far out as the limit here.
pub spec fn is_boxed_in(point: Point, a: Point, b: Point) -> Bool {
  (a.x <= point.x <= b.x or b.x <= point.x <= a.x)
    and (a.y <= point.y <= b.y or b.y <= point.y <= a.y)
    and a.x.abs() <= 1e9
    and a.y.abs() <= 1e9
    and b.x.abs() <= 1e9
    and b.y.abs() <= 1e9
}
