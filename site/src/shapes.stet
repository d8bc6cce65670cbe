// The arrangements and curves that the patterns are made of. Angles are in whole turns.
import math { pi }
import ./plane { Circle, Point }
import ./stroke { Trail }

pub fn disk(x: F64, y: F64, radius: F64) -> Circle { Circle { center: Point { x, y }, radius } }

// Equal umbrellas that touch their neighbors, starting from the top.
pub fn wreath(count: Size, distance: F64) -> List<Circle> {
  radius = distance * (pi / F64(count)).sin()
  List.filled_by(count, i => {
    Circle { center: Point.around(F64(i) / F64(count) - 0.25) * distance, radius }
  })
}

// A curl that unwinds from its center, and ends at `heading`.
pub fn spiral(center: Point, radius: F64, heading: F64) -> Trail {
  List.filled_by(61, i => {
    share = F64(i) / 60.0
    center + Point.around(heading + (share - 1.0) * 2.5) * (radius * (0.06 + 0.94 * share.pow(1.4)))
  })
}

// The headings of the gaps between the umbrellas of a wreath.
pub fn gaps(count: Size) -> List<F64> {
  List.filled_by(count, i => (F64(i) + 0.5) / F64(count) - 0.25)
}

// A round arch from rim to rim, over the gap between two umbrellas, on the left of a to b. Each
// foot is `turns` round from the gap, and the arch is `sweep` of a whole circle.
pub fn arch(a: Circle, b: Circle, turns: F64, sweep: F64) -> Trail {
  across = (b.center - a.center) / a.center.distance_to(b.center)
  from = a.center + across.times(Point.around(-turns)) * a.radius
  to = b.center - across.times(Point.around(turns)) * b.radius
  spoke = (to - from).over(Point.around(sweep) - Point { x: 1.0 })
  List.filled_by(33, i => from - spoke + spoke.times(Point.around(sweep * F64(i) / 32.0)))
}

// A ring that swells by `swell` toward each umbrella of a wreath, and dips between them.
pub fn rosette(petals: Size, radius: F64, swell: F64) -> Trail {
  List.filled_by(121, i => {
    turns = F64(i) / 120.0
    Point.around(turns - 0.25) * (radius + swell * Point.around(turns * F64(petals)).x)
  })
}

// A petal that points toward `heading`, from `base` to `tip` away from the origin.
pub fn petal(heading: F64, base: F64, tip: F64, width: F64) -> Trail {
  List.filled_by(41, i => {
    turn = Point.around(F64(i) / 40.0)
    outward = base + (tip - base) * (1.0 - turn.x) / 2.0
    Point { x: outward, y: width / 2.0 * turn.y * turn.y.abs().sqrt() }.times(Point.around(heading))
  })
}
