// Slow and obvious geometry, written from the brief, for the tests to compare the real code with.
import ./plane { Circle, Point }
import ./stroke { Span }

pub fn at(x: F64, y: F64) -> Point { Point { x, y } }
pub fn circle(x: F64, y: F64, radius: F64) -> Circle { Circle { center: at(x, y), radius } }

// A point's reflection is on the same ray from the center, and their distances from the center
// multiply to the square of the radius.
pub fn reflected(point: Point, rim: Circle) -> Point {
  (across, down) = (point.x - rim.center.x, point.y - rim.center.y)
  ratio = rim.radius * rim.radius / (across * across + down * down)
  at(rim.center.x + across * ratio, rim.center.y + down * ratio)
}

pub fn reflected_along(point: Point, turns: [Int], rims: [Circle]) -> Point {
  var image = point
  for turn in turns { image = reflected(image, rims[turn]) }
  image
}

// The corners of a stroke, once it has been smoothed.
pub fn path_of(span: Span) -> List<Point> {
  [first, second] = span.halves[..] else return [span.from, span.to]
  path_of(first) + path_of(second)[1..]
}

// The longer side of the box round some points.
pub fn longer_side(points: [Point]) -> F64 {
  first = points.first() else return 0.0
  var low = first, high = first
  for point in points {
    low = at(min(low.x, point.x), min(low.y, point.y))
    high = at(max(high.x, point.x), max(high.y, point.y))
  }

  max(high.x - low.x, high.y - low.y)
}

// The first two touch, and the third stands apart.
pub const three_rims: List<Circle> = [
  circle(-100.0, 0.0, 100.0),
  circle(60.0, 0.0, 60.0),
  circle(30.0, 190.0, 90.0),
]

pub type Turn = Int where 0 <= it <= 2
pub type Turns = List<Turn> where it.size <= 8

// Makes generated turns among the three rims into a route that's allowed.
pub fn without_repeats(turns: [Turn]) -> List<Int> {
  var kept = List<Int>()
  for turn in turns {
    if kept.last() != some(Int(turn)) { kept.push(turn) }
  }

  kept
}
