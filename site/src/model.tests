// Slow and obvious geometry, written from the brief, for the tests to compare the real code with.
import ./plane { Circle, Point }
import ./route { Route }
import ./stroke { Span }

pub fn at(x: F64, y: F64) -> Point { Point { x, y } }
pub fn circle(x: F64, y: F64, radius: F64) -> Circle { Circle { center: at(x, y), radius } }

// A point's reflection is on the same ray from the center, and their distances from the center
// multiply to the square of the radius.
pub fn reflected(point: Point, rim: Circle) -> Point {
  (across, down) = (point.x - rim.center.x, point.y - rim.center.y)
  ratio = rim.radius * rim.radius / (across * across + down * down)
  at(rim.center.x + across * ratio, rim.center.y + down * ratio)
}

pub fn reflected_along(point: Point, turns: [Int], rims: [Circle]) -> Point {
  var image = point
  for turn in turns { image = reflected(image, rims[turn]) }
  image
}

// A point of ink, which knows nothing of the rest of its stroke. A mirror throws it if it's under
// that umbrella. All the mirrors so far have magnified it by `stretch`, and the throws by
// `drawn_out`.
pub data Speck { point: Point, throws: Int = 0, stretch: F64 = 1.0, drawn_out: F64 = 1.0 }

pub fn Speck.reflected_in(self, rim: Circle) -> Speck {
  ratio = (rim.radius / @point.distance_to(rim.center)).powi(2)
  Speck {
    point: reflected(@point, rim),
    throws: if ratio > 1.0 { @throws + 1 } else { @throws },
    stretch: @stretch * ratio,
    drawn_out: @drawn_out * max(ratio, 1.0),
  }
}

pub fn Speck.is_gone(self) -> Bool { @throws >= 4 }

// How far the ink reaches from the middle of a line that was drawn this many pixels wide.
pub fn Speck.radius(self, width: F64) -> F64 {
  if @is_gone() { return 0.0 }
  strength = [1.0, 1.0, 0.4, 0.16][@throws]
  max(width / 2.0 * @stretch / @drawn_out, 0.3) * strength / @drawn_out.pow(0.75)
}

// Specks at even steps along each side of a path, about `count` in all.
pub fn specks_along(path: [Point], count: Int) -> List<Speck> {
  steps = count.ceil_div(path.size - 1)
  var specks: List<Speck> = [Speck { point: path[0] }]
  for i in 1..path.size {
    for step in 1..=steps {
      specks.push(Speck { point: path[i - 1] + (path[i] - path[i - 1]) * (F64(step) / F64(steps)) })
    }
  }

  specks
}

// The mirrors that a route's formula really goes through. The point that it throws to infinity is
// under the first of them, and that one's reflection of it is the same point for the rest.
pub fn turns_of(route: Route, rims: [Circle]) -> List<Int> {
  :inverted(inversion) = route.warp else return []
  var turns = List<Int>(), pole = inversion.pole
  for _ in 0..route.depth {
    turn = rims.find_where(rim => rim.holds(pole)) else panic("a pole is under an umbrella")
    turns.push(turn)
    pole = reflected(pole, rims[turn])
  }

  turns
}

// The corners of a stroke, once it has been smoothed.
pub fn path_of(span: Span) -> List<Point> {
  [first, second] = span.halves[..] else return [span.from, span.to]
  path_of(first) + path_of(second)[1..]
}

// The longer side of the box round some points.
pub fn longer_side(points: [Point]) -> F64 {
  first = points.first() else return 0.0
  var low = first, high = first
  for point in points {
    low = at(min(low.x, point.x), min(low.y, point.y))
    high = at(max(high.x, point.x), max(high.y, point.y))
  }

  max(high.x - low.x, high.y - low.y)
}

// The first two touch, and the third stands apart.
pub const three_rims: List<Circle> = [
  circle(-100.0, 0.0, 100.0),
  circle(60.0, 0.0, 60.0),
  circle(30.0, 190.0, 90.0),
]

pub type Turn = Int where 0 <= it <= 2
pub type Turns = List<Turn> where it.size <= 8

// Makes generated turns among the three rims into a route that's allowed.
pub fn without_repeats(turns: [Turn]) -> List<Int> {
  var kept = List<Int>()
  for turn in turns {
    if kept.last() != some(Int(turn)) { kept.push(turn) }
  }

  kept
}
