// The thing that the person is making, which is what's saved and what Undo brings back.
import json { Json }
import ./layout { Layout }
import ./plane { Bounds, Circle, Point }
import ./stroke { Stroke }
import ./warp { Warp }

// Each stroke is frozen, so that the steps of the history share it.
pub data Design is Json { layout: Layout = Layout(), strokes: List<Frozen<Stroke>> = [] }

// The whole design: its umbrellas, its strokes, and each stroke's reflection in a single umbrella,
// unless any of that strays far from the rest.
pub fn Design.bounds(self) -> Bounds {
  var bounds = @plain_bounds()
  limit = bounds.grown_by(max(bounds.width(), bounds.height()))
  rims = @layout.rims()
  for stroke in @strokes {
    path = stroke.path()
    for rim in rims {
      extremes = thrown_extremes(path, rim) else continue
      if not extremes.all(point => limit.holds(point)) { continue }
      for point in extremes { bounds.cover(point) }
    }
  }

  bounds
}

// Some points of a path's reflection, among which are the furthest each way of all that's thrown
// out of the umbrella. It's none if the path runs through the center, and so is thrown without end.
fn thrown_extremes(path: [Point], rim: Circle) -> List<Point>? {
  mirror = Warp.mirror(rim)
  var extremes = List<Point>()
  for i in 1..path.size {
    (from, to) = (path[i - 1], path[i])
    nearest = rim.center.distance_to_segment(from, to)
    if nearest >= rim.radius { continue }
    if nearest < 1e-9 { return none }
    extremes.extend([mirror.apply(from), mirror.apply(to)])

    // A straight line becomes an arc, which may bulge past its ends. The arc runs along an axis
    // where the ray from the center makes equal angles with that axis and the line.
    along = to - from
    for axis in [Point { x: 1.0 }, Point { x: -1.0 }, Point { y: 1.0 }, Point { y: -1.0 }] {
      between = along + axis * along.length()
      share = (rim.center - from).dot(between) / along.dot(between)
      if 0.0 < share < 1.0 { extremes.push(mirror.apply(from + along * share)) }
    }
  }

  extremes
}

// The box round the umbrellas and the strokes, or the middle of the square if there are none.
fn Design.plain_bounds(self) -> Bounds {
  var points = @strokes.flat_map(stroke => stroke.points)
  for rim in @layout.rims() {
    corner = Point { x: rim.radius, y: rim.radius }
    points.extend([rim.center - corner, rim.center + corner])
  }

  first = points.first()
    else return Bounds { left: -500.0, top: -500.0, right: 500.0, bottom: 500.0 }
  var bounds = Bounds.at(first)
  for point in points { bounds.cover(point) }
  bounds
}
