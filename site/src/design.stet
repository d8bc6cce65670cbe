// The thing that the person is making, which is what's saved and what Undo brings back.
import json { Json }
import ./layout { Layout }
import ./plane { Bounds, Point }
import ./stroke { Stroke }

// Each stroke is frozen, so that the steps of the history share it.
pub data Design is Json { layout: Layout = Layout(), strokes: List<Frozen<Stroke>> = [] }

// The box round the umbrellas and the strokes, or the middle of the square if there are none.
pub fn Design.bounds(self) -> Bounds {
  var points = @strokes.flat_map(stroke => stroke.points)
  for rim in @layout.rims() {
    corner = Point { x: rim.radius, y: rim.radius }
    points.extend([rim.center - corner, rim.center + corner])
  }

  first = points.first()
    else return Bounds { left: -500.0, top: -500.0, right: 500.0, bottom: 500.0 }
  var bounds = Bounds.at(first)
  for point in points { bounds.cover(point) }
  bounds
}
