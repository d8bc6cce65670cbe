// Finds room for a new umbrella where it covers none of the strokes.
import math { tau }
import ./design { Design }
import ./layout { Layout, least_radius, square_reach }
import ./plane { Circle, Point }
import ./snap
import ./stroke { Figure, figures_of }

// The bare pavement that's left between the rim and any ink, as a share of the radius.
const margin = 0.05

// The layout with one more umbrella, about as near to `wanted` as the strokes and the other
// umbrellas allow. It's only smaller if the square has no room for that size, and the answer is
// none if there's no room at all.
pub fn with_umbrella(design: Design, wanted: Circle) -> Layout? {
  figures = figures_of(design.strokes)
  var rim = wanted
  loop {
    for center in places_round(rim) {
      var layout = copy design.layout
      if not snap.open(edit layout, Circle { ..rim, center }) { continue }
      opened = layout.umbrellas[layout.umbrellas.size - 1].rim
      if not figures.value.any(figure => covers(opened, figure)) { return layout }
    }

    if rim.radius <= least_radius { return none }
    rim.radius = max(rim.radius / 4.0, least_radius)
  }
}

fn covers(rim: Circle, figure: Figure) -> Bool {
  figure.span.enters(rim.grown_by(figure.width / 2.0 + margin * rim.radius))
}

// The rim's center, and then rings round it that grow wider and coarser until they pass the
// square's furthest corner.
fn places_round(rim: Circle) -> List<Point> {
  var places: List<Point> = [rim.center], distance = 0.0
  while distance < 3.0 * square_reach {
    step = max(rim.radius / 3.0, distance / 10.0)
    distance += step
    count = (tau * distance / step).to_int() else panic("a ring has under a hundred places")
    for i in 0..count {
      place = rim.center + Point.around(F64(i) / F64(count)) * distance
      if place == place.held_within(square_reach) { places.push(place) }
    }
  }

  places
}
