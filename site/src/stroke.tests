import ./model { at, circle }

fn span_of(take points: Trail) -> Span { Figure.of(Stroke { points, ink: :rain, width: 4.0 }).span }

fn corners(span: Span) -> List<Point> {
  [first, second] = span.halves[..] else return [span.from, span.to]
  corners(first) + corners(second)
}

fn is_sound(span: Span) -> Bool {
  points = corners(span)
  points.all(point => span.disk.grown_by(1e-9).holds(point))
    and points.all(point => point.distance_to_segment(span.from, span.to) <= span.bulge + 1e-9)
    and span.halves.all(half => is_sound(half))
}

test "every span holds all of its points, and a stroke keeps its ends" (steps: List<(i8, i8)>) {
  points = [at(3.0, 4.0)] + steps.map(((x, y)) => at(F64(x), F64(y))) + [at(3.0, 90.0)]
  span = span_of(points)
  expect (span.from, span.to) == (at(3.0, 4.0), at(3.0, 90.0))
  expect is_sound(span)
}

test "a ring enters a disk that its line crosses, but not one that it goes round" {
  span = span_of(ring(circle(0.0, 0.0, 100.0)))
  expect span.enters(circle(0.0, 104.0, 5.0))
  expect span.enters(circle(0.0, 0.0, 300.0))
  expect not span.enters(circle(0.0, 106.0, 5.0))
  expect not span.enters(circle(0.0, 0.0, 90.0))
}
