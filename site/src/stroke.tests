import ./model { at, circle }

fn span_of(take points: Trail) -> Span { Figure.of(Stroke { points, ink: :rain, width: 4.0 }).span }

fn corners(span: Span) -> List<Point> {
  [first, second] = span.halves[..] else return [span.from, span.to]
  corners(first) + corners(second)
}

fn is_sound(span: Span) -> Bool {
  points = corners(span)
  points.all(point => span.disk.grown_by(1e-9).holds(point))
    and points.all(point => point.distance_to_segment(span.from, span.to) <= span.bulge + 1e-9)
    and span.halves.all(half => is_sound(half))
}

test "every span holds all of its points, and a stroke keeps its ends" (steps: List<(i8, i8)>) {
  points = [at(3.0, 4.0)] + steps.map(((x, y)) => at(F64(x), F64(y))) + [at(3.0, 90.0)]
  span = span_of(points)
  expect (span.from, span.to) == (at(3.0, 4.0), at(3.0, 90.0))
  expect is_sound(span)
}

test "a ring enters a disk that its line crosses, but not one that it goes round" {
  span = span_of(ring(circle(0.0, 0.0, 100.0)))
  expect span.enters(circle(0.0, 104.0, 5.0))
  expect span.enters(circle(0.0, 0.0, 300.0))
  expect not span.enters(circle(0.0, 106.0, 5.0))
  expect not span.enters(circle(0.0, 0.0, 90.0))
}

test "a stroke is cut just where it crosses a rim, into sound pieces that join end to end" (
  steps: List<(i8, i8)>,
  place: (i8, i8, u8),
) {
  span = span_of([at(3.0, 4.0)] + steps.map(((x, y)) => at(F64(x), F64(y))) + [at(3.0, 90.0)])
  rim = circle(F64(place.0), F64(place.1), 0.5 + F64(place.2) / 2.0)
  pieces = span.cut_by(rim)
  expect (pieces[0].span.from, pieces[pieces.size - 1].span.to) == (span.from, span.to)
  for i in 1..pieces.size {
    expect pieces[i - 1].span.to == pieces[i].span.from
    expect pieces[i - 1].is_inside != pieces[i].is_inside
  }

  for piece in pieces {
    expect is_sound(piece.span)
    if piece.is_inside {
      expect corners(piece.span).all(point => rim.grown_by(1e-9).holds(point))
    } else {
      expect not piece.span.enters(rim.grown_by(-1e-9))
    }
  }

  expect pieces.sum(piece => length_of(piece.span)).is_near(length_of(span), 1e-6)
}

fn length_of(span: Span) -> F64 {
  if span.halves.is_empty() { return span.from.distance_to(span.to) }
  span.halves.sum(half => length_of(half))
}
