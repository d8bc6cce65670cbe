import ./model {
  Turns, at, circle, longer_side, path_of, reflected_along, three_rims, without_repeats,
}
import ./samples { whole_square }
import ./stroke { Stroke, Trail }

// For a stroke that's all thrown alike, at the turns with which `route` begins.
fn trace(figure: Figure, route: Route, throws: Route, frame: Frame) -> List<Dash> {
  trace_strands(figure, [Strand { span: figure.span, throws }], route, frame)
}

fn traced(take points: Trail, route: Route, throws: Route = Route.direct()) -> List<Dash> {
  trace(Figure.of(Stroke { points, ink: :rain, width: 8.0 }), route, throws, whole_square)
}

fn in_unit_mirror(take points: Trail) -> List<Dash> {
  route = Route.through([circle(0.0, 0.0, 100.0)], 0)
  traced(points, route, throws: route)
}

fn count_breaks(dashes: [Dash]) -> Int {
  var breaks = 0
  for i in 1..dashes.size {
    if dashes[i - 1].to != dashes[i].from { breaks += 1 }
  }

  breaks
}

fn middle(dash: Dash) -> Point { dash.from.center.halfway_to(dash.to.center) }

test "a straight line that misses the center becomes an arc of a circle through it" {
  dashes = in_unit_mirror([at(200.0, -200.0), at(200.0, 200.0)])
  expect dashes[0].from.center == at(525.0, 375.0)
  expect dashes[dashes.size - 1].to.center == at(525.0, 425.0)
  expect count_breaks(dashes) == 0
  expect dashes.all(dash => middle(dash).distance_to(at(525.0, 400.0)).is_near(25.0, 0.25))
  expect visible_size(dashes, whole_square) == 50.0

  // The ends are shrunk to an eighth, and so is the line's width there.
  expect dashes[0].from.radius.is_near(0.5, 1e-9)
}

test "a ring stays round, and a smaller copy of it takes fewer dashes" {
  points = stroke.ring(circle(250.0, 0.0, 50.0))
  (whole, shrunk) = (traced(points, Route.direct()), in_unit_mirror(points))
  expect whole.all(dash => middle(dash).distance_to(at(750.0, 400.0)).is_near(50.0, 0.3))

  // The ring runs from 200 to 300, so its copy runs from 50 to 33.33.
  expect shrunk.all(dash => middle(dash).distance_to(at(541.667, 400.0)).is_near(8.333, 0.3))
  expect 8 <= shrunk.size < whole.size
}

// The radius of a line where it has been thrown, but not magnified.
fn radius_after(throws: Int) -> F64 {
  // The first umbrella leaves its own rim alone, and so does the second, which touches it there.
  var route = Route.direct()
  for throw in 0..throws {
    route = route.then(Route.through(three_rims, throw % 2)) else panic("a repeat")
  }

  dashes = traced([at(0.0, 0.0), at(-1.0, 0.0)], route, throws: route)
  dashes[0].from.radius
}

test "ink keeps its width for one throw, and two fifths of what's left at each of the next two" {
  for throws, share in [1.0, 1.0, 0.4, 0.16] {
    expect radius_after(throws).is_near(4.0 * share, 1e-9)
  }
}

test "a stroke through the center is split in two, and each half runs off the picture" {
  // The center is between two points, then on one, and then on several.
  lines: List<Trail> = [
    [at(-50.0, 0.0), at(50.0, 0.0)],
    [at(-50.0, 0.0), at(0.0, 0.0), at(50.0, 0.0)],
    [at(-50.0, 0.0), at(0.0, 0.0), at(0.0, 0.0), at(0.0, 0.0), at(50.0, 0.0)],
    [at(-50.0, 1e-12), at(50.0, 1e-12)],
  ]

  dashes = in_unit_mirror(lines[each(0..4)])
  expect count_breaks(dashes) == 1
  expect dashes.all(dash => middle(dash).y.is_near(400.0, 1e-6))
  expect dashes.all(dash => (middle(dash).x - 500.0).abs() >= 200.0)
  expect dashes.any(dash => dash.to.center.x <= 0.0)
  expect dashes.any(dash => dash.from.center.x >= 1000.0)

  // The line is magnified four times where it starts, and more from there on, so it's thinner.
  expect dashes[0].from.radius.is_near(4.0 / 8.0.sqrt(), 1e-9)
  expect dashes.all(dash => 0.0 < dash.to.radius <= dashes[0].from.radius)
}

test "both halves of a slanting stroke through the center are drawn" {
  dashes = in_unit_mirror([at(-12.0, -29.0), at(12.0, 29.0)])
  expect dashes.any(dash => dash.to.center.y <= 0.0)
  expect dashes.any(dash => dash.from.center.y >= 800.0)
  expect count_breaks(dashes) == 1
}

expect in_unit_mirror([at(0.0, 0.0), at(0.0, 0.0)]).is_empty()

test "a copy's size leaves out what's off the picture" {
  dashes = traced([at(400.0, 0.0), at(9000.0, 0.0)], Route.direct())
  expect visible_size(dashes, whole_square) == 104.0
  expect traced([at(600.0, 0.0), at(9000.0, 0.0)], Route.direct()).is_empty()
}

test "a copy that slants off the picture is measured only as far as its edge shows" {
  // The line is 8 wide, so it's gone once it has dropped 5 of its 16, which is 14.06 along.
  (inside, outside) = (at(0.0, 399.0), at(45.0, 415.0))
  leaving: List<Trail> = [[inside, outside], [outside, inside]]
  dashes = traced(leaving[each(0..2)], Route.direct())
  expect visible_size(dashes, whole_square).is_near(14.0625, 1e-9)
}

test "a dash that cuts a corner is measured between two edges, and one that misses isn't drawn" {
  cutting = traced([at(485.0, 415.0), at(515.0, 385.0)], Route.direct())
  expect visible_size(cutting, whole_square).is_near(8.0, 1e-9)
  expect traced([at(490.0, 420.0), at(520.0, 390.0)], Route.direct()).is_empty()
}

test "at any edge or corner, a copy's size is that of the points from which its nib shows" (
  ends: [(i8, i8); 2],
) {
  near = at(each(-500.0, 0.0, 500.0), each(-400.0, 0.0, 400.0))
  [from, to] = ends.map(((x, y)) => near + at(F64(x), F64(y)) / 3.1)[..] else panic("two ends")

  // A round nib reaches a little less far round a corner than a square one would.
  var by_round_nib = List<Point>(), by_square_nib = List<Point>()
  for step in 0..=1000 {
    point = from + (to - from) * (F64(step) / 1000.0)
    beyond = at(max(point.x.abs() - 500.0, 0.0), max(point.y.abs() - 400.0, 0.0))
    if beyond.length() <= 4.0 { by_round_nib.push(point) }
    if max(beyond.x, beyond.y) <= 4.0 { by_square_nib.push(point) }
  }

  size = visible_size(traced([from, to], Route.direct()), whole_square)
  expect longer_side(by_round_nib) - 1e-9 <= size <= longer_side(by_square_nib) + 0.17
}

// The distance from a pixel to the circle or line through three others.
fn distance_to_curve(pixel: Point, a: Point, b: Point, c: Point) -> F64 {
  (u, v, w) = (b - a, c - a, pixel - a)
  twice_area = u.x * v.y - u.y * v.x
  normal = at(u.dot(u) * v.y - v.dot(v) * u.y, v.dot(v) * u.x - u.dot(u) * v.x)
  (twice_area * w.dot(w) - normal.dot(w)).abs() / (w * (2.0 * twice_area) - normal).length()
}

test "a stroke through or near any pole is drawn all along its true image, and nowhere else" (
  drawn: Turns,
  angle: u8,
  miss: i8,
) {
  turns = without_repeats(drawn[..min(drawn.size, 4)])
  var route = Route.direct()
  for turn in turns {
    route = route.then(Route.through(three_rims, turn)) else panic("a repeat")
  }

  :inverted(inversion) = route.warp else return

  // The miss is cubed, so that many are tiny.
  along = Point.around(F64(angle) / 256.0)
  nearest = inversion.pole + at(along.y, -along.x) * (F64(miss) / 40.0).powi(3)
  (from, to) = (nearest - along * 70.0, nearest + along * 30.0)
  dashes = traced([from, to], route)

  var images = List<Point>()
  for step in 0..=333 {
    point = from + (to - from) * (F64(step) / 333.0)
    images.push(whole_square.to_pixel(reflected_along(point, turns, three_rims)))
  }

  for image in images {
    if not (0.0 <= image.x <= 1000.0 and 0.0 <= image.y <= 800.0) { continue }
    expect dashes.any(dash => image.distance_to_segment(dash.from.center, dash.to.center) <= 0.26)
  }

  for dash in dashes {
    expect distance_to_curve(middle(dash), images[0], images[200], images[333]) <= 0.26

    // The rest of that circle is the image of the line beyond the stroke's ends.
    source = reflected_along(whole_square.to_square(dash.to.center), turns.reversed(), three_rims)
    expect source.distance_to_segment(from, to) < 1e-3
  }
}

test "a stroke that starts at a center, or has its middle there, is drawn wherever its image shows" (
  end: (i8, i8),
  is_through: Bool,
  along: u8,
  zoom: u8,
) {
  // The stroke is at least 20 long, so that the part that's looked at hasn't been drawn out too
  // thin.
  to = at(20.0 + F64(end.0).abs() * 0.73, F64(end.1) * 0.73)
  points: Trail = [if is_through { to * -1.0 } else { Point {} }, to]
  rims = [circle(0.0, 0.0, 100.0)]
  route = Route.through(rims, 0)
  center = reflected_along(to / (1.0 + F64(along) / 32.0), [0], rims)
  view = Frame { ..whole_square, center, scale: 0.5 * 1.025.powi(Int(zoom)) }
  dashes = trace(Figure.of(Stroke { points, ink: :rain, width: 100.0 }), route, route, view)
  expect dashes.any(it => at(500.0, 400.0).distance_to_segment(it.from.center, it.to.center) < 0.26)
}

test "a slight wiggle is followed where it's magnified, even at the greatest zoom" {
  // This is magnified 400 times, and thrown to x = 2,000.
  scale = each(1.0, 300.0)
  points = List.filled_by(21, i => at(5.0 + F64(i % 2) * 0.01 / scale, F64(i - 10) * 0.01 / scale))
  figure = Figure.of(Stroke { points, ink: :rain, width: 8.0 })
  rims = [circle(0.0, 0.0, 100.0)]
  route = Route.through(rims, 0)
  view = Frame { ..whole_square, center: at(2000.0, 0.0), scale }
  dashes = trace(figure, route, route, view)
  for corner in path_of(figure.span) {
    image = view.to_pixel(reflected_along(corner, [0], rims))
    expect dashes.any(dash => image.distance_to_segment(dash.from.center, dash.to.center) <= 0.26)
  }
}
