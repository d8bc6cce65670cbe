// What the person draws, and the form that it's put in to be reflected.
import json { Json }
import ./plane { Circle, Point }

// A copy's hue moves on by up to `drift` degrees as it's reflected, so depth shows as color.
pub table Ink | label: Str  | hue: F64 | drift: F64 | chroma: F64 {
  lamplight   | "Lamplight" | 88.0     | -85.0      | 0.16
  poppy       | "Poppy"     | 25.0     | -70.0      | 0.19
  orchid      | "Orchid"    | 335.0    | -75.0      | 0.18
  rain        | "Rain"      | 245.0    | -65.0      | 0.14
  mint        | "Mint"      | 175.0    | -65.0      | 0.15
  pearl       | "Pearl"     | 250.0    | 60.0       | 0.025
}

pub Ink is Json

// Any further out, and there would be too few digits left to halve a span with.
const farthest_ink = 1e5
pub const widest_stroke = 100.0

pub type Trail = List<Point> where it.size >= 2 and it.all(point => point.length() <= farthest_ink)
pub type Width = F64 where 0.0 < it <= widest_stroke

// `points` are where the pointer went, and `width` is in the same units.
pub data Stroke is Json { points: Trail, ink: Ink, width: Width }

// The corners of the line that's drawn, which is smoother than the pointer's.
pub fn Stroke.path(self) -> List<Point> { without_corners(without_corners(@points)) }

pub fn ring(circle: Circle) -> Trail {
  sides = 64
  List.filled_by(sides + 1, i => circle.center + Point.around(F64(i) / F64(sides)) * circle.radius)
}

// A part of a stroke, which is all inside `disk`, and strays no further than `bulge` from the
// straight line between its ends. A small copy is drawn from a few long spans, and a large one
// from their halves. A span that's straight has no `halves`. They're frozen, so that the pieces of
// a stroke share them.
pub data Span {
  from: Point,
  to: Point,
  disk: Circle,
  bulge: F64 = 0.0,
  halves: List<Frozen<Span>> = [],
}

pub fn Span.straight(from: Point, to: Point) -> Span {
  Span {
    from,
    to,
    disk: Circle { center: from.halfway_to(to), radius: from.distance_to(to) / 2.0 },
  }
}

fn Span.of(points: [Point]) -> Span {
  (from, to) = (points[0], points[points.size - 1])
  if points.size == 2 { return Span.straight(from, to) }
  middle = points.size / 2
  Span {
    from,
    to,
    disk: Circle.round(points),
    bulge: points.map(point => point.distance_to_segment(from, to)).max() else 0.0,
    halves: [Frozen.of(Span.of(points[..middle + 1])), Frozen.of(Span.of(points[middle..]))],
  }
}

// Whether the middle of the line goes inside the disk.
pub fn Span.enters(self, disk: Circle) -> Bool {
  if @disk.gap_to(disk) >= 0.0 { return false }
  if @halves.is_empty() {
    return disk.center.distance_to_segment(@from, @to) < disk.radius
  }

  @halves.any(half => half.enters(disk))
}

// A length of line that stays on one side of a disk's rim.
pub data Piece { span: Span, is_inside: Bool }

// Cuts the line wherever it crosses the disk's rim. Each piece begins where the one before ends.
pub fn Span.cut_by(self, disk: Circle) -> List<Piece> {
  apart = @disk.center.distance_to(disk.center)
  if (apart - disk.radius).abs() >= @disk.radius {
    return [Piece { span: self, is_inside: apart < disk.radius }]
  }

  [first, second] = @halves[..] else return cut_straight(@from, @to, disk)
  var pieces = first.cut_by(disk), later = second.cut_by(disk)
  is_inside = later[0].is_inside

  // A cut between the halves would cost every copy a dash, however small it was.
  if pieces[pieces.size - 1].is_inside == is_inside {
    if pieces.size + later.size == 2 { return [Piece { span: self, is_inside }] }
    span = Span.joining(pieces.remove(pieces.size - 1).span, later.remove(0).span)
    pieces.push(Piece { span, is_inside })
  }

  pieces.append(later)
  pieces
}

fn cut_straight(from: Point, to: Point, disk: Circle) -> List<Piece> {
  // These are shares of the way along: to the point that's nearest the center, and on to the rim.
  along = to - from
  nearest = (disk.center - from).dot(along) / along.dot(along)
  miss = disk.center.distance_to(from + along * nearest)
  if miss >= disk.radius {
    return [Piece { span: Span.straight(from, to), is_inside: false }]
  }

  reach = ((disk.radius - miss) * (disk.radius + miss) / along.dot(along)).sqrt()

  var pieces = List<Piece>(), start = from
  for (share, is_inside) in [(nearest - reach, false), (nearest + reach, true)] {
    if not (0.0 < share < 1.0) { continue }
    end = from + along * share
    pieces.push(Piece { span: Span.straight(start, end), is_inside })
    start = end
  }

  is_inside = nearest - reach < 1.0 <= nearest + reach
  pieces.push(Piece { span: Span.straight(start, to), is_inside })
  pieces
}

fn Span.joining(take first: Span, take second: Span) -> Span {
  Span {
    from: first.from,
    to: second.to,
    disk: first.disk.with_room_for(second.disk),
    bulge: max(first.bulge, second.bulge) + first.to.distance_to_segment(first.from, second.to),
    halves: [Frozen.of(first), Frozen.of(second)],
  }
}

// A stroke that has been smoothed and cut into spans.
pub data Figure { span: Span, ink: Ink, width: F64 }

pub fn Figure.of(stroke: Stroke) -> Figure {
  Figure { span: Span.of(stroke.path()), ink: stroke.ink, width: stroke.width }
}

pub fn figures_of(strokes: [Frozen<Stroke>]) -> Frozen<List<Figure>> {
  Frozen.of(strokes.map(it => Figure.of(it.value)))
}

// Cuts a quarter off each side of each corner, and keeps the two ends where they are.
fn without_corners(points: [Point]) -> List<Point> {
  var rounded: List<Point> = [points[0]]
  for i in 1..points.size - 1 {
    rounded.push(points[i] * 0.75 + points[i - 1] * 0.25)
    rounded.push(points[i] * 0.75 + points[i + 1] * 0.25)
  }

  rounded.push(points[points.size - 1])
  rounded
}
