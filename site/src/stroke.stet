// What the person draws, and the form that it's put in to be reflected.
import json { Json }
import ./plane { Circle, Point }

// A copy's hue moves on by up to `drift` degrees as it's reflected, so depth shows as color.
pub table Ink | label: Str  | hue: F64 | drift: F64 | chroma: F64 {
  lamplight   | "Lamplight" | 88.0     | -85.0      | 0.16
  poppy       | "Poppy"     | 25.0     | -70.0      | 0.19
  orchid      | "Orchid"    | 335.0    | -75.0      | 0.18
  rain        | "Rain"      | 245.0    | -65.0      | 0.14
  mint        | "Mint"      | 175.0    | -65.0      | 0.15
  pearl       | "Pearl"     | 250.0    | 60.0       | 0.025
}

pub Ink is Json

// Any further out, and there would be too few digits left to halve a span with.
const farthest_ink = 1e5
pub const widest_stroke = 100.0

pub type Trail = List<Point> where it.size >= 2 and it.all(point => point.length() <= farthest_ink)
pub type Width = F64 where 0.0 < it <= widest_stroke

// `points` are where the pointer went, and `width` is in the same units.
pub data Stroke is Json { points: Trail, ink: Ink, width: Width }

pub fn ring(circle: Circle) -> Trail {
  sides = 64
  List.filled_by(sides + 1, i => circle.center + Point.around(F64(i) / F64(sides)) * circle.radius)
}

// A part of a stroke, which is all inside `disk`, and strays no further than `bulge` from the
// straight line between its ends. A small copy is drawn from a few long spans, and a large one
// from their halves. A span that's straight has no `halves`.
pub data Span { from: Point, to: Point, disk: Circle, bulge: F64 = 0.0, halves: List<Span> = [] }

pub fn Span.straight(from: Point, to: Point) -> Span {
  Span {
    from,
    to,
    disk: Circle { center: from.halfway_to(to), radius: from.distance_to(to) / 2.0 },
  }
}

fn Span.of(points: [Point]) -> Span {
  (from, to) = (points[0], points[points.size - 1])
  if points.size == 2 { return Span.straight(from, to) }
  middle = points.size / 2
  Span {
    from,
    to,
    disk: Circle.round(points),
    bulge: points.map(point => point.distance_to_segment(from, to)).max() else 0.0,
    halves: [Span.of(points[..middle + 1]), Span.of(points[middle..])],
  }
}

// Whether the middle of the line goes inside the disk.
pub fn Span.enters(self, disk: Circle) -> Bool {
  if @disk.gap_to(disk) >= 0.0 { return false }
  if @halves.is_empty() {
    return disk.center.distance_to_segment(@from, @to) < disk.radius
  }

  @halves.any(half => half.enters(disk))
}

// A stroke that has been smoothed and cut into spans.
pub data Figure { span: Span, ink: Ink, width: F64 }

pub fn Figure.of(stroke: Stroke) -> Figure {
  span = Span.of(without_corners(without_corners(stroke.points)))
  Figure { span, ink: stroke.ink, width: stroke.width }
}

pub fn figures_of(strokes: [Frozen<Stroke>]) -> Frozen<List<Figure>> {
  Frozen.of(strokes.map(it => Figure.of(it.value)))
}

// Cuts a quarter off each side of each corner, and keeps the two ends where they are.
fn without_corners(points: [Point]) -> List<Point> {
  var rounded: List<Point> = [points[0]]
  for i in 1..points.size - 1 {
    rounded.push(points[i] * 0.75 + points[i - 1] * 0.25)
    rounded.push(points[i] * 0.75 + points[i + 1] * 0.25)
  }

  rounded.push(points[points.size - 1])
  rounded
}
