// What a press, a drag and a release do to a design.
import ./design { Design }
import ./layout { square_reach }
import ./plane { Circle, Point }
import ./stroke { Ink, Stroke, ring, widest_stroke }

pub type Tool = pen | ring

// The widths are in pixels on the screen, so zooming in gives a finer line.
pub table Nib | label: Str | width: F64 {
  fine        | "Fine"     | 1.5
  medium      | "Medium"   | 3.5
  broad       | "Broad"    | 8.0
}

pub data Kit { tool: Tool = :pen, ink: Ink = :mint, nib: Nib = :medium }

// These are in pixels. The pen takes a point each time that it has gone `point_spacing`, and a tap
// leaves a ring, like a raindrop's, of `drop_radius`.
const point_spacing = 3.0
const drop_radius = 8.0

// Where the pointer is on the square, and how many of the square's units a pixel covers.
pub type Touch { pub readonly point: Point, pub readonly pixel: F64 }

// The point is kept on the square, and rounded far below a pixel so that it's short to save.
pub fn Touch.new(point: Point, pixel: F64) -> Touch {
  places = (2.0 - pixel.log10()).to_int_clamped(0, 9)
  x = point.x.clamp(-square_reach, square_reach).round_to(places)
  y = point.y.clamp(-square_reach, square_reach).round_to(places)
  Touch { point: Point { x, y }, pixel }
}

type Motion = sketching(List<Point>) | circling

// A drag that's under way. It works on its own copy of the design, so it can be dropped at any
// time.
pub type Gesture {
  pub readonly design: Design,
  kit: Kit,
  start: Touch,
  latest: Touch,
  motion: Motion,
}

pub fn Gesture.new(take design: Design, kit: Kit, touch: Touch) -> Gesture {
  motion: Motion = match kit.tool {
    :pen => :sketching([touch.point])
    :ring => :circling
  }

  Gesture { design, kit, start: touch, latest: touch, motion }
}

pub fn Gesture.move_to(edit self, touch: Touch) {
  @latest = touch
  if edit @motion is :sketching(points) {
    gone = points[points.size - 1].distance_to(touch.point)
    if gone >= point_spacing * touch.pixel { points.push(touch.point) }
  }
}

// The stroke so far, which isn't in the design until the gesture is finished.
pub fn Gesture.wet_stroke(self) -> Stroke? {
  drop = Circle { center: @start.point, radius: drop_radius * @start.pixel }
  points = match @motion {
    :sketching(trail) => if trail.size >= 2 { copy trail } else { ring(drop) }
    :circling =>
      ring(Circle { ..drop, radius: max(drop.radius, drop.center.distance_to(@latest.point)) })
  }

  Stroke { points, ink: @kit.ink, width: min(@kit.nib.width * @start.pixel, widest_stroke) }
}

pub fn Gesture.finish(self) -> Design {
  stroke = @wet_stroke() else return @design
  Design { ..@design, strokes: @design.strokes + [Frozen.of(stroke)] }
}
