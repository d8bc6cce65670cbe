// Finds the stroke that's under the eraser, whether it's there itself or as a reflection.
import ./depth { Depth }
import ./frame { Frame }
import ./plane { Circle, Point }
import ./stroke { Figure }
import ./trace { Dash, trace_stroke }
import ./weaver { Curl, Scene, Weaver }

// The eraser is a square with sides of this many pixels.
pub const eraser_size = 14.0

// A thread that's thinner than this, in pixels, is too faint to have been aimed at.
const least_radius = 0.1

fn window_at(center: Point, pixel: F64) -> Frame {
  Frame { center, scale: 1.0 / pixel, width: eraser_size, height: eraser_size }
}

// The position in `figures` of the top stroke that's under the eraser itself, and not by
// reflection.
pub fn top_stroke_at(figures: [Figure], center: Point, pixel: F64) -> Int? {
  window = window_at(center, pixel)
  figures.find_last_where(it => trace_stroke(it, window).any(dash => is_touched(dash)))
}

// Returns the stroke's position in `figures`. The stroke on top is found first, and then the
// largest reflection within the depth, by weaving a picture that's just the size of the eraser.
pub fn stroke_at(
  figures: Frozen<List<Figure>>,
  rims: [Circle],
  center: Point,
  pixel: F64,
  depth: Depth,
) -> Int? {
  if top_stroke_at(figures.value, center, pixel) is some(index) { return index }

  // Only the whole search can say that nothing is there, and so small a picture needs no budget.
  var weaver =
    Weaver(Scene { figures, rims, frame: window_at(center, pixel), depth }, 1_000_000_000)
  while not weaver.is_done() {
    if weaver.advance(1).first_where(curl => is_plainly_touched(curl)) is some(curl) {
      return curl.figure
    }
  }

  none
}

fn is_plainly_touched(curl: Curl) -> Bool {
  curl.dashes.any(dash => dash.to.radius >= least_radius and is_touched(dash))
}

// A dash is traced if the box round its nib reaches the eraser, and a thick one's ink may still be
// far off. Ink that touches is either all under the eraser, or crosses its edge.
fn is_touched(dash: Dash) -> Bool {
  if window_at(Point {}, 1.0).has_pixel(dash.from.center) { return true }
  var along = 0.0
  while along <= eraser_size {
    for side in [0.0, eraser_size] {
      if is_inked(Point { x: along, y: side }, dash) { return true }
      if is_inked(Point { x: side, y: along }, dash) { return true }
    }

    along += 1.0
  }

  false
}

// Whether the brush paints this point: a band between the two nibs, and half of each past its end.
// A thread counts as a pixel wide, so that it can't slip between two pixels of the edge.
fn is_inked(point: Point, dash: Dash) -> Bool {
  (from, to) = (dash.from, dash.to)
  share = point.share_along(from.center, to.center)
  radius = from.radius + (to.radius - from.radius) * share
  point.distance_to_segment(from.center, to.center) <= max(radius, 0.5)
}
