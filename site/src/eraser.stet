// The eraser, which takes a stroke that's under it, whether that's there itself or as a reflection.
import ./brush
import ./depth { Depth }
import ./design { Design }
import ./frame { Frame }
import ./plane { Circle, Point }
import ./stroke { Figure, figures_of }
import ./trace { Dash, trace_stroke }
import ./weaver { Curl, Scene, Weaver }

// The eraser is a square with sides of this many pixels.
const eraser_size = 14.0

// A thread whose radius is under this many pixels is too faint to have been aimed at.
const thinnest_erasable = 0.1

// An eraser that's down. `figures` keeps in step with the design's strokes, and `last` is where it
// last rubbed. Throughout, `pixel` is how many of the square's units a pixel covers.
pub type Rubbing { figures: Frozen<List<Figure>>, last: Point }

// Putting it down takes one stroke at most.
pub fn Rubbing.begin(edit design: Design, point: Point, pixel: F64, depth: Depth) -> Rubbing {
  var rubbing = Rubbing { figures: figures_of(design.strokes), last: point }
  rubbing.rub(edit design, point, pixel, depth)
  rubbing
}

// Rubs at even steps, so that a quick sweep misses nothing, and a still hand erases no more.
// They're short enough that the last one covers the pointer. Each takes all the strokes that it
// touches, but only one by its reflection, since a patch of fine lace has every stroke in it.
pub fn Rubbing.rub_along(
  edit self,
  edit design: Design,
  from: Point,
  to: Point,
  pixel: F64,
  depth: Depth,
) {
  step = eraser_size / 2.0 * pixel
  var reached = from
  while @last.distance_to(to) >= step {
    // Going straight on from the last rub would cut the pointer's corners.
    reached = Circle { center: @last, radius: step }.exit(reached, to)
    @rub(edit design, reached, pixel, depth)
    while top_stroke_at(@figures.value, @last, pixel) is some(index) { @erase(edit design, index) }
  }
}

fn Rubbing.rub(edit self, edit design: Design, point: Point, pixel: F64, depth: Depth) {
  @last = point
  index = stroke_at(@figures, design.layout.rims(), point, pixel, depth) else return
  @erase(edit design, index)
}

fn Rubbing.erase(edit self, edit design: Design, index: Int) {
  _ = design.strokes.remove(index)
  _ = @figures.edit_value(it => it.remove(index))
}

fn window_at(center: Point, pixel: F64) -> Frame {
  Frame { center, scale: 1.0 / pixel, width: eraser_size, height: eraser_size }
}

// The position in `figures` of the top stroke that's under the eraser itself, and not by
// reflection.
fn top_stroke_at(figures: [Figure], center: Point, pixel: F64) -> Int? {
  window = window_at(center, pixel)
  figures.find_last_where(it => trace_stroke(it, window).any(dash => is_touched(dash)))
}

// Returns the stroke's position in `figures`. The stroke on top is found first, and then the
// largest reflection within the depth, by weaving a picture that's just the size of the eraser.
pub fn stroke_at(
  figures: Frozen<List<Figure>>,
  rims: [Circle],
  center: Point,
  pixel: F64,
  depth: Depth,
) -> Int? {
  if top_stroke_at(figures.value, center, pixel) is some(index) { return index }

  // Only the whole search can say that nothing is there, and so small a picture needs no budget.
  var weaver =
    Weaver(Scene { figures, rims, frame: window_at(center, pixel), depth }, 1_000_000_000)
  while not weaver.is_done() {
    if weaver.advance(1).first_where(curl => is_plainly_touched(curl)) is some(curl) {
      return curl.figure
    }
  }

  none
}

fn is_plainly_touched(curl: Curl) -> Bool {
  curl.dashes.any(dash => dash.to.radius >= thinnest_erasable and is_touched(dash))
}

// A dash is traced if the box round its nib reaches the eraser, and a thick one's ink may still be
// far off. Ink that touches is either all under the eraser, or crosses its edge.
fn is_touched(dash: Dash) -> Bool {
  if window_at(Point {}, 1.0).has_pixel(dash.from.center) { return true }
  var along = 0.0
  while along <= eraser_size {
    for side in [0.0, eraser_size] {
      if brush.is_inked(Point { x: along, y: side }, dash) { return true }
      if brush.is_inked(Point { x: side, y: along }, dash) { return true }
    }

    along += 1.0
  }

  false
}
