// Turns one copy of a stroke into short, straight dashes.
//
// A span is halved until its image is as good as straight. The span that holds the pole never is,
// so it's left out, and the two sides of a stroke through a center each run off the picture.
import ./frame { Frame }
import ./plane { Bounds, Circle, Point }
import ./route { Route }
import ./source { Strand, strength_after }
import ./stroke { Figure, Span }
import ./warp { Warp, is_boxed_in }

// These two are in pixels. A dash may be up to `tolerance` from the true curve.
const longest_dash = 48.0
const tolerance = 0.25

// A radius, in pixels. Shrinking makes no line thinner than this, or the finest lace would fade
// away.
const thinnest_nib = 0.3

// A line that has been drawn out thinner than this can't be seen, so it gets none of the budget.
const faintest_radius = 0.015

// A span this small isn't halved again.
const least_span = 1e-9

// A piece of line, in pixels. Each end is a round nib, so that the line can taper.
pub type Dash { pub readonly from: Circle, pub readonly to: Circle }
  // No straight line can cross the picture.
  claim @from.center.distance_to(@to.center) <= 48.0

fn Dash.shows_in(self, frame: Frame) -> Bool {
  max(@from.radius, @to.radius) >= faintest_radius
    and (frame.has_pixel(@from.center) or @part_in_view(frame) is not none)
}

// Where a dash's nib first and last touches the picture, as shares of the way along it.
data Part { start: F64 = 0.0, end: F64 = 1.0 }

fn Dash.part_in_view(self, frame: Frame) -> Part? {
  (a, b) = (@from, @to)
  var part = Part {}
  part.cut(a.center.x + a.radius, b.center.x + b.radius)
  part.cut(a.center.y + a.radius, b.center.y + b.radius)
  part.cut(frame.width - a.center.x + a.radius, frame.width - b.center.x + b.radius)
  part.cut(frame.height - a.center.y + a.radius, frame.height - b.center.y + b.radius)
  if part.start <= part.end { part } else { none }
}

// Cuts off what's beyond one edge, given how far inside it the dash's two nibs reach.
fn Part.cut(edit self, first: F64, last: F64) {
  if first < 0.0 and last < 0.0 {
    @end = -1.0
  } else if first < 0.0 {
    @start = max(@start, first / (first - last))
  } else if last < 0.0 {
    @end = min(@end, first / (first - last))
  }
}

fn Dash.point_at(self, share: F64) -> Point { @from.center + (@to.center - @from.center) * share }

// `warp` is all of the copy's reflections. `thrown` is the first few of them, which threw the
// stroke out from under umbrellas, and left its ink with this much `strength`.
data Tracer { warp: Warp, thrown: Warp, strength: F64, width: F64, frame: Frame }

fn Tracer.new(figure: Figure, route: Route, throws: Route, frame: Frame) -> Tracer {
  strength = strength_after(throws)
  Tracer { warp: route.warp, thrown: throws.warp, strength, width: figure.width, frame }
}

// The dashes of a copy that show in the frame, in order along the stroke, whose ink is these
// strands.
pub fn trace_strands(figure: Figure, strands: [Strand], route: Route, frame: Frame) -> List<Dash> {
  claim every dash in result { is_clean(dash, route.warp, frame) }

  var dashes = List<Dash>()
  for strand in strands {
    Tracer(figure, route, strand.throws, frame).follow(strand.span, edit dashes)
  }

  dashes
}

// The dashes of the stroke itself.
pub fn trace_stroke(figure: Figure, frame: Frame) -> List<Dash> {
  claim every dash in result { is_clean(dash, Warp.unchanged, frame) }

  trace_strands(figure, [Strand.whole(figure)], Route.direct(), frame)
}

// Whether a dash joins the images of two points that don't have the pole between them.
spec fn is_clean(dash: Dash, warp: Warp, frame: Frame) -> Bool {
  any start: Point {
    any end: Point {
      identical(dash.from.center, frame.to_pixel(warp.apply(start)))
        and identical(dash.to.center, frame.to_pixel(warp.apply(end)))
        and not (warp is :inverted(inversion) and is_boxed_in(inversion.pole, start, end))
    }
  }
}

fn Tracer.follow(self, span: Span, edit dashes: List<Dash>) {
  proved require every dash in dashes { is_clean(dash, @warp, @frame) }
  claim every dash in dashes { is_clean(dash, @warp, @frame) }

  if @warp.image(span.disk) is some(image) {
    stretch = @warp.most_stretch(span.disk)
    if not @frame.shows(image.grown_by(widest_nib(@width, stretch, @frame))) { return }
    error = span.bulge * stretch + image.radius * @warp.bend(span.disk)
    if error * @frame.scale <= tolerance and @join(span.from, span.to) is some(dash) {
      if dash.shows_in(@frame) { dashes.push(dash) }
      return
    }
  }

  if span.disk.radius < least_span { return }
  if span.halves.is_empty() {
    @follow(Span.straight(span.from, span.disk.center), edit dashes)
    @follow(Span.straight(span.disk.center, span.to), edit dashes)
  }

  for half in span.halves { @follow(half, edit dashes) }
}

// The dash between the images of two points of the stroke. No other function makes one.
fn Tracer.join(self, start: Point, end: Point) -> Dash? {
  // The two sides of a center are never joined.
  claim if @warp.separates(start, end) { result is none }
  claim if result is some(dash) {
    identical(dash.from.center, @frame.to_pixel(@warp.apply(start)))
      and identical(dash.to.center, @frame.to_pixel(@warp.apply(end)))
  }

  if @warp.separates(start, end) { return none }
  (from, to) = (@nib(start), @nib(end))
  if from.center.distance_to(to.center) <= longest_dash { Dash { from, to } } else { none }
}

// A line gets thinner as it shrinks. Where it's magnified it's drawn out like a thread, and gets
// thinner too. If it thickened, ink near a center would blot out the picture.
fn Tracer.nib(self, point: Point) -> Circle {
  drawn_out = max(@thrown.stretch_at(point), 1.0)
  shrunk = @width / 2.0 * @frame.scale * @warp.stretch_at(point) / drawn_out
  Circle {
    center: @frame.to_pixel(@warp.apply(point)),
    radius: max(shrunk, thinnest_nib) * @strength / (drawn_out * drawn_out.sqrt()).sqrt(),
  }
}

// The greatest radius, in the square's units, of a line that's stretched by no more than this.
pub fn widest_nib(width: F64, stretch: F64, frame: Frame) -> F64 {
  max(width / 2.0 * min(stretch, 1.0), thinnest_nib / frame.scale)
}

// How large a copy looks: the longer side, in pixels, of the box round the part that's in view.
pub fn visible_size(dashes: [Dash], frame: Frame) -> F64 {
  var bounds = Bounds.empty()
  for dash in dashes {
    if frame.has_pixel(dash.from.center) and frame.has_pixel(dash.to.center) {
      bounds.cover(dash.from.center)
      bounds.cover(dash.to.center)
    } else if dash.part_in_view(frame) is some(part) {
      bounds.cover(dash.point_at(part.start))
      bounds.cover(dash.point_at(part.end))
    }
  }

  max(max(bounds.width(), bounds.height()), 0.0)
}
