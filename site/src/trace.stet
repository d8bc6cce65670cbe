// Turns one copy of a stroke into short, straight dashes.
//
// A span is halved until its image is as good as straight. The span that holds the pole never is,
// so it's left out, and the two sides of a stroke through a center each run off the picture.
import ./frame { Frame }
import ./plane { Bounds, Circle, Point }
import ./route { Route }
import ./source { strength_after }
import ./stroke { Figure, Span }
import ./warp { Warp }

// These two are in pixels. A dash may be up to `tolerance` from the true curve.
const longest_dash = 48.0
const tolerance = 0.25

// In pixels. Shrinking makes no line thinner than this, or the finest lace would fade away.
const least_radius = 0.3

// A line that has been drawn out thinner than this can't be seen, so it gets none of the budget.
const faintest_radius = 0.015

// A span this small isn't halved again.
const least_span = 1e-9

// A piece of line, in pixels. Each end is a round nib, so that the line can taper.
pub type Dash { pub readonly from: Circle, pub readonly to: Circle }
  // No straight line can cross the picture.
  claim @from.center.distance_to(@to.center) <= longest_dash

fn Dash.shows_in(self, frame: Frame) -> Bool {
  (a, b, margin) = (@from.center, @to.center, max(@from.radius, @to.radius))
  margin >= faintest_radius
    and max(a.x, b.x) >= -margin
    and max(a.y, b.y) >= -margin
    and min(a.x, b.x) <= frame.width + margin
    and min(a.y, b.y) <= frame.height + margin
}

// `warp` is all of the copy's reflections. `thrown` is the first few of them, which threw the
// stroke out from under umbrellas, and left its ink with this much `strength`.
data Tracer { warp: Warp, thrown: Warp, strength: F64, width: F64, frame: Frame }

// The dashes of a copy that show in the frame, in order along the stroke. `throws` is the route of
// its source, with which `route` begins.
pub fn trace(figure: Figure, route: Route, throws: Route, frame: Frame) -> List<Dash> {
  strength = strength_after(throws)
  tracer = Tracer { warp: route.warp, thrown: throws.warp, strength, width: figure.width, frame }
  var dashes = List<Dash>()
  tracer.follow(figure.span, edit dashes)
  dashes
}

fn Tracer.follow(self, span: Span, edit dashes: List<Dash>) {
  if @warp.image(span.disk) is some(image) {
    stretch = @warp.most_stretch(span.disk)
    if not @frame.shows(image.grown_by(@width / 2.0 * min(stretch, 1.0))) { return }
    error = span.bulge * stretch + image.radius * @warp.bend(span.disk)
    if error * @frame.scale <= tolerance and @join(span.from, span.to) is some(dash) {
      if dash.shows_in(@frame) { dashes.push(dash) }
      return
    }
  }

  if span.disk.radius < least_span { return }
  if span.halves.is_empty() {
    @follow(Span.straight(span.from, span.disk.center), edit dashes)
    @follow(Span.straight(span.disk.center, span.to), edit dashes)
  }

  for half in span.halves { @follow(half, edit dashes) }
}

// The dash between the images of two points of the stroke. No other function makes one.
fn Tracer.join(self, start: Point, end: Point) -> Dash? {
  // The two sides of a center are never joined.
  claim if @warp.separates(start, end) { result is none }
  claim if result is some(dash) {
    identical(dash.from.center, @frame.to_pixel(@warp.apply(start)))
      and identical(dash.to.center, @frame.to_pixel(@warp.apply(end)))
  }

  if @warp.separates(start, end) { return none }
  (from, to) = (@nib(start), @nib(end))
  if from.center.distance_to(to.center) <= longest_dash { Dash { from, to } } else { none }
}

// A line gets thinner as it shrinks. Where it's magnified it's drawn out like a thread, and gets
// thinner too. If it thickened, ink near a center would blot out the picture.
fn Tracer.nib(self, point: Point) -> Circle {
  drawn_out = max(@thrown.stretch_at(point), 1.0)
  shrunk = @width / 2.0 * @frame.scale * @warp.stretch_at(point) / drawn_out
  Circle {
    center: @frame.to_pixel(@warp.apply(point)),
    radius: max(shrunk, least_radius) * @strength / (drawn_out * drawn_out.sqrt()).sqrt(),
  }
}

// How large a copy looks: the longer side, in pixels, of the box round the part that's in view.
pub fn visible_size(dashes: [Dash], frame: Frame) -> F64 {
  first = dashes.first() else return 0.0
  var bounds = Bounds.at(held_in_view(first.from, frame))
  for dash in dashes {
    bounds.cover(held_in_view(dash.from, frame))
    bounds.cover(held_in_view(dash.to, frame))
  }

  max(bounds.width(), bounds.height())
}

// The nearest place to a nib from which it would still touch the picture.
fn held_in_view(nib: Circle, frame: Frame) -> Point {
  Point {
    x: nib.center.x.clamp(-nib.radius, frame.width + nib.radius),
    y: nib.center.y.clamp(-nib.radius, frame.height + nib.radius),
  }
}
