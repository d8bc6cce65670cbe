// Turns one copy of a stroke into short, straight dashes.
//
// A span is halved until its image is as good as straight. The span that holds the pole never is,
// so it's left out, and the two sides of a stroke through a center each run off the picture.
import ./frame { Frame }
import ./plane { Bounds, Circle, Point }
import ./stroke { Figure, Span }
import ./warp { Warp }

// These two are in pixels. A dash may be up to `tolerance` from the true curve.
const longest_dash = 48.0
const tolerance = 0.25

// A span this small isn't halved again.
const least_span = 1e-9

// A piece of line, in pixels. Each end is a round nib, so that the line can taper.
pub type Dash { pub readonly from: Circle, pub readonly to: Circle }
  // No straight line can cross the picture.
  claim @from.center.distance_to(@to.center) <= longest_dash

fn Dash.shows_in(self, frame: Frame) -> Bool {
  (a, b, margin) = (@from.center, @to.center, max(@from.radius, @to.radius))
  max(a.x, b.x) >= -margin
    and max(a.y, b.y) >= -margin
    and min(a.x, b.x) <= frame.width + margin
    and min(a.y, b.y) <= frame.height + margin
}

// `warp` is all of the copy's reflections. `thrown` is the first few of them, which threw the
// stroke out from under umbrellas, and may have magnified it without limit.
data Tracer { warp: Warp, thrown: Warp, width: F64, frame: Frame }

// The dashes of the copy that show in the frame, in order along the stroke.
pub fn trace(figure: Figure, warp: Warp, thrown: Warp, frame: Frame) -> List<Dash> {
  var dashes = List<Dash>()
  Tracer { warp, thrown, width: figure.width, frame }.follow(figure.span, edit dashes)
  dashes
}

fn Tracer.follow(self, span: Span, edit dashes: List<Dash>) {
  if @warp.image(span.disk) is some(image) {
    stretch = @warp.most_stretch(span.disk)
    if not @frame.shows(image.grown_by(@width / 2.0 * min(stretch, 1.0))) { return }
    error = span.bulge * stretch + image.radius * @warp.bend(span.disk)
    if error * @frame.scale <= tolerance and @join(span.from, span.to) is some(dash) {
      if dash.shows_in(@frame) { dashes.push(dash) }
      return
    }
  }

  if span.disk.radius < least_span { return }
  if span.halves.is_empty() {
    @follow(Span.straight(span.from, span.disk.center), edit dashes)
    @follow(Span.straight(span.disk.center, span.to), edit dashes)
  }

  for half in span.halves { @follow(half, edit dashes) }
}

// The dash between the images of two points of the stroke. No other function makes one.
fn Tracer.join(self, start: Point, end: Point) -> Dash? {
  // The two sides of a center are never joined.
  claim if @warp.separates(start, end) { result is none }
  claim if result is some(dash) {
    identical(dash.from.center, @frame.to_pixel(@warp.apply(start)))
      and identical(dash.to.center, @frame.to_pixel(@warp.apply(end)))
  }

  if @warp.separates(start, end) { return none }
  (from, to) = (@nib(start), @nib(end))
  if from.center.distance_to(to.center) <= longest_dash { Dash { from, to } } else { none }
}

// A line gets thinner as it shrinks. It doesn't thicken as it's magnified, or one near a center
// would blot out the picture.
fn Tracer.nib(self, point: Point) -> Circle {
  thinning = @warp.stretch_at(point) / max(@thrown.stretch_at(point), 1.0)
  Circle {
    center: @frame.to_pixel(@warp.apply(point)),
    radius: @width / 2.0 * thinning * @frame.scale,
  }
}

// How large a copy looks: the longer side, in pixels, of the box round the part that's in view.
pub fn visible_size(dashes: [Dash], frame: Frame) -> F64 {
  first = dashes.first() else return 0.0
  var bounds = Bounds.at(held_in_view(first.from, frame))
  for dash in dashes {
    bounds.cover(held_in_view(dash.from, frame))
    bounds.cover(held_in_view(dash.to, frame))
  }

  max(bounds.width(), bounds.height())
}

// The nearest place to a nib from which it would still touch the picture.
fn held_in_view(nib: Circle, frame: Frame) -> Point {
  Point {
    x: nib.center.x.clamp(-nib.radius, frame.width + nib.radius),
    y: nib.center.y.clamp(-nib.radius, frame.height + nib.radius),
  }
}
