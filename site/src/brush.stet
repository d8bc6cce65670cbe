// Puts the dashes of one copy on a canvas.
//
// A canvas can't stroke a line that tapers, so a thick one is filled as an outline. But an outline
// that's thinner than a pixel breaks up into specks, so a thin line is stroked, in runs of about
// one width.
import browser
import math { tau }
import ./plane { Point }
import ./trace { Dash }

// These are radii, in pixels.
const least_thick = 0.7
const unnoticed_taper = 0.2

pub fn paint(pen: CanvasRenderingContext2D, dashes: [Dash], color: Str) {
  pen.stroke_style = color
  var start = 0
  for end in 1..=dashes.size {
    if end < dashes.size and grade(dashes[end]) == grade(dashes[start]) { continue }
    paint_run(pen, dashes[start..end], color)
    start = end
  }
}

fn radius(dash: Dash) -> F64 { (dash.from.radius + dash.to.radius) / 2.0 }

// How many steps thinner than a thick line this dash is.
fn grade(dash: Dash) -> Int {
  var steps = 0, limit = least_thick
  while radius(dash) < limit {
    limit *= 0.7
    steps += 1
  }

  steps
}

fn paint_run(pen: CanvasRenderingContext2D, run: [Dash], color: Str) {
  usual = run.sum(dash => radius(dash)) / F64(run.size)
  pen.begin_path()
  if usual >= least_thick and run.any(dash => (dash.to.radius - usual).abs() > unnoticed_taper) {
    for dash in run { add_outline(pen, dash) }
    pen.fill_style = color
    pen.fill()
  } else {
    add_lines(pen, run)
    pen.line_width = 2.0 * usual
    pen.stroke()
  }
}

// The pen is lifted wherever a dash doesn't begin at the end of the one before.
fn add_lines(pen: CanvasRenderingContext2D, run: [Dash]) {
  for i, dash in run {
    if i == 0 or run[i - 1].to.center != dash.from.center {
      pen.move_to(dash.from.center.x, dash.from.center.y)
    }

    pen.line_to(dash.to.center.x, dash.to.center.y)
  }
}

// Adds the outline of the two nibs and the band between them. `is_inked` has to match it.
fn add_outline(pen: CanvasRenderingContext2D, dash: Dash) {
  (from, to) = (dash.from.center, dash.to.center)
  side = (to.y - from.y).atan2(to.x - from.x) + tau / 4.0
  pen.move_to(from.x + dash.from.radius * side.cos(), from.y + dash.from.radius * side.sin())
  pen.arc(from.x, from.y, dash.from.radius, side, side + tau / 2.0)
  pen.arc(to.x, to.y, dash.to.radius, side - tau / 2.0, side)
}

// Whether a point is in the shape that `add_outline` gives a dash: a band between the two nibs, and
// half of each past its end. The eraser goes by this, so if either changes, the other has to. A
// thread counts as a pixel wide, so that it can't slip between two pixels of the eraser's edge.
pub fn is_inked(point: Point, dash: Dash) -> Bool {
  (from, to) = (dash.from, dash.to)
  share = point.share_along(from.center, to.center)
  reach = from.radius + (to.radius - from.radius) * share
  point.distance_to_segment(from.center, to.center) <= max(reach, 0.5)
}
