// Paints strokes and their copies on a canvas that's otherwise clear.
import browser
import math { tau }
import ./colors { Sky }
import ./trace { Dash, trace }
import ./weaver { Scene, Weaver }

// In pixels. A thinner line would fade away, and the finest lace with it.
const least_radius = 0.3

// A line whose radius varies by less than this many pixels is drawn at one width, which is quicker.
const unnoticed_taper = 0.3

// A picture of the lace that's being painted.
pub type Painting { pen: CanvasRenderingContext2D, scene: Scene, sky: Sky, weaver: Weaver }

// Wipes the canvas, and paints the strokes themselves. `budget` is the most dashes for the copies.
pub fn Painting.new(canvas: HTMLCanvasElement, scene: Scene, sky: Sky, budget: Size) -> Painting {
  pen = wiped(canvas, scene.frame.width, scene.frame.height)
  pen.line_cap = :round
  pen.line_join = :round

  // Whatever is painted later goes underneath, so a small copy never covers a large one.
  pen.global_composite_operation = :destination_over
  for figure in reverse scene.figures.value {
    paint(pen, trace(figure, :unchanged, :unchanged, scene.frame), sky.ink_color(figure.ink, 0))
  }

  Painting { pen, scene, sky, weaver: Weaver(scene, budget) }
}

pub fn Painting.is_done(self) -> Bool { @weaver.is_done() }

// Paints the next largest copies, and returns how many that was.
pub fn Painting.advance(edit self, effort: Int) -> ignorable Int {
  curls = @weaver.advance(effort)
  for curl in curls {
    ink = @scene.figures.value[curl.figure].ink
    paint(@pen, curl.dashes, @sky.ink_color(ink, curl.route.turns.size))
  }

  curls.size
}

// Gives a canvas a size, and returns its pen. That leaves the canvas clear, and the pen as new.
pub fn wiped(canvas: HTMLCanvasElement, width: F64, height: F64) -> CanvasRenderingContext2D {
  canvas.width = width
  canvas.height = height
  canvas.get_context("2d") else panic("the canvas is only used in 2D")
}

// Paints a small, blurred copy of the lace, to be stretched out underneath it as its glow on the
// wet ground.
pub fn paint_glow(glow: HTMLCanvasElement, lace: HTMLCanvasElement) {
  shrink = 200.0 / F64(min(lace.width, lace.height))
  pen = wiped(glow, (F64(lace.width) * shrink).ceil(), (F64(lace.height) * shrink).ceil())
  pen.image_smoothing_quality = :high
  pen.filter = "blur(2px)"
  pen.draw_image(lace, 0, 0, glow.width, glow.height)
}

fn paint(pen: CanvasRenderingContext2D, dashes: [Dash], color: Str) {
  var thinnest = F64.infinity(), thickest = least_radius
  for dash in dashes {
    thinnest = min(thinnest, min(dash.from.radius, dash.to.radius))
    thickest = max(thickest, max(dash.from.radius, dash.to.radius))
  }

  thinnest = max(thinnest, least_radius)
  pen.begin_path()
  if thickest - thinnest < unnoticed_taper {
    add_lines(pen, dashes)
    pen.line_width = thickest + thinnest
    pen.stroke_style = color
    pen.stroke()
  } else {
    for dash in dashes { add_tapered(pen, dash) }
    pen.fill_style = color
    pen.fill()
  }
}

// The pen is lifted wherever a dash doesn't begin at the end of the one before.
fn add_lines(pen: CanvasRenderingContext2D, dashes: [Dash]) {
  for i, dash in dashes {
    if i == 0 or dashes[i - 1].to.center != dash.from.center {
      pen.move_to(dash.from.center.x, dash.from.center.y)
    }

    pen.line_to(dash.to.center.x, dash.to.center.y)
  }
}

// Adds the outline of the two nibs and the band between them.
fn add_tapered(pen: CanvasRenderingContext2D, dash: Dash) {
  (from, to) = (dash.from.center, dash.to.center)
  (from_radius, to_radius) =
    (max(dash.from.radius, least_radius), max(dash.to.radius, least_radius))
  side = (to.y - from.y).atan2(to.x - from.x) + tau / 4.0
  pen.move_to(from.x + from_radius * side.cos(), from.y + from_radius * side.sin())
  pen.arc(from.x, from.y, from_radius, side, side + tau / 2.0)
  pen.arc(to.x, to.y, to_radius, side - tau / 2.0, side)
}
