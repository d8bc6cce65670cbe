// Paints strokes and their copies on a canvas that's otherwise clear.
import browser
import ./brush
import ./colors { Sky }
import ./trace { trace_stroke }
import ./weaver { Scene, Weaver }

// A picture of the lace that's being painted.
pub type Painting { pen: CanvasRenderingContext2D, scene: Scene, sky: Sky, weaver: Weaver }

// Wipes the canvas, and paints the strokes themselves. `budget` is the most dashes for the copies,
// and the canvas gets `grain` pixels for each of the frame's.
pub fn Painting.new(
  canvas: HTMLCanvasElement,
  scene: Scene,
  sky: Sky,
  budget: Size,
  grain: F64 = 1.0,
) -> Painting {
  pen = wiped(canvas, scene.frame.width * grain, scene.frame.height * grain)
  pen.scale(grain, grain)
  pen.line_cap = :round
  pen.line_join = :round

  // Whatever is painted later goes underneath, so a small copy never covers a large one.
  pen.global_composite_operation = :destination_over
  for figure in reverse scene.figures.value {
    dashes = trace_stroke(figure, scene.frame)
    brush.paint(pen, dashes, sky.ink_color(figure.ink, 0))
  }

  Painting { pen, scene, sky, weaver: Weaver(scene, budget) }
}

pub fn Painting.is_done(self) -> Bool { @weaver.is_done() }

// Paints the next largest copies, and returns how many that was.
pub fn Painting.advance(edit self, effort: Int) -> ignorable Int {
  curls = @weaver.advance(effort)
  for curl in curls {
    ink = @scene.figures.value[curl.figure].ink
    brush.paint(@pen, curl.dashes, @sky.ink_color(ink, curl.route.depth))
  }

  curls.size
}

// Gives a canvas a size, and returns its pen. That leaves the canvas clear, and the pen as new.
pub fn wiped(canvas: HTMLCanvasElement, width: F64, height: F64) -> CanvasRenderingContext2D {
  canvas.width = width
  canvas.height = height
  canvas.get_context("2d") else panic("the canvas is only used in 2D")
}

// Paints a small, blurred copy of the lace, to be stretched out underneath it as its glow on the
// wet ground.
pub fn paint_glow(glow: HTMLCanvasElement, lace: HTMLCanvasElement) {
  shrink = 200.0 / F64(min(lace.width, lace.height))
  pen = wiped(glow, (F64(lace.width) * shrink).ceil(), (F64(lace.height) * shrink).ceil())
  pen.image_smoothing_quality = :high
  pen.filter = "blur(2px)"
  pen.draw_image(lace, 0, 0, glow.width, glow.height)
}
