// Paints a design as one finished picture, such as a poster, its preview or one of the shelf's. The
// lace is woven afresh for its size, so a poster has curls that were too small for the screen.
import browser
import ./colors { Sky }
import ./depth { Depth }
import ./design { Design }
import ./frame { Frame }
import ./lace { Painting, paint_glow, wiped }
import ./scenery
import ./stroke { figures_of }
import ./weaver { Scene }

// Printed pixels are so small that the finest lines would vanish, so the lace counts this many as
// one.
pub const grain = 2.0

// `budget` is the most dashes for the copies, and `effort` is each frame's share of the weaving.
pub data Still {
  design: Design,
  frame: Frame,
  sky: Sky,
  shows_umbrellas: Bool,
  depth: Depth,
  budget: Size,
  effort: Int,
}

// Returns false if the browser has no room for the second canvas that this takes.
pub fn Still.paint(self, canvas: HTMLCanvasElement) -> ignorable Bool {
  threads = @blank_canvas() else return false
  glow = new_canvas()
  coarse = Frame {
    ..@frame,
    scale: @frame.scale / grain,
    width: @frame.width / grain,
    height: @frame.height / grain,
  }

  scene = Scene {
    figures: figures_of(@design.strokes),
    rims: @design.layout.rims(),
    frame: coarse,
    depth: @depth,
  }

  var painting = Painting(threads, scene, @sky, @budget, grain: grain)
  while not painting.is_done() {
    painting.advance(@effort)
    _ = await Window.next_frame()
  }

  paint_glow(glow, threads)
  pen = wiped(canvas, @frame.width, @frame.height)
  scenery.paint_pavement(pen, @frame, @sky)
  if @shows_umbrellas { scenery.paint_umbrellas(pen, @design.layout, @frame, @sky) }
  pen.global_alpha = @sky.glow
  pen.draw_image(glow, 0, 0, @frame.width, @frame.height)
  pen.global_alpha = 1
  pen.draw_image(threads, 0, 0)
  release(threads)
  true
}

// Paints a picture for the screen, which has to be shown pixel for pixel, since a browser that
// shrinks a canvas breaks its lines into dots. It's woven at twice the size and then halved, which
// averages every four pixels in any browser.
pub fn Still.paint_small(self, canvas: HTMLCanvasElement) {
  large = new_canvas()
  if await Still { ..self, frame: @frame.enlarged(2.0) }.paint(large) {
    wiped(canvas, @frame.width, @frame.height).draw_image(large, 0, 0, @frame.width, @frame.height)
  }

  release(large)
}

// It's none if the browser can't make a picture this large, as some phones can't.
pub fn Still.as_png(self) -> Blob? {
  canvas = try @blank_canvas()
  png = if await @paint(canvas) { await canvas.blob("image/png") } else { none }
  release(canvas)
  png
}

fn Still.blank_canvas(self) -> HTMLCanvasElement? {
  canvas = new_canvas()
  canvas.width = @frame.width
  canvas.height = @frame.height
  if canvas.get_context("2d") is none { none } else { canvas }
}

fn new_canvas() -> HTMLCanvasElement { document.create_element("canvas") }

// A poster's canvas holds over 100 MB, which the browser is otherwise slow to take back.
fn release(canvas: HTMLCanvasElement) { canvas.width = 0 }
