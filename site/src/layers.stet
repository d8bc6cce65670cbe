// The canvases that make up the picture, and the tasks that keep them painted.
import browser
import ./lace { Painting, paint_glow, wiped }
import ./scenery
import ./stroke { Figure }
import ./studio
import ./viewport
import ./weaver { Scene }

// The most dashes that the copies on the screen may have between them.
const screen_budget = 400_000

// A frame's share of the weaving. During a drag it's all that there's time for.
const effort_per_frame = 60_000

// How many copies are on the screen, and whether that's all that there will be.
pub data Progress { copies: Int = 0, is_done: Bool = false }
pub var progress = Progress {}

live canvas_frame = viewport.frame.map(frame => frame.enlarged(viewport.pixel_ratio))
live layout = studio.design.layout
live strokes = studio.design.strokes
live figures = Frozen.of(@strokes.map(stroke => Figure.of(stroke.value)))

fn layer(name: Str) -> HTMLCanvasElement {
  document.get_element_by_id(name)?.as<HTMLCanvasElement>() else panic("Layers draws each canvas")
}

pub view Layers() {
  task paint_scenery {
    restart on @canvas_frame, @layout, studio.sky

    _ = await Window.next_frame()
    frame = @canvas_frame else return
    pen = wiped(layer("scenery"), frame.width, frame.height)
    scenery.paint_pavement(pen, frame, studio.sky)
    for umbrella in @layout.umbrellas { scenery.paint_umbrella(pen, umbrella, frame, studio.sky) }
  }

  task paint_lace {
    restart on @canvas_frame, @layout, @strokes, studio.sky

    _ = await Window.next_frame()
    frame = @canvas_frame else return
    scene = Scene { figures: @figures, rims: @layout.rims(), frame }
    var painting = Painting(layer("lace"), scene, studio.sky, screen_budget), copies = 0
    loop {
      copies += painting.advance(effort_per_frame)
      paint_glow(layer("glow"), layer("lace"))
      @progress = Progress { copies, is_done: painting.is_done() }
      if painting.is_done() { return }
      _ = await Window.next_frame()
    }
  }

  <canvas id="scenery"></canvas>
  <canvas id="glow" style.opacity={studio.sky.glow}></canvas>
  <canvas id="lace" role="img" aria-label="The drawing and its reflections"></canvas>
}
