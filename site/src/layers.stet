// The canvases that make up the picture, and the tasks that keep them painted.
import browser
import ./colors { Sky }
import ./depth { Depth }
import ./drag
import ./frame { Frame }
import ./lace { Painting, paint_glow, wiped }
import ./look
import ./plane { Circle }
import ./rain { Rain }
import ./scenery
import ./stroke { Figure, Stroke, figures_of }
import ./viewport
import ./weaver { Scene }

// The most dashes that the copies on the screen may have between them.
const screen_budget = 200_000

// A frame's share of the weaving. During a drag it's all that there's time for.
const effort_per_frame = 60_000

// How many copies are on the screen, to what depth, and whether that's all that there will be.
pub data Progress { copies: Int = 0, depth: Depth = :all, is_done: Bool = false }
pub var progress = Progress {}

// All that a canvas of lace depends on.
data Picture {
  strokes: List<Frozen<Stroke>>,
  rims: List<Circle>,
  frame: Frame,
  sky: Sky,
  depth: Depth,
}

live canvas_frame = viewport.frame.map(frame => frame.enlarged(viewport.pixel_ratio))
live layout = drag.design.layout
live strokes = drag.design.strokes
live figures = figures_of(@strokes)

live wanted = @canvas_frame.map(frame => {
  Picture { strokes: @strokes, rims: @layout.rims(), frame, sky: look.sky, depth: look.depth }
})

// What the main canvas shows. A new stroke is *wet* until it's there too, and has a canvas of its
// own, so that drawing doesn't disturb the rest of the lace.
var dry: Picture? = none

live wet_strokes = (@added else []) + (drag.wet_stroke.map(it => [Frozen.of(it)]) else [])
live added = added_strokes(@dry, @wanted)

// The strokes that `after` adds. It's none if the two pictures differ in any other way.
fn added_strokes(before: Picture?, after: Picture?) -> List<Frozen<Stroke>>? {
  (old_picture, new_picture) = (try before, try after)
  kept = min(old_picture.strokes.size, new_picture.strokes.size)
  if old_picture != (Picture { ..new_picture, strokes: new_picture.strokes[..kept] }) {
    return none
  }

  new_picture.strokes[kept..]
}

fn layer(name: Str) -> HTMLCanvasElement {
  document.get_element_by_id(name)?.as<HTMLCanvasElement>() else panic("Layers draws each canvas")
}

fn start_painting(name: Str, picture: Picture, drawn: Frozen<List<Figure>>) -> Painting {
  scene = Scene { figures: drawn, rims: picture.rims, frame: picture.frame, depth: picture.depth }
  Painting(layer(name), scene, picture.sky, screen_budget)
}

// Weaves a picture on the main canvas, where it can be seen to grow.
fn grow(picture: Picture) {
  var painting = start_painting("lace", picture, @figures), copies = 0
  @dry = picture
  loop {
    copies += painting.advance(effort_per_frame)
    paint_glow(layer("glow"), layer("lace"))
    @progress = Progress { copies, depth: picture.depth, is_done: painting.is_done() }
    if painting.is_done() { return }
    _ = await Window.next_frame()
  }
}

// Weaves a picture out of sight, and shows it once it's finished.
fn swap_in(picture: Picture) {
  var painting = start_painting("spare", picture, @figures), copies = 0
  @progress.is_done = false
  while not painting.is_done() {
    _ = await Window.next_frame()
    copies += painting.advance(effort_per_frame)
  }

  wiped(layer("lace"), picture.frame.width, picture.frame.height).draw_image(layer("spare"), 0, 0)
  paint_glow(layer("glow"), layer("lace"))
  @dry = picture
  @progress = Progress { copies, depth: picture.depth, is_done: true }
}

pub view Layers() {
  task paint_pavement {
    restart on @canvas_frame, look.sky

    _ = await Window.next_frame()
    frame = @canvas_frame else return
    scenery.paint_pavement(wiped(layer("pavement"), frame.width, frame.height), frame, look.sky)
  }

  task paint_umbrellas {
    restart on @canvas_frame, @layout, look.sky

    _ = await Window.next_frame()
    frame = @canvas_frame else return
    pen = wiped(layer("umbrellas"), frame.width, frame.height)
    scenery.paint_umbrellas(pen, @layout, frame, look.sky)
  }

  task paint_lace {
    restart on @wanted

    _ = await Window.next_frame()
    picture = @wanted else return
    if @added is none { await grow(picture) } else { await swap_in(picture) }
  }

  task paint_wet_strokes {
    restart on @wet_strokes, @canvas_frame, look.sky, look.depth

    _ = await Window.next_frame()
    var painting = start_painting("wet", @wanted else return, figures_of(@wet_strokes))
    while not painting.is_done() {
      painting.advance(effort_per_frame)
      _ = await Window.next_frame()
    }
  }

  <canvas id="pavement"></canvas>
  if look.is_raining { <Rain/> }
  <canvas id="umbrellas" hidden={not look.shows_umbrellas}></canvas>
  <canvas id="glow" style.opacity={look.sky.glow}></canvas>
  <canvas id="lace" role="img" aria-label="The drawing and its reflections"></canvas>
  <canvas id="wet"></canvas>
  <canvas id="spare" hidden></canvas>
}
