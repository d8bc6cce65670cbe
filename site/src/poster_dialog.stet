// The dialog in which a poster is framed, previewed and saved.
import browser
import icons { Icon }
import widgets/dialog
import widgets/toasts
import ./drag
import ./frame { Frame }
import ./look
import ./names { file_name }
import ./paper { Paper, Shape }
import ./still { Still }
import ./studio
import ./viewport

const poster_budget = 800_000
const effort_per_frame = 300_000

table Subject | label: Str {
  whole       | "The whole design"
  close_up    | "The middle of the screen"
}

// These outlast the dialog, so that a second poster starts out like the first.
var size = Paper.a2
var shape = Shape.portrait
var subject = Subject.whole

live pixels = @size.pixels(@shape)

live chosen = Still {
  design: drag.design,
  frame: frame_for(F64(@pixels.0), F64(@pixels.1)),
  sky: look.sky,
  shows_umbrellas: look.shows_umbrellas,
  depth: look.depth,
  budget: poster_budget,
  effort: effort_per_frame,
}

fn frame_for(width: F64, height: F64) -> Frame {
  if @subject == :close_up and viewport.frame is some(shown) { return shown.resized(width, height) }
  Frame.round(drag.design.bounds(), width, height)
}

pub view PosterDialog(on.close) {
  var has_failed = false

  action save() {
    skip if running

    @has_failed = false
    (width, height) = @pixels
    name = file_name(studio.work.name, "-{width}x{height}.png")
    if await @chosen.as_png() is some(png) {
      Files.download(File([png], name, type: "image/png"))
      toasts.show("Your poster is in your downloads.", kind: :success)
      await on.close()
    } else {
      @has_failed = true
    }
  }

  // An action outlives its view, so the poster would otherwise still arrive.
  fn give_up() {
    save.stop()
    on.close()
  }

  <dialog.Dialog class="poster" aria-label="Save a poster" on.close={give_up()}>
    <Preview/>
    <form on.submit={save()}>
      <h2>"Save a poster"</h2>
      <Options is_disabled={save.running}/>
      <p class="muted" id="poster-size">
        "A PNG of {@pixels.0.with_commas()} × {@pixels.1.with_commas()} pixels, to print at 300 to the inch."
      </p>
      if @has_failed {
        <p class="alert danger" role="alert">
          "This browser couldn't make a picture that large. Try smaller paper."
        </p>
      }
      <footer>
        <button type="button" on.click={give_up()}>"Cancel"</button>
        <button class="primary" aria-busy={save.running}>
          if save.running { "Weaving…" } else { <Icon name={icons.download}/>"Download" }
        </button>
      </footer>
    </form>
  </dialog.Dialog>
}

view Options(is_disabled: Bool) {
  <label>
    "Paper"
    <select value={edit @size} disabled={is_disabled}>
      for choice in Paper.all { <option value={choice.name}>{choice.label}</option> }
    </select>
  </label>
  <label>
    "Shape"
    <select value={edit @shape} disabled={is_disabled}>
      for choice in Shape.all { <option value={choice.name}>{choice.label}</option> }
    </select>
  </label>
  <label>
    "Show"
    <select value={edit @subject} disabled={is_disabled}>
      for choice in Subject.all { <option value={choice.name}>{choice.label}</option> }
    </select>
  </label>
}

view Preview() {
  // The width and the height that it may fill, in CSS pixels.
  var room: (F64, F64)? = none
  var shown_width = 0.0

  fn follow_size(easel: HTMLElement) {
    ResizeObserver(_ => @room = (F64(easel.client_width), F64(easel.client_height))).observe(easel)
  }

  task paint {
    restart on @chosen, @room, viewport.pixel_ratio

    _ = await Window.next_frame()
    (width, height) = @room else return
    ratio = window.device_pixel_ratio
    shrink = min(width / @chosen.frame.width, height / @chosen.frame.height)
    small = @chosen.frame.enlarged(shrink * ratio)
    if min(small.width, small.height) < 1.0 { return }
    canvas = document.element("canvas#preview")
    await Still { ..@chosen, frame: small }.paint_small(canvas)
    @shown_width = small.width / ratio
  }

  <figure>
    <div class="easel" on.mount={follow_size(element)}>
      <canvas
        id="preview"
        role="img"
        aria-label="A preview of the poster"
        style.width="{@shown_width}px"
      ></canvas>
    </div>
  </figure>
}
