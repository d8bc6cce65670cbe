// The shelf's small pictures. They're painted one at a time, and a little in each frame, so that
// the shelf can be used meanwhile.
import browser
import ./colors { Sky }
import ./design { Design }
import ./frame { Frame }
import ./look
import ./shelf { Work }
import ./still { Still }
import ./viewport

// In CSS pixels.
const side = 96.0

const budget = 15_000
const effort_per_frame = 60_000

// All that a picture depends on. `ratio` changes when the window moves to a sharper screen.
data Subject { design: Design, sky: Sky, ratio: F64 }

pub view Thumbnail(id: Str) {
  <canvas
    id="thumbnail-{id}"
    aria-hidden="true"
    style.width="{side}px"
    style.height="{side}px"
  ></canvas>
}

// Keeps the Thumbnail of each of these designs painted. Those that are in view come first.
pub view Painter(works: List<Work>, children: view()) {
  var painted = Map<Text, Subject>()
  live subjects = Map.of(
    works,
    it => (copy it.id, Subject { design: it.design, sky: look.sky, ratio: viewport.pixel_ratio }),
  )

  task paint_all {
    restart on @subjects

    @painted.retain((id, before) => @subjects.get(id) == before)
    loop {
      _ = await Window.next_frame()
      due = @subjects.keys().filter(id => not @painted.has(id))
      id = due.first_where(it => is_in_view(canvas_of(it))) else due.first() else return
      subject = copy @subjects[id]
      await paint(subject, canvas_of(id))
      @painted[id] = subject
    }
  }

  children()
}

fn canvas_of(id: Str) -> HTMLCanvasElement {
  document.get_element_by_id("thumbnail-{id}")?.as<HTMLCanvasElement>()
    else panic("each design has a Thumbnail")
}

fn is_in_view(canvas: HTMLCanvasElement) -> Bool {
  box = canvas.get_bounding_client_rect()
  box.bottom > 0.0 and box.top < F64(window.inner_height)
}

fn paint(subject: Subject, canvas: HTMLCanvasElement) {
  frame = Frame.round(subject.design.bounds(), side, side).enlarged(window.device_pixel_ratio)
  picture = Still {
    design: subject.design,
    frame,
    sky: subject.sky,
    shows_umbrellas: true,
    depth: :all,
    budget,
    effort: effort_per_frame,
  }

  await picture.paint_small(canvas)
}
