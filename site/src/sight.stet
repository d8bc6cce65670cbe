// Lets the keyboard use the tools. They work in the middle of the screen, where a sight shows, and
// the arrows slide the square underneath.
import extra/gestures { Motion }
import ./gesture { Touch }
import ./plane { Point }
import ./studio
import ./viewport

// How many pixels one press of an arrow pans the view, with the tool lifted and with it down.
const stride = 60.0
const step = 10.0

pub var is_shown = false

// Whether the latest drag was begun by a key. Escape and Undo may have ended it since.
var is_keyed = false
pub live is_down = @is_keyed and studio.is_dragging

fn touch() -> Touch? {
  viewport.frame.map(frame => Touch(frame.center, 1.0 / frame.scale))
}

// Puts the tool down, or lifts it.
pub fn toggle() {
  if @is_down {
    studio.release()
  } else if not studio.is_dragging {
    studio.press(touch() else return)
    (@is_keyed, @is_shown) = (true, true)
  }
}

pub fn push(way: Point) {
  pixels = if @is_down { step } else { stride }
  viewport.follow(Motion { x: 0.0, y: 0.0, dx: -way.x * pixels, dy: -way.y * pixels })
  @is_shown = true
  if @is_down { studio.move(touch() else return) }
}

// Hands over to a pointer, and keeps what the keys had drawn.
pub fn put_away() {
  if @is_down { studio.release() }
  (@is_keyed, @is_shown) = (false, false)
}
