// Lets the keyboard use the tools. They work in the middle of the screen, where a sight shows, and
// the arrows slide the square underneath.
import ./plane { Point }
import ./studio
import ./viewport

// How many pixels one press of an arrow pans the view, with the tool lifted and with it down.
const stride = 60.0
const step = 10.0

pub var is_shown = false
pub live is_down = studio.is_dragging and studio.spot == :middle

// Puts the tool down, or lifts it.
pub fn toggle() {
  if @is_down {
    studio.release()
  } else if not studio.is_dragging {
    studio.press(:middle)
    @is_shown = true
  }
}

pub fn push(way: Point) {
  pixels = if @is_down { step } else { stride }
  viewport.slide(way * -pixels)
  @is_shown = true
  if @is_down { studio.move(:middle) }
}

// Hands over to a pointer, and keeps what the keys had drawn.
pub fn put_away() {
  if @is_down { studio.release() }
  @is_shown = false
}
