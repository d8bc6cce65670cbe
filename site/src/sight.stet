// Lets the keyboard use the tools. They work in the middle of the screen, where a sight shows, and
// the arrows slide the square underneath.
import ./drag
import ./plane { Point }
import ./viewport

// How many pixels one press of an arrow pans the view, with the tool lifted and with it down.
const stride = 60.0
const step = 10.0

pub var is_shown = false

// Puts the tool down, or lifts it.
pub fn toggle() {
  if drag.is_by_keys {
    drag.release()
  } else if not drag.is_under_way {
    if viewport.frame is some(frame) { drag.begin(:keys, frame) }
    @is_shown = true
  }
}

pub fn push(way: Point) {
  pixels = if drag.is_by_keys { step } else { stride }
  viewport.slide(way * -pixels)
  @is_shown = true
  if viewport.frame is some(frame) { drag.move(:keys, frame) }
}

// Hands over to a pointer, and keeps what the keys had drawn.
pub fn put_away() {
  if drag.is_by_keys { drag.release() }
  @is_shown = false
}
