// The first half of a double click or tap may close a dialog, a menu or a notice. This keeps the
// second half from working whatever was underneath.
//
// Every Stet page already drops the second click if the first put another control in its place
// (`stet doc PAGES.unasked`). That's all that stops a double click on Duplicate from duplicating
// the row that has moved under it. But it goes by clicks, so this file adds three things:
//
// - The square, which is worked by presses, holds the second half back until it becomes a drag.
// - A slider ignores it, though a press or a touch moves one before there's any click.
// - Any other control ignores it even if the browser took the two for separate clicks, as it may
//   if the second lands a little aside.
import browser
import ./plane { Point }

const overlays = "dialog, [role=menu], .toast"
const longest_pause = 500ms

// A click in an overlay, which may yet have a second half.
data Click { overlay: Element, point: Point }
var first: Click? = none

// Whether the latest press closely followed a click in an overlay that it isn't in itself.
var is_second_half = false

// A second half on the square that's still down, and hasn't yet moved far.
var held_back: PointerEvent? = none

pub fn watch() {
  window.on_pointerdown(event => press(event), capture: true)
  window.on_pointerup(event => lift(event), capture: true)
  window.on_pointercancel(event => cancel(event), capture: true)
  window.on_mousedown(event => swallow(event), capture: true)
  window.on_click(event => swallow(event), capture: true)
}

fn point_of(event: MouseEvent) -> Point { Point { x: event.client_x, y: event.client_y } }

fn Click.is_near(self, event: browser.PointerEvent) -> Bool {
  @point.distance_to(point_of(event)) <= if event.pointer_type == "mouse" { 10.0 } else { 30.0 }
}

fn press(event: browser.PointerEvent) {
  forget_soon.stop()
  overlay = event.target_element?.closest(overlays)
  @is_second_half = @first is some(click) and click.is_near(event) and overlay != click.overlay
  if not @is_second_half {
    @first = overlay.map(it => Click { overlay: it, point: point_of(event) })
  }
}

fn cancel(event: browser.PointerEvent) {
  stop_holding(event)
  @first = none
}

fn lift(event: browser.PointerEvent) {
  stop_holding(event)
  if @first is some(click) and click.is_near(event) { forget_soon() } else { @first = none }
}

// The pause counts from when the page has answered the click, which a large design can delay.
action forget_soon() {
  restart if running

  _ = await Window.next_frame()
  await sleep(longest_pause)
  @first = none
}

// A click that's made by a key has no count.
fn swallow(event: MouseEvent) {
  if not @is_second_half or event.detail == 0 { return }
  event.prevent_default()
  event.stop_propagation()
}

// Listening for touches on the whole window would hold up its scrolling, so each slider asks.
pub fn guard_slider(slider: HTMLElement) {
  slider.on_touchstart(event => if @is_second_half { event.prevent_default() })
}

// Whether the square is to ignore this press for now. One that joins another pointer never is.
pub fn holds_back(event: PointerEvent, is_alone: Bool) -> Bool {
  @held_back = if @is_second_half and is_alone { event } else { none }
  @held_back is not none
}

// Gives up the press that was held back, if this move makes a drag of it. A click may slip by a few
// pixels, and a tap by a few more.
pub fn press_behind(move: PointerEvent) -> PointerEvent? {
  from = try @held_back
  slip = if from.touch or from.pen { 12.0 } else { 8.0 }
  distance = Point { x: move.x - from.x, y: move.y - from.y }.length()
  if move.id == from.id and distance > slip { @held_back.take() } else { none }
}

fn stop_holding(event: browser.PointerEvent) {
  if @held_back?.id == event.pointer_id { @held_back = none }
}
