// The first half of a double click or tap may close a dialog or a menu. This keeps the second half
// from working whatever was underneath.
import browser
import ./plane { Point }

const overlays = "dialog, [role=menu], .toast"
const longest_pause = 500ms

// A click in an overlay, which may yet have a second half.
data Click { overlay: Element, point: Point }
var first: Click? = none

// Whether the latest press closely followed a click in an overlay that it isn't in itself.
pub var is_second_half = false

// The stage looks after itself, since there the second half may go on to be a stroke.
pub fn watch() {
  window.on_pointerdown(event => press(event), capture: true)
  window.on_pointerup(event => lift(event), capture: true)
  window.on_pointercancel(_ => @first = none, capture: true)
  window.on_mousedown(event => swallow(event), capture: true)
  window.on_click(event => swallow(event), capture: true)
}

fn point_of(event: MouseEvent) -> Point { Point { x: event.client_x, y: event.client_y } }

fn Click.is_near(self, event: browser.PointerEvent) -> Bool {
  @point.distance_to(point_of(event)) <= if event.pointer_type == "mouse" { 10.0 } else { 30.0 }
}

fn press(event: browser.PointerEvent) {
  forget_soon.stop()
  overlay = event.target_element?.closest(overlays)
  @is_second_half = @first is some(click) and click.is_near(event) and overlay != click.overlay
  if not @is_second_half {
    @first = overlay.map(it => Click { overlay: it, point: point_of(event) })
  }
}

fn lift(event: browser.PointerEvent) {
  if @first is some(click) and click.is_near(event) { forget_soon() } else { @first = none }
}

// The pause counts from when the page has answered the click, which a large design can delay.
action forget_soon() {
  restart if running

  _ = await Window.next_frame()
  await sleep(longest_pause)
  @first = none
}

// A click that's made by a key has no count.
fn swallow(event: MouseEvent) {
  if not @is_second_half or event.detail == 0 { return }
  event.prevent_default()
  event.stop_propagation()
}
