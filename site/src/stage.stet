// The square, as the person sees and touches it.
import browser
import extra/gestures
import extra/zoomable/buttons
import ./double_click
import ./drag { Holder }
import ./gesture { Grip, Touch, grip_at }
import ./layers { Layers }
import ./look
import ./marks { Marks }
import ./plane { Point }
import ./sight
import ./studio
import ./viewport

// What the pointers that are down were pressed for. One stays `on_tool` even once its drag has been
// ended, so it's drag.stet that knows who's drawing.
type Role = resting | on_tool(is_finger: Bool) | steering

var pointers = gestures.Pointers.new()
var role = Role.resting

// Where a mouse or a pen is hovering.
var hover: Touch? = none

// The umbrella that's held, or else the one that a press would pick up.
live grip: Grip? = if drag.is_under_way {
  drag.grip
} else if @hover is some(touch) {
  grip_at(drag.design.layout, studio.kit_in_use, touch)
} else {
  none
}

live cursor: Literal = match @grip {
  some(Grip { is_on_rim: true, .. }) => "nwse-resize"
  some(_) => if drag.is_under_way { "grabbing" } else { "grab" }
  none if @role == :steering => "grabbing"
  none if studio.kit.tool == :hand => "grab"
  none if studio.kit.tool == :eraser => "cell"
  none => "crosshair"
}

fn measure(stage: HTMLElement) {
  (width, height) = (F64(stage.client_width), F64(stage.client_height))
  viewport.resize(width, height, window.device_pixel_ratio)
}

fn follow_size(stage: HTMLElement) {
  ResizeObserver(_ => measure(stage)).observe(stage)

  // A window that's moved to another screen may keep its size, and have more or fewer pixels.
  loop {
    _ = await window.match_media("(resolution: {window.device_pixel_ratio}dppx)").next_change()
    measure(stage)
  }
}

fn holder_of(event: PointerEvent) -> Holder {
  :pointer(event.id, event.touch, Point { x: event.x, y: event.y })
}

fn press(event: PointerEvent) {
  // Someone who's drawing with a pen may rest their hand on the screen.
  if event.touch and @role is :on_tool(false) { return }
  @pointers.press(event)
  if not double_click.holds_back(event, @pointers.count() == 1) { begin(event) }
}

// The first pointer works on the design. Any other button, or a second finger, moves the view, and
// takes back what the first began, though a second finger leaves a long stroke.
fn begin(event: PointerEvent) {
  sight.put_away()
  if @pointers.count() == 1 and event.button == 0 and studio.kit.tool != :hand {
    @role = :on_tool(event.touch)
    if viewport.frame is some(frame) { drag.begin(holder_of(event), frame) }
  } else {
    @role = :steering
    if event.touch { drag.interrupt() } else { drag.cancel() }
  }
}

fn move(event: PointerEvent) {
  if double_click.press_behind(event) is some(first) { begin(first) }
  if viewport.frame is some(frame) {
    @hover = if event.touch { none } else { holder_of(event).touch_in(frame) }
    drag.move(holder_of(event), frame)
  }

  if @pointers.move(event) is some(motion) and @role == :steering { viewport.follow(motion) }
}

fn lift(event: PointerEvent) {
  @pointers.lift(event)
  if drag.is_held_by(holder_of(event)) { drag.release() }
  if @pointers.count() == 0 { @role = :resting }
}

fn interrupt(event: PointerEvent) {
  @pointers.cancel(event)
  if drag.is_held_by(holder_of(event)) { drag.interrupt() }
  if @pointers.count() == 0 { @role = :resting }
}

// A wheel's position is rounded to whole pixels, which would make the square creep under the mouse.
fn turn_wheel(event: PointerEvent) {
  var motion = gestures.wheel(event, always_zooms: true)
  if drag.holder is some(:pointer(_, false, tool)) { (motion.x, motion.y) = (tool.x, tool.y) }
  viewport.follow(motion)
}

pub view Stage() {
  <div
    id="stage"
    style.cursor={@cursor}
    on.mount={await follow_size(element)}
    on.pointerdown={press(event)}
    on.pointermove={move(event)}
    on.pointerup={lift(event)}
    on.pointercancel={interrupt(event)}
    on.pointerleave={@hover = none}
    on.contextmenu={event.prevent_default()}
    on.wheel.prevent={turn_wheel(event)}
  >
    <Layers/>
    if sight.is_shown { <div id="sight" class.down={drag.is_by_keys}></div> }
    if look.shows_umbrellas and viewport.frame is some(frame) {
      <Marks frame={frame} grip={@grip}/>
    }
  </div>
  <buttons.Buttons
    can_zoom_in={viewport.can_zoom_in}
    can_zoom_out={true}
    on.zoom={if value == 0.0 { viewport.show_all() } else { viewport.zoom(value) }}
  />
}
