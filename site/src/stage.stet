// The square, as the person sees and touches it.
import browser
import extra/gestures
import extra/zoomable/buttons
import ./double_click
import ./frame { Spot }
import ./gesture { Grip, Touch, grip_at }
import ./layers { Layers }
import ./marks { Marks }
import ./plane { Point }
import ./sight
import ./studio
import ./viewport
import ./weather

// What the pointers that are down are doing. The second half of a double click is `waiting` until
// it turns out to be a drag.
type Role =
  | resting
  | waiting(press: PointerEvent)
  | editing(pointer: Int, is_finger: Bool)
  | steering

var pointers = gestures.Pointers.new()
var role = Role.resting

// Where a mouse or a pen is hovering.
var hover: Touch? = none

// The umbrella that's held, or else the one that a press would pick up.
live grip: Grip? = if studio.is_dragging {
  studio.held
} else if @hover is some(touch) {
  grip_at(studio.current.layout, studio.kit_in_use, touch)
} else {
  none
}

live cursor: Literal = match @grip {
  some(Grip { is_on_rim: true, .. }) => "nwse-resize"
  some(_) => if studio.is_dragging { "grabbing" } else { "grab" }
  none if @role == :steering => "grabbing"
  none if studio.kit.tool == :hand => "grab"
  none if studio.kit.tool == :eraser => "cell"
  none => "crosshair"
}

fn measure(stage: HTMLElement) {
  (width, height) = (F64(stage.client_width), F64(stage.client_height))
  viewport.resize(width, height, window.device_pixel_ratio, studio.current.bounds())
}

fn follow_size(stage: HTMLElement) {
  ResizeObserver(_ => measure(stage)).observe(stage)

  // A window that's moved to another screen may keep its size, and have more or fewer pixels.
  loop {
    _ = await window.match_media("(resolution: {window.device_pixel_ratio}dppx)").next_change()
    measure(stage)
  }
}

fn spot_of(event: PointerEvent) -> Spot { :pixel(Point { x: event.x, y: event.y }) }

// The keys may have begun a drag of their own, if this pointer's has been ended.
fn is_editing(event: PointerEvent) -> Bool {
  @role == :editing(event.id, event.touch) and not sight.is_down
}

fn press(event: PointerEvent) {
  // Someone who's drawing with a pen may rest their hand on the screen.
  if event.touch and @role is :editing(_, false) { return }
  @pointers.press(event)
  if double_click.is_second_half and @pointers.count() == 1 {
    @role = :waiting(event)
  } else {
    begin(event)
  }
}

// The first pointer works on the design. Any other button, or a second finger, moves the view, and
// takes back what the first began, though a second finger leaves a long stroke.
fn begin(event: PointerEvent) {
  sight.put_away()
  if @pointers.count() == 1 and event.button == 0 and studio.kit.tool != :hand {
    @role = :editing(event.id, event.touch)
    studio.press(spot_of(event))
  } else {
    @role = :steering
    if event.touch { studio.interrupt() } else { studio.cancel() }
  }
}

// A click may slip by a few pixels, and a tap by a few more.
fn is_drag(from: PointerEvent, to: PointerEvent) -> Bool {
  slip = if from.touch or from.pen { 12.0 } else { 8.0 }
  to.id == from.id and Point { x: to.x - from.x, y: to.y - from.y }.length() > slip
}

fn move(event: PointerEvent) {
  if @role is :waiting(first) and is_drag(first, event) { begin(first) }
  @hover = if event.touch { none } else { viewport.touch_at(spot_of(event)) }
  if is_editing(event) { studio.move(spot_of(event)) }
  if @pointers.move(event) is some(motion) and @role == :steering { viewport.follow(motion) }
}

fn lift(event: PointerEvent) {
  @pointers.lift(event)
  if is_editing(event) { studio.release() }
  if @pointers.count() == 0 { @role = :resting }
}

fn interrupt(event: PointerEvent) {
  @pointers.cancel(event)
  if is_editing(event) { studio.interrupt() }
  if @pointers.count() == 0 { @role = :resting }
}

// A wheel's position is rounded to whole pixels, which would make the square creep under the mouse.
fn turn_wheel(event: PointerEvent) {
  var motion = gestures.wheel(event, always_zooms: true)
  if @role is :editing(_, false) and studio.is_dragging and studio.spot is :pixel(tool) {
    (motion.x, motion.y) = (tool.x, tool.y)
  }

  viewport.follow(motion)
}

pub view Stage() {
  <div
    id="stage"
    style.cursor={@cursor}
    on.mount={await follow_size(element)}
    on.pointerdown={press(event)}
    on.pointermove={move(event)}
    on.pointerup={lift(event)}
    on.pointercancel={interrupt(event)}
    on.pointerleave={@hover = none}
    on.contextmenu={event.prevent_default()}
    on.wheel.prevent={turn_wheel(event)}
  >
    <Layers/>
    if sight.is_shown { <div id="sight" class.down={sight.is_down}></div> }
    if weather.shows_umbrellas and viewport.frame is some(frame) {
      <Marks frame={frame} grip={@grip}/>
    }
  </div>
  <buttons.Buttons
    can_zoom_in={viewport.can_zoom_in}
    can_zoom_out={true}
    on.zoom={if value == 0.0 { studio.show_all() } else { viewport.zoom(value) }}
  />
}
