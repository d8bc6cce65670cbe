// The square, as the person sees and touches it.
import browser
import ./gesture { Grip, Touch, grip_at }
import ./layers { Layers }
import ./marks { Marks }
import ./plane { Point }
import ./studio
import ./viewport

// Where a mouse or a pen is hovering.
var hover: Touch? = none

// The umbrella that's held, or else the one that a press would pick up.
live grip: Grip? = if studio.is_dragging {
  studio.held
} else if @hover is some(touch) {
  grip_at(studio.current.layout, studio.kit, touch)
} else {
  none
}

live cursor: Literal = match @grip {
  some(Grip { is_on_rim: true, .. }) => "nwse-resize"
  some(_) => if studio.is_dragging { "grabbing" } else { "grab" }
  none => "crosshair"
}

fn follow_size(stage: HTMLElement) {
  ResizeObserver(_ => {
    (width, height) = (F64(stage.client_width), F64(stage.client_height))
    viewport.resize(width, height, window.device_pixel_ratio, studio.current.bounds())
  }).observe(stage)
}

fn touch_of(event: PointerEvent) -> Touch? {
  frame = try viewport.frame
  Touch(frame.to_square(Point { x: event.x, y: event.y }), 1.0 / frame.scale)
}

fn move(event: PointerEvent) {
  touch = touch_of(event) else return
  @hover = if event.touch { none } else { touch }
  studio.move(touch)
}

pub view Stage() {
  <div
    id="stage"
    style.cursor={@cursor}
    on.mount={follow_size(element)}
    on.pointerdown={if event.button == 0 { studio.press(touch_of(event) else return) }}
    on.pointermove={move(event)}
    on.pointerleave={@hover = none}
    on.pointerup={studio.release()}
    on.pointercancel={studio.cancel()}
  >
    <Layers/>
    if viewport.frame is some(frame) { <Marks frame={frame} grip={@grip}/> }
  </div>
}
