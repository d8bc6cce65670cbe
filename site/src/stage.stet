// The square, as the person sees and touches it.
import browser
import ./gesture { Touch }
import ./layers { Layers }
import ./plane { Point }
import ./studio
import ./viewport

fn follow_size(stage: HTMLElement) {
  ResizeObserver(_ => {
    (width, height) = (F64(stage.client_width), F64(stage.client_height))
    viewport.resize(width, height, window.device_pixel_ratio, studio.current.bounds())
  }).observe(stage)
}

fn touch_of(event: PointerEvent) -> Touch? {
  frame = try viewport.frame
  Touch(frame.to_square(Point { x: event.x, y: event.y }), 1.0 / frame.scale)
}

pub view Stage() {
  <div
    id="stage"
    on.mount={follow_size(element)}
    on.pointerdown={if event.button == 0 { studio.press(touch_of(event) else return) }}
    on.pointermove={studio.move(touch_of(event) else return)}
    on.pointerup={studio.release()}
    on.pointercancel={studio.cancel()}
  >
    <Layers/>
  </div>
}
