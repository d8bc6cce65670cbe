// The square, as the person sees and touches it.
import browser
import ./layers { Layers }
import ./studio
import ./viewport

fn follow_size(stage: HTMLElement) {
  ResizeObserver(_ => {
    (width, height) = (F64(stage.client_width), F64(stage.client_height))
    viewport.resize(width, height, window.device_pixel_ratio, studio.design.bounds())
  }).observe(stage)
}

pub view Stage() {
  <div id="stage" on.mount={follow_size(element)}>
    <Layers/>
  </div>
}
