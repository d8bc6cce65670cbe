// The design that's being worked on, and every way to change it.
import storage
import ./colors { Sky }
import ./design { Design }
import ./gesture { Gesture, Kit, Touch }
import ./patterns

live saved = storage.slot("design", patterns.courtyard(), on.outside_change: cancel())

var drag: Gesture? = none
pub var kit = Kit {}
pub var sky = Sky.night

// The design as it looks now, partway through any drag.
pub live current: Design = @drag?.design else @saved.value
pub live wet_stroke = @drag?.wet_stroke()

pub fn choose(chosen: Kit) { @kit = chosen }

pub fn press(touch: Touch) { @drag = Gesture(@saved.value, @kit, touch) }

pub fn move(touch: Touch) {
  if edit @drag is some(it) { it.move_to(touch) }
}

pub fn release() {
  finished = @drag.take() else return
  @saved.set(finished.finish())
}

// Drops the drag that's under way, and leaves the design as it was before that.
pub fn cancel() { @drag = none }
