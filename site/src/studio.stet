// The design that's being worked on, and every way to change it.
import storage
import ./colors { Sky }
import ./design { Design }
import ./gesture { Gesture, Grip, Kit, Touch }
import ./patterns
import ./snap
import ./viewport

live saved = storage.slot("design", patterns.courtyard(), on.outside_change: let_go())

var drag: Gesture? = none
pub var kit = Kit {}
pub var sky = Sky.night

// The position in the layout of the umbrella that was last picked.
pub var selected: Int? = none

// The design as it looks now, partway through any drag.
pub live current: Design = @drag?.design else @saved.value
pub live wet_stroke = @drag?.wet_stroke()

pub live held: Grip? = @drag?.grip()
pub live is_dragging = @drag is not none

pub fn choose(chosen: Kit) { @kit = chosen }

pub fn press(touch: Touch) {
  @drag = Gesture.begin(@saved.value, @kit, touch)
  @selected = @held?.umbrella
}

pub fn move(touch: Touch) {
  if edit @drag is some(it) { it.move_to(touch) }
}

pub fn release() {
  finished = @drag.take() else return
  commit(finished.finish())
}

// Drops the drag that's under way, and leaves the design as it was before that.
pub fn cancel() { @drag = none }

// This is for when the umbrellas may no longer be the same ones.
fn let_go() {
  cancel()
  @selected = none
}

// Every change ends here. A drag that's still under way began from the old design, so it's dropped.
fn commit(changed: Design) {
  cancel()
  if changed != @saved.value { @saved.set(changed) }
}

// If the only room for it is off the screen, the view pulls back to show it.
pub fn add_umbrella() {
  wanted = viewport.place_for_umbrella() else return
  var changed = copy @saved.value
  if not snap.open(edit changed.layout, wanted) { return }
  commit(changed)
  newest = changed.layout.umbrellas.size - 1
  @selected = newest
  if not viewport.shows(changed.layout.umbrellas[newest].rim.center) { show_all() }
}

pub fn show_all() { viewport.show_all(@current.bounds()) }

pub fn remove_umbrella() {
  var changed = copy @saved.value
  changed.layout.remove(@selected.take() else return)
  commit(changed)
}
