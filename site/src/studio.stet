// The design that's being worked on, and every way to change it.
import storage
import extra/undo { History }
import widgets/toasts
import ./clearing
import ./design { Design, read_design }
import ./gesture { Gesture, Grip, Kit, Touch }
import ./patterns { Pattern }
import ./plane { Point }
import ./snap
import ./viewport
import ./weather

// Earlier versions kept the design in :local, which is where it's found until it's first changed.
var earlier_text: Text? = if Storage.get(:unsent, "design") is none {
  Storage.get(:local, "design")
} else {
  none
}

live earlier_design = read_design(@earlier_text else "")
live first_design = @earlier_design else Pattern.courtyard.design()

// Only :unsent outlasts a browser that's killed.
live saved = storage.slot(
  "design",
  @first_design,
  from_text: read_design,
  area: :unsent,
  on.outside_change: follow_other_tab(),
)

task announce_unreadable {
  run while @saved.is_unreadable or (@earlier_text is not none and @earlier_design is none)

  toasts.show("Your saved design couldn't be read.", kind: :warning, duration: 0s)
}

var history = History<Design>.new(max_steps: 200)
var drag: Gesture? = none
pub var kit = Kit {}

// The position in the layout of the umbrella that was last picked.
var picked: Int? = none

// The umbrella that the latest change nudged, if it was a nudge.
var nudged: Int? = none

// The design as it looks now, partway through any drag.
pub live current: Design = @drag?.design else @saved.value
pub live wet_stroke = @drag?.wet_stroke()

pub live held: Grip? = @drag?.grip()
pub live is_dragging = @drag is not none

// An umbrella that can't be seen can't be moved or removed by accident.
pub live kit_in_use = Kit { ..@kit, is_pinned: @kit.is_pinned or not weather.shows_umbrellas }
pub live selected: Int? = if weather.shows_umbrellas { @picked } else { none }

pub live can_undo = @history.can_undo()
pub live can_redo = @history.can_redo()

pub fn choose(chosen: Kit) { @kit = chosen }

pub fn press(touch: Touch) {
  @drag = Gesture.begin(@saved.value, @kit_in_use, touch)
  @picked = @held?.umbrella
}

pub fn move(touch: Touch) {
  if edit @drag is some(it) { it.move_to(touch) }
}

pub fn release() {
  finished = @drag.take() else return
  commit(finished.finish())
}

// Drops the drag that's under way, and leaves the design as it was before that.
pub fn cancel() { @drag = none }

// Ends a drag that the person didn't mean to end.
pub fn interrupt() {
  if @drag is some(it) and it.outlasts_interruption() { release() } else { cancel() }
}

// Drops the selection too, as is needed whenever the umbrellas may no longer be the same ones.
pub fn let_go() {
  cancel()
  @nudged = none
  @picked = none
}

// Every change ends here. A drag that's still under way began from the old design, so it's dropped.
fn commit(changed: Design, nudges: Int? = none) {
  cancel()
  if changed == @saved.value { return }

  // A run of nudges to one umbrella is one step, or a held key would fill the history.
  if nudges is none or nudges != @nudged { @history.record(@saved.value) }
  @nudged = nudges
  @saved.set(changed)
}

// Partway through a drag, this takes back just the drag.
pub fn undo_step() {
  var restored = copy @saved.value
  if not @is_dragging and @history.undo(edit restored) { @saved.set(restored) }
  let_go()
}

pub fn redo_step() {
  if @is_dragging { return }
  var restored = copy @saved.value
  if @history.redo(edit restored) { @saved.set(restored) }
  let_go()
}

// Undo would otherwise erase what the other tab did.
fn follow_other_tab() {
  @history.clear()
  let_go()
}

pub fn start_from(pattern: Pattern) {
  commit(pattern.design())
  let_go()
  show_all()
}

pub fn clear_ink() { commit(Design { ..@saved.value, strokes: [] }) }

pub fn add_umbrella() {
  if @is_dragging or @saved.value.layout.is_full() { return }
  wanted = viewport.place_for_umbrella() else return
  layout = clearing.with_umbrella(@saved.value, wanted) else {
    toasts.show("There's no room for an umbrella that's clear of your ink.")
    return
  }

  commit(Design { ..@saved.value, layout })
  newest = layout.umbrellas.size - 1
  @picked = newest
  weather.show_umbrellas(true)
  viewport.bring_into_view(layout.umbrellas[newest].rim, @current.bounds())
}

pub fn show_all() { viewport.show_all(@current.bounds()) }

pub fn remove_umbrella() {
  var changed = copy @saved.value
  changed.layout.remove(@selected else return)
  @picked = none
  commit(changed)
}

pub fn select_next() {
  count = @saved.value.layout.umbrellas.size
  if count == 0 or @is_dragging { return }
  @picked = ((@picked else -1) + 1) % count
  weather.show_umbrellas(true)
}

// Moves or resizes the selected umbrella by some pixels, unless it's pinned.
pub fn nudge(shift: Point, growth: F64) {
  (index, frame) = (@selected else return, viewport.frame else return)
  if @kit.is_pinned { return }
  var changed = copy @saved.value
  rim = changed.layout.umbrellas[index].rim

  // It snaps from less than a step away, so that the next step can pull it free.
  reach = 0.6 * (shift.length() + growth.abs()) / frame.scale
  if growth == 0.0 {
    snap.move(edit changed.layout, index, rim.center + shift / frame.scale, reach)
  } else {
    snap.resize(edit changed.layout, index, rim.grown_by(growth / frame.scale), reach)
  }

  commit(changed, nudges: index)
}
