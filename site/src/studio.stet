// The design that's being worked on, and every way to change it.
import widgets/toasts
import ./clearing
import ./design { Design }
import ./frame { Frame, Spot }
import ./gesture { Gesture, Grip, Kit, Touch }
import ./history
import ./names { Name }
import ./plane { Point }
import ./selection
import ./shelf { Work }
import ./snap
import ./store
import ./viewport
import ./weather

// The square hasn't jumped if it moves under the tool by less than this many pixels.
const least_jump = 0.01

// The design that's open in this tab, which may not be on the shelf. Until the shelf has been read,
// it's only a stand-in.
pub var work = Work { id: "", name: "Untitled", design: Design {} }
pub var is_ready = false

var drag: Gesture? = none
pub var kit = Kit {}

// Where the drag's tool is.
pub var spot = Spot.middle

// The design as it looks now, partway through any drag.
pub live current: Design = @drag?.design else @work.design
pub live wet_stroke = @drag?.wet_stroke()

pub live held: Grip? = @drag?.grip()
pub live is_dragging = @drag is not none

// An umbrella that can't be seen can't be moved by accident.
pub live kit_in_use = Kit { ..@kit, is_pinned: @kit.is_pinned or not weather.shows_umbrellas }

pub fn choose(chosen: Kit) { @kit = chosen }

pub fn press(at: Spot) {
  touch = viewport.touch_at(at) else return
  @drag = Gesture.begin(@work.design, @kit_in_use, touch, depth: weather.depth)
  @spot = at
  selection.pick(@held?.umbrella)
}

pub fn move(to: Spot) {
  touch = viewport.touch_at(to) else return
  if edit @drag is some(it) { it.move_to(touch, depth: weather.depth) }
  @spot = to
}

pub fn release() {
  finished = @drag.take() else return
  commit(finished.finish())
}

// If this change of view would take the square from under the tool, the drag ends where it is.
pub fn release_before_jump(before: Frame, after: Frame) {
  shift = before.point_under(@spot).distance_to(after.point_under(@spot))
  if shift * after.scale >= least_jump { release() }
}

// Drops the drag that's under way, and leaves the design as it was before that.
pub fn cancel() { @drag = none }

// Ends a drag that the person didn't mean to end.
pub fn interrupt() {
  if @drag is some(it) and it.outlasts_interruption() { release() } else { cancel() }
}

// Drops the selection too, as is needed whenever the umbrellas may no longer be the same ones.
pub fn let_go() {
  cancel()
  history.end_run_of_nudges()
  selection.pick(none)
}

// Every change ends here. A drag that's still under way began from the old design, so it's dropped.
fn commit(changed: Design, nudges: Int? = none) {
  cancel()
  if changed == @work.design { return }
  history.record(@work.design, nudges)
  save(changed)
}

// Partway through a drag, this takes back just the drag.
pub fn undo_step() {
  if not @is_dragging and history.step_back(@work.design) is some(restored) { save(restored) }
  let_go()
}

pub fn redo_step() {
  if @is_dragging { return }
  if history.step_forward(@work.design) is some(restored) { save(restored) }
  let_go()
}

fn save(design: Design) {
  @work = store.keep(Work { ..@work, design })
  note_opened()
}

// The id of the design that this tab had open before it was reloaded.
pub fn last_opened() -> Text? { Storage.get(:tab, "open") }

// If the browser refuses, a reload just opens the top one.
fn note_opened() { _ = Storage.set(:tab, "open", @work.id) }

// Puts the open design on the shelf under a new name.
pub fn keep_as(name: Name) {
  @work.name = name
  save(@work.design)
}

live on_shelf = store.find(@work.id)
live is_outdated = @on_shelf != @work

// Takes up any change to the open design that wasn't made here. If it has left the shelf, it stays.
task follow_shelf {
  run while @on_shelf is some(shelved) and @is_outdated

  if shelved.design != @work.design {
    // Undo would otherwise erase what another tab did.
    history.clear()
    let_go()
  }

  @work = shelved
}

pub fn open(next: Work) {
  let_go()
  history.switch(@work, next)
  (@work, @is_ready) = (next, true)
  note_opened()
  show_all()
}

pub fn clear_ink() { commit(Design { ..@work.design, strokes: [] }) }

pub fn add_umbrella() {
  if @is_dragging or @work.design.layout.is_full() { return }
  wanted = viewport.place_for_umbrella() else return
  layout = clearing.with_umbrella(@work.design, wanted) else {
    toasts.show("There's no room for an umbrella that's clear of your ink.")
    return
  }

  commit(Design { ..@work.design, layout })
  newest = layout.umbrellas.size - 1
  selection.show(newest)
  viewport.bring_into_view(layout.umbrellas[newest].rim, @current.bounds())
}

pub fn show_all() {
  was_dragging = @is_dragging
  viewport.show_all(@current.bounds())

  // If that ended a stroke, there's more to show.
  if was_dragging and not @is_dragging { viewport.show_all(@current.bounds()) }
}

pub fn remove_umbrella() {
  var changed = copy @work.design
  changed.layout.remove(selection.umbrella else return)
  selection.pick(none)
  commit(changed)
}

pub fn select_next() {
  if not @is_dragging { selection.show_next(@work.design.layout.umbrellas.size) }
}

// Moves or resizes the selected umbrella by some pixels, unless it's pinned.
pub fn nudge(shift: Point, growth: F64) {
  (index, frame) = (selection.umbrella else return, viewport.frame else return)
  if @kit.is_pinned { return }
  var changed = copy @work.design
  rim = changed.layout.umbrellas[index].rim

  // It snaps from less than a step away, so that the next step can pull it free.
  reach = 0.6 * (shift.length() + growth.abs()) / frame.scale
  if growth == 0.0 {
    snap.move(edit changed.layout, index, rim.center + shift / frame.scale, reach)
  } else {
    snap.resize(edit changed.layout, index, rim.grown_by(growth / frame.scale), reach)
  }

  commit(changed, nudges: index)
}
