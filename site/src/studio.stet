// The design that's being worked on, and every way to change it.
import extra/undo { History }
import widgets/toasts
import ./clearing
import ./design { Design }
import ./frame { Frame, Spot }
import ./gesture { Gesture, Grip, Kit, Touch }
import ./names { Name }
import ./plane { Point }
import ./shelf { Work }
import ./snap
import ./store
import ./viewport
import ./weather

const most_steps = 200

// The square hasn't jumped if it moves under the tool by less than this many pixels.
const least_jump = 0.01

// The design that's open in this tab, which may not be on the shelf. Until the shelf has been read,
// it's only a stand-in.
pub var work = Work { id: "", name: "Untitled", design: Design {} }
pub var is_ready = false

var history = History<Design>.new(max_steps: most_steps)

// The history of a design that's no longer open, and the design that it leads up to.
data Past { history: History<Design>, design: Design }
var pasts = Map<Text, Past>()

var drag: Gesture? = none
pub var kit = Kit {}

// Where the drag's tool is.
pub var spot = Spot.middle

// The position in the layout of the umbrella that was last picked.
var picked: Int? = none

// The umbrella that the latest change nudged, if it was a nudge.
var nudged: Int? = none

// The design as it looks now, partway through any drag.
pub live current: Design = @drag?.design else @work.design
pub live wet_stroke = @drag?.wet_stroke()

pub live held: Grip? = @drag?.grip()
pub live is_dragging = @drag is not none

// An umbrella that can't be seen can't be moved or removed by accident.
pub live kit_in_use = Kit { ..@kit, is_pinned: @kit.is_pinned or not weather.shows_umbrellas }
pub live selected: Int? = if weather.shows_umbrellas { @picked } else { none }

pub live can_undo = @history.can_undo()
pub live can_redo = @history.can_redo()

pub fn choose(chosen: Kit) { @kit = chosen }

pub fn press(at: Spot) {
  touch = viewport.touch_at(at) else return
  @drag = Gesture.begin(@work.design, @kit_in_use, touch, depth: weather.depth)
  (@picked, @spot) = (@held?.umbrella, at)
}

pub fn move(to: Spot) {
  touch = viewport.touch_at(to) else return
  if edit @drag is some(it) { it.move_to(touch, depth: weather.depth) }
  @spot = to
}

pub fn release() {
  finished = @drag.take() else return
  commit(finished.finish())
}

// If this change of view would take the square from under the tool, the drag ends where it is.
pub fn release_before_jump(before: Frame, after: Frame) {
  shift = before.point_under(@spot).distance_to(after.point_under(@spot))
  if shift * after.scale >= least_jump { release() }
}

// Drops the drag that's under way, and leaves the design as it was before that.
pub fn cancel() { @drag = none }

// Ends a drag that the person didn't mean to end.
pub fn interrupt() {
  if @drag is some(it) and it.outlasts_interruption() { release() } else { cancel() }
}

// Drops the selection too, as is needed whenever the umbrellas may no longer be the same ones.
pub fn let_go() {
  cancel()
  @nudged = none
  @picked = none
}

// Every change ends here. A drag that's still under way began from the old design, so it's dropped.
fn commit(changed: Design, nudges: Int? = none) {
  cancel()
  if changed == @work.design { return }

  // A run of nudges to one umbrella is one step, or a held key would fill the history.
  if nudges is none or nudges != @nudged { @history.record(@work.design) }
  @nudged = nudges
  save(changed)
}

// Partway through a drag, this takes back just the drag.
pub fn undo_step() {
  var restored = copy @work.design
  if not @is_dragging and @history.undo(edit restored) { save(restored) }
  let_go()
}

pub fn redo_step() {
  if @is_dragging { return }
  var restored = copy @work.design
  if @history.redo(edit restored) { save(restored) }
  let_go()
}

fn save(design: Design) {
  @work = store.keep(Work { ..@work, design })
  note_opened()
}

// The id of the design that this tab had open before it was reloaded.
pub fn last_opened() -> Text? { Storage.get(:tab, "open") }

// If the browser refuses, a reload just opens the top one.
fn note_opened() { _ = Storage.set(:tab, "open", @work.id) }

// Puts the open design on the shelf under a new name.
pub fn keep_as(name: Name) {
  @work.name = name
  save(@work.design)
}

pub fn forget(id: Str) { _ = @pasts.swap_remove(id) }

live on_shelf = store.find(@work.id)
live is_outdated = @on_shelf != @work

// Takes up any change to the open design that wasn't made here. If it has left the shelf, it stays.
task follow_shelf {
  run while @on_shelf is some(shelved) and @is_outdated

  if shelved.design != @work.design {
    // Undo would otherwise erase what another tab did.
    @history.clear()
    let_go()
  }

  @work = shelved
}

pub fn open(next: Work) {
  let_go()
  left = replace(edit @history, History<Design>.new(max_steps: most_steps))
  if left.can_undo() or left.can_redo() {
    @pasts[@work.id] = Past { history: left, design: @work.design }
  }

  // Another tab may have changed it since it was last open here.
  if @pasts.swap_remove(next.id) is some(past) and past.design == next.design {
    @history = past.history
  }

  (@work, @is_ready) = (next, true)
  note_opened()
  show_all()
}

pub fn clear_ink() { commit(Design { ..@work.design, strokes: [] }) }

pub fn add_umbrella() {
  if @is_dragging or @work.design.layout.is_full() { return }
  wanted = viewport.place_for_umbrella() else return
  layout = clearing.with_umbrella(@work.design, wanted) else {
    toasts.show("There's no room for an umbrella that's clear of your ink.")
    return
  }

  commit(Design { ..@work.design, layout })
  newest = layout.umbrellas.size - 1
  @picked = newest
  weather.show_umbrellas(true)
  viewport.bring_into_view(layout.umbrellas[newest].rim, @current.bounds())
}

pub fn show_all() {
  was_dragging = @is_dragging
  viewport.show_all(@current.bounds())

  // If that ended a stroke, there's more to show.
  if was_dragging and not @is_dragging { viewport.show_all(@current.bounds()) }
}

pub fn remove_umbrella() {
  var changed = copy @work.design
  changed.layout.remove(@selected else return)
  @picked = none
  commit(changed)
}

pub fn select_next() {
  count = @work.design.layout.umbrellas.size
  if count == 0 or @is_dragging { return }
  @picked = ((@picked else -1) + 1) % count
  weather.show_umbrellas(true)
}

// Moves or resizes the selected umbrella by some pixels, unless it's pinned.
pub fn nudge(shift: Point, growth: F64) {
  (index, frame) = (@selected else return, viewport.frame else return)
  if @kit.is_pinned { return }
  var changed = copy @work.design
  rim = changed.layout.umbrellas[index].rim

  // It snaps from less than a step away, so that the next step can pull it free.
  reach = 0.6 * (shift.length() + growth.abs()) / frame.scale
  if growth == 0.0 {
    snap.move(edit changed.layout, index, rim.center + shift / frame.scale, reach)
  } else {
    snap.resize(edit changed.layout, index, rim.grown_by(growth / frame.scale), reach)
  }

  commit(changed, nudges: index)
}
