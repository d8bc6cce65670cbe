// What the buttons and the keys do to the open design, and to any drag that's under way.
import widgets/toasts
import ./clearing
import ./design { Design }
import ./drag
import ./history
import ./plane { Point }
import ./selection
import ./snap
import ./studio
import ./viewport

// Drops the drag and the selection, as is needed whenever the umbrellas may no longer be the same.
pub fn let_go() {
  drag.cancel()
  history.end_run_of_nudges()
  selection.pick(none)
}

// A drag that's still under way began from the old design, so it's dropped.
fn commit(changed: Design, nudges: Int? = none) {
  drag.cancel()
  studio.change(changed, nudges: nudges)
}

// Partway through a drag, this takes back just the drag.
pub fn undo_step() {
  if not drag.is_under_way { studio.step_back() }
  let_go()
}

pub fn redo_step() {
  if drag.is_under_way { return }
  studio.step_forward()
  let_go()
}

pub fn clear_ink() { commit(Design { ..studio.work.design, strokes: [] }) }

pub fn add_umbrella() {
  if drag.is_under_way or studio.work.design.layout.is_full() { return }
  wanted = viewport.place_for_umbrella() else return
  layout = clearing.with_umbrella(studio.work.design, wanted) else {
    toasts.show("There's no room for an umbrella that's clear of your ink.")
    return
  }

  commit(Design { ..studio.work.design, layout })
  newest = layout.umbrellas.size - 1
  selection.show(newest)
  viewport.bring_into_view(layout.umbrellas[newest].rim)
}

pub fn remove_umbrella() {
  var changed = copy studio.work.design
  changed.layout.remove(selection.umbrella else return)
  selection.pick(none)
  commit(changed)
}

pub fn select_next() {
  if not drag.is_under_way {
    selection.show_next(studio.work.design.layout.umbrellas.size)
  }
}

// Moves or resizes the selected umbrella by some pixels, unless it's pinned.
pub fn nudge(shift: Point, growth: F64) {
  (index, frame) = (selection.umbrella else return, viewport.frame else return)
  if studio.kit.is_pinned { return }
  var changed = copy studio.work.design
  rim = changed.layout.umbrellas[index].rim

  // It snaps from less than a step away, so that the next step can pull it free.
  reach = 0.6 * (shift.length() + growth.abs()) / frame.scale
  if growth == 0.0 {
    snap.move(edit changed.layout, index, rim.center + shift / frame.scale, reach)
  } else {
    snap.resize(edit changed.layout, index, rim.grown_by(growth / frame.scale), reach)
  }

  commit(changed, nudges: index)
}
