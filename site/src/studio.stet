// The design that's open in this tab, and the tools that are chosen. It knows nothing of drags, so
// the page changes the design through drag.stet or edits.stet, and opens one through library.stet.
import ./design { Design }
import ./gesture { Kit }
import ./history
import ./look
import ./names { Name }
import ./shelf { Work }
import ./store

// It may not be on the shelf. Until the shelf has been read, it's only a stand-in.
pub var work = Work { id: "", name: "Untitled", design: Design {} }
pub var is_ready = false

pub var kit = Kit {}

// An umbrella that can't be seen can't be moved by accident.
pub live kit_in_use = Kit { ..@kit, is_pinned: @kit.is_pinned or not look.shows_umbrellas }

pub fn choose(chosen: Kit) { @kit = chosen }

// Makes a change that Undo can take back. `nudges` is the umbrella that it nudged, if it's a nudge.
pub fn change(changed: Design, nudges: Int? = none) {
  if changed == @work.design { return }
  history.record(@work.design, nudges)
  save(changed)
}

pub fn step_back() {
  if history.step_back(@work.design) is some(restored) { save(restored) }
}

pub fn step_forward() {
  if history.step_forward(@work.design) is some(restored) { save(restored) }
}

// Puts the open design on the shelf under a new name.
pub fn keep_as(name: Name) {
  @work.name = name
  save(@work.design)
}

fn save(design: Design) {
  @work = store.keep(Work { ..@work, design })
  note_opened()
}

// Takes the shelf's newer version of the open design, which isn't a step.
pub fn take_up(shelved: Work) { @work = shelved }

pub fn switch_to(next: Work) {
  history.switch(@work, next)
  (@work, @is_ready) = (next, true)
  note_opened()
}

// The id of the design that this tab had open before it was reloaded.
pub fn last_opened() -> Text? { Storage.get(:tab, "open") }

// If the browser refuses, a reload just opens the top one.
fn note_opened() { _ = Storage.set(:tab, "open", @work.id) }
