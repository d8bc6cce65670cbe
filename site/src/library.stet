// What can be done with whole designs.
import browser
import page
import widgets/dialog
import ./design { Design }
import ./design_file { file_text }
import ./earlier
import ./edits
import ./history
import ./names { Name, checked_name, file_name }
import ./patterns { Pattern }
import ./safekeeping
import ./shelf { Work }
import ./store
import ./studio
import ./viewport

task open_at_first {
  run while safekeeping.is_loaded and not studio.is_ready

  earlier.bring_over()
  store.make_names_unique()
  if store.find(studio.last_opened() else "") is some(work) {
    open(work)
  } else if safekeeping.is_unavailable and earlier.found is some(design) {
    open(new_work(earlier.name, design))
  } else {
    open_top()
  }
}

pub fn open(work: Work) {
  edits.let_go()
  studio.switch_to(work)
  viewport.show_all()
}

live on_shelf = store.find(studio.work.id)
live is_outdated = @on_shelf != studio.work

// The open design follows a renaming, and another tab's change. If it has left the shelf, it stays.
task follow_shelf {
  run while @on_shelf is some(shelved) and @is_outdated

  if shelved.design != studio.work.design {
    // Undo would otherwise erase what another tab did.
    history.clear()
    edits.let_go()
  }

  studio.take_up(shelved)
}

fn open_top() {
  if store.works.first() is some(top) { open(top) } else { start_from(:courtyard) }
}

fn new_work(name: Name, design: Design) -> Work { Work { id: page.uuid(), name, design } }

pub fn start_from(pattern: Pattern) { open(new_work(pattern.title(), pattern.design())) }

// Puts a new design at the top of the shelf, and opens it.
pub fn add(name: Name, design: Design) { open(store.keep(new_work(name, design))) }

// It fails with a NameProblem if the name is refused, and returns false if the design is gone.
pub fn rename(id: Str, typed: Str) -> Bool {
  name = checked_name(typed, store.other_names(id))
  if store.rename(id, name) { return true }
  if id != studio.work.id { return false }
  studio.keep_as(name)
  true
}

pub action ask_to_delete(work: Work) {
  skip if running

  (question, detail) = ("Delete “{work.name}”?", "This can't be undone.")
  if await dialog.confirm(question, detail: detail, accept: "Delete", is_destructive: true) {
    store.remove(work.id)
    if work.id == studio.work.id { open_top() }
    history.forget(work.id)
  }
}

pub fn download(work: Work) {
  text = file_text(work.name, work.design)
  Files.download(File([text], file_name(work.name, ".umbrellas.json"), type: "application/json"))
}
