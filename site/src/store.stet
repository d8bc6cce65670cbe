// The shelf, as the browser keeps it. Each design is a record of its own, so that no tab ever
// writes one design in saving another.
import page
import storage
import ./names { Name }
import ./shelf { Entry, Work, entry_for, listed, names_besides, next_renaming }
import ./studio

live entries =
  storage.records<Entry>("designs", shows_notice: false, on.outside_change: follow_other_tab())

// The things that are only to be done once, and have been.
live settled = storage.records<Bool>("settled", shows_notice: false)

pub live is_loaded = not @entries.is_loading and not @settled.is_loading
pub live is_unavailable = @entries.is_unavailable or @settled.is_unavailable
pub live is_saved = @entries.is_saved
pub live has_failed = @entries.has_failed
pub live unreadable = @entries.unreadable

// From the top down.
pub live works = listed(@entries.all)

pub fn find(id: Str) -> Work? { @works.first_where(it => it.id == id) }

// Puts a design at the top, and returns it with the id and the name that it has there.
pub fn keep(work: Work) -> Work {
  // What's stored under its id may have been damaged since it was opened.
  id = if @unreadable.has(work.id) { page.uuid() } else { copy work.id }
  entry = entry_for(@entries.all, Work { ..work, id })
  @entries.set(id, entry)
  Work { ..work, id, name: entry.name }
}

pub fn other_names(id: Str) -> List<Name> { names_besides(@entries.all, id) }

// Returns false if the design isn't on the shelf.
pub fn rename(id: Str, name: Name) -> ignorable Bool {
  @entries.change(id, it => it.name = copy name)
}

// One that has been damaged since it was chosen is left alone.
pub fn remove(id: Str) {
  if @entries.all.has(id) { @entries.remove(id) }
}

fn follow_other_tab() {
  make_names_unique()
  studio.follow_shelf()
}

pub fn make_names_unique() {
  while next_renaming(@entries.all) is some((id, name)) { rename(id, name) }
}

pub fn is_settled(matter: Str) -> Bool { @settled.all.has(matter) }
pub fn mark_settled(matter: Str) { @settled.set(matter, true) }

// The id of the design that this tab had open before it was reloaded.
pub fn last_opened() -> Text? { Storage.get(:tab, "open") }

// If the browser refuses, a reload just opens the top one.
pub fn note_opened(id: Str) { _ = Storage.set(:tab, "open", id) }
