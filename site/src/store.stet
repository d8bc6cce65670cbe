// The shelf, as the browser keeps it. Each design is a record of its own, so that no tab ever
// writes one design in saving another.
import browser
import page
import storage
import ./disk
import ./ledger { Content, Ledger, Stamp, Version }
import ./names { Name }
import ./shelf { Entry, Work, entry_for, listed, names_besides, next_renaming }
import ./studio

const retry_time = 5s

// These are only read. They'd keep a change that was refused, and send it out with the next one,
// over whatever another tab had saved since.
live entries =
  storage.records<Entry>("designs", shows_notice: false, on.outside_change: follow_other_tab())

// The designs that this tab has changed. `entries` doesn't hear of that, so is out of date for
// them.
var ledgers = Map<Text, Ledger>()
live other_tabs = storage.watch("designs/", on.outside_change: synchronize(checks_saved: true))

// The things that are only to be done once, and have been.
live settled = storage.records<Bool>("settled", shows_notice: false)

pub live is_loaded = not @entries.is_loading and not @settled.is_loading
pub live is_unavailable = @entries.is_unavailable or @settled.is_unavailable
pub live is_saved = @ledgers.all((_, it) => it.is_saved())
pub var has_failed = false

pub live unreadable = @entries.unreadable.filter(id => not @ledgers.has(id))
  + @ledgers.keys().filter(id => @ledgers[id].latest.content is :damaged)

live shelved = overlaid(@entries.all, @ledgers)

fn overlaid(take shelf: Map<Text, Entry>, changed: Map<Text, Ledger>) -> Map<Text, Entry> {
  for id, it in changed {
    if it.latest.content is :design(entry) { shelf[id] = entry } else { _ = shelf.swap_remove(id) }
  }

  shelf
}

// From the top down.
pub live works = listed(@shelved)

pub fn find(id: Str) -> Work? { @works.first_where(it => it.id == id) }

// The stamp of the latest change to a design that this tab has changed, whichever tab made that.
pub fn last_change(id: Str) -> Stamp? { (try @ledgers.get(id)).latest.stamp }

// Who made a change: the person, or the page by itself.
pub type Author = person | page

// Puts a design at the top, and returns it with the id and the name that it has there.
pub fn keep(work: Work, by: Author = :person) -> Work {
  // What's stored under its id may have been damaged since it was opened.
  id = if @unreadable.has(work.id) { page.uuid() } else { copy work.id }
  entry = entry_for(@shelved, Work { ..work, id })
  put(id, :design(entry), by)
  Work { ..work, id, name: entry.name }
}

pub fn other_names(id: Str) -> List<Name> { names_besides(@shelved, id) }

// Returns false if the design isn't on the shelf.
pub fn rename(id: Str, name: Name, by: Author = :person) -> ignorable Bool {
  entry = @shelved.get(id) else return false
  put(id, :design(Entry { ..entry, name }), by)
  true
}

// One that has been damaged since it was chosen is left alone.
pub fn remove(id: Str) {
  if @shelved.has(id) { put(id, :absent, :person) }
}

fn put(id: Str, content: Content, by: Author) {
  if not @ledgers.has(id) {
    before: Content = if @entries.all.get(id) is some(entry) { :design(entry) } else { :absent }
    @ledgers[id] = Ledger(Version { content: before })
  }

  match by {
    :person => @ledgers[id].change(content, Stamp { ms: Clock.now().ms(), tag: page.uuid() })
    :page => @ledgers[id].amend(content, page.uuid())
  }

  synchronize()
}

// Saves each change, unless another tab has saved a later one, which is then shown instead.
action synchronize(checks_saved: Bool = false) {
  queue if running

  var is_refused = false
  for id in @ledgers.keys() {
    if @ledgers[id].is_saved() and not checks_saved { continue }
    if not await bring_up_to_date(id) { is_refused = true }
  }

  @has_failed = is_refused
}

// Returns false if a change is left unsaved.
fn bring_up_to_date(id: Str) -> Bool {
  found = await disk.read(id, copy @ledgers[id].stored) else {
    @ledgers[id].put_off()
    return @ledgers[id].is_saved()
  }

  if @ledgers[id].is_saved() and found == @ledgers[id].stored { return true }
  shown = copy @ledgers[id].latest.content
  @ledgers[id].take_in(found, Clock.now().ms())
  latest = copy @ledgers[id].latest
  if latest.content != shown { follow_other_tab() }
  if latest == found { return true }
  if not await disk.write(id, latest, found) { return false }
  @ledgers[id].note_written(latest)
  true
}

// The browser doesn't say when there's room again.
task retry {
  run while @has_failed or @settled.has_failed

  loop {
    await sleep(retry_time)
    synchronize()
    if @settled.has_failed {
      for matter in @settled.all.keys() { mark_settled(matter) }
    }
  }
}

task ask_before_closing {
  run while not @is_saved

  window.on_beforeunload(event => event.prevent_default())
  await until @is_saved
}

fn follow_other_tab() {
  make_names_unique()
  studio.follow_shelf()
}

pub fn make_names_unique() {
  while next_renaming(@shelved) is some((id, name)) { rename(id, name, by: :page) }
}

pub fn is_settled(matter: Str) -> Bool { @settled.all.has(matter) }
pub fn mark_settled(matter: Str) { @settled.set(matter, true) }

// The id of the design that this tab had open before it was reloaded.
pub fn last_opened() -> Text? { Storage.get(:tab, "open") }

// If the browser refuses, a reload just opens the top one.
pub fn note_opened(id: Str) { _ = Storage.set(:tab, "open", id) }
