// The shelf, as the browser keeps it. Each design is a record of its own, so that no tab ever
// writes one design in saving another.
import page
import storage
import ./disk
import ./ledger { Content, Ledger, Stamp, Version }
import ./names { Name }
import ./shelf { Entry, Work, entry_for, listed, names_besides, next_renaming }

// These are only read. They'd keep a change that was refused, and send it out with the next one,
// over whatever another tab had saved since.
live entries =
  storage.records<Entry>("designs", shows_notice: false, on.outside_change: make_names_unique())

// The designs that this tab has changed. `entries` doesn't hear of that, so is out of date for
// them.
var ledgers = Map<Text, Ledger>()
live other_tabs = storage.watch("designs/", on.outside_change: synchronize(checks_saved: true))

pub live is_loaded = not @entries.is_loading
pub live is_unavailable = @entries.is_unavailable
pub live is_saved = @ledgers.all((_, it) => it.is_saved())
pub var has_failed = false

pub live unreadable = @entries.unreadable.filter(id => not @ledgers.has(id))
  + @ledgers.keys().filter(id => @ledgers[id].latest.content is :damaged)

live shelved = overlaid(@entries.all, @ledgers)

fn overlaid(take shelf: Map<Text, Entry>, changed: Map<Text, Ledger>) -> Map<Text, Entry> {
  for id, it in changed {
    if it.latest.content is :design(entry) { shelf[id] = entry } else { _ = shelf.swap_remove(id) }
  }

  shelf
}

// From the top down.
pub live works = listed(@shelved)

pub fn find(id: Str) -> Work? {
  entry = try @shelved.get(id)
  Work { id, name: entry.name, design: entry.design() }
}

// The stamp of the latest change to a design that this tab has changed, whichever tab made that.
pub fn last_change(id: Str) -> Stamp? { (try @ledgers.get(id)).latest.stamp }

// Who made a change: the person, or the page by itself.
pub type Author = person | page

// Puts a design at the top, and returns it with the id and the name that it has there.
pub fn keep(work: Work, by: Author = :person) -> Work {
  // What's stored under its id may have been damaged since it was opened.
  id = if @unreadable.has(work.id) { page.uuid() } else { copy work.id }
  entry = entry_for(@shelved, Work { ..work, id })
  put(id, :design(entry), by)
  Work { ..work, id, name: entry.name }
}

pub fn other_names(id: Str) -> List<Name> { names_besides(@shelved, id) }

// Returns false if the design isn't on the shelf.
pub fn rename(id: Str, name: Name, by: Author = :person) -> ignorable Bool {
  entry = @shelved.get(id) else return false
  put(id, :design(Entry { ..entry, name }), by)
  true
}

// One that has been damaged since it was chosen is left alone.
pub fn remove(id: Str) {
  if @shelved.has(id) { put(id, :absent, :person) }
}

fn put(id: Str, content: Content, by: Author) {
  if not @ledgers.has(id) {
    before: Content = if @entries.all.get(id) is some(entry) { :design(entry) } else { :absent }
    @ledgers[id] = Ledger(Version { content: before })
  }

  match by {
    :person => @ledgers[id].change(content, Stamp { ms: Clock.now().ms(), tag: page.uuid() })
    :page => @ledgers[id].amend(content, page.uuid())
  }

  synchronize()
}

// Saves each change, unless another tab has saved a later one, which is then shown instead.
pub action synchronize(checks_saved: Bool = false) {
  queue if running

  var is_refused = false
  for id in @ledgers.keys() {
    if @ledgers[id].is_saved() and not checks_saved { continue }
    if not await bring_up_to_date(id) { is_refused = true }
  }

  @has_failed = is_refused
}

// Returns false if a change is left unsaved.
fn bring_up_to_date(id: Str) -> Bool {
  found = await disk.read(id, copy @ledgers[id].stored) else {
    @ledgers[id].put_off()
    return @ledgers[id].is_saved()
  }

  if @ledgers[id].is_saved() and found == @ledgers[id].stored { return true }
  shown = copy @ledgers[id].latest.content
  @ledgers[id].take_in(found, Clock.now().ms())
  latest = copy @ledgers[id].latest
  if latest.content != shown { make_names_unique() }
  if latest == found { return true }
  if not await disk.write(id, latest, found) { return false }
  @ledgers[id].note_written(latest)
  true
}

pub fn make_names_unique() {
  while next_renaming(@shelved) is some((id, name)) { rename(id, name, by: :page) }
}
