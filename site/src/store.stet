// The shelf as this tab knows it, which is kept in step with the browser's.
import page
import ./disk { News }
import ./ledger { Content, Ledger, Stamp, Version }
import ./names { Name }
import ./shelf { Entry, Work, entry_for, listed, names_besides, next_renaming }

// Each design has a ledger, by its id. All else that's known of the shelf is worked out from these.
var ledgers = Map<Text, Ledger>()

live changed_here = @ledgers.keys().filter(id => @ledgers[id].is_changed_here)

live other_tabs = disk.watch(on.news: hear(value))

pub var is_loaded = false
pub live is_unavailable = @other_tabs.is_unavailable
pub live is_saved = @changed_here.all(id => @ledgers[id].is_saved())
pub var has_failed = false

pub live unreadable = @ledgers.keys().filter(id => @ledgers[id].latest.content is :damaged)

live shelved = entries_in(@ledgers)

fn entries_in(all: Map<Text, Ledger>) -> Map<Text, Entry> {
  var entries = Map<Text, Entry>()
  for id, it in all {
    if it.latest.content is :design(entry) { entries[id] = entry }
  }

  entries
}

// From the top down.
pub live works = listed(@shelved)

pub fn find(id: Str) -> Work? {
  entry = try @shelved.get(id)
  Work { id, name: entry.name, design: entry.design() }
}

// The stamp of the latest change to a design that this tab has changed, whichever tab made that.
pub fn last_change(id: Str) -> Stamp? { (try @ledgers.get(id)).latest.stamp }

// Who made a change: the person, or the page by itself.
pub type Author = person | page

// Puts a design at the top, and returns it with the id and the name that it has there.
pub fn keep(work: Work, by: Author = :person) -> Work {
  // What's stored under its id may have been damaged since it was opened.
  id = if @unreadable.has(work.id) { page.uuid() } else { copy work.id }
  entry = entry_for(@shelved, Work { ..work, id })
  put(id, :design(entry), by)
  Work { ..work, id, name: entry.name }
}

pub fn other_names(id: Str) -> List<Name> { names_besides(@shelved, id) }

// Returns false if the design isn't on the shelf.
pub fn rename(id: Str, name: Name, by: Author = :person) -> ignorable Bool {
  entry = @shelved.get(id) else return false
  put(id, :design(Entry { ..entry, name }), by)
  true
}

// One that has been damaged since it was chosen is left alone.
pub fn remove(id: Str) {
  if @shelved.has(id) { put(id, :absent, :person) }
}

fn put(id: Str, content: Content, by: Author) {
  if not @ledgers.has(id) { @ledgers[id] = Ledger(Version { content: :absent }) }
  match by {
    :person => @ledgers[id].change(content, Stamp { ms: Clock.now().ms(), tag: page.uuid() })
    :page => @ledgers[id].amend(content, page.uuid())
  }

  synchronize()
}

fn hear(news: News) {
  match news {
    :save_elsewhere => synchronize(checks_saved: true)
    :listing(contents) => {
      @ledgers.retain((_, it) => it.is_changed_here)
      for id, content in contents {
        if not @ledgers.has(id) { @ledgers[id] = Ledger(Version { content }) }
      }

      // The first time, the library sees to this, once the earlier versions' design has joined.
      if @is_loaded { make_names_unique() }
      @is_loaded = true
    }
  }
}

// Saves each change, unless another tab has saved a later one, which is then shown instead.
pub action synchronize(checks_saved: Bool = false) {
  queue if running

  var is_refused = false
  for id in @changed_here {
    if @ledgers[id].is_saved() and not checks_saved { continue }
    if not await bring_up_to_date(id) { is_refused = true }
  }

  @has_failed = is_refused
}

// Returns false if a change is left unsaved.
fn bring_up_to_date(id: Str) -> Bool {
  found = await disk.read(id, copy @ledgers[id].stored) else {
    @ledgers[id].put_off()
    return @ledgers[id].is_saved()
  }

  if @ledgers[id].is_saved() and found == @ledgers[id].stored { return true }
  shown = copy @ledgers[id].latest.content
  @ledgers[id].take_in(found, Clock.now().ms())
  latest = copy @ledgers[id].latest
  if latest.content != shown { make_names_unique() }
  if latest == found { return true }
  if not await disk.write(id, latest, found) { return false }
  @ledgers[id].note_written(latest)
  true
}

pub fn make_names_unique() {
  while next_renaming(@shelved) is some((id, name)) { rename(id, name, by: :page) }
}
