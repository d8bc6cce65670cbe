// Where and how the browser keeps the designs, which no other file knows. Each is a file of its
// own, so that no tab ever writes one design in saving another. A file's name is its stamp, and a
// deleted design leaves an empty file for its own.
import browser
import json
import storage
import ./ledger { Content, Stamp, Version }
import ./shelf { Entry }

const folder = "designs"

fn design_key(id: Str) -> Text { "{folder}/{id}" }
fn deletion_key(id: Str) -> Text { "deleted/{id}" }

// A `listing` has every design, and comes as the page opens and when another tab has changed it. It
// knows nothing of what this tab has written, so to follow one of those designs, `read` it at each
// `save_elsewhere`.
pub type News = listing(Map<Text, Content>) | save_elsewhere

pub helper watch(on.news: News) {
  // `storage.records` does the listing, since only it can tell which unstamped files have changed
  // without reading them all. It mustn't do the writing. It would keep a change that was refused,
  // and send it out with the next one, over whatever another tab had saved since.
  live records = storage.records<Entry>(folder, shows_notice: false, on.outside_change: list())
  live saves = storage.watch("{folder}/", on.outside_change: on.news(:save_elsewhere))

  pub live is_unavailable = @records.is_unavailable

  task list_at_first {
    run while not @records.is_loading

    list()
  }

  fn list() {
    var contents = Map<Text, Content>()
    for id, entry in @records.all { contents[id] = :design(entry) }
    for id in @records.unreadable { contents[id] = :damaged }
    on.news(:listing(contents))
  }
}

// It's none if the browser can't say. `known` saves reading a large design again.
pub fn read(id: Str, known: Version) -> Version? {
  match await Storage.get_file(design_key(id)) {
    :found(file) => {
      stamp = Stamp.read(Files.name(file))
      if stamp is not none and stamp == known.stamp { return known }
      Version { stamp, content: content_of(try await Files.read_bytes(file)) }
    }
    :missing => match await Storage.get_file(deletion_key(id)) {
      :found(file) => Version { stamp: Stamp.read(Files.name(file)), content: :absent }
      :missing => Version { content: :absent }
      :failed(_) => none
    }
    :failed(_) => none
  }
}

fn content_of(bytes: [u8]) -> Content {
  :design(json.try_decode<Entry>(bytes.utf8() else return :damaged) else return :damaged)
}

// Returns false if the browser refuses.
pub fn write(id: Str, version: Version, replaced: Version) -> Bool {
  name = version.stamp?.text() else ""
  match version.content {
    :design(entry) => {
      if not await Storage.set_file(design_key(id), File([json.encode(entry)], name)) {
        return false
      }

      if replaced is Version { content: :absent, stamp: some(_) } { await forget_deletion(id) }
      true
    }
    :absent => {
      // Deleting is how room is made, so it goes without a stamp if there's no room for one.
      if not await Storage.set_file(deletion_key(id), File([""], name)) {
        await forget_deletion(id)
      }

      await Storage.set_file(design_key(id), none)
    }
    :damaged => panic("a damaged design is never overwritten")
  }
}

// Or a later deletion that has no stamp would be taken for this old one.
fn forget_deletion(id: Str) { _ = await Storage.set_file(deletion_key(id), none) }
