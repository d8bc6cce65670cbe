// Reads and writes one design among the browser's files, where `storage.records` looks for it. A
// file's name is its stamp, and a deleted design leaves an empty file under "deleted/" for its own.
import browser
import json
import ./ledger { Content, Stamp, Version }
import ./shelf { Entry }

// It's none if the browser can't say. `known` saves reading a large design again.
pub fn read(id: Str, known: Version) -> Version? {
  match await Storage.get_file("designs/{id}") {
    :found(file) => {
      stamp = Stamp.read(Files.name(file))
      if stamp is not none and stamp == known.stamp { return known }
      Version { stamp, content: content_of(try await Files.read_bytes(file)) }
    }
    :missing => match await Storage.get_file("deleted/{id}") {
      :found(file) => Version { stamp: Stamp.read(Files.name(file)), content: :absent }
      :missing => Version { content: :absent }
      :failed(_) => none
    }
    :failed(_) => none
  }
}

fn content_of(bytes: [u8]) -> Content {
  :design(json.try_decode<Entry>(bytes.utf8() else return :damaged) else return :damaged)
}

// Returns false if the browser refuses.
pub fn write(id: Str, version: Version, replaced: Version) -> Bool {
  name = version.stamp?.text() else ""
  match version.content {
    :design(entry) => {
      if not await Storage.set_file("designs/{id}", File([json.encode(entry)], name)) {
        return false
      }

      if replaced is Version { content: :absent, stamp: some(_) } { await forget_deletion(id) }
      true
    }
    :absent => {
      // Deleting is how room is made, so it goes without a stamp if there's no room for one.
      if not await Storage.set_file("deleted/{id}", File([""], name)) { await forget_deletion(id) }

      await Storage.set_file("designs/{id}", none)
    }
    :damaged => panic("a damaged design is never overwritten")
  }
}

// Or a later deletion that has no stamp would be taken for this old one.
fn forget_deletion(id: Str) { _ = await Storage.set_file("deleted/{id}", none) }
