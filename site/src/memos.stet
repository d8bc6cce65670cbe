// What the browser remembers so that the page does it only once. Both kinds of memo have always
// been stored as "settled", where their keys keep them apart.
import storage

live memos = storage.records<Bool>("settled", shows_notice: false)

pub live is_loaded = not @memos.is_loading
pub live is_unavailable = @memos.is_unavailable
pub live has_failed = @memos.has_failed

// Whether the earlier versions' design has ever been on the shelf.
pub live was_earlier_brought_over = @memos.all.has("earlier")
pub fn note_earlier_brought_over() { @memos.set("earlier", true) }

// Whether the notice that this design can't be read has been put away for good.
pub fn is_notice_put_away(id: Str) -> Bool { @memos.all.has("unreadable {id}") }
pub fn put_notice_away(id: Str) { @memos.set("unreadable {id}", true) }

pub fn save_again() {
  for key in @memos.all.keys() { @memos.set(key, true) }
}
