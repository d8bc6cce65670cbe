// Decides whether this tab's version of a design is to be saved, or gives way to another tab's.
import ./shelf { Entry }

// When a change was made, in milliseconds by the device's clock, and a tag that no other has.
pub data Stamp { ms: Int, tag: Text }

pub fn Stamp.text(self) -> Text { "{@ms} {@tag}" }

pub fn Stamp.read(text: Str) -> Stamp? {
  (ms, tag) = text.cut(' ')
  Stamp { ms: try ms.to_int(), tag: try tag }
}

pub type Content = absent | design(Entry) | damaged

// What's under a design's id. Earlier versions of the page saved without a stamp.
pub data Version { stamp: Stamp? = none, content: Content }

fn Version.is_older_than(self, other: Version) -> Bool {
  @stamp is some(mine) and other.stamp is some(theirs) and mine.ms < theirs.ms
}

// A clock can be set back, but a change is always later than the version that it replaces.
fn Stamp.after(self, replaced: Version) -> Stamp {
  Stamp { ..self, ms: max(@ms, (replaced.stamp?.ms else -1) + 1) }
}

// One design, as this tab knows it. `stored` is what the browser had when it was last read or
// written, and `latest` is what the tab shows. Until it has changed the design, the tab only looks
// on, and never writes it. A change is fresh until the first try at saving it.
pub type Ledger {
  pub readonly stored: Version,
  pub readonly latest: Version,
  pub readonly is_changed_here: Bool = false,
  is_fresh: Bool = false,
}

pub fn Ledger.new(stored: Version) -> Ledger { Ledger { stored, latest: stored } }

pub fn Ledger.is_saved(self) -> Bool { @latest == @stored }

pub fn Ledger.change(edit self, take content: Content, stamp: Stamp) {
  (@latest, @is_changed_here, @is_fresh) = (Version { stamp, content }, true, true)
}

// For what the page does by itself, such as numbering a name. That dates from the version that it
// amends, so it never outranks what the person has done since in another tab.
pub fn Ledger.amend(edit self, take content: Content, tag: Text) {
  @latest = Version { stamp: Stamp { ms: @latest.stamp?.ms else 0, tag }.after(@stored), content }
  @is_changed_here = true
}

// Takes in what the browser has just been found to hold. If that leaves the design unsaved,
// `latest` is to be written over it.
pub fn Ledger.take_in(edit self, found: Version, now_ms: Int) {
  claim identical(@stored, found)
  claim identical(@latest, found) or identical(@latest.content, old @latest.content)

  // A change that has had to wait replaces only what it was made on, or an older change.
  claim if not old @is_fresh and not identical(@latest, found) {
    found == old @stored
      or (found.stamp is some(theirs) and old @latest.stamp is some(mine) and theirs.ms < mine.ms)
  }

  // Nor is it ever given up for one of those, unless that's damaged.
  claim if found.content is not :damaged
      and (found == old @stored
        or (found.stamp is some(theirs)
          and old @latest.stamp is some(mine)
          and theirs.ms < mine.ms)) {
    identical(@latest.content, old @latest.content)
  }

  // What can't be read is never to be overwritten.
  claim if found.content is :damaged { identical(@latest, found) }

  // A fresh change is newer than what this tab hadn't yet heard of, unless that was made in the
  // meantime. A stamp that's in the future is from before the clock was set back.
  is_overtaken = @latest.is_older_than(found) and (found.stamp?.ms else 0) <= now_ms
  stands = found == @stored or found.is_older_than(@latest) or (@is_fresh and not is_overtaken)
  if found.content is :damaged or not stands {
    @latest = found
  } else if @is_fresh {
    @latest.stamp = @latest.stamp.map(it => it.after(found))
  }

  (@stored, @is_fresh) = (found, false)
}

// The browser couldn't be read, so what's found there next may have been saved since.
pub fn Ledger.put_off(edit self) { @is_fresh = false }

pub fn Ledger.note_written(edit self, take written: Version) { @stored = written }
