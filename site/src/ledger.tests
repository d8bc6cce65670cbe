import ./layout { Layout }

// The rank tells one change from another.
fn design(rank: Int) -> Content {
  :design(Entry { name: "Moth", rank, layout: Layout(), strokes: [] })
}

fn stamp(ms: Int) -> Stamp { Stamp { ms, tag: "tag {ms}" } }
fn version(ms: Int) -> Version { Version { stamp: stamp(ms), content: design(ms) } }

// The design was last saved at 10, and a change at 20 has been refused.
fn refused() -> Ledger {
  var ledger = Ledger(version(10))
  ledger.change(design(20), stamp(20))
  ledger.take_in(version(10), 20)
  ledger
}

test "a refused change gives way to a save at the same time or later, or to one with no stamp" {
  var ledger = refused()
  found = each(
    Version { stamp: Stamp { ms: 20, tag: "another" }, content: design(0) },
    version(21),
    Version { content: design(0) },
    Version { content: :absent },
  )

  ledger.take_in(found, 30)
  expect ledger.latest == found and ledger.is_saved()
}

test "a new change is saved even if the clock has been set back, and counts as the later" {
  var ledger = Ledger(Version { content: design(500) })
  ledger.change(design(20), stamp(20))
  ledger.take_in(version(500), 21)
  expect ledger.latest.content == design(20) and version(500).is_older_than(ledger.latest)
}

test "what the page does by itself gives way to a change that's waiting in another tab" {
  var tidy = Ledger(version(10)), waiting = refused()
  tidy.amend(design(0), "numbered")
  tidy.take_in(version(10), 30)
  waiting.take_in(tidy.latest, 31)
  expect tidy.latest.content == design(0) and waiting.latest == version(20)
}

expect Stamp.read(stamp(7).text()) == stamp(7) and Stamp.read("") is none

type TabNumber = Int where 0 <= it <= 2
type Deed = draw | delete | read | fail_to_read | write | fail_to_write

// Three tabs share one design. A tab writes what it chose at its last reading, whatever the others
// have done in between.
test "however tabs' changes, refusals and saves overlap, they all end with the last change" (
  steps: List<(TabNumber, Deed)>,
) {
  var disk = Version { content: design(-1) }, last = design(-1)
  var tabs = List.filled(3, Ledger(disk)), to_write = List<Version?>.filled(3, none)
  for now, (number, deed) in steps {
    edit tab = tabs[number]
    match deed {
      :draw | :delete => {
        last = if deed == :draw { design(now) } else { :absent }
        tab.change(last, stamp(now))
      }
      :read => {
        tab.take_in(disk, now)
        to_write[number] = if tab.is_saved() { none } else { tab.latest }
      }
      :fail_to_read => tab.put_off()
      :write => if to_write[number].take() is some(written) {
        disk = written
        tab.note_written(written)
      }
      :fail_to_write => to_write[number] = none
    }
  }

  // With room again, each tab tries once more, and then hears of the others' saves.
  for _ in 0..2 {
    for edit tab in tabs {
      tab.take_in(disk, steps.size)
      disk = tab.latest
      tab.note_written(disk)
    }
  }

  expect disk.content == last and tabs.all(tab => tab.latest == disk)
}
