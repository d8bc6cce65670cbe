// The one design that earlier versions of the page kept. It's only ever read.
import json { Json }
import storage
import ./design { Design }
import ./ledger { Stamp }
import ./memos
import ./names { Name }
import ./safekeeping
import ./shelf { Work }
import ./store

// It's always the same, so that two tabs that both bring the design over make only one.
pub const id = "earlier"
pub const name: Name = "My design"

// Any object would otherwise be read as an empty design, since both of its fields have defaults.
data Fields is Json { layout: json.RawJson?, strokes: json.RawJson? }

// It's none if the text isn't a design, or is one that breaks the rules.
fn read_earlier_design(text: Str) -> Design? {
  fields = try json.try_decode<Fields>(text)
  if fields.layout is none and fields.strokes is none { return none }
  json.try_decode<Design>(text)
}

live slot = storage.slot(
  "design",
  Design {},
  from_text: read_earlier_design,
  area: :unsent,
  on.outside_change: bring_over(),
)

// The first versions kept it in :local, where it was left once it had been changed.
var first_text: Text? = if Storage.get(:unsent, "design") is none {
  Storage.get(:local, "design")
} else {
  none
}

pub live found = if @slot.is_unreadable {
  none
} else {
  @slot.found else read_earlier_design(@first_text else "")
}

pub live is_unreadable = @found is none and (@slot.is_unreadable or @first_text is not none)

// After a crash, its last changes come back a moment after the page has opened. Any that come later
// than this are from a tab that still runs an earlier version.
const catching_up_time = 5s
var opened_at = Clock.monotonic()

// The change by which this tab put it on the shelf.
var brought: Stamp? = none

live is_on_shelf = store.find(id) is not none or store.unreadable.has(id)

pub fn bring_over() {
  if not safekeeping.is_loaded or safekeeping.is_unavailable { return }
  design = @found else return
  is_wanted = if @brought is none {
    not @is_on_shelf and not memos.was_earlier_brought_over
  } else {
    store.last_change(id) == @brought and Clock.monotonic() - @opened_at < catching_up_time
  }

  if not is_wanted { return }
  _ = store.keep(Work { id, name, design }, by: :page)
  @brought = store.last_change(id)
}

// Until it's safely on the shelf, the next visit has to bring it over again.
task note_once_saved {
  run while safekeeping.is_loaded and store.is_saved and (@is_on_shelf or @brought is not none)

  if not memos.was_earlier_brought_over { memos.note_earlier_brought_over() }
}
