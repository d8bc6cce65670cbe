// Page tests of a tab that still runs a version from before the shelf.
import json
import test_tabs { BrowserTab, css, wait }
import ./patterns { Pattern }
import ./square { first_visit, reload, saved_design, settle, shelf_names }

with test_tabs

// The old tab has Courtyard, with its 20 strokes, when the page opens.
fn open_beside_old_tab() -> BrowserTab {
  tab = first_visit()
  tab.store(:unsent, "design", json.encode(Pattern.courtyard.design()), is_heard: false)
  reload(tab)
  tab
}

fn wash_in_old_tab(tab: BrowserTab) {
  tab.store(:unsent, "design", json.encode(Design { ..Pattern.courtyard.design(), strokes: [] }))
  settle(tab)
}

fn rename(tab: BrowserTab, typed: Str) {
  tab.click(css("#name"))
  tab.type("Name", typed)
  tab.click("Rename")
}

test "an old tab doesn't replace its design once that's renamed, or a minute after the page opens" {
  set_time_limit(120s)
  tab = open_beside_old_tab()
  is_renamed = each(true, false)
  if is_renamed { rename(tab, "Keeper") } else { wait(60s) }
  wash_in_old_tab(tab)
  expect saved_design(tab).strokes.size == 20
  reload(tab)
  expect saved_design(tab).strokes.size == 20
  expect shelf_names(tab) == [if is_renamed { "Keeper" } else { "My design" }]
}
