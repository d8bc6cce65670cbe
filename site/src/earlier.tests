// Page tests of a tab that still runs a version from before the shelf.
import json
import test_tabs { BrowserTab, wait }
import ./patterns { Pattern }
import ./shelving { delete_named, rename_open, shelf_names }
import ./square {
  first_visit, open_second_tab, open_square, reload, saved_design, settle, stored_entry,
}

with test_tabs

// The old tab has Courtyard, with its 20 strokes, when the page opens.
fn open_beside_old_tab() -> BrowserTab {
  tab = first_visit()
  tab.store(:unsent, "design", json.encode(Pattern.courtyard.design()), is_heard: false)
  reload(tab)
  tab
}

fn wash_in_old_tab(tab: BrowserTab) {
  tab.store(:unsent, "design", json.encode(Design { ..Pattern.courtyard.design(), strokes: [] }))
  settle(tab)
}

test "an old tab doesn't replace its design once that's renamed, or a minute after the page opens" {
  set_time_limit(120s)
  tab = open_beside_old_tab()
  is_renamed = each(true, false)
  if is_renamed { expect rename_open(tab, "Keeper") is none } else { wait(60s) }
  wash_in_old_tab(tab)
  expect saved_design(tab).strokes.size == 20
  reload(tab)
  expect saved_design(tab).strokes.size == 20
  expect shelf_names(tab) == [if is_renamed { "Keeper" } else { "My design" }]
}

type Event = nothing | time | same_name | renamed_back | undone | other_tab | deleted | reloaded

test "the page catches up only in its first five seconds, and only if nothing has been done" {
  set_time_limit(5m)
  tab = open_square()
  before = saved_design(tab)
  event = Event.all[each(0..Event.all.size)]
  match event {
    :nothing => wait(3s)
    :time => wait(5s)
    :same_name => expect rename_open(tab, "My design") is none
    :renamed_back => for typed in ["Keeper", "My design"] { expect rename_open(tab, typed) is none }
    :undone => for key in ["u", "ctrl+z"] { tab.press(key) }
    :other_tab => expect rename_open(open_second_tab(), "Keeper") is none
    :deleted => delete_named(tab, "My design")
    :reloaded => reload(tab)
  }

  tab.store(:unsent, "design", json.encode(Design {}))
  settle(tab)
  expected = match event {
    :nothing => some(Design {})
    :deleted => none
    else => some(before)
  }

  expect stored_entry(tab, "earlier")?.design() == expected
}
