// Page tests of the one design that versions from before the shelf kept, and of a tab that still
// runs one of them.
import json
import test_tabs { BrowserTab, TabStorageArea, css, open_blank_tab, open_tab, wait }
import ./design { Design }
import ./patterns { Pattern }
import ./samples { design_of, two_rims }
import ./shelving {
  delete_named, expect_kept, rename_open, shelf_names, unreadable_notice, unsaved_notice,
}
import ./square {
  first_visit, open_name, open_second_tab, reload, saved_design, settle, shows_courtyard,
  stored_entry, tally, visit_without_rain,
}

with test_tabs

// Opens the page for the first time in a browser where the first versions left this design.
fn open_with_earlier(design: Design) -> BrowserTab {
  tab = open_blank_tab()

  // A test can't reach :unsent before the page is open, so this is where the page looks next.
  tab.store(:local, "design", json.encode(design))
  visit_without_rain(tab)
  settle(tab)
  tab
}

test "a design that an earlier version saved is opened and carried on" {
  tab = open_with_earlier(design_of(two_rims))
  tab.press("u")
  reload(tab)
  expect tab.count(css(".rim")) == 3 and saved_design(tab).layout.rims()[..2] == two_rims
}

test "a good design opens with no notice, even if it's empty" {
  tab = open_with_earlier(Design {})
  expect tab.count(css(".rim")) == 0 and not tab.is_visible(unreadable_notice)
  tab.press("u")
  reload(tab)
  expect tab.count(css(".rim")) == 1 and not tab.is_visible(unreadable_notice)
}

test "an earlier version's design joins the shelf once, and stays deleted" {
  set_time_limit(120s)
  tab = first_visit()
  design = Pattern.blank.design()
  area = each(TabStorageArea.unsent, TabStorageArea.local)
  tab.store(area, "design", json.encode(design), is_heard: false)
  for _ in 0..3 { reload(tab) }
  expect open_name(tab) == "My design" and saved_design(tab) == design
  second = open_second_tab()
  expect shelf_names(second) == ["My design"]
  second.close()

  for step in ["My designs", "Delete My design"] { tab.click(step) }
  expect tab.has_text(css(".confirm"), "Delete “My design”?")
  for step in ["Cancel", "Close"] { tab.click(step) }
  expect shelf_names(tab) == ["My design"]
  delete_named(tab, "My design")
  expect open_name(tab) == "Courtyard" and tab.count(css(".rim")) == 6
  reload(tab)
  expect shelf_names(tab).is_empty()
}

test "an earlier version's design is brought over at the next visit, if there was no room" {
  tab = open_tab("/")
  settle(tab)
  tab.set_storage_full(true)
  tab.store(:unsent, "design", json.encode(Pattern.blank.design()))
  settle(tab)
  expect tab.is_visible(unsaved_notice)
  tab.set_storage_full(false)
  reload(tab)
  expect open_name(tab) == "My design" and saved_design(tab) == Pattern.blank.design()
}

test "an earlier version's design that's deleted while the browser is full stays deleted" {
  set_time_limit(120s)
  tab = first_visit()
  tab.set_storage_full(true)
  tab.store(:unsent, "design", json.encode(Design {}))
  settle(tab)
  delete_named(tab, "My design")
  tab.set_storage_full(false)
  wait(10s)
  expect tab.stored_file("settled/earlier") is not none
  expect_kept([tab], [])
}

// Opens the page in a browser where an earlier version left this text as its design.
fn open_after(area: TabStorageArea, text: Str) -> BrowserTab {
  tab = open_tab("/")
  settle(tab)

  // A good design in :local is out of date if there's anything in :unsent, and isn't used.
  tab.store(:local, "design", `{"strokes":[]}`, is_heard: false)
  tab.store(area, "design", text, is_heard: false)
  reload(tab)
  tab
}

test "a saved design that breaks the rules, or isn't a design, is set aside with a notice" {
  set_time_limit(120s)
  umbrella = `{"rim":{"center":{"x":0,"y":0},"radius":100},"hue":0}`
  overlapping = "\{\"layout\":\{\"umbrellas\":[{umbrella},{umbrella}]}}"
  tab = open_after(
    each(TabStorageArea.local, TabStorageArea.unsent),
    [overlapping, "a shopping list", `{"eggs":6}`][each(0..3)],
  )

  expect shows_courtyard(tab) and tab.is_visible(unreadable_notice)
}

test "the notice stays until it's dismissed, and comes back until it's put away for good" {
  set_time_limit(120s)
  area = each(TabStorageArea.local, TabStorageArea.unsent)
  tab = open_after(area, "")
  tab.click("Wash away the ink")
  settle(tab)
  wait(20s)
  expect tab.is_visible(unreadable_notice)
  tab.click("Dismiss")
  wait(1s)
  expect not tab.is_visible(unreadable_notice)
  reload(tab)
  tab.click("Don't show again")
  reload(tab)
  expect tally(tab) == "0 reflections" and not tab.is_visible(unreadable_notice)
  expect tab.stored(area, "design") == ""
}

test "the last changes that a crash took from an earlier version's design are brought over too" {
  tab = open_with_earlier(design_of(two_rims))
  tab.store(:unsent, "design", json.encode(Pattern.blank.design()))
  settle(tab)
  expect saved_design(tab) == Pattern.blank.design() and tab.count(css(".rim")) == 4

  // Once it has been changed here, nothing replaces it.
  tab.press("u")
  tab.store(:unsent, "design", json.encode(Design {}))
  reload(tab)
  expect tab.count(css(".rim")) == 5
}

// The old tab has Courtyard, with its 20 strokes, when the page opens.
fn open_beside_old_tab() -> BrowserTab {
  tab = first_visit()
  tab.store(:unsent, "design", json.encode(Pattern.courtyard.design()), is_heard: false)
  reload(tab)
  tab
}

fn wash_in_old_tab(tab: BrowserTab) {
  tab.store(:unsent, "design", json.encode(Design { ..Pattern.courtyard.design(), strokes: [] }))
  settle(tab)
}

test "an old tab doesn't replace its design once that's renamed, or a minute after the page opens" {
  set_time_limit(120s)
  tab = open_beside_old_tab()
  is_renamed = each(true, false)
  if is_renamed { expect rename_open(tab, "Keeper") is none } else { wait(60s) }
  wash_in_old_tab(tab)
  expect saved_design(tab).strokes.size == 20
  reload(tab)
  expect saved_design(tab).strokes.size == 20
  expect shelf_names(tab) == [if is_renamed { "Keeper" } else { "My design" }]
}

type Event = nothing | time | same_name | renamed_back | undone | other_tab | deleted | reloaded

test "the page catches up only in its first five seconds, and only if nothing has been done" {
  set_time_limit(5m)
  tab = open_with_earlier(design_of(two_rims))
  before = saved_design(tab)
  event = Event.all[each(0..Event.all.size)]
  match event {
    :nothing => wait(3s)
    :time => wait(5s)
    :same_name => expect rename_open(tab, "My design") is none
    :renamed_back => for typed in ["Keeper", "My design"] { expect rename_open(tab, typed) is none }
    :undone => for key in ["u", "ctrl+z"] { tab.press(key) }
    :other_tab => expect rename_open(open_second_tab(), "Keeper") is none
    :deleted => delete_named(tab, "My design")
    :reloaded => reload(tab)
  }

  tab.store(:unsent, "design", json.encode(Design {}))
  settle(tab)
  expected = match event {
    :nothing => some(Design {})
    :deleted => none
    else => some(before)
  }

  expect stored_entry(tab, "earlier")?.design() == expected
}
