// Helpers for the page tests that work with whole designs.
import test_tabs { BrowserTab, css }
import ./design { Design }
import ./square { first_visit, reload, settle, shelve, stored_entry }

pub const unreadable_notice = "Your saved design couldn't be read."
pub const unsaved_notice = "This browser can't keep your changes."

// The shelf holds this design as Moth and, below it, as Fern. Moth is open.
pub fn open_moth_and_fern(design: Design) -> BrowserTab {
  tab = first_visit()
  shelve(tab, "moth", "Moth", 2, design)
  shelve(tab, "fern", "Fern", 1, design)
  reload(tab)
  tab
}

pub fn strokes_in(tab: BrowserTab, id: Str) -> Int? { stored_entry(tab, id)?.strokes.size }

// Renames the open design by its name on the page. Returns the reason, if that's refused.
pub fn rename_open(tab: BrowserTab, typed: Str) -> Text? {
  tab.click(css("#name"))
  confirm_name(tab, typed)
}

// The same for any design, while My designs is open.
pub fn rename_listed(tab: BrowserTab, name: Str, typed: Str) -> Text? {
  tab.click("Rename {name}")
  confirm_name(tab, typed)
}

fn confirm_name(tab: BrowserTab, typed: Str) -> Text? {
  tab.type("Name", typed)
  tab.press("enter")
  reason = try tab.texts(css("form .alert")).first()
  tab.click("Cancel")
  reason
}

// The rest open My designs, and leave it closed.

pub fn shelf_names(tab: BrowserTab) -> List<Text> {
  tab.click("My designs")
  names = tab.texts(css(".shelved .title"))
  tab.click("Close")
  names
}

// Each design's name and how many strokes it has, as My designs shows them.
pub fn shelf_in(tab: BrowserTab) -> List<Text> {
  tab.click("My designs")
  (names, counts) = (tab.texts(css(".shelved .title")), tab.texts(css(".shelved small")))
  tab.click("Close")
  List.filled_by(names.size, i => "{names[i]}: {counts[i]}")
}

pub fn open_named(tab: BrowserTab, name: Str) {
  tab.click("My designs")
  tab.click("Open {name}")
  settle(tab)
}

pub fn delete_named(tab: BrowserTab, name: Str) {
  for step in ["My designs", "Delete {name}", css(".confirm .danger"), "Close"] { tab.click(step) }
  settle(tab)
}

// Every tab shows this shelf and no notice, and a reload finds the same.
pub fn expect_kept(tabs: [BrowserTab], shelf: List<Text>) {
  for tab in tabs {
    expect shelf_in(tab) == shelf and not tab.is_visible(unsaved_notice)
  }

  reload(tabs[0])
  expect shelf_in(tabs[0]) == shelf
}
