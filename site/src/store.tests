// Page tests of what the browser keeps.
import json
import test_tabs { css, open_tab, wait }
import ./design { Design }
import ./model { at }
import ./patterns { Pattern }
import ./shelving { unreadable_notice, unsaved_notice }
import ./square {
  drag_along, has_ink, open_id, open_name, open_second_tab, open_square, pick_pattern, reload,
  saved_design, settle, shelve, stored_entry,
}

with test_tabs

test "a pattern joins the shelf when it's first changed, and a reload then stays on it" {
  tab = open_square()
  pick_pattern(tab, "Four umbrellas, no ink")
  expect tab.stored_file("designs/{open_id(tab)}") is none
  tab.press("u")
  shelve(tab, "other", "Higher up", 50, Design {})
  reload(tab)
  expect open_name(tab) == "Untitled" and tab.count(css(".rim")) == 5

  // This one isn't on the shelf to come back to.
  pick_pattern(tab, "Four umbrellas, no ink")
  reload(tab)
  expect open_name(tab) == "Higher up"
}

test "the last changes that a crash took from an earlier version's design are brought over too" {
  tab = open_square()
  tab.store(:unsent, "design", json.encode(Pattern.blank.design()))
  settle(tab)
  expect saved_design(tab) == Pattern.blank.design() and tab.count(css(".rim")) == 4

  // Once it has been changed here, nothing replaces it.
  tab.press("u")
  tab.store(:unsent, "design", json.encode(Design {}))
  reload(tab)
  expect tab.count(css(".rim")) == 5
}

test "a design that's damaged while it's open is left alone, and goes on as another" {
  tab = open_square()
  damaged = "designs/{open_id(tab)}"
  tab.store_file(damaged, "rubbish".bytes)
  settle(tab)
  expect tab.is_visible(unreadable_notice)
  tab.press("u")
  reload(tab)
  expect saved_design(tab).layout.umbrellas.size == 3
  expect tab.stored_file(damaged)?.text() == "rubbish"
}

test "a notice that was put away comes back for another damaged design" {
  tab = open_square()
  tab.store_file("designs/first", "rubbish".bytes)
  settle(tab)
  tab.click("Don't show again")
  reload(tab)
  expect not tab.is_visible(unreadable_notice)
  tab.store_file("designs/second", "rubbish".bytes)
  settle(tab)
  expect tab.is_visible(unreadable_notice)
}

test "a notice shows for as long as changes can't be kept, and they're kept once they can be" {
  tab = open_square()
  tab.set_storage_full(true)
  tab.press("u")
  wait(20s)
  expect tab.is_visible(unsaved_notice)
  tab.set_storage_full(false)
  tab.press("u")
  wait(1s)
  expect not tab.is_visible(unsaved_notice) and saved_design(tab).layout.umbrellas.size == 4
}

test "an earlier version's design is brought over at the next visit, if there was no room" {
  tab = open_tab("/")
  settle(tab)
  tab.set_storage_full(true)
  tab.store(:unsent, "design", json.encode(Pattern.blank.design()))
  settle(tab)
  expect tab.is_visible(unsaved_notice)
  tab.set_storage_full(false)
  reload(tab)
  expect open_name(tab) == "My design" and saved_design(tab) == Pattern.blank.design()
}

test "if another tab gives out a name at the same moment, the later design is numbered" {
  tab = open_square()
  shelve(tab, "twin", "MY DESIGN", 50, Design {})
  settle(tab)
  expect open_name(tab) == "My design"
  expect stored_entry(tab, "twin")?.name == "MY DESIGN (2)"
}

test "two tabs on one design follow each other" {
  first = open_square()
  second = open_second_tab()
  drag_along(first, [at(20.0, -100.0), at(20.0, 100.0)])
  drag_along(second, [at(60.0, -100.0), at(60.0, 100.0)])
  expect saved_design(first).strokes.size == 2 and has_ink(first, at(60.0, 0.0))
  expect first.is_disabled("Undo") and second.is_enabled("Undo")
}
