// Page tests of tabs that share a shelf. Those in which the browser is full are in refusals.tests.
import test_tabs { css }
import ./design { Design }
import ./model { at }
import ./patterns { Pattern }
import ./shelving {
  delete_named, open_moth_and_fern, open_named, rename_listed, shelf_names, strokes_in,
}
import ./square {
  change_elsewhere, drag_along, draw, has_ink, hold_along, open_name, open_second_tab, open_square,
  point_to, reload, saved_design, settle, shelve, stored_entry,
}

with test_tabs

test "two tabs on one design follow each other" {
  first = open_square()
  second = open_second_tab()
  drag_along(first, [at(20.0, -100.0), at(20.0, 100.0)])
  drag_along(second, [at(60.0, -100.0), at(60.0, 100.0)])
  expect saved_design(first).strokes.size == 2 and has_ink(first, at(60.0, 0.0))
  expect first.is_disabled("Undo") and second.is_enabled("Undo")
}

test "another tab's change ends a drag here, and can't be undone from here" {
  tab = open_square()
  drag_along(tab, [at(20.0, -100.0), at(20.0, 100.0)])
  hold_along(tab, [at(350.0, 0.0), at(350.0, 100.0)])
  change_elsewhere(tab, Design {})
  point_to(tab, at(350.0, 200.0))
  tab.pointer_up()
  settle(tab)
  expect saved_design(tab) == Design {} and tab.count(css(".rim")) == 0
  expect tab.is_disabled("Undo") and not has_ink(tab, at(20.0, 0.0))
}

test "tabs on different designs leave each other alone, even when one deletes the other's" {
  set_time_limit(120s)
  first = open_moth_and_fern(Pattern.blank.design())
  second = open_second_tab()
  open_named(second, "Fern")
  hold_along(first, [at(0.0, -20.0), at(0.0, 0.0)])
  draw(second)
  point_to(first, at(0.0, 20.0))
  first.pointer_up()
  expect saved_design(first).strokes.map(it => it.points.size) == [3]
  first.click("Undo")
  expect strokes_in(first, "moth") == 0 and strokes_in(first, "fern") == 1
  first.click("Redo")

  for tab in [first, second] { reload(tab) }
  expect open_name(first) == "Moth" and open_name(second) == "Fern"
  delete_named(second, "Moth")
  draw(second)
  expect shelf_names(first) == ["Fern"] and open_name(first) == "Moth"
  expect has_ink(first, at(0.0, 0.0))
  draw(first)
  expect shelf_names(second) == ["Moth", "Fern"] and strokes_in(second, "moth") == 2
}

test "another tab's renaming leaves my stroke, and its drawing ends my Undo of a closed design" {
  set_time_limit(120s)
  first = open_moth_and_fern(Pattern.blank.design())
  second = open_second_tab()
  draw(first)
  hold_along(first, [at(0.0, -20.0), at(0.0, 20.0)])
  second.click("My designs")
  expect rename_listed(second, "Moth", "Wren") is none
  second.click("Close")
  settle(second)
  first.pointer_up()
  expect open_name(first) == "Wren" and strokes_in(first, "moth") == 2

  open_named(first, "Fern")
  draw(second)
  open_named(first, "Wren")
  expect first.is_disabled("Undo") and strokes_in(first, "moth") == 3
}

test "if another tab gives out a name at the same moment, the later design is numbered" {
  tab = open_square()
  shelve(tab, "twin", "SKETCH", 50, Design {})
  settle(tab)
  expect open_name(tab) == "Sketch"
  expect stored_entry(tab, "twin")?.name == "SKETCH (2)"
}

test "a design that another tab deletes while it's being renamed stays deleted" {
  set_time_limit(120s)
  (first, second) = (open_moth_and_fern(Pattern.blank.design()), open_second_tab())
  for step in ["My designs", "Rename Fern"] { first.click(step) }
  first.type("Name", "Kelp")
  delete_named(second, "Fern")
  first.click("Rename")
  expect first.texts(css("form .alert")) == ["This design is no longer on the shelf."]
  for step in ["Cancel", "Close"] { first.click(step) }
  for tab in [first, second] { expect shelf_names(tab) == ["Moth"] }
}

// The first tab's listing of the shelf never sees Kelp, and sees no change in Fern.
test "a tab follows another that takes back what it did" {
  set_time_limit(120s)
  (first, second) = (open_moth_and_fern(Pattern.blank.design()), open_second_tab())
  for step in ["My designs", "Duplicate Moth"] { first.click(step) }
  expect rename_listed(first, "Moth (2)", "Kelp") is none
  expect rename_listed(first, "Fern", "Wren") is none
  first.click("Close")
  delete_named(second, "Kelp")
  expect shelf_names(first) == ["Moth", "Wren"]

  second.click("My designs")
  expect rename_listed(second, "Wren", "Fern") is none
  settle(second)
  expect shelf_names(first) == ["Moth", "Fern"]
}
