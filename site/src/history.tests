// Page tests of Undo and Redo.
import test_tabs
import ./design { Design }
import ./model { at }
import ./patterns { Pattern }
import ./samples { two_rims }
import ./shelving { open_moth_and_fern, open_named, rename_listed, shelf_names, strokes_in }
import ./square { drag_along, draw, has_ink, open_name, open_square, saved_design, settle, tally }

with test_tabs

test "each stroke, drag and wash is one step to undo and redo" {
  tab = open_square()
  expect tab.is_disabled("Undo") and tab.is_disabled("Wash away the ink")
  var versions: List<Design> = [saved_design(tab)]
  drag_along(tab, [at(20.0, -100.0), at(20.0, 0.0), at(20.0, 100.0)])
  versions.push(saved_design(tab))
  drag_along(tab, [at(-300.0, 0.0), at(-300.0, 50.0), at(-300.0, 100.0)])
  versions.push(saved_design(tab))
  tab.click("Wash away the ink")
  settle(tab)
  expect tally(tab) == "0 reflections" and not has_ink(tab, at(20.0, 0.0))

  for version in reverse versions {
    tab.click("Undo")
    expect saved_design(tab) == version
  }

  expect tab.is_disabled("Undo")
  tab.click("Redo")
  settle(tab)
  expect saved_design(tab) == versions[1] and has_ink(tab, at(-175.0, 0.0))
}

test "Undo goes back 200 steps and no further" {
  set_time_limit(5m)
  tab = open_square()
  tab.press("u")
  var versions = List<Design>()
  for step in 0..200 {
    versions.push(saved_design(tab))
    tab.press(if step % 2 == 0 { "u" } else { "delete" })
  }

  for version in reverse versions {
    tab.press("ctrl+z")
    expect saved_design(tab) == version
  }

  expect versions[0].layout.umbrellas.size == 3 and tab.is_disabled("Undo")
}

test "selecting an umbrella isn't a step, and undoing its arrival leaves nothing to remove" {
  tab = open_square()
  drag_along(tab, [at(-300.0, 0.0)])
  expect tab.is_disabled("Undo")
  tab.click("Add an umbrella")
  tab.click("Undo")
  expect saved_design(tab).layout.rims() == two_rims
  expect tab.is_disabled("Remove the selected umbrella")
}

test "each design has its own Undo, which outlasts switching" {
  set_time_limit(120s)
  tab = open_moth_and_fern(Pattern.blank.design())
  for _ in 0..2 { draw(tab) }
  open_named(tab, "Fern")
  expect tab.is_disabled("Undo") and shelf_names(tab) == ["Moth", "Fern"]
  draw(tab)
  open_named(tab, "Moth")
  expect shelf_names(tab) == ["Fern", "Moth"]
  for _ in 0..2 { tab.click("Undo") }
  expect tab.is_disabled("Undo") and strokes_in(tab, "moth") == 0 and strokes_in(tab, "fern") == 1
  expect shelf_names(tab) == ["Moth", "Fern"]

  open_named(tab, "Fern")
  tab.click("Undo")
  open_named(tab, "Moth")
  tab.click("Redo")
  expect strokes_in(tab, "moth") == 1 and strokes_in(tab, "fern") == 0

  // Opening it again and renaming it leave its steps, and its duplicate has none.
  open_named(tab, "Moth")
  tab.click("My designs")
  expect rename_listed(tab, "Moth", "Wren") is none
  for step in ["Duplicate Wren", "Close"] { tab.click(step) }
  expect tab.is_disabled("Undo") and tab.is_disabled("Redo")
  open_named(tab, "Wren")
  tab.click("Undo")
  expect strokes_in(tab, "moth") == 0 and open_name(tab) == "Wren"
}
