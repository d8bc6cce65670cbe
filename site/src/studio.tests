// Page tests of the history, and of sharing a design between tabs.
import json
import test_tabs { css, open_blank_tab }
import ./model { at }
import ./samples { two_rims }
import ./square {
  change_elsewhere, drag_along, has_ink, hold_along, open_square, point_to, reload, saved_design,
  settle, stored_entry, tally,
}

with test_tabs

test "each stroke, drag and wash is one step to undo and redo" {
  tab = open_square()
  expect tab.is_disabled("Undo") and tab.is_disabled("Wash away the ink")
  var versions: List<Design> = [saved_design(tab)]
  drag_along(tab, [at(20.0, -100.0), at(20.0, 0.0), at(20.0, 100.0)])
  versions.push(saved_design(tab))
  drag_along(tab, [at(-300.0, 0.0), at(-300.0, 50.0), at(-300.0, 100.0)])
  versions.push(saved_design(tab))
  tab.click("Wash away the ink")
  settle(tab)
  expect tally(tab) == "0 reflections" and not has_ink(tab, at(20.0, 0.0))

  for version in reverse versions {
    tab.click("Undo")
    expect saved_design(tab) == version
  }

  expect tab.is_disabled("Undo")
  tab.click("Redo")
  settle(tab)
  expect saved_design(tab) == versions[1] and has_ink(tab, at(-175.0, 0.0))
}

test "Undo goes back 200 steps and no further" {
  set_time_limit(5m)
  tab = open_square()
  tab.press("u")
  var versions = List<Design>()
  for step in 0..200 {
    versions.push(saved_design(tab))
    tab.press(if step % 2 == 0 { "u" } else { "delete" })
  }

  for version in reverse versions {
    tab.press("ctrl+z")
    expect saved_design(tab) == version
  }

  expect versions[0].layout.umbrellas.size == 3 and tab.is_disabled("Undo")
}

test "selecting an umbrella isn't a step, and undoing its arrival leaves nothing to remove" {
  tab = open_square()
  drag_along(tab, [at(-300.0, 0.0)])
  expect tab.is_disabled("Undo")
  tab.click("Add an umbrella")
  tab.click("Undo")
  expect saved_design(tab).layout.rims() == two_rims
  expect tab.is_disabled("Remove the selected umbrella")
}

test "another tab's change ends a drag here, and can't be undone from here" {
  tab = open_square()
  drag_along(tab, [at(20.0, -100.0), at(20.0, 100.0)])
  hold_along(tab, [at(350.0, 0.0), at(350.0, 100.0)])
  change_elsewhere(tab, Design {})
  point_to(tab, at(350.0, 200.0))
  tab.pointer_up()
  settle(tab)
  expect saved_design(tab) == Design {} and tab.count(css(".rim")) == 0
  expect tab.is_disabled("Undo") and not has_ink(tab, at(20.0, 0.0))
}

// A test can't kill the browser, so this looks among the stored files, which outlast that.
test "each change is kept where a crash can't take it" {
  tab = open_square()
  drag_along(tab, [at(20.0, -100.0), at(20.0, 100.0)])
  expect stored_entry(tab, "earlier")?.strokes.size == 1
}

test "a design that an earlier version saved is opened and carried on" {
  earlier = saved_design(open_square())
  tab = open_blank_tab(browser: "returning")
  tab.store(:local, "design", json.encode(earlier))
  tab.visit("/")
  settle(tab)
  tab.press("u")
  reload(tab)
  expect tab.count(css(".rim")) == 3 and saved_design(tab).layout.rims()[..2] == two_rims
}

test "drawing goes on when the browser has no room to save" {
  tab = open_square()
  tab.set_storage_full(true)
  drag_along(tab, [at(20.0, -100.0), at(20.0, 100.0)])
  drag_along(tab, [at(60.0, -100.0), at(60.0, 100.0)])
  expect has_ink(tab, at(20.0, 0.0)) and has_ink(tab, at(60.0, 0.0))
}
