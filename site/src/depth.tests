import test_tabs { BrowserTab, css, open_blank_tab, open_tab, wait }
import ./model { at, circle, reflected_along }
import ./samples { pair_with, two_rims }
import ./shelving { open_named, shelf_names }
import ./square {
  change_elsewhere, drag_along, has_ink, hold_along, open_design, open_id, open_second_tab,
  open_square, pick_pattern, point_to, reload, saved_design, settle, shelve, step_depth, tally,
}

with test_tabs

test "a first visit is at All, and a depth outlasts picking a pattern, and shelves nothing" {
  set_time_limit(120s)
  tab = open_tab("/")
  settle(tab)
  expect tally(tab) == "12,677 reflections"
  step_depth(tab, -8)
  expect tally(tab) == "120 reflections, to depth 1"
  pick_pattern(tab, "Crossroads")
  settle(tab)
  expect tally(tab) == "84 reflections, to depth 1"
  step_depth(tab, 1)
  expect tally(tab) == "336 reflections, to depth 2"
  step_depth(tab, 1)
  expect tally(tab) == "1,092 reflections, to depth 3"
  expect shelf_names(tab).is_empty() and tab.is_disabled("Undo")
}

test "the comma and the full stop step the depth, and stop at its ends" {
  set_time_limit(120s)
  tab = open_design(pair_with(circle(0.0, -200.0, 60.0)))
  at_all = tally(tab)
  expect at_all.ends_with(" reflections")
  steps: List<(Int, Text)> = [
    (-8, "2 reflections, to depth 1"),
    (-1, "2 reflections, to depth 1"),
    (2, "6 reflections, to depth 3"),
    (5, "16 reflections, to depth 8"),
    (1, at_all),
    (1, at_all),
    (-1, "16 reflections, to depth 8"),
  ]

  for (presses, expected) in steps {
    step_depth(tab, presses)
    expect tally(tab) == expected
  }

  tab.click("How it works")
  expect tab.has_text(css("dialog"), "Less depth") and tab.has_text(css("dialog"), "More depth")
}

test "being thrown out from under an umbrella counts as a reflection" {
  tab = open_square()
  design = pair_with(circle(-200.0, -130.0, 20.0))
  change_elsewhere(tab, design)
  step_depth(tab, -8)
  expect tally(tab) == "2 reflections, to depth 1"
  (ink, rims) = (at(-200.0, -110.0), design.layout.rims())
  routes: List<List<Int>> = [[], [0], [1], [0, 1], [1, 0]]
  for turns in routes {
    expect has_ink(tab, reflected_along(ink, turns, rims)) == (turns.size <= 1)
  }

  step_depth(tab, 1)
  expect tally(tab) == "4 reflections, to depth 2"
  for turns in routes { expect has_ink(tab, reflected_along(ink, turns, rims)) }
}

test "a browser that was left in Daylight opens at All, and keeps a depth through a reload" {
  set_time_limit(120s)
  tab = open_blank_tab()
  tab.store(:local, "look", `{"sky":"day","shows_umbrellas":true,"is_raining":false}`)
  tab.visit("/")
  settle(tab)
  expect tab.attribute("Daylight", "aria-pressed") == "true" and tally(tab) == "12,677 reflections"
  step_depth(tab, -7)
  reload(tab)
  expect tab.attribute("Daylight", "aria-pressed") == "true"

  // Twenty strokes have 36 routes each, and two of those copies are too small to draw.
  expect tally(tab) == "718 reflections, to depth 2"
}

// Whether a canvas has the reflections, after one, two and three turns, of a point of ink.
fn reflections_on(tab: BrowserTab, canvas: Str) -> List<Bool> {
  routes: List<List<Int>> = [[0], [0, 1], [0, 1, 0]]
  routes.map(turns => has_ink(tab, reflected_along(at(20.0, 80.0), turns, two_rims), canvas))
}

test "a stroke that's under way follows the depth, and is kept whole when that changes" {
  tab = open_square()
  step_depth(tab, -7)
  before = tab.bounding_boxes(css(".rim"))
  hold_along(tab, [at(20.0, -100.0), at(20.0, 100.0)])
  expect reflections_on(tab, "#wet") == [true, true, false]
  step_depth(tab, -1)
  expect reflections_on(tab, "#wet") == [true, false, false]
  step_depth(tab, 2)
  expect reflections_on(tab, "#wet") == [true, true, true]
  point_to(tab, at(20.0, 200.0))
  tab.pointer_up()
  settle(tab)
  expect saved_design(tab).strokes.map(it => it.points.map(point => point.y.round()))
    == [[-100.0, 100.0, 200.0]]
  expect tally(tab) == "6 reflections, to depth 3"
  expect tab.bounding_boxes(css(".rim")) == before
}

test "deeper copies are left out while an umbrella is dragged" {
  tab = open_square()
  drag_along(tab, [at(20.0, -100.0), at(20.0, 100.0)])
  step_depth(tab, -8)
  hold_along(tab, [at(350.0, 0.0), at(350.0, 100.0), at(350.0, 0.0)])
  expect reflections_on(tab, "#lace") == [true, false, false]
  point_to(tab, at(350.0, 100.0))
  wait(100ms)
  expect tally(tab) == "2 reflections, to depth 1"
}

test "changing the depth leaves the designs, their order, the view and Undo alone" {
  set_time_limit(120s)
  tab = open_square()
  drag_along(tab, [at(20.0, -100.0), at(20.0, 100.0)])
  shelve(tab, "other", "Other", 50, pair_with(circle(0.0, -200.0, 60.0)))
  framed = tab.bounding_boxes(css(".rim"))
  tab.click("Zoom in")
  key = "designs/{open_id(tab)}"
  (stored, zoomed) = (tab.stored_file(key), tab.bounding_boxes(css(".rim")))
  step_depth(tab, -8)
  expect tab.bounding_boxes(css(".rim")) == zoomed
  expect stored is not none and tab.stored_file(key) == stored
  expect shelf_names(tab) == ["Other", "Sketch"]
  tab.click("Show all")
  expect tab.bounding_boxes(css(".rim")) == framed

  tab.click("Undo")
  settle(tab)
  expect tally(tab) == "0 reflections, to depth 1" and tab.is_disabled("Undo")
  open_named(tab, "Other")
  expect tally(tab) == "2 reflections, to depth 1"
}

test "two tabs share a depth, and one that's drawing keeps its stroke" {
  first = open_square()
  second = open_second_tab()
  hold_along(first, [at(20.0, -100.0), at(20.0, 100.0)])
  step_depth(second, -8)
  first.pointer_up()
  settle(first)
  settle(second)
  expect tally(first) == "2 reflections, to depth 1" and tally(second) == tally(first)
}
