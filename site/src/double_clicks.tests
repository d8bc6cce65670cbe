// Page tests of a double click or tap whose first half closes a dialog or a menu.
import test_tabs { BrowserTab, css, role, wait }
import ./design { Design }
import ./model { at }
import ./names { Name }
import ./plane { Point }
import ./shelving { shelf_names }
import ./square {
  drag_along, first_visit, open_name, open_square, pick_pattern, pixel_of, reload, saved_design,
  settle, shelve, tally,
}

with test_tabs

fn middle_of(tab: BrowserTab, target: Str) -> Point {
  box = tab.bounding_box(target)
  at(box.x + box.width / 2.0, box.y + box.height / 2.0)
}

// Presses whatever is at this point of the window, and slides by `slip` before letting go.
fn click_at(tab: BrowserTab, point: Point, is_finger: Bool = false, slip: Point = Point {}) {
  surface = css(if tab.count(css("dialog")) > 0 { "dialog" } else { "html" })
  box = tab.bounding_box(surface)
  start = point - at(box.x, box.y)
  end = start + slip
  if is_finger {
    tab.finger_down(surface, start.x, start.y)
    if end != start { tab.finger_move(surface, end.x, end.y) }
    tab.finger_up()
  } else {
    tab.point_at(surface, start.x, start.y)
    tab.pointer_down()
    if end != start { tab.point_at(surface, end.x, end.y) }
    tab.pointer_up()
  }
}

fn click_twice(tab: BrowserTab, point: Point, is_finger: Bool = false) {
  click_at(tab, point, is_finger: is_finger)
  wait(150ms)
  click_at(tab, point, is_finger: is_finger)
  settle(tab)
}

test "double-clicking a design opens it, with the pen or the eraser, and doesn't change or move it" {
  set_time_limit(5m)
  tab = first_visit()
  for label in ["Crossroads", "Procession", "Courtyard"] {
    pick_pattern(tab, label)
    drag_along(tab, [at(-510.0, -20.0), at(-510.0, 20.0)])
  }

  for (tool, name) in [("Pen", "Crossroads"), ("Erase", "Procession")] {
    for step in [tool, "My designs"] { tab.click(step) }
    click_twice(tab, middle_of(tab, "Open {name}"))
    expect open_name(tab) == name
  }

  tab.click("My designs")
  expect tab.texts(css(".shelved .title")) == ["Courtyard", "Procession", "Crossroads"]
  expect tab.texts(css(".shelved small")) == ["21 strokes", "19 strokes", "22 strokes"]
}

test "a double click or tap in Patterns leaves no mark, and one on the pavement leaves two rings" {
  set_time_limit(120s)
  tab = first_visit()
  tab.click("Patterns")
  spot = middle_of(tab, role(:menuitem, "Crossroads"))
  click_twice(tab, spot, is_finger: each(false, true))
  expect open_name(tab) == "Crossroads" and tab.is_disabled("Undo") and shelf_names(tab).is_empty()
  click_twice(tab, spot)
  expect saved_design(tab).strokes.size == 23
}

test "whatever a click closes, the click after it leaves the square alone, even if it slips" {
  set_time_limit(5m)
  tab = open_square()
  before = saved_design(tab)
  is_finger = each(false, true)
  tab.store_file("designs/damaged", "rubbish".bytes)
  settle(tab)
  for (opener, closer) in [
    ("Pen", "Dismiss"),
    ("My designs", "Close"),
    ("My designs", "Open Sketch"),
    ("How it works", "Back to the square"),
    ("Save a poster", "Cancel"),
    ("Sketch: rename the open design", "Rename"),
  ] {
    tab.click(opener)
    settle(tab)
    spot = middle_of(tab, closer)
    click_at(tab, spot, is_finger: is_finger)
    wait(400ms)
    aside = if is_finger { at(15.0, 10.0) } else { at(3.0, 2.0) }
    click_at(tab, spot + aside, is_finger: is_finger, slip: at(4.0, 4.0))
    settle(tab)
    expect tab.count(css("dialog, .toast, .selected")) == 0
    expect saved_design(tab) == before and tab.is_disabled("Undo")
  }
}

test "the second half doesn't work a control that was under the dialog" {
  set_time_limit(120s)
  tab = open_square()
  drag_along(tab, [at(20.0, -100.0), at(20.0, 100.0)])
  (before, is_finger) = (saved_design(tab), each(false, true))
  for control in ["Add an umbrella", "Wash away the ink", "Undo", "Depth", "Zoom in"] {
    spot = middle_of(tab, control)
    tab.click("My designs")
    click_twice(tab, spot, is_finger: is_finger)
    expect tally(tab) == "6 reflections" and tab.count(css("dialog")) == 0
    expect saved_design(tab) == before
  }
}

test "the second half of an answer doesn't open a design that was under the question" {
  set_time_limit(120s)
  tab = open_square()
  for rank in 1..=4 { shelve(tab, "{rank}", "Design {rank}", rank, Design {}) }
  for step in ["My designs", "Rename Design 1"] { tab.click(step) }
  cancel = tab.bounding_box("Cancel")
  tab.point_at("Cancel", 5.0, 15.0)
  tab.pointer_down()
  tab.pointer_up()
  wait(150ms)
  expect tab.bounding_boxes(css(".opener")).any(it => it.overlaps(cancel))
  click_at(tab, at(cancel.x + 5.0, cancel.y + 15.0))
  expect open_name(tab) == "Sketch" and tab.count(css("dialog")) == 1
}

test "a stroke that's begun by the second press is drawn, and so is a later tap, or one elsewhere" {
  set_time_limit(120s)
  tab = open_square()
  tab.click("Pin the umbrellas")
  is_finger = each(false, true)
  for i, (pause, aside, slip) in [
    (150ms, at(0.0, 0.0), at(0.0, 20.0)),
    (600ms, at(0.0, 0.0), at(0.0, 0.0)),
    (150ms, at(0.0, 50.0), at(0.0, 0.0)),
  ] {
    tab.click("My designs")
    spot = middle_of(tab, "Close")
    click_at(tab, spot, is_finger: is_finger)
    wait(pause)
    click_at(tab, spot + aside, is_finger: is_finger, slip: slip)
    expect saved_design(tab).strokes.size == i + 1
  }

  // The stroke is all there, from where it was pressed.
  points = saved_design(tab).strokes[0].points.map(it => pixel_of(tab, it))
  expect (points[points.size - 1] - points[0]).distance_to(at(0.0, 20.0)) < 3.0
}

test "double-clicking Duplicate makes one duplicate" {
  set_time_limit(120s)
  tab = first_visit()
  names: List<Name> = ["Moth", "Fern", "Kelp", "Wren", "Moss", "Reed", "Lark", "Newt"]
  for i, name in names { shelve(tab, "{i}", name, 8 - i, Design {}) }
  reload(tab)
  tab.click("My designs")
  tab.double_click("Duplicate Kelp")
  expect tab.texts(css(".shelved .title")) == ["Kelp (2)"] + names.map(it => "{it}")
  expect open_name(tab) == "Kelp (2)"
}

test "once the second half is let go, moving the mouse away draws nothing" {
  tab = open_square()
  tab.click("My designs")
  spot = middle_of(tab, "Close")
  click_twice(tab, spot)
  tab.point_at(css("html"), spot.x, spot.y + 100.0)
  settle(tab)
  tab.press("d")
  expect tab.count(css("#sight.down")) == 1 and tab.is_disabled("Undo")
}
