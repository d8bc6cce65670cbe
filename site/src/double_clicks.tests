// Page tests of a double click or tap whose first half closes a dialog or a menu.
import test_tabs { BrowserTab, css, role, wait }
import ./model { at }
import ./plane { Point }
import ./square { drag_along, first_visit, open_name, pick_pattern, settle, shelf_names }

with test_tabs

fn middle_of(tab: BrowserTab, target: Str) -> Point {
  box = tab.bounding_box(target)
  at(box.x + box.width / 2.0, box.y + box.height / 2.0)
}

// Presses whatever is at this point of the window, and slides by `slip` before letting go.
fn click_at(tab: BrowserTab, point: Point, is_finger: Bool = false, slip: Point = Point {}) {
  surface = css(if tab.count(css("dialog")) > 0 { "dialog" } else { "html" })
  box = tab.bounding_box(surface)
  start = point - at(box.x, box.y)
  end = start + slip
  if is_finger {
    tab.finger_down(surface, start.x, start.y)
    if end != start { tab.finger_move(surface, end.x, end.y) }
    tab.finger_up()
  } else {
    tab.point_at(surface, start.x, start.y)
    tab.pointer_down()
    if end != start { tab.point_at(surface, end.x, end.y) }
    tab.pointer_up()
  }
}

fn click_twice(tab: BrowserTab, point: Point, is_finger: Bool = false) {
  click_at(tab, point, is_finger: is_finger)
  wait(150ms)
  click_at(tab, point, is_finger: is_finger)
  settle(tab)
}

test "double-clicking a design opens it, with the pen or the eraser, and doesn't change or move it" {
  set_time_limit(5m)
  tab = first_visit()
  for label in ["Crossroads", "Procession", "Courtyard"] {
    pick_pattern(tab, label)
    drag_along(tab, [at(-510.0, -20.0), at(-510.0, 20.0)])
  }

  for (tool, name) in [("Pen", "Crossroads"), ("Erase", "Procession")] {
    for step in [tool, "My designs"] { tab.click(step) }
    click_twice(tab, middle_of(tab, "Open {name}"))
    expect open_name(tab) == name
  }

  tab.click("My designs")
  expect tab.texts(css(".shelved .title")) == ["Courtyard", "Procession", "Crossroads"]
  expect tab.texts(css(".shelved small")) == ["21 strokes", "19 strokes", "22 strokes"]
}

test "a double click or tap in Patterns leaves no mark, and one on the pavement leaves two rings" {
  set_time_limit(120s)
  tab = first_visit()
  tab.click("Patterns")
  spot = middle_of(tab, role(:menuitem, "Crossroads"))
  click_twice(tab, spot, is_finger: each(false, true))
  expect open_name(tab) == "Crossroads" and tab.is_disabled("Undo") and shelf_names(tab).is_empty()
  click_twice(tab, spot)
  expect square.saved_design(tab).strokes.size == 23
}
