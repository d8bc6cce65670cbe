// Page tests of the square jumping under a drag.
import test_tabs { BrowserTab, css }
import ./square { first_visit, saved_design, settle, shelf_names }

with test_tabs

fn press_all(tab: BrowserTab, keys: [Str]) {
  for key in keys { tab.press(key) }
}

// How far it is from one end of the newest stroke to the other.
fn last_length(tab: BrowserTab) -> F64 {
  points = saved_design(tab).strokes.last()?.points else panic("there's a stroke")
  points[0].distance_to(points[points.size - 1])
}

test "Show all lifts the keyboard's eraser, which then erases nothing" {
  set_time_limit(120s)
  tab = first_visit()
  tab.press("e")
  for _ in 0..8 { tab.press("left") }
  press_all(tab, ["d", "0", "up"])
  expect tab.count(css("#sight.down")) == 0
  expect shelf_names(tab).is_empty() and tab.is_disabled("Undo")
}

test "Show all ends the keyboard's stroke where it had got to, as one step" {
  set_time_limit(120s)
  tab = first_visit()
  for _ in 0..8 { tab.press("left") }
  press_all(tab, ["d", "up", "0", "up"])
  expect saved_design(tab).strokes.size == 21 and last_length(tab).round() == 15.0
  tab.click("Undo")
  expect saved_design(tab).strokes.size == 20 and tab.is_disabled("Undo")
}

test "zooming by key ends the mouse's stroke where it had got to" {
  set_time_limit(120s)
  tab = first_visit()
  halfway = tab.bounding_box(css("#stage")).height / 2.0
  tab.point_at(css("#stage"), 20.0, halfway)
  tab.pointer_down()
  tab.point_at(css("#stage"), 20.0, halfway - 10.0)
  press_all(tab, ["+", "+"])
  tab.point_at(css("#stage"), 20.0, halfway - 20.0)
  tab.pointer_up()
  settle(tab)
  expect saved_design(tab).strokes.size == 21 and last_length(tab).round() == 15.0
}
