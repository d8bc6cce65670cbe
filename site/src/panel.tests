import test_tabs { BrowserTab, css }
import ./model { at, reflected_along }
import ./samples { two_rims }
import ./square { drag_along, has_ink, open_square, pixel_of, reload, saved_design, settle, tally }

with test_tabs

const slider = ".depth input"

// Checks that the slider's place, its caption and what a screen reader says all agree.
fn shown_depth(tab: BrowserTab) -> Text {
  settle(tab)
  caption = tab.texts(css(".depth span")).join("")
  expect tab.attribute(css(slider), "aria-valuetext") == caption
  expect tab.value(css(slider)) == caption.replace("All", "9")
  caption
}

test "the slider starts at All, sets each depth, and follows the keys and a reload" {
  set_time_limit(120s)
  tab = open_square()
  expect shown_depth(tab) == "All"
  for most in 1..=8 {
    tab.type("Depth", "{most}")
    expect shown_depth(tab) == "{most}" and tally(tab) == "0 reflections, to depth {most}"
  }

  tab.press_in(css(slider), ".")
  expect shown_depth(tab) == "All" and tally(tab) == "0 reflections"
  tab.press(",")
  reload(tab)
  expect shown_depth(tab) == "8"
}

test "the arrows on the slider change the depth, and move neither an umbrella nor the view" {
  set_time_limit(120s)
  tab = open_square()
  if each(true, false) { tab.press("n") }
  before = tab.bounding_boxes(css(".rim"))
  presses: List<(Text, Text)> = [
    ("left", "8"), ("down", "7"), ("home", "1"), ("right", "2"), ("up", "3"), ("end", "All"),
  ]
  for (key, expected) in presses {
    tab.press_in(css(slider), key)
    expect shown_depth(tab) == expected and tab.bounding_boxes(css(".rim")) == before
  }

  expect tab.is_disabled("Undo")

  // A press on an umbrella gives the arrows back to it.
  drag_along(tab, [at(350.0, 0.0)])
  tab.press("left")
  expect shown_depth(tab) == "All" and saved_design(tab).layout.rims() != two_rims
}

fn open_on_a_phone() -> BrowserTab {
  tab = open_square()
  tab.resize(360, 640, pixel_ratio: 3.0)
  reload(tab)
  tab
}

test "on a phone, a finger slides the depth to 1 and back, and the square changes as it goes" {
  set_time_limit(120s)
  tab = open_on_a_phone()
  drag_along(tab, [at(20.0, -100.0), at(20.0, 100.0)])
  second = reflected_along(at(20.0, 0.0), [0, 1], two_rims)
  (stage, box) = (tab.bounding_box(css("#stage")), tab.bounding_box(css(slider)))
  y = each(4.0, 24.0)
  tab.finger_down(css(slider), box.width - 8.0, y)
  tab.finger_move(css(slider), 4.0, y)
  expect shown_depth(tab) == "1" and tally(tab) == "2 reflections, to depth 1"
  expect not has_ink(tab, second) and tab.bounding_box(css("#stage")) == stage
  expect not tab.overflows_horizontally(css("html, header, aside, main"))
  expect tab.bounding_box(css("#tally")).x > 0.0
  tab.finger_move(css(slider), box.width - 4.0, y)
  tab.finger_up()
  expect shown_depth(tab) == "All" and has_ink(tab, second)

  tab.finger_down(css(slider), 4.0, y)
  tab.finger_up()
  expect shown_depth(tab) == "1"
}

test "a second finger on the slider doesn't end the first one's stroke" {
  tab = open_on_a_phone()
  start = pixel_of(tab, at(0.0, -100.0))
  tab.finger_down(css("#stage"), start.x, start.y)
  tab.finger_move(css("#stage"), start.x, start.y + 20.0)
  tab.finger_down(css(slider), 130.0, 24.0, finger: 2)
  tab.finger_move(css(slider), 4.0, 24.0, finger: 2)
  tab.finger_up(finger: 2)
  tab.finger_move(css("#stage"), start.x, start.y + 70.0)
  tab.finger_up()
  expect shown_depth(tab) == "1" and saved_design(tab).strokes.size == 1
  expect has_ink(tab, at(0.0, -90.0)) and has_ink(tab, at(0.0, 100.0))
}
