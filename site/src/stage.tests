// Page tests of moving the view, and of gestures that are interrupted.
import test_tabs { BrowserTab, css, wait }
import ./design { Design }
import ./model { at, reflected_along }
import ./samples { two_rims }
import ./square {
  change_elsewhere, drag_along, draw, first_visit, has_ink, hold_along, open_square, pixel_of,
  point_to, saved_design, settle, tally,
}

with test_tabs

fn open_with_a_line() -> BrowserTab {
  tab = open_square()
  drag_along(tab, [at(20.0, -100.0), at(20.0, 100.0)])
  tab
}

fn put_finger(tab: BrowserTab, point: Point, finger: Int) {
  pixel = pixel_of(tab, point)
  tab.finger_down(css("#stage"), pixel.x, pixel.y, finger: finger)
}

fn slide_finger(tab: BrowserTab, point: Point, finger: Int) {
  pixel = pixel_of(tab, point)
  tab.finger_move(css("#stage"), pixel.x, pixel.y, finger: finger)
}

test "panning and zooming in bring out copies that were too small, and drop those out of view" {
  tab = open_with_a_line()
  deep = reflected_along(at(20.0, 0.0), [1, 0, 1, 0], two_rims)
  tab.click("Pan")
  drag_along(tab, [deep, at(0.0, 0.0)])
  expect saved_design(tab).layout.rims() == two_rims
  for _ in 0..6 { tab.click("Zoom in") }
  settle(tab)

  // At 64 times, the view is 8.5 each way from x = -234.6. That leaves out the copy at -175, and
  // has those that end in the left umbrella after two to five turns. They measure 266, 36, 1.9 and
  // 0.26 pixels.
  expect tally(tab) == "4 reflections"
  expect has_ink(tab, at(0.0, 0.0))
  expect has_ink(tab, (reflected_along(at(20.0, 90.0), [1, 0], two_rims) - deep) * 64.0)

  tab.click("Show all")
  settle(tab)
  expect tally(tab) == "6 reflections" and has_ink(tab, at(-175.0, 0.0))
}

test "a stroke that's drawn while zoomed in lands under the pointer" {
  tab = open_square()
  tab.click("Zoom in")
  drag_along(tab, [at(40.0, -200.0), at(40.0, 200.0)])
  expect saved_design(tab).strokes[0].points[0].distance_to(at(20.0, -100.0)) < 0.1
  expect has_ink(tab, at(40.0, 190.0))
}

// How large the first umbrella is on the screen, in pixels.
fn rim_size(tab: BrowserTab) -> Text { tab.attribute(css(".rim:first-child"), "r") else "" }

test "panning doesn't zoom out, after the window has grown at the greatest zoom" {
  set_time_limit(120s)
  tab = open_square()
  for _ in 0..16 { tab.press("=") }
  tab.resize(1600, 1200)
  settle(tab)
  before = rim_size(tab)
  tab.press("left")
  expect rim_size(tab) == before and before != ""
}

test "after any change of window, the picture is as sharp as the screen and a pan keeps the zoom" {
  set_time_limit(120s)
  tab = open_square()
  zoom_key = each("=", "-")
  for _ in 0..16 { tab.press(zoom_key) }
  for (width, height, ratio) in [
    (1280, 800, 1.5), (1280, 800, 2.0), (1280, 800, 1.0), (1500, 1000, 1.0), (800, 500, 3.0),
    (800, 500, 1.25),
  ] {
    tab.resize(width, height, pixel_ratio: ratio)
    settle(tab)
    sharp_width = (tab.bounding_box(css("#stage")).width * min(ratio, 2.0)).round()
    expect tab.attribute(css("#lace"), "width")?.to_float() == sharp_width
    before = rim_size(tab)
    tab.press("left")
    expect rim_size(tab) == before
  }
}

test "the wheel zooms about the pointer" {
  tab = open_square()
  drag_along(tab, [at(0.0, -100.0), at(0.0, 100.0)])
  tab.scroll_by(css("#stage"), 0.0, -100.0)
  settle(tab)
  expect has_ink(tab, at(0.0, 0.0)) and has_ink(tab, at(0.0, 110.0))
}

test "a second finger takes back the first one's short stroke, and the two pinch" {
  tab = open_with_a_line()
  put_finger(tab, at(0.0, -150.0), 1)
  slide_finger(tab, at(0.0, -100.0), 1)
  put_finger(tab, at(0.0, 100.0), 2)
  slide_finger(tab, at(0.0, -200.0), 1)
  slide_finger(tab, at(0.0, 200.0), 2)
  tab.finger_up(finger: 2)
  tab.finger_up(finger: 1)
  settle(tab)
  expect saved_design(tab).strokes.size == 1
  expect has_ink(tab, at(40.0, 190.0)) and has_ink(tab, at(-350.0, 0.0))
}

test "a touch that's interrupted changes nothing, and the next one works" {
  tab = open_with_a_line()
  put_finger(tab, at(-300.0, 0.0), 1)
  slide_finger(tab, at(-300.0, 200.0), 1)
  wait(100ms)
  expect not has_ink(tab, at(-175.0, 0.0))
  tab.cancel_touch()
  settle(tab)
  expect saved_design(tab).layout.rims() == two_rims and has_ink(tab, at(-175.0, 0.0))

  put_finger(tab, at(100.0, 0.0), 1)
  tab.finger_up()
  expect saved_design(tab).strokes.size == 2
}

// Puts a finger down on the pavement, and slides it this many pixels down the screen.
fn draw_with_a_finger(tab: BrowserTab, pixels: F64) {
  start = pixel_of(tab, at(0.0, -100.0))
  tab.finger_down(css("#stage"), start.x, start.y, finger: 1)
  tab.finger_move(css("#stage"), start.x, start.y + pixels, finger: 1)
}

// Either a second finger lands and the two pinch, or the browser takes the touch away.
fn break_in(tab: BrowserTab, is_pinch: Bool) {
  if is_pinch {
    put_finger(tab, at(100.0, 200.0), 2)
    slide_finger(tab, at(100.0, 350.0), 2)
    slide_finger(tab, at(-50.0, -200.0), 1)
    for finger in 1..=2 { tab.finger_up(finger: finger) }
  } else {
    tab.cancel_touch()
  }

  settle(tab)
}

test "a long stroke is kept as far as it had got through a pinch or an interruption, as one step" {
  set_time_limit(120s)
  (pixels, is_pinch) = (each(48.0, 100.0), each(true, false))
  tab = open_square()
  before = rim_size(tab)
  draw_with_a_finger(tab, pixels)
  break_in(tab, is_pinch)
  [stroke] = saved_design(tab).strokes[..] else panic("one stroke is kept")
  path = stroke.points.map(it => pixel_of(tab, it))
  expect (path[path.size - 1] - path[0]).distance_to(at(0.0, pixels)) < 0.2
  expect (rim_size(tab) != before) == is_pinch
  tab.click("Undo")
  expect saved_design(tab).strokes.is_empty() and tab.is_disabled("Undo")
}

test "a short stroke is dropped by a pinch or an interruption, and leaves nothing to undo" {
  set_time_limit(120s)
  tab = open_square()
  draw_with_a_finger(tab, each(20.0, 47.0))
  break_in(tab, each(true, false))
  expect saved_design(tab).strokes.is_empty() and tab.is_disabled("Undo")
}

test "a pinch or an interruption takes back a ring or an erasing, however long" {
  set_time_limit(120s)
  tab = open_square()
  drag_along(tab, [at(-50.0, -50.0), at(50.0, -50.0)])
  before = saved_design(tab)
  tab.click(each("Ring", "Erase"))
  draw_with_a_finger(tab, 100.0)
  break_in(tab, each(true, false))
  expect saved_design(tab) == before
}

test "Escape, Undo or another tab's change drops a long stroke, which a pinch doesn't bring back" {
  set_time_limit(120s)
  tab = open_square()
  draw_with_a_finger(tab, 100.0)
  match each("escape", "ctrl+z", "another tab") {
    "another tab" => change_elsewhere(tab, Design {})
    key => tab.press(key)
  }

  break_in(tab, true)
  expect saved_design(tab).strokes.is_empty() and tab.is_disabled("Undo")
}

test "a hand that rests on the screen doesn't take back a stroke that a mouse or a pen is drawing" {
  tab = open_square()
  hold_along(tab, [at(20.0, -100.0), at(20.0, 0.0)])
  put_finger(tab, at(100.0, 300.0), 1)
  tab.finger_up()
  point_to(tab, at(20.0, 100.0))
  tab.pointer_up()
  expect saved_design(tab).strokes.map(it => it.points.size) == [3]
}

test "no touch changes a stroke that a mouse or a pen is drawing, or moves the view under it" {
  set_time_limit(120s)
  tab = open_square()
  hold_along(tab, [at(20.0, -100.0), at(20.0, 0.0)])
  (fingers, slides, is_cancelled) = (each(1, 2), each(false, true), each(false, true))
  for finger in 1..=fingers { put_finger(tab, at(100.0 * F64(finger), 300.0), finger) }
  if slides { slide_finger(tab, at(-100.0, 250.0), 1) }
  if is_cancelled {
    tab.cancel_touch()
  } else {
    for finger in 1..=fingers { tab.finger_up(finger: finger) }
  }

  point_to(tab, at(20.0, 100.0))
  tab.pointer_up()
  expect saved_design(tab).strokes
      .map(it => it.points.map(point => (point.x.round(), point.y.round())))
    == [[(20.0, -100.0), (20.0, 0.0), (20.0, 100.0)]]
}

test "a line is as wide on the screen at any zoom, up to the widest that a stroke can be" {
  set_time_limit(120s)
  tab = first_visit()
  for choice in ["Broad line", "Pin the umbrellas"] { tab.click(choice) }
  draw(tab)
  tab.click("Zoom in")
  draw(tab)
  for _ in 0..8 { tab.click("Zoom out") }
  draw(tab)
  expect saved_design(tab).strokes[20..].map(it => it.width.round_to(2)) == [12.05, 6.02, 100.0]
}

test "Zoom in is disabled at the greatest zoom" {
  set_time_limit(120s)
  tab = first_visit()
  for _ in 0..8 { tab.click("Zoom in") }
  expect tab.is_enabled("Zoom in")
  tab.click("Zoom in")
  expect tab.is_disabled("Zoom in")
}
