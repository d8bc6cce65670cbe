// Page tests of the square jumping under a drag.
import test_tabs { BoundingBox, BrowserTab, css }
import ./design { Design }
import ./keys
import ./model { at }
import ./shelving { shelf_names }
import ./square {
  drag_along, first_visit, has_ink, hold_along, open_square, point_to, saved_design, settle,
}

with test_tabs

fn press_all(tab: BrowserTab, pressed: [Str]) {
  for key in pressed { tab.press(key) }
}

// How far it is from one end of the newest stroke to the other.
fn last_length(tab: BrowserTab) -> F64 {
  points = saved_design(tab).strokes.last()?.points else panic("there's a stroke")
  points[0].distance_to(points[points.size - 1])
}

test "Show all lifts the keyboard's eraser, which then erases nothing" {
  set_time_limit(120s)
  tab = first_visit()
  tab.press("e")
  for _ in 0..8 { tab.press("left") }
  press_all(tab, ["d", "0", "up"])
  expect tab.count(css("#sight.down")) == 0
  expect shelf_names(tab).is_empty() and tab.is_disabled("Undo")
}

test "Show all ends the keyboard's stroke where it had got to, as one step" {
  set_time_limit(120s)
  tab = first_visit()
  for _ in 0..8 { tab.press("left") }
  press_all(tab, ["d", "up", "0", "up"])
  expect saved_design(tab).strokes.size == 21 and last_length(tab).round() == 15.0
  tab.click("Undo")
  expect saved_design(tab).strokes.size == 20 and tab.is_disabled("Undo")
}

// On a first visit, drags the mouse 20 pixels up the left edge, and presses some keys halfway.
fn stroke_through(pressed: [Str]) -> BrowserTab {
  tab = first_visit()
  halfway = tab.bounding_box(css("#stage")).height / 2.0
  tab.point_at(css("#stage"), 20.0, halfway)
  tab.pointer_down()
  tab.point_at(css("#stage"), 20.0, halfway - 10.0)
  press_all(tab, pressed)
  tab.point_at(css("#stage"), 20.0, halfway - 20.0)
  tab.pointer_up()
  settle(tab)
  tab
}

test "zooming by key ends the mouse's stroke where it had got to" {
  set_time_limit(120s)
  tab = stroke_through(["=", "="])
  expect saved_design(tab).strokes.size == 21 and last_length(tab).round() == 15.0
}

test "a Show all that moves nothing leaves a stroke going, even one that's outside the design" {
  set_time_limit(120s)
  tab = stroke_through(["0"])
  expect saved_design(tab).strokes.size == 21 and last_length(tab).round() == 30.0
}

type Hand = keyboard | mouse | finger

// Puts the pen down, or takes it one step of 10 pixels further up the screen, or lifts it.
fn put_down(tab: BrowserTab, hand: Hand) {
  match hand {
    :keyboard => tab.press("d")
    :mouse => {
      tab.point_at(css("#stage"), 200.0, 100.0)
      tab.pointer_down()
    }
    :finger => tab.finger_down(css("#stage"), 200.0, 100.0)
  }
}

fn step_up(tab: BrowserTab, hand: Hand, step: Int) {
  y = 100.0 - 10.0 * F64(step)
  match hand {
    :keyboard => tab.press("up")
    :mouse => tab.point_at(css("#stage"), 200.0, y)
    :finger => tab.finger_move(css("#stage"), 200.0, y)
  }
}

fn lift(tab: BrowserTab, hand: Hand) {
  match hand {
    :keyboard => if tab.count(css("#sight.down")) == 1 { tab.press("d") }
    :mouse => tab.pointer_up()
    :finger => tab.finger_up()
  }
}

// A step is 10.7 on the square at first, and what's done here changes that by no more than twice.
test "no key, button, wheel or change of window makes the pen draw further than it was taken" {
  set_time_limit(10m)
  tab = open_square()
  hand = each(Hand.keyboard, Hand.mouse, Hand.finger)
  tab.click("Pin the umbrellas")
  deeds = keys.commands
      .filter(it => it.id is not :push(_) | :let_go | :undo | :press_or_lift | :use_tool(_))
      .map(it => it.keys.replace("mod", "ctrl").replace("plus", "="))
    + ["wheel", "resize"]
    + if hand == :mouse { [] } else { ["Show all", "Zoom in", "Zoom out"] }
  for deed in deeds {
    tab.resize(1280, 800)
    press_all(tab, ["escape", "0", "left"])
    put_down(tab, hand)
    step_up(tab, hand, 1)
    match deed {
      "wheel" => tab.scroll_by(css(".rim:first-child"), 0.0, -100.0)
      "resize" => tab.resize(1100, 700)
      "Show all" | "Zoom in" | "Zoom out" => tab.click(deed)
      key => tab.press(key)
    }

    settle(tab)
    step_up(tab, hand, 2)
    lift(tab, hand)

    // Only a zoom about the tool's own point leaves it where it is. The keyboard's is in the
    // middle.
    is_jump = match deed {
      "0" | "Show all" => true
      "wheel" => hand != :mouse
      "=" | "-" | "Zoom in" | "Zoom out" | "resize" => hand != :keyboard
      else => false
    }

    length = last_length(tab)
    expect (length < 11.0) == is_jump and length < 33.0
    tab.press("ctrl+z")
    expect tab.is_disabled("Undo")
  }
}

test "the mouse's stroke goes on under the pointer after the wheel or an arrow" {
  set_time_limit(120s)
  tab = open_square()
  hold_along(tab, [at(20.0, -100.0), at(20.0, 100.0)])
  if each(true, false) { tab.scroll_by(css("#stage"), 20.0, -100.0) } else { tab.press("left") }
  point_to(tab, at(20.0, 200.0))
  tab.pointer_up()
  settle(tab)
  expect saved_design(tab).strokes.map(it => it.points.size) == [3]
  expect has_ink(tab, at(20.0, 200.0))
}

test "a jump ends a ring, an erasing or an umbrella's drag just as letting go would" {
  set_time_limit(120s)
  (tool, start) = each(("r", at(0.0, 0.0)), ("e", at(0.0, 0.0)), ("p", at(350.0, 0.0)))
  var results = List<(Design, List<BoundingBox>)>()
  for lets_go in [true, false] {
    tab = open_square(browser: if lets_go { "first" } else { "second" })
    for y in [50.0, 250.0] { drag_along(tab, [at(-50.0, y), at(50.0, y)]) }
    press_all(tab, [tool, "up"])
    hold_along(tab, [start, start + at(0.0, 150.0)])
    if lets_go { tab.pointer_up() }
    tab.press("0")
    point_to(tab, at(0.0, 300.0))
    if not lets_go { tab.pointer_up() }
    results.push((saved_design(tab), tab.bounding_boxes(css(".rim"))))
    tab.close()
  }

  expect results[0] == results[1]
}

test "a mouse whose drag has ended doesn't steer the keyboard's tool" {
  set_time_limit(120s)
  tab = open_square()
  hold_along(tab, [at(20.0, -300.0), at(20.0, -200.0)])
  press_all(tab, [each("=", "escape"), "d", "up"])
  point_to(tab, at(200.0, -300.0))
  tab.pointer_up()
  tab.press("d")
  expect last_length(tab) < 11.0
}
