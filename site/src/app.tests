import test_tabs { css, open_tab }
import ./model { at, reflected_along }
import ./samples { two_rims }
import ./shelving { rename_open, shelf_names, unreadable_notice }
import ./square {
  drag_along, draw, first_visit, has_ink, hold_along, open_name, open_square, pick_pattern,
  pixel_of, reload, saved_design, settle, shows_courtyard, tally, wait_for_download,
}

with test_tabs

test "the first screen shows a design, whose lace grows until it's finished" {
  set_time_limit(120s)
  tab = open_tab("/")
  settle(tab)
  expect tab.color_at(css("#pavement"), 5.0, 5.0).a == 255
  expect tab.color_at(css("#lace"), 5.0, 5.0).a == 0
  expect shows_courtyard(tab) and not tab.is_visible(unreadable_notice)
}

test "a stroke is repeated where the mirrors put it, even before the pen is lifted" {
  tab = open_square()
  expect tally(tab) == "0 reflections"
  hold_along(tab, [at(20.0, -100.0), at(20.0, 100.0)])
  expect has_ink(tab, at(-175.0, 0.0), "#wet")
  tab.pointer_up()
  settle(tab)
  expect not has_ink(tab, at(-175.0, 0.0), "#wet")

  routes: List<List<Int>> = [[], [0], [1], [0, 1], [1, 0], [0, 1, 0]]
  for turns in routes {
    expect has_ink(tab, reflected_along(at(20.0, 80.0), turns, two_rims))
  }

  expect not has_ink(tab, reflected_along(at(20.0, 160.0), [0], two_rims))

  // Starting with the left umbrella, the copies measure 68, 5.3, 0.57 and 0.04 pixels, and with the
  // right, 36, 4.2, 0.28 and 0.03. The last of each is too small to draw.
  expect tally(tab) == "6 reflections"
}

test "a stroke through a center runs off both ways, and leaves no line between" {
  tab = open_square()
  drag_along(tab, [at(350.0, -160.0), at(350.0, 30.0)])

  // The stroke's two ends are reflected to y = -141 and y = 750, which is off the screen.
  expect has_ink(tab, at(350.0, -300.0)) and has_ink(tab, at(350.0, -390.0))
  for y in [50.0, 120.0, 200.0, 390.0] { expect not has_ink(tab, at(350.0, y)) }

  drag_along(tab, [at(-300.0, -210.0), at(-300.0, 125.0)])
  expect has_ink(tab, at(-300.0, -390.0)) and has_ink(tab, at(-300.0, 330.0))
  for y in [140.0, 200.0, 310.0] { expect not has_ink(tab, at(-300.0, y)) }
}

test "a ring is drawn from its center, in the chosen ink and line" {
  tab = open_square()
  for choice in ["Ring", "Poppy ink", "Broad line"] { tab.click(choice) }
  drag_along(tab, [at(50.0, 0.0), at(150.0, 0.0)])
  expect has_ink(tab, at(50.0, 103.0)) and has_ink(tab, at(50.0, 97.0))
  expect not has_ink(tab, at(50.0, 108.0)) and not has_ink(tab, at(100.0, 0.0))
  pixel = pixel_of(tab, at(-50.0, 0.0))
  color = tab.color_at(css("#lace"), pixel.x, pixel.y)
  expect color.r > 240 and color.g < 170 and color.b < 170

  // Its reflection has turned from red toward pink.
  mirrored = pixel_of(tab, at(-140.0, 0.0))
  expect tab.color_at(css("#lace"), mirrored.x, mirrored.y).b > color.b + 15
}

test "a tap leaves a raindrop, which is still there after a reload" {
  tab = open_square()
  drag_along(tab, [at(50.0, 0.0)])
  reload(tab)
  expect saved_design(tab).strokes.size == 1
  expect has_ink(tab, at(58.4, 0.0)) and not has_ink(tab, at(50.0, 0.0))
}

test "the hint follows the tool, and says when there's nothing to reflect in" {
  tab = open_square()
  expect tab.has_text(css(".hint"), "Draw between the umbrellas.")
  tab.click("Pin the umbrellas")
  expect tab.has_text(css(".hint"), "you can draw anywhere")
  for key in ["n", "delete", "n", "delete"] { tab.press(key) }
  expect tab.has_text(css(".hint"), "There's nothing to reflect in.")
  tab.click("Erase")
  expect tab.has_text(css(".hint"), "Rub a stroke")
}

test "on a phone everything fits, and the lace is drawn under the finger" {
  tab = open_square()
  tab.resize(360, 640, pixel_ratio: 3.0)
  tab.press("0")
  settle(tab)
  expect not tab.overflows_horizontally(css("html, header, aside"))
  expect tab.bounding_box(css("#stage")).height > 340.0
  drag_along(tab, [at(20.0, -100.0), at(20.0, 100.0)])
  expect has_ink(tab, at(20.0, 0.0)) and has_ink(tab, at(-175.0, 0.0))
}

test "the page survives being used at random" {
  set_time_limit(5m)
  open_square().run_random_steps(60)
}

test "the README's example goes from a first stroke to a saved poster" {
  set_time_limit(120s)
  tab = first_visit()
  expect open_name(tab) == "Courtyard"
  pick_pattern(tab, "Four umbrellas, no ink")
  draw(tab)
  drawn = saved_design(tab)
  expect drawn.strokes.size == 1 and tally(tab) != "0 reflections"
  drag_along(tab, [at(220.0, 0.0), at(300.0, 0.0)])
  expect saved_design(tab).layout != drawn.layout
  tab.click("Undo")
  expect open_name(tab) == "Untitled" and rename_open(tab, "Moth") is none
  tab.click("Save a poster")
  tab.type("Paper", "A4")
  tab.click("Download")
  wait_for_download(tab)
  expect tab.downloads().map(file => file.name) == ["Moth-2480x3508.png"]
  expect shelf_names(tab) == ["Moth"] and saved_design(tab) == drawn
}
