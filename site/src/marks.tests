// Page tests of arranging the umbrellas.
import test_tabs { css }
import ./model { at, circle }
import ./samples { two_rims }
import ./square { drag_along, has_ink, hold_along, open_square, pixel_of, saved_design, settle }

with test_tabs

test "dragging an umbrella reshapes the lace as it goes" {
  tab = open_square()
  drag_along(tab, [at(20.0, -100.0), at(20.0, 100.0)])
  expect has_ink(tab, at(-175.0, 0.0))

  // From x = -230, the line is 250 away, and 200 * 200 / 250 is 160.
  hold_along(tab, [at(-350.0, 50.0), at(-280.0, 50.0)])
  expect has_ink(tab, at(-70.0, 0.0)) and not has_ink(tab, at(-175.0, 0.0))
  tab.pointer_up()
  expect saved_design(tab).layout.rims()[0].center.distance_to(at(-230.0, 0.0)) < 0.1
  expect saved_design(tab).strokes.size == 1
}

test "rims snap together when they're close, and the place is marked" {
  tab = open_square()
  hold_along(tab, [at(350.0, 0.0), at(70.0, 0.0)])
  expect tab.count(css(".bead")) == 0
  tab.pointer_up()
  drag_along(tab, [at(70.0, 0.0), at(58.0, 0.0)])
  expect saved_design(tab).layout.rims()[1].center.distance_to(at(50.0, 0.0)) < 1e-9

  (bead, stage) = (tab.bounding_box(css(".bead")), tab.bounding_box(css("#stage")))
  middle = at(bead.x + bead.width / 2.0 - stage.x, bead.y + bead.height / 2.0 - stage.y)
  expect middle.distance_to(pixel_of(tab, at(-100.0, 0.0))) < 1.0
}

test "dragging a rim resizes the umbrella" {
  tab = open_square()
  drag_along(tab, [at(350.0, 145.0), at(350.0, 95.0)])
  rim = saved_design(tab).layout.rims()[1]
  expect rim.center == at(350.0, 0.0) and rim.radius.is_near(100.0, 0.1)
}

test "a tap selects an umbrella without moving it, and then it can be removed" {
  tab = open_square()
  expect tab.is_disabled("Remove the selected umbrella")
  drag_along(tab, [at(-300.0, 50.0), at(-299.0, 51.0)])
  expect saved_design(tab).layout.rims() == two_rims
  tab.click("Remove the selected umbrella")
  expect saved_design(tab).layout.rims() == [circle(350.0, 0.0, 150.0)]
  expect tab.is_disabled("Remove the selected umbrella")
}

test "umbrellas can be added until there are twelve" {
  tab = open_square()
  for _ in 0..10 { tab.click("Add an umbrella") }
  expect saved_design(tab).layout.umbrellas.size == 12
  expect tab.is_disabled("Add an umbrella")
}

test "a stroke can start on a pinned umbrella, and is thrown out from under it" {
  tab = open_square()
  tab.click("Pin the umbrellas")
  drag_along(tab, [at(-200.0, -50.0), at(-200.0, 50.0)])
  settle(tab)
  expect saved_design(tab).layout.rims() == two_rims
  expect has_ink(tab, at(100.0, 0.0))
}
