import test_tabs { css }
import ./model { at }
import ./samples { two_rims }
import ./square { drag_along, has_ink, open_square, pixel_of, reload, saved_design }

with test_tabs

test "daylight puts dark ink on a pale square, and it and the rain are remembered" {
  tab = open_square()
  drag_along(tab, [at(0.0, -100.0), at(0.0, 100.0)])
  middle = pixel_of(tab, at(0.0, 0.0))
  expect tab.color_at(css("#pavement"), middle.x, middle.y).g < 50
  expect tab.color_at(css("#lace"), middle.x, middle.y).g > 200
  expect tab.count(css(".rain")) == 0

  tab.click("Daylight")
  tab.click("Rain")
  reload(tab)
  expect tab.color_at(css("#pavement"), middle.x, middle.y).g > 200
  expect tab.color_at(css("#lace"), middle.x, middle.y).g < 150
  expect tab.count(css(".rain")) == 1
}

test "a hidden umbrella still reflects, but can't be moved or removed" {
  tab = open_square()
  drag_along(tab, [at(-300.0, 0.0)])
  expect tab.is_visible(css("#umbrellas"))
  tab.click("Hide the umbrellas")
  expect not tab.is_visible(css("#umbrellas")) and tab.is_disabled("Remove the selected umbrella")
  drag_along(tab, [at(-200.0, -50.0), at(-200.0, 50.0)])
  expect saved_design(tab).layout.rims() == two_rims and has_ink(tab, at(100.0, 0.0))

  tab.click("Add an umbrella")
  expect tab.is_visible(css("#umbrellas"))
}
