// Page tests of how the dashes are put on the canvas.
import test_tabs { BrowserTab, css }
import ./design { Design }
import ./model { at, reflected_along }
import ./plane { Point }
import ./samples { design_of, two_rims }
import ./square { change_elsewhere, has_ink, open_square, pixel_of, settle }
import ./stroke { Stroke }

with test_tabs

// The strokes arrive once the page is open, so that the ink that they throw isn't framed.
fn open_with(strokes: [Stroke]) -> BrowserTab {
  tab = open_square()
  change_elsewhere(tab, Design { ..design_of(two_rims), strokes: strokes.map(it => Frozen.of(it)) })
  settle(tab)
  tab
}

fn is_red(tab: BrowserTab, point: Point) -> Bool {
  pixel = pixel_of(tab, point)
  color = tab.color_at(css("#lace"), pixel.x, pixel.y)
  expect color.a == 255
  color.r > color.g
}

test "each copy has its own stroke's ink, and lies under the strokes and the larger copies" {
  upright = Stroke { points: [at(20.0, -150.0), at(20.0, 150.0)], ink: :poppy, width: 20.0 }
  level = Stroke { points: [at(-20.0, 0.0), at(100.0, 0.0)], ink: :mint, width: 20.0 }

  // This one crosses the upright one's copy, and its own copy crosses the upright one.
  mirrored = [at(0.0, 110.0), at(40.0, 110.0)].map(it => reflected_along(it, [0], two_rims))
  tab = open_with([upright, level, Stroke { points: mirrored, ink: :mint, width: 20.0 }])
  expect is_red(tab, at(20.0, -100.0))
    and is_red(tab, reflected_along(at(20.0, -100.0), [0], two_rims))
  expect not is_red(tab, reflected_along(at(90.0, 0.0), [0], two_rims))

  // The later stroke is on top, but of their copies, the larger is.
  expect not is_red(tab, at(20.0, 0.0)) and is_red(tab, at(-175.0, 0.0))
  expect is_red(tab, at(20.0, 110.0))
    and not is_red(tab, reflected_along(at(20.0, 110.0), [0], two_rims))
}

test "a thick stroke through or beside a center leaves the rest of the picture bare" {
  set_time_limit(120s)
  miss = each(0.0, 30.0)
  (from, to) = (at(-300.0 + miss, -150.0), at(-300.0 + miss, 130.0))
  tab = open_with([Stroke { points: [from, to], ink: :mint, width: 30.0 }])
  for y in [-140.0, 120.0] {
    expect has_ink(tab, reflected_along(at(-300.0 + miss, y), [0], two_rims))
  }

  // The copy's two halves start beyond the rim, and run away from it.
  for x in [-420.0, -360.0, -220.0, -150.0, -50.0, 100.0] {
    for y in [-230.0, 0.0, 250.0] { expect not has_ink(tab, at(x, y)) }
  }

  for y in [-230.0, 250.0] { expect not has_ink(tab, at(-300.0, y)) }
}
