import test_tabs { BrowserTab, TestColor, becomes_true, css, wait }
import ./model { at, circle }
import ./patterns { Pattern }
import ./plane { Point }
import ./samples { design_of, pair_with, two_rims }
import ./square { open_design, open_id, open_name, open_square, reload, shelve, step_depth }

with test_tabs

fn is_painted(tab: BrowserTab, id: Str) -> Bool {
  tab.color_at(css("#thumbnail-{id}"), 48.0, 48.0).a == 255
}

// The design is 1,000 wide, and fills 92% of the picture.
fn color_of(tab: BrowserTab, id: Str, point: Point) -> TestColor {
  pixel = at(48.0, 48.0) + point * (0.92 * 96.0 / 1000.0)
  tab.color_at(css("#thumbnail-{id}"), pixel.x, pixel.y)
}

test "each picture shows its own design with its lace, and follows another tab's change" {
  inked = design_of(two_rims, [[at(20.0, -100.0), at(20.0, 100.0)]], width: 60.0, ink: :mint)
  tab = open_square()
  shelve(tab, "inked", "Inked", 5, inked)
  tab.click("My designs")
  wait(1s)
  for point in [at(20.0, 0.0), at(-175.0, 0.0)] {
    expect color_of(tab, "inked", point).g > 150 and color_of(tab, open_id(tab), point).g < 70
  }

  canopy = color_of(tab, open_id(tab), at(-380.0, 20.0))
  expect canopy.r > canopy.b and color_of(tab, "inked", at(20.0, 300.0)).g < 70

  shelve(tab, "inked", "Inked", 6, design_of(two_rims))
  wait(1s)
  expect color_of(tab, "inked", at(20.0, 0.0)).g < 70
}

test "a design's picture and its file are the same at Depth 1 as at All" {
  set_time_limit(120s)
  tab = open_design(pair_with(circle(0.0, -200.0, 60.0)))
  picture = css("#thumbnail-{open_id(tab)}")
  var rows = List<List<TestColor>>()
  for steps in [0, -8] {
    step_depth(tab, steps)
    tab.click("My designs")
    wait(1s)

    // This row crosses the second reflections, and those beyond.
    rows.push(List.filled_by(32, i => tab.color_at(picture, F64(32 + i), 49.0)))
    tab.click("Save to a file: Sketch")
    tab.click("Close")
  }

  expect rows[0] == rows[1] and rows[1].any(color => color.g > 70)
  [at_all, at_one] = tab.downloads()[..] else panic("it was saved twice")
  expect at_all.body == at_one.body
}

test "on a phone, a shelf of 50 can be scrolled and used while its pictures are being drawn" {
  set_time_limit(5m)
  tab = open_square()
  tab.resize(360, 640, pixel_ratio: 3.0)
  courtyard = Pattern.courtyard.design()
  for i in 1..50 { shelve(tab, "d{i}", "Design {i}", 100 - i, courtyard) }
  reload(tab)
  tab.click("My designs")
  expect tab.count(css(".shelved")) == 50
  expect not tab.overflows_horizontally(css("html, dialog, .boards"))
  expect becomes_true(2s, () => is_painted(tab, "d1"))
  expect tab.attribute(css("#thumbnail-d1"), "width") == "288"

  // The pictures that have come into view go ahead of those that were passed.
  tab.scroll_by(css(".boards"), 0.0, 20_000.0)
  expect becomes_true(2s, () => is_painted(tab, "d49"))
  expect not is_painted(tab, "d30")
  tab.click("Open Design 49")
  expect open_name(tab) == "Design 49"
}
