import test_tabs { BrowserTab, TestColor, TestFile, css, wait }
import ./model { at }
import ./square { drag_along, open_square }

with test_tabs

fn open_dialog() -> BrowserTab {
  tab = open_square()
  tab.click("Broad line")
  drag_along(tab, [at(20.0, -100.0), at(20.0, 100.0)])
  tab.click("Zoom in")
  tab.click("Save a poster")
  tab
}

// The preview's color on its middle row, a share of its width to the right of its middle.
fn preview_color(tab: BrowserTab, share: F64) -> TestColor {
  wait(500ms)
  box = tab.bounding_box(css("#preview"))
  tab.color_at(css("#preview"), box.width * (0.5 + share), box.height / 2.0)
}

// The browser takes real time to encode a PNG, which one long wait on the page's clock would skip.
fn wait_for_download(tab: BrowserTab) {
  while tab.count(css("dialog")) > 0 { wait(1ms) }
}

fn png_size(file: TestFile) -> (u32?, u32?) {
  expect file.body[1..4] == "PNG".bytes
  (file.body.be32(16), file.body.be32(20))
}

test "the preview frames the whole design, or what's on the screen" {
  tab = open_dialog()

  // The design is 1,000 wide, and fills 92% of the poster. The line's first reflection is at -175.
  expect preview_color(tab, 0.0184).g > 200 and preview_color(tab, -0.161).g > 200
  expect preview_color(tab, -0.08).g < 60
  expect preview_color(tab, -0.35).r > preview_color(tab, -0.35).b

  // The screen's shorter side is 748 pixels, at 1.87 to the unit, so it shows 400 across.
  tab.type("Show", "The middle of the screen")
  expect preview_color(tab, 0.05).g > 200 and preview_color(tab, -0.4375).g > 200
  expect preview_color(tab, 0.0).g < 60
}

test "the poster follows the screen in leaving off the umbrellas, and in its daylight" {
  tab = open_dialog()
  tab.click("Cancel")
  tab.click("Hide the umbrellas")
  tab.click("Save a poster")
  expect preview_color(tab, -0.35).r < preview_color(tab, -0.35).b
  expect preview_color(tab, -0.161).g > 200

  tab.click("Cancel")
  tab.click("Daylight")
  tab.click("Save a poster")
  expect preview_color(tab, -0.08).g > 200 and preview_color(tab, -0.161).g < 160
}

test "the largest poster is saved once, at the size that the dialog gives" {
  set_time_limit(120s)
  tab = open_dialog()
  tab.type("Paper", "18 × 24 in")
  tab.type("Shape", "Landscape")
  expect tab.has_text(css("#poster-size"), "7,200 × 5,400 pixels")
  tab.double_click("Download")
  wait_for_download(tab)
  expect tab.is_visible("Your poster is in your downloads.")
  expect tab.downloads().map(file => file.name) == ["umbrellas-7200x5400.png"]
  expect png_size(tab.downloads()[0]) == (some(7200), some(5400))
}

test "closing the dialog gives up a poster that's being woven" {
  set_time_limit(120s)
  tab = open_dialog()
  tab.type("Paper", "A4")
  tab.set_frame_rate(1)
  tab.click("Download")
  expect tab.is_visible("Weaving…")
  tab.press("escape")
  tab.set_frame_rate(60)
  tab.click("Save a poster")
  tab.type("Shape", "Square")
  tab.click("Download")
  wait_for_download(tab)
  expect tab.downloads().map(file => file.name) == ["umbrellas-2480x2480.png"]
}
