// Helpers for the page tests, which work in the square's own units.
import json
import test_tabs { BrowserTab, becomes_true, css, open_blank_tab, open_tab, role, wait }
import ./design { Design }
import ./design_file { file_text }
import ./model { at }
import ./names { Name }
import ./patterns { Pattern }
import ./plane { Point }
import ./samples { design_of, lace_of, two_rims }
import ./shelf { Entry }

pub fn open_square(browser: Str = "tab") -> BrowserTab {
  open_design(design_of(two_rims), browser: browser)
}

// Opens the design from a file, so it's the only one on the shelf, as "Sketch".
pub fn open_design(design: Design, browser: Str = "tab") -> BrowserTab {
  tab = open_blank_tab(browser: browser)
  visit_without_rain(tab)
  expect open_file(tab, "sketch.json", file_text("Sketch", design)) is none

  // This leaves nothing focused, as on any visit.
  reload(tab)
  tab
}

pub fn first_visit() -> BrowserTab {
  tab = open_blank_tab()
  visit_without_rain(tab)
  settle(tab)
  tab
}

// Without a GPU, the rain makes every step slow.
pub fn visit_without_rain(tab: BrowserTab) {
  tab.store(:local, "look", `{"is_raining":false}`)
  tab.visit("/")
  expect becomes_true(30s, () => tab.count(css("#stage")) == 1)
}

// It's in the same browser as the first.
pub fn open_second_tab() -> BrowserTab {
  tab = open_tab("/")
  settle(tab)
  tab
}

// Opens a file from My designs. Returns the reason, if it's refused.
pub fn open_file(tab: BrowserTab, name: Str, contents: [u8]) -> Text? {
  tab.add_file(name, "application/json", contents)
  tab.click("My designs")
  tab.type(css("input[type=file]"), name)
  expect becomes_true(10s, () => tab.count(css(".shelf")) == tab.count(css(".shelf .alert")))
  reason = tab.texts(css(".shelf .alert")).first()
  if reason is not none { tab.click("Close") }
  settle(tab)
  reason.map(it => it.replace("“{name}” wasn't opened. ", ""))
}

// Waits until the lace has finished growing.
pub fn settle(tab: BrowserTab) {
  wait(50ms)
  expect becomes_true(30s, () => tab.attribute(css("#tally"), "aria-busy") == "false")
  wait(50ms)
}

pub fn pixel_of(tab: BrowserTab, point: Point) -> Point {
  box = tab.bounding_box(css("#stage"))
  at(box.width, box.height) / 2.0 + point * (0.92 * box.width / 1000.0)
}

pub fn point_to(tab: BrowserTab, point: Point) {
  pixel = pixel_of(tab, point)
  tab.point_at(css("#stage"), pixel.x, pixel.y)
}

// Presses at the first point and moves through the rest, without letting go.
pub fn hold_along(tab: BrowserTab, points: [Point]) {
  point_to(tab, points[0])
  tab.pointer_down()
  for point in points[1..] { point_to(tab, point) }
  wait(100ms)
}

pub fn drag_along(tab: BrowserTab, points: [Point]) {
  hold_along(tab, points)
  tab.pointer_up()
  settle(tab)
}

// Draws a short stroke across the middle of the screen.
pub fn draw(tab: BrowserTab) { drag_along(tab, [at(0.0, -20.0), at(0.0, 20.0)]) }

// Whether a canvas has ink at a point, or within a pixel of it.
pub fn has_ink(tab: BrowserTab, point: Point, canvas: Str = "#lace") -> Bool {
  pixel = pixel_of(tab, point)
  [at(0.0, 0.0), at(1.0, 0.0), at(0.0, 1.0), at(-1.0, 0.0), at(0.0, -1.0)].any(step => {
    tab.color_at(css(canvas), pixel.x + step.x, pixel.y + step.y).a > 40
  })
}

pub fn open_id(tab: BrowserTab) -> Text { tab.stored(:tab, "open") else "" }

pub fn stored_entry(tab: BrowserTab, id: Str) -> Entry? {
  json.try_decode<Entry>((try tab.stored_file("designs/{id}")).text())
}

pub fn saved_design(tab: BrowserTab) -> Design {
  stored_entry(tab, open_id(tab))?.design() else panic("the open design isn't saved")
}

// Stores a design as another tab would.
pub fn shelve(tab: BrowserTab, id: Str, name: Name, rank: Int, design: Design) {
  entry = Entry { name, rank, layout: design.layout, strokes: design.strokes }
  tab.store_file("designs/{id}", json.encode(entry).bytes)
}

// Changes the open design, as another tab would.
pub fn change_elsewhere(tab: BrowserTab, design: Design) {
  shelve(tab, open_id(tab), open_name(tab), 99, design)
}

pub fn open_name(tab: BrowserTab) -> Text { tab.texts(css("#name")).join("") }

pub fn pick_pattern(tab: BrowserTab, label: Str) {
  tab.click("Patterns")
  tab.click(role(:menuitem, label))
}

pub fn tally(tab: BrowserTab) -> Text { tab.texts(css("#tally")).join("") }

// Presses the comma or the full stop this many times.
pub fn step_depth(tab: BrowserTab, steps: Int) {
  for _ in 0..steps.abs() {
    tab.press(if steps < 0 { "," } else { "." })
  }

  settle(tab)
}

pub fn reload(tab: BrowserTab) {
  tab.reload()
  settle(tab)
}

// Going by the tally.
pub fn shows_courtyard(tab: BrowserTab) -> Bool {
  stage = tab.bounding_box(css("#stage"))
  copies = lace_of(Pattern.courtyard.design(), stage.width, stage.height, 200_000).size
  tally(tab) == copies.with_noun("reflection", "reflections")
}

// The browser takes real time to encode a PNG, which one long wait on the page's clock would skip.
pub fn wait_for_download(tab: BrowserTab) {
  while tab.count(css("dialog")) > 0 { wait(1ms) }
}
