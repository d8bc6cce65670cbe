import test_tabs { BrowserTab, TestColor, TestFile, css, wait }
import ./model { at, circle, reflected_along }
import ./paper { Shape }
import ./patterns { Pattern }
import ./plane { Point }
import ./png_file { Png, Rgb }
import ./samples { design_of, lace_of, pair_with, two_rims }
import ./square {
  drag_along, first_visit, open_design, open_square, pick_pattern, reload, settle, step_depth,
  wait_for_download,
}
import ./still { grain }
import ./stroke { ring }

with test_tabs

fn open_dialog() -> BrowserTab {
  tab = open_square()
  tab.click("Broad line")
  drag_along(tab, [at(20.0, -100.0), at(20.0, 100.0)])
  tab.click("Zoom in")
  tab.click("Save a poster")
  tab
}

// The preview's color on its middle row, a share of its width to the right of its middle.
fn preview_color(tab: BrowserTab, share: F64) -> TestColor {
  wait(500ms)
  box = tab.bounding_box(css("#preview"))
  tab.color_at(css("#preview"), box.width * (0.5 + share), box.height / 2.0)
}

fn png_size(file: TestFile) -> (u32?, u32?) {
  expect file.body[1..4] == "PNG".bytes
  (file.body.be32(16), file.body.be32(20))
}

// A hairline is shared between two pixels, so one alone may be dim.
fn colors_near(png: Png, pixel: Point) -> List<Rgb> {
  (x, y) = (pixel.x.to_int_clamped(), pixel.y.to_int_clamped())
  List.filled_by(9, i => png.color_at(x + i % 3 - 1, y + i / 3 - 1))
}

fn is_dark_near(png: Png, pixel: Point) -> Bool { colors_near(png, pixel).any(it => it.g < 190) }

// The greenest color near a point of the square, in a poster that has the origin in its middle.
fn color_in(png: Png, scale: F64, point: Point) -> Rgb {
  pixel = at(F64(png.width), F64(png.height)) / 2.0 + point * scale
  colors_near(png, pixel).max_by(color => color.g) else panic("there are nine")
}

test "the preview frames the whole design, or what's on the screen" {
  tab = open_dialog()

  // The design is 1,000 wide, and fills 92% of the poster. The line's first reflection is at -175.
  expect preview_color(tab, 0.0184).g > 200 and preview_color(tab, -0.161).g > 200
  expect preview_color(tab, -0.08).g < 60
  expect preview_color(tab, -0.35).r > preview_color(tab, -0.35).b

  // The screen's shorter side is 748 pixels, at 1.87 to the unit, so it shows 400 across.
  tab.type("Show", "The middle of the screen")
  expect preview_color(tab, 0.05).g > 200 and preview_color(tab, -0.4375).g > 200
  expect preview_color(tab, 0.0).g < 60
}

test "the poster follows the screen in leaving off the umbrellas, and in its daylight" {
  tab = open_dialog()
  tab.click("Cancel")
  tab.click("Hide the umbrellas")
  tab.click("Save a poster")
  expect preview_color(tab, -0.35).r < preview_color(tab, -0.35).b
  expect preview_color(tab, -0.161).g > 200

  tab.click("Cancel")
  tab.click("Daylight")
  tab.click("Save a poster")
  expect preview_color(tab, -0.08).g > 200 and preview_color(tab, -0.161).g < 160
}

// Whether a canvas has bright ink on all four sides, 92% of the way out across its shorter side.
fn is_filled_by_a_ring(tab: BrowserTab, canvas: Str) -> Bool {
  box = tab.bounding_box(css(canvas))
  [0.0, 0.25, 0.5, 0.75].all(turns => {
    pixel =
      at(box.width, box.height) / 2.0 + Point.around(turns) * (0.46 * min(box.width, box.height))
    tab.color_at(css(canvas), pixel.x, pixel.y).g > 200
  })
}

test "a ring that's thrown out is all in view at first, after Show all, and on a poster of any shape" {
  set_time_limit(120s)
  drawn = ring(circle(0.0, 0.0, 100.0))
  tab = open_design(design_of([circle(0.0, 0.0, 200.0)], [drawn], width: 20.0, ink: :mint))
  expect is_filled_by_a_ring(tab, "#lace")
  tab.click("Zoom in")
  settle(tab)
  expect not is_filled_by_a_ring(tab, "#lace")
  tab.click("Show all")
  settle(tab)
  expect is_filled_by_a_ring(tab, "#lace")

  tab.click("Save a poster")
  for choice in Shape.all {
    tab.type("Shape", choice.label)
    wait(500ms)
    expect is_filled_by_a_ring(tab, "#preview")
  }
}

test "on a phone, the preview is shown pixel for pixel, and Courtyard's arches are unbroken" {
  set_time_limit(120s)
  design = Pattern.courtyard.design()
  tab = open_design(design)
  ratio = each(1.0, 3.0)
  tab.resize(360, 640, pixel_ratio: ratio)
  tab.click("Save a poster")
  wait(2s)
  box = tab.bounding_box(css("#preview"))
  expect box.height.is_near(160.0, 1.0)
  expect tab.attribute(css("#preview"), "width") == "{(box.width * ratio).round()}"

  frame = Frame.round(design.bounds(), box.width, box.height)
  arches = design.strokes.filter(stroke => stroke.ink == :poppy)
  expect arches.size == 5
  for arch in arches {
    for point in arch.points {
      // A line this fine may be shared among the four nearest pixels. The pavement's red is 30.
      reds = [(-0.5, -0.5), (0.5, -0.5), (-0.5, 0.5), (0.5, 0.5)].map(((x, y)) => {
        pixel = frame.to_pixel(point) + at(x, y) / ratio
        tab.color_at(css("#preview"), pixel.x, pixel.y).r
      })

      expect reds.any(red => red > 80)
    }
  }
}

fn download(tab: BrowserTab) -> Png {
  tab.type("Paper", "A4")
  tab.click("Download")
  wait_for_download(tab)
  Png(tab.downloads().last()?.body else panic("it was downloaded"))
}

test "the saved file shows the stroke, its reflections and the umbrellas" {
  set_time_limit(120s)
  tab = open_dialog()
  png = download(tab)
  expect (png.width, png.height) == (2480, 3508)

  // The design is 1,000 wide, and fills 92% of the poster.
  scale = 0.92 * 2480.0 / 1000.0
  routes: List<List<Int>> = [[], [0], [1], [0, 1], [1, 0]]
  for turns in routes {
    expect color_in(png, scale, reflected_along(at(20.0, 80.0), turns, two_rims)).g > 150
  }

  for bare in [at(20.0, 120.0), at(40.0, 0.0), at(-160.0, 10.0)] {
    expect color_in(png, scale, bare).g < 70
  }

  canopy = color_in(png, scale, at(-380.0, 20.0))
  pavement = color_in(png, scale, at(-380.0, 300.0))
  expect canopy.r > canopy.b and pavement.r < pavement.b
}

test "a saved close-up shows the middle of the screen" {
  set_time_limit(120s)
  tab = open_dialog()
  tab.type("Show", "The middle of the screen")
  png = download(tab)

  // The screen shows 400 across its shorter side.
  for x in [20.0, -175.0] { expect color_in(png, 2480.0 / 400.0, at(x, 0.0)).g > 200 }
  expect color_in(png, 2480.0 / 400.0, at(0.0, 0.0)).g < 70
}

// Looks within a pixel of a place, which is given from the middle, in widths of the design.
fn preview_has_ink(tab: BrowserTab, place: Point) -> Bool {
  box = tab.bounding_box(css("#preview"))
  pixel = at(box.width, box.height) / 2.0 + place * (0.92 * box.width)
  List
    .filled_by(9, i => pixel + at(F64(i % 3 - 1), F64(i / 3 - 1)))
    .any(it => tab.color_at(css("#preview"), it.x, it.y).g > 100)
}

test "a poster and its preview follow the depth, and are framed alike at each" {
  set_time_limit(120s)
  tab = open_design(pair_with(circle(0.0, -200.0, 60.0)))
  step_depth(tab, -8)

  // The design is 800 wide, and fills 92% of the poster. Its middle is at y = -30.
  (first, second) = (at(95.0, -73.0 + 30.0), at(78.0, -30.0 + 30.0))
  scale = 0.92 * 2480.0 / 800.0
  var posters = List<Png>()
  for depth in 1..=2 {
    tab.click("Save a poster")
    tab.type("Paper", "A4")
    wait(500ms)
    expect preview_has_ink(tab, first / 800.0)
    expect preview_has_ink(tab, second / 800.0) == (depth == 2)
    png = download(tab)
    expect color_in(png, scale, first).g > 150
    expect (color_in(png, scale, second).g > 150) == (depth == 2)
    posters.push(png)
    step_depth(tab, 1)
  }

  // This row crosses both umbrellas, well below the lace.
  rows = posters.map(png => List.filled_by(2480, x => png.color_at(x, 2200)))
  expect rows[0] == rows[1] and rows[0][670].r > rows[0][670].b and rows[0][20].r < rows[0][20].b
}

test "the saved file has a pattern's lace, down to curls of two pixels" {
  set_time_limit(120s)
  design = Pattern.rose_window.design()
  tab = open_design(design)
  for choice in ["Daylight", "Hide the umbrellas", "Save a poster"] { tab.click(choice) }
  tab.type("Shape", "Square")
  png = download(tab)

  // The lace counts two printed pixels as one.
  curls = lace_of(design, 1240.0, 1240.0, 10_000_000).filter(curl => curl.size >= 1024)
  expect curls.size > 3000
  expect curls.count(curl => not is_dark_near(png, curl.dashes[0].to.center * 2.0)) == 0

  // The pavement isn't mistaken for ink.
  for x in 5..2475 { expect not is_dark_near(png, at(F64(x), 40.0)) }
}

test "the largest poster is saved once, at the size that the dialog gives" {
  set_time_limit(120s)
  tab = open_dialog()
  tab.type("Paper", "18 × 24 in")
  tab.type("Shape", "Landscape")
  expect tab.has_text(css("#poster-size"), "7,200 × 5,400 pixels")
  tab.double_click("Download")
  wait_for_download(tab)
  expect tab.is_visible("Your poster is in your downloads.")
  expect tab.downloads().map(file => file.name) == ["Sketch-7200x5400.png"]
  expect png_size(tab.downloads()[0]) == (some(7200), some(5400))
}

test "closing the dialog gives up a poster that's being woven" {
  set_time_limit(120s)

  // This lace takes many frames to weave, and they come by the page's clock, which the test moves.
  tab = open_design(Pattern.rose_window.design())
  tab.click("Save a poster")
  tab.type("Paper", "A4")
  tab.type("Shape", "Square")
  tab.set_frame_rate(1)
  tab.click("Download")
  wait(3s)
  expect tab.is_visible("Weaving…")
  if each(true, false) { tab.press("escape") } else { tab.click("Cancel") }

  // A larger poster that's begun later would arrive after that one.
  tab.click("Save a poster")
  tab.type("Shape", "Portrait")
  tab.click("Download")
  tab.set_frame_rate(60)
  wait_for_download(tab)
  expect tab.downloads().map(file => file.name) == ["Sketch-2480x3508.png"]
}

test "the choice of paper outlasts the dialog and the design, but not a reload" {
  set_time_limit(120s)
  tab = first_visit()
  tab.click("Save a poster")
  expect tab.has_text(css("#poster-size"), "4,961 × 7,016 pixels")
  tab.type("Paper", "A3")
  tab.type("Shape", "Landscape")
  tab.click("Cancel")
  pick_pattern(tab, "Crossroads")
  tab.click("Save a poster")
  expect tab.has_text(css("#poster-size"), "4,961 × 3,508 pixels")
  reload(tab)
  tab.click("Save a poster")
  expect tab.has_text(css("#poster-size"), "4,961 × 7,016 pixels")
}

test "a poster's budget pays for all of every pattern's lace, on the largest paper" {
  set_time_limit(120s)
  design = Pattern.all[each(0..Pattern.all.size)].design()
  (width, height) = Paper.inches_18_by_24.pixels(:landscape)
  curls = lace_of(design, F64(width) / grain, F64(height) / grain, 10_000_000)
  expect curls.sum(curl => curl.dashes.size) <= poster_budget
}
