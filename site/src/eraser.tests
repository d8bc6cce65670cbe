import random
import test_tabs { BrowserTab, css }
import ./design { Design }
import ./model { Speck, at, circle }
import ./samples { design_of, equal_pair, pair_with, scene_of, two_rims, woven }
import ./shapes { wreath }
import ./square {
  change_elsewhere, drag_along, has_ink, hold_along, open_design, open_square, point_to,
  saved_design, settle, step_depth, tally,
}
import ./stroke { Trail, ring }

with test_tabs

// The left umbrella reflects the middles of these lines to x = -140, -175 and -200.
fn open_with_three_lines() -> BrowserTab {
  tab = open_square()
  for x in [-50.0, 20.0, 100.0] { drag_along(tab, [at(x, -100.0), at(x, 100.0)]) }
  tab.click("Erase")
  tab
}

fn lines_left(tab: BrowserTab) -> List<F64> {
  saved_design(tab).strokes.map(stroke => stroke.points[0].x.round())
}

test "tapping a stroke, or a reflection of it, erases just that stroke" {
  tab = open_with_three_lines()
  drag_along(tab, [at(60.0, 0.0)])
  expect lines_left(tab) == [-50.0, 20.0, 100.0]
  drag_along(tab, [at(-175.0, 0.0)])
  expect lines_left(tab) == [-50.0, 100.0]
  expect not has_ink(tab, at(20.0, 0.0)) and not has_ink(tab, at(-175.0, 0.0))
  drag_along(tab, [at(103.0, 50.0)])
  expect lines_left(tab) == [-50.0]
  expect saved_design(tab).layout.rims() == two_rims
}

test "a slanting stroke is erased only if the eraser reaches it" {
  tab = open_square()
  drag_along(tab, [at(0.0, 0.0), at(35.0, 35.0)])
  tab.click("Erase")

  // The eraser's nearest corner is 13 pixels from the line, and then the line crosses it.
  drag_along(tab, [at(35.0, 0.0)])
  expect lines_left(tab) == [0.0]
  drag_along(tab, [at(23.0, 12.0)])
  expect lines_left(tab).is_empty()
}

test "a quick sweep erases what it passes over, and picking an ink brings back the pen" {
  tab = open_with_three_lines()
  drag_along(tab, [at(-80.0, 90.0), at(60.0, 90.0)])
  expect lines_left(tab) == [100.0]
  tab.click("Rain ink")
  drag_along(tab, [at(0.0, -100.0), at(0.0, 100.0)])
  expect lines_left(tab) == [100.0, 0.0]
}

test "a sweep erases each of several strokes that are close together, and one that it ends on" {
  tab = open_square()
  for x in [18.0, 22.0, 77.0] { drag_along(tab, [at(x, -100.0), at(x, 100.0)]) }
  tab.click("Erase")
  drag_along(tab, [at(-40.0, 90.0), at(50.0, 90.0)])
  expect lines_left(tab) == [77.0]
  drag_along(tab, [at(90.0, 90.0), at(77.0, 90.0)])
  expect lines_left(tab).is_empty()
}

test "a stroke that crosses rims is erased whole by a link of its chain, and one Undo restores it" {
  design = design_of(equal_pair, [[at(-100.0, -300.0), at(100.0, 300.0)]])

  // The page opens on the usual square, so that the design has no say in how it's framed.
  tab = open_square()
  change_elsewhere(tab, design)
  settle(tab)
  link = at(46.7, 6.7)
  expect has_ink(tab, link)
  tab.click("Erase")
  drag_along(tab, [link])
  expect saved_design(tab) == design_of(equal_pair) and not has_ink(tab, link)
  tab.click("Undo")
  settle(tab)
  expect saved_design(tab) == design and has_ink(tab, link) and tab.is_disabled("Undo")
}

test "a tap takes a stroke only by a reflection that the depth shows" {
  set_time_limit(120s)
  design = pair_with(circle(0.0, -200.0, 60.0))
  tab = open_design(design)
  tab.click("Erase")
  step_depth(tab, -8)
  (first, second) = (at(95.0, -73.0), at(78.0, -30.0))
  expect not tap_erases(tab, design, second)
  expect tap_erases(tab, design, first)
  tab.click("Undo")
  settle(tab)
  expect tally(tab) == "2 reflections, to depth 1"
  step_depth(tab, 1)
  expect tap_erases(tab, design, second)
}

// Taps a point of the square, while the whole of this design is in view.
fn tap_erases(tab: BrowserTab, design: Design, point: Point) -> Bool {
  stage = tab.bounding_box(css("#stage"))
  pixel = Frame.round(design.bounds(), stage.width, stage.height).to_pixel(point)
  tab.point_at(css("#stage"), pixel.x, pixel.y)
  tab.pointer_down()
  tab.pointer_up()
  settle(tab)
  saved_design(tab).strokes.is_empty()
}

test "a sweep goes by the depth as it is now, and not as it was when the sweep began" {
  set_time_limit(120s)
  tab = open_square()
  drag_along(tab, [at(20.0, -100.0), at(20.0, 100.0)])
  tab.click("Erase")
  step_depth(tab, -7)
  is_raised = each(true, false)
  if is_raised { step_depth(tab, -1) }

  // The line's second reflection is at x = 307, and its first at 282.
  hold_along(tab, [at(340.0, 0.0)])
  step_depth(tab, if is_raised { 1 } else { -1 })
  point_to(tab, at(300.0, 0.0))
  tab.pointer_up()
  expect lines_left(tab).is_empty() == is_raised
}

fn found_at(trails: [Trail], point: Point) -> Int? {
  scene = scene_of([circle(0.0, 0.0, 100.0)], trails, width: 3.5)
  stroke_at(scene.figures, scene.rims, point, 1.0, :all)
}

test "where strokes cross, the eraser takes the one on top" {
  crossing: List<Trail> = [[at(150.0, 0.0), at(250.0, 0.0)], [at(200.0, -50.0), at(200.0, 50.0)]]
  expect found_at(crossing, at(200.0, 0.0)) == 1 and found_at(crossing, at(160.0, 0.0)) == 0
}

test "the eraser takes a thrown thread, but not where it's too faint to have been aimed at" {
  // The thread's radius is 0.62 pixels at x = 200, and 0.055 at x = 1,000.
  thrown: List<Trail> = [[at(5.0, 0.0), at(90.0, 0.0)]]
  expect found_at(thrown, at(200.0, 0.0)) == 0 and found_at(thrown, at(1000.0, 0.0)) is none
}

test "the eraser finds a reflection that's deep in a chain" {
  touching = [circle(-900.0, 0.0, 900.0), circle(900.0, 0.0, 900.0)]
  figures = scene_of(touching, [[at(0.0, 40.0), at(0.0, 300.0)]], width: 3.5).figures

  // The 2,000th link is here, and it's over a pixel long.
  expect stroke_at(figures, touching, at(0.45, 0.0), 1.0 / 300.0, :all) == 0
}

test "wherever the screen shows a plain reflection, the eraser finds a stroke" (
  seed: u8,
  crowd: u8,
  zoom: u8,
) {
  set_time_limit(120s)
  var dice = random.new(seed)
  trails: List<Trail> = List.filled_by(1 + Int(crowd) / 6, _ => {
    from = at(dice.float() - 0.5, dice.float() - 0.5) * 900.0
    [from, from + Point.around(dice.float()) * 400.0]
  })

  // The view is of a point where two rims touch.
  rims = wreath(8, 320.0) + wreath(4, 115.0)
  center = rims[0].center.halfway_to(rims[1].center)
  screen = Frame { center, scale: 0.8 * 1.02.powi(Int(zoom)), width: 1000.0, height: 800.0 }
  scene = scene_of(rims, trails, frame: screen, width: 3.5)
  curls = woven(scene, budget: 3000)
  for index in 0..curls.size by 40 {
    nib = curls[index].dashes[curls[index].dashes.size / 2].to
    if curls[index].size < 1024 or nib.radius < 0.2 { continue }
    tap = screen.to_square(nib.center)
    expect stroke_at(scene.figures, rims, tap, 1.0 / screen.scale, :all) is not none
  }
}

// Where the origin is on the stage, and the scale, going by an umbrella of radius 200 that's there.
fn frame_shown(tab: BrowserTab) -> (Point, F64) {
  [x, y, r] = ["cx", "cy", "r"].map(it => tab.attribute(css(".rim"), it)?.to_float() else 0.0)[..]
    else panic("there are three")
  (at(x, y), r / 200.0)
}

fn point_in_view(tab: BrowserTab, point: Point) {
  (origin, scale) = frame_shown(tab)
  pixel = origin + point * scale
  tab.point_at(css("#stage"), pixel.x, pixel.y)
}

test "zoomed in on a thick reflection, a tap beside it erases nothing, and a tap on it does" {
  set_time_limit(120s)
  drawn = ring(circle(0.0, 0.0, 140.0))
  tab = open_design(design_of([circle(0.0, 0.0, 200.0)], [drawn], width: 8.0))
  tab.click("Pan")
  point_in_view(tab, at(202.0, 202.0))
  tab.pointer_down()
  point_to(tab, at(0.0, 0.0))
  tab.pointer_up()
  for _ in 0..11 { tab.press("=") }
  expect 100.0 < frame_shown(tab).1 < 110.0

  tab.click("Erase")
  for (point, strokes_left) in [(at(204.6, 204.6), 1), (at(203.0, 203.0), 0)] {
    point_in_view(tab, point)
    tab.pointer_down()
    tab.pointer_up()
    expect saved_design(tab).strokes.size == strokes_left
  }
}

// How many pixels there are between the eraser and a line's ink, or its reflection's in a rim. It's
// negative if they overlap. Each round looks more closely at the nearest part of the line.
fn gap_to_ink(center: Point, scale: F64, from: Point, to: Point, width: F64, rim: Circle?) -> F64 {
  var nearest = 0.5, least = F64.infinity()
  for step in [1e-3, 1e-5, 1e-7] {
    around = nearest
    for i in -500..=500 {
      share = (around + F64(i) * step).clamp(0.0, 1.0)
      speck = speck_at(from + (to - from) * share, rim)
      off = (speck.point - center) * scale
      gap = at(max(off.x.abs() - 7.0, 0.0), max(off.y.abs() - 7.0, 0.0)).length()
        - speck.radius(width * scale)
      if gap < least { (nearest, least) = (share, gap) }
    }
  }

  least
}

fn speck_at(point: Point, rim: Circle?) -> Speck {
  if rim is some(mirror) { Speck { point }.reflected_in(mirror) } else { Speck { point } }
}

test "a tap takes a stroke just where it touches ink, to within a pixel, at any zoom and slant" (
  seed: u16,
) {
  set_time_limit(120s)
  var dice = random.new(seed)
  (scale, width) = (300.0.pow(dice.float()), 100.0.pow(dice.float()))
  rim = circle(0.0, 0.0, 200.0)

  // The line is either on the pavement or under the umbrella, which then throws it.
  middle = Point.around(dice.float()) * if dice.below(2) == 0 { 130.0 } else { 290.0 }
  half = Point.around(dice.float()) * 60.0
  (from, to) = (middle - half, middle + half)
  figures = scene_of([rim], [[from, to]], width: width).figures
  for _ in 0..6 {
    // The tap is near the edge of the line or of its reflection, beside it or past an end.
    share = (dice.float() * 1.4 - 0.2).clamp(0.0, 1.0)
    speck = speck_at(from + (to - from) * share, if dice.below(3) == 0 { none } else { rim })
    pixels = speck.radius(width * scale) + dice.float() * 16.0
    tap = speck.point + Point.around(dice.float()) * (pixels / scale)
    (direct, reflected) =
      (gap_to_ink(tap, scale, from, to, width, none), gap_to_ink(tap, scale, from, to, width, rim))

    // Where a reflection tapers from its end, the brush leaves a shallow notch that a speck fills.
    notch = [from, to].map(it => speck_at(it, rim)).sum(end => {
      radius = end.radius(width * scale)
      is_near = end.point.distance_to(tap) * scale < radius + 10.0
      if is_near { radius * (width / rim.radius).powi(2) / 2.0 } else { 0.0 }
    })

    found = stroke_at(figures, [rim], tap, 1.0 / scale, :all)
    if min(direct, reflected) > 1.0 { expect found is none }
    if min(direct, reflected + notch) < -1.0 { expect found == 0 }
  }
}
