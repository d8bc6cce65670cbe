import test_tabs { BoundingBox, BrowserTab, css }
import ./model { at, circle }
import ./patterns { Pattern }
import ./samples { design_of }
import ./square { open_design, open_square, reload, saved_design, settle, step_depth }
import ./stroke { Trail }

fn is_clear_of_ink(rim: Circle, design: Design) -> Bool {
  design.strokes.all(stroke => {
    path = stroke.path()
    for i in 1..path.size {
      apart = rim.center.distance_to_segment(path[i - 1], path[i])
      if apart < rim.radius + stroke.width / 2.0 { return false }
    }

    true
  })
}

fn added_rim(design: Design, wanted: Circle) -> Circle {
  rims = with_umbrella(design, wanted)?.rims() else panic("there's room")
  expect rims[..rims.size - 1] == design.layout.rims()
  rims[rims.size - 1]
}

test "an umbrella lands where it's wanted if that's bare, and else close by" {
  design = design_of([], [[at(0.0, -5000.0), at(0.0, 5000.0)]], width: 100.0)
  expect added_rim(design, circle(160.0, 0.0, 100.0)) == circle(160.0, 0.0, 100.0)
  moved = added_rim(design, circle(120.0, 0.0, 100.0))
  expect 150.0 <= moved.center.x <= 200.0 and moved.center.y.abs() < 50.0
}

test "a new umbrella covers no ink, and has the size that was wanted" (
  lines: [[(i8, i8); 3]; 4],
  x: i8,
  size: u8,
) {
  trails: List<Trail> = lines.map(line => line.map(((a, b)) => at(F64(a), F64(b)) * 6.0))
  design = design_of(Pattern.blank.design().layout.rims(), trails, width: 30.0)
  wanted = circle(F64(x) * 3.0, 0.0, 24.0 + F64(size))
  rim = added_rim(design, wanted)
  expect is_clear_of_ink(rim, design) and rim.radius == wanted.radius
}

// Lines across the whole square, this far apart.
fn ruled(apart: Int) -> Design {
  ys = List.filled_by(42_000 / apart + 1, i => F64(i * apart) - 21_000.0)
  design_of([], ys.map(y => [at(-22_000.0, y), at(22_000.0, y)]), width: 100.0)
}

test "on a square that's inked all over, the umbrella is smaller, or there's none" {
  rim = added_rim(ruled(1000), circle(0.0, 0.0, 900.0))
  expect rim.radius < 450.0 and is_clear_of_ink(rim, ruled(1000))
  expect with_umbrella(ruled(140), circle(0.0, 0.0, 24.0)) is none
}

fn circle_in(box: BoundingBox) -> Circle {
  circle(box.x + box.width / 2.0, box.y + box.height / 2.0, box.width / 2.0)
}

// Whether all of the newest umbrella is on the stage, and under nothing.
fn shows_newest(tab: BrowserTab) -> Bool {
  (stage, rim) = (tab.bounding_box(css("#stage")), tab.bounding_box(css(".rim.selected")))
  disk = circle_in(rim)
  covers = [css("#tally"), "Zoom in", "Zoom out", "Show all"].map(it => tab.bounding_box(it))
  stage.x <= rim.x
    and rim.x + rim.width <= stage.x + stage.width
    and stage.y <= rim.y
    and rim.y + rim.height <= stage.y + stage.height
    and covers.all(box => {
      nearest = at(
        disk.center.x.clamp(box.x, box.x + box.width),
        disk.center.y.clamp(box.y, box.y + box.height),
      )

      not disk.holds(nearest)
    })
}

test "on Courtyard, each new umbrella is wholly on the screen, clear of the ink, and one step"
    with test_tabs {
  set_time_limit(120s)
  courtyard = Pattern.courtyard.design()
  tab = open_design(courtyard)
  (width, height) = each((1280, 800), (360, 640))
  tab.resize(width, height)
  reload(tab)
  tab.click("Add an umbrella")
  expect saved_design(tab).layout.umbrellas.size == 7 and shows_newest(tab)
  tab.click("Undo")
  expect saved_design(tab) == courtyard and tab.is_disabled("Undo")

  tab.click("Show all")
  for count in 6..12 {
    tab.click("Add an umbrella")
    expect is_clear_of_ink(saved_design(tab).layout.rims()[count], courtyard) and shows_newest(tab)
  }
}

test "the view stays put for an umbrella that's in sight, and pulls back for one that overfills it"
    with test_tabs {
  tab = open_square()
  before = tab.bounding_boxes(css(".rim"))
  tab.click("Add an umbrella")
  expect tab.bounding_boxes(css(".rim"))[..2] == before
  tab.click("Undo")
  for _ in 0..6 { tab.click("Zoom in") }
  tab.click("Add an umbrella")
  expect shows_newest(tab)
}

test "on a phone, a new umbrella lands clear of the longer tally that names a depth"
    with test_tabs {
  set_time_limit(120s)

  // Ink fills the screen but for a gap at the top, which is left of where the shorter tally ends.
  bars = List.filled_by(13, i => F64(i) * 70.0 - 420.0).flat_map(y => {
    gap: List<Trail> = [[at(-480.0, y), at(-165.0, y)], [at(155.0, y), at(480.0, y)]]
    if y < -200.0 { gap } else { [[at(-480.0, y), at(480.0, y)]] }
  })

  tab = open_design(design_of([], bars, width: 4.0))
  tab.resize(360, 640)
  reload(tab)
  has_depth = each(true, false)
  if has_depth { step_depth(tab, -1) }
  tab.click("Add an umbrella")
  settle(tab)
  expect shows_newest(tab)

  // At All, the view stays put as it always has, and the umbrella is as large as it's first made.
  width = tab.bounding_box(css(".rim.selected")).width
  expect (width > 89.0) == not has_depth
}

test "on a phone, each of Courtyard's new umbrellas is clear of a long tally" with test_tabs {
  set_time_limit(120s)
  tab = open_design(Pattern.courtyard.design())
  tab.resize(360, 640)
  reload(tab)
  step_depth(tab, each(-1, -8))
  for _ in 6..12 {
    tab.click("Add an umbrella")
    settle(tab)
    expect shows_newest(tab)
  }
}

test "if ink leaves no room for an umbrella, a notice says so and nothing changes" with test_tabs {
  set_time_limit(120s)
  design = ruled(140)
  expect design.strokes.size == 301
  tab = open_design(design)
  tab.click("Add an umbrella")
  expect tab.is_visible("There's no room for an umbrella that's clear of your ink.")
  expect saved_design(tab) == design and tab.count(css(".rim")) == 0 and tab.is_disabled("Undo")
}
