import json
import ./model { at, circle, specks_along }
import ./patterns { Pattern }
import ./samples { design_of }
import ./stroke { Trail }

// Most places are among the umbrellas, and a few are far off the square.
data Place { x: i8, y: i8, is_far: Bool }
type Places = List<Place> where 1 <= it.size <= 5

fn touch_at(place: Place, pixel: F64) -> Touch {
  Touch(at(F64(place.x), F64(place.y)) * if place.is_far { 1000.0 } else { 4.0 }, pixel)
}

test "any drag, at any zoom, leaves a design that can be saved and read back" (
  places: Places,
  nib: Nib,
  is_ring: Bool,
  is_pinned: Bool,
) {
  pixel = each(20.0, 1.0, 1.0 / 300.0)
  kit = Kit { tool: if is_ring { :ring } else { :pen }, nib, is_pinned }
  before = Pattern.blank.design()
  var drag =
    Gesture.begin(before, kit, touch_at(places[0], pixel), :all) else panic("this tool draws")
  for place in places[1..] { drag.move_to(touch_at(place, pixel), :all) }
  after = drag.finish()
  expect json.try_decode<Design>(json.encode(after)) == after

  // It adds one stroke or moves an umbrella, and never does both.
  if drag.grip() is none {
    expect after.strokes.size == 1 and after.layout == before.layout
  } else {
    expect after.strokes.is_empty() and after.layout.umbrellas.size == 4
  }
}

// Drags an umbrella until its rim is this many pixels from another's, and returns the gap it's
// left.
fn gap_after_drag(pixels: F64, pixel: F64) -> F64 {
  design = design_of([circle(0.0, 0.0, 100.0), circle(2000.0, 0.0, 100.0)])
  var drag = Gesture.begin(design, Kit {}, Touch(at(2000.0, 0.0), pixel), :all)
    else panic("the pen picks up an umbrella")
  drag.move_to(Touch(at(200.0 + pixels * pixel, 0.0), pixel), :all)
  (drag.finish().layout.umbrellas[1].rim.center.x - 200.0) / pixel
}

test "rims snap from 12 pixels apart, at any zoom" {
  pixel = each(10.0, 1.0, 0.01)
  expect gap_after_drag(11.5, pixel) == 0.0 and gap_after_drag(12.5, pixel).is_near(12.5, 1e-6)
}

// A fence of upright strokes is swept across, in any number of moves and at any slant.
test "a sweep erases every stroke that it crosses, and none that it stays well short of" (
  posts: List<u8>,
  moves: [u8; 3],
  slant: i8,
) {
  pixel = each(4.0, 1.0, 0.01)
  fence: List<Trail> = posts.map(x => [at(F64(x), -400.0) * pixel, at(F64(x), 400.0) * pixel])
  design = design_of([], fence, width: pixel)
  start = Touch(at(-20.0, 0.0) * pixel, pixel)
  var drag = Gesture.begin(design, Kit { tool: :eraser }, start, :all)
    else panic("the eraser works on the design")
  for x in moves.sorted() {
    drag.move_to(Touch(at(F64(x), F64(slant)) * pixel, pixel), :all)
  }

  end = F64(moves.max() else 0)
  left = drag.finish().strokes.map(stroke => (stroke.points[0].x / pixel).round())
  expect left.all(x => x > end)
  expect left.count(x => x > end + 8.0) == posts.count(x => F64(x) > end + 8.0)
}

// The eraser turns a corner among specks of ink that are two pixels apart.
test "a sweep erases only what it touches on the way that it went, to within a pixel" (
  arms: [(u8, u8); 2],
) {
  specks = List.filled_by(400, i => at(F64(i % 20 - 10), F64(i / 20 - 10)) * 2.0)
  design = design_of([], specks.map(it => [it, it + at(0.1, 0.0)]), width: 0.6)
  ends = arms.map(((angle, length)) => Point.around(F64(angle) / 16.0) * F64(length % 40))
  path = [ends[0], Point {}, ends[1]]
  var drag = Gesture.begin(design, Kit { tool: :eraser }, Touch(path[0], 1.0), :all)
    else panic("the eraser works on the design")
  for point in path[1..] { drag.move_to(Touch(point, 1.0), :all) }
  left = drag.finish().strokes.map(it => it.points[0])
  visited = specks_along(path, 400).map(it => it.point)
  for speck in specks.filter(it => not left.has(it)) {
    expect visited.any(it => max((it.x - speck.x).abs(), (it.y - speck.y).abs()) <= 7.0 + 0.4 + 1.0)
  }
}

test "a sweep spares ink that's just inside a corner that it turns" {
  design = design_of([], [[at(-11.0, -13.0), at(-11.1, -13.0)]], width: 0.6)
  var drag = Gesture.begin(design, Kit { tool: :eraser }, Touch(at(-20.0, 0.0), 1.0), :all)
    else panic("the eraser works on the design")
  for point in [at(0.0, 0.0), at(0.0, -30.0)] { drag.move_to(Touch(point, 1.0), :all) }
  expect drag.finish() == design
}

test "a tap that trembles erases only the stroke on top" {
  line: Trail = [at(0.0, -50.0), at(0.0, 50.0)]
  design = design_of([], [line, line], width: 1.0)
  var drag = Gesture.begin(design, Kit { tool: :eraser }, Touch(Point {}, 1.0), :all)
    else panic("the eraser works on the design")
  for y in [3.0, -4.0, 6.0] { drag.move_to(Touch(at(0.0, y), 1.0), :all) }
  expect drag.finish().strokes.size == 1
}

fn sketched(pixels: [Point], pixel: F64) -> Gesture {
  var drag = Gesture.begin(Design {}, Kit {}, Touch(pixels[0] * pixel, pixel), :all)
    else panic("the pen draws")
  for point in pixels[1..] { drag.move_to(Touch(point * pixel, pixel), :all) }
  drag
}

test "a stroke outlasts an interruption from 48 pixels, at any zoom and in steps of any size" (
  start: (i8, i8),
  angle: u8,
  zoom: u8,
  pace: u8,
) {
  steps = 1 + Int(pace) % 60
  for (length, is_kept) in [(47.5, false), (48.0, true)] {
    way = Point.around(F64(angle) / 256.0) * (length / F64(steps))
    pixels = List.filled_by(steps + 1, i => at(F64(start.0), F64(start.1)) / 7.0 + way * F64(i))
    expect sketched(pixels, 20.0 / 1.035.powi(Int(zoom))).outlasts_interruption() == is_kept
  }
}

test "it's a stroke's path that has to be long, and a finger that only trembles has none" {
  there_and_back = [at(0.0, 0.0), at(25.0, 0.0), at(0.0, 0.0)]
  expect sketched(there_and_back, 1.0).outlasts_interruption()
  expect not sketched(List.filled_by(100, i => at(F64(i % 2) * 2.0, 0.0)), 1.0)
    .outlasts_interruption()
}
