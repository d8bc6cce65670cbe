import ./census { Counted, census_of }
import ./contact { contacts_among }
import ./depth { Level }
import ./model {
  Speck, at, circle, longer_side, path_of, reflected, reflected_along, three_rims, turns_of,
}
import ./patterns { Pattern }
import ./plane { Bounds, Point }
import ./samples { crowd_of, scene_of, whole_square, woven }
import ./shapes { wreath }
import ./stroke { Stroke, Trail, ring }

fn names(curls: [Curl], rims: [Circle] = three_rims) -> List<(Int, List<Int>)> {
  curls.map(it => (it.figure, turns_of(it.route, rims)))
}

// Every way to take from one to `most` turns among three umbrellas.
fn all_turns(most: Int) -> List<List<Int>> {
  var found: List<List<Int>> = [[0], [1], [2]], next = 0
  while found[next].size < most {
    turns = copy found[next]
    for turn in 0..3 {
      if turns.last() != turn { found.push(turns + [turn]) }
    }

    next += 1
  }

  found
}

// Reflects 400 points of a straight stroke, and measures those that land in view.
fn measured_size(line: Trail, turns: [Int], picture: Frame) -> F64 {
  var bounds: Bounds? = none
  for step in 0..=400 {
    point = line[0] + (line[1] - line[0]) * (F64(step) / 400.0)
    pixel = picture.to_pixel(reflected_along(point, turns, three_rims))
    if not (0.0 <= pixel.x <= picture.width and 0.0 <= pixel.y <= picture.height) { continue }
    if edit bounds is some(it) { it.cover(pixel) } else { bounds = Bounds.at(pixel) }
  }

  bounds.map(it => max(it.width(), it.height())) else 0.0
}

// One is long, one is short, and one dips under the third umbrella.
const lines: List<Trail> = [
  [at(150.0, -150.0), at(190.0, 140.0)],
  [at(-40.0, 105.0), at(-20.0, 85.0)],
  [at(100.0, 230.0), at(170.0, 260.0)],
]

test "a single umbrella makes a single copy" {
  curls = woven(scene_of([circle(0.0, 0.0, 100.0)], [[at(200.0, -200.0), at(200.0, 200.0)]]))
  expect names(curls, rims: [circle(0.0, 0.0, 100.0)]) == [(0, [0])]
  expect F64(curls[0].size) == 50.0 * steps_per_pixel
}

test "a thick copy is drawn even if only its edge is in view" {
  // The copy runs along x = 50 and is 5 wide, and the view starts at x = 51.5.
  thick = Stroke { points: [at(200.0, -1.0), at(200.0, 1.0)], ink: :rain, width: 20.0 }
  thin = Stroke { ..thick, width: 1.0 }
  scene = Scene {
    figures: Frozen.of([Figure.of(thick), Figure.of(thin)]),
    rims: [circle(0.0, 0.0, 100.0)],
    frame: Frame { ..whole_square, center: at(101.5, 0.0), scale: 10.0 },
    depth: :all,
  }

  expect names(woven(scene), rims: scene.rims) == [(0, [0])]
}

test "a hairline copy is drawn even if only its edge is in view" {
  // The copy runs along x = 50, and is never thinner than 0.6 pixels. The view starts at 50.2.
  picture = Frame { ..whole_square, center: at(550.2, 0.0) }
  scene = scene_of([circle(0.0, 0.0, 100.0)], [[at(200.0, -0.5), at(200.0, 0.5)]], frame: picture)
  expect woven(scene).size == 1
}

expect woven(scene_of([], lines)).is_empty()
expect woven(scene_of(three_rims, [])).is_empty()

test "any budget goes to the copies that a search of every route finds to be the largest in view" {
  pictures = [
    whole_square,
    Frame { ..whole_square, center: at(25.0, 15.0), scale: 12.0 },
    Frame { ..whole_square, center: at(-35.0, 0.0), scale: 25.0 },
  ]

  picture = pictures[each(0..3)]
  curls = woven(scene_of(three_rims, lines, frame: picture), budget: each(60, 200, 1_000_000))
  drawn = Set.of(names(curls))
  expect drawn.size == curls.size
  smallest = visible_size(curls[curls.size - 1].dashes, picture)
  for turns in all_turns(7) {
    for index, line in lines {
      if drawn.has((index, turns)) { continue }
      expect measured_size(line, turns, picture) <= smallest + 0.5
    }
  }

  for curl in curls {
    size = measured_size(lines[curl.figure], turns_of(curl.route, three_rims), picture)
    expect (F64(curl.size) / steps_per_pixel).is_near(size, 0.5 + size * 0.02)
  }
}

test "each copy's place in the order is its true size, even for strokes under umbrellas" (
  ends: [(i8, i8); 3],
) {
  points = ends.map(((x, y)) => at(F64(x) * 2.0, F64(y) * 2.0))
  for curl in woven(scene_of(three_rims, [points]), budget: 3000) {
    size = visible_size(curl.dashes, whole_square)
    expect (F64(curl.size) / steps_per_pixel).is_near(size, 0.01)
  }
}

test "a small budget draws the start of what a large one does, however the work is divided" {
  scene = scene_of(three_rims, [ring(circle(10.0, 75.0, 15.0))] + lines)
  everything = woven(scene)
  few = woven(scene, budget: 300, effort: each(1, 100_000))
  expect names(few) == names(everything[..few.size])
  expect few.sum(it => it.dashes.size) <= 300
  expect everything[..few.size + 1].sum(it => it.dashes.size) > 300
}

test "the budget is spent to its last dash" {
  scene = scene_of(three_rims, lines)
  cost = woven(scene)[..20].sum(it => it.dashes.size)
  expect woven(scene, budget: cost).size == 20 and woven(scene, budget: cost - 1).size == 19
}

test "a chain runs on toward the point where two rims touch, until it's too small to see" {
  touching = [circle(-100.0, 0.0, 100.0), circle(100.0, 0.0, 100.0)]
  picture = Frame { ..whole_square, scale: 100.0 }
  curls = woven(scene_of(touching, [[at(0.0, 20.0), at(0.0, 100.0)]], frame: picture))

  // The nth link is about 100 / n from that point, so the 20th is the first in view on each side.
  // It measures 40,000 / n² pixels, so the 516th is the last that's over 0.15.
  for links in 20..=516 { expect curls.count(it => it.route.depth == links) == 2 }
  expect curls.all(it => it.route.depth <= 516)
  for curl in curls.filter(it => it.route.depth > 20) {
    start =
      picture.to_pixel(reflected_along(at(0.0, 20.0), turns_of(curl.route, touching), touching))
    expect curl.dashes[0].from.center.distance_to(start) < 1e-6
  }
}

test "the greatest zoom on the point where two large rims touch is full of lace" {
  set_time_limit(120s)
  touching = [circle(-900.0, 0.0, 900.0), circle(900.0, 0.0, 900.0)]
  picture = Frame { ..whole_square, scale: 300.0 }
  curls = woven(scene_of(touching, [[at(0.0, 40.0), at(0.0, 300.0)]], frame: picture))

  // The nth link is about 270,000 / n pixels from that point, and measures 5,265,000 / n². The tip
  // of the 539th just shows, the 540th measures 18 pixels, and the 5,924th is the last over 0.15.
  expect curls.map(it => it.route.depth).sorted() == List.filled_by(2 * 5386, i => 539 + i / 2)
}

// A stroke runs down the crack between two equal umbrellas, from `near` to five times as far.
fn thick_chain(radius: F64, near: F64, width: F64, picture: Frame) -> Scene {
  rims = [circle(-radius, 0.0, radius), circle(radius, 0.0, radius)]
  scene_of(rims, [[at(0.0, near), at(0.0, 5.0 * near)]], frame: picture, width: width)
}

test "thick links deep in a chain are drawn where only their edges are in view" {
  picture = Frame { ..whole_square, center: at(0.0, 4.5), scale: 100.0 }
  curls = woven(thick_chain(900.0, 60.0, 40.0, picture))
  expect curls.map(it => it.route.depth).sorted() == List.filled_by(30, i => 174 + i / 2)
}

test "any thick link of a chain is drawn if its ink touches the picture, though its middle doesn't" (
  radius_choice: u8,
  near_choice: u8,
  width_choice: u8,
  link: u8,
) {
  (radius, near) = (900.0 - F64(radius_choice) * 3.0, 60.0 - F64(near_choice) / 5.0)
  (width, depth) = (100.0 - F64(width_choice) / 3.0, 300 - Int(link))
  var scene = thick_chain(radius, near, width, whole_square)
  var tip = Speck { point: at(0.0, near) }
  for turn in 0..depth { tip = tip.reflected_in(scene.rims[turn % 2]) }

  // The link's tip is 100 pixels wide, and reaches 10 pixels over the picture's top edge.
  scale = 100.0 / (width * tip.stretch)
  scene.frame = Frame { ..whole_square, center: tip.point + at(0.0, 440.0 / scale), scale }
  expect names(woven(scene).filter(it => it.route.depth == depth), rims: scene.rims)
    .has((0, List.filled_by(depth, turn => turn % 2)))
}

// This stroke runs right through the point of contact, so its links are whole circles, which shrink
// as slowly as any can.
test "a chain ends at 100,000 links, or at 2,000 where rounding has let the rims overlap" {
  set_time_limit(120s)
  (overlap, links) = [(0.0, 100_000), (1e-6, 2000)][each(0..2)]
  rims = [circle(-48.0, 0.0, 48.0), circle(48.0 - overlap, 0.0, 48.0)]
  picture = Frame { ..whole_square, scale: 2000.0, width: 100.0, height: 100.0 }
  curls =
    woven(scene_of(rims, [[at(0.0, -50.0), at(0.0, 50.0)]], frame: picture), budget: 10_000_000)
  expect curls.map(it => it.route.depth).max() == links
}

// The umbrella shrinks a short line at this distance to a quarter of its length.
fn count_copies(length: F64) -> Int {
  woven(scene_of([circle(0.0, 0.0, 100.0)], [[at(200.0, 0.0), at(200.0, length)]])).size
}

// The least copy that's drawn measures 0.15 pixels.
test count_copies {
  0.59 => 0
  0.61 => 1
}

// Weaves a scene, and holds each route of up to `most_turns` against the census. Returns those
// that would have been noticed if they were missing.
fn checked_by_census(scene: Scene, budget: Size, most_turns: Int) -> List<Counted> {
  var weaver = Weaver(scene, budget)
  curls = weaver.advance(Int.max_value())
  var sizes = Map.of(
    curls,
    it => ((it.figure, turns_of(it.route, scene.rims)), F64(it.size) / steps_per_pixel),
  )
  expect sizes.size == curls.size
  cutoff = if weaver.is_spent { F64(weaver.leads.ceiling) / steps_per_pixel } else { 0.15 }

  var needed = List<Counted>()
  for index, figure in scene.figures.value {
    path = path_of(figure.span)
    var counts = census_of(path, scene.rims, scene.frame, most_turns)

    // Near a center, a whole loop can be thrown out between two of the census's specks.
    if counts.any(it => (sizes.get((index, it.turns)) else 0.0) > it.most) {
      counts = census_of(path, scene.rims, scene.frame, most_turns, speck_count: 5000)
    }

    for counted in counts {
      size = sizes.swap_remove((index, counted.turns))
      if size is some(drawn) { expect counted.least <= drawn <= counted.most }
      if counted.least <= cutoff { continue }
      expect (counted.turns, size is not none) == (counted.turns, true)
      needed.push(counted)
    }
  }

  // Nothing else was drawn, such as ink that has worn out.
  expect sizes.all(((_, turns), _) => turns.size > most_turns)
  needed
}

test "no larger copy is missed among the umbrellas of a pattern" {
  set_time_limit(120s)
  rims = Pattern.all[each(0..Pattern.all.size)].design().layout.rims()
  bent: Trail = [at(-420.0, -470.0), at(10.0, -560.0), at(430.0, -480.0)]
  across: Trail = [at(-33.0, 121.0), at(47.0, 113.0)]
  scene =
    scene_of(rims, [bent, across], frame: Frame { ..whole_square, width: 1300.0, height: 1200.0 })
  expect checked_by_census(scene, each(2000, 8000), 4).size > 30
}

test "each of twelve umbrellas is reflected in each of the others" {
  set_time_limit(120s)
  picture = Frame { ..whole_square, scale: 20.0, width: 16_000.0, height: 16_000.0 }
  scene = scene_of(wreath(12, 300.0), [[at(-210.0, -20.0), at(200.0, 60.0)]], frame: picture)
  needed = checked_by_census(scene, 20_000, 3)
  expect needed.count(it => it.turns.size == 2) == 12 * 11
  expect Set.of(needed.filter(it => it.turns.size == 3).map(it => it.turns[0])).size == 12
}

test "ink that's thrown out once, twice or three times is reflected into every pocket" {
  set_time_limit(120s)

  // The first two rims touch at the origin, and the nearer ink is to that, the more it's thrown.
  thrown: List<Trail> = [
    [at(-25.0, 30.0), at(-15.0, 45.0)],
    [at(-40.0, -5.0), at(-50.0, 5.0)],
    [at(-28.0, -3.0), at(-33.0, 3.0)],
    [at(-5.0, -9.0), at(7.0, 11.0)],
  ]

  scene = scene_of(three_rims, thrown, frame: Frame {
    ..whole_square,
    scale: 8.0,
    width: 4000.0,
    height: 5000.0,
  })

  needed = checked_by_census(scene, each(4000, 1_000_000), 7)
  for throws in 1..=3 {
    for shrinks in 0..=2 {
      expect needed.any(it => it.throws == throws and it.turns.size == throws + shrinks)
    }
  }
}

test "no larger copy is missed in any crowd of umbrellas, wherever the stroke and the view are" (
  crowd: [(i8, i8, u8); 5],
  corners: [(i8, i8); 3],
  view: (i8, i8, u8),
) {
  set_time_limit(120s)
  layout = crowd_of(crowd.map(((x, y, r)) => circle(F64(x), F64(y), 24.0 + F64(r) / 2.0)))

  // The census can't tell ink that grazes a rim from ink that dips under it, so it's kept off
  // whole numbers.
  points = corners.map(((x, y)) => at(F64(x) * 2.0 + 0.137, F64(y) * 2.0 - 0.291))
  center = at(F64(view.0), F64(view.1))
  picture = Frame { ..whole_square, center, scale: 1.0 + F64(view.2) / 16.0 }
  _ = checked_by_census(scene_of(layout.rims(), [points], frame: picture), 1500, 5)
}

test "a loop that's thrown out from a very short piece of a stroke is measured too" {
  set_time_limit(120s)
  layout = crowd_of([circle(-25.0, -110.0, 24.0)] + List.filled(4, circle(0.0, 0.0, 24.0)))
  bent: Trail = [at(0.137, -182.291), at(-53.863, 1.709), at(0.137, -0.291)]
  scene = scene_of(layout.rims(), [bent])
  expect names(woven(scene, budget: 2500), rims: scene.rims).has((0, [0, 2, 4, 1, 3]))
  _ = checked_by_census(scene, 2500, 5)
}

test "a copy is measured by the ink that shows, where a corner of it only just would" {
  set_time_limit(120s)
  layout = crowd_of([3.0, 0.0, 0.0, 0.0, 0.0].map(y => circle(0.0, y, 24.0)))
  bent: Trail = [at(0.137, 3.709), at(0.137, 7.709), at(2.137, -0.291)]
  scene = scene_of(layout.rims(), [bent])
  expect names(woven(scene, budget: 1500), rims: scene.rims).has((0, [0, 4, 2]))
  _ = checked_by_census(scene, 1500, 5)
}

// Reflects a stroke along some first turns, and then to and fro between the first two umbrellas,
// one mirror at a time. No link of that chain may be missing if it's larger than the least that's
// drawn.
fn check_chain(scene: Scene, first_turns: [Int]) {
  var weaver = Weaver(scene, 20_000), drawn = Map<Int, List<Route>>()
  for curl in weaver.advance(Int.max_value()) {
    drawn.get_or_insert(curl.route.depth, []).push(curl.route)
  }

  cutoff = if weaver.is_spent { F64(weaver.leads.ceiling) / steps_per_pixel } else { 0.15 }
  span = scene.figures.value[0].span
  var points = List.filled_by(9, i => span.from + (span.to - span.from) * (F64(i) / 8.0))
  var turns = List<Int>(), next_check = 1
  for depth in 1..=20_000 {
    turn = first_turns.get(depth - 1) else if turns.last() == 0 { 1 } else { 0 }
    turns.push(turn)
    for edit point in points { point = reflected(point, scene.rims[turn]) }

    // It takes as long to name a route as to follow it, so the checks thin out.
    if depth < next_check { continue }
    next_check = depth + depth / 8 + 1
    pixels = points.map(it => scene.frame.to_pixel(it)).filter(it => scene.frame.has_pixel(it))

    // A dash may stray by a quarter of a pixel, though hardly at all in a copy of about that size.
    size = longer_side(pixels)
    if size - min(size / 2.0, 0.5) <= cutoff { continue }
    is_drawn = (drawn.get(depth) else []).any(route => turns_of(route, scene.rims) == turns)
    expect (depth, size, is_drawn) == (depth, size, true)
  }
}

test "no larger link is missed however deep a chain is, between rims that touch or nearly do" (
  radii: (u8, u8),
  place: (u8, u8, u8),
  zoom: u8,
  gap_choice: u8,
) {
  set_time_limit(120s)
  gap = [0.0, 0.0, 1e-6, 1e-4, 0.01][Int(gap_choice) % 5]
  (left, right) = (900.0 - F64(radii.0) * 3.43, 900.0 - F64(radii.1) * 3.43)
  rims = [
    circle(-left, 0.0, left),
    circle(right + gap, 0.0, right),
    circle(0.0, -2.0 * max(left, right), max(left, right)),
  ]

  // The stroke runs down the crack, from a hundredth of a unit to hundreds away from its narrowest.
  near = 300.0 / 1.04.powi(Int(place.0))
  line: Trail = [at(0.0, near), at(0.0, near * (4.0 - F64(place.1) / 86.0))]
  scale = 600.0 / 1.03.powi(Int(zoom))
  picture = Frame { ..whole_square, center: at(F64(place.2) / scale, 0.0), scale }
  firsts: List<List<Int>> = [[0], [1], [2, 0], [0, 2, 1]]
  check_chain(scene_of(rims, [line], frame: picture), firsts[Int(gap_choice) / 5 % 4])
}

test "the bounds near a point of contact only save effort, and lose no copy" (
  crowd: [(i8, i8, u8); 4],
  corners: [(i8, i8); 3],
  view: (i8, i8, u8),
) {
  set_time_limit(120s)
  layout =
    crowd_of(crowd.map(((x, y, r)) => circle(F64(x) / 4.0, F64(y) / 4.0, 24.0 + F64(r) / 8.0)))

  // The picture is small, and the point is in it or just outside.
  contact = contacts_among(layout.rims()).first()?.point else Point {}
  scale = 1.0 + F64(view.2) / 32.0
  center = contact + at(F64(view.0), F64(view.1)) / 4.0 / scale
  points = corners.map(((x, y)) => contact + at(F64(x), F64(y)))
  picture = Frame { center, scale, width: 40.0, height: 40.0 }
  scene = scene_of(layout.rims(), [points], frame: picture, width: 8.0)

  var without_necks = Weaver(scene, 1_000_000)
  without_necks.search.necks.clear()
  expected = without_necks.advance(Int.max_value())
  expect names(woven(scene), rims: scene.rims).sorted()
    == names(expected, rims: scene.rims).sorted()
}

// The weaver panics if a copy is larger than its bound, so this looks for one where rounding is
// worst: far out on the square, with rims that overlap by a hair, at the scale of a close-up
// poster.
test "rounding never makes a copy larger than its bound" (
  radii: (u8, u8),
  angle: u8,
  corners: [(i8, i8, u8); 3],
  zoom: u8,
  is_thick: Bool,
  looks_at: u8,
  overlap_choice: u8,
) {
  set_time_limit(120s)
  contact = at(18_000.0, -17_000.0)
  along = Point.around(F64(angle) / 256.0)
  overlap = [1e-6, 1e-6, 9e-11, 0.0, -1e-6][Int(overlap_choice) % 5]
  (first, second) = (24.0 + F64(radii.0) * 3.43, 900.0 - F64(radii.1) * 3.43)
  rims = [
    Circle { center: contact - along * first, radius: first },
    Circle { center: contact + along * (second - overlap), radius: second },
    circle(-20_000.0, 20_000.0, 24.0),
  ]

  // Each corner is near the point of contact or a center, at a distance from a millionth upward.
  marks = [contact] + rims.map(rim => rim.center)
  points = corners.map(((x, y, far)) => {
    marks[Int(far) % 4] + at(F64(x), F64(y)) * 10.0.powi(Int(far) / 4 % 8 - 6)
  })

  width = if is_thick { 100.0 } else { 0.005 }
  scale = 2500.0 / 1.04.powi(Int(zoom))
  picture = Frame { ..whole_square, center: marks[Int(looks_at) % 4], scale }
  curls = woven(scene_of(rims, [points], frame: picture, width: width), budget: 3000)
  for i in 1..curls.size { expect curls[i].size <= curls[i - 1].size + 16 }
}

// Copies of one size may come in either order.
fn dashes_by_name(curls: [Curl], rims: [Circle]) -> Map<(Int, List<Int>), List<Dash>> {
  Map.of(curls, it => ((it.figure, turns_of(it.route, rims)), copy it.dashes))
}

test "a depth leaves out just the deeper copies, and the rest have the very same dashes" (
  crowd: [(i8, i8, u8); 4],
  corners: [(i8, i8); 3],
  view: (i8, i8, u8),
  most: Level,
) {
  set_time_limit(120s)
  layout =
    crowd_of(crowd.map(((x, y, r)) => circle(F64(x) / 4.0, F64(y) / 4.0, 24.0 + F64(r) / 8.0)))

  // The picture is small, so that the budget pays for all of the lace.
  points = corners.map(((x, y)) => at(F64(x), F64(y)))
  center = at(F64(view.0), F64(view.1)) / 4.0
  picture = Frame { center, scale: 0.3 + F64(view.2) / 128.0, width: 60.0, height: 60.0 }
  scene = scene_of(layout.rims(), [points], frame: picture)
  expected = woven(scene).filter(it => it.route.depth <= most)
  drawn = woven(Scene { ..scene, depth: :up_to(most) })
  expect drawn.size == expected.size
  expect dashes_by_name(drawn, scene.rims) == dashes_by_name(expected, scene.rims)
}

test "at any depth, the budget goes to the largest copies that are no deeper, thrown or not" {
  set_time_limit(120s)
  most = each(Level(1), 2, 3, 4, 8)

  // The last is thrown out three times, as it's beside the point where two rims touch.
  trails = lines + [[at(-28.0, -3.0), at(-33.0, 3.0)]]
  scene = Scene { ..scene_of(three_rims, trails), depth: :up_to(most) }
  expect checked_by_census(scene, each(100, 1_000_000), most).size >= 3
  expect names(woven(scene)).map(((_, turns)) => turns.size).max() == most
}

test "copies that are left out cost none of the budget" {
  scene = Scene { ..scene_of(three_rims, lines), depth: :up_to(1) }
  cost = woven(scene).sum(it => it.dashes.size)
  expect woven(scene, budget: cost).size == 9

  // At All, the seventh largest is a second reflection, which doesn't fit.
  expect woven(Scene { ..scene, depth: :all }, budget: cost).size == 6
}
