// Tests of which ink wears out, and of the ink beside it that mustn't.
import ./contact { contacts_among }
import ./eraser { stroke_at }
import ./frame { Frame }
import ./model { Speck, at, circle, path_of, reflected_along, specks_along, turns_of }
import ./plane { Circle, Point }
import ./samples { crowd_of, equal_pair, scene_of, whole_square, woven }
import ./stroke { Trail }
import ./trace { Dash }
import ./weaver { Curl }

// This runs from pavement to pavement, through the point where the equal pair touch.
const crossing: Trail = [at(-100.0, -300.0), at(100.0, 300.0)]

// The copies of one stroke that the screen's budget pays for.
fn copies_in_pair(points: Trail, width: F64 = 3.5, frame: Frame = whole_square) -> List<Curl> {
  woven(scene_of(equal_pair, [points], frame: frame, width: width), budget: 200_000)
}

// A dash may stray from the true curve by a quarter of a pixel.
fn passes(dash: Dash, pixel: Point) -> Bool {
  pixel.distance_to_segment(dash.from.center, dash.to.center) <= 0.26
}

test "a stroke that crosses a point of contact has the chains of its ends on the pavement" {
  curls = copies_in_pair(crossing)
  for (depth, end) in [(4, at(46.7, 6.7)), (6, at(32.0, 3.1)), (10, at(19.5, 1.1))] {
    dashes = curls.filter(it => it.route.depth == depth).flat_map(it => it.dashes)
    for side in [1.0, -1.0] {
      expect dashes.any(it => passes(it, whole_square.to_pixel(end * side)))
    }
  }
}

test "each copy of that stroke's end, drawn alone, is in the whole stroke's, as wide and as strong" {
  width = each(3.5, 40.0)
  alone = copies_in_pair([at(50.0, 150.0), at(100.0, 300.0)], width: width)
  whole = copies_in_pair(crossing, width: width).filter(it => it.route.depth < 40)
  expect alone.size == 55
  for curl in alone {
    turns = turns_of(curl.route, equal_pair)
    dashes = whole.filter(it => turns_of(it.route, equal_pair) == turns).flat_map(it => it.dashes)

    // The two are cut into different dashes, whose tapers are straight.
    for nib in curl.dashes.flat_map(it => [it.from, it.to]) {
      expect dashes.any(it => {
        passes(it, nib.center) and max(it.from.radius, it.to.radius) >= nib.radius * 0.98
      })
    }
  }
}

test "the eraser finds that stroke by a link of its chain" {
  figures = scene_of(equal_pair, [crossing], width: 3.5).figures
  expect stroke_at(figures, equal_pair, at(46.7, 6.7), 1.0, :all) == 0
}

fn followed(take speck: Speck, turns: [Int], rims: [Circle]) -> Speck {
  for turn in turns { speck = speck.reflected_in(rims[turn]) }
  speck
}

// Whether a point is so near a rim, on its way along a route, that it could count as either side.
fn grazes(point: Point, turns: [Int], rims: [Circle]) -> Bool {
  var image = point
  for turn in turns {
    if image.distance_to(rims[turn].center).is_near(rims[turn].radius, 1e-3) { return true }
    image = reflected_along(image, [turn], rims)
  }

  false
}

// The census says which copies there are, and this says what's in each.
test "each speck of ink is drawn as its own throws leave it, whatever the rest of its stroke does" (
  crowd: [(i8, i8, u8); 4],
  ends: [(i8, i8); 2],
  miss: i8,
  thickness: u8,
) {
  set_time_limit(120s)
  layout =
    crowd_of(crowd.map(((x, y, r)) => circle(F64(x) / 2.0, F64(y) / 2.0, 40.0 + F64(r) / 2.0)))

  // The stroke runs over a point of contact, or beside it, and then turns a corner.
  rims = layout.rims()
  contact = (contacts_among(layout.rims()).first()?.point else Point {}) + at(F64(miss) / 8.0, 0.0)
  [way, onward] = ends.map(((x, y)) => at(F64(x) + 0.137, F64(y) - 0.291))[..] else panic("two")
  width = 0.5 + F64(thickness) / 8.0
  scene = scene_of(rims, [[contact + way, contact - way, contact + onward * 2.0]], width: width)
  specks = specks_along(path_of(scene.figures.value[0].span), 100)

  for curl in woven(scene, budget: 2000).filter(it => it.route.depth <= 8) {
    turns = turns_of(curl.route, rims)
    for speck in specks.map(it => followed(it, turns, rims)) {
      pixel = whole_square.to_pixel(speck.point)
      if speck.radius(width) < 0.03 or not whole_square.has_pixel(pixel) { continue }
      expect curl.dashes.any(dash => passes(dash, pixel))
    }

    for nib in curl.dashes.flat_map(it => [it.from, it.to]) {
      point = reflected_along(whole_square.to_square(nib.center), turns.reversed(), rims)
      if grazes(point, turns[..min(turns.size, 4)], rims) { continue }
      radius = followed(Speck { point }, turns, rims).radius(width)
      expect nib.radius.is_near(radius, radius * 1e-3)
    }
  }
}

test "a copy has no gap where its stroke crosses a rim, and one where ink is gone" {
  wide = Frame { ..whole_square, width: 4000.0, height: 4000.0 }
  curls = copies_in_pair(crossing, frame: wide)
  for depth in 1..=12 {
    links = curls.filter(it => it.route.depth == depth)
    expect links.size == 2
    for link in links {
      var breaks = 0
      for i in 1..link.dashes.size {
        if link.dashes[i - 1].to.center != link.dashes[i].from.center { breaks += 1 }
      }

      expect breaks == if depth < 4 { 0 } else { 1 }
    }
  }
}

test "ink that's under an umbrella beside a point of contact is gone at the fourth throw" {
  curls = copies_in_pair([at(-5.0, 0.0), at(-1.0, 0.0)])
  thrown = curls.map(it => turns_of(it.route, equal_pair)).filter(turns => turns[0] == 0)
  expect thrown.sorted() == [[0], [0, 1], [0, 1, 0]]
}
