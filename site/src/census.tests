// Finds a stroke's copies the slow way, by reflecting its points along every route, one mirror at a
// time. It's written from README.md, and shares no geometry with the search that it checks.
import ./frame { Frame }
import ./model { Speck, at, circle, longer_side, specks_along }
import ./plane { Circle, Point }

// A copy that hasn't all worn out. Its size in pixels is between `least` and `most`, and the most
// worn of the ink that's left has been thrown `throws` times.
pub data Counted { turns: List<Int>, throws: Int, least: F64, most: F64 }

data Census { rims: List<Circle>, picture: Frame, most_turns: Int }

// Every copy, of up to `most_turns` turns, of a hairline that runs straight from point to point.
pub fn census_of(
  path: [Point],
  rims: [Circle],
  picture: Frame,
  most_turns: Int,
  speck_count: Int = 100,
) -> List<Counted> {
  var found = List<Counted>()
  Census { rims, picture, most_turns }.go_on([], specks_along(path, speck_count), edit found)
  found
}

fn Census.go_on(self, turns: [Int], specks: [Speck], edit found: List<Counted>) {
  if turns.size == @most_turns { return }
  for umbrella, rim in @rims {
    if turns.last() == umbrella { continue }
    images = specks.map(speck => speck.reflected_in(rim))
    counted = @measure(turns + [umbrella], images) else continue
    found.push(counted)
    @go_on(counted.turns, images, edit found)
  }
}

// A dash may stray by a quarter of a pixel, and a hairline's edge is 0.3 further out. So the least
// counts only ink that surely shows, and the most counts all that might, up to the next speck.
fn Census.measure(self, take turns: List<Int>, specks: [Speck]) -> Counted? {
  throws = try specks.filter(speck => not speck.is_gone()).map(speck => speck.throws).max()
  var sure = List<Point>(), possible = List<Point>(), stride = 0.0
  var run = List<Point>(), follows_faint = false
  for i, speck in specks {
    before = specks[max(i - 1, 0)]
    if speck.is_gone() and before.is_gone() { continue }
    point = (speck.point - @picture.center) * @picture.scale
    beyond = max(point.x.abs() - @picture.width / 2.0, point.y.abs() - @picture.height / 2.0)
    step = speck.point.distance_to(before.point) * @picture.scale
    stride = max(stride, step)
    if beyond <= 0.55 + step { possible.push(point) }
    if beyond <= -0.25 and speck.radius(0.0) >= 0.016 { run.push(point) }
    if speck.is_gone() or speck.radius(0.0) >= 0.015 { continue }

    // A dash is too faint if both its ends are, so a fleck between two such ends may be left out.
    if not follows_faint or longer_side(run) > 2.5 { sure.extend(run) }
    run.clear()
    follows_faint = true
  }

  sure.extend(run)

  Counted {
    turns,
    throws,
    least: longer_side(sure) - 0.5,
    most: longer_side(possible) + 2.0 * stride + 0.5,
  }
}

test "the census agrees with copies that were worked out by hand" {
  picture = Frame { center: Point {}, scale: 1.0, width: 1000.0, height: 800.0 }
  line = [at(200.0, -200.0), at(200.0, 200.0)]
  [only] = census_of(line, [circle(0.0, 0.0, 100.0)], picture, 5)[..] else panic("one copy")
  expect only.throws == 0 and only.least == 49.5 and 50.0 < only.most < 53.0

  // Ink beside the point where two rims touch is thrown out at every turn, if it's under the first.
  touching = [circle(-100.0, 0.0, 100.0), circle(100.0, 0.0, 100.0)]
  thrown = census_of([at(-5.0, 0.0), at(-1.0, 0.0)], touching, picture, 5)
  expect thrown.map(it => (it.turns[0], it.turns.size, it.throws))
    == [(0, 1, 1), (0, 2, 2), (0, 3, 3), (1, 1, 0), (1, 2, 0), (1, 3, 0), (1, 4, 0), (1, 5, 0)]
}
