// Finds a stroke's copies the slow way, by reflecting its points along every route, one mirror at a
// time. It's written from README.md, and shares no geometry with the search that it checks.
import ./frame { Frame }
import ./model { at, circle, longer_side, reflected }
import ./plane { Circle, Point }

// A copy that hasn't worn out. Its size in pixels is between `least` and `most`, and it was thrown
// out at the first `throws` of its turns.
pub data Counted { turns: List<Int>, throws: Int, least: F64, most: F64 }

// A point of a copy, and how many times the throws have magnified the ink there.
data Speck { point: Point, stretch: F64 = 1.0 }

data Census { path: List<Point>, rims: List<Circle>, picture: Frame, most_turns: Int }

// Every copy, of up to `most_turns` turns, of a hairline that runs straight from point to point.
pub fn census_of(
  path: [Point],
  rims: [Circle],
  picture: Frame,
  most_turns: Int,
  speck_count: Int = 100,
) -> List<Counted> {
  steps = speck_count.ceil_div(path.size - 1)
  var specks: List<Speck> = [Speck { point: path[0] }]
  for i in 1..path.size {
    for step in 1..=steps {
      specks.push(Speck { point: path[i - 1] + (path[i] - path[i - 1]) * (F64(step) / F64(steps)) })
    }
  }

  var found = List<Counted>()
  Census { path, rims, picture, most_turns }.go_on([], 0, specks, edit found)
  found
}

fn Census.go_on(self, turns: [Int], throws: Int, specks: [Speck], edit found: List<Counted>) {
  if turns.size == @most_turns { return }
  for umbrella, rim in @rims {
    if turns.last() == umbrella { continue }
    is_thrown = throws == turns.size and @passes_under(turns, rim)
    if is_thrown and throws == 3 { continue }
    images = specks.map(speck => {
      stretch = if is_thrown {
        (rim.radius / speck.point.distance_to(rim.center)).powi(2)
      } else {
        1.0
      }

      Speck { point: reflected(speck.point, rim), stretch: speck.stretch * stretch }
    })

    counted = @measure(turns + [umbrella], if is_thrown { throws + 1 } else { throws }, images)
    found.push(counted)
    @go_on(counted.turns, counted.throws, images, edit found)
  }
}

// Carries the rim back to the stroke itself, so that even the slightest dip under it is found.
fn Census.passes_under(self, turns: [Int], rim: Circle) -> Bool {
  var disk = rim
  for turn in reverse turns {
    mirror = @rims[turn]
    near = reflected(disk.center.toward(mirror.center, disk.radius), mirror)
    far = reflected(disk.center.toward(mirror.center, -disk.radius), mirror)
    disk = Circle { center: near.halfway_to(far), radius: near.distance_to(far) / 2.0 }
  }

  for i in 1..@path.size {
    if disk.center.distance_to_segment(@path[i - 1], @path[i]) < disk.radius { return true }
  }

  false
}

// A dash may stray by a quarter of a pixel, and a hairline's edge is 0.3 further out. So the least
// counts only ink that surely shows, and the most counts all that might, up to the next speck.
fn Census.measure(self, take turns: List<Int>, throws: Int, specks: [Speck]) -> Counted {
  strength = [1.0, 1.0, 0.4, 0.16][throws]
  var sure = List<Point>(), possible = List<Point>(), stride = 0.0
  for i, speck in specks {
    point = (speck.point - @picture.center) * @picture.scale
    beyond = max(point.x.abs() - @picture.width / 2.0, point.y.abs() - @picture.height / 2.0)
    step = speck.point.distance_to(specks[max(i - 1, 0)].point) * @picture.scale
    stride = max(stride, step)
    if beyond <= -0.25 and 0.3 * strength / max(speck.stretch, 1.0).pow(0.75) >= 0.016 {
      sure.push(point)
    }

    if beyond <= 0.55 + step { possible.push(point) }
  }

  Counted {
    turns,
    throws,
    least: longer_side(sure) - 0.5,
    most: longer_side(possible) + 2.0 * stride + 0.5,
  }
}

test "the census agrees with copies that were worked out by hand" {
  picture = Frame { center: Point {}, scale: 1.0, width: 1000.0, height: 800.0 }
  line = [at(200.0, -200.0), at(200.0, 200.0)]
  [only] = census_of(line, [circle(0.0, 0.0, 100.0)], picture, 5)[..] else panic("one copy")
  expect only.throws == 0 and only.least == 49.5 and 50.0 < only.most < 53.0

  // A stroke through the point where two rims touch is thrown out at every turn.
  touching = [circle(-100.0, 0.0, 100.0), circle(100.0, 0.0, 100.0)]
  thrown = census_of([at(-5.0, 0.0), at(5.0, 0.0)], touching, picture, 5)
  expect thrown.map(it => it.turns) == [[0], [0, 1], [0, 1, 0], [1], [1, 0], [1, 0, 1]]
  expect thrown.all(it => it.throws == it.turns.size)
}
