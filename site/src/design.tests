import ./model { at, circle, reflected, specks_along }
import ./patterns { Pattern }
import ./samples { design_of }
import ./stroke { Trail, ring }

test "the whole design, as a poster frames it, takes in its umbrellas and its strokes" {
  expect design_of([circle(0.0, 0.0, 100.0)], [[at(150.0, 20.0), at(700.0, -300.0)]]).bounds()
    == Bounds { left: -100.0, top: -300.0, right: 700.0, bottom: 100.0 }
}

const one_rim = [circle(0.0, 0.0, 200.0)]

fn sides(bounds: Bounds) -> List<F64> {
  [bounds.left, bounds.top, bounds.right, bounds.bottom].map(side => side.round())
}

fn ring_of(radius: F64) -> Trail { ring(circle(0.0, 0.0, radius)) }

// A ring has 64 sides, so its reflection is a little larger than a circle's.
expect sides(design_of(one_rim, [ring_of(100.0)]).bounds()) == [-400.0, -400.0, 400.0, 400.0]

test "a reflection that strays past the limit isn't counted at all" {
  strays: List<Trail> = [
    ring_of(50.0),
    ring_of(66.0),
    [at(-100.0, 0.0), at(100.0, 0.0)],
    [at(0.0, 0.0), at(100.0, 0.0)],
    [at(-12.0, -29.0), at(24.0, 58.0)],
    [at(60.0, -150.0), at(60.0, 150.0)],
  ]

  stray = strays[each(0..6)]
  expect design_of(one_rim, [stray]).bounds()
    == Bounds { left: -200.0, top: -200.0, right: 200.0, bottom: 200.0 }

  // Nor does another stroke's reflection move the limit.
  expect design_of(one_rim, [ring_of(100.0), stray]).bounds()
    == design_of(one_rim, [ring_of(100.0)]).bounds()
}

test "a straight stroke's reflection is framed to the top of its arc, right up to the limit" {
  // The arc is part of a circle from the center to x = 597, and its ends are at x = 99.
  expect sides(design_of(one_rim, [[at(67.0, -150.0), at(67.0, 150.0)]]).bounds())
    == [-200.0, -299.0, 597.0, 299.0]
}

test "a stroke's reflection in one umbrella is framed though it strays in another" {
  rims = [circle(0.0, 0.0, 200.0), circle(500.0, 100.0, 100.0)]

  // The first throws this to a circle from its center to y = 400. It ends at the second's center.
  expect design_of(rims, [[at(-100.0, 100.0), at(500.0, 100.0)]]).bounds().bottom.round() == 400.0
}

test "a reflection of a reflection isn't framed" {
  // The first throws this to x = 350 through 360, and the second would throw that to y = 400 or so.
  rims = [circle(0.0, 0.0, 200.0), circle(355.0, -25.0, 100.0)]
  expect sides(design_of(rims, [[at(111.0, 0.0), at(114.0, 0.0)]]).bounds())
    == [-200.0, -200.0, 455.0, 200.0]
}

test "no pattern throws ink beyond its umbrellas and strokes" {
  design = Pattern.all[each(0..Pattern.all.size)].design()
  expect design.bounds() == design.plain_bounds()
}

test "the frame is the box round the reflections that stay near, as found point by point" (
  corners: [(i8, i8); 3],
) {
  rims = [circle(0.0, 0.0, 200.0), circle(-260.0, 150.0, 100.0)]
  design = design_of(rims, [corners.map(((x, y)) => at(F64(x) * 2.0 - 100.3, F64(y) * 2.0 + 0.7))])
  var expected = design.plain_bounds()
  reach = max(expected.width(), expected.height())
  plain = copy expected
  for rim in rims {
    images = specks_along(design.strokes[0].path(), 5000).map(it => reflected(it.point, rim))
    furthest = images
        .map(
          it => max(
            max(plain.left - it.x, it.x - plain.right),
            max(plain.top - it.y, it.y - plain.bottom),
          )
        )
        .max()
      else 0.0

    // Points alone can't settle a reflection that just touches the limit.
    if furthest.is_near(reach, 0.5) { return }
    if furthest < reach {
      for image in images { expected.cover(image) }
    }
  }

  found = design.bounds()
  expect found.left.is_near(expected.left, 0.5) and found.right.is_near(expected.right, 0.5)
  expect found.top.is_near(expected.top, 0.5) and found.bottom.is_near(expected.bottom, 0.5)
}
