import ./model { Turns, at, circle, reflected_along, three_rims, without_repeats }

fn warp_along(turns: [Int]) -> Warp {
  var warp = Warp.unchanged
  for turn in turns { warp = warp.then(Warp.mirror(three_rims[turn])) }
  warp
}

test "a mirror swaps its inside and outside, and leaves its rim alone" {
  mirror = Warp.mirror(circle(10.0, 20.0, 100.0))
  expect mirror.apply(at(210.0, 20.0)) == at(60.0, 20.0)
  expect mirror.apply(at(10.0, 45.0)) == at(10.0, 420.0)
  expect mirror.apply(at(70.0, 100.0)) == at(70.0, 100.0)
  expect mirror.apply(at(1e6, 1e6)).distance_to(at(10.0, 20.0)) < 0.01
  expect mirror.stretch_at(at(210.0, 20.0)) == 0.25
}

test "a run of mirrors agrees with reflecting in one at a time" (drawn: Turns, x: u8, y: u8) {
  turns = without_repeats(drawn)
  point = at(170.0 + F64(x), F64(y) - 200.0)
  warp = warp_along(turns)
  image = reflected_along(point, turns, three_rims)
  expect warp.apply(point).distance_to(image) < 1e-9
  expect warp.undone().apply(image).distance_to(point) < 0.01

  // The two halves of a run can be put together in either grouping.
  half = turns.size / 2
  joined = warp_along(turns[..half]).then(warp_along(turns[half..]))
  expect joined.apply(point).distance_to(image) < 1e-9
}

test "a disk's rim lands on the rim of its image" (drawn: Turns, angle: u8) {
  turns = without_repeats(drawn)
  disk = circle(220.0, -90.0, 70.0)
  on_rim = disk.center + Point.around(F64(angle) / 256.0) * disk.radius
  warp = warp_along(turns)
  image = warp.image(disk) else panic("the disk is clear of every mirror")
  landed = reflected_along(on_rim, turns, three_rims)
  expect landed.distance_to(image.center).is_near(image.radius, 1e-9)
  expect warp.stretch_at(on_rim) <= warp.most_stretch(disk) * 1.000001
}

// Whatever is outside a disk's image is never looked for, by the tracing, the search or the eraser.
test "a disk's image holds all of the disk, however near its rim comes to the pole" (
  x: i8,
  y: i8,
  angle: u8,
) {
  rim = circle(0.0, 0.0, 100.0)
  center = at(1.0 + F64(x).abs() * 0.37, F64(y) * 0.37)
  for digits in 1..=18 {
    disk = Circle { center, radius: center.length() * (1.0 - 0.1.powi(digits)) }
    image = Warp.mirror(rim).image(disk)
    if digits <= 6 { expect image is not none }
    holder = image else continue

    // This is a ten-thousandth inside the far side of the disk.
    inside = center
      + center.times(Point.around(F64(angle) / 1024.0)) * (disk.radius / center.length() * 0.9999)
    expect holder.holds(reflected_along(inside, [0], [rim]))
  }
}

expect Warp.mirror(circle(0.0, 0.0, 100.0)).image(circle(5.0, 0.0, 10.0)) is none
expect Warp.mirror(circle(0.0, 0.0, 100.0)).image(circle(10.0, 0.0, 10.0)) is none
