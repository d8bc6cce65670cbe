import ./contact { contacts_among }
import ./model { at, circle }
import ./neck { deepest_among }
import ./samples { crowd_of }
import ./shapes

// The second umbrella touches the first when its center is 150 from the origin.
fn pair() -> Layout {
  crowd_of([circle(0.0, 0.0, 100.0), circle(400.0, 0.0, 50.0)])
}

fn moved_to(x: F64) -> F64 {
  var layout = pair()
  move(edit layout, 1, at(x, 0.0), 12.0)
  layout.umbrellas[1].rim.center.x
}

expect moved_to(163.0) == 163.0
expect moved_to(161.0) == 150.0
expect moved_to(150.0) == 150.0
expect moved_to(40.0) == 150.0
expect moved_to(0.0) == 150.0
expect moved_to(-40.0) == -150.0
expect moved_to(1e9) == 400.0

test "an umbrella snaps to two others at once" {
  var layout = crowd_of([
    circle(-90.0, 0.0, 80.0),
    circle(90.0, 0.0, 80.0),
    circle(0.0, 500.0, 70.0),
  ])

  move(edit layout, 2, at(4.0, 127.0), 12.0)
  expect layout.umbrellas[2].rim.center.distance_to(at(0.0, 120.0)) < 1e-9
  expect contacts_among(layout.rims()).map(it => (it.first, it.second)) == [(0, 2), (1, 2)]
  expect contacts_among(layout.rims())[0].point.distance_to(at(-42.0, 64.0)) < 1e-9
}

test "an umbrella that's pushed into its nook stays exactly where it was" {
  var layout = crowd_of(shapes.wreath(5, 318.0))
  before = copy layout
  move(edit layout, 0, at(10.0, -290.0), 12.0)
  expect layout == before
}

test "a rim that snaps back to its neighbor leaves the umbrella exactly as it was" {
  var layout = crowd_of(shapes.wreath(5, 318.0))
  before = copy layout
  resize(edit layout, 0, layout.umbrellas[0].rim.grown_by(-5.0), 12.0)
  expect layout == before
}

test "no small tug on an umbrella in a crowd makes a change that's too slight to see" (
  crowd: [(i8, i8, u8); 5],
  tug: (i8, i8),
) {
  before = crowd_of(crowd.map(((a, b, r)) => circle(F64(a), F64(b), 24.0 + F64(r) / 3.0)))
  shift = at(F64(tug.0), F64(tug.1)) / 8.0
  for index, rim in before.rims() {
    var moved = copy before, resized = copy before
    move(edit moved, index, rim.center + shift, 12.0)
    resize(edit resized, index, rim.grown_by(shift.x), 12.0)
    for after in [moved, resized] {
      now = after.umbrellas[index].rim
      expect now == rim
        or now.center.distance_to(rim.center) + (now.radius - rim.radius).abs() > 1e-10
    }
  }
}

fn resized_to(radius: F64) -> Circle {
  var layout = pair()
  resize(edit layout, 1, circle(400.0, 0.0, radius), 12.0)
  layout.umbrellas[1].rim
}

expect resized_to(0.0) == circle(400.0, 0.0, 24.0)
expect resized_to(280.0) == circle(400.0, 0.0, 280.0)
expect resized_to(290.0) == circle(400.0, 0.0, 300.0)
expect resized_to(310.0) == circle(400.0, 0.0, 300.0)
expect resized_to(350.0) == circle(450.0, 0.0, 350.0)
expect resized_to(5000.0) == circle(1000.0, 0.0, 900.0)

test "twelve umbrellas fit round one spot, each in its own color, and a thirteenth is refused" {
  var layout = Layout()
  for _ in 0..12 { expect open(edit layout, circle(0.0, 0.0, 100.0)) }
  expect Set.of(layout.umbrellas.map(it => it.hue)).size == 12
  expect not open(edit layout, circle(5000.0, 0.0, 100.0))
}

test "a second umbrella can be opened at the edge of the square" {
  var layout = Layout()
  for _ in 0..2 { expect open(edit layout, circle(20_000.0, 0.0, 100.0)) }
}

test "there's room for twelve umbrellas of any sizes, wherever on the square they're asked for" (
  wishes: [(i8, i8, u8); 12],
) {
  near = at(each(-20_000.0, 0.0, 20_000.0), each(0.0, 20_000.0))
  var layout = Layout()
  for (x, y, r) in wishes {
    center = (near + at(F64(x), F64(y)) * 10.0).held_within(20_000.0)
    expect open(edit layout, Circle { center, radius: 900.0 - F64(r) * 3.43 })
  }
}

test "rims that are snapped together never overlap by enough to cut their chains short" (
  crowd: [(i8, i8, u8); 8],
) {
  corner = each(0.0, 15_000.0)
  var layout = crowd_of(
    crowd.map(((x, y, r)) => circle(corner + F64(x), F64(y) - corner, 24.0 + F64(r) * 3.43))
  )
  for index, (x, y, _) in crowd {
    resize(edit layout, index, layout.umbrellas[index].rim.grown_by(F64(x) / 7.0), 12.0)
    move(edit layout, index, layout.umbrellas[index].rim.center + at(F64(y), F64(x)) / 3.0, 12.0)
    expect deepest_among(layout.rims()) == 100_000
  }
}

test "a drag always ends in a free place, and no free place is much nearer" (
  crowd: [(i8, i8, u8); 5],
  x: i8,
  y: i8,
) {
  var layout = crowd_of(crowd.map(((a, b, r)) => circle(F64(a), F64(b), 24.0 + F64(r) / 4.0)))
  expect layout.umbrellas.size == 5
  wanted = at(F64(x), F64(y))
  move(edit layout, 0, wanted, 12.0)
  rims = layout.rims()
  missed_by = rims[0].center.distance_to(wanted)
  if missed_by <= 12.0 { return }
  for step in 0..90 {
    nearer = wanted + Point.around(F64(step) / 90.0) * (missed_by - 0.01)
    expect rims[1..].any(other => nearer.distance_to(other.center) < other.radius + rims[0].radius)
  }
}

test "an umbrella snaps to two others at once, however far out on the square they are" (
  radii: (u8, u8, u8),
  angle: u8,
) {
  [a, b, c] = [radii.0, radii.1, radii.2].map(r => 24.0 + F64(r) * 3.43)[..] else panic("three")
  (corner, along) = (at(17_000.0, -17_000.0), Point.around(F64(angle) / 256.0))
  contact = corner + along * a
  var layout = crowd_of([
    Circle { center: corner, radius: a },
    Circle { center: contact + along * b, radius: b },
    circle(0.0, 0.0, c),
  ])

  move(edit layout, 2, contact + at(along.y, -along.x), 5000.0)
  expect contacts_among(layout.rims()).size == 3
}
