import ./model { at, three_rims }
import ./plane { Point }
import ./stroke { Stroke }

fn sources_along(from: Point, to: Point) -> List<Source> {
  figure = Figure.of(Stroke { points: [from, to], ink: :rain, width: 4.0 })
  sources_of([figure], three_rims).sorted_by(source => source.route.turns)
}

test "a stroke between the umbrellas is its own only source" {
  [source] = sources_along(at(150.0, 0.0), at(150.0, 90.0))[..] else panic("expected one source")
  expect source.route.turns.is_empty()
  expect source.is_outside == [true, true, true]
}

test "ink under an umbrella is thrown out, and again if it lands under another" {
  // The first umbrella throws this to x = 25 through 66.7, which is under the second.
  sources = sources_along(at(-40.0, 0.0), at(-20.0, 0.0))
  expect sources.map(source => source.route.turns)[..2] == [[], [0]]
  expect sources[0].is_outside == [false, true, true]
  expect sources[1].is_outside == [false, false, true]
  expect sources[2].route.turns == [0, 1]
}

test "a stroke through the point where two rims touch is thrown out only three times" {
  routes = sources_along(at(-5.0, 0.0), at(5.0, 0.0)).map(source => source.route.turns)
  expect routes == [[], [0], [0, 1], [0, 1, 0], [1], [1, 0], [1, 0, 1]]
}
