import ./model { at, three_rims, turns_of }
import ./plane { Point }
import ./stroke { Stroke }

fn throws_of(source: Source) -> List<Int> { turns_of(source.route, three_rims) }

fn shrinkers_of(source: Source) -> List<Bool> { source.shrunk.map(strands => strands is not none) }

fn sources_along(from: Point, to: Point) -> List<Source> {
  figure = Figure.of(Stroke { points: [from, to], ink: :rain, width: 4.0 })
  sources_of([figure], three_rims).sorted_by(source => throws_of(source))
}

test "a stroke between the umbrellas is its own only source" {
  [source] = sources_along(at(150.0, 0.0), at(150.0, 90.0))[..] else panic("expected one source")
  expect throws_of(source).is_empty()
  expect shrinkers_of(source) == [true, true, true]
}

test "ink under an umbrella is thrown out, and again if it lands under another" {
  // The first umbrella throws this to x = 25 through 66.7, which is under the second.
  sources = sources_along(at(-40.0, 0.0), at(-20.0, 0.0))
  expect sources.map(source => throws_of(source))[..2] == [[], [0]]
  expect shrinkers_of(sources[0]) == [false, true, true]
  expect shrinkers_of(sources[1]) == [false, false, true]
  expect throws_of(sources[2]) == [0, 1]
}

test "a stroke through the point where two rims touch is thrown out only three times" {
  routes = sources_along(at(-5.0, 0.0), at(5.0, 0.0)).map(source => throws_of(source))
  expect routes == [[], [0], [0, 1], [0, 1, 0], [1], [1, 0], [1, 0, 1]]
}
