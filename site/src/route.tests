import ./model { at, reflected_along, three_rims, turns_of }

fn route_along(turns: [Int]) -> Route? {
  var route = Route.direct()
  for turn in turns { route = try route.then(Route.through(three_rims, turn)) }
  route
}

test "a route can come back to an umbrella, but not at once" {
  expect route_along([0, 0]) is none
  expect route_along([2, 1, 1]) is none
  route = route_along([0, 1, 0, 2]) else panic("no turn repeats")
  expect turns_of(route, three_rims) == [0, 1, 0, 2]
  point = at(200.0, 50.0)
  expect route.warp.apply(point).distance_to(reflected_along(point, [0, 1, 0, 2], three_rims))
    < 1e-9
}
