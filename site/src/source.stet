// Finds the copies of a stroke from which all of its other copies shrink.
//
// A mirror shrinks whatever is outside it, but throws out and magnifies any ink that's under it.
// That copy may pass under another umbrella, and be thrown out again. A source is the stroke
// itself, or a copy that has been thrown out at every one of its turns.
import ./plane { Circle }
import ./queue { Queue }
import ./route { Route }
import ./stroke { Figure }

// A stroke that crosses the lace can be thrown out without end, from ever smaller reflections of
// the umbrellas, and would use up any budget. So only the largest of those throw it out.
pub const most_sources = 32

// `figure` is the stroke's position in the drawing. `is_outside` says which umbrellas this copy
// stays out of, and `disk` holds all of it, unless it passes too near a center to have one.
pub data Source { figure: Int, route: Route, is_outside: List<Bool>, disk: Circle? }

pub fn sources_of(figures: [Figure], rims: [Circle]) -> List<Source> {
  var found = List<Source>()
  for index, figure in figures { found.append(sources_of_one(index, figure, rims)) }
  found
}

fn sources_of_one(index: Int, figure: Figure, rims: [Circle]) -> List<Source> {
  var found = List<Source>(), waiting = Queue<Route>()
  waiting.add(Int.max_value(), Route.direct())
  while found.size < most_sources {
    route = waiting.take_largest()?.item else break
    var is_outside = List.filled(rims.size, false)
    for umbrella, rim in rims {
      onward = route.then(Route.through(rims, umbrella)) else continue

      // Ink in this disk is what the route puts under the umbrella.
      disk = route.warp.undone().image(rim) else continue
      if figure.span.enters(disk) {
        waiting.add((disk.radius * 1e6).to_int_clamped(), onward)
      } else {
        is_outside[umbrella] = true
      }
    }

    disk = route.warp.image(figure.span.disk)
    found.push(Source { figure: index, route, is_outside, disk })
  }

  found
}
