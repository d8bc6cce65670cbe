// Finds the copies of a stroke from which all of its other copies shrink.
//
// A mirror shrinks whatever is outside it, but throws out and magnifies any ink that's under it.
// That copy may pass under another umbrella, and be thrown out again. A source is the stroke
// itself, or a copy that has been thrown out at every one of its turns.
import ./plane { Circle }
import ./route { Route }
import ./stroke { Figure }

// A stroke that crosses the lace would be thrown out without end, and bury the picture in huge
// arcs. So ink wears out. This is how much is left after each number of throws, and then none is.
const strengths = [1.0, 1.0, 0.4, 0.16]

// `figure` is the stroke's position in the drawing. `is_outside` says which umbrellas this copy
// stays out of, and `disk` holds all of it, unless it passes too near a center to have one.
pub data Source { figure: Int, route: Route, is_outside: List<Bool>, disk: Circle? }

// It's false only if the middle of this copy's line stays out of the disk.
pub fn Source.may_enter(self, figures: [Figure], disk: Circle) -> Bool {
  before = @route.warp.undone().image(disk) else return true
  figures[@figure].span.enters(before)
}

pub fn strength_after(throws: Route) -> F64 { strengths[throws.depth] }

pub fn sources_of(figures: [Figure], rims: [Circle]) -> List<Source> {
  claim every source in result { source.route.follows(rims) }

  var found = List<Source>()
  for index, figure in figures { gather(index, figure, Route.direct(), rims, edit found) }
  found
}

// Adds the source that has this route, and those that are thrown out from it.
fn gather(index: Int, figure: Figure, route: Route, rims: [Circle], edit found: List<Source>) {
  proved require route.follows(rims) and every source in found { source.route.follows(rims) }
  claim every source in found { source.route.follows(rims) }

  var is_outside = List.filled(rims.size, false)
  for umbrella, rim in rims {
    onward = route.then(Route.through(rims, umbrella)) else continue

    // Ink in this disk is what the route puts under the umbrella.
    under = route.warp.undone().image(rim)
      else panic("distant marks land well inside the last umbrella, and so clear of this one")
    if not figure.span.enters(under) {
      is_outside[umbrella] = true
    } else if onward.depth < strengths.size {
      gather(index, figure, onward, rims, edit found)
    }
  }

  found.push(Source { figure: index, route, is_outside, disk: route.warp.image(figure.span.disk) })
}
