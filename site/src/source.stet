// Finds the copies of a stroke from which all of its other copies shrink.
//
// A mirror shrinks whatever is outside it, but throws out and magnifies any ink that's under it.
// That ink may land under another umbrella, and be thrown out again. A source is the stroke itself,
// or a copy with some ink that has been thrown out at every one of its turns.
import ./plane { Circle }
import ./route { Route }
import ./stroke { Figure, Span }

// Ink that crosses the lace would be thrown out without end, and bury the picture in huge arcs. So
// it wears out. This is how much is left after each number of throws, and then none is.
const strengths = [1.0, 1.0, 0.4, 0.16]

// A stroke that ends on a rim may be under it by rounding, so this share of the radius is left out.
const fringe = 1e-9

// A length of a stroke, all of which was thrown at these first turns of its copy, and at no others.
pub data Strand { span: Span, throws: Route }

// All of a stroke, as it was drawn.
pub fn Strand.whole(figure: Figure) -> Strand {
  Strand { span: figure.span, throws: Route.direct() }
}

// `figure` is the stroke's position in the drawing, and `strands` are in order along it. `shrunk`
// has the strands that each umbrella reflects into itself, which is none where it makes another
// source instead. `disk` holds all of this copy, unless it passes too near a center to have one.
pub data Source {
  figure: Int,
  route: Route,
  strands: Frozen<List<Strand>>,
  shrunk: List<Frozen<List<Strand>>?>,
  disk: Circle?,
  // How many of its turns have shrunk some of its ink, and so count toward the length of a chain.
  links: Int,
}

// It's false only if the middle of this copy's line stays out of the disk.
pub fn Source.may_enter(self, figures: [Figure], disk: Circle) -> Bool {
  before = @route.warp.undone().image(disk) else return true
  figures[@figure].span.enters(before)
}

// The ink of this source's copy in a pocket, if it has one there. The stroke itself isn't a copy.
pub fn Source.strands_in(self, pocket: Route) -> Frozen<List<Strand>>? {
  if pocket.first is some(umbrella) { return @shrunk[umbrella] }
  if @route.depth == 0 { none } else { @strands }
}

pub fn strength_after(throws: Route) -> F64 { strengths[throws.depth] }

pub fn sources_of(figures: [Figure], rims: [Circle]) -> List<Source> {
  claim every source in result { source.route.follows(rims) }

  var found = List<Source>()
  for index, figure in figures {
    whole = Frozen.of<List<Strand>>([Strand.whole(figure)])
    gather(index, figure, Route.direct(), whole, rims, edit found)
  }

  found
}

// Adds the source that has this route, and those that are thrown out from it.
fn gather(
  index: Int,
  figure: Figure,
  route: Route,
  strands: Frozen<List<Strand>>,
  rims: [Circle],
  edit found: List<Source>,
) {
  proved require route.follows(rims) and every source in found { source.route.follows(rims) }
  claim every source in found { source.route.follows(rims) }

  var shrunk = List.filled<Frozen<List<Strand>>?>(rims.size, none)
  for umbrella, rim in rims {
    onward = route.then(Route.through(rims, umbrella)) else continue

    // Ink in this disk is what the route puts under the umbrella.
    under = route.warp.undone().image(rim.grown_by(-fringe * rim.radius))
      else panic("distant marks land well inside the last umbrella, and so clear of this one")
    if not figure.span.enters(under) {
      shrunk[umbrella] = strands
      continue
    }

    left = Frozen.of(thrown_from(under, strands.value, onward))
    if onward.depth < strengths.size {
      gather(index, figure, onward, left, rims, edit found)
    } else if not left.value.is_empty() {
      // All that this umbrella would throw is gone, so what's left only shrinks.
      shrunk[umbrella] = left
    }
  }

  disk = route.warp.image(figure.span.disk)
  least_throws = strands.value.map(strand => strand.throws.depth).min()
    else panic("no ink is gone before the fourth throw")
  links = route.depth - least_throws
  found.push(Source { figure: index, route, strands, shrunk, disk, links })
}

// What's left of some strands when the last turn of `onward` throws the ink that's in this disk.
fn thrown_from(under: Circle, strands: [Strand], onward: Route) -> List<Strand> {
  var left = List<Strand>()
  for strand in strands {
    // Ink that has once been shrunk is inside the last umbrella, and so under no other.
    if strand.throws.depth < onward.depth - 1 {
      left.push(strand)
      continue
    }

    for piece in take strand.span.cut_by(under) {
      throws = if piece.is_inside { onward } else { strand.throws }
      if throws.depth < strengths.size { left.push(Strand { span: piece.span, throws }) }
    }
  }

  left
}
