// The designs that there are to start from.
import math { pi }
import ./design { Design }
import ./layout { Layout }
import ./plane { Circle, Point }
import ./snap
import ./stroke { Ink, Stroke, Trail, ring }

// Five umbrellas touch in a ring, round a sixth.
pub fn courtyard() -> Design {
  rims = wreath(5, 318.0)
  var strokes = List<Stroke>()
  for i, heading in gaps(5) {
    (a, b) = (rims[i], rims[(i + 1) % 5])
    bead = Circle { center: Point.around(heading) * 129.0, radius: 42.0 }
    strokes.push(stroke(ring(bead), :rain, 3.0))
    strokes.push(stroke(spiral(bead.center, 31.0, heading), :orchid, 3.0))
    strokes.push(stroke(spiral(Point.around(heading) * 412.0, 58.0, heading), :lamplight, 4.0))
    strokes.push(stroke(arch(a, b, 0.185, 0.47), :poppy, 3.5))
  }

  design_of(rims + [disk(0.0, 0.0, 72.0)], strokes)
}

fn design_of(rims: [Circle], strokes: [Stroke]) -> Design {
  var layout = Layout()
  for rim in rims { snap.open(edit layout, rim) }
  Design { layout, strokes: strokes.map(it => Frozen.of(it)) }
}

fn stroke(take points: Trail, ink: Ink, width: F64) -> Stroke { Stroke { points, ink, width } }
fn disk(x: F64, y: F64, radius: F64) -> Circle { Circle { center: Point { x, y }, radius } }

// Equal umbrellas that touch their neighbors, starting from the top.
fn wreath(count: Size, distance: F64) -> List<Circle> {
  radius = distance * (pi / F64(count)).sin()
  List.filled_by(count, i => {
    Circle { center: Point.around(F64(i) / F64(count) - 0.25) * distance, radius }
  })
}

// A curl that unwinds from its center, and ends at `heading`, which is in turns.
fn spiral(center: Point, radius: F64, heading: F64) -> Trail {
  List.filled_by(61, i => {
    share = F64(i) / 60.0
    center + Point.around(heading + (share - 1.0) * 2.5) * (radius * (0.06 + 0.94 * share.pow(1.4)))
  })
}

// The headings of the gaps between the umbrellas of a wreath.
fn gaps(count: Size) -> List<F64> {
  List.filled_by(count, i => (F64(i) + 0.5) / F64(count) - 0.25)
}

// A round arch from rim to rim, over the gap between two umbrellas, on the left of a to b. Each
// foot is `turns` round from the gap, and the arch is `sweep` of a whole circle.
fn arch(a: Circle, b: Circle, turns: F64, sweep: F64) -> Trail {
  across = (b.center - a.center) / a.center.distance_to(b.center)
  from = a.center + across.times(Point.around(-turns)) * a.radius
  to = b.center - across.times(Point.around(turns)) * b.radius
  spoke = (to - from).over(Point.around(sweep) - Point { x: 1.0 })
  List.filled_by(33, i => from - spoke + spoke.times(Point.around(sweep * F64(i) / 32.0)))
}
