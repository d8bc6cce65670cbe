// The designs that there are to start from.
import ./design { Design }
import ./layout { Layout }
import ./names { Name }
import ./plane { Circle, Point }
import ./shapes { arch, disk, gaps, petal, rosette, spiral, wreath }
import ./snap
import ./stroke { Ink, Stroke, Trail, ring }

pub table Pattern | label: Str {
  courtyard       | "Courtyard"
  crossroads      | "Crossroads"
  rose_window     | "Rose window"
  procession      | "Procession"
  blank           | "Four umbrellas, no ink"
}

// What a design that starts from it is called.
pub fn Pattern.title(self) -> Name {
  if self == :blank { "Untitled" } else { @label }
}

pub fn Pattern.design(self) -> Design {
  match self {
    :courtyard => courtyard()
    :crossroads => crossroads()
    :rose_window => rose_window()
    :procession => procession()
    :blank => design_of(wreath(4, 300.0), [])
  }
}

// Five umbrellas touch in a ring, round a sixth.
fn courtyard() -> Design {
  rims = wreath(5, 318.0)
  var strokes = List<Stroke>()
  for i, heading in gaps(5) {
    (a, b) = (rims[i], rims[(i + 1) % 5])
    bead = Circle { center: Point.around(heading) * 129.0, radius: 42.0 }
    strokes.push(stroke(ring(bead), :rain, 3.0))
    strokes.push(stroke(spiral(bead.center, 31.0, heading), :orchid, 3.0))
    strokes.push(stroke(spiral(Point.around(heading) * 412.0, 58.0, heading), :lamplight, 4.0))
    strokes.push(stroke(arch(a, b, 0.185, 0.47), :poppy, 3.5))
  }

  design_of(rims + [disk(0.0, 0.0, 72.0)], strokes)
}

// Four umbrellas touch in a ring, so the flower between them tiles a disk.
fn crossroads() -> Design {
  rims = wreath(4, 300.0)
  var strokes: List<Stroke> = [stroke(ring(disk(0.0, 0.0, 87.0)), :rain, 3.0)]
  for i, heading in gaps(4) {
    (a, b) = (rims[i], rims[(i + 1) % 4])
    strokes.push(stroke(petal(heading, 6.0, 86.0, 44.0), :pearl, 2.5))
    strokes.push(
      stroke(ring(Circle { center: Point.around(heading) * 109.0, radius: 20.0 }), :mint, 2.5)
    )
    strokes.push(stroke(arch(a, b, 0.25, 0.5), :orchid, 4.0))
    strokes.push(stroke(arch(a, b, 0.19, 0.38), :poppy, 3.0))
    strokes.push(stroke(petal(heading, 330.0, 630.0, 150.0), :lamplight, 3.0))
  }

  design_of(rims, strokes)
}

// Six umbrellas round a seventh, and a ring round them all.
fn rose_window() -> Design {
  strokes = [
    stroke(rosette(6, 158.0, -22.0), :orchid, 3.5),
    stroke(rosette(6, 126.0, -14.0), :lamplight, 2.5),
    stroke(ring(disk(0.0, 0.0, 482.0)), :rain, 4.0),
  ]

  beads = gaps(6).map(heading => {
    stroke(ring(Circle { center: Point.around(heading) * 417.0, radius: 51.0 }), :mint, 3.0)
  })

  design_of(wreath(6, 320.0) + [disk(0.0, 0.0, 100.0)], strokes + beads)
}

// Two rows of umbrellas, with a curl in each of the gaps between them.
fn procession() -> Design {
  var rims = List<Circle>(), strokes = List<Stroke>()
  for x in [-450.0, -150.0, 150.0, 450.0] {
    rims.extend([disk(x, -150.0, 150.0), disk(x, 150.0, 150.0)])
  }

  for (x, ink) in [(-300.0, Ink.poppy), (0.0, Ink.lamplight), (300.0, Ink.mint)] {
    strokes.push(stroke(ring(disk(x, 0.0, 61.0)), ink, 3.0))
    strokes.push(stroke(spiral(Point { x }, 50.0, x / 900.0), :pearl, 2.5))
    for y in [-1.0, 1.0] {
      strokes.push(stroke(ring(disk(x, y * 310.0, 68.0)), :rain, 3.5))
      strokes.push(stroke(spiral(Point { x, y: y * 310.0 }, 56.0, y / 4.0), :orchid, 3.0))
    }
  }

  design_of(rims, strokes)
}

fn design_of(rims: [Circle], strokes: [Stroke]) -> Design {
  var layout = Layout()
  for rim in rims { snap.open(edit layout, rim) }
  Design { layout, strokes: strokes.map(it => Frozen.of(it)) }
}

fn stroke(take points: Trail, ink: Ink, width: F64) -> Stroke { Stroke { points, ink, width } }
