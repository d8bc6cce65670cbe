// Builds the designs and the scenes that tests start from.
import ./design { Design }
import ./frame { Frame }
import ./layout { Layout, Umbrella }
import ./model { circle }
import ./plane { Circle, Point }
import ./snap
import ./stroke { Ink, Stroke, Trail, Width, figures_of, ring }
import ./weaver { Curl, Scene, Weaver }

// A page that opens with these in view shows from -500 to 500 across, and a little more.
pub const two_rims: List<Circle> = [circle(-300.0, 0.0, 200.0), circle(350.0, 0.0, 150.0)]

// These touch at the origin.
pub const equal_pair: List<Circle> = [circle(-200.0, 0.0, 200.0), circle(200.0, 0.0, 200.0)]

// The origin of the square is at the pixel (500, 400).
pub const whole_square = Frame { center: Point {}, scale: 1.0, width: 1000.0, height: 800.0 }

// The umbrellas stand just where they're listed, and the first is red.
pub fn design_of(
  rims: [Circle],
  trails: [Trail] = [],
  width: Width = 3.5,
  ink: Ink = :rain,
) -> Design {
  var layout = Layout()
  for i, rim in rims { expect layout.add(Umbrella { rim, hue: 100 * i }) }
  Design { layout, strokes: trails.map(points => Frozen.of(Stroke { points, ink, width })) }
}

pub fn pair_with(drawn: Circle) -> Design { design_of(equal_pair, [ring(drawn)], ink: :mint) }

// Each umbrella stands as near to where it's listed as the ones before it allow.
pub fn crowd_of(rims: [Circle]) -> Layout {
  var layout = Layout()
  for rim in rims { snap.open(edit layout, rim) }
  layout
}

// The strokes are hairlines, unless they're given a width. The rims needn't make a layout.
pub fn scene_of(
  rims: [Circle],
  trails: [Trail],
  frame: Frame = whole_square,
  width: Width = 0.01,
) -> Scene {
  figures = figures_of(design_of([], trails, width: width).strokes)
  Scene { figures, rims, frame, depth: :all }
}

pub fn woven(scene: Scene, budget: Size = 1_000_000, effort: Int = 500) -> List<Curl> {
  var weaver = Weaver(scene, budget), curls = List<Curl>()
  while not weaver.is_done() { curls.append(weaver.advance(effort)) }
  curls
}

// The copies that a budget pays for, in a picture of this size that shows the whole design.
pub fn lace_of(design: Design, width: F64, height: F64, budget: Size) -> List<Curl> {
  frame = Frame.round(design.bounds(), width, height)
  figures = figures_of(design.strokes)
  woven(Scene { figures, rims: design.layout.rims(), frame, depth: :all }, budget: budget)
}
