// Tests of which ink wears out, and of the ink beside it that mustn't.
import ./eraser { stroke_at }
import ./frame { Frame }
import ./model { at, circle, turns_of }
import ./plane { Circle, Point }
import ./stroke { Figure, Stroke, Trail }
import ./trace { Dash }
import ./weaver { Curl, Scene, Weaver }

const picture = Frame { center: Point {}, scale: 1.0, width: 1000.0, height: 800.0 }

// These touch at the origin, and the stroke runs through there from pavement to pavement.
const touching = [circle(-200.0, 0.0, 200.0), circle(200.0, 0.0, 200.0)]
const crossing: Trail = [at(-100.0, -300.0), at(100.0, 300.0)]

fn scene_of(points: Trail, rims: [Circle], width: F64 = 3.5, frame: Frame = picture) -> Scene {
  Scene { figures: Frozen.of([Figure.of(Stroke { points, ink: :rain, width })]), rims, frame }
}

fn woven(scene: Scene, budget: Size = 200_000) -> List<Curl> {
  var weaver = Weaver(scene, budget)
  weaver.advance(Int.max_value())
}

// A dash may stray from the true curve by a quarter of a pixel.
fn passes(dash: Dash, pixel: Point) -> Bool {
  pixel.distance_to_segment(dash.from.center, dash.to.center) <= 0.26
}

test "a stroke that crosses a point of contact has the chains of its ends on the pavement" {
  curls = woven(scene_of(crossing, touching))
  for (depth, end) in [(4, at(46.7, 6.7)), (6, at(32.0, 3.1)), (10, at(19.5, 1.1))] {
    dashes = curls.filter(it => it.route.depth == depth).flat_map(it => it.dashes)
    for side in [1.0, -1.0] {
      expect dashes.any(it => passes(it, picture.to_pixel(end * side)))
    }
  }
}

test "each copy of that stroke's end, drawn alone, is in the whole stroke's, as wide and as strong" {
  width = each(3.5, 40.0)
  alone = woven(scene_of([at(50.0, 150.0), at(100.0, 300.0)], touching, width: width))
  whole = woven(scene_of(crossing, touching, width: width)).filter(it => it.route.depth < 40)
  expect alone.size == 55
  for curl in alone {
    turns = turns_of(curl.route, touching)
    dashes = whole.filter(it => turns_of(it.route, touching) == turns).flat_map(it => it.dashes)

    // The two are cut into different dashes, whose tapers are straight.
    for nib in curl.dashes.flat_map(it => [it.from, it.to]) {
      expect dashes.any(it => {
        passes(it, nib.center) and max(it.from.radius, it.to.radius) >= nib.radius * 0.98
      })
    }
  }
}

test "the eraser finds that stroke by a link of its chain" {
  expect stroke_at(scene_of(crossing, touching).figures, touching, at(46.7, 6.7), 1.0) == 0
}
