import ./layout { Umbrella }
import ./model { at, circle }

test "the whole design, as a poster frames it, is its umbrellas and its strokes" {
  var layout = Layout()
  layout.add(Umbrella { rim: circle(0.0, 0.0, 100.0), hue: 0 })
  stroke = Stroke { points: [at(150.0, 20.0), at(700.0, -300.0)], ink: :rain, width: 4.0 }
  expect Design { layout, strokes: [Frozen.of(stroke)] }.bounds()
    == Bounds { left: -100.0, top: -300.0, right: 700.0, bottom: 100.0 }
}
