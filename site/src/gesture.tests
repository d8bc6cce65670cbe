import json
import ./model { at }
import ./patterns { Pattern }

// Most places are among the umbrellas, and a few are far off the square.
data Place { x: i8, y: i8, is_far: Bool }
type Places = List<Place> where 1 <= it.size <= 5

fn touch_at(place: Place, pixel: F64) -> Touch {
  Touch(at(F64(place.x), F64(place.y)) * if place.is_far { 1000.0 } else { 4.0 }, pixel)
}

test "any drag, at any zoom, leaves a design that can be saved and read back" (
  places: Places,
  nib: Nib,
  is_ring: Bool,
  is_pinned: Bool,
) {
  pixel = each(20.0, 1.0, 1.0 / 300.0)
  kit = Kit { tool: if is_ring { :ring } else { :pen }, nib, is_pinned }
  before = Pattern.blank.design()
  var drag = Gesture.begin(before, kit, touch_at(places[0], pixel)) else panic("this tool draws")
  for place in places[1..] { drag.move_to(touch_at(place, pixel)) }
  after = drag.finish()
  expect json.try_decode<Design>(json.encode(after)) == after

  // It adds one stroke or moves an umbrella, and never does both.
  if drag.grip() is none {
    expect after.strokes.size == 1 and after.layout == before.layout
  } else {
    expect after.strokes.is_empty() and after.layout.umbrellas.size == 4
  }
}
