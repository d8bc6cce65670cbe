import json
import ./model { circle }

// Whether a second umbrella is accepted beside one of radius 100 at the origin. It has to be the
// same whether that's added, moved there or read from storage.
fn accepts(rim: Circle) -> Bool {
  (first, second) = (Umbrella { rim: circle(0.0, 0.0, 100.0), hue: 0 }, Umbrella { rim, hue: 1 })
  var added = Layout()
  expect added.add(first)
  var moved = copy added
  expect moved.add(Umbrella { rim: circle(5000.0, 0.0, 100.0), hue: 1 })
  is_accepted = added.add(second)
  expect moved.place(1, rim) == is_accepted
  text = "\{\"umbrellas\":[{json.encode(first)},{json.encode(second)}]}"
  stored = json.try_decode<Layout>(text)
  expect stored == if is_accepted { some(added) } else { none }
  is_accepted
}

test "umbrellas may touch, but not overlap by more than a millionth of a unit" {
  expect accepts(circle(90.0, 120.0, 50.0)) and accepts(circle(90.0, 120.0, 50.0000009))
  expect not accepts(circle(90.0, 120.0, 50.0000011))

  // One may not be inside the other, or round it.
  expect not accepts(circle(10.0, 0.0, 30.0)) and not accepts(circle(0.0, 0.0, 300.0))
}

test "an umbrella's size and place are limited" {
  expect accepts(circle(2000.0, 0.0, 24.0)) and not accepts(circle(2000.0, 0.0, 23.9))
  expect accepts(circle(2000.0, 0.0, 900.0)) and not accepts(circle(2000.0, 0.0, 900.1))
  expect accepts(circle(20_000.0, -20_000.0, 50.0))
  expect not accepts(circle(-20_000.1, 0.0, 50.0)) and not accepts(circle(0.0, -20_000.1, 50.0))
}
