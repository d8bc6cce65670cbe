// Where the umbrellas stand. They may touch, but never overlap, which is what makes each
// reflection of a reflection fit inside the one before.
import json { Json }
import ./plane { Circle }

pub const most_umbrellas = 12
pub const least_radius = 24.0
pub const greatest_radius = 900.0

// Nothing is placed further than this from the middle of the square, either way.
pub const square_reach = 20_000.0

// Rims that are this close are touching. It only allows for rounding.
const hair = 1e-6

// `hue` is the color of the canopy, in degrees round the color wheel.
pub data Umbrella is Json { rim: Circle, hue: Int }

pub fn are_clear(a: Circle, b: Circle) -> Bool {
  // Rims that overlap by much over a millionth of a unit aren't clear, and any that touch are.
  spec across = a.center.x - b.center.x
  spec down = a.center.y - b.center.y
  spec apart = (across * across + down * down).sqrt()
  claim if is_in_bounds(a) and is_in_bounds(b) {
    if result { apart >= a.radius + b.radius - 1.001e-6 } else { apart < a.radius + b.radius }
  }

  a.gap_to(b) >= -hair
}

pub fn are_touching(a: Circle, b: Circle) -> Bool { a.gap_to(b).abs() <= hair }

pub fn is_in_bounds(rim: Circle) -> Bool {
  least_radius <= rim.radius <= greatest_radius
    and rim.center.x.abs() <= square_reach
    and rim.center.y.abs() <= square_reach
}

pub type Layout { pub readonly umbrellas: List<Umbrella> }
  claim @umbrellas.size <= most_umbrellas
  claim every umbrella in @umbrellas { is_in_bounds(umbrella.rim) }
  // No two umbrellas overlap.
  // allow(slow-guard): there are at most twelve.
  claim every later in 0..@umbrellas.size {
    every earlier in 0..later { are_clear(@umbrellas[earlier].rim, @umbrellas[later].rim) }
  }

pub Layout is Json

pub fn Layout.new() -> Layout { Layout { umbrellas: [] } }

pub fn Layout.rims(self) -> List<Circle> { @umbrellas.map(umbrella => umbrella.rim) }
pub fn Layout.is_full(self) -> Bool { @umbrellas.size == most_umbrellas }

// Returns false if there's no room for it there.
pub fn Layout.add(edit self, umbrella: Umbrella) -> ignorable Bool {
  spec is_free = every other in old @umbrellas { are_clear(other.rim, umbrella.rim) }
  claim result == (is_free and is_in_bounds(umbrella.rim) and not old @is_full())
  claim identical(@umbrellas, if result { old @umbrellas + [umbrella] } else { old @umbrellas })

  if @is_full() or not is_in_bounds(umbrella.rim) { return false }
  if not @umbrellas.all(other => are_clear(other.rim, umbrella.rim)) { return false }
  @umbrellas.push(umbrella)
  true
}

// Gives an umbrella a new rim. Returns false if there's no room for that.
pub fn Layout.place(edit self, index: Int, rim: Circle) -> ignorable Bool {
  require 0 <= index < @umbrellas.size
  spec is_free = every i, other in old @umbrellas {
    (i >= index or are_clear(other.rim, rim)) and (i <= index or are_clear(rim, other.rim))
  }

  claim result == (is_free and is_in_bounds(rim))
  claim if result { identical(@umbrellas[index].rim, rim) } else { identical(self, old self) }

  // The other umbrellas stay where they are.
  claim @umbrellas.size == old @umbrellas.size
  claim every i, other in old @umbrellas { i == index or identical(@umbrellas[i], other) }

  if not is_in_bounds(rim) { return false }
  for i, other in @umbrellas {
    if i < index and not are_clear(other.rim, rim) { return false }
    if i > index and not are_clear(rim, other.rim) { return false }
  }

  @umbrellas[index].rim = rim
  true
}

pub fn Layout.remove(edit self, index: Int) {
  require 0 <= index < @umbrellas.size
  claim identical(@umbrellas, (old @umbrellas)[..index] + (old @umbrellas)[index + 1..])

  _ = @umbrellas.remove(index)
}
