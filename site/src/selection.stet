// Which umbrella is selected, by its position in the layout.
import ./look

var picked: Int? = none

// An umbrella that can't be seen can't be moved or removed by accident.
pub live umbrella: Int? = if look.shows_umbrellas { @picked } else { none }

pub fn pick(index: Int?) { @picked = index }

// These two bring hidden umbrellas back, so that the choice can be seen.
pub fn show(index: Int) {
  @picked = index
  look.show_umbrellas(true)
}

pub fn show_next(count: Size) {
  if count > 0 { show(((@picked else -1) + 1) % count) }
}
