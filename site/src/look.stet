// How the square is shown: the weather, the depth, and whether the umbrellas are hidden. It isn't
// part of the design, so Undo leaves it alone.
import json { Json }
import storage
import ./colors { Sky }
import ./depth { Depth }

data Look is Json {
  sky: Sky = :night,
  shows_umbrellas: Bool = true,
  is_raining: Bool = true,
  depth: Depth = :all,
}

live slot = storage.slot("look", Look {})

pub live sky = @slot.value.sky
pub live shows_umbrellas = @slot.value.shows_umbrellas
pub live is_raining = @slot.value.is_raining
pub live depth = @slot.value.depth

pub fn toggle_daylight() {
  @slot.change(it => it.sky = if it.sky == :day { :night } else { :day })
}

pub fn toggle_rain() { @slot.change(it => it.is_raining = not it.is_raining) }
pub fn show_umbrellas(are_shown: Bool) { @slot.change(it => it.shows_umbrellas = are_shown) }

pub fn choose_depth(chosen: Depth) { @slot.change(it => it.depth = chosen) }
