// How the square is shown. It isn't part of the design, so Undo leaves it alone.
import json { Json }
import storage
import ./colors { Sky }
import ./depth { Depth }

data Look is Json {
  sky: Sky = :night,
  shows_umbrellas: Bool = true,
  is_raining: Bool = true,
  depth: Depth = :all,
}

live look = storage.slot("look", Look {})

pub live sky = @look.value.sky
pub live shows_umbrellas = @look.value.shows_umbrellas
pub live is_raining = @look.value.is_raining
pub live depth = @look.value.depth

pub fn toggle_daylight() {
  @look.change(it => it.sky = if it.sky == :day { :night } else { :day })
}

pub fn toggle_rain() { @look.change(it => it.is_raining = not it.is_raining) }
pub fn show_umbrellas(are_shown: Bool) { @look.change(it => it.shows_umbrellas = are_shown) }

pub fn choose_depth(chosen: Depth) { @look.change(it => it.depth = chosen) }
