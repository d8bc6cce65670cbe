// How many times a copy may have been reflected, and still be drawn.
import json { Json }

pub type Level = Int where 1 <= it <= 8
pub type Depth = up_to(Level) | all

pub Depth is Json

pub fn Depth.allows(self, reflections: Int) -> Bool {
  match self {
    :up_to(most) => reflections <= most
    :all => true
  }
}
