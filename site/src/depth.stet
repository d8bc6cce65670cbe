// How many times a copy may have been reflected, and still be drawn.
import json { Json }

pub type Level = Int where 1 <= it <= 8
pub type Depth = up_to(Level) | all

pub Depth is Json

pub fn Depth.allows(self, reflections: Int) -> Bool {
  match self {
    :up_to(most) => reflections <= most
    :all => true
  }
}

// The depths have an order, in which All comes ninth.
pub const last_notch = 9
pub type Notch = Int where 1 <= it <= last_notch

pub fn Depth.at(notch: Notch) -> Depth {
  claim result.notch() == notch

  if Level.of(notch) is some(most) { :up_to(most) } else { :all }
}

pub fn Depth.notch(self) -> Notch {
  if self is :up_to(most) { most } else { last_notch }
}

// At either end, it stays where it is.
pub fn Depth.stepped(self, steps: Int) -> Depth {
  claim if self is :up_to(most) and 1 <= most + steps <= 8 {
    result is :up_to(next) and next == most + steps
  }

  claim if steps == 1 and self is :up_to(8) | :all { result == :all }
  claim if steps == -1 and self == :all { result == :up_to(8) }
  claim if steps == -1 and self == :up_to(1) { result == self }

  Depth.at((@notch() + steps).clamp(1, last_notch))
}

pub fn Depth.label(self) -> Text {
  if self is :up_to(most) { "{most}" } else { "All" }
}
