// The sentence that says what can be done next.
import ./design { Design }
import ./gesture { Kit }

pub fn hint(design: Design, kit: Kit) -> Str {
  match kit.tool {
    :hand => "Drag to look around. Scroll or pinch to zoom into the lace."
    :eraser => "Rub a stroke, or any reflection of it, to erase that stroke."
    _ if design.layout.umbrellas.is_empty() =>
      "There's nothing to reflect in. Add an umbrella, or pick a pattern."
    :pen if kit.is_pinned =>
      "The umbrellas stay put, so you can draw anywhere. Try going through a center."
    :ring if kit.is_pinned => "The umbrellas stay put, so you can drag out a ring from anywhere."
    :pen => "Draw between the umbrellas. Drag one to move it, or drag its rim to resize it."
    :ring => "Drag out a ring from its center. Fit it between two rims for a string of pearls."
  }
}
