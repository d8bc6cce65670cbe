// The sizes that a poster comes in.

// The sides are in pixels, at 300 to the inch.
pub table Paper   | label: Str   | short_side: Int | long_side: Int {
  a4              | "A4"         | 2480            | 3508
  a3              | "A3"         | 3508            | 4961
  a2              | "A2"         | 4961            | 7016
  inches_18_by_24 | "18 × 24 in" | 5400            | 7200
}

pub table Shape | label: Str {
  portrait      | "Portrait"
  landscape     | "Landscape"
  square        | "Square"
}

// The width and the height, in pixels.
pub fn Paper.pixels(self, shape: Shape) -> (Int, Int) {
  match shape {
    :portrait => (@short_side, @long_side)
    :landscape => (@long_side, @short_side)
    :square => (@short_side, @short_side)
  }
}
