// The colors of the picture, as CSS.
import json { Json }
import ./stroke { Ink }

// The lightnesses are from 0 to 1, as in oklch(), and `glow` is the opacity of the lace's glow.
pub table Sky | pavement: F64 | canopy: F64 | ink: F64 | glow: F64 {
  night       | 0.23          | 0.27        | 0.80     | 0.85
  day         | 0.94          | 0.96        | 0.55     | 0.0
}

pub Sky is Json

// The color of a copy that has been reflected `depth` times.
pub fn Sky.ink_color(self, ink: Ink, depth: Int) -> Text {
  hue = ink.hue + ink.drift * F64(depth) / (F64(depth) + 3.0)
  oklch(@ink, ink.chroma, hue.round())
}

pub fn oklch(lightness: F64, chroma: F64, hue: F64, opacity: F64 = 1.0) -> Text {
  "oklch({lightness} {chroma} {hue} / {opacity})"
}
