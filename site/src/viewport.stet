// Which part of the square is on the screen.
import ./frame { Frame }
import ./layout { greatest_radius, least_radius }
import ./plane { Bounds, Circle }

// In CSS pixels. It's none until the stage has been measured.
pub var frame: Frame? = none

// A canvas has this many pixels to each CSS pixel.
pub var pixel_ratio = 1.0

// Follows the stage's size. The first time, it shows all of `subject`, and after that it keeps the
// same part of the square across the stage's shorter side.
pub fn resize(width: F64, height: F64, device_ratio: F64, subject: Bounds) {
  if min(width, height) < 1.0 { return }
  @pixel_ratio = device_ratio.clamp(1.0, 2.0)
  @frame = match @frame {
    some(before) => before.resized(width, height)
    none => Frame.round(subject, width, height)
  }
}

// A comfortable size and place for a new umbrella, in the middle of the screen.
pub fn place_for_umbrella() -> Circle? {
  shown = try @frame
  radius = 0.13 * min(shown.width, shown.height) / shown.scale
  Circle { center: shown.center, radius: radius.clamp(least_radius, greatest_radius) }
}
