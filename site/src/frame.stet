// The part of the square that a picture shows.
import ./plane { Bounds, Circle, Point }

// The picture is `width` by `height` pixels. `center` is the point of the square that's in its
// middle, and each of the square's units is `scale` pixels long.
pub data Frame { center: Point, scale: F64, width: F64, height: F64 }

pub fn Frame.to_pixel(self, point: Point) -> Point {
  Point {
    x: (point.x - @center.x) * @scale + @width / 2.0,
    y: (point.y - @center.y) * @scale + @height / 2.0,
  }
}

pub fn Frame.to_square(self, pixel: Point) -> Point {
  @center + (pixel - Point { x: @width, y: @height } / 2.0) / @scale
}

pub fn Frame.has_pixel(self, pixel: Point) -> Bool {
  0.0 <= pixel.x <= @width and 0.0 <= pixel.y <= @height
}

// Whether any of the disk is in the picture.
pub fn Frame.shows(self, disk: Circle) -> Bool {
  across = max((disk.center.x - @center.x).abs() - @width / 2.0 / @scale, 0.0)
  down = max((disk.center.y - @center.y).abs() - @height / 2.0 / @scale, 0.0)
  across * across + down * down <= disk.radius * disk.radius
}

// The frame that shows all of a box, with a little room round it.
pub fn Frame.round(bounds: Bounds, width: F64, height: F64) -> Frame {
  scale = 0.92 * min(width / max(bounds.width(), 1.0), height / max(bounds.height(), 1.0))
  Frame { center: bounds.center(), scale, width, height }
}

// The same view in a picture that has `ratio` times as many pixels each way.
pub fn Frame.enlarged(self, ratio: F64) -> Frame {
  (width, height) = ((@width * ratio).round(), (@height * ratio).round())
  Frame { center: @center, scale: @scale * ratio, width, height }
}

// A picture of another shape, which shows the same length of the square across its shorter side.
pub fn Frame.resized(self, width: F64, height: F64) -> Frame {
  Frame {
    center: @center,
    scale: @scale * min(width, height) / min(@width, @height),
    width,
    height,
  }
}
