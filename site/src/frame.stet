// The part of the square that a picture shows.
import ./plane { Circle, Point }

// The picture is `width` by `height` pixels. `center` is the point of the square that's in its
// middle, and each of the square's units is `scale` pixels long.
pub data Frame { center: Point, scale: F64, width: F64, height: F64 }

pub fn Frame.to_pixel(self, point: Point) -> Point {
  Point {
    x: (point.x - @center.x) * @scale + @width / 2.0,
    y: (point.y - @center.y) * @scale + @height / 2.0,
  }
}

pub fn Frame.to_square(self, pixel: Point) -> Point {
  @center + (pixel - Point { x: @width, y: @height } / 2.0) / @scale
}

// Whether any of the disk is in the picture.
pub fn Frame.shows(self, disk: Circle) -> Bool {
  across = max((disk.center.x - @center.x).abs() - @width / 2.0 / @scale, 0.0)
  down = max((disk.center.y - @center.y).abs() - @height / 2.0 / @scale, 0.0)
  across * across + down * down <= disk.radius * disk.radius
}
