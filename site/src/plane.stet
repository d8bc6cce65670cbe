// Points, circles and rectangles in the plane, with y pointing down.
import json { Json }
import math { tau }

pub data Point is Json { x: F64 = 0.0, y: F64 = 0.0 }
pub Point is vector

// The point that's one unit from the origin, `turns` of the way round from the right.
pub fn Point.around(turns: F64) -> Point {
  Point { x: (turns * tau).cos(), y: (turns * tau).sin() }
}

pub fn Point.dot(self, other: Point) -> F64 { @x * other.x + @y * other.y }
pub fn Point.length(self) -> F64 { (@x * @x + @y * @y).sqrt() }
pub fn Point.halfway_to(self, other: Point) -> Point { (self + other) * 0.5 }

pub fn Point.distance_to(self, other: Point) -> F64 {
  across = @x - other.x
  down = @y - other.y
  (across * across + down * down).sqrt()
}

// The point that's `distance` from this one in the direction of `goal`, or else to its right.
pub fn Point.toward(self, goal: Point, distance: F64) -> Point {
  apart = @distance_to(goal)
  direction = if apart > 1e-9 { (goal - self) / apart } else { Point { x: 1.0 } }
  self + direction * distance
}

pub fn Point.distance_to_segment(self, from: Point, to: Point) -> F64 {
  @distance_to(from + (to - from) * @share_along(from, to))
}

// How far along a segment its nearest point to this one is, from 0 to 1.
pub fn Point.share_along(self, from: Point, to: Point) -> F64 {
  along = to - from
  if along.dot(along) == 0.0 { return 0.0 }
  ((self - from).dot(along) / along.dot(along)).clamp(0.0, 1.0)
}

// The nearest point that's no further than `reach` from the origin, either way.
pub fn Point.held_within(self, reach: F64) -> Point {
  Point { x: @x.clamp(-reach, reach), y: @y.clamp(-reach, reach) }
}

// These three treat a point as the complex number x + iy.
pub fn Point.conjugate(self) -> Point { Point { x: @x, y: -@y } }

pub fn Point.times(self, other: Point) -> Point {
  Point { x: @x * other.x - @y * other.y, y: @x * other.y + @y * other.x }
}

pub fn Point.over(self, other: Point) -> Point { @times(other.conjugate()) / other.dot(other) }

pub data Circle is Json { center: Point, radius: F64 }

pub fn Circle.holds(self, point: Point) -> Bool { @center.distance_to(point) <= @radius }

// Where a line toward a point that's beyond the rim is first outside the circle.
pub fn Circle.exit(self, from: Point, to: Point) -> Point {
  if not @holds(from) { return from }
  offset = from - @center
  lead = offset.dot(from.toward(to, 1.0) - from)
  from.toward(to, max(lead * lead + @radius * @radius - offset.dot(offset), 0.0).sqrt() - lead)
}

// How far apart the two rims are. It's negative if the circles overlap.
pub fn Circle.gap_to(self, other: Circle) -> F64 {
  @center.distance_to(other.center) - (@radius + other.radius)
}

pub fn Circle.grown_by(self, margin: F64) -> Circle { Circle { ..self, radius: @radius + margin } }

// The smallest circle that holds both of these.
pub fn Circle.with_room_for(self, other: Circle) -> Circle {
  apart = @center.distance_to(other.center)
  if apart + other.radius <= @radius { return self }
  if apart + @radius <= other.radius { return other }
  radius = (apart + @radius + other.radius) / 2.0
  Circle { center: @center + (other.center - @center) * ((radius - @radius) / apart), radius }
}

// A circle that holds all the points, though it may not be the smallest.
pub fn Circle.round(points: [Point]) -> Circle {
  require not points.is_empty()

  var bounds = Bounds.at(points[0])
  for point in points { bounds.cover(point) }
  center = bounds.center()
  Circle { center, radius: points.map(point => point.distance_to(center)).max() else 0.0 }
}

// An upright rectangle.
pub data Bounds { left: F64, top: F64, right: F64, bottom: F64 }

pub fn Bounds.at(point: Point) -> Bounds {
  Bounds { left: point.x, top: point.y, right: point.x, bottom: point.y }
}

// It holds nothing, and its sides are negative, until it has covered a point.
pub fn Bounds.empty() -> Bounds {
  far = F64.infinity()
  Bounds { left: far, top: far, right: -far, bottom: -far }
}

pub fn Bounds.width(self) -> F64 { @right - @left }
pub fn Bounds.height(self) -> F64 { @bottom - @top }

pub fn Bounds.center(self) -> Point {
  Point { x: (@left + @right) / 2.0, y: (@top + @bottom) / 2.0 }
}

pub fn Bounds.grown_by(self, margin: F64) -> Bounds {
  Bounds {
    left: @left - margin,
    top: @top - margin,
    right: @right + margin,
    bottom: @bottom + margin,
  }
}

pub fn Bounds.holds(self, point: Point) -> Bool {
  @left <= point.x <= @right and @top <= point.y <= @bottom
}

// Grows just enough to hold the point.
pub fn Bounds.cover(edit self, point: Point) {
  @left = min(@left, point.x)
  @top = min(@top, point.y)
  @right = max(@right, point.x)
  @bottom = max(@bottom, point.y)
}
