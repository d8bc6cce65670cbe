// Which part of the square is on the screen.
import extra/gestures { Motion }
import ./drag
import ./frame { Frame }
import ./layout { greatest_radius, least_radius, square_reach }
import ./look
import ./plane { Circle, Point }

// In pixels to each of the square's units.
const least_scale = 0.05
const greatest_scale = 300.0

// The tally and the zoom buttons lie over this many pixels of the stage's two right-hand corners.
const covered_corner = Point { x: 140.0, y: 44.0 }

// The tally is this much wider when it names a depth.
const depth_words = 75.0

// In CSS pixels. It's none until the stage has been measured.
pub var frame: Frame? = none

// A canvas has this many pixels to each CSS pixel.
pub var pixel_ratio = 1.0

pub live can_zoom_in = @frame is some(shown) and shown.scale < greatest_scale

live whole_design = drag.design.bounds()

// Every change of view but `slide` ends here, so that none can drag a tool across the square.
fn show(next: Frame) {
  if @frame is some(before) { drag.release_before_jump(before, next) }
  @frame = next
}

// Follows the stage's size. The first time, it shows the whole design, and after that it keeps the
// same part of the square across the stage's shorter side.
pub fn resize(width: F64, height: F64, device_ratio: F64) {
  if min(width, height) < 1.0 { return }
  @pixel_ratio = device_ratio.clamp(1.0, 2.0)
  show(match @frame {
    some(before) => before.resized(width, height)
    none => fitted(width, height)
  })
}

fn fitted(width: F64, height: F64) -> Frame {
  whole = Frame.round(@whole_design, width, height)
  Frame { ..whole, scale: min(whole.scale, greatest_scale) }
}

// A stroke that's under way has no say in whether this is a jump. If it is one, the stroke joins
// the design before that's framed.
pub fn show_all() {
  shown = @frame else return
  drag.release_before_jump(shown, fitted(shown.width, shown.height))
  show(fitted(shown.width, shown.height))
}

// Pans and zooms, so that what was under the gesture stays under it.
pub fn follow(motion: Motion) { show(moved(@frame else return, motion)) }

// Slides the square by some pixels. This is how the arrows steer a tool, so a drag goes on.
pub fn slide(shift: Point) {
  @frame = moved(@frame else return, Motion { x: 0.0, y: 0.0, dx: shift.x, dy: shift.y })
}

fn moved(before: Frame, motion: Motion) -> Frame {
  held = before.to_square(Point { x: motion.x - motion.dx, y: motion.y - motion.dy })

  // A change of window can leave the scale beyond either limit, and it mustn't then jump back.
  (least, greatest) = (min(least_scale, before.scale), max(greatest_scale, before.scale))
  scale = (before.scale * motion.scale).clamp(least, greatest)
  slip = held - Frame { ..before, scale }.to_square(Point { x: motion.x, y: motion.y })
  Frame { ..before, scale, center: (before.center + slip).held_within(square_reach) }
}

// Zooms about the middle of the screen.
pub fn zoom(factor: F64) {
  shown = @frame else return
  follow(Motion { x: shown.width / 2.0, y: shown.height / 2.0, scale: factor })
}

// A comfortable size and place for a new umbrella, in the middle of the screen.
pub fn place_for_umbrella() -> Circle? {
  shown = try @frame
  radius = 0.13 * min(shown.width, shown.height) / shown.scale
  Circle { center: shown.center, radius: radius.clamp(least_radius, greatest_radius) }
}

// If any of the disk is hidden, this pulls back to show it, with the rest of the design.
pub fn bring_into_view(disk: Circle) {
  shown = @frame else return
  if is_in_full_view(disk, shown) { return }
  var wider = fitted(shown.width, shown.height)
  wider.scale = min(wider.scale, shown.scale)

  // On a tiny stage, no distance would get it out from under the buttons.
  for _ in 0..12 {
    if not is_in_full_view(disk, wider) { wider.scale *= 0.95 }
  }

  show(wider)
}

fn is_in_full_view(disk: Circle, shown: Frame) -> Bool {
  (center, radius) = (shown.to_pixel(disk.center), disk.radius * shown.scale)
  to_top_or_bottom = min(center.y, shown.height - center.y)
  from_right = shown.width - center.x
  tally = covered_corner + Point { x: if look.depth == :all { 0.0 } else { depth_words } }
  radius <= min(min(center.x, from_right), to_top_or_bottom)
    and radius <= distance_past(tally, Point { x: from_right, y: center.y })
    and radius <= distance_past(covered_corner, Point { x: from_right, y: shown.height - center.y })
}

// How far a point is from a box in a corner of the stage. Both are measured from that corner.
fn distance_past(box: Point, point: Point) -> F64 {
  Point { x: max(point.x - box.x, 0.0), y: max(point.y - box.y, 0.0) }.length()
}
