// The drag that's under way: who has the tool down, where that is, and each way that it can end.
// The open design doesn't change until the drag is released.
import ./design { Design }
import ./frame { Frame }
import ./gesture { Gesture, Grip, Touch }
import ./look
import ./plane { Point }
import ./selection
import ./studio

// The square hasn't jumped if it moves under the tool by less than this many pixels.
const least_jump = 0.01

// Who has the tool, and where it is on the stage. The keyboard's stays in the middle, whatever the
// window's size.
pub type Holder = keys | pointer(id: Int, is_finger: Bool, pixel: Point)

fn Holder.point_in(self, frame: Frame) -> Point {
  if self is :pointer(_, _, pixel) { frame.to_square(pixel) } else { frame.center }
}

pub fn Holder.touch_in(self, frame: Frame) -> Touch { Touch(@point_in(frame), 1.0 / frame.scale) }

data Drag { holder: Holder, gesture: Gesture }
var under_way: Drag? = none

pub live holder: Holder? = @under_way?.holder
pub live is_under_way = @under_way is not none
pub live is_by_keys = @holder is some(:keys)

// The open design as it looks now, partway through any drag. A new stroke isn't yet part of it.
pub live design: Design = @under_way?.gesture.design else studio.work.design
pub live wet_stroke = @under_way?.gesture.wet_stroke()
pub live grip: Grip? = @under_way?.gesture.grip()

// A pointer is the same one wherever it has moved to.
pub fn is_held_by(other: Holder) -> Bool {
  match (@holder, other) {
    (some(:keys), :keys) => true
    (some(:pointer(a, a_is_finger, _)), :pointer(b, b_is_finger, _)) =>
      (a, a_is_finger) == (b, b_is_finger)
    else => false
  }
}

// This selects the umbrella that it picks up, or else none.
pub fn begin(holder: Holder, frame: Frame) {
  begun = Gesture.begin(studio.work.design, studio.kit_in_use, holder.touch_in(frame), look.depth)
  @under_way = begun.map(it => Drag { holder, gesture: it })
  selection.pick(@grip?.umbrella)
}

// Only the one who began a drag can steer it.
pub fn move(holder: Holder, frame: Frame) {
  if not is_held_by(holder) { return }
  depth = look.depth
  if edit @under_way is some(it) {
    it.holder = holder
    it.gesture.move_to(holder.touch_in(frame), depth)
  }
}

pub fn release() {
  finished = @under_way.take() else return
  studio.change(finished.gesture.finish())
}

// Leaves the design as it was before the drag.
pub fn cancel() { @under_way = none }

// Ends a drag that the person didn't mean to end.
pub fn interrupt() {
  if @under_way is some(it) and it.gesture.outlasts_interruption() { release() } else { cancel() }
}

// If this change of view would take the square from under the tool, the drag ends where it is.
pub fn release_before_jump(before: Frame, after: Frame) {
  tool = @holder else return
  shift = tool.point_in(before).distance_to(tool.point_in(after))
  if shift * after.scale >= least_jump { release() }
}
