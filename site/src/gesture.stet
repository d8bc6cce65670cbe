// What a press, a drag and a release do to a design.
import ./depth { Depth }
import ./design { Design }
import ./eraser { Rubbing }
import ./layout { Layout, square_reach }
import ./plane { Circle, Point }
import ./snap
import ./stroke { Ink, Stroke, ring, widest_stroke }

pub type Tool = pen | ring | eraser | hand

// The widths are in pixels on the screen, so zooming in gives a finer line.
pub table Nib | label: Str | width: F64 {
  fine        | "Fine"     | 1.5
  medium      | "Medium"   | 3.5
  broad       | "Broad"    | 8.0
}

// While the umbrellas are pinned, a stroke can start on one.
pub data Kit { tool: Tool = :pen, ink: Ink = :mint, nib: Nib = :medium, is_pinned: Bool = false }

pub fn Kit.draws(self) -> Bool { @tool is :pen | :ring }

// Someone who picks an ink or a line means to draw with it.
pub fn Kit.for_drawing(self) -> Kit {
  if @draws() { self } else { Kit { ..self, tool: :pen } }
}

// These are in pixels, so they feel the same at any zoom. A tap leaves a ring, like a raindrop's.
const least_move = 3.0
const drop_radius = 8.0
const rim_band = 16.0
const snap_reach = 12.0

// A shorter stroke than this may only be the start of a pinch.
const least_kept = 48.0

// Rounding a touch can take up to this much off the distance between two of them.
const rounding = 0.15

// Where the pointer is on the square, and how many of the square's units a pixel covers.
pub type Touch { pub readonly point: Point, pub readonly pixel: F64 }

// The point is kept on the square, and rounded far below a pixel so that it's short to save.
pub fn Touch.new(point: Point, pixel: F64) -> Touch {
  places = (2.0 - pixel.log10()).to_int_clamped(0, 9)
  held = point.held_within(square_reach)
  Touch { point: Point { x: held.x.round_to(places), y: held.y.round_to(places) }, pixel }
}

fn Touch.is_away_from(self, point: Point) -> Bool {
  @point.distance_to(point) >= least_move * @pixel
}

// The part of an umbrella that's under the pointer. The rim resizes it, and the canopy moves it.
pub data Grip { umbrella: Int, is_on_rim: Bool }

pub fn grip_at(layout: Layout, kit: Kit, touch: Touch) -> Grip? {
  if kit.is_pinned or not kit.draws() { return none }
  rims = layout.rims()
  umbrella = try rims.find_where(rim => rim.holds(touch.point))
  rim = rims[umbrella]

  // Even a small umbrella keeps most of its canopy to be moved by.
  band = min(rim_band * touch.pixel, rim.radius * 0.3)
  Grip { umbrella, is_on_rim: not rim.grown_by(-band).holds(touch.point) }
}

// `pixels` is how long the path through the points was on the screen, as it was drawn.
data Sketch { points: List<Point>, pixels: F64 = 0.0 }

fn Sketch.last(self) -> Point { @points[@points.size - 1] }

// How long the path would be if it went on to this touch.
fn Sketch.pixels_to(self, touch: Touch) -> F64 {
  @pixels + @last().distance_to(touch.point) / touch.pixel
}

// `from` is where the umbrella was when it was picked up.
type Motion = sketching(Sketch) | circling | erasing(Rubbing) | carrying(Grip, from: Circle)

// A drag that's under way. It works on its own copy of the design, so it can be dropped at any
// time.
pub type Gesture {
  pub readonly design: Design,
  kit: Kit,
  start: Touch,
  latest: Touch,
  motion: Motion,
  has_moved: Bool = false,
}

// It's none for the hand, which moves the view and leaves the design alone.
pub fn Gesture.begin(take design: Design, kit: Kit, touch: Touch, depth: Depth) -> Gesture? {
  motion: Motion = match (grip_at(design.layout, kit, touch), kit.tool) {
    (some(grip), _) => :carrying(grip, design.layout.umbrellas[grip.umbrella].rim)
    (none, :hand) => return none
    (none, :pen) => :sketching(Sketch { points: [touch.point] })
    (none, :ring) => :circling
    (none, :eraser) => :erasing(Rubbing.begin(edit design, touch.point, touch.pixel, depth))
  }

  Gesture { design, kit, start: touch, latest: touch, motion }
}

pub fn Gesture.grip(self) -> Grip? {
  if @motion is :carrying(grip, _) { grip } else { none }
}

// The depth may have changed since the drag began, and the eraser goes by what's shown now.
pub fn Gesture.move_to(edit self, touch: Touch, depth: Depth) {
  previous = replace(edit @latest, touch).point

  // A press that only trembles is a tap, and mustn't nudge an umbrella.
  @has_moved = @has_moved or touch.is_away_from(@start.point)
  if not @has_moved { return }
  match edit @motion {
    :sketching(sketch) => if touch.is_away_from(sketch.last()) {
      sketch.pixels = sketch.pixels_to(touch)
      sketch.points.push(touch.point)
    }
    :circling => {}
    :erasing(rubbing) => rubbing.rub_along(edit @design, previous, touch.point, touch.pixel, depth)
    :carrying(grip, from) => carry(edit @design.layout, grip, from, @start.point, touch)
  }
}

fn carry(edit layout: Layout, grip: Grip, from: Circle, start: Point, touch: Touch) {
  reach = snap_reach * touch.pixel
  if grip.is_on_rim {
    growth = touch.point.distance_to(from.center) - start.distance_to(from.center)
    snap.resize(edit layout, grip.umbrella, from.grown_by(growth), reach)
  } else {
    snap.move(edit layout, grip.umbrella, from.center + touch.point - start, reach)
  }
}

// The stroke so far, which isn't in the design until the gesture is finished.
pub fn Gesture.wet_stroke(self) -> Stroke? {
  drop = Circle { center: @start.point, radius: drop_radius * @start.pixel }
  spoke = @start.point.distance_to(@latest.point)
  points = match @motion {
    :sketching(sketch) => if sketch.points.size >= 2 { copy sketch.points } else { ring(drop) }
    :circling => ring(Circle { ..drop, radius: max(drop.radius, spoke) })
    :erasing(_) | :carrying(_, _) => return none
  }

  Stroke { points, ink: @kit.ink, width: min(@kit.nib.width * @start.pixel, widest_stroke) }
}

// Only a long stroke of the pen is worth keeping unfinished.
pub fn Gesture.outlasts_interruption(self) -> Bool {
  @motion is :sketching(sketch) and sketch.pixels_to(@latest) >= least_kept - rounding
}

pub fn Gesture.finish(self) -> Design {
  stroke = @wet_stroke() else return @design
  Design { ..@design, strokes: @design.strokes + [Frozen.of(stroke)] }
}
