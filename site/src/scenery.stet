// Paints the wet pavement and the umbrellas, which go under the lace.
import browser
import math { tau }
import ./colors { Sky, oklch }
import ./frame { Frame }
import ./layout { Layout, Umbrella }
import ./plane { Point }

// The paving stones are laid like bricks. These are in the square's units.
const stone_width = 84.0
const stone_height = 52.0
const joint = 3.0

const pavement_hue = 258.0
const panels = 8

pub fn paint_pavement(pen: CanvasRenderingContext2D, frame: Frame, sky: Sky) {
  pen.fill_style = oklch(sky.pavement - 0.025, 0.022, pavement_hue)
  pen.fill_rect(0, 0, frame.width, frame.height)

  // From far away there would be thousands of stones, too small to make out.
  if max(frame.width, frame.height) / frame.scale < 80.0 * stone_width {
    paint_stones(pen, frame, sky)
  }

  (x, y) = (frame.width / 2.0, frame.height / 2.0)
  dusk = pen.create_radial_gradient(x, y, min(x, y) * 0.7, x, y, x.hypot(y))
  dusk.add_color_stop(0, oklch(sky.pavement - 0.06, 0.025, pavement_hue, opacity: 0.0))
  dusk.add_color_stop(1, oklch(sky.pavement - 0.06, 0.025, pavement_hue, opacity: 0.8))
  pen.fill_style = dusk
  pen.fill_rect(0, 0, frame.width, frame.height)
}

fn paint_stones(pen: CanvasRenderingContext2D, frame: Frame, sky: Sky) {
  first = frame.to_square(Point {})
  last = frame.to_square(Point { x: frame.width, y: frame.height })
  (width, height) = ((stone_width - joint) * frame.scale, (stone_height - joint) * frame.scale)
  for row in cell(first.y, stone_height)..=cell(last.y, stone_height) {
    for column in cell(first.x, stone_width) - 1..=cell(last.x, stone_width) {
      across = F64(column) + F64(row.floor_mod(2)) / 2.0
      corner = frame.to_pixel(Point { x: across * stone_width, y: F64(row) * stone_height })
      pen.fill_style = oklch(sky.pavement + 0.004 * F64(shade(row, column)), 0.022, pavement_hue)
      pen.begin_path()
      pen.round_rect(corner.x, corner.y, width, height, 5.0 * frame.scale)
      pen.fill()
    }
  }
}

fn cell(position: F64, size: F64) -> Int {
  (position / size).floor().to_int_clamped(-99_999, 99_999)
}

// A number from 0 to 6 that looks random, and is always the same for one stone.
fn shade(row: Int, column: Int) -> Int {
  (row * row * 31 + column * column * 17 + row * column * 13 + column * 5).floor_mod(101) % 7
}

pub fn paint_umbrellas(pen: CanvasRenderingContext2D, layout: Layout, frame: Frame, sky: Sky) {
  // The umbrellas are all at one height, so none casts a shadow on another.
  for rim in layout.rims() {
    paint_shadow(pen, frame.to_pixel(rim.center), rim.radius * frame.scale, sky)
  }

  for umbrella in layout.umbrellas { paint_umbrella(pen, umbrella, frame, sky) }
}

fn paint_umbrella(pen: CanvasRenderingContext2D, umbrella: Umbrella, frame: Frame, sky: Sky) {
  if not frame.shows(umbrella.rim) { return }
  center = frame.to_pixel(umbrella.rim.center)
  radius = umbrella.rim.radius * frame.scale
  hue = F64(umbrella.hue)

  // The canopy is drawn with a radius of 1. Each is turned by its own amount, as in a real crowd.
  pen.save()
  pen.translate(center.x, center.y)
  pen.scale(radius, radius)
  pen.rotate(hue)
  for panel in 0..panels { paint_panel(pen, panel, hue, sky) }

  // The lines keep their weight on the picture, however far it's zoomed in.
  hairline = min(frame.width, frame.height) / 800.0 / radius
  paint_ribs(pen, hairline, hue, sky)
  pen.restore()
}

fn paint_shadow(pen: CanvasRenderingContext2D, center: Point, radius: F64, sky: Sky) {
  (x, y, reach) = (center.x, center.y, radius * 1.12)
  shadow = pen.create_radial_gradient(x, y, radius * 0.96, x, y, reach)
  shadow.add_color_stop(0, oklch(sky.pavement * 0.6, 0.03, pavement_hue, opacity: 0.3))
  shadow.add_color_stop(1, oklch(sky.pavement * 0.6, 0.03, pavement_hue, opacity: 0.0))
  pen.fill_style = shadow
  pen.fill_rect(x - reach, y - reach, 2.0 * reach, 2.0 * reach)
}

fn paint_panel(pen: CanvasRenderingContext2D, panel: Int, hue: F64, sky: Sky) {
  lightness = sky.canopy - if panel % 2 == 0 { 0.0 } else { 0.035 }
  cloth = pen.create_radial_gradient(0, 0, 0, 0, 0, 1)
  cloth.add_color_stop(0, oklch(lightness + 0.035, 0.035, hue))
  cloth.add_color_stop(1, oklch(lightness - 0.02, 0.055, hue))
  pen.fill_style = cloth
  pen.begin_path()
  pen.move_to(0, 0)
  pen.arc(0, 0, 1, tau * F64(panel) / F64(panels), tau * F64(panel + 1) / F64(panels))
  pen.fill()
}

fn paint_ribs(pen: CanvasRenderingContext2D, hairline: F64, hue: F64, sky: Sky) {
  pen.begin_path()
  for panel in 0..panels {
    tip = Point.around(F64(panel) / F64(panels))
    next_tip = Point.around(F64(panel + 1) / F64(panels))
    sag = tip.halfway_to(next_tip) * 0.9
    pen.move_to(0, 0)
    pen.line_to(tip.x, tip.y)
    pen.quadratic_curve_to(sag.x, sag.y, next_tip.x, next_tip.y)
  }

  pen.line_width = hairline
  pen.stroke_style = oklch(sky.ink, 0.07, hue, opacity: 0.16)
  pen.stroke()

  pen.begin_path()
  pen.arc(0, 0, 1, 0, tau)
  pen.line_width = 1.5 * hairline
  pen.stroke_style = oklch(sky.ink, 0.1, hue, opacity: 0.6)
  pen.stroke()

  pen.begin_path()
  pen.arc(0, 0, 3.5 * hairline, 0, tau)
  pen.fill_style = oklch(sky.ink, 0.1, hue)
  pen.fill()
}
