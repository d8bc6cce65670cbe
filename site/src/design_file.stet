// The file that one design is saved in, which README.md describes.
import json { Json }
import unicode
import ./design { Design }
import ./layout { Layout, Umbrella, greatest_radius, is_in_bounds, least_radius, most_umbrellas }
import ./names { Name, longest_name }
import ./plane { Circle, Point }
import ./stroke { Ink, Stroke, Trail, Width, widest_stroke }

const file_format = "inside-out-umbrellas"
const file_version = 1

// These have no defaults, so that nothing can be left out. Nor have they limits, so that one that's
// broken can be named.
data FilePoint is Json { x: F64, y: F64 }
data FileRim is Json { center: FilePoint, radius: F64 }
data FileUmbrella is Json { rim: FileRim, hue: Int }
data FileStroke is Json { points: List<FilePoint>, ink: Ink, width: F64 }

data Contents {
  format: Text,
  version: Int,
  name: Text,
  umbrellas: List<FileUmbrella>,
  strokes: List<FileStroke>,
}

Contents is Json { is_saved = true }

// What any version of the file begins with.
data Heading is Json { format: Text, version: Int }

pub type Refusal =
  | empty
  | foreign
  | damaged
  | other_version
  | bad_name
  | too_many_umbrellas
  | bad_radius
  | umbrella_too_far
  | overlap
  | too_few_points
  | ink_too_far
  | bad_width

pub fn Refusal.reason(self) -> Text {
  match self {
    :empty => "It's empty."
    :foreign => "It isn't a design that was saved from this page."
    :damaged => "It's damaged, or part of it is missing."
    :other_version => "It was saved by another version of this page."
    :bad_name => "Its design's name has to have 1 to {longest_name} characters."
    :too_many_umbrellas => "It has more than {most_umbrellas} umbrellas."
    :bad_radius => "One of its umbrellas is too small or too large. A radius is from {least_radius} to {greatest_radius}."
    :umbrella_too_far => "One of its umbrellas is off the edge of the square."
    :overlap => "Two of its umbrellas overlap."
    :too_few_points => "One of its strokes has fewer than two points."
    :ink_too_far => "One of its strokes goes too far off the square."
    :bad_width => "One of its strokes has no width, or is wider than {widest_stroke}."
  }
}

pub fn file_text(name: Name, design: Design) -> Text {
  umbrellas = design.layout.umbrellas.map(it => {
    FileUmbrella {
      rim: FileRim { center: written(it.rim.center), radius: it.rim.radius },
      hue: it.hue,
    }
  })

  strokes = design.strokes.map(it => {
    FileStroke { points: it.points.map(point => written(point)), ink: it.ink, width: it.width }
  })

  json.encode(Contents { format: file_format, version: file_version, name, umbrellas, strokes })
}

fn written(point: Point) -> FilePoint { FilePoint { x: point.x, y: point.y } }
fn FilePoint.point(self) -> Point { Point { x: @x, y: @y } }

fn FileUmbrella.umbrella(self) -> Umbrella {
  Umbrella { rim: Circle { center: @rim.center.point(), radius: @rim.radius }, hue: @hue }
}

// It fails with a Refusal. Nothing in a file is mended, moved or left out.
pub fn read_file(bytes: [u8]) -> (Name, Design) {
  contents = json.decode_strict<Contents>(bytes, accepts_non_finite: false) catch _ {
    fail diagnosis(bytes)
  }

  if contents.format != file_format { fail Refusal.foreign }
  if contents.version != file_version { fail Refusal.other_version }
  name = Name.of(unicode.trim(contents.name)) else fail Refusal.bad_name
  layout = read_layout(contents.umbrellas)
  (name, Design { layout, strokes: contents.strokes.map(it => Frozen.of(read_stroke(it))) })
}

// Whether a file that begins with these bytes could be a design's.
pub fn may_be_design(start: [u8]) -> Bool {
  first = (start.strip_prefix("\u{feff}") else start).trim().first() else return true
  first == '{'
}

// Why these bytes aren't the contents of a design file.
fn diagnosis(bytes: [u8]) -> Refusal {
  if bytes.trim().is_empty() { return :empty }
  if not bytes.contains("\"{file_format}\"") { return :foreign }
  heading = json.decode<Heading>(bytes) catch _ { return :damaged }
  if heading.version == file_version { :damaged } else { :other_version }
}

fn read_layout(umbrellas: [FileUmbrella]) -> Layout {
  claim if succeeds {
    identical(result.umbrellas, umbrellas.map(it => it.umbrella()))
  }

  if umbrellas.size > most_umbrellas { fail Refusal.too_many_umbrellas }
  var layout = Layout()
  for listed in umbrellas {
    umbrella = listed.umbrella()
    if not (least_radius <= umbrella.rim.radius <= greatest_radius) { fail Refusal.bad_radius }
    if not is_in_bounds(umbrella.rim) { fail Refusal.umbrella_too_far }
    if not layout.add(umbrella) { fail Refusal.overlap }
  }

  layout
}

fn read_stroke(stroke: FileStroke) -> Stroke {
  if stroke.points.size < 2 { fail Refusal.too_few_points }
  points = Trail.of(stroke.points.map(it => it.point())) else fail Refusal.ink_too_far
  Stroke { points, ink: stroke.ink, width: Width.of(stroke.width) else fail Refusal.bad_width }
}
