import ./model { at, circle }
import ./patterns { Pattern }
import ./snap

// This is the example in README.md.
const example = """
  \{
    "format": "inside-out-umbrellas",
    "version": 1,
    "name": "Moth",
    "umbrellas": [\{"rim": \{"center": \{"x": -200, "y": 0}, "radius": 200}, "hue": 352}],
    "strokes": [\{"points": [\{"x": 20, "y": -100}, \{"x": 20, "y": 100}], "ink": "mint", "width": 3.5}]
  }
  """

test "the example is read as it's described" {
  (name, design) = read_file(example)
  expect name == "Moth"
  expect design.layout.umbrellas == [Umbrella { rim: circle(-200.0, 0.0, 200.0), hue: 352 }]
  expect design.strokes.map(it => it.value)
    == [Stroke { points: [at(20.0, -100.0), at(20.0, 100.0)], ink: :mint, width: 3.5 }]
}

test "every pattern comes back from its file exactly" {
  design = Pattern.all[each(0..Pattern.all.size)].design()
  name: Name = "Rain / 雨 \"\\"
  expect read_file(file_text(name, design)) == (name, design)
}

test "any design comes back from its file exactly" (
  rims: List<(i8, i8, u8)>,
  strokes: List<(F64, F64, F64, Ink)>,
) {
  var design = Design {}
  for (x, y, r) in rims {
    snap.open(edit design.layout, circle(F64(x) / 3.0, F64(y) / 7.0, 24.0 + F64(r)))
  }

  for (x, y, width, ink) in strokes {
    points = Trail.of([at(x, y), at(y / 3.0, x * 1e-300)]) else continue
    design.strokes.push(Frozen.of(Stroke { points, ink, width: Width.of(width) else continue }))
  }

  expect read_file(file_text("Moth", design)).1 == design
}

fn refusal_of(bytes: [u8]) -> Refusal? {
  _ = read_file(bytes) catch refusal { return refusal }
  none
}

fn edited(from: Str, to: Str) -> Refusal? {
  expect example.contains(from)
  refusal_of(example.replace(from, to))
}

test edited {
  `"Moth"`, `"  Moth "`                  => none
  `"Moth"`, `" "`                        => some(:bad_name)
  `"inside-out-umbrellas"`, `"parasols"` => some(:foreign)
  `"version": 1`, `"version": 2`         => some(:other_version)
  `"version": 1`, `"version": 2, "a": 1` => some(:other_version)
  `"version": 1`, `"version": 1, "a": 1` => some(:damaged)
  `"radius": 200`, `"radius": 24`        => none
  `"radius": 200`, `"radius": 23`        => some(:bad_radius)
  `"radius": 200`, `"radius": 900`       => none
  `"radius": 200`, `"radius": 900.1`     => some(:bad_radius)
  `"radius": 200`, `"radius": "NaN"`     => some(:damaged)
  `"radius": 200`, `"radius": 1e999`     => some(:damaged)
  `"x": -200`, `"x": -20000`             => none
  `"x": -200`, `"x": -20000.1`           => some(:umbrella_too_far)
  `"x": -200, `, ""                      => some(:damaged)
  `"hue": 352`, `"hue": 1e30`            => some(:damaged)
  `, {"x": 20, "y": 100}`, ""            => some(:too_few_points)
  `"y": 100`, `"y": 99999`               => none
  `"y": 100`, `"y": 100001`              => some(:ink_too_far)
  `"mint"`, `"tar"`                      => some(:damaged)
  `3.5`, `100`                           => none
  `3.5`, `100.1`                         => some(:bad_width)
  `3.5`, `0`                             => some(:bad_width)
}

expect edited("Moth", "a".repeat(60)) is none and edited("Moth", "a".repeat(61)) == :bad_name
expect refusal_of("") == :empty and refusal_of(`{"strokes":[]}`) == :foreign

test "no file that's cut short is opened" {
  for size in 0..example.size { expect refusal_of(example.bytes[..size]) is not none }
  expect refusal_of(example.bytes[..example.size / 2]) == :damaged
}

fn with_umbrellas_at(xs: [Int]) -> Refusal? {
  others = xs.map(x => json.fill(`{"rim":{"center":{"x":?,"y":0},"radius":200},"hue":0}`, x) + ",")
  edited(`"umbrellas": [`, `"umbrellas": [` + others.join(""))
}

test "a file's umbrellas may touch but not overlap, and there may be twelve" {
  expect with_umbrellas_at([200]) is none and with_umbrellas_at([199]) == :overlap
  expect with_umbrellas_at([-200, 5000]) == :overlap
  expect with_umbrellas_at(List.filled_by(11, i => 200 + 400 * i)) is none
  expect with_umbrellas_at(List.filled_by(12, i => 200 + 400 * i)) == :too_many_umbrellas
}

test "a file with any byte changed is refused, or is a design that can be saved again" (
  position: u16,
  byte: u8,
) {
  var bytes = concat([example])
  bytes[Int(position) % bytes.size] = byte
  (name, design) = read_file(bytes) catch _ { return }
  expect read_file(file_text(name, design)) == (name, design)
}

test "only a start that no design file has rules a file out" {
  file = each("", "\u{feff}", " \n".repeat(80)) + example
  expect refusal_of(file) is none and may_be_design(file.bytes[..100])
  expect not may_be_design("GIF89a") and not may_be_design(" [1]")
}
