import test_tabs { css }
import ./design { Design }
import ./model { at }
import ./samples { two_rims }
import ./square {
  drag_along, first_visit, has_ink, hold_along, open_square, point_to, saved_design, settle,
}

with test_tabs

test "keys walk an umbrella up to another and pull it free, and that's one step to undo" {
  set_time_limit(120s)
  tab = open_square()
  tab.press("n")
  tab.press("n")

  // The rims are 300 apart, and each press moves 10.7.
  for _ in 0..28 { tab.press("left") }
  expect saved_design(tab).layout.rims()[1].center.distance_to(at(50.0, 0.0)) < 1e-9
  expect tab.count(css(".bead")) == 1
  tab.press("right")
  expect tab.count(css(".bead")) == 0
  tab.press("]")
  expect tab.count(css(".bead")) == 1
  tab.press("ctrl+z")
  expect saved_design(tab).layout.rims() == two_rims and tab.is_disabled("Undo")
}

test "a run of nudges ends at another umbrella, another change or an Undo" {
  set_time_limit(120s)
  tab = open_square()
  var versions: List<Design> = [saved_design(tab)]
  runs: List<List<Text>> = [["n", "up", "up"], ["n", "up"], ["u"], ["n", "n", "up"]]
  for run in runs {
    for key in run { tab.press(key) }
    versions.push(saved_design(tab))
  }

  // The last run is undone, and then the same umbrella is nudged again.
  for key in ["ctrl+z", "n", "n", "down"] { tab.press(key) }
  expect not versions.has(saved_design(tab))
  for version in reverse versions[..4] {
    tab.press("ctrl+z")
    expect saved_design(tab) == version
  }
}

test "keys don't move or resize a pinned umbrella" {
  tab = open_square()
  tab.click("Pin the umbrellas")
  for key in ["n", "up", "]"] { tab.press(key) }
  expect saved_design(tab).layout.rims() == two_rims
  tab.click("Pin the umbrellas")
  tab.press("up")
  expect saved_design(tab).layout.rims() != two_rims
}

test "the arrows pan when nothing is selected, and Delete then does nothing" {
  tab = open_square()
  drag_along(tab, [at(0.0, -100.0), at(0.0, 100.0)])
  tab.press("right")
  tab.press("delete")
  settle(tab)
  expect has_ink(tab, at(-64.2, 0.0)) and not has_ink(tab, at(0.0, 0.0))
  expect saved_design(tab).layout.rims() == two_rims
}

test "keys alone can draw a stroke" {
  tab = open_square()
  for key in ["d", "down", "down", "right", "d"] { tab.press(key) }

  // Each step is 10 pixels, which is 10.7 on the square.
  expect saved_design(tab).strokes.map(it => it.points)
    == [[at(0.0, 0.0), at(0.0, 10.7), at(0.0, 21.4), at(10.7, 21.4)]]
}

test "a sight shows where the keys draw, and a pointer that takes over keeps their stroke" {
  tab = open_square()
  expect tab.count(css("#sight")) == 0
  tab.press("right")
  expect tab.count(css("#sight")) == 1 and tab.count(css("#sight.down")) == 0
  for key in ["d", "down"] { tab.press(key) }
  expect tab.count(css("#sight.down")) == 1
  drag_along(tab, [at(0.0, -200.0), at(0.0, -100.0)])
  expect saved_design(tab).strokes.size == 2 and tab.count(css("#sight")) == 0

  for key in ["d", "down", "escape"] { tab.press(key) }
  expect saved_design(tab).strokes.size == 2 and tab.count(css("#sight.down")) == 0
}

test "holding D down is one press" {
  tab = open_square()
  tab.key_down("d")
  for _ in 0..3 { tab.key_repeat("d") }
  tab.key_up("d")
  expect saved_design(tab).strokes.is_empty() and tab.count(css("#sight.down")) == 1
}

test "each tool does the same from the keyboard as from a pointer that goes the same way" {
  set_time_limit(120s)
  tool = each("p", "r", "e")
  var results = List<Design>()
  for uses_keys in [false, true] {
    tab = open_square(browser: if uses_keys { "keys" } else { "pointer" })
    drag_along(tab, [at(100.0, 21.0), at(-50.0, 21.0)])
    tab.press(tool)
    if uses_keys {
      for key in ["d", "down", "down", "down", "d"] { tab.press(key) }
    } else {
      drag_along(tab, List.filled_by(4, i => at(0.0, F64(i) * 10.0 / (0.92 * 1.016))))
    }

    results.push(saved_design(tab))
    tab.close()
  }

  expect results[0].strokes.size == if tool == "e" { 0 } else { 2 }
  expect results[1] == results[0]
}

test "Escape or Undo drops a drag, and the rest of that drag does nothing" {
  set_time_limit(120s)
  tab = open_square()
  drag_along(tab, [at(0.0, -100.0), at(0.0, 100.0)])
  before = saved_design(tab)
  hold_along(tab, [at(each(80.0, 350.0), 0.0), at(100.0, 100.0)])
  tab.press(each("escape", "ctrl+z"))
  point_to(tab, at(150.0, 200.0))
  tab.pointer_up()
  settle(tab)
  expect saved_design(tab) == before and has_ink(tab, at(0.0, 0.0))
}

test "pressing U partway through a stroke doesn't lose the stroke" {
  tab = open_square()
  hold_along(tab, [at(20.0, -100.0), at(20.0, 100.0)])
  tab.press("u")
  tab.pointer_up()
  expect saved_design(tab).strokes.size == 1
}

test "a stroke that's being drawn is kept through every key but Escape and Undo" {
  set_time_limit(120s)
  tab = open_square()
  var kept = 0
  for command in commands + synonyms {
    if command.id is :let_go | :undo { continue }

    // This leaves something to redo, and the pen and the view as they were.
    for key in ["u", "ctrl+z", "p", "0"] { tab.press(key) }
    hold_along(tab, [at(20.0, -100.0), at(20.0, 100.0)])
    tab.press(command.keys.replace("mod", "ctrl").replace("plus", "+"))
    tab.pointer_up()
    kept += 1
    expect (command.label, saved_design(tab).strokes.size) == (command.label, kept)
  }
}

test "deleting an umbrella while it's held doesn't bring it back when it's let go" {
  tab = open_square()
  hold_along(tab, [at(350.0, 0.0), at(300.0, 100.0)])
  tab.press("delete")
  point_to(tab, at(300.0, 200.0))
  tab.pointer_up()
  expect saved_design(tab).layout.rims() == two_rims[..1]
}

test "the help lists the keys, which do nothing while it's open" {
  tab = open_square()
  tab.click("How it works")
  expect tab.has_text(css("dialog"), "Select the next umbrella")
  tab.press("u")
  tab.click("Back to the square")
  expect saved_design(tab).layout.umbrellas.size == 2
  tab.press("u")
  expect saved_design(tab).layout.umbrellas.size == 3
}

test "Backspace removes the selected umbrella, and Ctrl+Y and Ctrl+Shift+Z both redo" {
  set_time_limit(120s)
  tab = first_visit()
  tab.press("n")
  presses: List<(Text, Int)> = [
    ("backspace", 5), ("ctrl+z", 6), ("ctrl+y", 5), ("ctrl+z", 6), ("ctrl+shift+z", 5),
  ]
  for (key, umbrellas) in presses {
    tab.press(key)
    expect tab.count(css(".rim")) == umbrellas
  }
}
