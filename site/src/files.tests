// Page tests of saving designs to files, and opening them.
import test_tabs { BrowserTab, css, open_tab, wait }
import ./design_file { read_file }
import ./model { at }
import ./patterns { Pattern }
import ./shelving { rename_open, shelf_names }
import ./square {
  drag_along, open_file, open_name, open_square, pick_pattern, reload, saved_design, settle, tally,
  wait_for_download,
}

with test_tabs

// Saves a design from My designs.
fn file_of(tab: BrowserTab, name: Str) -> List<u8> {
  for step in ["My designs", "Save to a file: {name}", "Close"] { tab.click(step) }
  tab.downloads().last()?.body else panic("it was downloaded")
}

test "a design comes back from its file in another browser exactly, and never replaces another" {
  set_time_limit(120s)
  home = open_square()
  drag_along(home, [at(350.0, 0.0), at(5.0, 130.0)])
  drag_along(home, [at(-300.0, -260.0), at(-300.0, 0.0), at(-300.0, 260.0)])
  expect rename_open(home, "Rain / 雨") is none
  home.click("Show all")
  settle(home)
  (design, file) = (saved_design(home), file_of(home, "Rain / 雨"))
  expect home.count(css(".contact")) == 1 and design.strokes.size == 1

  expect home.downloads()[0].name == "Rain / 雨.umbrellas.json"

  away = open_tab("/", browser: "away")
  settle(away)
  expect open_file(away, "rain.json", file) is none
  expect open_name(away) == "Rain / 雨" and saved_design(away) == design
  expect away.count(css(".contact")) == 1 and tally(away) == tally(home)
  reload(away)
  expect file_of(away, "Rain / 雨") == file

  away.press("u")
  changed = file_of(away, "Rain / 雨")
  expect open_file(away, "rain.json", file) is none
  expect shelf_names(away) == ["Rain / 雨 (2)", "Rain / 雨"] and open_name(away) == "Rain / 雨 (2)"
  expect saved_design(away) == design and file_of(away, "Rain / 雨") == changed
}

test "a bad file is refused with a reason, and the shelf, the design and its Undo are as they were" {
  set_time_limit(120s)
  tab = open_square()
  drag_along(tab, [at(20.0, -100.0), at(20.0, 100.0)])
  (before, good) = (saved_design(tab), file_of(tab, "Sketch").utf8_lossy())
  tab.click("Save a poster")
  tab.type("Paper", "A4")
  tab.click("Download")
  wait_for_download(tab)
  poster = tab.downloads()[1].body

  extra = List.filled_by(11, i => {
    "\{\"rim\":\{\"center\":\{\"x\":{i * 100},\"y\":900},\"radius\":30},\"hue\":0},"
  })

  thirteen = good.replace(`"umbrellas":[`, `"umbrellas":[` + extra.join(""))
  equal = good.replace(`"radius":150`, `"radius":200`)
  overlapping = equal.replace(`"x":-300`, `"x":-199`).replace(`"x":350`, `"x":199`)
  expect open_file(tab, "empty.json", "") == "It's empty."
  expect open_file(tab, "poster.png", poster) == "It isn't a design that was saved from this page."
  expect open_file(tab, "half.json", good.bytes[..good.size / 2])
    == "It's damaged, or part of it is missing."
  expect open_file(tab, "thirteen.json", thirteen) == "It has more than 12 umbrellas."
  expect open_file(tab, "small.json", good.replace(`"radius":150`, `"radius":23`))
    == "One of its umbrellas is too small or too large. A radius is from 24 to 900."
  expect open_file(tab, "overlapping.json", overlapping) == "Two of its umbrellas overlap."

  expect shelf_names(tab) == ["Sketch"] and saved_design(tab) == before
  tab.click("Undo")
  expect saved_design(tab).strokes.is_empty() and tab.is_disabled("Undo")

  touching = equal.replace(`"x":-300`, `"x":-200`).replace(`"x":350`, `"x":200`)
  expect open_file(tab, "touching.json", touching) is none
  expect open_name(tab) == "Sketch (2)" and tab.count(css(".contact")) == 1
}

test "a design can be saved to a file before it's on the shelf, and when the browser is full" {
  tab = open_square()
  pick_pattern(tab, "Four umbrellas, no ink")
  expect read_file(file_of(tab, "the open design")) == ("Untitled", Pattern.blank.design())
  expect shelf_names(tab) == ["Sketch"]

  tab.set_storage_full(true)
  tab.press("u")
  wait(1s)
  tab.click("Save to a file")
  wait(1s)
  expect read_file(tab.downloads()[1].body).1.layout.umbrellas.size == 5
  expect file_of(tab, "Untitled") == tab.downloads()[1].body
}
