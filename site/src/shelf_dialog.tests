// Page tests of My designs.
import test_tabs { BrowserTab, css, role }
import ./design { Design }
import ./patterns { Pattern }
import ./shelving {
  delete_named, open_moth_and_fern, open_named, rename_listed, shelf_names, strokes_in,
}
import ./square {
  draw, first_visit, open_name, open_square, pick_pattern, reload, saved_design, settle, shelve,
  stored_entry,
}

with test_tabs

fn titles(tab: BrowserTab) -> List<Text> { tab.texts(css(".shelved .title")) }
fn marked(tab: BrowserTab) -> List<Text> { tab.texts(css("[aria-current=true] .title")) }

test "patterns join the shelf once they're drawn on, and can be duplicated and renamed" {
  set_time_limit(5m)
  tab = first_visit()
  expect open_name(tab) == "Courtyard"
  for label in ["Crossroads", "Procession"] { pick_pattern(tab, label) }
  expect shelf_names(tab).is_empty() and tab.is_disabled("Undo")
  for label in ["Four umbrellas, no ink", "Crossroads", "Crossroads"] {
    pick_pattern(tab, label)
    draw(tab)
  }

  reload(tab)
  expect open_name(tab) == "Crossroads (2)"
  tab.click("My designs")
  expect titles(tab) == ["Crossroads (2)", "Crossroads", "Untitled"]
  expect tab.texts(css(".shelved small")) == ["22 strokes", "22 strokes", "1 stroke"]
  expect marked(tab) == ["Crossroads (2)"]

  tab.click("Duplicate Crossroads (2)")
  expect marked(tab) == ["Crossroads (3)"] and titles(tab)[0] == "Crossroads (3)"
  expect rename_listed(tab, "Crossroads (2)", "  Moth  ") is none
  expect titles(tab) == ["Crossroads (3)", "Moth", "Crossroads", "Untitled"]
  expect rename_listed(tab, "Untitled", "MOTH") == "Another design is already called “Moth”."
  expect rename_listed(tab, "Untitled", "   ") == "A name needs at least one character."
  expect rename_listed(tab, "Untitled", "a".repeat(61)) == "A name can have at most 60 characters."
  expect rename_listed(tab, "Moth", "MOTH") is none
  tab.click("Duplicate Crossroads")
  expect titles(tab) == ["Crossroads (2)", "Crossroads (3)", "MOTH", "Crossroads", "Untitled"]

  expect rename_listed(tab, "Untitled", "a".repeat(60)) is none
  tab.click("Duplicate {"a".repeat(60)}")
  expect marked(tab) == ["{"a".repeat(56)} (2)"]
}

test "deleting the open design opens the top one, and deleting another leaves it open" {
  tab = open_moth_and_fern(Pattern.blank.design())
  for (id, name, rank) in [("c", "C", 3), ("d", "D", 0)] { shelve(tab, id, name, rank, Design {}) }
  settle(tab)
  delete_named(tab, "D")
  expect open_name(tab) == "Moth"
  delete_named(tab, "Moth")
  expect open_name(tab) == "C" and shelf_names(tab) == ["C", "Fern"]
}

test "renaming a pattern by its name on the page puts it on the shelf, and isn't a step" {
  tab = open_square()
  pick_pattern(tab, "Four umbrellas, no ink")
  tab.click(css("#name"))
  tab.type("Name", "sKETCH")
  tab.click("Rename")
  expect tab.has_text(role(:alert), "already called “Sketch”")
  tab.type("Name", "Moth")
  tab.click("Rename")
  expect tab.is_disabled("Undo") and shelf_names(tab) == ["Moth", "Sketch"]
  reload(tab)
  expect open_name(tab) == "Moth" and saved_design(tab) == Pattern.blank.design()
}

test "opening a design frames it, and drops the selection and an unfinished stroke" {
  tab = open_moth_and_fern(Pattern.blank.design())
  framed = tab.bounding_boxes(css(".rim"))
  tab.click("Zoom in")
  tab.press(each("n", "d"))
  open_named(tab, "Fern")
  expect tab.bounding_boxes(css(".rim")) == framed
  expect tab.count(css(".selected, #sight.down")) == 0
  expect strokes_in(tab, "moth") == 0 and strokes_in(tab, "fern") == 0
}

test "the shelf can be worked by keys alone, which leave the square alone" {
  tab = open_moth_and_fern(Pattern.blank.design())
  tab.press_in("My designs", "enter")
  while not tab.is_focused("Duplicate Fern") { tab.press("tab") }
  for key in ["u", "enter"] { tab.press(key) }
  expect tab.is_focused("Open Fern (2)")
  for key in ["tab", "enter", "end", "u", "enter"] { tab.press(key) }
  expect titles(tab) == ["Fern (2)u", "Moth", "Fern"] and tab.is_focused("Rename Fern (2)u")
  while not tab.is_focused("Delete Fern (2)u") { tab.press("tab") }
  tab.press("enter")
  tab.press_in(css(".confirm .danger"), "enter")
  expect titles(tab) == ["Moth", "Fern"] and tab.count(css(".shelf :focus")) == 1
  tab.press_in("Open Fern", "enter")
  expect open_name(tab) == "Fern" and tab.is_focused("My designs")
  expect stored_entry(tab, "moth")?.design() == Pattern.blank.design()
}
