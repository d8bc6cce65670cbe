import json
import test_tabs { BrowserTab, TabStorageArea, css, role }
import ./design { Design }
import ./model { at }
import ./patterns { Pattern }
import ./shelving {
  delete_named, open_moth_and_fern, open_named, rename_listed, shelf_names, strokes_in,
  unreadable_notice,
}
import ./square {
  draw, first_visit, has_ink, hold_along, open_name, open_second_tab, open_square, pick_pattern,
  point_to, reload, saved_design, settle, shelve, stored_entry,
}

with test_tabs

fn titles(tab: BrowserTab) -> List<Text> { tab.texts(css(".shelved .title")) }
fn marked(tab: BrowserTab) -> List<Text> { tab.texts(css("[aria-current=true] .title")) }

test "patterns join the shelf once they're drawn on, and can be duplicated and renamed" {
  set_time_limit(5m)
  tab = first_visit()
  expect open_name(tab) == "Courtyard"
  for label in ["Crossroads", "Procession"] { pick_pattern(tab, label) }
  expect shelf_names(tab).is_empty() and tab.is_disabled("Undo")
  for label in ["Four umbrellas, no ink", "Crossroads", "Crossroads"] {
    pick_pattern(tab, label)
    draw(tab)
  }

  reload(tab)
  expect open_name(tab) == "Crossroads (2)"
  tab.click("My designs")
  expect titles(tab) == ["Crossroads (2)", "Crossroads", "Untitled"]
  expect tab.texts(css(".shelved small")) == ["22 strokes", "22 strokes", "1 stroke"]
  expect marked(tab) == ["Crossroads (2)"]

  tab.click("Duplicate Crossroads (2)")
  expect marked(tab) == ["Crossroads (3)"] and titles(tab)[0] == "Crossroads (3)"
  expect rename_listed(tab, "Crossroads (2)", "  Moth  ") is none
  expect titles(tab) == ["Crossroads (3)", "Moth", "Crossroads", "Untitled"]
  expect rename_listed(tab, "Untitled", "MOTH") == "Another design is already called “Moth”."
  expect rename_listed(tab, "Untitled", "   ") == "A name needs at least one character."
  expect rename_listed(tab, "Untitled", "a".repeat(61)) == "A name can have at most 60 characters."
  expect rename_listed(tab, "Moth", "MOTH") is none
  tab.click("Duplicate Crossroads")
  expect titles(tab) == ["Crossroads (2)", "Crossroads (3)", "MOTH", "Crossroads", "Untitled"]

  expect rename_listed(tab, "Untitled", "a".repeat(60)) is none
  tab.click("Duplicate {"a".repeat(60)}")
  expect marked(tab) == ["{"a".repeat(56)} (2)"]
}

test "each design has its own Undo, which outlasts switching" {
  set_time_limit(120s)
  tab = open_moth_and_fern(Pattern.blank.design())
  for _ in 0..2 { draw(tab) }
  open_named(tab, "Fern")
  expect tab.is_disabled("Undo") and shelf_names(tab) == ["Moth", "Fern"]
  draw(tab)
  open_named(tab, "Moth")
  expect shelf_names(tab) == ["Fern", "Moth"]
  for _ in 0..2 { tab.click("Undo") }
  expect tab.is_disabled("Undo") and strokes_in(tab, "moth") == 0 and strokes_in(tab, "fern") == 1
  expect shelf_names(tab) == ["Moth", "Fern"]

  open_named(tab, "Fern")
  tab.click("Undo")
  open_named(tab, "Moth")
  tab.click("Redo")
  expect strokes_in(tab, "moth") == 1 and strokes_in(tab, "fern") == 0

  // Opening it again and renaming it leave its steps, and its duplicate has none.
  open_named(tab, "Moth")
  tab.click("My designs")
  expect rename_listed(tab, "Moth", "Wren") is none
  for step in ["Duplicate Wren", "Close"] { tab.click(step) }
  expect tab.is_disabled("Undo") and tab.is_disabled("Redo")
  open_named(tab, "Wren")
  tab.click("Undo")
  expect strokes_in(tab, "moth") == 0 and open_name(tab) == "Wren"
}

test "tabs on different designs leave each other alone, even when one deletes the other's" {
  set_time_limit(120s)
  first = open_moth_and_fern(Pattern.blank.design())
  second = open_second_tab()
  open_named(second, "Fern")
  hold_along(first, [at(0.0, -20.0), at(0.0, 0.0)])
  draw(second)
  point_to(first, at(0.0, 20.0))
  first.pointer_up()
  expect saved_design(first).strokes.map(it => it.points.size) == [3]
  first.click("Undo")
  expect strokes_in(first, "moth") == 0 and strokes_in(first, "fern") == 1
  first.click("Redo")

  for tab in [first, second] { reload(tab) }
  expect open_name(first) == "Moth" and open_name(second) == "Fern"
  delete_named(second, "Moth")
  draw(second)
  expect shelf_names(first) == ["Fern"] and open_name(first) == "Moth"
  expect has_ink(first, at(0.0, 0.0))
  draw(first)
  expect shelf_names(second) == ["Moth", "Fern"] and strokes_in(second, "moth") == 2
}

test "another tab's renaming leaves my stroke, and its drawing ends my Undo of a closed design" {
  set_time_limit(120s)
  first = open_moth_and_fern(Pattern.blank.design())
  second = open_second_tab()
  draw(first)
  hold_along(first, [at(0.0, -20.0), at(0.0, 20.0)])
  second.click("My designs")
  expect rename_listed(second, "Moth", "Wren") is none
  second.click("Close")
  settle(second)
  first.pointer_up()
  expect open_name(first) == "Wren" and strokes_in(first, "moth") == 2

  open_named(first, "Fern")
  draw(second)
  open_named(first, "Wren")
  expect first.is_disabled("Undo") and strokes_in(first, "moth") == 3
}

test "an earlier version's design joins the shelf once, and stays deleted" {
  set_time_limit(120s)
  tab = first_visit()
  design = Pattern.blank.design()
  area = each(TabStorageArea.unsent, TabStorageArea.local)
  tab.store(area, "design", json.encode(design), is_heard: false)
  for _ in 0..3 { reload(tab) }
  expect open_name(tab) == "My design" and saved_design(tab) == design
  second = open_second_tab()
  expect shelf_names(second) == ["My design"]
  second.close()

  for step in ["My designs", "Delete My design"] { tab.click(step) }
  expect tab.has_text(css(".confirm"), "Delete “My design”?")
  for step in ["Cancel", "Close"] { tab.click(step) }
  expect shelf_names(tab) == ["My design"]
  delete_named(tab, "My design")
  expect open_name(tab) == "Courtyard" and tab.count(css(".rim")) == 6
  reload(tab)
  expect shelf_names(tab).is_empty()
}

test "a damaged design gets the notice, hides no others, and is left as it is" {
  set_time_limit(120s)
  tab = open_moth_and_fern(Pattern.blank.design())
  damaged = `{"name":"C","rank":3,"layout":{"umbrellas":[]},"stro`
  tab.store_file("designs/c", damaged.bytes)
  reload(tab)
  expect tab.is_visible(unreadable_notice)
  for name in ["Fern", "Moth"] {
    open_named(tab, name)
    draw(tab)
  }

  expect strokes_in(tab, "moth") == 1
    and strokes_in(tab, "fern") == 1
    and shelf_names(tab) == ["Moth", "Fern"]
  expect tab.stored_file("designs/c")?.text() == damaged
}

test "deleting the open design opens the top one, and deleting another leaves it open" {
  tab = open_moth_and_fern(Pattern.blank.design())
  for (id, name, rank) in [("c", "C", 3), ("d", "D", 0)] { shelve(tab, id, name, rank, Design {}) }
  settle(tab)
  delete_named(tab, "D")
  expect open_name(tab) == "Moth"
  delete_named(tab, "Moth")
  expect open_name(tab) == "C" and shelf_names(tab) == ["C", "Fern"]
}

test "renaming a pattern by its name on the page puts it on the shelf, and isn't a step" {
  tab = open_square()
  pick_pattern(tab, "Four umbrellas, no ink")
  tab.click(css("#name"))
  tab.type("Name", "my DESIGN")
  tab.click("Rename")
  expect tab.has_text(role(:alert), "already called “My design”")
  tab.type("Name", "Moth")
  tab.click("Rename")
  expect tab.is_disabled("Undo") and shelf_names(tab) == ["Moth", "My design"]
  reload(tab)
  expect open_name(tab) == "Moth" and saved_design(tab) == Pattern.blank.design()
}

test "opening a design frames it, and drops the selection and an unfinished stroke" {
  tab = open_moth_and_fern(Pattern.blank.design())
  framed = tab.bounding_boxes(css(".rim"))
  tab.click("Zoom in")
  tab.press(each("n", "d"))
  open_named(tab, "Fern")
  expect tab.bounding_boxes(css(".rim")) == framed
  expect tab.count(css(".selected, #sight.down")) == 0
  expect strokes_in(tab, "moth") == 0 and strokes_in(tab, "fern") == 0
}

test "the shelf can be worked by keys alone, which leave the square alone" {
  tab = open_moth_and_fern(Pattern.blank.design())
  tab.press_in("My designs", "enter")
  while not tab.is_focused("Duplicate Fern") { tab.press("tab") }
  for key in ["u", "enter"] { tab.press(key) }
  expect tab.is_focused("Open Fern (2)")
  for key in ["tab", "enter", "end", "u", "enter"] { tab.press(key) }
  expect titles(tab) == ["Fern (2)u", "Moth", "Fern"] and tab.is_focused("Rename Fern (2)u")
  while not tab.is_focused("Delete Fern (2)u") { tab.press("tab") }
  tab.press("enter")
  tab.press_in(css(".confirm .danger"), "enter")
  expect titles(tab) == ["Moth", "Fern"] and tab.count(css(".shelf :focus")) == 1
  tab.press_in("Open Fern", "enter")
  expect open_name(tab) == "Fern" and tab.is_focused("My designs")
  expect stored_entry(tab, "moth")?.design() == Pattern.blank.design()
}
