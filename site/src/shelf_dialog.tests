import json
import test_tabs { BrowserTab, TabStorageArea, css, open_tab, role }
import ./design { Design }
import ./model { at }
import ./patterns { Pattern }
import ./square {
  delete_named, drag_along, first_visit, hold_along, open_name, open_named, open_square,
  pick_pattern, point_to, reload, saved_design, settle, shelf_names, shelve, stored_entry,
}

with test_tabs

// The shelf reads A, B, and neither has any strokes. A is open.
fn open_a_and_b() -> BrowserTab {
  tab = first_visit()
  shelve(tab, "a", "A", 2, Pattern.blank.design())
  shelve(tab, "b", "B", 1, Pattern.blank.design())
  reload(tab)
  tab
}

fn draw(tab: BrowserTab) { drag_along(tab, [at(0.0, -20.0), at(0.0, 20.0)]) }
fn strokes_in(tab: BrowserTab, id: Str) -> Int? { stored_entry(tab, "designs/{id}")?.strokes.size }

// In My designs. Returns the reason, if the name is refused.
fn rename(tab: BrowserTab, name: Str, typed: Str) -> Text? {
  tab.click("Rename {name}")
  tab.type("Name", typed)
  tab.press("enter")
  reason = try tab.texts(css("form .alert")).first()
  tab.click("Cancel")
  reason
}

fn titles(tab: BrowserTab) -> List<Text> { tab.texts(css(".shelved .title")) }
fn marked(tab: BrowserTab) -> List<Text> { tab.texts(css("[aria-current=true] .title")) }

test "patterns join the shelf once they're drawn on, and can be duplicated and renamed" {
  set_time_limit(5m)
  tab = first_visit()
  expect open_name(tab) == "Courtyard"
  for label in ["Crossroads", "Procession"] { pick_pattern(tab, label) }
  expect shelf_names(tab).is_empty() and tab.is_disabled("Undo")
  for label in ["Four umbrellas, no ink", "Crossroads", "Crossroads"] {
    pick_pattern(tab, label)
    draw(tab)
  }

  reload(tab)
  expect open_name(tab) == "Crossroads (2)"
  tab.click("My designs")
  expect titles(tab) == ["Crossroads (2)", "Crossroads", "Untitled"]
  expect tab.texts(css(".shelved small")) == ["22 strokes", "22 strokes", "1 stroke"]
  expect marked(tab) == ["Crossroads (2)"]

  tab.click("Duplicate Crossroads (2)")
  expect marked(tab) == ["Crossroads (3)"] and titles(tab)[0] == "Crossroads (3)"
  expect rename(tab, "Crossroads (2)", "  Moth  ") is none
  expect titles(tab) == ["Crossroads (3)", "Moth", "Crossroads", "Untitled"]
  expect rename(tab, "Untitled", "MOTH") == "Another design is already called “Moth”."
  expect rename(tab, "Untitled", "   ") == "A name needs at least one character."
  expect rename(tab, "Untitled", "a".repeat(61)) == "A name can have at most 60 characters."
  expect rename(tab, "Moth", "MOTH") is none
  tab.click("Duplicate Crossroads")
  expect titles(tab) == ["Crossroads (2)", "Crossroads (3)", "MOTH", "Crossroads", "Untitled"]

  expect rename(tab, "Untitled", "a".repeat(60)) is none
  tab.click("Duplicate {"a".repeat(60)}")
  expect marked(tab) == ["{"a".repeat(56)} (2)"]
}

test "each design has its own Undo, which outlasts switching" {
  set_time_limit(120s)
  tab = open_a_and_b()
  for _ in 0..2 { draw(tab) }
  open_named(tab, "B")
  expect tab.is_disabled("Undo") and shelf_names(tab) == ["A", "B"]
  draw(tab)
  open_named(tab, "A")
  expect shelf_names(tab) == ["B", "A"]
  for _ in 0..2 { tab.click("Undo") }
  expect tab.is_disabled("Undo") and strokes_in(tab, "a") == 0 and strokes_in(tab, "b") == 1
  expect shelf_names(tab) == ["A", "B"]

  open_named(tab, "B")
  tab.click("Undo")
  open_named(tab, "A")
  tab.click("Redo")
  expect strokes_in(tab, "a") == 1 and strokes_in(tab, "b") == 0

  // Opening it again and renaming it leave its steps, and its duplicate has none.
  open_named(tab, "A")
  tab.click("My designs")
  expect rename(tab, "A", "Moth") is none
  for step in ["Duplicate Moth", "Close"] { tab.click(step) }
  expect tab.is_disabled("Undo") and tab.is_disabled("Redo")
  open_named(tab, "Moth")
  tab.click("Undo")
  expect strokes_in(tab, "a") == 0 and open_name(tab) == "Moth"
}

test "tabs on different designs leave each other alone, even when one deletes the other's" {
  set_time_limit(120s)
  first = open_a_and_b()
  second = open_tab("/")
  settle(second)
  open_named(second, "B")
  hold_along(first, [at(0.0, -20.0), at(0.0, 0.0)])
  draw(second)
  point_to(first, at(0.0, 20.0))
  first.pointer_up()
  expect saved_design(first).strokes.map(it => it.points.size) == [3]
  first.click("Undo")
  expect strokes_in(first, "a") == 0 and strokes_in(first, "b") == 1
  first.click("Redo")

  for tab in [first, second] { reload(tab) }
  expect open_name(first) == "A" and open_name(second) == "B"
  delete_named(second, "A")
  draw(second)
  expect shelf_names(first) == ["B"] and open_name(first) == "A"
  expect square.has_ink(first, at(0.0, 0.0))
  draw(first)
  expect shelf_names(second) == ["A", "B"] and strokes_in(second, "a") == 2
}

test "another tab's renaming leaves my stroke, and its drawing ends my Undo of a closed design" {
  set_time_limit(120s)
  first = open_a_and_b()
  second = open_tab("/")
  settle(second)
  draw(first)
  hold_along(first, [at(0.0, -20.0), at(0.0, 20.0)])
  second.click("My designs")
  expect rename(second, "A", "Moth") is none
  second.click("Close")
  settle(second)
  first.pointer_up()
  expect open_name(first) == "Moth" and strokes_in(first, "a") == 2

  open_named(first, "B")
  draw(second)
  open_named(first, "Moth")
  expect first.is_disabled("Undo") and strokes_in(first, "a") == 3
}

test "an earlier version's design joins the shelf once, and stays deleted" {
  set_time_limit(120s)
  tab = first_visit()
  design = Pattern.blank.design()
  area = each(TabStorageArea.unsent, TabStorageArea.local)
  tab.store(area, "design", json.encode(design), is_heard: false)
  for _ in 0..3 { reload(tab) }
  expect open_name(tab) == "My design" and saved_design(tab) == design
  second = open_tab("/")
  settle(second)
  expect shelf_names(second) == ["My design"]
  second.close()

  for step in ["My designs", "Delete My design"] { tab.click(step) }
  expect tab.has_text(css(".confirm"), "Delete “My design”?")
  for step in ["Cancel", "Close"] { tab.click(step) }
  expect shelf_names(tab) == ["My design"]
  delete_named(tab, "My design")
  expect open_name(tab) == "Courtyard" and tab.count(css(".rim")) == 6
  reload(tab)
  expect shelf_names(tab).is_empty()
}

test "a damaged design gets the notice, hides no others, and is left as it is" {
  set_time_limit(120s)
  tab = open_a_and_b()
  damaged = `{"name":"C","rank":3,"layout":{"umbrellas":[]},"stro`
  tab.store_file("designs/c", damaged.bytes)
  reload(tab)
  expect tab.is_visible("Your saved design couldn't be read.")
  for name in ["B", "A"] {
    open_named(tab, name)
    draw(tab)
  }

  expect strokes_in(tab, "a") == 1 and strokes_in(tab, "b") == 1 and shelf_names(tab) == ["A", "B"]
  expect tab.stored_file("designs/c")?.text() == damaged
}

test "deleting the open design opens the top one, and deleting another leaves it open" {
  tab = open_a_and_b()
  for (id, name, rank) in [("c", "C", 3), ("d", "D", 0)] { shelve(tab, id, name, rank, Design {}) }
  settle(tab)
  delete_named(tab, "D")
  expect open_name(tab) == "A"
  delete_named(tab, "A")
  expect open_name(tab) == "C" and shelf_names(tab) == ["C", "B"]
}

test "renaming a pattern by its name on the page puts it on the shelf, and isn't a step" {
  tab = open_square()
  pick_pattern(tab, "Four umbrellas, no ink")
  tab.click(css("#name"))
  tab.type("Name", "my DESIGN")
  tab.click("Rename")
  expect tab.has_text(role(:alert), "already called “My design”")
  tab.type("Name", "Moth")
  tab.click("Rename")
  expect tab.is_disabled("Undo") and shelf_names(tab) == ["Moth", "My design"]
  reload(tab)
  expect open_name(tab) == "Moth" and saved_design(tab) == Pattern.blank.design()
}

test "opening a design frames it, and drops the selection and an unfinished stroke" {
  tab = open_a_and_b()
  framed = tab.bounding_boxes(css(".rim"))
  tab.click("Zoom in")
  tab.press(each("n", "d"))
  open_named(tab, "B")
  expect tab.bounding_boxes(css(".rim")) == framed
  expect tab.count(css(".selected, #sight.down")) == 0
  expect strokes_in(tab, "a") == 0 and strokes_in(tab, "b") == 0
}

test "the shelf can be worked by keys alone, which leave the square alone" {
  tab = open_a_and_b()
  tab.press_in("My designs", "enter")
  while not tab.is_focused("Duplicate B") { tab.press("tab") }
  for key in ["u", "enter"] { tab.press(key) }
  expect tab.is_focused("Open B (2)")
  for key in ["tab", "enter", "end", "u", "enter"] { tab.press(key) }
  expect titles(tab) == ["B (2)u", "A", "B"] and tab.is_focused("Rename B (2)u")
  while not tab.is_focused("Delete B (2)u") { tab.press("tab") }
  tab.press("enter")
  tab.press_in(css(".confirm .danger"), "enter")
  expect titles(tab) == ["A", "B"] and tab.count(css(".shelf :focus")) == 1
  tab.press_in("Open B", "enter")
  expect open_name(tab) == "B" and tab.is_focused("My designs")
  expect stored_entry(tab, "designs/a")?.design() == Pattern.blank.design()
}
