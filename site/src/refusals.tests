// Page tests of changes that the browser refuses to keep.
import test_tabs { BrowserTab, wait }
import ./design { Design }
import ./model { at }
import ./samples { design_of }
import ./shelving {
  delete_named, expect_kept, open_moth_and_fern, open_named, rename_open, shelf_in, unsaved_notice,
}
import ./square {
  drag_along, draw, has_ink, open_second_tab, open_square, reload, saved_design, settle,
}

with test_tabs

fn one_stroke() -> Design { design_of([], [[at(-500.0, 100.0), at(500.0, 100.0)]]) }

test "refused changes are saved within ten seconds of there being room, with nothing touched" {
  set_time_limit(120s)
  tab = open_moth_and_fern(one_stroke())
  tab.set_storage_full(true)
  draw(tab)
  delete_named(tab, "Fern")
  wait(each(0s, 61s))
  expect tab.is_visible(unsaved_notice)
  tab.set_storage_full(false)
  wait(10s)
  expect_kept([tab], ["Moth: 2 strokes"])
}

test "a refused change doesn't replace what another tab has saved since" {
  set_time_limit(120s)
  (first, second) = (open_moth_and_fern(one_stroke()), open_second_tab())
  first.set_storage_full(true)
  draw(first)
  open_named(first, "Fern")
  expect first.is_visible(unsaved_notice)
  first.set_storage_full(false)
  for _ in 0..3 { draw(second) }
  draw(first)
  wait(1s)
  expect_kept([first, second], ["Fern: 2 strokes", "Moth: 4 strokes"])
}

test "a deletion in a full browser doesn't take what another tab saves in that design afterward" {
  set_time_limit(120s)
  (first, second) = (open_moth_and_fern(one_stroke()), open_second_tab())
  open_named(first, "Fern")
  first.set_storage_full(true)
  draw(first)
  delete_named(first, "Moth")
  expect first.is_visible(unsaved_notice)
  first.set_storage_full(false)
  for _ in 0..3 { draw(second) }
  draw(first)
  wait(1s)
  expect_kept([first, second], ["Fern: 3 strokes", "Moth: 4 strokes"])
}

type Deed = drawing | renaming | deleting

// Does it to the open design, which is Moth. Each tab's `count` gives a different result.
fn change_moth(tab: BrowserTab, deed: Deed, count: Int) {
  match deed {
    :drawing => for _ in 0..count { draw(tab) }
    :deleting => delete_named(tab, "Moth")
    :renaming => {
      expect rename_open(tab, "Moth {count}") is none
      settle(tab)
    }
  }
}

test "of two tabs' changes to a design the later stays, whatever they are and whichever is saved first" {
  set_time_limit(5m)
  (first, second) = (open_moth_and_fern(one_stroke()), open_second_tab())
  first.set_storage_full(true)
  change_moth(first, each(Deed.drawing, Deed.renaming), 1)
  (later, is_refused_too) = (each(Deed.drawing, Deed.renaming, Deed.deleting), each(false, true))
  first.set_storage_full(is_refused_too)
  change_moth(second, later, 2)
  first.set_storage_full(false)
  wait(10s)
  expect_kept([first, second], match later {
    :drawing => ["Moth: 3 strokes", "Fern: 1 stroke"]
    :renaming => ["Moth 2: 1 stroke", "Fern: 1 stroke"]
    :deleting => ["Fern: 1 stroke"]
  })
}

test "tabs whose changes to different designs were refused both get them saved" {
  set_time_limit(120s)
  (first, second) = (open_moth_and_fern(one_stroke()), open_second_tab())
  open_named(second, "Fern")
  first.set_storage_full(true)
  change_moth(first, :renaming, 1)
  draw(second)
  first.set_storage_full(false)
  wait(10s)
  expect_kept([first, second], ["Fern: 2 strokes", "Moth 1: 1 stroke"])
}

test "the browser asks before a tab is closed, for just as long as a change is unsaved" {
  set_time_limit(120s)
  tab = open_moth_and_fern(one_stroke())
  draw(tab)
  reload(tab)
  expect tab.browser_messages().is_empty()
  tab.set_storage_full(true)
  draw(tab)
  reload(tab)
  expect tab.browser_messages() == ["Leave site?"]
}

test "a notice shows for as long as changes can't be kept, and they're kept once they can be" {
  tab = open_square()
  tab.set_storage_full(true)
  tab.press("u")
  wait(20s)
  expect tab.is_visible(unsaved_notice)
  tab.set_storage_full(false)
  tab.press("u")
  wait(1s)
  expect not tab.is_visible(unsaved_notice) and saved_design(tab).layout.umbrellas.size == 4
}

test "drawing goes on when the browser has no room to save" {
  tab = open_square()
  tab.set_storage_full(true)
  drag_along(tab, [at(20.0, -100.0), at(20.0, 100.0)])
  drag_along(tab, [at(60.0, -100.0), at(60.0, 100.0)])
  expect has_ink(tab, at(20.0, 0.0)) and has_ink(tab, at(60.0, 0.0))
}

test "a run of refused changes to several designs is saved as it ended" {
  set_time_limit(120s)
  tab = open_moth_and_fern(one_stroke())
  tab.set_storage_full(true)
  for _ in 0..3 { draw(tab) }
  tab.click("Undo")
  expect rename_open(tab, "Wren") is none
  for step in ["My designs", "Duplicate Fern", "Close"] { tab.click(step) }
  delete_named(tab, "Fern (2)")
  tab.set_storage_full(false)
  wait(10s)
  reload(tab)
  expect shelf_in(tab) == ["Wren: 3 strokes", "Fern: 1 stroke"]
}
