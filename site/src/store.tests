// Page tests of what the browser keeps.
import test_tabs { css, wait }
import ./design { Design }
import ./model { at }
import ./patterns { Pattern }
import ./shelving { open_moth_and_fern, open_named, shelf_names, strokes_in, unreadable_notice }
import ./square {
  drag_along, draw, open_id, open_name, open_square, pick_pattern, reload, saved_design, settle,
  shelve, stored_entry,
}

with test_tabs

test "a pattern joins the shelf when it's first changed, and a reload then stays on it" {
  tab = open_square()
  pick_pattern(tab, "Four umbrellas, no ink")
  expect tab.stored_file("designs/{open_id(tab)}") is none
  tab.press("u")
  shelve(tab, "other", "Higher up", 50, Design {})
  reload(tab)
  expect open_name(tab) == "Untitled" and tab.count(css(".rim")) == 5

  // This one isn't on the shelf to come back to.
  pick_pattern(tab, "Four umbrellas, no ink")
  reload(tab)
  expect open_name(tab) == "Higher up"
}

test "a design that's damaged while it's open is left alone, and goes on as another" {
  tab = open_square()
  damaged = "designs/{open_id(tab)}"
  tab.store_file(damaged, "rubbish".bytes)
  settle(tab)
  expect tab.is_visible(unreadable_notice)
  tab.press("u")
  reload(tab)
  expect saved_design(tab).layout.umbrellas.size == 3
  expect tab.stored_file(damaged)?.text() == "rubbish"
}

test "the notice goes when another tab mends or removes the damaged design" {
  set_time_limit(120s)
  tab = open_square()
  tab.store_file("designs/moth", "rubbish".bytes)
  settle(tab)
  expect tab.is_visible(unreadable_notice)
  is_mended = each(true, false)
  if is_mended {
    shelve(tab, "moth", "Moth", 5, Design {})
  } else {
    tab.store_file("designs/moth", none)
  }

  wait(1s)
  expect not tab.is_visible(unreadable_notice) and shelf_names(tab).has("Moth") == is_mended
}

test "a notice that was put away comes back for another damaged design" {
  tab = open_square()
  tab.store_file("designs/first", "rubbish".bytes)
  settle(tab)
  tab.click("Don't show again")
  reload(tab)
  expect not tab.is_visible(unreadable_notice)
  tab.store_file("designs/second", "rubbish".bytes)
  settle(tab)
  expect tab.is_visible(unreadable_notice)
}

test "a damaged design gets the notice, hides no others, and is left as it is" {
  set_time_limit(120s)
  tab = open_moth_and_fern(Pattern.blank.design())
  damaged = `{"name":"C","rank":3,"layout":{"umbrellas":[]},"stro`
  tab.store_file("designs/c", damaged.bytes)
  reload(tab)
  expect tab.is_visible(unreadable_notice)
  for name in ["Fern", "Moth"] {
    open_named(tab, name)
    draw(tab)
  }

  expect strokes_in(tab, "moth") == 1
    and strokes_in(tab, "fern") == 1
    and shelf_names(tab) == ["Moth", "Fern"]
  expect tab.stored_file("designs/c")?.text() == damaged
}

// A test can't kill the browser, so this looks among the stored files, which outlast that.
test "each change is kept where a crash can't take it" {
  tab = open_square()
  drag_along(tab, [at(20.0, -100.0), at(20.0, 100.0)])
  expect stored_entry(tab, open_id(tab))?.strokes.size == 1
}
