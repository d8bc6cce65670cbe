import test_tabs { css, wait }
import ./model { at }
import ./patterns { Pattern }
import ./samples { lace_of }
import ./square { drag_along, open_design, open_square, reload, saved_design, settle, tally }

test "the screen's budget pays for all of every pattern's lace, in a laptop's window" {
  set_time_limit(120s)
  curls = lace_of(Pattern.all[each(0..Pattern.all.size)].design(), 1200.0, 800.0, 10_000_000)
  expect curls.sum(curl => curl.dashes.size) <= screen_budget
}

test "on a sharp screen, the lace grows until 200,000 dashes are spent" with test_tabs {
  set_time_limit(120s)
  design = Pattern.rose_window.design()
  tab = open_design(design)
  tab.resize(1280, 800, pixel_ratio: 2.0)
  reload(tab)
  stage = tab.bounding_box(css("#stage"))
  curls = lace_of(design, 2.0 * stage.width, 2.0 * stage.height, 200_000)
  expect curls.sum(curl => curl.dashes.size) > 199_900
  expect tally(tab) == curls.size.with_noun("reflection", "reflections")
}

test "the picture sharpens when the window is moved to a sharper screen" with test_tabs {
  tab = open_square()
  tab.resize(1280, 800, pixel_ratio: 2.0)
  settle(tab)
  expect tab.attribute(css("#lace"), "width") == "2032"
}

test "the lace grows over many frames, and is woven to the end again when a stroke is added"
    with test_tabs {
  set_time_limit(120s)
  tab = open_design(Pattern.crossroads.design())
  drag_along(tab, [at(0.0, 0.0), at(30.0, 10.0)])
  stage = tab.bounding_box(css("#stage"))
  design = saved_design(tab)
  expect design.strokes.size == Pattern.crossroads.design().strokes.size + 1
  finished = lace_of(design, stage.width, stage.height, 200_000).size
  expect tally(tab) == finished.with_noun("reflection", "reflections")

  tab.set_frame_rate(1)
  tab.click("Daylight")
  wait(2s)
  so_far = tally(tab).cut(' ').0.replace(",", "").to_int() else panic("the tally is a number")
  expect 0 < so_far < finished / 2 and tab.attribute(css("#tally"), "aria-busy") == "true"
}
