import test_tabs { css }
import ./patterns { Pattern }
import ./square { lace_of, open_design, settle, tally }

test "the screen's budget pays for all of every pattern's lace, in a laptop's window" {
  set_time_limit(120s)
  curls = lace_of(Pattern.all[each(0..Pattern.all.size)].design(), 1200.0, 800.0, 10_000_000)
  expect curls.sum(curl => curl.dashes.size) <= screen_budget
}

test "on a sharp screen, the lace grows until 200,000 dashes are spent" with test_tabs {
  set_time_limit(120s)
  design = Pattern.rose_window.design()
  tab = open_design(design)
  tab.resize(1280, 800, pixel_ratio: 2.0)
  tab.reload()
  settle(tab)
  stage = tab.bounding_box(css("#stage"))
  curls = lace_of(design, 2.0 * stage.width, 2.0 * stage.height, 200_000)
  expect curls.sum(curl => curl.dashes.size) > 199_900
  expect tally(tab) == curls.size.with_noun("reflection", "reflections")
}
