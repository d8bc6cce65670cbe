import ./paper { Paper }
import ./patterns { Pattern }
import ./samples { lace_of }

test "a poster's budget pays for all of every pattern's lace, on the largest paper" {
  set_time_limit(120s)
  design = Pattern.all[each(0..Pattern.all.size)].design()
  (width, height) = Paper.inches_18_by_24.pixels(:landscape)
  curls = lace_of(design, F64(width) / grain, F64(height) / grain, 10_000_000)
  expect curls.sum(curl => curl.dashes.size) <= poster_budget
}
