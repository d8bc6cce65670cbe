import test_tabs { becomes_true, css, open_tab }

with test_tabs

test "the first screen shows a design, whose lace grows until it's finished" {
  tab = open_tab("/")
  expect becomes_true(5s, () => tab.attribute(css("#tally"), "aria-busy") == "false")
  expect tab.color_at(css("#scenery"), 5.0, 5.0).a == 255
  expect tab.color_at(css("#lace"), 5.0, 5.0).a == 0
}
