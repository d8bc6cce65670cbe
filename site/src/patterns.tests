import test_tabs { css }
import ./contact { contacts_among }
import ./samples { two_rims }
import ./square { open_name, open_square, reload, saved_design }

fn count_contacts(pattern: Pattern) -> Int { contacts_among(pattern.design().layout.rims()).size }

// The chains of lace only close up where rims touch exactly.
test count_contacts {
  :courtyard   => 5
  :crossroads  => 4
  :rose_window => 6
  :procession  => 10
  :blank       => 4
}

test "a pattern is a new design, all in view, and leaves the last one as it was" with test_tabs {
  tab = open_square()
  tab.click("Zoom in")
  tab.click("Patterns")
  tab.click("Four umbrellas, no ink")
  stage = tab.bounding_box(css("#stage"))
  rims = tab.bounding_boxes(css(".rim"))
  expect rims.size == 4
  expect rims.all(rim => stage.y < rim.y and rim.y + rim.height < stage.y + stage.height)
  expect open_name(tab) == "Untitled" and tab.is_disabled("Undo")
  reload(tab)
  expect saved_design(tab).layout.rims() == two_rims
}
