// How the page fits a desk and a phone.
import test_tabs { css, open_tab }
import ./test_helpers/islands { open_small_island }
import ./test_helpers/steps { filter_by }
import ./test_helpers/targets { cell }

with test_tabs

test "on a phone, the page fits and a heading's figures are in view" {
  tab = open_small_island()
  tab.resize(390, 800)
  tab.click("Counts at A")
  expect not tab.overflows_horizontally(css("html, main"))
  expect tab.bounding_boxes(css(".figures")).all(box => box.x + box.width <= 390.0)
}

test "on a phone, every control of the toolbar is within the screen's width" {
  set_time_limit(120s)
  tab = open_tab("/")
  tab.resize(390, 800)
  if each(false, true) { filter_by(tab, "Enumerator", "Ben Learmonth") }
  controls = tab.bounding_boxes(css(".tools > *, .tools :is(.segmented, .settle) button"))
  expect controls.size >= 20 and controls.all(box => box.x >= 0.0 and box.x + box.width <= 390.0)
  expect not tab.overflows_horizontally(css("html, main, .tools"))
}

test "at 1440 by 900, the Visit column shows without scrolling, and leaves room for a scrollbar" {
  set_time_limit(120s)
  tab = open_tab("/")
  tab.resize(1440, 900)
  (table, visit) = (tab.bounding_box(css(".data-grid")), tab.bounding_box(css("th", text: "Visit")))
  expect tab.bounding_box("Status").x > 0.0
  expect visit.x + visit.width + 15.0 <= table.x + table.width
}

test "a heading keeps its name when the table is scrolled to its last column" {
  tab = open_small_island()
  for key in ["down", "end"] { tab.press(key) }
  expect tab.bounding_box(css(".table-group button", text: "Kirkton")).x >= 0.0
}

test "no part of any heading moves when the table scrolls sideways, on a desk or a phone" {
  set_time_limit(120s)
  tab = open_small_island()
  tab.resize(each(1280, 390), 800)
  parts = css(".table-group :is(button, .figures)")
  for grouping in ["District", "Household", "Enumerator", "Likely doubles"] {
    tab.click("Group by {grouping}")
    tab.click(cell("Inga Flett"))
    before = tab.bounding_boxes(parts).map(box => box.x)
    tab.press("end")
    expect tab.bounding_box("Born").x < 0.0
    expect before.size >= 6 and tab.bounding_boxes(parts).map(box => box.x) == before

    // The first column is always in view, so it takes the second to scroll back.
    for key in ["home", "right"] { tab.press(key) }
  }
}
