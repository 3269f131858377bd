import test_tabs { BoundingBox, BrowserTab, css, open_tab }
import ../island/geography { Point }
import ../rules/forms { District }
import ../test_helpers/islands { open_small_island }
import ../test_helpers/reading { card_households, names }
import ../test_helpers/targets { cell }

with test_tabs

test "the chart has each district's range, and a thread for each undecided pair" {
  tab = open_small_island()
  expect tab.texts(css(".chart .name"))[1..3] == ["Kirkton", "Lanthorn"]
  expect tab.texts(css(".chart .count")) == ["0", "2 to 5", "1 to 2", "0", "1 to 2", "0", "0"]
  expect tab.count(css(".thread")) == 3
  tab.click("Counts at B")
  expect tab.texts(css(".chart .count")) == ["0", "2 to 4", "2", "0", "1 to 2", "0", "0"]
  expect tab.count(css(".thread")) == 2
}

test "the pins are in the districts of the pair on the card" {
  tab = open_small_island()
  pins = tab.bounding_boxes(css(".pin"))
  expect pins[0].overlaps(tab.bounding_box("Show Kirkton"))
  expect pins[1].overlaps(tab.bounding_box("Show Lanthorn")) and pins[1].y < pins[0].y
}

test "a click on a district filters the table, and another clears that" {
  tab = open_small_island()
  tab.click("Show Kirkton")
  tab.click("Show Lanthorn")
  expect names(tab) == ["Peggy Flett", "Olaf Leask"]
  tab.click("Show Lanthorn")
  expect names(tab).size == 9
}

fn expect_nothing_covered(tab: BrowserTab) {
  pins = tab.bounding_boxes(css(".pin"))
  expect pins.size == 2 and not pins[0].overlaps(pins[1])
  for label in tab.bounding_boxes(css(".chart .label")) {
    expect not pins.any(pin => pin.overlaps(label))
  }
}

test "Nadia Groat's pins leave Fellside's name and figures readable" {
  set_time_limit(120s)
  tab = open_tab("/")
  tab.resize(1440, 900)
  for key in ["alt+a", "alt+n"] { tab.press(key) }
  expect tab.has_text(css(".pair-card"), "Nadia Groat")
  expect tab.texts(css(".chart .label text"))[..2] == ["Fellside", "234 to 253"]
  expect_nothing_covered(tab)
}

// Whether what's drawn in `box` is within `reach` of a point on the chart, which is centered in
// `svg`.
fn is_within(box: BoundingBox, reach: Point, at: Point, svg: BoundingBox) -> Bool {
  scale = min(svg.width / 420.0, svg.height / 260.0)
  x = (box.x - svg.x - svg.width / 2.0) / scale + 210.0 - F64(at.x)
  y = (box.y - svg.y - svg.height / 2.0) / scale + 130.0 - F64(at.y)
  max(-x, x + box.width / scale) <= F64(reach.x) and max(-y, y + box.height / scale) <= F64(reach.y)
}

test "the widest labels fit the room that's kept for them, on a desk or a phone" {
  set_time_limit(180s)
  tab = open_tab("/")
  tab.press("alt+m")
  tab.type("Column", "District")
  tab.type("New value", "Fellside")
  tab.click("Change 2,689 rows")
  expect tab.texts(css(".chart .count"))[0] == "2832 to 2942"
  for (width, height) in [(1440, 900), (1024, 600), (390, 800)] {
    tab.resize(width, height)
    svg = tab.bounding_box(css(".chart svg"))
    for i, label in tab.bounding_boxes(css(".chart .label")) {
      expect is_within(label, geography.label_reach, geography.middle(District.all[i]), svg)
    }
  }
}

test "pair after pair, the pins cover no label, and not each other" {
  set_time_limit(180s)
  tab = open_tab("/")
  for _ in 0..20 {
    tab.press("alt+n")
    expect_nothing_covered(tab)
  }
}

test "two rows of one household have a pin each" {
  tab = open_small_island()
  tab.click(cell("Inga Flett"))
  for key in ["alt+w", "down"] { tab.press(key) }
  expect card_households(tab) == ["A 1 Kirk Wynd", "B 1 Kirk Wynd"]
  expect_nothing_covered(tab)
}
