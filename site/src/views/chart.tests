import test_tabs { BrowserTab, css, open_tab }
import ../small_island { names, open_small_island }

with test_tabs

test "the chart has each district's range, and a thread for each undecided pair" {
  tab = open_small_island()
  expect tab.texts(css(".chart .name"))[1..3] == ["Kirkton", "Lanthorn"]
  expect tab.texts(css(".chart .count")) == ["0", "2 to 5", "1 to 2", "0", "1 to 2", "0", "0"]
  expect tab.count(css(".thread")) == 3
  tab.click("Counts at B")
  expect tab.texts(css(".chart .count")) == ["0", "2 to 4", "2", "0", "1 to 2", "0", "0"]
  expect tab.count(css(".thread")) == 2
}

test "the pins are in the districts of the pair on the card" {
  tab = open_small_island()
  pins = tab.bounding_boxes(css(".pin"))
  expect pins[0].overlaps(tab.bounding_box("Show Kirkton"))
  expect pins[1].overlaps(tab.bounding_box("Show Lanthorn")) and pins[1].y < pins[0].y
}

test "a click on a district filters the table, and another clears that" {
  tab = open_small_island()
  tab.click("Show Kirkton")
  tab.click("Show Lanthorn")
  expect names(tab) == ["Peggy Flett", "Olaf Leask"]
  tab.click("Show Lanthorn")
  expect names(tab).size == 9
}

fn expect_nothing_covered(tab: BrowserTab) {
  pins = tab.bounding_boxes(css(".pin"))
  expect pins.size == 2 and not pins[0].overlaps(pins[1])
  for label in tab.bounding_boxes(css(".chart .label")) {
    expect not pins.any(pin => pin.overlaps(label))
  }
}

test "Nadia Groat's pins leave Fellside's name and figures readable" {
  set_time_limit(120s)
  tab = open_tab("/")
  tab.resize(1440, 900)
  for key in ["alt+a", "alt+n"] { tab.press(key) }
  expect tab.has_text(css(".pair-card"), "Nadia Groat")
  expect tab.texts(css(".chart .label text"))[..2] == ["Fellside", "234 to 253"]
  expect_nothing_covered(tab)
}
