import csv
import json
import test_tabs { BrowserTab, css, open_tab }
import ../rules/forms { Form }
import ../test_helpers/islands { open_small_island }
import ../test_helpers/reading { rows_with, saved, standing }
import ../test_helpers/steps { filter_by }
import ../test_helpers/targets { cell, grid }

with test_tabs

const limit = "Most doors for each enumerator"
const disputed = "Between them, the forms claim more than seven nights a week."

fn open_cleared() -> BrowserTab {
  tab = open_tab("/")
  tab.click("Settle 76 clear pairs")
  tab
}

fn said(tab: BrowserTab) -> Text { tab.texts(css(".summary")).join("") }

fn sheets(tab: BrowserTab) -> List<Text> { tab.texts(css(".call-sheet h3")) }

fn left_over(tab: BrowserTab) -> List<Text> { tab.texts(css(".left-over li")) }

// The doors on a sheet, and under each the names to ask about. The first sheet is number 1.
fn round(tab: BrowserTab, number: Int) -> List<Text> {
  tab.texts(css(".call-sheet:nth-child({number} of .call-sheet) :is(h4, b)"))
}

test "the plan shares 29 pairs among 24 doors, whether or not the clear pairs are settled" {
  set_time_limit(120s)
  tab = open_cleared()
  tab.click("Plan visits")
  expect tab.value(limit) == "5" and left_over(tab) == []
  expect said(tab) == "29 pairs need a visit. 24 doors are planned, and no pair is left over."
  expect sheets(tab) == [
    "Ada Moar 2 doors", "Ben Learmonth 3 doors", "Col Scarth 3 doors", "Dina Rosie 2 doors",
    "Effie Gunn 1 door", "Finn Towrie 2 doors", "Gail Norquoy 3 doors", "Hal Bews 2 doors",
    "Isa Kelday 4 doors", "Jo Matches 2 doors",
  ]
  expect round(tab, 3) == [
    "8 Mill Burn", "Eilidh Umphray", "Quarry Bunkhouse", "Edith Swanney", "Rory Craigie",
    "Angus Tulloch", "13 Ward Hill", "Priya Georgeson",
  ]
  expect tab.texts(css(".call-sheet:nth-child(7) h4"))
    == ["28 Cooper's Close", "5 Net Loft", "11 Net Loft"]
  expect tab.texts(css(".door li"))[0] == "Laurence Shearer 2012-01-29 {disputed}"
  written = tab.texts(css(".call-sheet"))
  expect not written.any(text => text.contains("Lowrie") or text.contains("10 Shore Street"))

  tab.click("Download")
  file = tab.downloads()[0].text()
  expect not file.contains("Lowrie") and not file.contains("10 Shore Street")
  lines = csv.rows(file, ',')
  expect lines.size == 30 and lines[0] == ["Enumerator", "Household", "Name", "Born", "Why"]
  expect lines[1] == ["Ada Moar", "5 Glebe Park", "Laurence Shearer", "2012-01-29", disputed]
  expect lines[1..].map(line => line[2..].join(" ")) == tab.texts(css(".door li"))
  expect Set.of(lines[1..].map(line => line[1])).keys() == tab.texts(css(".door h4"))

  for step in ["Close", "Undo"] { tab.click(step) }
  expect standing(tab) == (2942, 113, 110) and tab.is_disabled("Undo")
  tab.press("alt+v")
  expect tab.texts(css(".call-sheet")) == written
}

test "a lower limit leaves pairs over, and says which" {
  set_time_limit(120s)
  tab = open_cleared()
  tab.press("alt+v")
  tab.type(limit, "3")
  expect said(tab) == "29 pairs need a visit. 23 doors are planned, and 1 pair is left over."
  expect left_over(tab) == ["Nadia Delday of 1 Links Road, with Nadia Jamieson of 11 Kelp Green"]
  tab.type(limit, "1")
  expect said(tab) == "29 pairs need a visit. 10 doors are planned, and 14 pairs are left over."
  expect tab.count(css(".door li")) == 15 and left_over(tab).size == 14

  for step in ["Send them out", "Plan visits"] { tab.click(step) }
  expect tab.value(limit) == "1"
  expect said(tab) == "14 pairs need a visit. 9 doors are planned, and 5 pairs are left over."
}

test "a limit that isn't a whole number from 1 to 99 is refused" {
  tab = open_small_island()
  tab.press("alt+v")
  for typed in ["0", "100", "2.5", ""] {
    tab.type(limit, "99")
    expect round(tab, 1) == ["2 Market Street", "Rory Tayt", "John Muir"]
    tab.type(limit, typed)
    expect said(tab) == "Give a whole number from 1 to 99." and sheets(tab) == []
    expect tab.is_disabled("Download") and tab.is_disabled("Send them out")
  }
}

test "under a filter, only the matching rows are asked about" {
  set_time_limit(120s)
  tab = open_cleared()
  filter_by(tab, "Enumerator", "Ben Learmonth")
  tab.click("Plan visits")
  expect said(tab)
    == "8 pairs in this filter need a visit. 5 doors are planned, and 2 pairs are left over."
  expect sheets(tab) == ["Ben Learmonth 5 doors"]
  expect tab.texts(css(".door h4")) == [
    "10 Bridge Street", "10 Market Street", "15 Market Street", "22 Market Street",
    "35 Market Street",
  ]
  expect tab.texts(css(".door:last-child b")) == ["Phoebe Omand", "Hector Omand"]
  expect left_over(tab) == [
    "Rory Craigie of Quarry Bunkhouse, with Rory Craigie of 11 School Brae",
    "Fergus Mainland of 32 Market Street, with Fergus Heddle of 11 Net Loft",
  ]
}

test "a household that has two enumerators is two doors" {
  set_time_limit(120s)
  tab = open_cleared()
  tab.type("Search", "Rory Craigie")
  tab.click(cell("Quarry Bunkhouse", "Enumerator"))
  tab.paste(grid, "Effie Gunn")
  tab.type("Search", "Quarry Bunkhouse")
  tab.press("alt+v")
  expect said(tab)
    == "3 pairs in this filter need a visit. 2 doors are planned, and no pair is left over."
  expect sheets(tab) == ["Col Scarth 1 door", "Effie Gunn 1 door"]
  expect round(tab, 1) == ["Quarry Bunkhouse", "Edith Swanney", "Angus Tulloch"]
  expect round(tab, 2) == ["Quarry Bunkhouse", "Rory Craigie"]
}

test "the plan says so when nobody in the filter needs a visit" {
  tab = open_small_island()
  tab.type("Search", each("Flett", "no such name"))
  tab.press("alt+v")
  expect said(tab) == "Nobody in this filter needs a visit." and sheets(tab) == []
  expect tab.is_disabled("Download") and tab.is_disabled("Send them out")
}

test "sending out changes only the planned rows' Visit, in one step to undo" {
  set_time_limit(120s)
  tab = open_cleared()
  before = saved(tab)
  for step in ["Plan visits", "Download", "Send them out"] { tab.click(step) }
  expect tab.is_visible("Marked 29 rows as Sent back.") and standing(tab) == (2866, 37, 34)

  planned = csv.rows(tab.downloads()[0].text(), ',').map(line => (line[1], line[2]))
  var expected = copy before
  for row, form in before.forms {
    if planned.has((form.household, form.name)) {
      expected.set_form(row, Form { ..form, visit: :sent_back })
    }
  }

  expect saved(tab) == expected and expected.forms.count(form => form.visit == :sent_back) == 29
  tab.click("Plan visits")
  expect said(tab) == "Nobody needs a visit."
  for step in ["Close", "Undo"] { tab.click(step) }
  expect saved(tab) == before
}

test "sending out under a filter on Visit marks the planned rows, and keeps no pair" {
  tab = open_small_island()

  // Margaret becomes Rory Tait's visitor, so Peggy is weighed against him. That isn't suggested.
  for step in [cell("Margaret Flett"), "Pair by hand", cell("Rory Tait"), "Counts at B"] {
    tab.click(step)
  }

  filter_by(tab, "District", "Lanthorn")
  filter_by(tab, "Visit", "Once")
  before = saved(tab)
  for step in ["Plan visits", "Send them out"] { tab.click(step) }
  expect saved(tab).forms.filter(form => form.visit == :sent_back).map(form => form.name)
    == ["Peggy Flett"]
  expect saved(tab).people == before.people
}

test "a row with no birthday says so on its sheet, and has a blank in the download" {
  tab = open_small_island()
  for step in [cell("Olaf Leask"), "Pair by hand", cell("Olav Leask"), "Two people", "Reopen"] {
    tab.click(step)
  }

  filter_by(tab, "District", "Lanthorn")
  for step in ["Plan visits", "Download"] { tab.click(step) }
  thin = "The clues are thin, and this may be two people."
  expect tab.texts(css(".door li")) == ["Olaf Leask No birthday {thin}"]
  expect csv.rows(tab.downloads()[0].text(), ',')[1..]
    == [["Dina Rosie", "Skua Hall", "Olaf Leask", "", thin]]
}

test "a plan that another tab has overtaken isn't sent out, and is made again" {
  tab = open_small_island()
  tab.press("alt+v")
  var other = saved(tab)
  other.decide(Pair { a: 2, b: 3 }, :two_people)
  tab.store(:local, "census", json.encode(other), is_heard: false)
  tab.click("Send them out")
  expect saved(tab) == other and round(tab, 1) == ["2 Market Street", "John Muir"]
}

test "the plan is made, downloaded and sent out by keyboard" {
  tab = open_small_island()
  tab.press("alt+v")
  expect tab.is_focused(limit)
  for key in ["ctrl+a", "1", "enter", "tab", "tab", "tab", "enter"] { tab.press(key) }
  expect tab.value(limit) == "1" and tab.downloads().size == 1
  for key in ["tab", "enter"] { tab.press(key) }
  expect rows_with(tab, "Visit", "Sent back") == 2 and tab.is_focused(grid)
  tab.press("ctrl+z")
  expect rows_with(tab, "Visit", "Sent back") == 0
}

test "on a phone, the plan can be read and sent out" {
  set_time_limit(120s)
  tab = open_cleared()
  tab.resize(390, 800)
  tab.click("Plan visits")
  tab.type(limit, "3")
  expect not tab.overflows_horizontally(css("dialog, .papers"))
  for box in tab.bounding_boxes(css("dialog, dialog :is(input, button, .papers)")) {
    expect box.x >= 0.0 and box.x + box.width <= 390.0
    expect box.y >= 0.0 and box.y + box.height <= 800.0
  }

  tab.click("Send them out")
  expect tab.is_visible("Marked 28 rows as Sent back.")
}
