import test_tabs { BrowserTab, css, open_tab }
import ../small_island { cell, filter_by, open_small_island }
import ../whole_island { go_to, standing }

with test_tabs

const limit = "Most doors for each enumerator"
const disputed = "Between them, the forms claim more than seven nights a week."

fn open_cleared() -> BrowserTab {
  tab = open_tab("/")
  tab.click("Settle 76 clear pairs")
  tab
}

fn said(tab: BrowserTab) -> Text { tab.texts(css(".summary")).join("") }

fn sheets(tab: BrowserTab) -> List<Text> { tab.texts(css(".call-sheet h3")) }

fn left_over(tab: BrowserTab) -> List<Text> { tab.texts(css(".left-over li")) }

// The doors on a sheet, and under each the names to ask about. The first sheet is number 1.
fn round(tab: BrowserTab, number: Int) -> List<Text> {
  tab.texts(css(".call-sheet:nth-child({number} of .call-sheet) :is(h4, b)"))
}

test "the plan shares 29 pairs among 24 doors, whether or not the clear pairs are settled" {
  set_time_limit(120s)
  tab = open_cleared()
  tab.click("Plan visits")
  expect tab.value(limit) == "5" and left_over(tab) == []
  expect said(tab) == "29 pairs need a visit. 24 doors are planned, and no pair is left over."
  expect sheets(tab) == [
    "Ada Moar 2 doors", "Ben Learmonth 3 doors", "Col Scarth 3 doors", "Dina Rosie 2 doors",
    "Effie Gunn 1 door", "Finn Towrie 2 doors", "Gail Norquoy 3 doors", "Hal Bews 2 doors",
    "Isa Kelday 4 doors", "Jo Matches 2 doors",
  ]
  expect round(tab, 3) == [
    "8 Mill Burn", "Eilidh Umphray", "Quarry Bunkhouse", "Edith Swanney", "Rory Craigie",
    "Angus Tulloch", "13 Ward Hill", "Priya Georgeson",
  ]
  expect tab.texts(css(".call-sheet:nth-child(7) h4"))
    == ["28 Cooper's Close", "5 Net Loft", "11 Net Loft"]
  expect tab.texts(css(".door li"))[0] == "Laurence Shearer 2012-01-29 {disputed}"
  written = tab.texts(css(".call-sheet"))
  expect not written.any(text => text.contains("Lowrie") or text.contains("10 Shore Street"))

  for step in ["Close", "Undo"] { tab.click(step) }
  expect standing(tab) == (2942, 113, 110) and tab.is_disabled("Undo")
  tab.press("alt+v")
  expect tab.texts(css(".call-sheet")) == written
}

test "a lower limit leaves pairs over, and says which" {
  set_time_limit(120s)
  tab = open_cleared()
  tab.press("alt+v")
  tab.type(limit, "3")
  expect said(tab) == "29 pairs need a visit. 23 doors are planned, and 1 pair is left over."
  expect left_over(tab) == ["Nadia Delday of 1 Links Road, with Nadia Jamieson of 11 Kelp Green"]
  tab.type(limit, "1")
  expect said(tab) == "29 pairs need a visit. 10 doors are planned, and 14 pairs are left over."
  expect tab.count(css(".door li")) == 15 and left_over(tab).size == 14
}

test "a limit that isn't a whole number from 1 to 99 is refused" {
  tab = open_small_island()
  tab.press("alt+v")
  for typed in ["0", "100", "2.5", ""] {
    tab.type(limit, "99")
    expect round(tab, 1) == ["2 Market Street", "Rory Tayt", "John Muir"]
    tab.type(limit, typed)
    expect said(tab) == "Give a whole number from 1 to 99." and sheets(tab) == []
  }
}

test "under a filter, only the matching rows are asked about" {
  set_time_limit(120s)
  tab = open_cleared()
  filter_by(tab, "Enumerator", "Ben Learmonth")
  tab.click("Plan visits")
  expect said(tab)
    == "8 pairs in this filter need a visit. 5 doors are planned, and 2 pairs are left over."
  expect sheets(tab) == ["Ben Learmonth 5 doors"]
  expect tab.texts(css(".door h4")) == [
    "10 Bridge Street", "10 Market Street", "15 Market Street", "22 Market Street",
    "35 Market Street",
  ]
  expect tab.texts(css(".door:last-child b")) == ["Phoebe Omand", "Hector Omand"]
  expect left_over(tab) == [
    "Rory Craigie of Quarry Bunkhouse, with Rory Craigie of 11 School Brae",
    "Fergus Mainland of 32 Market Street, with Fergus Heddle of 11 Net Loft",
  ]
}

test "a household that has two enumerators is two doors" {
  set_time_limit(120s)
  tab = open_cleared()
  go_to(tab, "Rory Craigie", "Quarry Bunkhouse")
  for _ in 0..5 { tab.press("right") }
  tab.paste(css("[role=grid]"), "Effie Gunn")
  tab.type("Search", "Quarry Bunkhouse")
  tab.press("alt+v")
  expect said(tab)
    == "3 pairs in this filter need a visit. 2 doors are planned, and no pair is left over."
  expect sheets(tab) == ["Col Scarth 1 door", "Effie Gunn 1 door"]
  expect round(tab, 1) == ["Quarry Bunkhouse", "Edith Swanney", "Angus Tulloch"]
  expect round(tab, 2) == ["Quarry Bunkhouse", "Rory Craigie"]
}

test "the plan says so when nobody in the filter needs a visit" {
  tab = open_small_island()
  tab.type("Search", each("Flett", "no such name"))
  tab.press("alt+v")
  expect said(tab) == "Nobody in this filter needs a visit." and sheets(tab) == []
}
