import test_tabs
import ../test_helpers/islands { open_small_island }

with test_tabs

test "the download has the matching rows, and where each counts" {
  tab = open_small_island()
  tab.click("Counts at B")
  tab.type("Search", "margaret")
  tab.click("More")
  tab.click("Download the matching rows")
  lines = tab.downloads()[0].text().replace(`"`, "").lines()
  expect lines.size == 2 and lines[0].ends_with("Visit,Note,Counts at")
  expect lines[1]
    == "Margaret Flett,Visitor,2006-03-11,F,1 Kirk Wynd,Kirkton,Child,2,Yes,Ada Moar,Once,,Skua Hall"
}
