import test_tabs { css }
import ../test_helpers/islands { open_small_island }

with test_tabs

test "the help says that a household comes along" {
  tab = open_small_island()
  tab.press("f1")
  expect tab.has_text(css(".help"), "the rest of its household comes along")
}

test "the help says how to type a choice, and how to go on when a row has left" {
  tab = open_small_island()
  tab.press("f1")
  for words in ["type the start of one", "until you pick a row", "isn't a shortcut"] {
    expect tab.has_text(css(".help"), words)
  }
}
