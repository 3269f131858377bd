import test_tabs { BrowserTab }
import ../small_island { names, open_small_island }

with test_tabs

// A tab that's frozen, or kept for the Back button, doesn't hear what another one saves.
fn save_unheard(tab: BrowserTab) -> Text {
  theirs =
    (tab.stored(:local, "census") else panic("it opens with a save")).replace("Inga", "Ingrid")
  tab.store(:local, "census", theirs, is_heard: false)
  theirs
}

test "a verdict in a tab that was asleep doesn't erase another tab's work" {
  tab = open_small_island()
  _ = save_unheard(tab)
  tab.click("Counts at B")
  tab.reload()
  expect names(tab)[0] == "Ingrid Flett"
}
