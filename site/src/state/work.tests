// Saving the work, and sharing it with another tab.
import test_tabs { BrowserTab, css, open_tab, wait }
import ../test_helpers/islands { open_small_island }
import ../test_helpers/reading { column, masthead, names }
import ../test_helpers/targets { cell, grid }
import ./commands { Command }

with test_tabs

// A tab that's frozen, or kept for the Back button, doesn't hear what another one saves.
fn save_unheard(tab: BrowserTab) -> Text {
  theirs =
    (tab.stored(:local, "census") else panic("it opens with a save")).replace("Inga", "Ingrid")
  tab.store(:local, "census", theirs, is_heard: false)
  theirs
}

test "a verdict in a tab that was asleep doesn't erase another tab's work" {
  tab = open_small_island()
  _ = save_unheard(tab)
  tab.click("Counts at B")
  tab.reload()
  expect names(tab)[0] == "Ingrid Flett"
}

// There's something to undo, something to redo, and a cell under the cursor.
fn open_partway() -> BrowserTab {
  tab = open_small_island()
  for key in ["alt+n", "alt+a", "alt+b", "ctrl+z"] { tab.press(key) }
  tab
}

test "no command saves over work that its tab hasn't seen" {
  set_time_limit(180s)
  command = each(Command.all)
  tab = open_partway()
  tab.press("ctrl+k")
  tab.type(css("dialog input"), command.label)
  theirs = save_unheard(tab)
  tab.press("enter")
  if command == :bulk_edit { tab.click("Change 9 rows") }
  if command == :new_returns { tab.click("Replace") }
  expect tab.stored(:local, "census") == theirs
  expect not tab.is_visible("Changed 9 rows.")
  expect not tab.is_visible("Settled 1 pair by the residence rules.")
}

test "a tab that's behind catches up and says so, and the change can then be made" {
  tab = open_partway()
  theirs = save_unheard(tab)
  tab.paste(grid, "Ruairi Tait")
  expect tab.stored(:local, "census") == theirs and tab.is_visible(cell("Ingrid Flett"))
  expect tab.screen().contains("Another tab") and tab.is_disabled("Undo")

  tab.paste(grid, "Ruairi Tait")
  tab.click("Settle 1 clear pair")
  tab.press("alt+m")
  tab.click("Change 9 rows")
  expect tab.is_visible("Changed 9 rows.")
  expect tab.is_visible("Settled 1 pair by the residence rules.")
  tab.reload()
  expect names(tab)[..3] == ["Ingrid Flett", "Margaret Flett", "Ruairi Tait"]
}

test "work that's on the screen outlasts the loss of its save" {
  tab = open_partway()
  tab.store(:local, "census", none, is_heard: each(true, false))
  tab.press("ctrl+shift+z")
  tab.reload()
  expect names(tab, having: ".is-visitor") == ["Rory Tait"]
}

const warning = "The work that was saved here can't be read. Your next change will replace it."

test "she's told when her saved work can't be read" {
  set_time_limit(120s)
  tab = open_partway()
  tab.store(:local, "census", (tab.stored(:local, "census") else "").first_bytes(900))
  tab.reload()
  expect tab.is_visible(warning)
}

test "there's a lasting warning just when there's a save, and it wasn't loaded" {
  set_time_limit(180s)
  tab = open_small_island()
  sound = tab.stored(:local, "census") else panic("it opens with a save")
  saves: List<Text?> = [
    none,
    sound,
    "[]",
    sound.replace(`"nights":7`, `"nights":8`),
    sound.replace("kirkton", "mainland"),
    sound.replace("[0,1,", "[1,0,"),
  ]
  save = each(saves)
  tab.store(:local, "census", save, is_heard: false)
  tab.reload()
  wait(20s)
  is_lost = save is not none and names(tab)[0] != "Inga Flett"
  expect is_lost == (save is not none and save != sound)
  expect tab.is_visible(warning) == is_lost
}

test "two tabs share their work, and a half-typed cell doesn't erase the other's change" {
  set_time_limit(120s)
  tab = open_small_island()
  other = open_tab("/")
  tab.click("Counts at B")
  tab.click(cell("Inga Flett"))
  tab.press("I")

  other.click(cell("Inga Flett", "Born"))
  other.paste(grid, "1976-05-20")
  expect tab.is_disabled("Undo")
  tab.press("enter")
  expect names(other)[0] == "I" and column(other, "Born")[0] == "1976-05-20"
  expect masthead(other) == ["9", "1", "8", "2"]
}

test "a damaged save gives way to the first island" {
  tab = open_small_island()
  tab.store(:local, "census", `{"forms":[]}`)
  tab.reload()
  expect masthead(tab)[0] == "2,942"
}

test "work goes on when it can't be saved" {
  tab = open_small_island()
  tab.set_storage_full(true)
  tab.click("Two people")
  tab.click("Next pair")
  tab.click("Two people")
  expect masthead(tab) == ["9", "0", "9", "1"] and tab.screen().contains("save")
}
