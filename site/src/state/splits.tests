// What she's told when a verdict splits someone who was confirmed on several forms.
import test_tabs { open_tab, wait }
import ../rules/census { Census }
import ../rules/people { Pair, Side }
import ../rules/samples
import ../test_helpers/islands { open_with }
import ../test_helpers/reading { messages, saved, standing }
import ../test_helpers/steps { search_and_pick }
import ../test_helpers/targets { cell }

with test_tabs

test "splitting someone who is on three forms says how each row now stands" {
  set_time_limit(120s)
  tab = open_tab("/")
  search_and_pick(tab, "Alice Marwick", "23 Mill Burn")
  for step in ["Counts at B", "Next pair", "Counts at B"] { tab.click(step) }
  expect standing(tab).0 == 2940 and messages(tab) == []

  search_and_pick(tab, "Alice Marwick", "23 Mill Burn")
  tab.click(each("Two people", "Reopen"))
  expect messages(tab) == [
    "Alice Marwick's 3 forms now count as two people. One counts at 23 Mill Burn. "
      + "The other counts at 13 Broch Lane, and is a visitor at Fulmar Hall.",
  ]
  expect standing(tab).0 == 2941 and tab.is_visible("Dismiss")
  tab.click("Undo")
  expect standing(tab).0 == 2940
}

// Someone who was confirmed on `count` forms, in any order of winners, and then a bystander.
fn confirmed_on(count: Size) -> Census {
  var census = samples.census_of(
    List.filled_by(count + 1, row => samples.form("Anna Flett", "", "House {row}"))
  )
  for row in 1..count {
    census.decide(census.people.restate(Pair { a: 0, b: row }), :counts_at(each(Side.all)))
  }

  census
}

// Reads the message as she would. For each house that it names, it gives the one where that row's
// person is said to count.
fn homes_told(message: Str) -> Map<Int, Int> {
  var homes = Map<Int, Int>()
  for sentence in message.split_text("counts at ").list()[1..] {
    houses = sentence.split_text("House ").list()[1..].filter_map(rest => rest[..1].to_int())
    expect sentence.contains("visitor") == (houses.size > 1)
    for house in houses { homes[house] = houses[0] }
  }

  homes
}

test "any verdict that splits three or more forms says where each counts, and no other does" {
  set_time_limit(300s)
  count = each(2, 3, 4)
  census = confirmed_on(count)
  tab = open_with(census)
  for row in 0..count {
    if census.people.counts(row) { continue }
    for key in ["alt+x", "alt+o", if row < census.people.home(row) { "alt+a" } else { "alt+b" }] {
      tab.click(cell("House {row}", "Household"))
      tab.press(key)
      now = saved(tab).people
      is_split = now.persons.leaders[..count].any(home => home != now.home(0))
      if is_split and count >= 3 {
        expect messages(tab).map(homes_told)
          == [Map.of(List.filled_by(count, at => at), at => (at, Int(now.home(at))))]
      } else {
        expect messages(tab) == []
      }

      // Once it's untrue, it has to go.
      tab.click("Undo")
      expect messages(tab) == []
    }
  }
}

test "the message outlasts other work, until it's dismissed" {
  set_time_limit(120s)
  var census =
    samples.census_of(List.filled_by(6, row => samples.form("Anna Flett", "", "House {row}")))
  for b in 1..=3 { census.decide(Pair { a: 0, b }, :counts_at(:a)) }
  tab = open_with(census)
  for step in [
    cell("House 1", "Household"), "Reopen", cell("House 4", "Household"), "Pair by hand",
    cell("House 5", "Household"),
  ] {
    tab.click(step)
  }

  tab.click("Counts at A")
  wait(5m)
  expect messages(tab) == [
    "Anna Flett's 4 forms now count as two people. One counts at House 1. "
      + "The other counts at House 0, and is a visitor at House 2 and at House 3.",
  ]
  for step in ["OK", "Undo"] { tab.click(step) }
  expect messages(tab) == []
}
