import json
import time { Date }
import ../rules/audit { Audit }
import ../rules/forms { District, Form }
import ../rules/matching
import ../rules/residence
import ../rules/review { Review }

test "an island has a few thousand rows, in every district" {
  forms = returns(first_seed).forms
  expect 2500 <= forms.size <= 3500
  expect District.all.all(district => forms.count(form => form.district == district) > 200)
}

test "a seed always gives the same island" {
  expect returns(7) == returns(7) and returns(7) != returns(8)
}

// Follows the advice, and sends someone back only where there's none.
fn settle_everything(edit census: Census) {
  suggested = matching.search(census.forms).pairs
  while Review(census.people, suggested).undecided.first() is some(pair) {
    if residence.advise(census, pair).verdict == :undecided {
      census.set_form(pair.a, Form { ..census.forms[pair.a], visit: :sent_back })
    }

    census.decide(pair, residence.advise(census, pair).verdict)
  }
}

test "a supervisor who follows the advice and reads the margins gets the count right" {
  var census = returns(first_seed)
  expect Audit(census).extra == 34 + 4 + 3 * 2 + 26 + 17 + 7 + 10
  settle_everything(edit census)
  expect Audit(census) is Audit { extra: 4, missed: 0, misplaced: 0, .. }

  for row, form in copy census.forms {
    date = form.note.strip_prefix("In the margin: born ") else continue
    census.set_form(row, Form { ..form, born: Date.parse(date) })
  }

  settle_everything(edit census)
  expect Audit(census).is_perfect()
}

test "other seeds give forms that can be saved and read back" {
  census = returns(each(0..12))
  expect json.try_decode<Census>(json.encode(census)) == census
}
