// Shares out the second visits among the enumerators, with few knocks.
import ./census { Census }
import ./doors { Door }
import ./forms { Form }
import ./people { Pair }
import ./residence

// The most doors that one enumerator is given.
pub type Limit = Int where 1 <= it <= 99

pub fn read_limit(typed: Str) -> Limit? { Limit.of(try typed.trim().parse_digits(10)) }

// A knock at one door, to ask about `rows`. That answers `pairs`, which no earlier choice had.
pub data Call { door: Door, rows: List<Size>, pairs: List<Pair> }

// `calls` go by enumerator, and then in walking order.
pub data Plan { needed: List<Pair>, calls: List<Call>, left_over: List<Pair> }

pub fn Plan.new(census: Census, undecided: [Pair], matching_rows: Set<Size>, limit: Limit) -> Plan {
  require undecided.all(pair => pair.b < census.forms.size)
  claim result.needed == undecided.filter(pair => {
    (matching_rows.has(pair.a) or matching_rows.has(pair.b))
      and residence.advise(census, pair).verdict == :undecided
  })

  // Each is either answered or left over, and is left over only if all who could ask are full.
  claim every pair: Pair {
    is_answered = asks_about(result.calls, pair.a) or asks_about(result.calls, pair.b)
    result.left_over.has(pair) == (result.needed.has(pair) and not is_answered)
  }

  claim every pair in result.left_over {
    every door: Door {
      if can_answer(door, pair, census.forms, matching_rows) {
        doors_given(result.calls, door.enumerator) == limit
      }
    }
  }

  // Nobody has too many doors, and no door is listed twice or knocked on for nothing.
  claim every enumerator: Text { doors_given(result.calls, enumerator) <= limit }
  claim result.calls.all_distinct(call => call.door)
  claim every call in result.calls { is_sound(call, census.forms, result.needed, matching_rows) }
  claim every one in result.calls {
    every other in result.calls {
      one == other or one.pairs.all(pair => not other.pairs.has(pair))
    }
  }

  forms = census.forms
  needed = undecided.filter(pair => needs_visit(census, matching_rows, pair))
  options = possible_calls(forms, needed, matching_rows)
  var calls = List<Call>(), loads = Map<Text, Size>(), is_asked = List.filled(forms.size, false)
  while best_option(options, is_asked, loads, limit) is some(at) {
    invariant every row in 0..forms.size { is_asked[row] == asks_about(calls, row) }
    invariant every enumerator: Text {
      (loads.get(enumerator) else 0) == doors_given(calls, enumerator) <= limit
    }

    invariant every call in calls { is_sound(call, forms, needed, matching_rows) }
    invariant every call in calls {
      every pair in needed {
        if can_answer(call.door, pair, forms, matching_rows) { not is_open(pair, is_asked) }
      }
    }

    invariant calls.all_distinct(call => call.door)
    invariant every one in calls {
      every other in calls {
        one == other or one.pairs.all(pair => not other.pairs.has(pair))
      }
    }

    door = options[at].door
    call =
      call_at(forms, door, options[at].pairs.filter(pair => is_open(pair, is_asked)), matching_rows)
    mark(edit is_asked, call.rows)
    loads.get_or_insert(door.enumerator, 0) += 1
    calls.push(call)
  }

  prove every door: Door {
    every pair in needed {
      if can_answer(door, pair, forms, matching_rows) and is_open(pair, is_asked) {
        doors_given(calls, door.enumerator) == limit
      }
    }
  }

  Plan {
    calls: calls.sorted_by(call => call.door.rank()),
    left_over: needed.filter(pair => is_open(pair, is_asked)),
    needed,
  }
}

spec fn asks_about(calls: [Call], row: Size) -> Bool { calls.any(call => call.rows.has(row)) }

spec fn doors_given(calls: [Call], enumerator: Text) -> Int {
  calls.count(call => call.door.enumerator == enumerator)
}

// Whether a row matches the filter, and is behind this door.
spec fn is_at(door: Door, row: Size, forms: [Form], matching_rows: Set<Size>) -> Bool {
  row < forms.size
    and matching_rows.has(row)
    and forms[row].enumerator == door.enumerator
    and forms[row].household == door.household
}

spec fn can_answer(door: Door, pair: Pair, forms: [Form], matching_rows: Set<Size>) -> Bool {
  is_at(door, pair.a, forms, matching_rows) or is_at(door, pair.b, forms, matching_rows)
}

// The call has pairs to answer, and asks about just their matching rows at its own door.
spec fn is_sound(call: Call, forms: [Form], needed: [Pair], matching_rows: Set<Size>) -> Bool {
  not call.pairs.is_empty()
    and (every pair in call.pairs {
      needed.has(pair) and can_answer(call.door, pair, forms, matching_rows)
    })
    and every row: Size {
      call.rows.has(row)
        == (is_at(call.door, row, forms, matching_rows) and call.pairs.any(pair => pair.has(row)))
    }
}

// The rows to mark as sent back.
pub fn Plan.rows(self) -> List<Size> {
  claim every row: Size { result.has(row) == asks_about(@calls, row) }

  @calls.flat_map(call => call.rows)
}

fn needs_visit(census: Census, matching_rows: Set<Size>, pair: Pair) -> Bool {
  (matching_rows.has(pair.a) or matching_rows.has(pair.b))
    and residence.advise(census, pair).verdict == :undecided
}

fn is_open(pair: Pair, is_asked: [Bool]) -> Bool { not is_asked[pair.a] and not is_asked[pair.b] }

fn mark(edit is_asked: List<Bool>, rows: [Size]) {
  claim is_asked.size == old is_asked.size
  claim every row, was_asked in old is_asked { is_asked[row] == (was_asked or rows.has(row)) }

  for row in rows { is_asked[row] = true }
}

// A door, and all the pairs that could be answered there.
data Option { door: Door, pairs: List<Pair> }

// They're in the order that settles the last of the ties.
fn possible_calls(forms: [Form], needed: [Pair], matching_rows: Set<Size>) -> List<Option> {
  require needed.all(pair => pair.b < forms.size)
  claim every option in result {
    every pair: Pair {
      option.pairs.has(pair)
        == (needed.has(pair) and can_answer(option.door, pair, forms, matching_rows))
    }
  }

  claim every door: Door {
    if needed.any(pair => can_answer(door, pair, forms, matching_rows)) {
      result.any(option => option.door == door)
    }
  }

  var by_door = Map<Door, List<Pair>>()
  for at, pair in needed {
    invariant every door: Door {
      every each: Pair {
        (by_door.get(door)?.has(each) else false)
          == (needed[..at].has(each) and can_answer(door, each, forms, matching_rows))
      }
    }

    (at_a, at_b) = (Door.of(forms[pair.a]), Door.of(forms[pair.b]))
    if matching_rows.has(pair.a) { by_door.get_or_insert(at_a, []).push(pair) }
    if matching_rows.has(pair.b) and not (matching_rows.has(pair.a) and at_a == at_b) {
      by_door.get_or_insert(at_b, []).push(pair)
    }
  }

  options = by_door.map((door, pairs) => Option { door, pairs })
  prove every door: Door {
    if by_door.has(door) { options.any(option => option.door == door) }
  }

  options.sorted_by(option => option.door.rank())
}

// The position of the door that answers the most open pairs, among enumerators with room. `loads`
// has how many doors each has so far.
fn best_option(options: [Option], is_asked: [Bool], loads: Map<Text, Size>, limit: Limit) -> Size? {
  claim match result {
    some(at) => at < options.size and is_possible(options[at], is_asked, loads, limit)
    none => options.all(option => not is_possible(option, is_asked, loads, limit))
  }

  var best: Size? = none, most_answers = 0, least_load = 0
  for at, option in options {
    invariant match best {
      some(i) => i < at and most_answers > 0 and is_possible(options[i], is_asked, loads, limit)
      none => most_answers == 0
        and least_load == 0
        and options[..at].all(each => not is_possible(each, is_asked, loads, limit))
    }

    load = loads.get(option.door.enumerator) else 0
    if load >= limit { continue }
    answers = option.pairs.count(pair => is_open(pair, is_asked))
    if answers > most_answers or (answers == most_answers and load < least_load) {
      (best, most_answers, least_load) = (at, answers, load)
    }
  }

  best
}

spec fn is_possible(
  option: Option,
  is_asked: [Bool],
  loads: Map<Text, Size>,
  limit: Limit,
) -> Bool {
  (loads.get(option.door.enumerator) else 0) < limit
    and option.pairs.any(pair => is_open(pair, is_asked))
}

fn call_at(forms: [Form], door: Door, take pairs: List<Pair>, matching_rows: Set<Size>) -> Call {
  claim result.door == door and result.pairs == pairs
  claim every row: Size {
    result.rows.has(row)
      == (is_at(door, row, forms, matching_rows) and pairs.any(pair => pair.has(row)))
  }

  var rows = Set<Size>()
  for at, pair in pairs {
    invariant every row: Size {
      rows.has(row)
        == (is_at(door, row, forms, matching_rows) and pairs[..at].any(each => each.has(row)))
    }

    if matching_rows.has(pair.a) and Door.of(forms[pair.a]) == door { rows.add(pair.a) }
    if matching_rows.has(pair.b) and Door.of(forms[pair.b]) == door { rows.add(pair.b) }
  }

  Call { door, rows: rows.keys().sorted(), pairs }
}
