// Shares out the second visits among the enumerators, with few knocks.
import ./census { Census }
import ./doors { Door }
import ./forms { Form }
import ./people { Pair }
import ./residence

// The most doors that one enumerator is given.
pub type Limit = Int where 1 <= it <= 99

pub fn read_limit(typed: Str) -> Limit? { Limit.of(try typed.trim().parse_digits(10)) }

// A knock at one door, to ask about `rows`. That answers `pairs`, which no earlier choice had.
pub data Call { door: Door, rows: List<Size>, pairs: List<Pair> }

// `calls` go by enumerator, and then in walking order.
pub data Plan { needed: List<Pair>, calls: List<Call>, left_over: List<Pair> }

// `shown` has the rows that match the filter.
pub fn Plan.new(census: Census, undecided: [Pair], shown: Set<Size>, limit: Limit) -> Plan {
  forms = census.forms
  needed = undecided.filter(pair => needs_visit(census, shown, pair))
  options = possible_calls(forms, needed, shown)
  var calls = List<Call>(), loads = Map<Text, Int>(), is_asked = List.filled(forms.size, false)
  while best_option(options, is_asked, loads, limit) is some(at) {
    door = options[at].door
    call = call_at(forms, door, options[at].pairs.filter(pair => is_open(pair, is_asked)), shown)
    for row in call.rows { is_asked[row] = true }
    loads.get_or_insert(door.enumerator, 0) += 1
    calls.push(call)
  }

  Plan {
    calls: calls.sorted_by(call => call.door.rank()),
    left_over: needed.filter(pair => is_open(pair, is_asked)),
    needed,
  }
}

// The rows to mark as sent back.
pub fn Plan.rows(self) -> List<Size> { @calls.flat_map(call => call.rows) }

fn needs_visit(census: Census, shown: Set<Size>, pair: Pair) -> Bool {
  (shown.has(pair.a) or shown.has(pair.b)) and residence.advise(census, pair).verdict == :undecided
}

fn is_open(pair: Pair, is_asked: [Bool]) -> Bool { not is_asked[pair.a] and not is_asked[pair.b] }

// A door, and all the pairs that could be answered there.
data Option { door: Door, pairs: List<Pair> }

// They're in the order that settles the last of the ties.
fn possible_calls(forms: [Form], needed: [Pair], shown: Set<Size>) -> List<Option> {
  var by_door = Map<Door, List<Pair>>()
  for pair in needed {
    (at_a, at_b) = (Door.of(forms[pair.a]), Door.of(forms[pair.b]))
    if shown.has(pair.a) { by_door.get_or_insert(at_a, []).push(pair) }
    if shown.has(pair.b) and not (shown.has(pair.a) and at_a == at_b) {
      by_door.get_or_insert(at_b, []).push(pair)
    }
  }

  by_door.map((door, pairs) => Option { door, pairs }).sorted_by(option => option.door.rank())
}

// The position of the door that answers the most open pairs, among enumerators with room. `loads`
// has how many doors each has so far.
fn best_option(options: [Option], is_asked: [Bool], loads: Map<Text, Int>, limit: Limit) -> Size? {
  var best: Size? = none, most_answers = 0, least_load = 0
  for at, option in options {
    load = loads.get(option.door.enumerator) else 0
    if load >= limit { continue }
    answers = option.pairs.count(pair => is_open(pair, is_asked))
    if answers > most_answers or (answers == most_answers and load < least_load) {
      (best, most_answers, least_load) = (at, answers, load)
    }
  }

  best
}

fn call_at(forms: [Form], door: Door, take pairs: List<Pair>, shown: Set<Size>) -> Call {
  var rows = Set<Size>()
  for pair in pairs {
    if shown.has(pair.a) and Door.of(forms[pair.a]) == door { rows.add(pair.a) }
    if shown.has(pair.b) and Door.of(forms[pair.b]) == door { rows.add(pair.b) }
  }

  Call { door, rows: rows.keys().sorted(), pairs }
}
