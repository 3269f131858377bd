// What each enumerator is handed. It has nothing from the other row of a pair, since one parent's
// address mustn't reach the other's door.
import ./census { Census }
import ./forms { Birthday }
import ./residence { Reason }
import ./visits { Call }

pub data CallSheet { enumerator: Text, stops: List<Stop> }

pub data Stop { household: Text, entries: List<Entry> }

pub data Entry { name: Text, born: Birthday?, reasons: List<Reason> }

// The sheets and their stops keep the order of `calls`.
pub fn all(census: Census, calls: [Call]) -> List<CallSheet> {
  calls.group_by(call => call.door.enumerator).map((enumerator, theirs) => {
    CallSheet { enumerator, stops: theirs.map(call => stop_for(census, call)) }
  })
}

fn stop_for(census: Census, call: Call) -> Stop {
  entries = call.rows.map(row => {
    pairs = call.pairs.filter(pair => pair.has(row))
    reasons = Set.of(pairs.map(pair => residence.advise(census, pair).reason)).keys()
    Entry { name: census.forms[row].name, born: census.forms[row].born, reasons }
  })

  Stop { household: call.door.household, entries }
}

pub fn Entry.why(self) -> Text { @reasons.map(reason => reason.text).join(" ") }
