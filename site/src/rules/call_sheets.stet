// What each enumerator is handed. It has nothing from the other row of a pair, since one parent's
// address mustn't reach the other's door.
import ./census { Census }
import ./doors { Door }
import ./forms { Birthday }
import ./residence { Reason }
import ./visits { Call }

pub data CallSheet { enumerator: Text, stops: List<Stop> }

pub data Stop { household: Text, entries: List<Entry> }

pub data Entry { name: Text, born: Birthday?, reasons: List<Reason> }

// The sheets and their stops keep the order of `calls`.
pub fn all(census: Census, calls: [Call]) -> List<CallSheet> {
  // Each stop names just the rows that are to be asked about at that door.
  claim every sheet in result {
    every stop in sheet.stops {
      calls.any(
        call => call.door == Door { enumerator: sheet.enumerator, household: stop.household }
          and lists(stop, call, census)
      )
    }
  }

  calls.group_by(call => call.door.enumerator).map((enumerator, theirs) => {
    CallSheet { enumerator, stops: theirs.map(call => stop_for(census, call)) }
  })
}

spec fn lists(stop: Stop, call: Call, census: Census) -> Bool {
  stop.entries.size == call.rows.size and every at, row in call.rows {
    row < census.forms.size
      and stop.entries[at].name == census.forms[row].name
      and stop.entries[at].born == census.forms[row].born
  }
}

fn stop_for(census: Census, call: Call) -> Stop {
  claim result.household == call.door.household and lists(result, call, census)

  entries = call.rows.map(row => {
    pairs = call.pairs.filter(pair => pair.has(row))
    reasons = Set.of(pairs.map(pair => residence.advise(census, pair).reason)).keys()
    Entry { name: census.forms[row].name, born: census.forms[row].born, reasons }
  })

  Stop { household: call.door.household, entries }
}

pub fn Entry.why(self) -> Text { @reasons.map(reason => reason.text).join(" ") }
