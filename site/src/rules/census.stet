// The whole of the supervisor's work, as it's saved.
import json { Json }
import ./forms { Form }
import ./people { Pair, People, Verdict }

// What is really so for one row. It stays hidden until someone is sent back, or the count is
// checked. `doorstep` is what the household would say, if there's anything to tell.
pub data Truth { islander: Int, lives_here: Bool = true, doorstep: Text = "" }
pub Truth is Json

pub type Census {
  pub readonly forms: List<Form>,
  pub readonly truths: List<Truth>,
  pub readonly people: People,
}
  claim @truths.size == @forms.size and @people.size() == @forms.size

pub Census is Json

pub fn Census.new(rows: [(Form, Truth)]) -> Census {
  Census {
    forms: rows.map(row => row.0),
    truths: rows.map(row => row.1),
    people: People(rows.size),
  }
}

pub fn Census.set_form(edit self, row: Size, take form: Form) { @forms[row] = form }

pub fn Census.decide(edit self, pair: Pair, verdict: Verdict) { @people.decide(pair, verdict) }

pub fn Census.settle(edit self, pair: Pair, verdict: Verdict) {
  proved require pair.b < @people.size() and @people.verdict(pair) == :undecided

  @people.settle(pair, verdict)
}

pub fn Census.keep(edit self, pair: Pair, suggested: [Pair]) { @people.keep(pair, suggested) }
