// The island's residence rules. They advise, and the supervisor decides.
import ./census { Census, Truth }
import ./forms { Form }
import ./matching
import ./people { Pair, Side, Verdict, share_no_row }

pub table Reason  | text: Str {
  ashore          | "A berth isn't a home, so crew count ashore."
  term_time       | "A student counts at their term-time address."
  most_nights     | "People count where they sleep most nights."
  census_night    | "The nights are even, so it goes by census night."
  weak_match      | "The clues are thin, and this may be two people."
  nights_missing  | "A form doesn't say how many nights."
  nights_disputed | "Between them, the forms claim more than seven nights a week."
  tied            | "The nights are even, and census night doesn't settle it."
  doorstep        | "That's what the enumerator was told at the door."
  third_bed       | "It's one person, though they really live at a third address."
}

// The verdict is `undecided` if the forms can't settle it, and someone should be sent back.
pub data Advice { verdict: Verdict = :undecided, reason: Reason }

pub fn advise(census: Census, pair: Pair) -> Advice {
  if revisited_doors(census, pair).is_empty() {
    return from_forms(census.forms[pair.a], census.forms[pair.b])
  }

  from_doorstep(census.truths[pair.a], census.truths[pair.b])
}

pub fn revisited_doors(census: Census, pair: Pair) -> List<Side> {
  Side.all.filter(side => census.forms[pair.row(side)].visit == :sent_back)
}

// The first rule that tells the two addresses apart decides.
pub fn from_forms(a: Form, b: Form) -> Advice {
  if matching.score(a, b) < matching.strong_score { return Advice { reason: :weak_match } }
  if (a.role == :crew) != (b.role == :crew) { return a_if(b.role == :crew, :ashore) }
  if (a.role == :student) != (b.role == :student) { return a_if(a.role == :student, :term_time) }

  (some(at_a), some(at_b)) = (a.nights, b.nights) else return Advice { reason: :nights_missing }
  if at_a + at_b > 7 { return Advice { reason: :nights_disputed } }
  if at_a != at_b { return a_if(at_a > at_b, :most_nights) }
  if a.was_here != b.was_here { return a_if(a.was_here, :census_night) }
  Advice { reason: :tied }
}

fn from_doorstep(a: Truth, b: Truth) -> Advice {
  if a.islander != b.islander { return Advice { verdict: :two_people, reason: :doorstep } }
  a_if(not b.lives_here, if a.lives_here or b.lives_here { :doorstep } else { :third_bed })
}

fn a_if(is_a: Bool, reason: Reason) -> Advice {
  Advice { verdict: :counts_at(if is_a { :a } else { :b }), reason }
}

// The undecided pairs that the forms alone settle, with both rows among `matching_rows`. Someone
// who is on three forms is left for the supervisor, and so are forms that a second visit has
// contradicted.
pub fn clear_cases(
  census: Census,
  undecided: [Pair],
  matching_rows: Set<Size>,
) -> List<(Pair, Verdict)> {
  claim every each in result {
    undecided.has(each.0) and matching_rows.has(each.0.a) and matching_rows.has(each.0.b)
  }

  // Each gets the verdict that its forms point to, and none can overrule another.
  claim every each in result {
    each.0.b < census.forms.size
      and each.1 != :undecided
      and each.1 == from_forms(census.forms[each.0.a], census.forms[each.0.b]).verdict
  }

  claim share_no_row(result)

  // None is settled against the advice on its own card.
  claim every each in result { each.1 == advise(census, each.0).verdict }

  forms = census.forms
  var pair_counts = List.filled(forms.size, 0)
  for at, pair in undecided {
    invariant every row in 0..forms.size {
      pair_counts[row] == undecided[..at].count(each => each.has(row))
    }

    pair_counts[pair.a] += 1
    pair_counts[pair.b] += 1
  }

  var clear = List<(Pair, Verdict)>()
  for at, pair in undecided {
    invariant every each in clear { undecided[..at].has(each.0) }
    invariant share_no_row(clear)

    if not matching_rows.has(pair.a) or not matching_rows.has(pair.b) { continue }
    if pair_counts[pair.a] > 1 or pair_counts[pair.b] > 1 { continue }
    verdict = from_forms(forms[pair.a], forms[pair.b]).verdict
    if verdict == :undecided or verdict != advise(census, pair).verdict { continue }
    clear.push((pair, verdict))
  }

  clear
}
