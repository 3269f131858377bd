// The two Settle buttons, which give verdicts to many pairs in the filter at once.
import widgets/toasts
import ../rules/answers
import ../rules/residence
import ./card
import ./sheet
import ./work

pub live clear_cases =
  residence.clear_cases(work.census, work.review.undecided, Set.of(sheet.matching_rows))

pub fn settle_clear_cases() {
  count = @clear_cases.size
  if count == 0 or work.decide(@clear_cases) is :not_made { return }
  card.reset()
  toasts.show("Settled {count.with_noun("pair", "pairs")} by the residence rules.")
}

pub live answered =
  answers.answered(work.census, work.review.undecided, Set.of(sheet.matching_rows))

pub fn settle_answered() {
  if @answered.is_empty() { return }
  :made(count) = work.settle_answered(Set.of(sheet.matching_rows)) else return
  card.reset()
  toasts.show("Gave {count.with_noun("verdict", "verdicts")} from the second visits.")
}
