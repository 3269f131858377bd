import ../rules/matching
import ./gazetteer

test "no slip hides a double, whatever their birthday and their name" {
  day = each(0..366)
  born = Date { year: 2004, month: 1, day: 1 }.plus_days(day) else panic("that's a date in 2004")
  var rng = random.new(day)
  for at, given in gazetteer.womens_names + gazetteer.mens_names {
    surname = gazetteer.surnames[at % gazetteer.surnames.size]
    who = Islander { id: 0, given, surname, sex: :female, born }
    written = with_slip(edit rng, who, who.form(gazetteer.halls[0], :student))
    expect matching.search([who.form(gazetteer.boats[0], :crew), written]).pairs.size == 1
  }
}
