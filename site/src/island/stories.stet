// The islanders who have two beds, and those who only look as if they do.
import ../rules/forms { Form, Nights }
import ./draft { Draft, Home, Islander }
import ./gazetteer
import ./slips { in_the_margin, with_slip }

pub fn add_all(edit draft: Draft) {
  for _ in 0..34 { add_student(edit draft) }
  for _ in 0..4 { add_student(edit draft, is_hidden: true) }
  for _ in 0..3 { add_student_of_two_homes(edit draft) }
  for _ in 0..26 { add_shared_child(edit draft) }
  for _ in 0..17 { add_deckhand(edit draft) }
  for _ in 0..7 { add_patient(edit draft) }
  for _ in 0..10 { add_weekly_lodger(edit draft) }
  for _ in 0..6 { add_namesakes(edit draft) }
  for _ in 0..3 { add_twins(edit draft) }
}

fn add_student(edit draft: Draft, is_hidden: Bool = false) {
  home = draft.home_with_head_aged(42, 62)
  who = draft.islander(home.surname, 18, 22)
  list_with_parent(edit draft, who, home)
  hall = draft.pick(gazetteer.halls)
  form = Form { ..who.form(hall, :student), nights: 5 }
  written = if is_hidden { in_the_margin(form) } else { with_slip(edit draft.rng, who, form) }
  draft.list(who, written, doorstep: "I'm here all term. Did they put me down at home as well?")
}

fn add_student_of_two_homes(edit draft: Draft) {
  (one, other) = (draft.home_with_head_aged(42, 50), draft.home_with_head_aged(51, 62))
  who = draft.islander(one.surname, 18, 20)
  list_with_parent(edit draft, who, one)
  list_with_parent(edit draft, who, other)
  hall = draft.pick(gazetteer.halls)
  form = Form { ..who.form(hall, :student), nights: 5 }
  draft.list(who, form, doorstep: "Mum and Dad both put me down? I live here.")
}

fn list_with_parent(edit draft: Draft, who: Islander, home: Home) {
  note = draft.pick(["", "Away at the college", "Home most weekends"])
  form = Form { ..who.form(home.address, :child), nights: 2, was_here: draft.rng.chance(0.4), note }
  doorstep = "{who.given} is at the college, and only comes home with the washing."
  draft.list(who, form, lives_here: false, doorstep: doorstep)
}

// The nights on each parent's form, with the one where the child really lives first.
const shared_weeks: List<(Nights?, Nights?)> = [
  (5, 2), (5, 2), (4, 3), (4, 3), (6, 1), (3, 3), (4, 5), (none, 3),
]

fn add_shared_child(edit draft: Draft) {
  (main, other) = (draft.home_with_head_aged(34, 42), draft.home_with_head_aged(43, 50))
  who = draft.islander(main.surname, 3, 14)
  (most, rest) = draft.pick(shared_weeks)
  at_main = Form { ..who.form(main.address, :child), nights: most }
  draft.list(
    who,
    at_main,
    doorstep: "{who.given} goes to school from here, and was here that night.",
  )

  at_other = Form {
    ..who.form(other.address, :child),
    nights: rest,
    was_here: false,
    note: "Parents live apart",
  }

  written = if draft.rng.chance(0.15) {
    Form { ..at_other, name: "{who.given} {other.surname}" }
  } else {
    with_slip(edit draft.rng, who, at_other)
  }

  doorstep = "Not as often as I'd like. I wasn't leaving {who.given} off the form."
  draft.list(who, written, lives_here: false, doorstep: doorstep)
}

fn add_deckhand(edit draft: Draft) {
  home = draft.home_with_head_aged(45, 75)
  who = draft.islander(home.surname, 19, 40)
  ashore = Form {
    ..who.form(home.address, :relative),
    nights: 2,
    was_here: false,
    note: "At the fishing",
  }

  draft.list(who, ashore, doorstep: "{who.given} lives here whenever the boat is in.")

  boat = draft.pick(gazetteer.boats)
  aboard =
    with_slip(edit draft.rng, who, Form { ..who.form(boat, :crew), nights: 5, note: "Deckhand" })
  doorstep = "{who.given} has a bunk with us, and a proper bed in {home.address.district.label}."
  draft.list(who, aboard, lives_here: false, doorstep: doorstep)
}

fn add_patient(edit draft: Draft) {
  home = draft.home_with_head_aged(50, 64)
  who = draft.islander(home.surname, 82, 96)
  at_home = Form {
    ..who.form(home.address, :relative),
    nights: 0,
    was_here: false,
    note: "In care for now",
  }

  doorstep = "{who.given} went into the home last winter. We've kept the room as it was."
  draft.list(who, at_home, lives_here: false, doorstep: doorstep)

  care_home = draft.pick(gazetteer.care_homes)
  in_care = with_slip(edit draft.rng, who, who.form(care_home, :patient))
  draft.list(who, in_care, doorstep: "{who.given} is with us for good, and runs the whist.")
}

fn add_weekly_lodger(edit draft: Draft) {
  home = draft.home_with_head_aged(30, 70)
  who = draft.islander(home.surname, 24, 55)
  nights: Nights? = if draft.rng.chance(0.3) { none } else { 3 }
  weekends = Form { ..who.form(home.address, :relative), nights, note: "Works away" }
  draft.list(who, weekends, lives_here: false, doorstep: "{who.given} is only back at weekends.")

  bunkhouse = draft.pick(gazetteer.bunkhouses)
  weekdays = Form { ..who.form(bunkhouse, :lodger), nights: 4, was_here: false }
  written = with_slip(edit draft.rng, who, weekdays)
  draft.list(who, written, doorstep: "Monday to Friday, every week of the year.")
}

fn add_namesakes(edit draft: Draft) {
  (one, other) = (draft.home_with_head_aged(30, 54), draft.home_with_head_aged(55, 80))
  elder = draft.islander(one.surname, 19, 45)
  born = elder.born.plus_months(12) else panic("a year on is still a date")
  younger = Islander { ..elder, id: draft.next_id(), born }
  doorstep = "That'll be the cousin. They were named for the same grandparent."
  draft.list(elder, elder.form(one.address, :relative), doorstep: doorstep)
  draft.list(
    younger,
    younger.form(other.address, :lodger),
    doorstep: "I'm forever getting the other one's post.",
  )
}

// One twin is at home, and the hall has only the initial of the other.
fn add_twins(edit draft: Draft) {
  home = draft.home_with_head_aged(42, 62)
  stayed = draft.islander(home.surname, 18, 22)
  doorstep = "{stayed.given} lives here. It's the other twin who went to the college."
  draft.list(stayed, stayed.form(home.address, :child), doorstep: doorstep)

  left = Islander { ..stayed, id: draft.next_id(), given: "{stayed.given.first_bytes(1)}." }
  hall = draft.pick(gazetteer.halls)
  draft.list(left, left.form(hall, :student), doorstep: "No, {stayed.given} is my twin.")
}
