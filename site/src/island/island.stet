// Makes up the island's returns. The same seed always gives the same ones.
import random
import ../rules/census { Census }
import ../rules/forms { Role }
import ./draft { Draft, Home }
import ./gazetteer { Address }
import ./slips
import ./stories

pub const first_seed = 2026

pub fn returns(seed: Int) -> Census {
  var draft = Draft { rng: random.new(seed) }
  for address in house_addresses() { add_family(edit draft, address) }
  for address in gazetteer.halls { add_residents(edit draft, address, :student, 45, (18, 24)) }
  for address in gazetteer.boats { add_residents(edit draft, address, :crew, 3, (20, 58)) }
  for address in gazetteer.care_homes { add_residents(edit draft, address, :patient, 24, (78, 98)) }
  for address in gazetteer.bunkhouses { add_residents(edit draft, address, :lodger, 9, (22, 55)) }

  // Not every date in a margin hides a double.
  for _ in 0..3 {
    at = draft.rng.below(draft.rows.size)
    draft.rows[at].0 = slips.in_the_margin(draft.rows[at].0)
  }

  stories.add_all(edit draft)
  for edit row in draft.rows { slips.misfile_kelp_green(edit row.0) }

  // The forms are handed in a household at a time.
  var order = Map<Text, Int>()
  for at, row in draft.rows { _ = order.get_or_insert(row.0.household, at) }
  Census(draft.rows.sorted_by(row => (Int(row.0.district), order[row.0.household])))
}

fn house_addresses() -> List<Address> {
  var addresses = List<Address>()
  for round in gazetteer.rounds {
    for street in round.streets {
      for number in 1..=round.houses {
        household = "{number} {street}"
        addresses.push(Address {
          household,
          district: round.district,
          enumerator: round.enumerator,
        })
      }
    }
  }

  addresses
}

fn add_family(edit draft: Draft, address: Address) {
  surname = draft.pick(gazetteer.surnames)
  age = draft.rng.between(24, 80)
  draft.homes.push(Home { address, surname, age })

  head = draft.islander(surname, age, age)
  draft.list(head, head.form(address, :head))
  if draft.rng.chance(0.75) {
    partner = draft.islander(surname, age - 4, age + 4)
    draft.list(partner, partner.form(address, :partner))
  }

  if age > 58 { return }
  for _ in 0..draft.rng.between(0, 4) {
    child = draft.islander(surname, max(age - 42, 0), min(age - 22, 18))
    draft.list(child, child.form(address, :child))
  }
}

// These have no other bed on the island.
fn add_residents(edit draft: Draft, address: Address, role: Role, count: Int, ages: (Int, Int)) {
  for _ in 0..count {
    surname = draft.pick(gazetteer.surnames)
    resident = draft.islander(surname, ages.0, ages.1)
    draft.list(resident, resident.form(address, role))
  }
}
