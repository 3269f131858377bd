// An island while it's being made up, with the steps that its households and stories share.
import random { Rng }
import time { Date }
import ../rules/census { Truth }
import ../rules/forms { Form, Role, Sex, census_night }
import ./gazetteer { Address }

pub data Islander { id: Int, given: Text, surname: Text, sex: Sex, born: Date }

// A private house. `age` is that of its head.
pub data Home { address: Address, surname: Text, age: Int }

pub data Draft {
  rng: Rng,
  rows: List<(Form, Truth)> = [],
  homes: List<Home> = [],
  last_id: Int = 0,
}

pub fn Draft.pick<T: Copy>(edit self, choices: [T]) -> T {
  @rng.choice(choices) else panic("there's always something to pick")
}

pub fn Draft.next_id(edit self) -> Int {
  @last_id += 1
  @last_id
}

pub fn Draft.islander(edit self, surname: Str, youngest: Int, oldest: Int) -> Islander {
  sex = @pick(Sex.all)
  given = if sex == :female { @pick(gazetteer.womens_names) } else { @pick(gazetteer.mens_names) }
  days_old = @rng.between(youngest * 366, oldest * 366 + 300)
  born = census_night.plus_days(-days_old) else panic("nobody is that old")
  Islander { id: @next_id(), given, surname, sex, born }
}

pub fn Draft.home_with_head_aged(edit self, youngest: Int, oldest: Int) -> Home {
  loop {
    home = @pick(@homes)
    if youngest <= home.age <= oldest { return home }
  }
}

pub fn Islander.name(self) -> Text { "{@given} {@surname}" }

pub fn Islander.form(self, address: Address, role: Role) -> Form {
  Form {
    name: @name(),
    born: @born,
    sex: @sex,
    household: address.household,
    district: address.district,
    enumerator: address.enumerator,
    role,
  }
}

pub fn Draft.list(
  edit self,
  who: Islander,
  form: Form,
  lives_here: Bool = true,
  doorstep: Str = "",
) {
  @rows.push((form, Truth { islander: who.id, lives_here, doorstep }))
}
