// Short ways for the rules' tests to fill a register.
import ./arrival { PersonId, Stay }
import ./people { Age, Details, Years }
import ./places { Shelter }
import ./register { Register }

pub fn stay_at(shelter: Shelter) -> Stay { Stay { shelter, since: Clock.now() } }

pub fn aged(given_name: Str, family_name: Str, years: Years) -> Details {
  Details { given_name, family_name, age: Age { years } }
}

pub fn arrive(edit register: Register, details: Details, relative: PersonId? = none) -> PersonId {
  register.add_arrival(details, stay_at(:school), relative: relative)
}
