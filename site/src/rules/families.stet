// Family groups, which are worked out from the family that each arrival is in.
import ./arrival { Arrival, FamilyId }
import ./places { Shelter }
import ./register { Register }

pub data Family { key id: FamilyId, members: List<Arrival> }

// The families that have at least two members.
pub fn groups(register: Register) -> List<Family> {
  var members = Map<FamilyId, List<Arrival>>()
  for person in register.people() { members.get_or_insert(person.family, []).push(person) }
  members
    .map((id, people) => Family { id, members: people })
    .filter(family => family.members.size > 1)
}

// Such as "Silva and Costa family".
pub fn Family.title(self) -> Text {
  var surnames = List<Text>()
  for member in @members {
    surname = member.details.family_name
    if not surname.is_blank() and not surnames.has(surname) { surnames.push(surname) }
  }

  if surnames.is_empty() { "Unnamed family" } else { "{surnames.join(" and ")} family" }
}

pub fn Family.shelters(self) -> List<Shelter> {
  Shelter.all.filter(shelter => @members.any(member => member.stay.shelter == shelter))
}

// Those who may be children, and have nobody at their shelter who is family and surely an adult.
pub fn children_alone(register: Register) -> List<Arrival> {
  register.people()
    .filter(person => person.may_be_child() and not has_adult_nearby(register, person))
}

fn has_adult_nearby(register: Register, child: Arrival) -> Bool {
  register.relatives_of(child)
    .any(relative => not relative.may_be_child() and relative.stay.shelter == child.stay.shelter)
}
