// The desk's records, and every change that can be made to them.
import json { Json }
import ./arrival { Arrival, FamilyId, PersonId, Stay }
import ./people { Details, Role }
import ./places { Shelter }
import ./refusal { Refusal }

pub type Register {
  pub readonly arrivals: Map<PersonId, Arrival> = Map(),
  next_person: Int = 101,
  next_family: Int = 1,
}
  // A number is never used twice, so a new arrival can't inherit another's match or family.
  claim every id, person in @arrivals {
    person.id == id and Int(id) < @next_person and Int(person.family) < @next_family
  }

pub Register is Json

pub fn Register.new() -> Register { Register {} }

fn Register.person(self, id: PersonId) -> read Arrival {
  @arrivals.get(id) else fail Refusal.no_such_record
}

// `relative` is someone on the register whose family group they join.
pub fn Register.add_arrival(
  edit self,
  details: Details,
  stay: Stay,
  relative: PersonId? = none,
) -> PersonId {
  claim if succeeds { not (old @arrivals).has(result) }

  family = if relative is some(other) { copy @person(other).family } else { FamilyId(@next_family) }
  id = PersonId(@next_person)
  @next_person += 1
  @next_family += 1
  @arrivals[id] = Arrival { id, details, family, stay }
  id
}

pub fn Register.correct_arrival(edit self, id: PersonId, details: Details, by: Role) {
  // A volunteer can't take a child away from the supervisor by changing their age.
  claim if by == :volunteer
      and (old @arrivals).get(id) is some(was)
      and was.details.is_known_child() {
    @arrivals.get(id) is some(now) and now.details.is_known_child()
  }

  person = @person(id)
  if person.details.is_known_child() and not details.is_known_child() and by != :supervisor {
    fail Refusal.needs_supervisor
  }

  @arrivals[id] = Arrival { ..person, details }
}

pub fn Register.remove_arrival(edit self, id: PersonId, by: Role) {
  if @person(id).may_be_child() and by != :supervisor { fail Refusal.needs_supervisor }
  _ = @arrivals.swap_remove(id)
}

pub fn Register.transfer(edit self, id: PersonId, to: Stay) {
  claim if succeeds { @arrivals.get(id)?.stay == to }

  person = @person(id)
  if person.stay.shelter == to.shelter { fail Refusal.same_shelter }
  @arrivals[id] = Arrival { ..person, stay: to, earlier_stays: person.stays() }
}

pub fn Register.join_family(edit self, id: PersonId, relative: PersonId) {
  @arrivals[id] = Arrival { ..@person(id), family: @person(relative).family }
}

pub fn Register.leave_family(edit self, id: PersonId) {
  person = Arrival { ..@person(id), family: FamilyId(@next_family) }
  @next_family += 1
  @arrivals[id] = person
}

// In the order that they registered.
pub fn Register.people(self) -> List<Arrival> {
  @arrivals.values().sorted_by(person => Int(person.id))
}

pub fn Register.relatives_of(self, person: Arrival) -> List<Arrival> {
  var relatives = List<Arrival>()
  for id, other in @arrivals {
    if other.family == person.family and id != person.id { relatives.push(other) }
  }

  relatives.sorted_by(relative => Int(relative.id))
}

pub fn Register.headcount(self, shelter: Shelter) -> Int {
  @arrivals.count((_, person) => person.stay.shelter == shelter)
}
