// A person who has registered at a shelter.
import json { Json }
import ./people { Details }
import ./places { Shelter }

pub type PersonId = distinct Int

pub fn PersonId.reference(self) -> Text { "A-{Int(self).zero_pad(3)}" }

// Everyone is in exactly one family, which may have nobody else in it.
pub type FamilyId = distinct Int

pub data Stay {
  shelter: Shelter,
  since: Moment,
  // Whether this was the last stay on a record that was merged, so that no transfer followed it.
  ended_by_merge: Bool = false,
}

pub data Arrival {
  key id: PersonId,
  details: Details,
  family: FamilyId,
  stay: Stay,
  // Where they were before each transfer, from the first. After a merge, one record's stays follow
  // the other's.
  earlier_stays: List<Stay> = [],
  // Those of whom someone has said "Different people". Only one of a pair lists the other.
  different_from: List<PersonId> = [],
  // The records that have been merged into this one.
  former_ids: List<PersonId> = [],
}

pub Arrival is Json

pub fn Arrival.reference(self) -> Text { @id.reference() }

pub fn Arrival.answers_to(self, id: PersonId) -> Bool { @id == id or @former_ids.has(id) }

// Such as "Elena Kowalska (A-107)".
pub fn Arrival.label(self) -> Text { "{@details.name()} ({@reference()})" }

pub fn Arrival.stays(self) -> List<Stay> { @earlier_stays + [@stay] }

// Tells the present stay from the earlier ones, which a shelter or a time can't. The first is 0.
pub fn Arrival.stay_number(self) -> Int { @earlier_stays.size }

pub fn Arrival.arrived_at(self) -> Moment {
  min(@earlier_stays.map(stay => stay.since).min() else @stay.since, @stay.since)
}

// A person whose age nobody knows is treated as a child.
pub fn Arrival.may_be_child(self) -> Bool { @details.age?.may_be_child() else true }

pub spec fn are_relatives(a: Arrival, b: Arrival) -> Bool { a.family == b.family and a.id != b.id }

pub fn are_told_apart(a: Arrival, b: Arrival) -> Bool {
  a.different_from.any(id => b.answers_to(id)) or b.different_from.any(id => a.answers_to(id))
}
