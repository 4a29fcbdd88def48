// Registering, correcting, moving and removing people, and their family groups.
part of register

// The record that has this number, or that it has been merged into.
pub fn Register.record_for(self, id: PersonId) -> read Arrival? {
  if @arrivals.get(id) is some(person) { return person }
  for _, person in @arrivals {
    if person.answers_to(id) { return person }
  }

  none
}

// In the order that they registered.
pub fn Register.people(self) -> List<Arrival> {
  claim every _, person in @arrivals { result.has(person) }
  claim every person in result { @arrivals.get(person.id) == person }

  @arrivals.values().sorted_by(person => Int(person.id))
}

pub fn Register.relatives_of(self, person: Arrival) -> List<Arrival> {
  claim every _, other in @arrivals {
    if are_relatives(other, person) { result.has(other) }
  }

  claim every other in result {
    @arrivals.get(other.id) == other and are_relatives(other, person)
  }

  var relatives = List<Arrival>()
  for id, other in @arrivals {
    if other.family == person.family and id != person.id { relatives.push(other) }
  }

  relatives.sorted_by(relative => Int(relative.id))
}

pub fn Register.headcount(self, shelter: Shelter) -> Int {
  @arrivals.count((_, person) => person.stay.shelter == shelter)
}

fn Register.person(self, id: PersonId) -> read Arrival {
  if @arrivals.get(id) is some(person) { return person }
  fail if @record_for(id) is none {
    TurnedAway.no_such_record
  } else {
    TurnedAway.changed_meanwhile
  }
}

fn Register.name_of(self, id: PersonId) -> Text? { @arrivals.get(id)?.details.name() }

fn Register.person_as_seen(self, seen: Arrival) -> read Arrival {
  person = @person(seen.id)
  if person.details != seen.details { fail TurnedAway.changed_meanwhile }
  person
}

// `relative` is someone on the register whose family group they join.
pub fn Register.add_arrival(
  edit self,
  details: Details,
  stay: Stay,
  relative: PersonId? = none,
) -> PersonId {
  claim if succeeds { not (old @arrivals).has(result) }

  family = if relative is some(other) { copy @person(other).family } else { FamilyId(@next_family) }
  id = PersonId(@next_person)
  @next_person += 1
  @next_family += 1
  @arrivals[id] = Arrival { id, details, family, stay }
  id
}

// `agreed` has the inquiries that were shown to someone who then said that it's the same person.
pub fn Register.correct_arrival(
  edit self,
  seen: Arrival,
  details: Details,
  stamp: Stamp,
  agreed: List<InquiryId> = [],
) {
  // A volunteer can't take a child away from the supervisor by changing their age.
  claim if stamp.by == :volunteer
      and (old @arrivals).get(seen.id) is some(was)
      and was.details.has_childs_age() {
    @arrivals.get(seen.id) is some(now) and now.details.has_childs_age()
  }

  // Nor can they make an adult of anyone who may be a child, or end any child's case.
  claim if stamp.by == :volunteer
      and (old @arrivals).get(seen.id) is some(was)
      and @arrivals.get(seen.id) is some(now) {
    (if was.may_be_child() { now.may_be_child() }) and every asked: Inquiry {
      if is_childs_case(asked, was) { is_childs_case(asked, now) }
    }
  }

  claim if succeeds {
    @arrivals.get(seen.id)?.details == details
  } else {
    identical(self, old self)
  }

  claim if succeeds { still_has_person(old self, seen) }
  claim if still_has_person(old self, seen)
      and (stamp.by == :supervisor or not age_takes_supervisor(seen.details, details))
      and every id, asked in old @inquiries {
        if is_renamed_for(asked, seen, details) { agreed.has(id) }
      } {
    succeeds
  }

  claim keeps_arrivals(old self, self, seen.id)

  // A different name takes a yes for each matched inquiry, and goes in its history. Nothing else
  // about any inquiry changes.
  claim @inquiries.size == (old @inquiries).size
  claim every id, was in old @inquiries {
    if succeeds and is_renamed_for(was, seen, details) {
      agreed.has(id)
        and @inquiries.get(id) is some(now)
        and now == Inquiry { ..was, history: now.history }
        and now.history
          == was.history + [Entry { event: :renamed(seen.details.name(), details.name()), stamp }]
    } else {
      @inquiries.get(id) == was
    }
  }

  matched = @check_correction(seen, details, stamp.by)
  if not matched.all(id => agreed.has(id)) { fail TurnedAway.changed_meanwhile }
  @arrivals[seen.id] = Arrival { ..@person(seen.id), details }
  entry = Entry { event: :renamed(seen.details.name(), details.name()), stamp }
  for id, edit asked in @inquiries {
    if matched.has(id) { asked.history.push(entry) }
  }
}

// Fails if the correction can't be made. Otherwise it returns the inquiries whose matched person
// would get a different name, for which someone has to say that it's still the same person.
pub fn Register.check_correction(
  self,
  seen: Arrival,
  details: Details,
  by: Role,
) -> List<InquiryId> {
  claim succeeds
    == (still_has_person(self, seen)
      and (by == :supervisor or not age_takes_supervisor(seen.details, details)))
  claim if succeeds {
    every id: InquiryId {
      result.has(id) == (@inquiries.get(id) is some(asked) and is_renamed_for(asked, seen, details))
    }
  }

  was = @person_as_seen(seen).details
  if age_takes_supervisor(was, details) and by != :supervisor { fail TurnedAway.needs_supervisor }
  if not details.is_named_unlike(was) { return [] }
  @all_inquiries().filter(asked => asked.found?.person == seen.id).map(asked => asked.id)
}

// A volunteer may change a child's age, or a missing one, only to a child's.
fn age_takes_supervisor(was: Details, now: Details) -> Bool {
  claim if now.age == was.age or now.has_childs_age() { not result }
  claim if was.age is not none and not was.has_childs_age() { not result }

  (was.age is none or was.has_childs_age()) and now.age != was.age and not now.has_childs_age()
}

// `agreed` has the inquiries whose refusals someone was told would end with the record.
pub fn Register.remove_arrival(edit self, seen: Arrival, by: Role, agreed: List<InquiryId> = []) {
  // Only a supervisor removes someone who may be a child, or about whom a refusal stands, and
  // nobody removes a matched person.
  claim succeeds
    == (still_has_person(old self, seen)
      and (by == :supervisor
        or (seen.details.age is not none and not seen.details.has_childs_age()))
      and every id, asked in old @inquiries {
        asked.found?.person != seen.id
          and (not has_refusal_about_spec(asked, seen.id) or (by == :supervisor and agreed.has(id)))
      })

  claim if succeeds { not @arrivals.has(seen.id) } else { identical(self, old self) }
  claim keeps_arrivals(old self, self, seen.id)
  claim if by == :volunteer { keeps_standing_refusals(old self, self) }

  // The refusals about this person end, and nothing else about any inquiry changes.
  claim if succeeds {
    every id, was in old @inquiries {
      @inquiries.get(id) is some(now) and ends_refusal(was, seen.id, now)
    }
  }

  id = seen.id
  if @person_as_seen(seen).may_be_child() and by != :supervisor { fail TurnedAway.needs_supervisor }
  refusals = @refusals_about(id)
  if not refusals.is_empty() and by != :supervisor { fail TurnedAway.person_refused }
  if @inquiries.any((_, asked) => asked.found?.person == id) { fail TurnedAway.person_matched }
  if not refusals.all(cause => agreed.has(cause)) { fail TurnedAway.changed_meanwhile }
  _ = @arrivals.swap_remove(id)
  for _, edit asked in @inquiries {
    invariant every it: InquiryId { @inquiries.has(it) == (old @inquiries).has(it) }
    invariant every it, now in @inquiries {
      (old @inquiries).get(it) is some(was)
        and if _rest.has(it) { now == was } else { ends_refusal(was, id, now) }
    }

    asked.refused_earlier.retain(other => other != id)
  }
}

pub fn Register.transfer(edit self, id: PersonId, to: Stay) {
  claim succeeds == ((old @arrivals).get(id) is some(was) and was.stay.shelter != to.shelter)
  claim if succeeds { @arrivals.get(id)?.stay == to }
  claim moves_nobody(old self, self, id)

  // Every answer is kept, so a slip that said that they're safe still does.
  claim identical(@inquiries, old @inquiries)

  // Nobody can tell from a slip that named no shelter that there has been a transfer.
  claim every _, asked in @inquiries {
    was = (old self).slip_for(asked)
    was.news is :located(_, _) or @slip_for(asked) == was
  }

  person = @person(id)
  if person.stay.shelter == to.shelter { fail TurnedAway.same_shelter }
  @arrivals[id] = Arrival { ..person, stay: to, earlier_stays: person.stays() }
}

// Everyone in the first person's family joins the second's, so that a link never splits a group.
pub fn Register.join_families(edit self, first: PersonId, second: PersonId) {
  claim succeeds == ((old @arrivals).has(first) and (old @arrivals).has(second))
  claim identical(@inquiries, old @inquiries)
  claim if (old @arrivals).get(first) is some(a) and (old @arrivals).get(second) is some(b) {
    every id, was in old @arrivals {
      @arrivals.get(id)
        == Arrival { ..was, family: if was.family == a.family { b.family } else { was.family } }
    }
  }

  (from, to) = (copy @person(first).family, copy @person(second).family)
  for _, edit person in @arrivals {
    if person.family == from { person.family = to }
  }
}

pub fn Register.leave_family(edit self, id: PersonId) {
  person = Arrival { ..@person(id), family: FamilyId(@next_family) }
  @next_family += 1
  @arrivals[id] = person
}

// The rest is for the claims, here and on Register.

spec fn still_has_person(register: Register, seen: Arrival) -> Bool {
  register.arrivals.get(seen.id)?.details == seen.details
}

spec fn is_renamed_for(asked: Inquiry, person: Arrival, details: Details) -> Bool {
  asked.found?.person == person.id and details.is_named_unlike(person.details)
}

spec fn keeps_arrivals(was: Register, now: Register, apart_from: PersonId?) -> Bool {
  every id, person in was.arrivals {
    id == apart_from or now.arrivals.get(id)?.details == person.details
  }
}

spec fn moves_nobody(was: Register, now: Register, apart_from: PersonId?) -> Bool {
  every id, person in now.arrivals {
    if id != apart_from and was.arrivals.get(id) is some(before) {
      person.stay == before.stay and person.earlier_stays == before.earlier_stays
    }
  }
}
