// A supervisor's refusals.
part of register

// The inquiries on which a refusal about this person stands, whoever the inquirer is.
pub fn Register.refusals_about(self, person: PersonId) -> List<InquiryId> {
  claim every id: InquiryId {
    result.has(id) == (@inquiries.get(id) is some(cause) and cause.is_refused(person))
  }

  @all_inquiries().filter(cause => cause.has_refusal_about(person)).map(cause => cause.id)
}

// Another inquiry on which a supervisor's refusal of this inquirer and this person stands.
pub fn Register.refusal_elsewhere(self, asked: Inquiry, person: PersonId) -> InquiryId? {
  claim names_refusal(self, asked, person, result)

  for id, other in @inquiries {
    if id != asked.id and other.bars(asked.inquirer, person) { return id }
  }

  none
}

// Whether such a refusal stands, and a supervisor hasn't approved this inquiry's match with them.
pub fn Register.is_under_refusal(self, asked: Inquiry, person: PersonId) -> Bool {
  claim result
    == (is_refused_about(self, asked, person)
      and not (asked.found?.person == person and asked.found?.review == :approved))

  if asked.found is some(found) and found.person == person and found.review == :approved {
    return false
  }

  @inquiries.any((_, cause) => cause.bars(asked.inquirer, person))
}

// Each relative of this person about whom this inquirer stands refused, and on which inquiry.
pub fn Register.refusals_in_family(
  self,
  inquirer: Inquirer,
  person: Arrival,
) -> List<(Arrival, InquiryId)> {
  claim every _, relative in @arrivals {
    every id, cause in @inquiries {
      if are_relatives(relative, person) and refuses(cause, inquirer, relative.id) {
        result.has((relative, id))
      }
    }
  }

  claim every (relative, id) in result {
    @arrivals.get(relative.id) == relative
      and are_relatives(relative, person)
      and @inquiries.get(id) is some(cause)
      and refuses(cause, inquirer, relative.id)
  }

  inquiries = @all_inquiries()
  @relatives_of(person).flat_map(
    relative => inquiries
      .filter(cause => cause.bars(inquirer, relative.id))
      .map(cause => (relative, cause.id))
  )
}

// Makes a child's case of each match whose inquirer and person stand refused on another inquiry.
fn Register.spread_refusals(edit self) {
  claim refusals_are_spread(self) and identical(@arrivals, old @arrivals)
  claim every id: InquiryId { unmarked(self, id) == unmarked(old self, id) }

  before = copy self
  for _, edit asked in @inquiries {
    invariant every id: InquiryId { unmarked(self, id) == unmarked(before, id) }
    invariant every id, now in @inquiries {
      if _rest.has(id) or before.inquiries.get(id)?.found?.refused_on is not none {
        before.inquiries.get(id) == now
      } else if now.found is some(found) {
        names_refusal(before, now, found.person, found.refused_on)
      }
    }

    if asked.found is some(found) and found.refused_on is none {
      asked.found = Match { ..found, refused_on: before.refusal_elsewhere(asked, found.person) }
    }
  }
}

// The rest is for the claims, here and on Register.

// Whether `named` is another inquiry with such a refusal, or is none because no other has one.
pub spec fn names_refusal(
  register: Register,
  asked: Inquiry,
  person: PersonId,
  named: InquiryId?,
) -> Bool {
  if named is some(id) {
    id != asked.id
      and register.inquiries.get(id) is some(cause)
      and refuses(cause, asked.inquirer, person)
  } else {
    every id, cause in register.inquiries {
      id == asked.id or not refuses(cause, asked.inquirer, person)
    }
  }
}

// Whether a refusal stands, on any inquiry, that's about this one's inquirer and this person.
pub spec fn is_refused_about(register: Register, asked: Inquiry, person: PersonId) -> Bool {
  any _, cause in register.inquiries { refuses(cause, asked.inquirer, person) }
}

spec fn refusals_are_spread(register: Register) -> Bool {
  every id, asked in register.inquiries {
    every other, cause in register.inquiries {
      if asked.found is some(found)
          and other != id
          and refuses(cause, asked.inquirer, found.person) {
        found.refused_on is not none
      }
    }
  }
}

spec fn keeps_refusals(was: Register, now: Register) -> Bool {
  every id, asked in was.inquiries {
    if asked.found is some(found) and found.review == :refused {
      now.inquiries.get(id)?.found is some(still)
        and still.review == :refused
        and still.person == found.person
    }
  }
}

// Each refusal is still on its inquiry, and the person that it's about is still on the register.
spec fn remembers_refusals(was: Register, now: Register) -> Bool {
  every id, asked in was.inquiries {
    every person: PersonId {
      if asked.is_refused(person) {
        now.inquiries.get(id) is some(still)
          and still.is_refused(person)
          and (now.arrivals.has(person) or not was.arrivals.has(person))
      }
    }
  }
}

spec fn ends_refusal(was: Inquiry, about: PersonId, now: Inquiry) -> Bool {
  now == Inquiry { ..was, refused_earlier: now.refused_earlier } and every person: PersonId {
    now.is_refused(person) == (was.is_refused(person) and person != about)
  }
}

// An inquiry without its match's `refused_on`, since the claims on Register say when that changes.
spec fn unmarked(register: Register, id: InquiryId) -> Inquiry? {
  asked = try register.inquiries.get(id)
  found = asked.found else return asked
  Inquiry { ..asked, found: Match { ..found, refused_on: none } }
}
