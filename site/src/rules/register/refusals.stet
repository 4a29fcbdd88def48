// A refusal is a supervisor's decision that one inquirer is to be told nothing of one person. (What
// the person says is an answer, and a change that the register won't make is turned away.)
//
// It *begins* in `review`, which sets the match's `review` to `:refused`. From then on it *stands*
// on that inquiry. If the match is undone, it goes on standing in the inquiry's `refused_earlier`.
//
// It *spreads* to that inquirer's other matches with the person, by setting their `refused_on`,
// which makes each a child's case until it's undone. `confirm` does that for a new match, `merge`
// for a match with the other record, and `spread_refusals` for those that were already there when a
// refusal began, a supervisor corrected the inquirer's name, or an old save was opened.
//
// It *ends* only when a supervisor approves that inquiry's match with the person (`review`), or
// removes the inquiry (`remove_inquiry`) or the person's record (`remove_arrival`).
//
// The questions below are all about refusals that stand. One called `x` is judged by the spec
// function `x_spec`, if it has one. The two may look alike, and are kept apart so that one mistake
// can't change both.
part of register

// Whether a refusal about this person stands on this inquiry.
pub fn has_refusal_about(asked: Inquiry, person: PersonId) -> Bool {
  claim result == has_refusal_about_spec(asked, person)

  asked.refused_earlier.has(person)
    or (asked.found is some(found) and found.person == person and found.review == :refused)
}

// Whether one stands on `cause` that's between this inquirer and this person.
fn has_refusal_between(cause: Inquiry, inquirer: Inquirer, person: PersonId) -> Bool {
  claim result == has_refusal_between_spec(cause, inquirer, person)

  has_refusal_about(cause, person) and cause.inquirer.is_same_for_repeats_and_refusals(inquirer)
}

// The inquiries on which a refusal about this person stands, whoever the inquirer is.
pub fn Register.refusals_about(self, person: PersonId) -> List<InquiryId> {
  claim every id: InquiryId {
    result.has(id) == (@inquiries.get(id) is some(cause) and has_refusal_about_spec(cause, person))
  }

  @all_inquiries().filter(cause => has_refusal_about(cause, person)).map(cause => cause.id)
}

// Another inquiry on which a refusal stands between this one's inquirer and this person.
pub fn Register.refusal_elsewhere(self, asked: Inquiry, person: PersonId) -> InquiryId? {
  claim refusal_elsewhere_spec(self, asked, person, result)

  for id, other in @inquiries {
    if id != asked.id and has_refusal_between(other, asked.inquirer, person) { return id }
  }

  none
}

// Whether such a refusal stands on any inquiry, even this one, and a supervisor hasn't approved
// this inquiry's match with the person.
pub fn Register.has_refusal_and_no_approval(self, asked: Inquiry, person: PersonId) -> Bool {
  claim result
    == (has_refusal_anywhere(self, asked, person)
      and not (asked.found?.person == person and asked.found?.review == :approved))

  if asked.found is some(found) and found.person == person and found.review == :approved {
    return false
  }

  @inquiries.any((_, cause) => has_refusal_between(cause, asked.inquirer, person))
}

// Each relative of this person about whom this inquirer stands refused, and on which inquiry.
pub fn Register.refusals_in_family(
  self,
  inquirer: Inquirer,
  person: Arrival,
) -> List<(Arrival, InquiryId)> {
  claim every _, relative in @arrivals {
    every id, cause in @inquiries {
      if are_relatives(relative, person)
          and has_refusal_between_spec(cause, inquirer, relative.id) {
        result.has((relative, id))
      }
    }
  }

  claim every (relative, id) in result {
    @arrivals.get(relative.id) == relative
      and are_relatives(relative, person)
      and @inquiries.get(id) is some(cause)
      and has_refusal_between_spec(cause, inquirer, relative.id)
  }

  inquiries = @all_inquiries()
  @relatives_of(person).flat_map(
    relative => inquiries
      .filter(cause => has_refusal_between(cause, inquirer, relative.id))
      .map(cause => (relative, cause.id))
  )
}

// Makes a child's case of each match whose inquirer and person stand refused on another inquiry.
fn Register.spread_refusals(edit self) {
  claim refusals_are_spread(self) and identical(@arrivals, old @arrivals)
  claim every id: InquiryId {
    without_refused_on(self, id) == without_refused_on(old self, id)
  }

  before = copy self
  for _, edit asked in @inquiries {
    invariant every id: InquiryId {
      without_refused_on(self, id) == without_refused_on(before, id)
    }

    invariant every id, now in @inquiries {
      if _rest.has(id) or before.inquiries.get(id)?.found?.refused_on is not none {
        before.inquiries.get(id) == now
      } else if now.found is some(found) {
        refusal_elsewhere_spec(before, now, found.person, found.refused_on)
      }
    }

    if asked.found is some(found) and found.refused_on is none {
      asked.found = Match { ..found, refused_on: before.refusal_elsewhere(asked, found.person) }
    }
  }
}

// The rest is for the claims, here and on Register.

pub spec fn has_refusal_about_spec(asked: Inquiry, person: PersonId) -> Bool {
  asked.refused_earlier.has(person)
    or (asked.found?.person == person and asked.found?.review == :refused)
}

spec fn has_refusal_between_spec(cause: Inquiry, inquirer: Inquirer, person: PersonId) -> Bool {
  has_refusal_about_spec(cause, person)
    and names.bare(cause.inquirer.name) == names.bare(inquirer.name)
}

// Whether `named` is another inquiry with such a refusal, or is none because no other has one.
pub spec fn refusal_elsewhere_spec(
  register: Register,
  asked: Inquiry,
  person: PersonId,
  named: InquiryId?,
) -> Bool {
  if named is some(id) {
    id != asked.id
      and register.inquiries.get(id) is some(cause)
      and has_refusal_between_spec(cause, asked.inquirer, person)
  } else {
    every id, cause in register.inquiries {
      id == asked.id or not has_refusal_between_spec(cause, asked.inquirer, person)
    }
  }
}

// Whether a refusal stands, on any inquiry, between this one's inquirer and this person. This
// judges `has_refusal_and_no_approval`, as well as leads and merges.
pub spec fn has_refusal_anywhere(register: Register, asked: Inquiry, person: PersonId) -> Bool {
  any _, cause in register.inquiries { has_refusal_between_spec(cause, asked.inquirer, person) }
}

spec fn refusals_are_spread(register: Register) -> Bool {
  every id, asked in register.inquiries {
    every other, cause in register.inquiries {
      if asked.found is some(found)
          and other != id
          and has_refusal_between_spec(cause, asked.inquirer, found.person) {
        found.refused_on is not none
      }
    }
  }
}

// Each match that was refused is still there, and still refused.
spec fn keeps_refused_matches(was: Register, now: Register) -> Bool {
  every id, asked in was.inquiries {
    if asked.found is some(found) and found.review == :refused {
      now.inquiries.get(id)?.found is some(still)
        and still.review == :refused
        and still.person == found.person
    }
  }
}

// Each refusal still stands on its inquiry, even if its match has been undone, and the person that
// it's about is still on the register.
spec fn keeps_standing_refusals(was: Register, now: Register) -> Bool {
  every id, asked in was.inquiries {
    every person: PersonId {
      if has_refusal_about_spec(asked, person) {
        now.inquiries.get(id) is some(still)
          and has_refusal_about_spec(still, person)
          and (now.arrivals.has(person) or not was.arrivals.has(person))
      }
    }
  }
}

spec fn ends_refusal(was: Inquiry, about: PersonId, now: Inquiry) -> Bool {
  now == Inquiry { ..was, refused_earlier: now.refused_earlier } and every person: PersonId {
    has_refusal_about_spec(now, person) == (has_refusal_about_spec(was, person) and person != about)
  }
}

// An inquiry without its match's `refused_on`, since the claims on Register say when that changes.
spec fn without_refused_on(register: Register, id: InquiryId) -> Inquiry? {
  asked = try register.inquiries.get(id)
  found = asked.found else return asked
  Inquiry { ..asked, found: Match { ..found, refused_on: none } }
}
