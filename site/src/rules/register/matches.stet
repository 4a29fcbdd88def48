// Confirming a match, undoing it, and a supervisor's review of it.
part of register

pub fn Register.matched_person(self, asked: Inquiry) -> Arrival? {
  @arrivals.get((try asked.found).person)
}

fn Register.match_with(self, id: InquiryId, person: PersonId) -> Match {
  found = @inquiry(id).found else fail TurnedAway.not_matched
  if found.person != person { fail TurnedAway.out_of_date }
  found
}

pub fn Register.confirm(edit self, seen: Inquiry, seen_person: Arrival, stamp: Stamp) {
  claim succeeds
    == (still_has_open(old self, seen)
      and still_has_person(old self, seen_person)
      and (old @inquiries).get(seen.id)?.ruled_out.has(seen_person.id) == false)

  // A match starts with no approval and no consent, whatever an earlier one had.
  claim if succeeds {
    @inquiries.get(seen.id)?.found is some(found)
      and found == Match { person: seen_person.id, confirmed: stamp, refused_on: found.refused_on }
  }

  claim changes_only(seen.id, old self, self)

  asked = @open_inquiry_as_seen(seen)
  person = copy @person_as_seen(seen_person).id
  if asked.ruled_out.has(person) { fail TurnedAway.changed_meanwhile }
  found = Match { person, confirmed: stamp, refused_on: @refusal_elsewhere(asked, person) }
  @inquiries[seen.id] =
    Inquiry { ..asked, found }.noting(:confirmed(person), stamp, name: @name_of(person))
}

pub fn Register.undo_match(edit self, id: InquiryId, person: PersonId, stamp: Stamp) {
  claim succeeds == ((old @inquiries).get(id)?.found?.person == person)
  claim if succeeds { @inquiries.get(id) is some(asked) and asked.is_open() }
  claim if fails { identical(self, old self) }
  claim changes_only(id, old self, self)

  is_refused = @match_with(id, person).review == :refused
  var asked =
    Inquiry { ..@inquiry(id), found: none }.noting(:undone(person), stamp, name: @name_of(person))
  if is_refused and not asked.refused_earlier.has(person) { asked.refused_earlier.push(person) }
  @inquiries[id] = asked
}

// Any earlier answer is dropped, so that the supervisor hears it for themselves.
pub fn Register.review(
  edit self,
  id: InquiryId,
  person: PersonId,
  is_approved: Bool,
  stamp: Stamp,
) {
  claim succeeds == (stamp.by == :supervisor and (old @inquiries).get(id)?.found?.person == person)
  claim if fails { identical(self, old self) }
  claim if stamp.by == :volunteer { keeps_standing_refusals(old self, self) }
  claim if succeeds {
    @inquiries.get(id)?.found is some(found)
      and found.review == (if is_approved { inquiry.Review.approved } else { :refused })
      and found.consent is none
  }

  // It decides about this person, and leaves any refusal about another.
  claim if succeeds and (old @inquiries).get(id) is some(was) and @inquiries.get(id) is some(now) {
    every other: PersonId {
      has_refusal_about_spec(now, other)
        == if other == person { not is_approved } else { has_refusal_about_spec(was, other) }
    }
  }

  claim if succeeds and not is_approved {
    limits_only_repeats(id, :nothing, stamp, old self, self)
  } else {
    changes_only(id, old self, self)
  }

  if stamp.by != :supervisor { fail TurnedAway.needs_supervisor }
  review = if is_approved { inquiry.Review.approved } else { :refused }
  found = Match { ..@match_with(id, person), review, consent: none }
  var asked = @inquiry(id).with_match(found, if is_approved { :approved } else { :refused }, stamp)
  if is_approved { asked.refused_earlier.retain(other => other != person) }
  @inquiries[id] = asked
  if not is_approved {
    @limit_repeats(id, :nothing, stamp)
    @spread_refusals()
  }
}

// The rest is for the claims, here and on Register.

spec fn has_no_new_match(was: Register, now: Register) -> Bool {
  every id, asked in now.inquiries {
    if asked.found is some(found) { was.inquiries.get(id)?.found?.person == found.person }
  }
}

// This is internal because `stet check` misses that Register's claims use it.
internal spec fn keeps_matches(was: Register, now: Register) -> Bool { has_no_new_match(now, was) }

spec fn has_no_new_approval(was: Register, now: Register) -> Bool {
  every id, asked in now.inquiries {
    if asked.found is some(found) and found.review == :approved {
      was.inquiries.get(id)?.found is some(earlier)
        and earlier.review == :approved
        and earlier.person == found.person
    }
  }
}
