// A person's answer, what it does to repeats, and the slip that comes of it.
part of register

pub fn Register.record_consent(edit self, id: InquiryId, consent: Consent) {
  claim if succeeds { @inquiries.get(id)?.found?.consent == consent }
  claim if fails { identical(self, old self) }

  // A yes to a shelter is turned away if they've moved since they were asked.
  claim if succeeds and consent.sharing is :location(shelter) {
    @arrivals.get(consent.person) is some(person)
      and person.stay.shelter == shelter
      and person.stay_number() == consent.stay_number
  }

  // In a child's case, only a supervisor takes the answer. After a refusal, nobody does.
  claim if succeeds
      and (old @inquiries).get(id) is some(asked)
      and (old @arrivals).get(consent.person) is some(person) {
    not has_refusal_about_spec(asked, consent.person)
      and (consent.taken.by == :supervisor or not is_childs_case(asked, person))
  }

  // An answer is taken from anyone who may hear it, if it's a no or is about where they are now.
  claim if (old @inquiries).get(id) is some(asked)
      and asked.found is some(found)
      and found.person == consent.person
      and found.review != :refused
      and (old @arrivals).get(consent.person) is some(person)
      and (not is_childs_case(asked, person)
        or (found.review == :approved and consent.taken.by == :supervisor))
      and consent.inquirer == asked.inquirer
      and (consent.sharing is not :location(_)
        or (consent.sharing == :location(person.stay.shelter)
          and consent.stay_number == person.earlier_stays.size)) {
    succeeds
  }

  claim if succeeds {
    limits_only_repeats(id, consent.sharing, consent.taken, old self, self)
  }

  // After a no, no slip that's made out to that name has news of them, whatever counts as a repeat.
  claim if succeeds and consent.sharing == :nothing {
    every _, asked in @inquiries {
      if asked.found?.person == consent.person and @slip_for(asked).to == consent.inquirer.name {
        @slip_for(asked).news == :no_news
      }
    }
  }

  // An answer never makes another inquiry's slip say more.
  claim every other, asked in @inquiries {
    other == id
      or @slip_for(asked).news == :no_news
      or ((old @inquiries).get(other) is some(was)
        and @slip_for(asked).news == (old self).slip_for(was).news
        and @slip_for(asked).warns_off_address == (old self).slip_for(was).warns_off_address)
  }

  found = @match_with(id, consent.person)
  asked = @inquiry(id)
  person = @person(consent.person)
  is_for_child = is_childs_case(asked, person)
  if is_for_child and consent.taken.by != :supervisor { fail TurnedAway.needs_supervisor }
  if found.review == :refused or (is_for_child and found.review != :approved) {
    fail TurnedAway.needs_approval
  }

  if consent.is_for_another_stay(person) or consent.inquirer != asked.inquirer {
    fail TurnedAway.out_of_date
  }

  @inquiries[id] =
    asked.with_match(Match { ..found, consent }, :answered(consent.sharing), consent.taken)
  @limit_repeats(id, consent.sharing, consent.taken)
}

// Anyone at the desk may take a withdrawal, even a child's, since it only ever shares less.
pub fn Register.withdraw_consent(edit self, id: InquiryId, person: PersonId, stamp: Stamp) {
  claim succeeds == ((old @inquiries).get(id)?.found?.person == person)
  claim if succeeds {
    @inquiries.get(id) is some(asked) and asked.found?.consent is none
  }

  claim if succeeds { limits_only_repeats(id, :nothing, stamp, old self, self) }

  found = Match { ..@match_with(id, person), consent: none }
  @inquiries[id] = @inquiry(id).with_match(found, :consent_withdrawn, stamp)
  @limit_repeats(id, :nothing, stamp)
}

// Withdraws each repeat's answer that shares more than `most`. Those withdrawals go no further.
fn Register.limit_repeats(edit self, id: InquiryId, most: Sharing, stamp: Stamp) {
  claim limits_only_repeats(id, most, stamp, old self, self)
  claim @inquiries.get(id) == (old @inquiries).get(id) and identical(@arrivals, old @arrivals)

  cause = @inquiries.get(id) else panic("the inquiry was just changed")
  for _, edit other in @inquiries {
    invariant every it: InquiryId { @inquiries.has(it) == (old @inquiries).has(it) }
    invariant every it, was in old @inquiries {
      if not _rest.has(it)
          and are_repeats(was, cause)
          and was.found is some(found)
          and found.consent is some(consent)
          and rank(consent.sharing) > rank(most) {
        @inquiries.get(it) is some(now)
          and now
            == Inquiry { ..was, found: Match { ..found, consent: none }, history: now.history }
          and now.history == was.history + [Entry { event: :withdrawn_because_of(id), stamp, most }]
      } else {
        @inquiries.get(it) == was
      }
    }

    if other.is_repeat_of(cause) { other.heed(id, most, stamp) }
  }
}

pub fn Register.slip_for(self, asked: Inquiry) -> Slip {
  claim result.to == asked.inquirer.name and result.about == asked.sought.name()
  claim if asked.is_open() { result.news == :no_news }
  claim if asked.found is some(found) and @arrivals.get(found.person) is some(person) {
    result.news == slip.news_of(asked, person)
  }

  claim result.warns_off_address == slip.warns_off_address(result.news, asked.found?.told)

  claim if @inquiries.get(asked.id) == asked
      and asked.found is some(found)
      and has_refusal_about_spec(asked, found.person) {
    result.news == :no_news
  }

  // While a refusal stands anywhere, that inquirer gets news of the person only from a supervisor.
  claim if refusals_are_spread(self)
      and @inquiries.get(asked.id) == asked
      and asked.found is some(found)
      and result.news != :no_news {
    every _, cause in @inquiries {
      if has_refusal_between_spec(cause, asked.inquirer, found.person) {
        found.review == :approved and found.consent?.taken.by == :supervisor
      }
    }
  }

  Slip(asked, @matched_person(asked))
}

// `seen` is the slip in the volunteer's hand.
pub fn Register.hand_over(edit self, id: InquiryId, person: PersonId, seen: Slip, stamp: Stamp) {
  // A slip that has gone out of date since it was drawn is turned away.
  claim succeeds
    == ((old @inquiries).get(id) is some(asked)
      and asked.found?.person == person
      and (old self).slip_for(asked) == seen)
  claim if succeeds { @inquiries.get(id)?.found?.told == seen.news }
  claim if succeeds {
    @inquiries.get(id) is some(asked) and not @slip_for(asked).warns_off_address
  }

  claim changes_only(id, old self, self)

  found = Match { ..@match_with(id, person), told: seen.news }
  asked = @inquiry(id)
  if @slip_for(asked) != seen { fail TurnedAway.out_of_date }
  @inquiries[id] = asked.with_match(found, :handed_over(seen.news), stamp)
}

// The rest is for the claims, here and on Register.

// A repeat that shared more than `most` loses just its answer, and its history says why. Every
// other inquiry is as it was.
spec fn limits_only_repeats(
  id: InquiryId,
  most: Sharing,
  stamp: Stamp,
  was: Register,
  now: Register,
) -> Bool {
  every other: InquiryId {
    if was.inquiries.get(id) is some(cause)
        and without_refused_on(was, other) is some(asked)
        and are_repeats(asked, cause)
        and asked.found is some(found)
        and found.consent is some(consent)
        and rank(consent.sharing) > rank(most) {
      without_refused_on(now, other) is some(it)
        and it == Inquiry { ..asked, found: Match { ..found, consent: none }, history: it.history }
        and it.history == asked.history + [Entry { event: :withdrawn_because_of(id), stamp, most }]
    } else {
      other == id or without_refused_on(now, other) == without_refused_on(was, other)
    }
  }
}

spec fn rank(sharing: Sharing) -> Int {
  match sharing {
    :nothing => 0
    :safe_only => 1
    :location(_) => 2
  }
}

spec fn has_no_new_consent(was: Register, now: Register) -> Bool {
  every id, asked in now.inquiries {
    if asked.found?.consent is some(consent) { was.inquiries.get(id)?.found?.consent == consent }
  }
}

// This and `heeds` are internal because `stet check` misses that Register's claims use them.
internal spec fn keeps_consents(was: Register, now: Register) -> Bool {
  has_no_new_consent(now, was)
}

internal spec fn heeds(news: News, event: Event) -> Bool {
  match event {
    :answered(:nothing) | :consent_withdrawn | :refused => news == :no_news
    :answered(:safe_only) => news is not :located(_, _)
    else => true
  }
}
