// What the browser saves, and how a save from an older version is brought up to date as it opens.
// There are real saves to try in site/src/old_saves.
part of register

pub data Saved { register: Register, has_practice_cases: Bool }

// Version 2 kept no names in a history, and didn't spread a refusal.
pub Saved is Json {
  is_saved = true
  version = 3
  fn upgrade(take old: SavedV2) -> Saved {
    var saved = Saved {
      register: old.register.with_names_in_histories(),
      has_practice_cases: old.has_practice_cases,
    }

    saved.register.spread_refusals()
    saved
  }
}

data SavedV2 { register: Register, has_practice_cases: Bool }

pub SavedV2 is Json {
  version = 2
  fn upgrade(take old: SavedV1) -> SavedV2 {
    SavedV2 {
      register: old.register.upgraded_from_v1(),
      has_practice_cases: old.has_practice_cases,
    }
  }
}

data SavedV1 { register: Register, has_practice_cases: Bool }
pub SavedV1 is Json

// Versions 1 and 2 saved no names in a history, so the present ones have to do.
fn Register.with_names_in_histories(self) -> Register {
  claim identical(result.arrivals, @arrivals) and keeps_inquiries(self, result)
  claim every id, now in result.inquiries {
    @inquiries.get(id) is some(was) and now == Inquiry { ..was, history: now.history }
  }

  var inquiries = copy @inquiries
  for _, edit asked in inquiries {
    asked.history = asked.history.map(entry => match entry.event {
      :ruled_out(person) | :confirmed(person) | :undone(person) => Entry {
        ..entry,
        name: @name_of(person),
      }
      else => entry
    })
  }

  Register { ..self, inquiries }
}

// Version 1 didn't number stays, or pass a no on to repeats. This works both out from the times
// that it saved. Where two times are equal, it takes the order that shares less.
fn Register.upgraded_from_v1(self) -> Register {
  // It never makes up an answer, or changes what one shares.
  claim every id, asked in result.inquiries {
    if asked.found?.consent is some(consent) {
      @inquiries.get(id)?.found?.consent is some(was)
        and consent == Consent { ..was, stay_number: consent.stay_number }
    }
  }

  // Nor does it touch a record, a match or a supervisor's decision.
  claim identical(result.arrivals, @arrivals) and keeps_inquiries(self, result)
  claim has_no_new_match(self, result) and has_no_new_approval(self, result)
  claim keeps_refused_matches(self, result) and keeps_standing_refusals(self, result)

  var inquiries = copy @inquiries
  for id, edit asked in inquiries {
    if edit asked.found is some(found)
        and edit found.consent is some(consent)
        and @arrivals.get(found.person) is some(person)
        and is_from_present_stay(consent, person) {
      consent.stay_number = person.stay_number()
    }

    if asked.found?.consent is some(consent)
        and first_limit(consent, id, @inquiries) is some(limit) {
      asked.heed(limit.cause, limit.most, limit.stamp)
    }
  }

  Register { ..self, inquiries }
}

fn is_from_present_stay(consent: Consent, person: Arrival) -> Bool {
  has_come_back = person.earlier_stays.any(stay => stay.shelter == person.stay.shelter)
  not has_come_back or consent.taken.at > person.stay.since
}

// An answer, a withdrawal or a refusal that was recorded on the inquiry `cause`.
data Limit { cause: InquiryId, most: Sharing, stamp: Stamp }

// The first limit that would have withdrawn this consent, even if its match has since been undone.
fn first_limit(consent: Consent, id: InquiryId, inquiries: Map<InquiryId, Inquiry>) -> Limit? {
  var first: Limit? = none
  for cause, other in inquiries {
    if cause == id { continue }
    var matched: PersonId? = none
    for entry in other.history {
      if entry.event is :confirmed(person) { matched = person }
      most: Sharing = match entry.event {
        :answered(sharing) => sharing
        :consent_withdrawn | :refused => :nothing
        else => continue
      }

      if matched == consent.person
          and entry.stamp.at >= consent.taken.at
          and shares_more(consent.sharing, most)
          and other.inquirer.is_same_for_repeats_and_refusals(consent.inquirer)
          and not (first is some(found) and found.stamp.at <= entry.stamp.at) {
        first = Limit { cause, most, stamp: entry.stamp }
      }
    }
  }

  first
}
