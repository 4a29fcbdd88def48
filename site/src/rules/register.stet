// The desk's records, and the claims that every change to them has to keep. Each of this module's
// parts has one subject's changes and questions, and then the spec functions about it. No other
// module can write to a Register.
//
// A dialog can stay open while another tab changes what it shows. So a correction, a removal or a
// new match is given the record as it was `seen`, and is turned away if that has been corrected
// since. A change to a match names the person that it's meant for, in case the match has been
// undone and another made.
import json { Json }
import ./arrival { Arrival, FamilyId, PersonId, Stay, are_relatives, are_told_apart }
import ./inquiry {
  Consent, Entry, Event, Inquirer, Inquiry, InquiryId, Match, News, Sharing, are_repeats,
  is_childs_case, shares_more,
}
import ./merging
import ./names
import ./pair { Choices, Pair, Side }
import ./people { Details, Role, Stamp }
import ./places { Shelter }
import ./slip { Slip }
import ./turned_away { TurnedAway }

part register/arrivals
part register/inquiries
part register/matches
part register/answers
part register/refusals
part register/merges
part register/saves

pub type Register {
  pub readonly arrivals: Map<PersonId, Arrival> = Map(),
  pub readonly inquiries: Map<InquiryId, Inquiry> = Map(),
  next_person: Int = 101,
  next_inquiry: Int = 1,
  next_family: Int = 1,
}
  // A number is never used twice, so a new arrival can't inherit another's match or family.
  claim every id, person in @arrivals {
    person.id == id and Int(id) < @next_person and Int(person.family) < @next_family
  }
  claim every id, asked in @inquiries { asked.id == id and Int(id) < @next_inquiry }
  // A match is with someone on the register, and its consent is theirs, about this inquirer.
  claim every _, asked in @inquiries {
    if asked.found is some(found) { @arrivals.has(found.person) }
  }
  claim every _, asked in @inquiries {
    if asked.found is some(found) and found.consent is some(consent) {
      consent.person == found.person and consent.inquirer == asked.inquirer
    }
  }
  // No yes is for a stay that's still to come, so no transfer can bring one into force.
  claim every _, asked in @inquiries {
    if asked.found is some(found)
        and found.consent is some(consent)
        and consent.sharing is :location(_)
        and @arrivals.get(found.person) is some(person) {
      consent.stay_number <= person.stay_number()
    }
  }
  // A stay that has ended never comes back.
  claim every method {
    every id, person in @arrivals {
      if (old @arrivals).get(id) is some(was) {
        person.stay_number() > was.stay_number()
          or (person.stay_number() == was.stay_number() and person.stay == was.stay)
      }
    }
  }
  // A merge gives one record's matches, answers and refusals to another, so the claims below that
  // leave it out are made again on `merge`, where they allow for that.
  //
  // Each of these has one way in, and nothing else can bring it about as a side effect.
  claim every method except [confirm, merge] { has_no_new_match(old self, self) }
  claim every method except [record_consent, merge] { has_no_new_consent(old self, self) }
  claim every method except [review, merge] { has_no_new_approval(old self, self) }
  // Nor does a side effect end a match, erase an answer or move anyone.
  claim every method except [undo_match, merge] { keeps_matches(old self, self) }
  claim every method except [
    undo_match,
    review,
    record_consent,
    withdraw_consent,
    limit_repeats,
    merge,
  ] { keeps_consents(old self, self) }
  claim every method except [transfer, merge] { moves_nobody(old self, self, none) }
  // A refused match stays refused until a supervisor approves after all, or it's undone.
  claim every method except [review, undo_match, merge] { keeps_refused_matches(old self, self) }
  // A refusal stands even after an undo. Each method that's left out claims this of a volunteer's
  // call.
  claim every method except [review, remove_inquiry, remove_arrival, merge] {
    keeps_standing_refusals(old self, self)
  }
  claim every _, asked in @inquiries {
    if asked.found is some(found) and has_refusal_about_spec(asked, found.person) {
      found.review != :approved
    }
  }
  // A refusal spreads to that inquirer's other matches with the person. An old save is read before
  // that's so, which is why this isn't claimed of every Register.
  claim every method {
    if refusals_are_spread(old self) { refusals_are_spread(self) }
  }
  // Only a refusal that spreads sets a match's `refused_on`, which lasts as long as the match does.
  claim every method {
    every id, asked in @inquiries {
      if asked.found is some(found)
          and found.refused_on != (old @inquiries).get(id)?.found?.refused_on {
        found.refused_on is some(other)
          and other != id
          and @inquiries.get(other) is some(cause)
          and has_refusal_between_spec(cause, asked.inquirer, found.person)
      }
    }
  }
  // A record has one way to be corrected and one to be removed, and those ask who is doing it.
  claim every method except [correct_arrival, remove_arrival, merge] {
    keeps_arrivals(old self, self, none)
  }
  claim every method except [correct_inquiry, remove_inquiry] { keeps_inquiries(old self, self) }
  // Whichever inquiry a person's latest word is written on, no repeat of it goes on saying more.
  claim every method {
    every id, asked in @inquiries {
      if asked.history != (old @inquiries).get(id)?.history
          and asked.history.last() is some(entry) {
        every _, other in @inquiries {
          if are_repeats(other, asked) { heeds(@slip_for(other).news, entry.event) }
        }
      }
    }
  }
  // A slip that names a shelter did so before, and the person hasn't moved. Only an answer can make
  // one start to, or a corrected age that frees an answer from waiting for a supervisor.
  claim every method except [record_consent, correct_arrival, merge] {
    every id, asked in @inquiries {
      if @slip_for(asked).news is :located(_, _) {
        (old @inquiries).get(id) is some(was)
          and (old self).slip_for(was).news == @slip_for(asked).news
          and (old self).matched_person(was)?.stay == @matched_person(asked)?.stay
      }
    }
  }
  // Only a transfer, a merge or an answer starts a warning, or an age that takes an answer off
  // hold.
  claim every method except [transfer, merge, record_consent, correct_arrival] {
    every id, asked in @inquiries {
      if @slip_for(asked).warns_off_address {
        (old @inquiries).get(id) is some(was) and (old self).slip_for(was).warns_off_address
      }
    }
  }
  // The last slip is the one that was marked as handed over, and a new match has none.
  claim every method except [hand_over] {
    every id, asked in @inquiries {
      if asked.found is some(found) { found.told == (old @inquiries).get(id)?.found?.told }
    }
  }

pub Register is Json

pub fn Register.new() -> Register {
  claim refusals_are_spread(result)

  Register {}
}
