// What merging two records does to an inquiry. The register makes the change.
import ./arrival { Arrival, PersonId }
import ./inquiry { Entry, Inquiry, InquiryId, Match, Sharing }
import ./names
import ./pair { Pair, Side }
import ./people { Stamp }
import ./register { Register }
import ./slip

// `register` is as it was before `pair` became `merged`.
pub fn carry_over(
  register: Register,
  asked: Inquiry,
  pair: Pair,
  merged: Arrival,
  stamp: Stamp,
) -> Inquiry {
  (kept, gone) = (pair.first.id, pair.second.id)
  var now = copy asked
  if asked.found is some(found) and pair.has(found.person) {
    side: Side = if found.person == kept { :first } else { :second }
    (person, other) = (pair.on(side), if side == :first { gone } else { kept })
    now.history.push(Entry { event: :merged(kept, gone), stamp })
    if merged.details.is_named_unlike(person.details) {
      now.history.push(Entry {
        event: :renamed(person.details.name(), merged.details.name()),
        stamp,
      })
    }

    move_match(register, edit now, person, other, merged, stamp)
  }

  now.ruled_out =
    asked.ruled_out.filter(id => id != gone and (id != kept or asked.ruled_out.has(gone)))
  if asked.refused_earlier.has(gone) {
    now.refused_earlier = asked.refused_earlier.filter(id => not pair.has(id)) + [kept]
  }

  now
}

// The match is with `person`, and `other` is the other of the two records.
fn move_match(
  register: Register,
  edit asked: Inquiry,
  person: Arrival,
  other: PersonId,
  merged: Arrival,
  stamp: Stamp,
) {
  var found = copy (asked.found else panic("the inquiry is matched"))
  refused_on = register.refusal_elsewhere(asked, other)
  is_refused = refused_on is not none or asked.has_refusal_about(other)
  is_on_hold = slip.valid_consent(asked, person) is none
  is_still_there =
    slip.news_of(asked, person) is :located(shelter, _) and shelter == merged.stay.shelter

  found.person = merged.id
  if found.refused_on is none { found.refused_on = refused_on }
  if is_refused and found.review == :approved { found.review = :pending }
  if edit found.consent is some(consent) {
    consent.person = merged.id
    if is_still_there { consent.stay_number = merged.stay_number() }
  }

  asked.found = found
  if refused_on is some(cause) { asked.heed(cause, :nothing, stamp) }
  for most in [Sharing.nothing, :safe_only] {
    if new_repeat(register, asked, other, most) is some(cause) { asked.heed(cause, most, stamp) }
  }

  if (is_refused or is_on_hold) and asked.found?.consent is not none {
    asked.found = Match { ..found, consent: none }
    asked.history.push(Entry { event: :withdrawn_by_merge, stamp })
  }
}

// This inquirer's match with the other record, if there's one whose latest word was `word`.
fn new_repeat(register: Register, asked: Inquiry, other: PersonId, word: Sharing) -> InquiryId? {
  for id, repeat in register.inquiries {
    if repeat.found?.person == other
        and repeat.latest_word() == word
        and names.bare(repeat.inquirer.name) == names.bare(asked.inquirer.name) {
      return id
    }
  }

  none
}
