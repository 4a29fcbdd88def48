// What merging two records does to an inquiry. register/merges.stet makes the change.
import ./arrival { Arrival, PersonId }
import ./inquiry { Consent, Entry, Inquiry, InquiryId, News, Sharing, is_childs_case, shares_more }
import ./names
import ./pair { Pair, Side }
import ./people { Stamp }
import ./register {
  Register, has_refusal_about, has_refusal_about_spec, has_refusal_anywhere, refusal_elsewhere_spec,
}
import ./slip

// `register` is as it was before `pair` became `merged`.
pub fn carry_over(
  register: Register,
  asked: Inquiry,
  pair: Pair,
  merged: Arrival,
  stamp: Stamp,
) -> Inquiry {
  proved require register.inquiries.get(asked.id) == asked and pair.may_become(merged)
  proved require register.arrivals.get(pair.first.id) == pair.first
  proved require register.arrivals.get(pair.second.id) == pair.second
  claim is_carried_over(register, asked, pair, merged, stamp, result)

  (kept, gone) = (pair.first.id, pair.second.id)
  var now = copy asked
  if asked.found is some(found) and pair.has(found.person) {
    side: Side = if found.person == kept { :first } else { :second }
    (person, other) = (pair.on(side), if side == :first { gone } else { kept })
    now.history.push(Entry { event: :merged(kept, gone), stamp })
    if merged.details.is_named_unlike(person.details) {
      now.history.push(Entry {
        event: :renamed(person.details.name(), merged.details.name()),
        stamp,
      })
    }

    move_match(register, edit now, person, other, merged, stamp)
  }

  now.ruled_out =
    asked.ruled_out.filter(id => id != gone and (id != kept or asked.ruled_out.has(gone)))
  if asked.refused_earlier.has(gone) {
    now.refused_earlier = asked.refused_earlier.filter(id => not pair.has(id)) + [kept]
  }

  now
}

// The match is with `person`, and `other` is the other of the two records.
fn move_match(
  register: Register,
  edit asked: Inquiry,
  person: Arrival,
  other: PersonId,
  merged: Arrival,
  stamp: Stamp,
) {
  refused_on = register.refusal_elsewhere(asked, other)
  is_refused = refused_on is not none or has_refusal_about(asked, other)
  is_on_hold = slip.valid_consent(asked, person) is none
  is_still_there =
    slip.news_of(asked, person) is :located(shelter, _) and shelter == merged.stay.shelter

  if edit asked.found is some(found) {
    found.person = merged.id
    if found.refused_on is none { found.refused_on = refused_on }
    if is_refused and found.review == :approved { found.review = :pending }
    if edit found.consent is some(consent) {
      consent.person = merged.id

      // The merged record's stay has a number that neither record had reached. So leaving a yes
      // with its old number is what stops it from naming a shelter.
      if is_still_there { consent.stay_number = merged.stay_number() }
    }
  }

  // Only the first limit that withdraws the answer goes in the history, where it limits any later
  // repeat in turn. So the strictest come first, and a no is tried before "only safe".
  if refused_on is some(cause) { asked.heed(cause, :nothing, stamp) }
  for most in [Sharing.nothing, :safe_only] {
    if new_repeat(register, asked, other, most) is some(cause) { asked.heed(cause, most, stamp) }
  }

  // A refusal on this very inquiry has no other to name as the cause. An answer that was on hold
  // goes too, or choosing an adult's age would put it in force.
  if (is_refused or is_on_hold) and edit asked.found is some(found) and found.consent is not none {
    found.consent = none
    asked.history.push(Entry { event: :withdrawn_by_merge, stamp })
  }
}

// This inquirer's match with the other record, if there's one whose latest word was `word`.
fn new_repeat(register: Register, asked: Inquiry, other: PersonId, word: Sharing) -> InquiryId? {
  claim (result is not none) == any _, repeat in register.inquiries {
    becomes_repeat(repeat, asked, other) and repeat.latest_word() == word
  }

  for id, repeat in register.inquiries {
    if repeat.found?.person == other
        and repeat.latest_word() == word
        and repeat.inquirer.is_same_for_repeats_and_refusals(asked.inquirer) {
      return id
    }
  }

  none
}

// The rest is what the claims mean by a merge.

pub spec fn is_matched_to(asked: Inquiry, pair: Pair) -> Bool {
  asked.found?.person == pair.first.id or asked.found?.person == pair.second.id
}

pub spec fn says_no_more(now: News, was: News) -> Bool {
  now == was or now == :no_news or (was is :located(_, message) and now == :safe(message))
}

spec fn becomes_repeat(repeat: Inquiry, asked: Inquiry, other: PersonId) -> Bool {
  repeat.found?.person == other
    and names.bare(repeat.inquirer.name) == names.bare(asked.inquirer.name)
}

pub spec fn is_carried_over(
  register: Register,
  was: Inquiry,
  pair: Pair,
  merged: Arrival,
  stamp: Stamp,
  now: Inquiry,
) -> Bool {
  (kept, gone) = (pair.first.id, pair.second.id)
  (now.id, now.inquirer, now.sought, now.opened_at)
      == (was.id, was.inquirer, was.sought, was.opened_at)
    // A refusal about either record is about the merged one, which is ruled out only if both were.
    and has_refusal_about_spec(now, kept)
      == (has_refusal_about_spec(was, kept) or has_refusal_about_spec(was, gone))
    and not has_refusal_about_spec(now, gone)
    and now.ruled_out.has(kept) == (was.ruled_out.has(kept) and was.ruled_out.has(gone))
    and (every id: PersonId {
      pair.has(id)
        or (has_refusal_about_spec(now, id) == has_refusal_about_spec(was, id)
          and now.ruled_out.has(id) == was.ruled_out.has(id))
    })
    and if is_matched_to(was, pair) {
      is_first = was.found?.person == kept
      (person, other) =
        (pair.on(if is_first { :first } else { :second }), if is_first { gone } else { kept })
      keeps_match(register, was, other, merged, now)
        and limits_answer(register, was, person, other, merged, now)
        and notes_merge(was, pair, person, merged, stamp, now)
    } else {
      now.found == was.found and now.history == was.history
    }
}

// A refusal about the other record makes it a child's case with no approval. Otherwise a
// supervisor's decision is as it was.
spec fn keeps_match(
  register: Register,
  was: Inquiry,
  other: PersonId,
  merged: Arrival,
  now: Inquiry,
) -> Bool {
  was.found is some(before)
    and now.found is some(after)
    and (after.person, after.confirmed, after.told) == (merged.id, before.confirmed, before.told)
    and (if before.refused_on is none {
      refusal_elsewhere_spec(register, was, other, after.refused_on)
    } else {
      after.refused_on == before.refused_on
    })
    and if has_refusal_anywhere(register, was, other) {
      is_childs_case(now, merged)
        and after.review
          == if before.review == :refused { inquiry.Review.refused } else { :pending }
    } else {
      after.review == before.review
    }
}

// An answer is lost just if it was on hold, or a refusal or a new repeat allows less. One that's
// kept names the shelter only if it did before, and otherwise is for a stay that has ended.
spec fn limits_answer(
  register: Register,
  was: Inquiry,
  person: Arrival,
  other: PersonId,
  merged: Arrival,
  now: Inquiry,
) -> Bool {
  before = slip.valid_consent(was, person) else return now.found?.consent is none
  is_limited = has_refusal_anywhere(register, was, other) or any _, repeat in register.inquiries {
    becomes_repeat(repeat, was, other)
      and repeat.latest_word() is some(word)
      and shares_more(before.sharing, word)
  }

  if is_limited { return now.found?.consent is none }
  is_still_there = slip.news_of(was, person) == :located(merged.stay.shelter, before.message)
  stay_number = if is_still_there { merged.stay_number() } else { before.stay_number }
  now.found?.consent == Consent { ..before, person: merged.id, stay_number }
}

// The history gains the merge, then any different name, and then a withdrawal if the answer went.
spec fn notes_merge(
  was: Inquiry,
  pair: Pair,
  person: Arrival,
  merged: Arrival,
  stamp: Stamp,
  now: Inquiry,
) -> Bool {
  noted = was.history
    + [Entry { event: :merged(pair.first.id, pair.second.id), stamp }]
    + if merged.details.is_named_unlike(person.details) {
      [Entry { event: :renamed(person.details.name(), merged.details.name()), stamp }]
    } else {
      []
    }

  if was.found?.consent is none or now.found?.consent is not none { return now.history == noted }
  now.history.last() is some(entry)
    and entry.event is :withdrawn_because_of(_) | :withdrawn_by_merge
    and now.history == noted + [entry]
}
