// The desk's records, and every change that can be made to them.
import json { Json }
import ./arrival { Arrival, FamilyId, PersonId, Stay, are_relatives, are_told_apart }
import ./inquiry {
  Consent, Entry, Event, Inquirer, Inquiry, InquiryId, Match, News, Sharing, are_repeats,
  is_childs_case, refuses,
}
import ./merging
import ./names
import ./old_saves
import ./pair { Choices, Pair, Side }
import ./people { Details, Role, Stamp }
import ./places { Shelter }
import ./turned_away { TurnedAway }
import ./slip { Slip }

pub type Register {
  pub readonly arrivals: Map<PersonId, Arrival> = Map(),
  pub readonly inquiries: Map<InquiryId, Inquiry> = Map(),
  next_person: Int = 101,
  next_inquiry: Int = 1,
  next_family: Int = 1,
}
  // A number is never used twice, so a new arrival can't inherit another's match or family.
  claim every id, person in @arrivals {
    person.id == id and Int(id) < @next_person and Int(person.family) < @next_family
  }
  claim every id, asked in @inquiries { asked.id == id and Int(id) < @next_inquiry }
  // A match is with someone on the register, and its consent is theirs, about this inquirer.
  claim every _, asked in @inquiries {
    if asked.found is some(found) { @arrivals.has(found.person) }
  }
  claim every _, asked in @inquiries {
    if asked.found is some(found) and found.consent is some(consent) {
      consent.person == found.person and consent.inquirer == asked.inquirer
    }
  }
  // No yes is for a stay that's still to come, so no transfer can bring one into force.
  claim every _, asked in @inquiries {
    if asked.found is some(found)
        and found.consent is some(consent)
        and consent.sharing is :location(_)
        and @arrivals.get(found.person) is some(person) {
      consent.stay_number <= person.stay_number()
    }
  }
  // A stay that has ended never comes back.
  claim every method {
    every id, person in @arrivals {
      if (old @arrivals).get(id) is some(was) {
        person.stay_number() > was.stay_number()
          or (person.stay_number() == was.stay_number() and person.stay == was.stay)
      }
    }
  }
  // A merge gives one record's matches, answers and refusals to another, so the claims below that
  // leave it out are made again on `merge`, where they allow for that.
  //
  // Each of these has one way in, and nothing else can bring it about as a side effect.
  claim every method except [confirm, merge] { has_no_new_match(old self, self) }
  claim every method except [record_consent, merge] { has_no_new_consent(old self, self) }
  claim every method except [review, merge] { has_no_new_approval(old self, self) }
  // Nor does a side effect end a match, erase an answer or move anyone.
  claim every method except [undo_match, merge] { keeps_matches(old self, self) }
  claim every method except [
    undo_match,
    review,
    record_consent,
    withdraw_consent,
    limit_repeats,
    merge,
  ] { keeps_consents(old self, self) }
  claim every method except [transfer, merge] { moves_nobody(old self, self, none) }
  // A refused match stays refused until a supervisor approves after all, or it's undone.
  claim every method except [review, undo_match, merge] { keeps_refusals(old self, self) }
  // The refusal outlasts an undo. Each method that's left out claims this of a volunteer's call.
  claim every method except [review, remove_inquiry, remove_arrival, merge] {
    remembers_refusals(old self, self)
  }
  claim every _, asked in @inquiries {
    if asked.found is some(found) and asked.is_refused(found.person) { found.review != :approved }
  }
  // A refusal reaches that inquirer's other matches with the person. An old save is read before
  // that's so, which is why this isn't claimed of every Register.
  claim every method {
    if refusals_are_spread(old self) { refusals_are_spread(self) }
  }
  // Only such a refusal marks a match, and the mark lasts as long as the match does.
  claim every method {
    every id, asked in @inquiries {
      if asked.found is some(found)
          and found.refused_on != (old @inquiries).get(id)?.found?.refused_on {
        found.refused_on is some(other)
          and other != id
          and @inquiries.get(other) is some(cause)
          and refuses(cause, asked.inquirer, found.person)
      }
    }
  }
  // A record has one way to be corrected and one to be removed, and those ask who is doing it.
  claim every method except [correct_arrival, remove_arrival, merge] {
    keeps_arrivals(old self, self, none)
  }
  claim every method except [correct_inquiry, remove_inquiry] { keeps_inquiries(old self, self) }
  // Whichever inquiry a person's latest word is written on, no repeat of it goes on saying more.
  claim every method {
    every id, asked in @inquiries {
      if asked.history != (old @inquiries).get(id)?.history
          and asked.history.last() is some(entry) {
        every _, other in @inquiries {
          if are_repeats(other, asked) { heeds(@slip_for(other).news, entry.event) }
        }
      }
    }
  }
  // A slip that names a shelter did so before, and the person hasn't moved. Only an answer can make
  // one start to, or a corrected age that frees an answer from waiting for a supervisor.
  claim every method except [record_consent, correct_arrival, merge] {
    every id, asked in @inquiries {
      if @slip_for(asked).news is :located(_, _) {
        (old @inquiries).get(id) is some(was)
          and (old self).slip_for(was).news == @slip_for(asked).news
          and (old self).matched_person(was)?.stay == @matched_person(asked)?.stay
      }
    }
  }
  // Only a transfer, a merge or an answer starts a warning, or an age that takes an answer off
  // hold.
  claim every method except [transfer, merge, record_consent, correct_arrival] {
    every id, asked in @inquiries {
      if @slip_for(asked).warns_off_address {
        (old @inquiries).get(id) is some(was) and (old self).slip_for(was).warns_off_address
      }
    }
  }
  // The last slip is the one that was marked as handed over, and a new match has none.
  claim every method except [hand_over] {
    every id, asked in @inquiries {
      if asked.found is some(found) { found.told == (old @inquiries).get(id)?.found?.told }
    }
  }

pub Register is Json

spec fn has_no_new_match(was: Register, now: Register) -> Bool {
  every id, asked in now.inquiries {
    if asked.found is some(found) { was.inquiries.get(id)?.found?.person == found.person }
  }
}

spec fn has_no_new_consent(was: Register, now: Register) -> Bool {
  every id, asked in now.inquiries {
    if asked.found?.consent is some(consent) { was.inquiries.get(id)?.found?.consent == consent }
  }
}

spec fn has_no_new_approval(was: Register, now: Register) -> Bool {
  every id, asked in now.inquiries {
    if asked.found is some(found) and found.review == :approved {
      was.inquiries.get(id)?.found is some(earlier)
        and earlier.review == :approved
        and earlier.person == found.person
    }
  }
}

spec fn keeps_matches(was: Register, now: Register) -> Bool { has_no_new_match(now, was) }

spec fn keeps_consents(was: Register, now: Register) -> Bool { has_no_new_consent(now, was) }

spec fn keeps_refusals(was: Register, now: Register) -> Bool {
  every id, asked in was.inquiries {
    if asked.found is some(found) and found.review == :refused {
      now.inquiries.get(id)?.found is some(still)
        and still.review == :refused
        and still.person == found.person
    }
  }
}

// Each refusal is still on its inquiry, and the person that it's about is still on the register.
spec fn remembers_refusals(was: Register, now: Register) -> Bool {
  every id, asked in was.inquiries {
    every person: PersonId {
      if asked.is_refused(person) {
        now.inquiries.get(id) is some(still)
          and still.is_refused(person)
          and (now.arrivals.has(person) or not was.arrivals.has(person))
      }
    }
  }
}

spec fn refusals_are_spread(register: Register) -> Bool {
  every id, asked in register.inquiries {
    every other, cause in register.inquiries {
      if asked.found is some(found)
          and other != id
          and refuses(cause, asked.inquirer, found.person) {
        found.refused_on is not none
      }
    }
  }
}

spec fn keeps_arrivals(was: Register, now: Register, apart_from: PersonId?) -> Bool {
  every id, person in was.arrivals {
    id == apart_from or now.arrivals.get(id)?.details == person.details
  }
}

spec fn moves_nobody(was: Register, now: Register, apart_from: PersonId?) -> Bool {
  every id, person in now.arrivals {
    if id != apart_from and was.arrivals.get(id) is some(before) {
      person.stay == before.stay and person.earlier_stays == before.earlier_stays
    }
  }
}

spec fn keeps_inquiries(was: Register, now: Register) -> Bool {
  every id, asked in was.inquiries {
    now.inquiries.get(id) is some(still)
      and still.inquirer == asked.inquirer
      and still.sought == asked.sought
  }
}

spec fn heeds(news: News, event: Event) -> Bool {
  match event {
    :answered(:nothing) | :consent_withdrawn | :refused => news == :no_news
    :answered(:safe_only) => news is not :located(_, _)
    else => true
  }
}

pub fn Register.new() -> Register {
  claim refusals_are_spread(result)

  Register {}
}

// Brings a register that the first version of the page saved into line with today's rules.
pub fn Register.upgraded(self) -> Register {
  // It never makes up an answer, or changes what one shares.
  claim every id, asked in result.inquiries {
    if asked.found?.consent is some(consent) {
      @inquiries.get(id)?.found?.consent is some(was)
        and consent == Consent { ..was, stay_number: consent.stay_number }
    }
  }

  // Nor does it touch a record, a match or a supervisor's decision.
  claim identical(result.arrivals, @arrivals) and keeps_inquiries(self, result)
  claim has_no_new_match(self, result) and has_no_new_approval(self, result)
  claim keeps_refusals(self, result) and remembers_refusals(self, result)

  var inquiries = copy @inquiries
  for id, edit asked in inquiries {
    if edit asked.found is some(found)
        and edit found.consent is some(consent)
        and @arrivals.get(found.person) is some(person)
        and old_saves.is_from_present_stay(consent, person) {
      consent.stay_number = person.stay_number()
    }

    if asked.found?.consent is some(consent)
        and old_saves.first_limit(consent, id, @inquiries) is some(limit) {
      asked.heed(limit.cause, limit.most, limit.stamp)
    }
  }

  Register { ..self, inquiries }
}

// The first two versions saved no names in a history, so the present ones have to do.
pub fn Register.with_names_in_histories(self) -> Register {
  claim identical(result.arrivals, @arrivals) and keeps_inquiries(self, result)
  claim every id, now in result.inquiries {
    @inquiries.get(id) is some(was) and now == Inquiry { ..was, history: now.history }
  }

  var inquiries = copy @inquiries
  for _, edit asked in inquiries {
    asked.history = asked.history.map(entry => match entry.event {
      :ruled_out(person) | :confirmed(person) | :undone(person) => Entry {
        ..entry,
        name: @name_of(person),
      }
      else => entry
    })
  }

  Register { ..self, inquiries }
}

fn Register.name_of(self, id: PersonId) -> Text? { @arrivals.get(id)?.details.name() }

fn Register.person(self, id: PersonId) -> read Arrival {
  if @arrivals.get(id) is some(person) { return person }
  fail if @record_for(id) is none {
    TurnedAway.no_such_record
  } else {
    TurnedAway.changed_meanwhile
  }
}

fn Register.inquiry(self, id: InquiryId) -> read Inquiry {
  @inquiries.get(id) else fail TurnedAway.no_such_record
}

// A dialog can stay open while another tab changes what it shows. So a correction, a removal or a
// match is given the record as it was `seen`, and is turned away if that has been corrected since.

spec fn still_has_person(register: Register, seen: Arrival) -> Bool {
  register.arrivals.get(seen.id)?.details == seen.details
}

spec fn still_has_open(register: Register, seen: Inquiry) -> Bool {
  register.inquiries.get(seen.id) is some(asked)
    and asked.found is none
    and asked.inquirer == seen.inquirer
    and asked.sought == seen.sought
}

fn Register.person_as_seen(self, seen: Arrival) -> read Arrival {
  person = @person(seen.id)
  if person.details != seen.details { fail TurnedAway.changed_meanwhile }
  person
}

fn Register.open_inquiry_as_seen(self, seen: Inquiry) -> read Inquiry {
  asked = @open_inquiry(seen.id)
  if asked.inquirer != seen.inquirer or asked.sought != seen.sought {
    fail TurnedAway.changed_meanwhile
  }

  asked
}

// Arrivals

// `relative` is someone on the register whose family group they join.
pub fn Register.add_arrival(
  edit self,
  details: Details,
  stay: Stay,
  relative: PersonId? = none,
) -> PersonId {
  claim if succeeds { not (old @arrivals).has(result) }

  family = if relative is some(other) { copy @person(other).family } else { FamilyId(@next_family) }
  id = PersonId(@next_person)
  @next_person += 1
  @next_family += 1
  @arrivals[id] = Arrival { id, details, family, stay }
  id
}

// `agreed` has the inquiries that were shown to someone who then said that it's the same person.
pub fn Register.correct_arrival(
  edit self,
  seen: Arrival,
  details: Details,
  stamp: Stamp,
  agreed: List<InquiryId> = [],
) {
  // A volunteer can't take a child away from the supervisor by changing their age.
  claim if stamp.by == :volunteer
      and (old @arrivals).get(seen.id) is some(was)
      and was.details.has_childs_age() {
    @arrivals.get(seen.id) is some(now) and now.details.has_childs_age()
  }

  // Nor can they make an adult of anyone who may be a child, or end any child's case.
  claim if stamp.by == :volunteer
      and (old @arrivals).get(seen.id) is some(was)
      and @arrivals.get(seen.id) is some(now) {
    (if was.may_be_child() { now.may_be_child() }) and every asked: Inquiry {
      if is_childs_case(asked, was) { is_childs_case(asked, now) }
    }
  }

  claim if succeeds {
    @arrivals.get(seen.id)?.details == details
  } else {
    identical(self, old self)
  }

  claim if succeeds { still_has_person(old self, seen) }
  claim if still_has_person(old self, seen)
      and (stamp.by == :supervisor or not age_takes_supervisor(seen.details, details))
      and every id, asked in old @inquiries {
        if is_renamed_for(asked, seen, details) { agreed.has(id) }
      } {
    succeeds
  }

  claim keeps_arrivals(old self, self, seen.id)

  // A different name takes a yes for each matched inquiry, and goes in its history. Nothing else
  // about any inquiry changes.
  claim @inquiries.size == (old @inquiries).size
  claim every id, was in old @inquiries {
    if succeeds and is_renamed_for(was, seen, details) {
      agreed.has(id)
        and @inquiries.get(id) is some(now)
        and now == Inquiry { ..was, history: now.history }
        and now.history
          == was.history + [Entry { event: :renamed(seen.details.name(), details.name()), stamp }]
    } else {
      @inquiries.get(id) == was
    }
  }

  matched = @check_correction(seen, details, stamp.by)
  if not matched.all(id => agreed.has(id)) { fail TurnedAway.changed_meanwhile }
  @arrivals[seen.id] = Arrival { ..@person(seen.id), details }
  entry = Entry { event: :renamed(seen.details.name(), details.name()), stamp }
  for id, edit asked in @inquiries {
    if matched.has(id) { asked.history.push(entry) }
  }
}

// Fails if the correction can't be made. Otherwise it returns the inquiries whose matched person
// would get a different name, for which someone has to say that it's still the same person.
pub fn Register.check_correction(
  self,
  seen: Arrival,
  details: Details,
  by: Role,
) -> List<InquiryId> {
  claim succeeds
    == (still_has_person(self, seen)
      and (by == :supervisor or not age_takes_supervisor(seen.details, details)))
  claim if succeeds {
    every id: InquiryId {
      result.has(id) == (@inquiries.get(id) is some(asked) and is_renamed_for(asked, seen, details))
    }
  }

  was = @person_as_seen(seen).details
  if age_takes_supervisor(was, details) and by != :supervisor { fail TurnedAway.needs_supervisor }
  if not details.is_named_unlike(was) { return [] }
  @all_inquiries().filter(asked => asked.found?.person == seen.id).map(asked => asked.id)
}

spec fn is_renamed_for(asked: Inquiry, person: Arrival, details: Details) -> Bool {
  asked.found?.person == person.id and details.is_named_unlike(person.details)
}

// A volunteer may change a child's age, or a missing one, only to a child's.
fn age_takes_supervisor(was: Details, now: Details) -> Bool {
  claim if now.age == was.age or now.has_childs_age() { not result }
  claim if was.age is not none and not was.has_childs_age() { not result }

  (was.age is none or was.has_childs_age()) and now.age != was.age and not now.has_childs_age()
}

// `agreed` has the inquiries whose refusals someone was told would end with the record.
pub fn Register.remove_arrival(edit self, seen: Arrival, by: Role, agreed: List<InquiryId> = []) {
  // Only a supervisor removes someone who may be a child, or about whom a refusal stands, and
  // nobody removes a matched person.
  claim succeeds
    == (still_has_person(old self, seen)
      and (by == :supervisor
        or (seen.details.age is not none and not seen.details.has_childs_age()))
      and every id, asked in old @inquiries {
        asked.found?.person != seen.id
          and (not asked.is_refused(seen.id) or (by == :supervisor and agreed.has(id)))
      })

  claim if succeeds { not @arrivals.has(seen.id) } else { identical(self, old self) }
  claim keeps_arrivals(old self, self, seen.id)
  claim if by == :volunteer { remembers_refusals(old self, self) }

  // The refusals about this person end, and nothing else about any inquiry changes.
  claim if succeeds {
    every id, was in old @inquiries {
      @inquiries.get(id) is some(now) and ends_refusal(was, seen.id, now)
    }
  }

  id = seen.id
  if @person_as_seen(seen).may_be_child() and by != :supervisor { fail TurnedAway.needs_supervisor }
  refusals = @refusals_about(id)
  if not refusals.is_empty() and by != :supervisor { fail TurnedAway.person_refused }
  if @inquiries.any((_, asked) => asked.found?.person == id) { fail TurnedAway.person_matched }
  if not refusals.all(cause => agreed.has(cause)) { fail TurnedAway.changed_meanwhile }
  _ = @arrivals.swap_remove(id)
  for _, edit asked in @inquiries {
    invariant every it: InquiryId { @inquiries.has(it) == (old @inquiries).has(it) }
    invariant every it, now in @inquiries {
      (old @inquiries).get(it) is some(was)
        and if _rest.has(it) { now == was } else { ends_refusal(was, id, now) }
    }

    asked.refused_earlier.retain(other => other != id)
  }
}

spec fn ends_refusal(was: Inquiry, about: PersonId, now: Inquiry) -> Bool {
  now == Inquiry { ..was, refused_earlier: now.refused_earlier } and every person: PersonId {
    now.is_refused(person) == (was.is_refused(person) and person != about)
  }
}

pub fn Register.transfer(edit self, id: PersonId, to: Stay) {
  claim succeeds == ((old @arrivals).get(id) is some(was) and was.stay.shelter != to.shelter)
  claim if succeeds { @arrivals.get(id)?.stay == to }
  claim moves_nobody(old self, self, id)

  // Every answer is kept, so a slip that said that they're safe still does.
  claim identical(@inquiries, old @inquiries)

  // Nobody can tell from a slip that named no shelter that there has been a transfer.
  claim every _, asked in @inquiries {
    was = (old self).slip_for(asked)
    was.news is :located(_, _) or @slip_for(asked) == was
  }

  person = @person(id)
  if person.stay.shelter == to.shelter { fail TurnedAway.same_shelter }
  @arrivals[id] = Arrival { ..person, stay: to, earlier_stays: person.stays() }
}

// Everyone in the first person's family joins the second's, so that a link never splits a group.
pub fn Register.join_families(edit self, first: PersonId, second: PersonId) {
  claim succeeds == ((old @arrivals).has(first) and (old @arrivals).has(second))
  claim identical(@inquiries, old @inquiries)
  claim if (old @arrivals).get(first) is some(a) and (old @arrivals).get(second) is some(b) {
    every id, was in old @arrivals {
      @arrivals.get(id)
        == Arrival { ..was, family: if was.family == a.family { b.family } else { was.family } }
    }
  }

  (from, to) = (copy @person(first).family, copy @person(second).family)
  for _, edit person in @arrivals {
    if person.family == from { person.family = to }
  }
}

pub fn Register.leave_family(edit self, id: PersonId) {
  person = Arrival { ..@person(id), family: FamilyId(@next_family) }
  @next_family += 1
  @arrivals[id] = person
}

// Two records that may be one person's

// Whether only a supervisor may merge the two, or say that they're different people.
pub fn Register.is_for_supervisor(self, pair: Pair) -> Bool {
  claim result == involves_child_or_refusal(self, pair)

  @is_protected(pair.first) or @is_protected(pair.second)
}

spec fn involves_child_or_refusal(register: Register, pair: Pair) -> Bool {
  any side: Side {
    person = pair.on(side)
    person.details.age is none
      or person.details.has_childs_age()
      or any _, asked in register.inquiries {
        asked.is_refused(person.id)
          or (asked.found?.person == person.id and is_childs_case(asked, person))
      }
  }
}

spec fn may_decide(register: Register, seen: Pair, by: Role) -> Bool {
  still_has_person(register, seen.first)
    and still_has_person(register, seen.second)
    and (by == :supervisor or not involves_child_or_refusal(register, seen))
}

fn Register.is_protected(self, person: Arrival) -> Bool {
  person.may_be_child()
    or @inquiries.any(
      (_, asked) => asked.has_refusal_about(person.id)
        or (asked.found?.person == person.id and is_childs_case(asked, person))
    )
}

// The two records as they are now, if `by` may decide about them.
fn Register.pair_as_seen(self, seen: Pair, by: Role) -> Pair {
  claim succeeds == may_decide(self, seen, by)
  claim if succeeds {
    @arrivals.get(seen.first.id) == result.first and @arrivals.get(seen.second.id) == result.second
  }

  pair = Pair { first: @person_as_seen(seen.first), second: @person_as_seen(seen.second) }
  if by != :supervisor and @is_for_supervisor(pair) { fail TurnedAway.needs_supervisor }
  pair
}

pub fn Register.tell_apart(edit self, seen: Pair, by: Role) {
  claim succeeds == may_decide(old self, seen, by)
  claim if fails { identical(self, old self) }
  claim identical(@inquiries, old @inquiries)

  Pair { first, second } = @pair_as_seen(seen, by)
  if are_told_apart(first, second) { return }
  @arrivals[first.id] = Arrival { ..first, different_from: first.different_from + [second.id] }
}

// Fails if `by` can't merge these records as they were seen. Otherwise it returns the inquiries
// that are matched to either, which someone has to be shown.
pub fn Register.check_merge(self, seen: Pair, by: Role) -> List<Inquiry> {
  claim succeeds
    == (may_decide(self, seen, by)
      and still_has_stays(self, seen.first)
      and still_has_stays(self, seen.second))
  claim if succeeds {
    every asked: Inquiry {
      result.has(asked)
        == (@inquiries.get(asked.id) == asked and merging.is_matched_to(asked, seen))
    }
  }

  pair = @pair_as_seen(seen, by)
  if not has_same_stays(pair.first, seen.first) or not has_same_stays(pair.second, seen.second) {
    fail TurnedAway.changed_meanwhile
  }

  @all_inquiries().filter(asked => asked.found is some(found) and pair.has(found.person))
}

spec fn still_has_stays(register: Register, seen: Arrival) -> Bool {
  register.arrivals.get(seen.id) is some(person)
    and person.stay == seen.stay
    and person.earlier_stays == seen.earlier_stays
}

fn has_same_stays(a: Arrival, b: Arrival) -> Bool {
  a.stay == b.stay and a.earlier_stays == b.earlier_stays
}

// `shown` has the matched inquiries as they were when someone was asked about this.
pub fn Register.merge(edit self, seen: Pair, shown: [Inquiry], choices: Choices, stamp: Stamp) {
  // It takes a supervisor where it should, and both records and their inquiries as they were seen.
  claim if succeeds {
    may_decide(old self, seen, stamp.by)
      and still_has_stays(old self, seen.first)
      and still_has_stays(old self, seen.second)
      and every asked: Inquiry {
        shown.has(asked)
          == ((old @inquiries).get(asked.id) == asked and merging.is_matched_to(asked, seen))
      }
  } else {
    identical(self, old self)
  }

  // Given those, and a choice wherever the two differ, it goes ahead.
  claim if (old self).check_merge(seen, stamp.by) returns matched {
    if matched == shown and seen.is_settled_by(choices) { succeeds }
  }

  // The lower number stays, at the chosen shelter. Others only join the one family group.
  claim if succeeds {
    @arrivals.get(seen.first.id) is some(merged)
      and seen.has_chosen_shelter(merged, choices)
      and not @arrivals.has(seen.second.id)
      and every id, was in old @arrivals {
        is_joining = was.family == (old @arrivals).get(seen.second.id)?.family
        seen.has(id)
          or @arrivals.get(id)
            == Arrival { ..was, family: if is_joining { merged.family } else { was.family } }
      }
  }

  claim every id, _ in @arrivals { (old @arrivals).has(id) }
  claim if stamp.by == :volunteer { remembers_refusals(old self, self) }

  // No slip says more about the person than it did.
  claim every id, asked in @inquiries {
    (old @inquiries).get(id) is some(was)
      and merging.says_no_more(@slip_for(asked).news, (old self).slip_for(was).news)
  }

  claim if succeeds {
    every id, was in old @inquiries {
      @inquiries.get(id) is some(now)
        and (old @arrivals).get(seen.first.id) is some(first)
        and (old @arrivals).get(seen.second.id) is some(second)
        and @arrivals.get(seen.first.id) is some(merged)
        and merging.is_carried_over(old self, was, Pair { first, second }, merged, stamp, now)
    }
  }

  if @check_merge(seen, stamp.by) != shown { fail TurnedAway.changed_meanwhile }
  pair = @pair_as_seen(seen, stamp.by)
  merged = pair.merged(choices)

  // Each inquiry is judged by the register as it was, so the order that they come in can't matter.
  var inquiries = copy @inquiries
  for _, edit asked in inquiries {
    invariant every id: InquiryId { inquiries.has(id) == @inquiries.has(id) }
    invariant every id, now in inquiries {
      @inquiries.get(id) is some(was)
        and if _rest.has(id) {
          now == was
        } else {
          merging.is_carried_over(self, was, pair, merged, stamp, now)
        }
    }

    asked = merging.carry_over(self, asked, pair, merged, stamp)
  }

  @join_families(pair.second.id, pair.first.id)
  @inquiries = inquiries
  spec made = merged
  @arrivals[merged.id] = merged
  _ = @arrivals.swap_remove(pair.second.id)
  prove @arrivals.get(seen.first.id) == made
  prove every id, was in old @inquiries {
    @inquiries.get(id) is some(now)
      and merging.is_carried_over(old self, was, pair, made, stamp, now)
  }
}

// Inquiries

pub fn Register.add_inquiry(
  edit self,
  inquirer: Inquirer,
  sought: Details,
  stamp: Stamp,
) -> InquiryId {
  id = InquiryId(@next_inquiry)
  @next_inquiry += 1
  @inquiries[id] = Inquiry { id, inquirer, sought, opened_at: stamp.at }.noting(:opened, stamp)
  id
}

// Only an open inquiry can be corrected, since a match and a consent rest on what it said.
pub fn Register.correct_inquiry(
  edit self,
  seen: Inquiry,
  inquirer: Inquirer,
  sought: Details,
  stamp: Stamp,
) {
  claim if stamp.by == :volunteer
      and (old @inquiries).get(seen.id) is some(was)
      and was.involves_child() {
    @inquiries.get(seen.id) is some(now) and now.involves_child()
  }

  // A volunteer can't move a refusal off the inquirer that it was for.
  claim if succeeds and stamp.by == :volunteer and (old @inquiries).get(seen.id) is some(was) {
    every person: PersonId {
      if was.is_refused(person) { refuses(was, inquirer, person) }
    }
  }

  claim if succeeds {
    still_has_open(old self, seen)
      and @inquiries.get(seen.id) is some(now)
      and now.inquirer == inquirer
      and now.sought == sought
  } else {
    identical(self, old self)
  }

  claim if stamp.by == :supervisor and still_has_open(old self, seen) { succeeds }
  claim changes_only(seen.id, old self, self)

  was = @open_inquiry_as_seen(seen)
  now = Inquiry { ..was, inquirer, sought }
  moves_refusal = not was.refused_earlier.is_empty()
    and names.bare(was.inquirer.name) != names.bare(inquirer.name)
  if was.involves_child() and not now.involves_child() and stamp.by != :supervisor {
    fail TurnedAway.needs_supervisor
  }

  if moves_refusal and stamp.by != :supervisor { fail TurnedAway.inquirer_refused }
  @inquiries[seen.id] = now.noting(:corrected, stamp)
  if moves_refusal { @spread_refusals() }
}

pub fn Register.remove_inquiry(edit self, seen: Inquiry, by: Role) {
  // Only a supervisor removes a child's inquiry or a refusal, and nobody removes a matched one.
  claim succeeds
    == (still_has_open(old self, seen)
      and (old @inquiries).get(seen.id) is some(asked)
      and (by == :supervisor or (not asked.involves_child() and asked.refused_earlier.is_empty())))

  claim if succeeds { not @inquiries.has(seen.id) } else { identical(self, old self) }
  claim changes_only(seen.id, old self, self)
  claim if by == :volunteer { remembers_refusals(old self, self) }

  asked = @open_inquiry_as_seen(seen)
  if asked.involves_child() and by != :supervisor { fail TurnedAway.needs_supervisor }
  if not asked.refused_earlier.is_empty() and by != :supervisor { fail TurnedAway.was_refused }
  _ = @inquiries.swap_remove(seen.id)
}

pub fn Register.rule_out(edit self, id: InquiryId, person: PersonId, stamp: Stamp) {
  asked = @open_inquiry(id)
  if asked.ruled_out.has(person) { return }
  @inquiries[id] = Inquiry { ..asked, ruled_out: asked.ruled_out + [person] }.noting(
    :ruled_out(person),
    stamp,
    name: @name_of(person),
  )
}

pub fn Register.reconsider(edit self, id: InquiryId, person: PersonId) {
  asked = @open_inquiry(id)
  @inquiries[id] = Inquiry { ..asked, ruled_out: asked.ruled_out.filter(other => other != person) }
}

fn Register.open_inquiry(self, id: InquiryId) -> read Inquiry {
  asked = @inquiry(id)
  if not asked.is_open() { fail TurnedAway.already_matched }
  asked
}

// Matches. Each change names the person that it's meant for, in case the match has been undone and
// another made since the screen was drawn.

pub fn Register.confirm(edit self, seen: Inquiry, seen_person: Arrival, stamp: Stamp) {
  claim succeeds
    == (still_has_open(old self, seen)
      and still_has_person(old self, seen_person)
      and (old @inquiries).get(seen.id)?.ruled_out.has(seen_person.id) == false)

  // A match starts with no approval and no consent, whatever an earlier one had.
  claim if succeeds {
    @inquiries.get(seen.id)?.found is some(found)
      and found == Match { person: seen_person.id, confirmed: stamp, refused_on: found.refused_on }
  }

  claim changes_only(seen.id, old self, self)

  asked = @open_inquiry_as_seen(seen)
  person = copy @person_as_seen(seen_person).id
  if asked.ruled_out.has(person) { fail TurnedAway.changed_meanwhile }
  found = Match { person, confirmed: stamp, refused_on: @refusal_elsewhere(asked, person) }
  @inquiries[seen.id] =
    Inquiry { ..asked, found }.noting(:confirmed(person), stamp, name: @name_of(person))
}

pub fn Register.undo_match(edit self, id: InquiryId, person: PersonId, stamp: Stamp) {
  claim succeeds == ((old @inquiries).get(id)?.found?.person == person)
  claim if succeeds { @inquiries.get(id) is some(asked) and asked.is_open() }
  claim if fails { identical(self, old self) }
  claim changes_only(id, old self, self)

  is_refused = @match_with(id, person).review == :refused
  var asked =
    Inquiry { ..@inquiry(id), found: none }.noting(:undone(person), stamp, name: @name_of(person))
  if is_refused and not asked.refused_earlier.has(person) { asked.refused_earlier.push(person) }
  @inquiries[id] = asked
}

// Any earlier answer is dropped, so that the supervisor hears it for themselves.
pub fn Register.review(
  edit self,
  id: InquiryId,
  person: PersonId,
  is_approved: Bool,
  stamp: Stamp,
) {
  claim succeeds == (stamp.by == :supervisor and (old @inquiries).get(id)?.found?.person == person)
  claim if fails { identical(self, old self) }
  claim if stamp.by == :volunteer { remembers_refusals(old self, self) }
  claim if succeeds {
    @inquiries.get(id)?.found is some(found)
      and found.review == (if is_approved { inquiry.Review.approved } else { :refused })
      and found.consent is none
  }

  // It decides about this person, and leaves any refusal about another.
  claim if succeeds and (old @inquiries).get(id) is some(was) and @inquiries.get(id) is some(now) {
    every other: PersonId {
      now.is_refused(other) == if other == person { not is_approved } else { was.is_refused(other) }
    }
  }

  claim if succeeds and not is_approved {
    limits_only_repeats(id, :nothing, stamp, old self, self)
  } else {
    changes_only(id, old self, self)
  }

  if stamp.by != :supervisor { fail TurnedAway.needs_supervisor }
  review = if is_approved { inquiry.Review.approved } else { :refused }
  found = Match { ..@match_with(id, person), review, consent: none }
  var asked = @inquiry(id).with_match(found, if is_approved { :approved } else { :refused }, stamp)
  if is_approved { asked.refused_earlier.retain(other => other != person) }
  @inquiries[id] = asked
  if not is_approved {
    @limit_repeats(id, :nothing, stamp)
    @spread_refusals()
  }
}

// Makes a child's case of each match whose inquirer and person stand refused on another inquiry.
pub fn Register.spread_refusals(edit self) {
  claim refusals_are_spread(self) and identical(@arrivals, old @arrivals)
  claim every id: InquiryId { unmarked(self, id) == unmarked(old self, id) }

  before = copy self
  for _, edit asked in @inquiries {
    invariant every id: InquiryId { unmarked(self, id) == unmarked(before, id) }
    invariant every id, now in @inquiries {
      if _rest.has(id) or before.inquiries.get(id)?.found?.refused_on is not none {
        before.inquiries.get(id) == now
      } else if now.found is some(found) {
        names_refusal(before, now, found.person, found.refused_on)
      }
    }

    if asked.found is some(found) and found.refused_on is none {
      asked.found = Match { ..found, refused_on: before.refusal_elsewhere(asked, found.person) }
    }
  }
}

pub fn Register.record_consent(edit self, id: InquiryId, consent: Consent) {
  claim if succeeds { @inquiries.get(id)?.found?.consent == consent }
  claim if fails { identical(self, old self) }

  // A yes to a shelter is turned away if they've moved since they were asked.
  claim if succeeds and consent.sharing is :location(shelter) {
    @arrivals.get(consent.person) is some(person)
      and person.stay.shelter == shelter
      and person.stay_number() == consent.stay_number
  }

  // In a child's case, only a supervisor takes the answer. After a refusal, nobody does.
  claim if succeeds
      and (old @inquiries).get(id) is some(asked)
      and (old @arrivals).get(consent.person) is some(person) {
    not asked.is_refused(consent.person)
      and (consent.taken.by == :supervisor or not is_childs_case(asked, person))
  }

  // An answer is taken from anyone who may hear it, if it's a no or is about where they are now.
  claim if (old @inquiries).get(id) is some(asked)
      and asked.found is some(found)
      and found.person == consent.person
      and found.review != :refused
      and (old @arrivals).get(consent.person) is some(person)
      and (not is_childs_case(asked, person)
        or (found.review == :approved and consent.taken.by == :supervisor))
      and consent.inquirer == asked.inquirer
      and (consent.sharing is not :location(_)
        or (consent.sharing == :location(person.stay.shelter)
          and consent.stay_number == person.earlier_stays.size)) {
    succeeds
  }

  claim if succeeds {
    limits_only_repeats(id, consent.sharing, consent.taken, old self, self)
  }

  // After a no, no slip that's made out to that name has news of them, whatever counts as a repeat.
  claim if succeeds and consent.sharing == :nothing {
    every _, asked in @inquiries {
      if asked.found?.person == consent.person and @slip_for(asked).to == consent.inquirer.name {
        @slip_for(asked).news == :no_news
      }
    }
  }

  // An answer never makes another inquiry's slip say more.
  claim every other, asked in @inquiries {
    other == id
      or @slip_for(asked).news == :no_news
      or ((old @inquiries).get(other) is some(was)
        and @slip_for(asked).news == (old self).slip_for(was).news
        and @slip_for(asked).warns_off_address == (old self).slip_for(was).warns_off_address)
  }

  found = @match_with(id, consent.person)
  asked = @inquiry(id)
  person = @person(consent.person)
  is_for_child = is_childs_case(asked, person)
  if is_for_child and consent.taken.by != :supervisor { fail TurnedAway.needs_supervisor }
  if found.review == :refused or (is_for_child and found.review != :approved) {
    fail TurnedAway.needs_approval
  }

  has_moved = consent.is_for_another_stay(person)
  if has_moved or consent.inquirer != asked.inquirer { fail TurnedAway.out_of_date }
  @inquiries[id] =
    asked.with_match(Match { ..found, consent }, :answered(consent.sharing), consent.taken)
  @limit_repeats(id, consent.sharing, consent.taken)
}

// Anyone at the desk may take a withdrawal, even a child's, since it only ever shares less.
pub fn Register.withdraw_consent(edit self, id: InquiryId, person: PersonId, stamp: Stamp) {
  claim succeeds == ((old @inquiries).get(id)?.found?.person == person)
  claim if succeeds {
    @inquiries.get(id) is some(asked) and asked.found?.consent is none
  }

  claim if succeeds { limits_only_repeats(id, :nothing, stamp, old self, self) }

  found = Match { ..@match_with(id, person), consent: none }
  @inquiries[id] = @inquiry(id).with_match(found, :consent_withdrawn, stamp)
  @limit_repeats(id, :nothing, stamp)
}

// Withdraws each repeat's answer that shares more than `most`. Those withdrawals go no further.
fn Register.limit_repeats(edit self, id: InquiryId, most: Sharing, stamp: Stamp) {
  claim limits_only_repeats(id, most, stamp, old self, self)
  claim @inquiries.get(id) == (old @inquiries).get(id) and identical(@arrivals, old @arrivals)

  cause = @inquiries.get(id) else panic("the inquiry was just changed")
  for _, edit other in @inquiries {
    invariant every it: InquiryId { @inquiries.has(it) == (old @inquiries).has(it) }
    invariant every it, was in old @inquiries {
      if not _rest.has(it)
          and are_repeats(was, cause)
          and was.found is some(found)
          and found.consent is some(consent)
          and rank(consent.sharing) > rank(most) {
        @inquiries.get(it) is some(now)
          and now
            == Inquiry { ..was, found: Match { ..found, consent: none }, history: now.history }
          and now.history == was.history + [Entry { event: :withdrawn_because_of(id), stamp, most }]
      } else {
        @inquiries.get(it) == was
      }
    }

    if other.is_repeat_of(cause) { other.heed(id, most, stamp) }
  }
}

// `seen` is the slip in the volunteer's hand.
pub fn Register.hand_over(edit self, id: InquiryId, person: PersonId, seen: Slip, stamp: Stamp) {
  // A slip that has gone out of date since it was drawn is turned away.
  claim succeeds
    == ((old @inquiries).get(id) is some(asked)
      and asked.found?.person == person
      and (old self).slip_for(asked) == seen)
  claim if succeeds { @inquiries.get(id)?.found?.told == seen.news }
  claim if succeeds {
    @inquiries.get(id) is some(asked) and not @slip_for(asked).warns_off_address
  }

  claim changes_only(id, old self, self)

  found = Match { ..@match_with(id, person), told: seen.news }
  asked = @inquiry(id)
  if @slip_for(asked) != seen { fail TurnedAway.out_of_date }
  @inquiries[id] = asked.with_match(found, :handed_over(seen.news), stamp)
}

fn Register.match_with(self, id: InquiryId, person: PersonId) -> Match {
  found = @inquiry(id).found else fail TurnedAway.not_matched
  if found.person != person { fail TurnedAway.out_of_date }
  found
}

// An inquiry without its match's `refused_on`, since the claims on Register say when that changes.
spec fn unmarked(register: Register, id: InquiryId) -> Inquiry? {
  asked = try register.inquiries.get(id)
  found = asked.found else return asked
  Inquiry { ..asked, found: Match { ..found, refused_on: none } }
}

spec fn changes_only(id: InquiryId, was: Register, now: Register) -> Bool {
  every other: InquiryId { other == id or unmarked(now, other) == unmarked(was, other) }
}

// A repeat that shared more than `most` loses just its answer, and its history says why. Every
// other inquiry is as it was.
spec fn limits_only_repeats(
  id: InquiryId,
  most: Sharing,
  stamp: Stamp,
  was: Register,
  now: Register,
) -> Bool {
  every other: InquiryId {
    if was.inquiries.get(id) is some(cause)
        and unmarked(was, other) is some(asked)
        and are_repeats(asked, cause)
        and asked.found is some(found)
        and found.consent is some(consent)
        and rank(consent.sharing) > rank(most) {
      unmarked(now, other) is some(it)
        and it == Inquiry { ..asked, found: Match { ..found, consent: none }, history: it.history }
        and it.history == asked.history + [Entry { event: :withdrawn_because_of(id), stamp, most }]
    } else {
      other == id or unmarked(now, other) == unmarked(was, other)
    }
  }
}

spec fn rank(sharing: Sharing) -> Int {
  match sharing {
    :nothing => 0
    :safe_only => 1
    :location(_) => 2
  }
}

// Reading

// The record that has this number, or that it has been merged into.
pub fn Register.record_for(self, id: PersonId) -> read Arrival? {
  if @arrivals.get(id) is some(person) { return person }
  for _, person in @arrivals {
    if person.answers_to(id) { return person }
  }

  none
}

pub fn Register.matched_person(self, asked: Inquiry) -> Arrival? {
  @arrivals.get((try asked.found).person)
}

// The inquiries on which a refusal about this person stands, whoever the inquirer is.
pub fn Register.refusals_about(self, person: PersonId) -> List<InquiryId> {
  claim every id: InquiryId {
    result.has(id) == (@inquiries.get(id) is some(cause) and cause.is_refused(person))
  }

  @all_inquiries().filter(cause => cause.has_refusal_about(person)).map(cause => cause.id)
}

// Another inquiry on which a supervisor's refusal of this inquirer and this person stands.
pub fn Register.refusal_elsewhere(self, asked: Inquiry, person: PersonId) -> InquiryId? {
  claim names_refusal(self, asked, person, result)

  for id, other in @inquiries {
    if id != asked.id and other.bars(asked.inquirer, person) { return id }
  }

  none
}

// Whether `named` is another inquiry with such a refusal, or is none because no other has one.
pub spec fn names_refusal(
  register: Register,
  asked: Inquiry,
  person: PersonId,
  named: InquiryId?,
) -> Bool {
  if named is some(id) {
    id != asked.id
      and register.inquiries.get(id) is some(cause)
      and refuses(cause, asked.inquirer, person)
  } else {
    every id, cause in register.inquiries {
      id == asked.id or not refuses(cause, asked.inquirer, person)
    }
  }
}

// Whether a refusal stands, on any inquiry, that's about this one's inquirer and this person.
pub spec fn is_refused_about(register: Register, asked: Inquiry, person: PersonId) -> Bool {
  any _, cause in register.inquiries { refuses(cause, asked.inquirer, person) }
}

// Whether such a refusal stands, and a supervisor hasn't approved this inquiry's match with them.
pub fn Register.is_under_refusal(self, asked: Inquiry, person: PersonId) -> Bool {
  claim result
    == (is_refused_about(self, asked, person)
      and not (asked.found?.person == person and asked.found?.review == :approved))

  if asked.found is some(found) and found.person == person and found.review == :approved {
    return false
  }

  @inquiries.any((_, cause) => cause.bars(asked.inquirer, person))
}

// Each relative of this person about whom this inquirer stands refused, and on which inquiry.
pub fn Register.refusals_in_family(
  self,
  inquirer: Inquirer,
  person: Arrival,
) -> List<(Arrival, InquiryId)> {
  claim every _, relative in @arrivals {
    every id, cause in @inquiries {
      if are_relatives(relative, person) and refuses(cause, inquirer, relative.id) {
        result.has((relative, id))
      }
    }
  }

  claim every (relative, id) in result {
    @arrivals.get(relative.id) == relative
      and are_relatives(relative, person)
      and @inquiries.get(id) is some(cause)
      and refuses(cause, inquirer, relative.id)
  }

  inquiries = @all_inquiries()
  @relatives_of(person).flat_map(
    relative => inquiries
      .filter(cause => cause.bars(inquirer, relative.id))
      .map(cause => (relative, cause.id))
  )
}

pub fn Register.slip_for(self, asked: Inquiry) -> Slip {
  claim result.to == asked.inquirer.name and result.about == asked.sought.name()
  claim if asked.is_open() { result.news == :no_news }
  claim if asked.found is some(found) and @arrivals.get(found.person) is some(person) {
    result.news == slip.news_of(asked, person)
  }

  claim result.warns_off_address == slip.warns_off_address(result.news, asked.found?.told)

  claim if @inquiries.get(asked.id) == asked
      and asked.found is some(found)
      and asked.is_refused(found.person) {
    result.news == :no_news
  }

  // While a refusal stands anywhere, that inquirer gets news of the person only from a supervisor.
  claim if refusals_are_spread(self)
      and @inquiries.get(asked.id) == asked
      and asked.found is some(found)
      and result.news != :no_news {
    every _, cause in @inquiries {
      if refuses(cause, asked.inquirer, found.person) {
        found.review == :approved and found.consent?.taken.by == :supervisor
      }
    }
  }

  Slip(asked, @matched_person(asked))
}

// In the order that they were opened.
pub fn Register.all_inquiries(self) -> List<Inquiry> {
  claim every _, asked in @inquiries { result.has(asked) }
  claim every asked in result { @inquiries.get(asked.id) == asked }

  @inquiries.values().sorted_by(asked => Int(asked.id))
}

// In the order that they registered.
pub fn Register.people(self) -> List<Arrival> {
  claim every _, person in @arrivals { result.has(person) }
  claim every person in result { @arrivals.get(person.id) == person }

  @arrivals.values().sorted_by(person => Int(person.id))
}

pub fn Register.relatives_of(self, person: Arrival) -> List<Arrival> {
  claim every _, other in @arrivals {
    if are_relatives(other, person) { result.has(other) }
  }

  claim every other in result {
    @arrivals.get(other.id) == other and are_relatives(other, person)
  }

  var relatives = List<Arrival>()
  for id, other in @arrivals {
    if other.family == person.family and id != person.id { relatives.push(other) }
  }

  relatives.sorted_by(relative => Int(relative.id))
}

pub fn Register.headcount(self, shelter: Shelter) -> Int {
  @arrivals.count((_, person) => person.stay.shelter == shelter)
}
