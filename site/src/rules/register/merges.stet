// Merging two records that are one person's, or telling them apart. pair.stet makes the merged
// record, and merging.stet works out what becomes of each inquiry.
part of register

// Whether only a supervisor may merge the two, or say that they're different people.
pub fn Register.is_for_supervisor(self, pair: Pair) -> Bool {
  claim result == involves_child_or_refusal(self, pair)

  @is_protected(pair.first) or @is_protected(pair.second)
}

fn Register.is_protected(self, person: Arrival) -> Bool {
  person.may_be_child()
    or @inquiries.any(
      (_, asked) => has_refusal_about(asked, person.id)
        or (asked.found?.person == person.id and is_childs_case(asked, person))
    )
}

// The two records as they are now, if `by` may decide about them.
fn Register.pair_as_seen(self, seen: Pair, by: Role) -> Pair {
  claim succeeds == may_decide(self, seen, by)
  claim if succeeds {
    @arrivals.get(seen.first.id) == result.first and @arrivals.get(seen.second.id) == result.second
  }

  pair = Pair { first: @person_as_seen(seen.first), second: @person_as_seen(seen.second) }
  if by != :supervisor and @is_for_supervisor(pair) { fail TurnedAway.needs_supervisor }
  pair
}

pub fn Register.tell_apart(edit self, seen: Pair, by: Role) {
  claim succeeds == may_decide(old self, seen, by)
  claim if fails { identical(self, old self) }
  claim identical(@inquiries, old @inquiries)

  Pair { first, second } = @pair_as_seen(seen, by)
  if are_told_apart(first, second) { return }
  @arrivals[first.id] = Arrival { ..first, different_from: first.different_from + [second.id] }
}

// Fails if `by` can't merge these records as they were seen. Otherwise it returns the inquiries
// that are matched to either, which someone has to be shown.
pub fn Register.check_merge(self, seen: Pair, by: Role) -> List<Inquiry> {
  claim succeeds
    == (may_decide(self, seen, by)
      and still_has_stays(self, seen.first)
      and still_has_stays(self, seen.second))
  claim if succeeds {
    every asked: Inquiry {
      result.has(asked)
        == (@inquiries.get(asked.id) == asked and merging.is_matched_to(asked, seen))
    }
  }

  pair = @pair_as_seen(seen, by)
  if not has_same_stays(pair.first, seen.first) or not has_same_stays(pair.second, seen.second) {
    fail TurnedAway.changed_meanwhile
  }

  @all_inquiries().filter(asked => asked.found is some(found) and pair.has(found.person))
}

fn has_same_stays(a: Arrival, b: Arrival) -> Bool {
  a.stay == b.stay and a.earlier_stays == b.earlier_stays
}

// `shown` has the matched inquiries as they were when someone was asked about this.
pub fn Register.merge(edit self, seen: Pair, shown: [Inquiry], choices: Choices, stamp: Stamp) {
  // It takes a supervisor where it should, and both records and their inquiries as they were seen.
  claim if succeeds {
    may_decide(old self, seen, stamp.by)
      and still_has_stays(old self, seen.first)
      and still_has_stays(old self, seen.second)
      and every asked: Inquiry {
        shown.has(asked)
          == ((old @inquiries).get(asked.id) == asked and merging.is_matched_to(asked, seen))
      }
  } else {
    identical(self, old self)
  }

  // Given those, and a choice wherever the two differ, it goes ahead.
  claim if (old self).check_merge(seen, stamp.by) returns matched {
    if matched == shown and seen.is_settled_by(choices) { succeeds }
  }

  // The lower number stays, at the chosen shelter. Others only join the one family group.
  claim if succeeds {
    @arrivals.get(seen.first.id) is some(merged)
      and seen.has_chosen_shelter(merged, choices)
      and not @arrivals.has(seen.second.id)
      and every id, was in old @arrivals {
        is_joining = was.family == (old @arrivals).get(seen.second.id)?.family
        seen.has(id)
          or @arrivals.get(id)
            == Arrival { ..was, family: if is_joining { merged.family } else { was.family } }
      }
  }

  claim every id, _ in @arrivals { (old @arrivals).has(id) }
  claim if stamp.by == :volunteer { keeps_standing_refusals(old self, self) }

  // No slip says more about the person than it did.
  claim every id, asked in @inquiries {
    (old @inquiries).get(id) is some(was)
      and merging.says_no_more(@slip_for(asked).news, (old self).slip_for(was).news)
  }

  claim if succeeds {
    every id, was in old @inquiries {
      @inquiries.get(id) is some(now)
        and (old @arrivals).get(seen.first.id) is some(first)
        and (old @arrivals).get(seen.second.id) is some(second)
        and @arrivals.get(seen.first.id) is some(merged)
        and merging.is_carried_over(old self, was, Pair { first, second }, merged, stamp, now)
    }
  }

  if @check_merge(seen, stamp.by) != shown { fail TurnedAway.changed_meanwhile }
  pair = @pair_as_seen(seen, stamp.by)
  merged = pair.merged(choices)

  // Each inquiry is judged by the register as it was, so the order that they come in can't matter.
  var inquiries = copy @inquiries
  for _, edit asked in inquiries {
    invariant every id: InquiryId { inquiries.has(id) == @inquiries.has(id) }
    invariant every id, now in inquiries {
      @inquiries.get(id) is some(was)
        and if _rest.has(id) {
          now == was
        } else {
          merging.is_carried_over(self, was, pair, merged, stamp, now)
        }
    }

    asked = merging.carry_over(self, asked, pair, merged, stamp)
  }

  @join_families(pair.second.id, pair.first.id)
  @inquiries = inquiries
  spec made = merged
  @arrivals[merged.id] = merged
  _ = @arrivals.swap_remove(pair.second.id)
  prove @arrivals.get(seen.first.id) == made
  prove every id, was in old @inquiries {
    @inquiries.get(id) is some(now)
      and merging.is_carried_over(old self, was, pair, made, stamp, now)
  }
}

// The rest is for the claims above.

spec fn involves_child_or_refusal(register: Register, pair: Pair) -> Bool {
  any side: Side {
    person = pair.on(side)
    person.details.age is none
      or person.details.has_childs_age()
      or any _, asked in register.inquiries {
        has_refusal_about_spec(asked, person.id)
          or (asked.found?.person == person.id and is_childs_case(asked, person))
      }
  }
}

spec fn may_decide(register: Register, seen: Pair, by: Role) -> Bool {
  still_has_person(register, seen.first)
    and still_has_person(register, seen.second)
    and (by == :supervisor or not involves_child_or_refusal(register, seen))
}

spec fn still_has_stays(register: Register, seen: Arrival) -> Bool {
  register.arrivals.get(seen.id) is some(person)
    and person.stay == seen.stay
    and person.earlier_stays == seen.earlier_stays
}
