// Taking, correcting and removing an inquiry, and ruling people out for it.
part of register

// In the order that they were opened.
pub fn Register.all_inquiries(self) -> List<Inquiry> {
  claim every _, asked in @inquiries { result.has(asked) }
  claim every asked in result { @inquiries.get(asked.id) == asked }

  @inquiries.values().sorted_by(asked => Int(asked.id))
}

fn Register.inquiry(self, id: InquiryId) -> read Inquiry {
  @inquiries.get(id) else fail TurnedAway.no_such_record
}

fn Register.open_inquiry(self, id: InquiryId) -> read Inquiry {
  asked = @inquiry(id)
  if not asked.is_open() { fail TurnedAway.already_matched }
  asked
}

fn Register.open_inquiry_as_seen(self, seen: Inquiry) -> read Inquiry {
  asked = @open_inquiry(seen.id)
  if asked.inquirer != seen.inquirer or asked.sought != seen.sought {
    fail TurnedAway.changed_meanwhile
  }

  asked
}

pub fn Register.add_inquiry(
  edit self,
  inquirer: Inquirer,
  sought: Details,
  stamp: Stamp,
) -> InquiryId {
  id = InquiryId(@next_inquiry)
  @next_inquiry += 1
  @inquiries[id] = Inquiry { id, inquirer, sought, opened_at: stamp.at }.noting(:opened, stamp)
  id
}

// Only an open inquiry can be corrected, since a match and a consent rest on what it said.
pub fn Register.correct_inquiry(
  edit self,
  seen: Inquiry,
  inquirer: Inquirer,
  sought: Details,
  stamp: Stamp,
) {
  claim if stamp.by == :volunteer
      and (old @inquiries).get(seen.id) is some(was)
      and was.involves_child() {
    @inquiries.get(seen.id) is some(now) and now.involves_child()
  }

  // A volunteer can't move a refusal off the inquirer that it was for.
  claim if succeeds and stamp.by == :volunteer and (old @inquiries).get(seen.id) is some(was) {
    every person: PersonId {
      if has_refusal_about_spec(was, person) { has_refusal_between_spec(was, inquirer, person) }
    }
  }

  claim if succeeds {
    still_has_open(old self, seen)
      and @inquiries.get(seen.id) is some(now)
      and now.inquirer == inquirer
      and now.sought == sought
  } else {
    identical(self, old self)
  }

  claim if stamp.by == :supervisor and still_has_open(old self, seen) { succeeds }
  claim changes_only(seen.id, old self, self)

  was = @open_inquiry_as_seen(seen)
  now = Inquiry { ..was, inquirer, sought }
  moves_refusal = not was.refused_earlier.is_empty()
    and not was.inquirer.is_same_for_repeats_and_refusals(inquirer)
  if was.involves_child() and not now.involves_child() and stamp.by != :supervisor {
    fail TurnedAway.needs_supervisor
  }

  if moves_refusal and stamp.by != :supervisor { fail TurnedAway.inquirer_refused }
  @inquiries[seen.id] = now.noting(:corrected, stamp)
  if moves_refusal { @spread_refusals() }
}

pub fn Register.remove_inquiry(edit self, seen: Inquiry, by: Role) {
  // Only a supervisor removes a child's inquiry or a refusal, and nobody removes a matched one.
  claim succeeds
    == (still_has_open(old self, seen)
      and (old @inquiries).get(seen.id) is some(asked)
      and (by == :supervisor or (not asked.involves_child() and asked.refused_earlier.is_empty())))

  claim if succeeds { not @inquiries.has(seen.id) } else { identical(self, old self) }
  claim changes_only(seen.id, old self, self)
  claim if by == :volunteer { keeps_standing_refusals(old self, self) }

  asked = @open_inquiry_as_seen(seen)
  if asked.involves_child() and by != :supervisor { fail TurnedAway.needs_supervisor }
  if not asked.refused_earlier.is_empty() and by != :supervisor { fail TurnedAway.was_refused }
  _ = @inquiries.swap_remove(seen.id)
}

pub fn Register.rule_out(edit self, id: InquiryId, person: PersonId, stamp: Stamp) {
  asked = @open_inquiry(id)
  if asked.ruled_out.has(person) { return }
  @inquiries[id] = Inquiry { ..asked, ruled_out: asked.ruled_out + [person] }.noting(
    :ruled_out(person),
    stamp,
    name: @name_of(person),
  )
}

pub fn Register.reconsider(edit self, id: InquiryId, person: PersonId) {
  asked = @open_inquiry(id)
  @inquiries[id] = Inquiry { ..asked, ruled_out: asked.ruled_out.filter(other => other != person) }
}

// The rest is for the claims, here and on Register.

spec fn still_has_open(register: Register, seen: Inquiry) -> Bool {
  register.inquiries.get(seen.id) is some(asked)
    and asked.found is none
    and asked.inquirer == seen.inquirer
    and asked.sought == seen.sought
}

spec fn keeps_inquiries(was: Register, now: Register) -> Bool {
  every id, asked in was.inquiries {
    now.inquiries.get(id) is some(still)
      and still.inquirer == asked.inquirer
      and still.sought == asked.sought
  }
}

spec fn changes_only(id: InquiryId, was: Register, now: Register) -> Bool {
  every other: InquiryId {
    other == id or without_refused_on(now, other) == without_refused_on(was, other)
  }
}
