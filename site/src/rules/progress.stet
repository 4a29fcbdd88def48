// Works out what an inquiry is waiting for. It's never stored, so it can't fall behind the records.
import ./arrival { Arrival }
import ./inquiry { Inquiry, is_childs_case }
import ./matching { Search, Suggestion }
import ./register { Register }
import ./slip

// In the order that the desk should attend to them.
pub table Stage   | label: Str {
  slip_ready      | "Slip ready"
  needs_consent   | "Needs consent"
  with_supervisor | "With supervisor"
  to_review       | "Match to review"
  searching       | "Still searching"
  answered        | "Answered"
}

// An inquiry as the desk sees it. Only an open one has suggestions, and only a matched one a
// person.
pub data Case { inquiry: Inquiry, person: Arrival?, suggestions: List<Suggestion>, stage: Stage }

pub fn cases(register: Register) -> List<Case> {
  // No inquiry drops off the desk's lists, and each has its own person and stage.
  claim every _, asked in register.inquiries {
    any case in result { case.inquiry == asked }
  }

  claim every case in result {
    register.inquiries.get(case.inquiry.id) == case.inquiry
      and case.person == register.matched_person(case.inquiry)
      and case.stage == stage_of(register, case.inquiry, not case.suggestions.is_empty())
  }

  everyone = matching.candidates(register)
  register.all_inquiries().map(asked => {
    suggestions = if asked.is_open() { Search(register, asked).suggestions(everyone) } else { [] }
    stage = stage_of(register, asked, not suggestions.is_empty())
    Case { inquiry: asked, person: register.matched_person(asked), suggestions, stage }
  })
}

pub fn Case.is_for_child(self) -> Bool {
  claim result
    == (@inquiry.involves_child()
      or (@person is some(person)
        and (person.may_be_child()
          or @inquiry.refused_earlier.has(person.id)
          or @inquiry.found?.refused_on is not none)))

  if @person is some(person) { is_childs_case(@inquiry, person) } else { @inquiry.involves_child() }
}

pub fn stage_of(register: Register, asked: Inquiry, has_suggestions: Bool) -> Stage {
  claim if asked.is_open() {
    result == if has_suggestions { Stage.to_review } else { Stage.searching }
  }

  // A child's case stays with the supervisor until they've refused it or heard the answer.
  claim if asked.found is some(found)
      and register.arrivals.get(found.person) is some(person)
      and is_childs_case(asked, person)
      and found.review != :refused
      and (found.review == :pending or found.consent?.taken.by != :supervisor) {
    result == :with_supervisor
  }

  // After a move, a yes to a shelter sends the case back to be asked again.
  claim if asked.found is some(found)
      and found.review != :refused
      and found.consent is some(consent)
      and consent.sharing is :location(_)
      and register.arrivals.get(found.person) is some(person)
      and consent.stay_number != person.earlier_stays.size {
    result
      == if is_childs_case(asked, person) { Stage.with_supervisor } else { Stage.needs_consent }
  }

  claim if result == :answered { asked.found?.told == register.slip_for(asked).news }

  (some(found), some(person)) = (asked.found, register.matched_person(asked)) else {
    return if has_suggestions { :to_review } else { :searching }
  }

  if found.review != :refused and needs_asking(asked, person) {
    return if is_childs_case(asked, person) { :with_supervisor } else { :needs_consent }
  }

  if found.told == register.slip_for(asked).news { :answered } else { :slip_ready }
}

pub fn needs_asking(asked: Inquiry, person: Arrival) -> Bool {
  slip.valid_consent(asked, person) is none or has_yes_for_another_stay(asked, person)
}

// That's so after a transfer, and after some merges, though nobody has moved then.
pub fn has_yes_for_another_stay(asked: Inquiry, person: Arrival) -> Bool {
  asked.found?.consent is some(consent) and consent.is_for_another_stay(person)
}
