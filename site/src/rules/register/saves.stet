// Brings an old save's register up to date.
part of register

// Brings a register that the first version of the page saved into line with today's rules.
pub fn Register.upgraded(self) -> Register {
  // It never makes up an answer, or changes what one shares.
  claim every id, asked in result.inquiries {
    if asked.found?.consent is some(consent) {
      @inquiries.get(id)?.found?.consent is some(was)
        and consent == Consent { ..was, stay_number: consent.stay_number }
    }
  }

  // Nor does it touch a record, a match or a supervisor's decision.
  claim identical(result.arrivals, @arrivals) and keeps_inquiries(self, result)
  claim has_no_new_match(self, result) and has_no_new_approval(self, result)
  claim keeps_refusals(self, result) and remembers_refusals(self, result)

  var inquiries = copy @inquiries
  for id, edit asked in inquiries {
    if edit asked.found is some(found)
        and edit found.consent is some(consent)
        and @arrivals.get(found.person) is some(person)
        and old_saves.is_from_present_stay(consent, person) {
      consent.stay_number = person.stay_number()
    }

    if asked.found?.consent is some(consent)
        and old_saves.first_limit(consent, id, @inquiries) is some(limit) {
      asked.heed(limit.cause, limit.most, limit.stamp)
    }
  }

  Register { ..self, inquiries }
}

// The first two versions saved no names in a history, so the present ones have to do.
pub fn Register.with_names_in_histories(self) -> Register {
  claim identical(result.arrivals, @arrivals) and keeps_inquiries(self, result)
  claim every id, now in result.inquiries {
    @inquiries.get(id) is some(was) and now == Inquiry { ..was, history: now.history }
  }

  var inquiries = copy @inquiries
  for _, edit asked in inquiries {
    asked.history = asked.history.map(entry => match entry.event {
      :ruled_out(person) | :confirmed(person) | :undone(person) => Entry {
        ..entry,
        name: @name_of(person),
      }
      else => entry
    })
  }

  Register { ..self, inquiries }
}
