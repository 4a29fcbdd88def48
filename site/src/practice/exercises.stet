// Things to try on the practice cases. Each is ticked off from what the register holds, so there's
// no progress to save.
import ../rules/arrival { PersonId }
import ../rules/inquiry { InquiryId }
import ../rules/progress
import ../rules/register { Register }

// The numbers are the ones that flood.stet's inquiries are given.
pub table Exercise | inquiry_number: Int | title: Str                | task: Str {
  spelling         | 1                   | "See past a spelling"     | "Find Samira's brother, ask his consent, and hand her the slip."
  family           | 2                   | "Follow the family"       | "Confirm Samira's brother first, then look for her niece. It takes a supervisor."
  swapped          | 4                   | "Tell two Weis apart"     | "One of them wrote his family name first."
  saying_no        | 6                   | "Take no for an answer"   | "Elena doesn't want her former husband told anything."
  transfer         | 7                   | "Ask again after a move"  | "Peggy agreed to her shelter being named, and was then transferred."
  mistake          | 8                   | "Undo a wrong match"      | "The last shift confirmed the wrong Daniel. Find the right one."
  late_arrival     | 11                  | "Register a late arrival" | "A Henrick Lindquist has just walked in. Add him under Arrivals, and match him."
}

const youssef = PersonId(101)
const lulu = PersonId(103)
const chen_wei = PersonId(104)
const danny = PersonId(110)
const last_practice_arrival = 119

pub fn Exercise.is_done(self, register: Register) -> Bool {
  asked = register.inquiries.get(InquiryId(@inquiry_number)) else return false
  (some(found), some(person)) = (asked.found, register.matched_person(asked)) else return false
  match self {
    :spelling => person.id == youssef and found.told is not none
    :family => person.id == lulu and found.review != :pending
    :swapped => person.id == chen_wei
    :saying_no => found.consent?.sharing == :nothing
    :transfer => not progress.needs_asking(asked, person)
    :mistake => person.id == danny
    :late_arrival => Int(person.id) > last_practice_arrival
  }
}
