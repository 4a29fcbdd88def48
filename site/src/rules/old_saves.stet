// The first version of the page didn't number stays, or pass a no on to repeats. This works both
// out from the times that it saved. Where two times are equal, it takes the order that shares less.
import ./arrival { Arrival, PersonId }
import ./inquiry { Consent, Inquiry, InquiryId, Sharing, shares_more }
import ./names
import ./people { Stamp }

pub fn is_from_present_stay(consent: Consent, person: Arrival) -> Bool {
  has_come_back = person.earlier_stays.any(stay => stay.shelter == person.stay.shelter)
  not has_come_back or consent.taken.at > person.stay.since
}

// An answer, a withdrawal or a refusal that was recorded on the inquiry `cause`.
pub data Limit { cause: InquiryId, most: Sharing, stamp: Stamp }

// The first limit that would have withdrawn this consent, even if its match has since been undone.
pub fn first_limit(consent: Consent, id: InquiryId, inquiries: Map<InquiryId, Inquiry>) -> Limit? {
  var first: Limit? = none
  for cause, other in inquiries {
    if cause == id { continue }
    var matched: PersonId? = none
    for entry in other.history {
      if entry.event is :confirmed(person) { matched = person }
      most: Sharing = match entry.event {
        :answered(sharing) => sharing
        :consent_withdrawn | :refused => :nothing
        else => continue
      }

      if matched == consent.person
          and entry.stamp.at >= consent.taken.at
          and shares_more(consent.sharing, most)
          and names.bare(other.inquirer.name) == names.bare(consent.inquirer.name)
          and not (first is some(found) and found.stamp.at <= entry.stamp.at) {
        first = Limit { cause, most, stamp: entry.stamp }
      }
    }
  }

  first
}
