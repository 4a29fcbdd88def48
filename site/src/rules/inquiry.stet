// A relative's question, and what has been decided about it. The register makes the changes.
import json { Json }
import ./arrival { Arrival, PersonId }
import ./names { Name }
import ./people { Details, Stamp }
import ./places { Shelter }

pub type InquiryId = distinct Int

pub fn InquiryId.reference(self) -> Text { "Q-{Int(self).zero_pad(3)}" }

pub data Inquirer {
  name: Text,
  // What they are to the person they're looking for, such as "sister".
  relation: Text = "",
  contact: Text = "",
  is_child: Bool = false,
}

// Such as "Samira Haddad (sister)".
pub fn Inquirer.label(self) -> Text {
  if @relation.is_blank() { @name } else { "{@name} ({@relation})" }
}

// The desk can't know that two inquirers are one person, so it has two tests that go by their names
// alone. The spec functions write each one out again, so that they can judge it.
//
// This one only ever shares less, so even "Unknown" is the same as "unknown".
pub fn Inquirer.is_same_for_repeats_and_refusals(self, other: Inquirer) -> Bool {
  names.bare(@name) == names.bare(other.name)
}

// This one points an inquirer to a family, so it takes a real name, and "Unknown" isn't "Unknown".
// It never carries a consent from one inquiry to another.
pub fn Inquirer.is_same_for_leads(self, other: Inquirer) -> Bool {
  names.compare(Name.read(@name), Name.read(other.name)) == :same
}

// A message is made of set phrases, so that it can't give away a place or another person.
pub table Phrase | words: Str {
  well           | "I am well."
  cared_for      | "I am being looked after."
  no_worry       | "Please don't worry."
  in_touch       | "I will get in touch when I can."
  medicines      | "I need my medicines."
  love           | "I love you."
}

// What a person lets one inquirer be told. They agree to a shelter being named for one stay, so
// any transfer means asking again.
pub type Sharing = location(Shelter) | safe_only | nothing

pub table shares_more(first: Sharing, second: Sharing) -> Bool {
  :location(_) | :safe_only or :nothing => true
  :safe_only   | :nothing               => true
  _            | _                      => false
}

pub data Consent {
  person: PersonId,
  inquirer: Inquirer,
  sharing: Sharing,
  message: List<Phrase> = [],
  taken: Stamp,
  // The stay during which they were asked.
  stay_number: Int = 0,
}

pub Consent is Json { removed = ["unwarned_stay"] }

// Whether this is a yes to naming a shelter, for some other stay than the person's present one.
pub fn Consent.is_for_another_stay(self, person: Arrival) -> Bool {
  @sharing is :location(shelter)
    and (shelter != person.stay.shelter or @stay_number != person.stay_number())
}

// All that a slip says about the person.
pub type News = no_news | safe(List<Phrase>) | located(Shelter, List<Phrase>)

// A supervisor's decision, which only matters in a child's case.
pub type Review = pending | approved | refused

pub data Match {
  person: PersonId,
  confirmed: Stamp,
  review: Review = :pending,
  consent: Consent? = none,
  // What the last slip that was handed over said.
  told: News? = none,
  // The other inquiry whose refusal has spread to this match. It's kept here because the refusal
  // may end, or its inquiry be removed. register/refusals.stet says how refusals work.
  refused_on: InquiryId? = none,
}

pub type Event =
  | opened
  | corrected
  | ruled_out(PersonId)
  | confirmed(PersonId)
  | undone(PersonId)
  | approved
  | refused
  | answered(Sharing)
  | consent_withdrawn
  | withdrawn_because_of(InquiryId)
  | handed_over(News)
  | renamed(from: Text, to: Text)
  | merged(PersonId, PersonId)
  | withdrawn_by_merge

pub data Entry {
  event: Event,
  stamp: Stamp,
  // If the event is about a person, what they were called at the time.
  name: Text? = none,
  // If an answer was withdrawn because of a repeat, the most that the repeat allowed.
  most: Sharing? = none,
}

pub data Inquiry {
  key id: InquiryId,
  inquirer: Inquirer,
  sought: Details,
  opened_at: Moment,
  // An inquiry is open for as long as this is none.
  found: Match? = none,
  ruled_out: List<PersonId> = [],
  // Those whose match was undone while a supervisor's refusal stood, and who haven't since been
  // approved or removed.
  refused_earlier: List<PersonId> = [],
  history: List<Entry> = [],
}

pub Inquiry is Json

pub fn Inquiry.reference(self) -> Text { @id.reference() }

pub fn Inquiry.is_open(self) -> Bool { @found is none }

// What the claims mean by repeats. It's kept apart from the code's test, so that it can judge it.
pub spec fn are_repeats(a: Inquiry, b: Inquiry) -> Bool {
  a.found is some(first)
    and b.found is some(second)
    and first.person == second.person
    and a.id != b.id
    and (a.inquirer.name == b.inquirer.name
      or names.bare(a.inquirer.name) == names.bare(b.inquirer.name))
}

pub fn Inquiry.is_repeat_of(self, other: Inquiry) -> Bool {
  claim result == are_repeats(self, other)

  @id != other.id
    and @found is some(found)
    and other.found?.person == found.person
    and @inquirer.is_same_for_repeats_and_refusals(other.inquirer)
}

// Whether the inquirer has ever been handed a slip which said that the person is safe.
pub fn Inquiry.has_had_news(self) -> Bool {
  @history.any(entry => entry.event is :handed_over(news) and news != :no_news)
}

pub fn Inquiry.noting(self, event: Event, stamp: Stamp, name: Text? = none) -> Inquiry {
  Inquiry { ..self, history: @history + [Entry { event, stamp, name }] }
}

pub fn Inquiry.with_match(self, found: Match, event: Event, stamp: Stamp) -> Inquiry {
  Inquiry { ..self, found }.noting(event, stamp)
}

// Withdraws the answer here if it shares more than `most`, which is what `cause` was given.
pub fn Inquiry.heed(edit self, cause: InquiryId, most: Sharing, stamp: Stamp) {
  if edit @found is some(found)
      and found.consent is some(consent)
      and shares_more(consent.sharing, most) {
    found.consent = none
    @history.push(Entry { event: :withdrawn_because_of(cause), stamp, most })
  }
}

// The most that the latest answer or withdrawal on this match shares, even if it no longer stands.
pub fn Inquiry.latest_word(self) -> Sharing? {
  if (try @found).consent is some(consent) { return consent.sharing }
  entry = try @history.last_where(
    it => it.event is :confirmed(_) | :answered(_) | :consent_withdrawn | :withdrawn_because_of(_)
  )
  match entry.event {
    :confirmed(_) => none
    :answered(sharing) => sharing
    else => entry.most else Sharing.nothing
  }
}

// Whether the inquiry itself says that there may be a child on either end of it.
pub fn Inquiry.involves_child(self) -> Bool {
  claim result
    == (@inquirer.is_child
      or (@sought.age is some(age) and age.years < if age.is_estimate { 22 } else { 18 }))

  @inquirer.is_child or @sought.has_childs_age()
}

// Either side's word is enough, so calling a child an adult at the desk gets round nothing.
pub fn is_childs_case(inquiry: Inquiry, person: Arrival) -> Bool {
  claim if person.details.age is some(age) and age.years < 18 { result }
  claim if inquiry.sought.age is some(age) and age.years < 18 { result }
  claim if person.details.age is none or inquiry.inquirer.is_child { result }

  // A guess of 21 may be four years out.
  claim if person.details.age is some(age) and age.is_estimate and age.years < 22 { result }
  claim if inquiry.sought.age is some(age) and age.is_estimate and age.years < 22 { result }

  // Undoing a refused match and making it again doesn't get round the supervisor.
  claim if inquiry.refused_earlier.has(person.id) { result }

  // Nor does another inquiry.
  claim if inquiry.found?.refused_on is not none { result }

  // Otherwise, two adults don't have to wait for one.
  claim if person.details.age is some(age)
      and age.years >= 22
      and not inquiry.inquirer.is_child
      and not inquiry.refused_earlier.has(person.id)
      and inquiry.found?.refused_on is none
      and (inquiry.sought.age?.years else 22) >= 22 {
    not result
  }

  inquiry.involves_child()
    or person.may_be_child()
    or inquiry.refused_earlier.has(person.id)
    or inquiry.found?.refused_on is not none
}
