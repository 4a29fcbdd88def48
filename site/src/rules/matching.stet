// Suggests who an inquiry may be about. Nothing here can change the register.
import ./arrival { Arrival, are_relatives }
import ./comparison { Comparison, Profile, Strength, WholeName }
import ./inquiry { Inquiry, InquiryId }
import ./names { Name }
import ./people { Details }
import ./register { Register, has_refusal_anywhere }

pub data Suggestion { person: Arrival, comparison: Comparison }

// An arrival, ready to be compared. Their family group counts among their companions.
pub type Candidate { person: Arrival, profile: Profile }

pub fn Candidate.new(register: Register, person: Arrival) -> Candidate {
  claim result.person == person
  claim result.profile.details
    == Details { ..person.details, companions: result.profile.details.companions }

  companions = companions_of(register, person)
  Candidate { person, profile: Profile(Details { ..person.details, companions }) }
}

pub fn companions_of(register: Register, person: Arrival) -> List<Text> {
  named = register.relatives_of(person).filter(relative => relative.details.has_name())
  named.map(relative => relative.details.name()) + person.details.companions
}

pub fn candidates(register: Register) -> List<Candidate> {
  claim every _, person in register.arrivals {
    any it in result { it.person == person }
  }

  claim every it in result {
    register.arrivals.get(it.person.id) == it.person and it == Candidate(register, it.person)
  }

  register.people().map(person => Candidate(register, person))
}

// An inquiry, ready to be compared.
pub type Search {
  pub readonly inquiry: Inquiry,
  profile: Profile,
  // People who are confirmed, and whom the inquirer also asked for or named as a companion.
  ties: List<Arrival>,
}

// With `ignoring`, this is the search as it would be if that inquiry had no match.
pub fn Search.new(register: Register, inquiry: Inquiry, ignoring: InquiryId? = none) -> Search {
  claim result.inquiry == inquiry and result.profile == Profile(inquiry.sought)
  claim result.profile.details == inquiry.sought
  claim every id, other in register.inquiries {
    if id != ignoring
        and register.matched_person(other) is some(person)
        and is_tie(register, inquiry, other, person) {
      result.ties.has(person)
    }
  }

  claim every person in result.ties {
    any id, other in register.inquiries {
      id != ignoring
        and register.matched_person(other) == person
        and is_tie(register, inquiry, other, person)
    }
  }

  // Whoever is searching, no lead rests on a match whose inquirer stands refused about that person,
  // unless a supervisor has approved it.
  claim every person in result.ties {
    any _, other in register.inquiries {
      other.found?.person == person.id
        and (other.found?.review == :approved
          or not has_refusal_anywhere(register, other, person.id))
    }
  }

  profile = Profile(inquiry.sought)
  var ties = List<Arrival>()
  for id, other in register.inquiries {
    // Without these, the proof is found only after a long search.
    invariant every done, earlier in register.inquiries {
      if not _rest.has(done)
          and done != ignoring
          and register.matched_person(earlier) is some(person)
          and is_tie(register, inquiry, earlier, person) {
        ties.has(person)
      }
    }

    invariant every tie in ties {
      any done, earlier in register.inquiries {
        done != ignoring
          and register.matched_person(earlier) == tie
          and is_tie(register, inquiry, earlier, tie)
      }
    }

    if id == inquiry.id or id == ignoring { continue }
    person = register.matched_person(other) else continue
    is_tied = inquiry.inquirer.is_same_for_leads(other.inquirer)
      or mentions(profile, other.sought)
      or mentions(profile, person.details)
    if is_tied and not register.has_refusal_and_no_approval(other, person.id) { ties.push(person) }
  }

  Search { inquiry, profile, ties }
}

// Whether matching `other` to this person bears on `asked`. It does if the two have the same
// inquirer, or `asked` lists the person as a companion, unless it has a refusal and no approval.
spec fn is_tie(register: Register, asked: Inquiry, other: Inquiry, person: Arrival) -> Bool {
  other.id != asked.id
    and not register.has_refusal_and_no_approval(other, person.id)
    and (names.compare(Name.read(asked.inquirer.name), Name.read(other.inquirer.name)) == :same
      or mentions(Profile(asked.sought), other.sought)
      or mentions(Profile(asked.sought), person.details))
}

fn mentions(profile: Profile, details: Details) -> Bool {
  if profile.details.companions.is_empty() or not details.has_name() { return false }
  WholeName.read(details.name()) is some(name) and profile.mentions(name)
}

pub fn Search.weigh(self, candidate: Candidate) -> Comparison {
  claim result.skips_gaps(@profile.details, candidate.profile.details)
  claim result.counts_like_names(@profile.details, candidate.profile.details)
  claim result.forgives_age(@profile.details, candidate.profile.details)
  claim result.family.supports() == any tie in @ties { are_relatives(tie, candidate.person) }

  person = candidate.person

  // Nobody is a lead to themselves.
  relative =
    @ties.first_where(tie => tie.family == person.family and tie.id != person.id)?.details.name()
  comparison.compare(@profile, candidate.profile, confirmed_relative: relative)
}

// The likeliest come first, and people who tie stay in the order that they registered.
pub fn Search.suggestions(self, among: [Candidate]) -> List<Suggestion> {
  claim every it in result {
    it.comparison.is_worth_suggesting() and not @inquiry.ruled_out.has(it.person.id)
  }

  claim every candidate in among {
    if @suggest(candidate) is some(it) { result.has(it) }
  }

  claim result.size == among.count(candidate => @suggest(candidate) is not none)
  claim every i in 1..result.size {
    result[i - 1].comparison.score() >= result[i].comparison.score()
  }

  among.filter_map(candidate => @suggest(candidate)).sorted_by(it => -it.comparison.score())
}

fn Search.suggest(self, candidate: Candidate) -> Suggestion? {
  claim (result is none)
    == (@inquiry.ruled_out.has(candidate.person.id) or not @weigh(candidate).is_worth_suggesting())
  claim if result is some(it) {
    it.person == candidate.person and it.comparison == @weigh(candidate)
  }

  if @inquiry.ruled_out.has(candidate.person.id) { return none }
  comparison = @weigh(candidate)
  if not comparison.is_worth_suggesting() { return none }
  Suggestion { person: candidate.person, comparison }
}

// Compares an inquiry with one person, whether or not they'd be suggested.
pub fn weigh_one(register: Register, asked: Inquiry, person: Arrival) -> Suggestion {
  claim result.person == person and result.comparison.skips_gaps(asked.sought, person.details)
  claim result.comparison.counts_like_names(asked.sought, person.details)
  claim result.comparison.forgives_age(asked.sought, person.details)

  Suggestion { person, comparison: Search(register, asked).weigh(Candidate(register, person)) }
}

// Compares two arrivals, as if the first were being asked for.
pub fn weigh_records(register: Register, first: Arrival, second: Arrival) -> Comparison {
  comparison.compare(Candidate(register, first).profile, Candidate(register, second).profile)
}

// An open inquiry that may be about a relative of someone who has been confirmed. `before` is none
// if the relative wouldn't have been suggested without that confirmation.
pub data Lead { inquiry: Inquiry, before: Strength?, now: Strength }

pub data Rechecked { relative: Arrival, leads: List<Lead>, matched: List<Inquiry> }

// Goes through the inquiries again for each other member of a confirmed person's family.
pub fn recheck(register: Register, confirmed: Inquiry) -> List<Rechecked> {
  // It covers everyone else in the family, and nobody outside it.
  claim if register.matched_person(confirmed) is some(person) {
    (every _, other in register.arrivals {
      if are_relatives(other, person) {
        any it in result { it.relative == other }
      }
    })
      and every it in result {
        register.arrivals.get(it.relative.id) == it.relative and are_relatives(it.relative, person)
      }
  } else {
    result.is_empty()
  }

  // Each one's leads are just the open inquiries that fit them, at the strength that they have now.
  claim every it in result {
    every _, asked in register.inquiries {
      if fit(register, asked, it.relative) is not none {
        any found in it.leads { found.inquiry == asked }
      }
    }
  }

  claim every it in result {
    every found in it.leads {
      register.inquiries.get(found.inquiry.id) == found.inquiry
        and fit(register, found.inquiry, it.relative) == found.now
    }
  }

  claim every it in result {
    every _, asked in register.inquiries {
      it.matched.has(asked) == (asked.found?.person == it.relative.id)
    }
  }

  person = register.matched_person(confirmed) else return []
  inquiries = register.all_inquiries()
  searches = open_searches(register)
  register.relatives_of(person).map(relative => Rechecked {
    relative,
    leads: leads_to(register, relative, searches, confirmed.id),
    matched: inquiries.filter(asked => asked.found?.person == relative.id),
  })
}

// How well an open inquiry fits a person, or none if they aren't to be suggested for it.
spec fn fit(register: Register, asked: Inquiry, person: Arrival) -> Strength? {
  if asked.found is not none or asked.ruled_out.has(person.id) { return none }
  weighed = Search(register, asked).weigh(Candidate(register, person))
  if weighed.is_worth_suggesting() { weighed.strength() } else { none }
}

// Someone who has found one of a family, and is still looking, is pointed to each of the others,
// even one with no name, unless something conflicts or they've been ruled out.
pub proof fn match_leads_to_family(
  register: Register,
  confirmed: Inquiry,
  asked: Inquiry,
  person: Arrival,
  relative: Arrival,
) {
  require register.inquiries.get(confirmed.id) == confirmed
  require register.matched_person(confirmed) == person
  require confirmed.found?.review == :approved
    or not has_refusal_anywhere(register, confirmed, person.id)
  require are_relatives(relative, person)
  require asked.id != confirmed.id, asked.found is none, not asked.ruled_out.has(relative.id)
  require asked.inquirer.name == confirmed.inquirer.name, Name.read(asked.inquirer.name) is not none
  claim weigh_one(register, asked, relative).comparison.has_conflict()
    or fit(register, asked, relative) is not none
}

spec fn are_open_searches(register: Register, searches: [Search]) -> Bool {
  (every _, asked in register.inquiries {
    if asked.found is none {
      any it in searches { it.inquiry == asked }
    }
  })
    and every it in searches {
      register.inquiries.get(it.inquiry.id) == it.inquiry
        and it.inquiry.found is none
        and it == Search(register, it.inquiry)
    }
}

fn open_searches(register: Register) -> List<Search> {
  claim are_open_searches(register, result)

  register.all_inquiries().filter(asked => asked.is_open()).map(asked => Search(register, asked))
}

fn leads_to(
  register: Register,
  relative: Arrival,
  searches: [Search],
  confirmed: InquiryId,
) -> List<Lead> {
  proved require are_open_searches(register, searches)
  claim every _, asked in register.inquiries {
    if fit(register, asked, relative) is not none {
      any found in result { found.inquiry == asked }
    }
  }

  claim every found in result {
    register.inquiries.get(found.inquiry.id) == found.inquiry
      and fit(register, found.inquiry, relative) == found.now
  }

  candidate = Candidate(register, relative)
  searches.filter_map(search => lead(register, search, candidate, confirmed))
}

fn lead(register: Register, search: Search, candidate: Candidate, confirmed: InquiryId) -> Lead? {
  claim (result is none) == (search.suggest(candidate) is none)
  claim if result is some(it) {
    it.inquiry == search.inquiry and it.now == search.weigh(candidate).strength()
  }

  now = try search.suggest(candidate)
  before = Search(register, search.inquiry, ignoring: confirmed).suggest(candidate)
  Lead {
    inquiry: search.inquiry,
    before: before?.comparison.strength(),
    now: now.comparison.strength(),
  }
}
