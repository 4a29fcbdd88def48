// Decides what an inquirer may be told. Nothing else can make a Slip.
import ./arrival { Arrival }
import ./inquiry { Consent, Inquiry, News, Phrase, is_childs_case }
import ./places { Shelter }

part slip_lemmas

// Apart from the news and the warning about an earlier address, a slip only repeats what the
// inquirer said.
pub type Slip {
  pub readonly reference: Text,
  pub readonly to: Text,
  pub readonly about: Text,
  pub readonly news: News,
  pub readonly warns_off_address: Bool,
}
  claim every c in @reference.bytes { c is 'Q' | '-' | '0'..='9' }
  // The warning would show that someone was found.
  claim if @news == :no_news { not @warns_off_address }

// `person` is the arrival that the inquiry is matched to, if there is one.
pub fn Slip.new(inquiry: Inquiry, person: Arrival?) -> Slip {
  claim result.to == inquiry.inquirer.name and result.about == inquiry.sought.name()
  claim result.reference == inquiry.reference()
  claim if person is some(arrival) { result.news == news_of(inquiry, arrival) }
  claim if person is none { result.news == :no_news }
  claim result.warns_off_address == warns_off_address(result.news, inquiry.found?.told)

  // Nobody gets news and is left to trust an address that's no longer the person's.
  claim if result.news != :no_news
      and inquiry.found?.told is some(:located(address, _))
      and person?.stay.shelter != address {
    result.warns_off_address
  }

  news: News = if person is some(arrival) { news_of(inquiry, arrival) } else { :no_news }
  Slip {
    reference: inquiry.reference(),
    to: inquiry.inquirer.name,
    about: inquiry.sought.name(),
    news,
    warns_off_address: warns_off_address(news, inquiry.found?.told),
  }
}

// A slip depends only on its inquiry's number and names, its news and the last slip. So nothing
// else about the person or the case shows on one, not even whether anyone was found.
pub proof fn shows_only_its_news(a: Inquiry, in_a: Arrival?, b: Inquiry, in_b: Arrival?) {
  require a.id == b.id, a.inquirer.name == b.inquirer.name, a.sought.name() == b.sought.name()

  spec first = Slip(a, in_a)
  spec second = Slip(b, in_b)
  claim if first.news == second.news and a.found?.told == b.found?.told { first == second }
  claim if first.news == :no_news and second.news == :no_news { first == second }
  claim if first.news == second.news and first.warns_off_address == second.warns_off_address {
    first == second
  }
}

// A slip that names no shelter is the same wherever the person is, and wherever they have been.
pub proof fn hides_whereabouts(inquiry: Inquiry, here: Arrival, there: Arrival) {
  require there == Arrival { ..here, stay: there.stay, earlier_stays: there.earlier_stays }

  spec first = Slip(inquiry, here)
  spec second = Slip(inquiry, there)
  claim first.news is :located(_, _) or second.news is :located(_, _) or first == second
}

// The answer that this person gave about this inquirer, if it can be acted on. In a child's case
// that takes a supervisor, both to approve the match and to hear the answer.
pub fn valid_consent(inquiry: Inquiry, person: Arrival) -> Consent? {
  found = try inquiry.found
  consent = try found.consent
  if found.person != person.id or consent.person != person.id { return none }
  if consent.inquirer != inquiry.inquirer { return none }
  is_supervised = found.review == :approved and consent.taken.by == :supervisor
  if is_childs_case(inquiry, person) and not is_supervised { return none }
  if found.review == :refused { return none }
  consent
}

pub fn news_of(inquiry: Inquiry, person: Arrival) -> News {
  // A place is named only if the person is there now, and agreed during this stay to this inquirer
  // hearing of it.
  claim if result is :located(shelter, _) {
    shelter == person.stay.shelter
      and inquiry.found?.consent is some(consent)
      and consent.person == person.id
      and consent.inquirer == inquiry.inquirer
      and consent.sharing == :location(shelter)
      and consent.stay_number == person.earlier_stays.size
  }

  // Someone who hasn't answered, or who said no, looks just like someone who was never found.
  claim if result != :no_news {
    inquiry.found?.consent is some(consent)
      and consent.person == person.id
      and consent.inquirer == inquiry.inquirer
      and consent.sharing != :nothing
  }

  // No word of a child gets out without a supervisor.
  claim if result != :no_news and is_childs_case(inquiry, person) {
    inquiry.found is some(found)
      and found.review == :approved
      and found.consent is some(consent)
      and consent.taken.by == :supervisor
  }

  claim if inquiry.found?.review == :refused { result == :no_news }

  // A person who wants to be found is, with their message. After a move, they're only called safe.
  claim if inquiry.found is some(found)
      and found.consent is some(consent)
      and found.person == person.id
      and consent.person == person.id
      and consent.inquirer == inquiry.inquirer
      and consent.sharing != :nothing
      and found.review != :refused
      and (not is_childs_case(inquiry, person)
        or (found.review == :approved and consent.taken.by == :supervisor)) {
    if consent.sharing == :location(person.stay.shelter)
        and consent.stay_number == person.earlier_stays.size {
      result == :located(person.stay.shelter, consent.message)
    } else {
      result == :safe(consent.message)
    }
  }

  consent = valid_consent(inquiry, person) else return :no_news
  match consent.sharing {
    :location(shelter) if not consent.is_for_another_stay(person) =>
      :located(shelter, consent.message)
    :location(_) | :safe_only => :safe(consent.message)
    :nothing => :no_news
  }
}

// Whether a slip with this news has to say not to rely on the address on the `last` one. This isn't
// given the person, so that it can't show where they are.
pub fn warns_off_address(news: News, last: read News?) -> Bool {
  claim result
    == (news != :no_news and any shelter: Shelter {
      last is some(told) and locates_at(told, shelter) and not locates_at(news, shelter)
    })

  some(:located(address, _)) = last else return false
  match news {
    :no_news => false
    :safe(_) => true
    :located(shelter, _) => shelter != address
  }
}

spec fn tells_of(text: Str, shelter: Shelter) -> Bool {
  text.contains(shelter.label) or text.contains(shelter.address)
}

spec fn locates_at(news: News, shelter: Shelter) -> Bool {
  news is :located(at, _) and at == shelter
}

pub fn Slip.headline(self) -> Text {
  claim every shelter: Shelter {
    if tells_of(result, shelter) { tells_of(@about, shelter) }
  }

  claim (result == "{@about} is safe.") == (@news != :no_news)

  match @news {
    :no_news => "We have no news of {@about} that we can pass on."
    :safe(_) | :located(_, _) => "{@about} is safe."
  }
}

pub fn Slip.detail(self) -> Text {
  claim every shelter: Shelter {
    if tells_of(result, shelter) { locates_at(@news, shelter) }
  } by {
    if @news is :located(at, _) { directions_name_no_other(at, shelter) }
  }

  claim if @news is :located(shelter, _) {
    result.contains(shelter.label) and result.contains(shelter.address)
  }

  match @news {
    :no_news =>
      "This doesn't mean that they have come to harm. Please keep this slip, and ask again."
    :safe(_) => "They have agreed to our telling you this. We can't tell you where they are."
    :located(shelter, _) =>
      "They have agreed to our telling you that they are at {shelter.label}, {shelter.address}."
  }
}

const address_warning = "Don't rely on the address on your earlier slip."

pub fn Slip.warning(self) -> Text? {
  claim (result is not none) == @warns_off_address
  claim every shelter: Shelter {
    if result is some(words) { not tells_of(words, shelter) }
  }

  if @warns_off_address { address_warning } else { none }
}

pub fn Slip.message(self) -> Text? {
  claim every shelter: Shelter {
    if result is some(words) { not tells_of(words, shelter) }
  } by {
    if @news is :safe(phrases) | :located(_, phrases) { phrases_name_no_shelter(phrases, shelter) }
  }

  (:safe(phrases) | :located(_, phrases)) = @news else return none
  if phrases.is_empty() { return none }
  phrases.map(phrase => "{phrase.words}").join(" ")
}

// The whole slip, to paste into a text message.
pub fn Slip.plain_text(self) -> Text {
  // It names no shelter but the one in its news, unless that was typed into one of the two names.
  claim every shelter: Shelter {
    if tells_of(result, shelter) {
      locates_at(@news, shelter) or tells_of(@to, shelter) or tells_of(@about, shelter)
    }
  }

  claim if @warns_off_address { result.contains("{@detail()}\n{address_warning}") }

  var lines: List<Text> = ["For {@to} ({@reference})", @headline(), @detail()]
  if @warning() is some(warning) { lines.push(warning) }
  if @message() is some(message) { lines.push("Their message: {message}") }
  prove every shelter: Shelter {
    if tells_of(lines[0], shelter) { tells_of(@to, shelter) }
  }

  prove every shelter: Shelter {
    every i in 3..lines.size { not tells_of(lines[i], shelter) }
  }

  prove every shelter: Shelter {
    if tells_of(lines.join("\n"), shelter) {
      any line in lines { tells_of(line, shelter) }
    }
  } by {
    is_within_a_line(lines, shelter.label)
    is_within_a_line(lines, shelter.address)
  }

  lines.join("\n")
}
