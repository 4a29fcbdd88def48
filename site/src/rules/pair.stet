// Two arrivals that may be one person, and the one record that merging them makes.
import ./arrival { Arrival, PersonId, Stay }
import ./names { Name }
import ./people { Details }
import ./turned_away { TurnedAway }

pub data Pair { first: Arrival, second: Arrival } where Int(first.id) < Int(second.id)

// Returns none if they're the same record.
pub fn Pair.of(a: Arrival, b: Arrival) -> Pair? {
  if a.id == b.id { return none }
  if Int(a.id) < Int(b.id) { Pair { first: a, second: b } } else { Pair { first: b, second: a } }
}

pub fn Pair.has(self, id: PersonId) -> Bool { id == @first.id or id == @second.id }

// What a merged record has only one of.
pub table Topic | label: Str {
  full_name     | "Name"
  age           | "Age"
  gender        | "Gender"
  home          | "Home district"
  shelter       | "Present shelter"
}

pub type Side = first | second

// Whose word to take, for each topic on which the two differ.
pub type Choices = Map<Topic, Side>

pub fn Pair.on(self, side: Side) -> read Arrival {
  if side == :first { @first } else { @second }
}

// As a person would read it, or none for a blank.
pub fn Topic.value_in(self, person: Arrival) -> Text? {
  details = person.details
  match self {
    :full_name
      if Name.read(details.given_name) is none and Name.read(details.family_name) is none => none
    :full_name => details.name()
    :age => details.age?.label()
    :gender => "{(try details.gender).label}"
    :home => "{(try details.home).label}"
    :shelter => "{person.stay.shelter.label}"
  }
}

pub fn Pair.differs_in(self, topic: Topic) -> Bool {
  (a, b) = (@first.details, @second.details)
  topic.value_in(@first) is not none and topic.value_in(@second) is not none and match topic {
    :full_name => a.is_named_unlike(b)
    :age => a.age != b.age
    :gender => a.gender != b.gender
    :home => a.home != b.home
    :shelter => @first.stay.shelter != @second.stay.shelter
  }
}

fn Pair.side_for(self, topic: Topic, choices: Choices) -> Side {
  if @differs_in(topic) { return choices.get(topic) else fail TurnedAway.needs_choice }
  is_second = if topic == :shelter {
    @second.stay.since > @first.stay.since
  } else {
    topic.value_in(@first) is none and topic.value_in(@second) is not none
  }

  if is_second { :second } else { :first }
}

pub fn Pair.merged(self, choices: Choices) -> Arrival {
  claim succeeds == @is_settled_by(choices)
  claim if succeeds { @may_become(result) and @has_chosen_shelter(result, choices) }

  (a, b) = (@first.details, @second.details)
  named = @on(@side_for(:full_name, choices)).details
  details = Details {
    given_name: named.given_name,
    family_name: named.family_name,
    age: @on(@side_for(:age, choices)).details.age,
    gender: @on(@side_for(:gender, choices)).details.gender,
    home: @on(@side_for(:home, choices)).details.home,
    companions: a.companions + b.companions.filter(name => not a.companions.has(name)),
    description: both_descriptions(a.description, b.description),
  }

  (here, away) = if @side_for(:shelter, choices) == :first {
    (@first, @second)
  } else {
    (@second, @first)
  }

  // The present stay gets a number that neither record had reached, so no yes fits it by accident.
  ended = away.earlier_stays + [Stay { ..away.stay, ended_by_merge: true }]
  Arrival {
    ..@first,
    details,
    stay: here.stay,
    earlier_stays: ended + here.earlier_stays,
    different_from: @first.different_from + @second.different_from,
    former_ids: @first.former_ids + [@second.id] + @second.former_ids,
  }
}

pub spec fn Pair.is_settled_by(self, choices: Choices) -> Bool {
  every topic: Topic {
    if @differs_in(topic) { choices.has(topic) }
  }
}

pub spec fn Pair.has_chosen_shelter(self, merged: Arrival, choices: Choices) -> Bool {
  merged.stay.shelter == @on(choices.get(:shelter) else :first).stay.shelter
}

// What the rules about answers rest on.
pub spec fn Pair.may_become(self, merged: Arrival) -> Bool {
  merged.id == @first.id
    and merged.family == @first.family
    and merged.stay_number() > max(@first.stay_number(), @second.stay_number())
    and (merged.stay == @first.stay or merged.stay == @second.stay)
    and (merged.details.age == @first.details.age or merged.details.age == @second.details.age)
}

fn both_descriptions(a: Str, b: Str) -> Text {
  if b.is_empty() or a == b { a } else if a.is_empty() { b } else { "{a} · {b}" }
}
