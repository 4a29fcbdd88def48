// What's known about a person, whether they gave it at a shelter or a relative gave it at the desk.
import json { Json }
import ./names
import ./places { District }

pub const adult_age = 18

pub type Years = Int where 0 <= it <= 120, "Give an age from 0 to 120."

pub data Age { years: Years, is_estimate: Bool = false }

// How far off an age may be. A guess at an old person's age is looser than one at a child's.
pub fn Age.margin(self) -> Int {
  if @is_estimate { 2 + @years / 10 } else { 0 }
}

pub fn Age.may_be_child(self) -> Bool {
  claim if @years < 18 { result }
  claim if not @is_estimate { result == (@years < 18) }
  claim if @is_estimate { result == (@years < 22) }

  @years - @margin() < adult_age
}

pub fn Age.label(self) -> Text {
  if @is_estimate { "about {@years}" } else { "{@years}" }
}

pub table Gender | label: Str {
  female         | "Female"
  male           | "Male"
  other          | "Another gender"
}

// Any of these can be missing, which is a blank, a none or an empty list.
pub data Details {
  given_name: Text = "",
  family_name: Text = "",
  age: Age? = none,
  gender: Gender? = none,
  home: District? = none,
  companions: List<Text> = [],
  // A person reads this. It's never scored.
  description: Text = "",
}

pub Details is Json

pub fn Details.has_name(self) -> Bool { not @given_name.is_blank() or not @family_name.is_blank() }

pub fn Details.name(self) -> Text {
  if @has_name() { "{@given_name} {@family_name}".trim() } else { "Name not known" }
}

// Whether either name differs by more than capitals, accents, spaces and punctuation.
pub fn Details.is_named_unlike(self, other: Details) -> Bool {
  names.bare(@given_name) != names.bare(other.given_name)
    or names.bare(@family_name) != names.bare(other.family_name)
}

pub fn Details.has_childs_age(self) -> Bool {
  claim result == (@age is some(age) and age.years < if age.is_estimate { 22 } else { 18 })

  @age is some(age) and age.may_be_child()
}

pub fn Details.is_known_child(self) -> Bool { @age is some(age) and age.years < adult_age }

// A line such as "Age about 40 · Female · From Millrace", with just the parts that are known.
pub fn Details.summary(self) -> Text {
  var parts = List<Text>()
  if @age is some(age) { parts.push("Age {age.label()}") }
  if @gender is some(gender) { parts.push(gender.label) }
  if @home is some(home) { parts.push("From {home.label}") }
  if parts.is_empty() { "No other details" } else { parts.join(" · ") }
}

// Who is working the desk.
pub table Role | label: Str {
  volunteer    | "Volunteer"
  supervisor   | "Supervisor"
}

// Who did something, and when.
pub data Stamp { by: Role, at: Moment }
