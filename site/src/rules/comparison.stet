// Lays an inquiry's details beside an arrival's, and weighs them.
import ./clues { Clue }
import ./names { Name }
import ./people { Details }

// A person's details with the names read, ready to be compared many times.
pub type Profile {
  pub readonly details: Details,
  given: Name?,
  family: Name?,
  companions: List<WholeName>,
}
  claim if @details.given_name.is_blank() { @given is none }
  claim if @details.family_name.is_blank() { @family is none }
  claim @given == Name.read(@details.given_name) and @family == Name.read(@details.family_name)

pub fn Profile.new(details: Details) -> Profile {
  claim result.details == details

  Profile {
    details,
    given: Name.read(details.given_name),
    family: Name.read(details.family_name),
    companions: details.companions.filter_map(name => WholeName.read(name)),
  }
}

// Whether this person is said to have been with someone of that name.
pub fn Profile.mentions(self, other: WholeName) -> Bool {
  @companions.any(companion => companion.fits(other))
}

// A name that was written in one box, so which word is the given name isn't known.
pub type WholeName { text: Text, words: List<Name> }

pub fn WholeName.read(text: Str) -> WholeName? {
  if Name.read(text) is none { return none }
  WholeName { text, words: names.words_of(text).filter_map(word => Name.read(word)) }
}

// Every word of the shorter name has to be like one in the longer, in any order. So "Amina" fits
// "Haddad Amina", and "Amina Haddad" doesn't fit "Omar Haddad".
pub fn WholeName.fits(self, other: WholeName) -> Bool {
  if @words.size <= other.words.size { @is_within(other) } else { other.is_within(self) }
}

fn WholeName.is_within(self, other: WholeName) -> Bool {
  not @words.is_empty()
    and @words.all(word => other.words.any(theirs => names.compare(word, theirs).is_alike()))
}

pub data Comparison {
  // Whether the names fit better with the register's two exchanged. If so, `given_name` compares
  // the inquiry's given name with the register's family name, and the other way round.
  is_swapped: Bool,
  given_name: Clue,
  family_name: Clue,
  age: Clue,
  gender: Clue,
  home: Clue,
  companions: Clue,
  family: Clue,
}

// A detail that either side lacks is never a conflict, and moves the score neither way.
pub spec fn Comparison.skips_gaps(self, a: Details, b: Details) -> Bool {
  beside_given = if @is_swapped { b.family_name } else { b.given_name }
  beside_family = if @is_swapped { b.given_name } else { b.family_name }
  (if a.given_name.is_blank() or beside_given.is_blank() { @given_name.points == 0 })
    and (if a.family_name.is_blank() or beside_family.is_blank() { @family_name.points == 0 })
    and (if a.age is none or b.age is none { @age.points == 0 })
    and (if a.gender is none or b.gender is none { @gender.points == 0 })
    and (if a.home is none or b.home is none { @home.points == 0 })
}

// A name that's alike counts, whatever else is missing.
pub spec fn Comparison.counts_like_names(self, a: Details, b: Details) -> Bool {
  if are_alike(a.given_name, b.given_name) or are_alike(a.family_name, b.family_name) {
    @given_name.is_like_name or @family_name.is_like_name
  }
}

// With a name that's alike, an age that's five years out or less hides nobody by itself.
pub spec fn Comparison.forgives_age(self, a: Details, b: Details) -> Bool {
  others = [@given_name, @family_name, @gender, @home, @companions, @family]
  if (@given_name.is_like_name or @family_name.is_like_name)
      and others.all(clue => clue.verdict != :conflicts)
      and a.age is some(said)
      and b.age is some(recorded)
      and -5 <= said.years - recorded.years <= 5 {
    @is_worth_suggesting()
  }
}

spec fn are_alike(a: Str, b: Str) -> Bool {
  opaque
  names.compare(Name.read(a), Name.read(b)).is_alike()
}

pub fn compare(
  asked: Profile,
  registered: Profile,
  confirmed_relative: Text? = none,
) -> Comparison {
  claim result.skips_gaps(asked.details, registered.details)
  claim result.companions.points >= 0 and result.family.points >= 0

  claim result.family.points == if confirmed_relative is none { 0 } else { 25 }

  claim result.counts_like_names(asked.details, registered.details)
  claim result.forgives_age(asked.details, registered.details)

  straight = name_clues(asked, registered.given, registered.family)
  swapped = name_clues(asked, registered.family, registered.given)
  is_swapped = (swapped.0.is_like_name or swapped.1.is_like_name)
    and swapped.0.points + swapped.1.points > straight.0.points + straight.1.points
  (given_name, family_name) = if is_swapped { swapped } else { straight }

  Comparison {
    is_swapped,
    given_name,
    family_name,
    age: clues.of_age(asked.details.age, registered.details.age),
    gender: clues.of_gender(asked.details.gender, registered.details.gender),
    home: clues.of_home(asked.details.home, registered.details.home),
    companions: companion_clue(asked, registered),
    family: clues.of_family(confirmed_relative),
  }
}

fn name_clues(asked: Profile, given: read Name?, family: read Name?) -> (Clue, Clue) {
  (
    clues.of_name(names.compare(asked.given, given), :given),
    clues.of_name(names.compare(asked.family, family), :family),
  )
}

fn companion_clue(asked: Profile, registered: Profile) -> Clue {
  in_common = asked.companions.filter(name => registered.mentions(name)).map(name => name.text)
  are_both_known = not asked.companions.is_empty() and not registered.companions.is_empty()
  clues.of_companions(in_common, are_both_known)
}

// Whether both names agree or are close, even swapped, and nothing conflicts.
pub fn may_be_one_person(a: Profile, b: Profile) -> Bool {
  claim if compare(a, b) returns whole {
    result
      == (whole.given_name.supports() and whole.family_name.supports() and not whole.has_conflict())
  }

  // Every arrival meets every other, and one name is enough to tell nearly all of them apart.
  if names.compare(a.given, b.given) is :different | :missing
      and names.compare(a.given, b.family) is :different | :missing {
    return false
  }

  weighed = compare(a, b)
  weighed.given_name.supports() and weighed.family_name.supports() and not weighed.has_conflict()
}

pub fn Comparison.clues(self) -> List<Clue> {
  [@given_name, @family_name, @age, @gender, @home, @companions, @family]
}

pub fn Comparison.score(self) -> Int {
  @given_name.points
    + @family_name.points
    + @age.points
    + @gender.points
    + @home.points
    + @companions.points
    + @family.points
}

pub fn Comparison.has_conflict(self) -> Bool { @clues().any(clue => clue.verdict == :conflicts) }

fn Comparison.conflict_count(self) -> Int { @clues().count(clue => clue.verdict == :conflicts) }

// Such as "4 details fit, 1 conflicts".
pub fn Comparison.tally(self) -> Text {
  fitting = @clues().count(clue => clue.supports()).with_noun("detail fits", "details fit")
  conflicting = @conflict_count()
  if conflicting == 0 { return "{fitting}, none conflict" }
  "{fitting}, {conflicting.with_noun("conflicts", "conflict")}"
}

const score_to_suggest = 20
const score_to_suggest_despite_conflict = 35
const score_for_possible = 45
const score_for_strong = 70

// Age, gender and district fit too many people, so something personal has to point at this one.
pub fn Comparison.is_worth_suggesting(self) -> Bool {
  // One name that's alike, or a confirmed relative, is enough when nothing conflicts, however much
  // else is missing.
  claim if (@given_name.is_like_name or @family_name.is_like_name or @family.supports())
      and @clues().all(clue => clue.verdict != :conflicts) {
    result
  }

  has_like_name = @given_name.is_like_name or @family_name.is_like_name

  // Relatives often misremember ages.
  if has_like_name and @age.is_near_age and @conflict_count() == 1 { return true }

  is_personal = @given_name.supports()
    or @family_name.supports()
    or @companions.supports()
    or @family.supports()
  if not is_personal { return false }
  if @has_conflict() { return @score() >= score_to_suggest_despite_conflict }
  has_like_name or @family.supports() or @score() >= score_to_suggest
}

pub table Strength | label: Str {
  strong           | "Strong"
  possible         | "Possible"
  faint            | "Faint"
}

pub fn Comparison.strength(self) -> Strength {
  claim if @clues().any(clue => clue.verdict == :conflicts) { result != :strong }

  if @score() >= score_for_strong and not @has_conflict() { return :strong }
  if @score() >= score_for_possible { :possible } else { :faint }
}
