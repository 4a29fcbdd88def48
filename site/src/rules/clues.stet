// Compares one detail from an inquiry with the same detail on the register.
import ./names { Likeness }
import ./people { Age, Gender }
import ./places { District }

pub table Verdict | label: Str {
  agrees          | "Agrees"
  close           | "Close"
  conflicts       | "Conflicts"
  unknown         | "Not counted"
}

// The points are only for adding up to a score. A rule that asks what was found goes by the other
// fields, so that retuning a weight can't change it.
pub type Clue {
  pub readonly verdict: Verdict,
  pub readonly points: Int,
  pub readonly note: Text,
  // Two names that could well be one, which takes more than an initial.
  pub readonly is_like_name: Bool = false,
  // Two ages that conflict, but by so little that a slip of memory would explain it.
  pub readonly is_near_age: Bool = false,
}
  // Only a conflict counts against a match, and what isn't known counts for nothing.
  claim (@points < 0) == (@verdict == :conflicts)
  claim (@points == 0) == (@verdict == :unknown)
  claim -30 <= @points <= 30
  // A like name outweighs an age, a gender, a district or a companion that agrees.
  claim if @is_like_name { @points >= fewest_points_for_like_name }
  claim if @is_near_age { @verdict == :conflicts }

const fewest_points_for_like_name = 20
const near_age_years = 5

pub fn Clue.supports(self) -> Bool { @verdict is :agrees | :close }

fn not_counted(note: Str = "A gap isn't a conflict") -> Clue {
  Clue { verdict: :unknown, points: 0, note }
}

pub type NamePart = given | family

// A different family name counts for less than a different given name, since marriage changes it.
pub fn of_name(likeness: Likeness, part: NamePart) -> Clue {
  claim if likeness == :missing { result.verdict == :unknown }
  claim (result.verdict == :conflicts) == (likeness == :different)
  claim result.is_like_name == likeness.is_alike()

  (note, is_like_name) = (likeness.note, likeness.is_alike())
  match likeness {
    :same => Clue { verdict: :agrees, points: 30, note, is_like_name }
    :nickname | :sounds_alike => Clue { verdict: :close, points: 25, note, is_like_name }
    :near | :partial => Clue { verdict: :close, points: 20, note, is_like_name }
    :initial => Clue { verdict: :close, points: 8, note, is_like_name }
    :different => Clue { verdict: :conflicts, points: if part == :given { -30 } else { -15 }, note }
    :other_script | :missing => not_counted(note)
  }
}

pub fn of_age(asked: Age?, registered: Age?) -> Clue {
  claim (result.verdict == :unknown) == (asked is none or registered is none)

  // A forgotten birthday is never a conflict.
  claim if asked is some(a) and registered is some(b) and -1 <= a.years - b.years <= 1 {
    result.supports()
  }

  claim if asked is some(a) and registered is some(b) and result.verdict == :conflicts {
    result.is_near_age == (-5 <= a.years - b.years <= 5)
  }

  a = asked else return not_counted()
  b = registered else return not_counted()
  gap = (Int(a.years) - b.years).abs()
  if gap == 0 {
    return Clue { verdict: :agrees, points: 15, note: "The same age" }
  }

  apart = "{gap.with_noun("year", "years")} apart"
  if gap == 1 { return Clue { verdict: :close, points: 12, note: apart } }
  if gap <= a.margin() + b.margin() {
    return Clue { verdict: :close, points: 10, note: "{apart}, which an estimate allows" }
  }

  is_near_age = gap <= near_age_years
  Clue { verdict: :conflicts, points: if is_near_age { -8 } else { -20 }, note: apart, is_near_age }
}

pub fn of_gender(asked: Gender?, registered: Gender?) -> Clue {
  claim (result.verdict == :unknown) == (asked is none or registered is none)
  claim if asked is not none and asked == registered { result.verdict == :agrees }

  if asked is none or registered is none { return not_counted() }
  if asked == registered {
    return Clue { verdict: :agrees, points: 3, note: "The same" }
  }

  Clue { verdict: :conflicts, points: -15, note: "Recorded differently" }
}

pub fn of_home(asked: District?, registered: District?) -> Clue {
  claim (result.verdict == :unknown) == (asked is none or registered is none)
  claim if asked is not none and asked == registered { result.verdict == :agrees }

  if asked is none or registered is none { return not_counted() }
  if asked == registered {
    return Clue { verdict: :agrees, points: 10, note: "The same district" }
  }

  Clue { verdict: :conflicts, points: -8, note: "Different districts" }
}

// A flood separates people, so companions can count for a match but never against one.
pub fn of_companions(in_common: [Text], are_both_known: Bool) -> Clue {
  claim result.verdict == if in_common.is_empty() { Verdict.unknown } else { Verdict.agrees }

  if not in_common.is_empty() {
    return Clue { verdict: :agrees, points: 18, note: "Both have {in_common.join(" and ")}" }
  }

  if are_both_known {
    not_counted("None in common, but people get separated")
  } else {
    not_counted()
  }
}

// `relative` is someone in the arrival's family group whom a confirmed match ties to this inquiry.
pub fn of_family(relative: Text?) -> Clue {
  claim result.verdict == if relative is none { Verdict.unknown } else { Verdict.agrees }

  name = relative else return not_counted("No relative has been confirmed")
  Clue {
    verdict: :agrees,
    points: 25,
    note: "In the same family group as {name}, who is confirmed",
  }
}
