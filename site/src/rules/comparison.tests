import ./clues { Verdict }
import ./people { Age }

fn weigh(asked: Details, registered: Details) -> Comparison {
  compare(Profile(asked), Profile(registered))
}

fn named(given_name: Str, family_name: Str) -> Details { Details { given_name, family_name } }

test "each detail gets its own verdict, and the points add up" {
  asked = Details {
    ..named("Yusuf", "Haddad"),
    age: Age { years: 40, is_estimate: true },
    gender: :male,
    home: :millrace,
    companions: ["Amina", "Rex"],
  }

  registered = Details {
    ..named("Youssef", "Haddad"),
    age: Age { years: 44 },
    home: :old_wharf,
    companions: ["Hadad Amina"],
  }

  found = weigh(asked, registered)
  expect found.clues().map(clue => clue.verdict)
    == [Verdict.close, :agrees, :close, :unknown, :conflicts, :agrees, :unknown]
  expect found.score() == 25 + 30 + 10 - 8 + 18
  expect found.companions.note == "Both have Amina"
  expect found.strength() == :possible
}

// In each place where the desk looks for like names.
fn expect_close(a: Str, b: Str) {
  for (asked, registered) in [(a, b), (b, a)] {
    expect weigh(named(asked, ""), named(registered, "")).given_name.verdict == :close
    expect weigh(named("", asked), named("", registered)).is_worth_suggesting()
    expect weigh(named(asked, ""), named("", registered)).is_worth_suggesting()
    expect weigh(named(asked, ""), named("Wei {registered}", "")).is_worth_suggesting()
    expect may_be_one_person(Profile(named(asked, "Wei")), Profile(named(registered, "Wei")))
    (said, recorded) =
      (Details { companions: [asked] }, Details { companions: ["Wei {registered}"] })
    expect weigh(said, recorded).companions.verdict == :agrees
  }
}

fn spelled(letters: [u8]) -> Text {
  letters.map(n => 'a' + n % 26).utf8() else panic("ASCII is UTF-8")
}

test "a name of three letters or more is close to any longer one that starts with it" (
  start: [u8; 3],
  more: List<u8>,
  next: u8,
  rest: List<u8>,
) {
  short = spelled(start) + spelled(more)
  long = short + spelled([next]) + spelled(rest)

  // A word such as "none" is a blank.
  if Name.read(short) is none or Name.read(long) is none { return }
  expect_close(short, long)
}

test "common forms of one name are close, though neither starts the other" {
  for (a, b) in [
    ("Ian", "Iain"), ("Amy", "Aimee"), ("Jeff", "Geoff"), ("Shaun", "Sean"), ("Jenny", "Jennifer"),
    ("Steve", "Stephen"),
  ] {
    expect_close(a, b)
  }
}

test "names in the other order match, even if one is missing" {
  both = weigh(named("Wei", "Chen"), named("Chen", "Wei"))
  expect both.is_swapped and both.score() == 60
  one = weigh(named("Wei", "Chen"), named("Chen", ""))
  expect one.is_swapped and one.score() == 30 and not one.has_conflict()
  expect not weigh(named("Wei", "Chen"), named("Wei", "Chen")).is_swapped
  expect not weigh(named("Wei", "Chen"), named("Olga", "")).is_swapped
}

test "a missing second name isn't a conflict just because the first is spelled another way" {
  found = weigh(named("Mohammed", "Rahman"), named("Muhammad Ali", "Rahman"))
  expect found.given_name.verdict == :close and found.is_worth_suggesting()
  expect not weigh(named("Rosa", "Garsia"), named("Rosa", "García López")).has_conflict()
  expect not weigh(named("Maria J.", "Silva"), named("Maria José", "Silva")).has_conflict()
}

test "the page's own words for a missing name, and others like them, aren't a conflict" {
  for gap in [Details {}.name(), "not sure", "No name", "N.A.", "N/A.", "Do not know", "unnamed"] {
    found = weigh(named("Noor", "Haddad"), named(gap, "Haddad"))
    expect found.given_name.verdict == :unknown and found.is_worth_suggesting()
  }
}

fn verdict(a: Age, b: Age) -> Verdict { clues.of_age(a, b).verdict }

test "an estimate widens the ages that fit, and more so for the old" {
  expect verdict(Age { years: 70, is_estimate: true }, Age { years: 79 }) == :close
  expect verdict(Age { years: 70, is_estimate: true }, Age { years: 80 }) == :conflicts
  expect verdict(Age { years: 8 }, Age { years: 6, is_estimate: true }) == :close
  expect verdict(Age { years: 9 }, Age { years: 6, is_estimate: true }) == :conflicts
  expect verdict(Age { years: 30 }, Age { years: 32 }) == :conflicts
}

test "sharing a family name doesn't make two companions one person" {
  found = weigh(Details { companions: ["Amina Haddad"] }, Details { companions: ["Omar Haddad"] })
  expect found.companions.verdict == :unknown
}

test "one name is enough for a suggestion, but age, gender and district aren't" {
  expect weigh(named("Sofia", ""), named("Sophia", "Marin")).is_worth_suggesting()
  common = Details { age: Age { years: 30 }, gender: :male, home: :millrace }
  expect not weigh(common, common).is_worth_suggesting()
  expect not weigh(named("Sofia", "Marin"), named("Luca", "Marin")).is_worth_suggesting()
}

test "an age is forgiven up to five years out, but not for an initial or beside another conflict" {
  (gap, is_estimate) = (each(-6..=6), each(false, true))
  mateo = Details {
    ..named("Mateo", "García"),
    age: Age { years: 9 },
    gender: :male,
    home: :millrace,
  }

  age = Age { years: people.Years(9 + gap), is_estimate }
  for (given, family) in [("Mateo", ""), ("Mat", ""), ("", "Gracia"), ("García", "")] {
    expect weigh(Details { ..named(given, family), age }, mateo).is_worth_suggesting()
      == (gap.abs() <= 5)
  }

  if gap.abs() < 4 { return }
  for asked in [
    named("M.", ""),
    named("Mateo", "Lind"),
    Details { given_name: "Mateo", gender: :female },
    Details { given_name: "Mateo", home: :ferry_end },
    Details { companions: ["Rosa"] },
  ] {
    expect not weigh(Details { ..asked, age }, Details { ..mateo, companions: ["Rosa"] })
      .is_worth_suggesting()
  }
}

fn at_thirty(details: Details) -> Details { Details { ..details, age: Age { years: 30 } } }

test "a suggestion and each strength begin at their own score" {
  ana = at_thirty(Details { ..named("Ana", "Silva"), gender: :female, home: :millrace })
  cases: List<(Details, Int, Strength?)> = [
    (Details { given_name: "A", home: :millrace }, 18, none),
    (Details { given_name: "A", age: Age { years: 31 } }, 20, :faint),
    (at_thirty(Details { given_name: "Anna", home: :ferry_end }), 32, none),
    (at_thirty(Details { given_name: "Anna", gender: :female, home: :ferry_end }), 35, :faint),
    (Details { given_name: "Ana", gender: :female, home: :millrace }, 43, :faint),
    (at_thirty(named("Ana", "")), 45, :possible),
    (Details { ..named("Anna", "Silva"), gender: :female, home: :millrace }, 68, :possible),
    (Details { ..named("Ana", "Silva"), home: :millrace }, 70, :strong),
  ]
  for (asked, score, strength) in cases {
    found = weigh(asked, ana)
    expect found.score() == score
    expect (if found.is_worth_suggesting() { found.strength() } else { none }) == strength
  }
}

type Word = blank | wei | chen | chan | olga

fn Word.text(self) -> Text {
  if self == :blank { "" } else { "{@name}" }
}

test "rubbing out part of a record that fits never makes a conflict" (
  details: Details,
  given: Word,
  family: Word,
  is_swapped: Bool,
  keeps: [Bool; 6],
) {
  whole = Details { ..details, given_name: given.text(), family_name: family.text() }
  var part = Details {}
  if keeps[0] { part.given_name = whole.given_name }
  if keeps[1] { part.family_name = whole.family_name }
  if keeps[2] { part.age = whole.age }
  if keeps[3] { part.gender = whole.gender }
  if keeps[4] { part.home = whole.home }
  if keeps[5] { part.companions = whole.companions }
  if is_swapped {
    part = Details { ..part, given_name: part.family_name, family_name: part.given_name }
  }

  expect not weigh(whole, part).has_conflict()
  expect not weigh(part, whole).has_conflict()
}
