import ./arrival { FamilyId, PersonId, are_told_apart }
import ./fixtures { aged }
import ./people { Age }
import ./places { Shelter }

fn stay(shelter: Shelter, hour: Int) -> Stay { Stay { shelter, since: Clock.now() + 1h * hour } }

fn record(number: Int, details: Details) -> Arrival {
  Arrival { id: PersonId(number), details, family: FamilyId(number), stay: stay(:school, 0) }
}

fn pair_of(a: Details, b: Details) -> Pair { Pair { first: record(1, a), second: record(2, b) } }

fn differences(pair: Pair) -> List<Topic> { Topic.all.filter(topic => pair.differs_in(topic)) }

const elena = Details {
  given_name: "Elena",
  family_name: "Kowalska",
  age: Age { years: 36 },
  gender: :female,
  home: :millrace,
}

test "a blank is filled from the other record, with nothing to choose" {
  blank = each(Details {}, Details { given_name: "?", family_name: "Unknown" })
  for pair in [pair_of(elena, blank), pair_of(blank, elena)] {
    expect differences(pair).is_empty()
    expect pair.merged(Map()).details == elena
  }
}

test "a name is taken whole, and only its letters count" {
  half = pair_of(Details { given_name: "Elena" }, Details { family_name: "Kowalska" })
  expect differences(half) == [Topic.full_name]
  expect half.merged(Map.of([Topic.full_name], it => (it, Side.second))).details.name()
    == "Kowalska"
  expect differences(pair_of(elena, aged("Kowalska", "Elena", 36))) == [Topic.full_name]
  expect pair_of(elena, aged("ÉLENA", "kowalska", 36)).merged(Map()).details == elena
}

test "each difference takes its own choice" (sides: [Side; 5]) {
  other = Details {
    given_name: "Ellis",
    family_name: "Nowak",
    age: Age { years: 36, is_estimate: true },
    gender: :other,
    home: :ferry_end,
  }

  pair = Pair {
    first: record(1, elena),
    second: Arrival { ..record(2, other), stay: stay(:hall, 1) },
  }

  merged = pair.merged(Map.of(Topic.all, it => (it, sides[Int(it)])))
  expect merged.id == pair.first.id
  for topic in Topic.all {
    expect topic.value_in(merged) == topic.value_in(pair.on(sides[Int(topic)]))
    rest = Map.of(Topic.all.filter(it => it != topic), it => (it, Side.first))
    expect pair.merged(rest) fails TurnedAway.needs_choice
  }
}

test "companions and descriptions are all kept, and none twice" {
  a = Details { companions: ["Marta", "Jo"], description: "Red scarf" }
  b = Details { companions: ["Jo", "Olga"], description: "Limps" }
  expect pair_of(a, b).merged(Map()).details
    == Details { companions: ["Marta", "Jo", "Olga"], description: "Red scarf · Limps" }
  for pair in [pair_of(a, a), pair_of(a, Details {}), pair_of(Details {}, a)] {
    expect pair.merged(Map()).details == a
  }
}

test "the stays of both are kept, and the person arrived with the earliest" {
  first = Arrival { ..record(1, elena), earlier_stays: [stay(:hall, -9)], stay: stay(:clinic, -2) }
  second = Arrival { ..record(2, elena), earlier_stays: [stay(:arena, -5)] }
  (side, expected) = each(
    (Side.first, [Shelter.arena, :school, :hall, :clinic]),
    (Side.second, [Shelter.hall, :clinic, :arena, :school]),
  )
  merged = Pair { first, second }.merged(Map.of([Topic.shelter], it => (it, side)))
  expect merged.stays().map(it => it.shelter) == expected
  expect merged.stays().map(it => it.ended_by_merge) == [false, true, false, false]
  expect merged.arrived_at() == first.arrived_at()
}

test "someone who is different from either record is different from the merged one" {
  (first, second, third) = (record(1, elena), record(2, elena), record(3, elena))
  merged = Pair { first, second }.merged(Map())
  expect not are_told_apart(merged, third)
  expect are_told_apart(merged, Arrival { ..third, different_from: [second.id] })
  apart = Arrival { ..second, different_from: [third.id] }
  expect are_told_apart(Pair { first, second: apart }.merged(Map()), third)
}
