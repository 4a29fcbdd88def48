import ./arrival { FamilyId, PersonId, Stay }
import ./inquiry { Inquirer, InquiryId, Match, Sharing }
import ./people { Age, Details, Role, Stamp }
import ./places { Shelter }

fn resident(years: people.Years?, shelter: Shelter = :hall) -> Arrival {
  Arrival {
    id: PersonId(1),
    details: Details { given_name: "Margaret", age: years.map(it => Age { years: it }) },
    family: FamilyId(1),
    stay: Stay { shelter, since: Clock.now() },
  }
}

fn answered(sharing: Sharing, by: Role = :volunteer, review: inquiry.Review = :pending) -> Inquiry {
  inquirer = Inquirer { name: "Tom Doyle" }
  stamp = Stamp { by, at: Clock.now() }
  consent = Consent {
    person: PersonId(1),
    inquirer,
    sharing,
    message: [:well, :love],
    taken: stamp,
  }

  Inquiry {
    id: InquiryId(7),
    inquirer,
    sought: Details { given_name: "Peggy" },
    opened_at: Clock.now(),
    found: Match { person: PersonId(1), confirmed: stamp, review, consent },
  }
}

test "a slip with a location uses the name that the inquirer gave" {
  expect Slip(answered(:location(:hall)), resident(70)).plain_text() == """
    For Tom Doyle (Q-007)
    Peggy is safe.
    They have agreed to our telling you that they are at St Brendan's Hall, 2 Chapel Rise, at the side door.
    Their message: I am well. I love you.
    """
}

test "saying no reads just like never being found" {
  declined = answered(:nothing)
  never_found = Inquiry { ..declined, found: none }
  expect Slip(declined, resident(70)).plain_text() == Slip(never_found, none).plain_text()
}

test "no text names a shelter but the one agreed to" (sharing: Sharing, now_at: Shelter) {
  text = Slip(answered(sharing), resident(70, now_at)).plain_text()
  for shelter in Shelter.all {
    is_allowed = shelter == now_at and sharing == :location(shelter)
    expect text.contains(shelter.label) == is_allowed
    expect text.contains(shelter.address) == is_allowed
  }
}

test "consent for one inquirer is no use to another" {
  other = Inquiry { ..answered(:location(:hall)), inquirer: Inquirer { name: "Rick Doyle" } }
  expect news_of(other, resident(70)) == :no_news
}

test "a child, or someone of unknown age, needs a supervisor twice over" {
  for person in [resident(17), resident(none)] {
    expect news_of(answered(:location(:hall), by: :supervisor), person) == :no_news
    expect news_of(answered(:location(:hall), review: :approved), person) == :no_news
    both = answered(:location(:hall), by: :supervisor, review: :approved)
    expect news_of(both, person) == :located(:hall, [:well, :love])
  }

  expect news_of(answered(:location(:hall)), resident(18)) is :located(:hall, _)
}
