import ../arrival { FamilyId, Stay }
import ../inquiry { Entry, Event, Inquirer }
import ../people { Details }
import ../places { Shelter }

const ana = PersonId(1)

fn at(minute: Int) -> Stamp {
  Stamp { by: :volunteer, at: Moment.from_ms(minute * 60_000) }
}

// Ana's answer to Rui, at minute 5.
fn yes(sharing: Sharing = :location(:hall)) -> Consent {
  Consent { person: ana, inquirer: Inquirer { name: "Rui" }, sharing, taken: at(5) }
}

// She's at the hall from `minute`, after a stay at each of `earlier`.
fn at_hall(earlier: [Shelter], minute: Int) -> Arrival {
  Arrival {
    id: ana,
    details: Details {},
    family: FamilyId(1),
    stay: Stay { shelter: :hall, since: at(minute).at },
    earlier_stays: earlier.map(shelter => Stay { shelter, since: at(0).at }),
  }
}

test "the time only matters for someone who has come back, and then a tie means asking again" {
  for minute in 4..=6 {
    expect is_from_present_stay(yes(), at_hall([:clinic], minute))
    expect is_from_present_stay(yes(), at_hall([:hall, :clinic], minute)) == (minute == 4)
  }
}

// The minute at which this history, on another inquiry, takes the consent away.
fn ended_at(consent: Consent, inquirer: Str, events: [(Event, Int)]) -> Int? {
  other = Inquiry {
    id: InquiryId(2),
    inquirer: Inquirer { name: inquirer },
    sought: Details {},
    opened_at: at(0).at,
    history: events.map(((event, minute)) => Entry { event, stamp: at(minute) }),
  }

  limit = try first_limit(consent, InquiryId(1), Map.of([other], it => (it.id, it)))
  limit.stamp.at.ms() / 60_000
}

test "a consent ends at a repeat's first later word that shares less" {
  matched: (Event, Int) = (:confirmed(ana), 1)
  for event in [Event.answered(:nothing), :answered(:safe_only), :consent_withdrawn, :refused] {
    expect ended_at(yes(), "RUI", [matched, (event, 4)]) is none
    expect ended_at(yes(), "RUI", [matched, (event, 5)]) == 5
    expect ended_at(yes(), "RUI", [matched, (event, 6), (event, 7), (:undone(ana), 8)]) == 6
    expect ended_at(yes(), "Ruy", [matched, (event, 6)]) is none
    expect ended_at(yes(), "Rui", [matched, (:confirmed(PersonId(2)), 2), (event, 6)]) is none
  }

  expect ended_at(yes(), "Rui", [matched, (:approved, 6), (:undone(ana), 7)]) is none
  expect ended_at(yes(sharing: :safe_only), "Rui", [matched, (:answered(:safe_only), 6)]) is none
}
