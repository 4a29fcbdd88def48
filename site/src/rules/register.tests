import ./fixtures {
  aged, answer, arrival_in, arrive, ask, confirm, inquiry_in, slip_in, stamp, stay_at,
}
import ./people { Age }

fn relatives(register: Register, id: PersonId) -> List<PersonId> {
  register.relatives_of(register.person(id)).map(person => person.id)
}

test "linking two people joins their whole families, and unlinking takes out just one" {
  var register = Register()
  ana = arrive(edit register, aged("Ana", "Silva", 40))
  rui = arrive(edit register, aged("Rui", "Silva", 42), relative: ana)
  eva = arrive(edit register, aged("Eva", "Costa", 70))
  expect relatives(register, ana) == [rui] and relatives(register, eva).is_empty()

  register.join_families(rui, eva)
  expect relatives(register, eva) == [ana, rui]
  register.leave_family(ana)
  expect relatives(register, rui) == [eva] and relatives(register, ana).is_empty()
}

test "a transfer keeps the earlier stays, and has to go somewhere else" {
  var register = Register()
  ana = arrive(edit register, aged("Ana", "Silva", 40))
  register.transfer(ana, stay_at(:clinic))
  expect register.transfer(ana, stay_at(:clinic)) fails TurnedAway.same_shelter
  expect register.person(ana).stays().map(stay => stay.shelter) == [Shelter.school, :clinic]
  expect register.headcount(:school) == 0 and register.headcount(:clinic) == 1
}

test "only a supervisor can remove a child, or make them an adult" {
  var register = Register()
  leo = arrive(edit register, aged("Leo", "Silva", 9))
  register.correct_arrival(arrival_in(register, leo), aged("Léo", "Silva", 10), stamp())
  for details in [aged("Leo", "Silva", 18), Details { given_name: "Leo" }] {
    expect register.correct_arrival(
      arrival_in(register, leo),
      details,
      stamp(),
    ) fails TurnedAway.needs_supervisor
  }

  expect register.remove_arrival(
    arrival_in(register, leo),
    :volunteer,
  ) fails TurnedAway.needs_supervisor
  register.correct_arrival(
    arrival_in(register, leo),
    aged("Leo", "Silva", 19),
    stamp(by: :supervisor),
  )
  register.remove_arrival(arrival_in(register, leo), :volunteer)
  expect register.people().is_empty()
  expect arrive(edit register, aged("Ana", "Silva", 40)) != leo
}

fn news(register: Register, id: InquiryId) -> News { register.slip_for(register.inquiry(id)).news }

test "consent belongs to one inquirer, one shelter and one match" {
  var register = Register()
  ana = arrive(edit register, aged("Ana", "Silva", 40))
  by_rui = ask(edit register, "Rui", aged("Ana", "Silva", 40))
  by_max = ask(edit register, "Max", aged("Ana", "Silva", 40))
  for id in [by_rui, by_max] { confirm(edit register, id, ana) }

  yes_to_rui = answer(ana, "Rui", :location(:school))
  expect register.record_consent(by_max, yes_to_rui) fails TurnedAway.out_of_date
  register.record_consent(by_rui, yes_to_rui)
  expect news(register, by_rui) == :located(:school, []) and news(register, by_max) == :no_news

  drawn = slip_in(register, by_rui)
  register.transfer(ana, stay_at(:clinic))
  expect news(register, by_rui) == :safe([])
  expect register.record_consent(by_rui, yes_to_rui) fails TurnedAway.out_of_date
  expect register.hand_over(by_rui, ana, drawn, stamp()) fails TurnedAway.out_of_date

  register.undo_match(by_rui, ana, stamp())
  expect register.inquiry(by_rui).is_open()
  confirm(edit register, by_rui, ana)
  expect news(register, by_rui) == :no_news
}

test "after a move there and back, a yes that was asked for before it is turned away, but not a no" {
  var register = Register()
  ana = arrive(edit register, aged("Ana", "Silva", 40))
  id = ask(edit register, "Rui", aged("Ana", "Silva", 40))
  confirm(edit register, id, ana)
  for shelter in [Shelter.clinic, :school] { register.transfer(ana, stay_at(shelter)) }
  yes = answer(ana, "Rui", :location(:school))
  expect register.record_consent(id, yes) fails TurnedAway.out_of_date
  expect register.record_consent(id, answer(ana, "Rui", :nothing)) succeeds
}

test "a matched inquiry can't be changed under its match" {
  var register = Register()
  ana = arrive(edit register, aged("Ana", "Silva", 40))
  eva = arrive(edit register, aged("Eva", "Silva", 40))
  id = ask(edit register, "Rui", aged("Ana", "Silva", 40))
  confirm(edit register, id, ana)
  expect confirm(edit register, id, eva) fails TurnedAway.already_matched
  expect register.undo_match(id, eva, stamp()) fails TurnedAway.out_of_date
  expect register.remove_arrival(
    arrival_in(register, ana),
    :supervisor,
  ) fails TurnedAway.person_matched
  expect register.remove_inquiry(
    inquiry_in(register, id),
    :supervisor,
  ) fails TurnedAway.already_matched
  expect register.correct_inquiry(
    inquiry_in(register, id),
    Inquirer { name: "Max" },
    Details {},
    stamp(),
  ) fails TurnedAway.already_matched
}

test "an adult who turns out to be a child goes back to a supervisor" {
  var register = Register()
  leo = arrive(edit register, aged("Leo", "Silva", 19))
  id = ask(edit register, "Rui", aged("Leo", "Silva", 19))
  confirm(edit register, id, leo)
  register.record_consent(id, answer(leo, "Rui", :location(:school)))
  register.correct_arrival(arrival_in(register, leo), aged("Leo", "Silva", 16), stamp())
  expect news(register, id) == :no_news

  supervised = answer(leo, "Rui", :location(:school), by: :supervisor)
  expect register.review(id, leo, true, stamp()) fails TurnedAway.needs_supervisor
  expect register.record_consent(id, supervised) fails TurnedAway.needs_approval
  register.review(id, leo, true, stamp(by: :supervisor))
  expect news(register, id) == :no_news
  expect register.record_consent(
    id,
    answer(leo, "Rui", :safe_only),
  ) fails TurnedAway.needs_supervisor
  register.record_consent(id, supervised)
  expect news(register, id) == :located(:school, [])
  expect json.try_decode<Register>(json.encode(register)) == register
}

test "a volunteer can't edit the child out of an inquiry, or remove it" {
  var register = Register()
  id = ask(edit register, "Rui", aged("Leo", "Silva", 9))
  rui = Inquirer { name: "Rui" }
  expect register.correct_inquiry(
    inquiry_in(register, id),
    rui,
    aged("Leo", "Silva", 29),
    stamp(),
  ) fails TurnedAway.needs_supervisor
  expect register.remove_inquiry(
    inquiry_in(register, id),
    :volunteer,
  ) fails TurnedAway.needs_supervisor
  register.correct_inquiry(
    inquiry_in(register, id),
    rui,
    aged("Leo", "Silva", 29),
    stamp(by: :supervisor),
  )
  register.remove_inquiry(inquiry_in(register, id), :volunteer)
  expect register.all_inquiries().is_empty()
}

test "only a supervisor removes someone whose age is unknown, or is a guess under 22" {
  var register = Register()
  ages: List<(Age?, Bool)> = [
    (none, true),
    (Age { years: 17 }, true),
    (Age { years: 18 }, false),
    (Age { years: 21, is_estimate: true }, true),
    (Age { years: 22, is_estimate: true }, false),
  ]
  for (age, is_childs) in ages {
    id = arrive(edit register, Details { given_name: "Leo", age })
    if is_childs {
      expect register.remove_arrival(
        arrival_in(register, id),
        :volunteer,
      ) fails TurnedAway.needs_supervisor
    }

    register.remove_arrival(
      arrival_in(register, id),
      if is_childs { :supervisor } else { :volunteer },
    )
    expect register.people().is_empty()
  }
}

test "a refusal outlasts a new age, a move and a withdrawal, and ends when it's approved" {
  var register = Register()
  leo = arrive(edit register, Details { given_name: "Leo" })
  id = ask(edit register, "Rui", Details { given_name: "Leo" })
  confirm(edit register, id, leo)
  register.review(id, leo, false, stamp(by: :supervisor))

  register.correct_arrival(
    arrival_in(register, leo),
    aged("Leo", "Silva", 30),
    stamp(by: :supervisor),
    agreed: [id],
  )
  register.transfer(leo, stay_at(:clinic))
  register.withdraw_consent(id, leo, stamp())
  yes = answer(leo, "Rui", :safe_only, by: :supervisor)
  expect register.review(id, leo, true, stamp()) fails TurnedAway.needs_supervisor
  expect register.record_consent(id, yes) fails TurnedAway.needs_approval

  register.review(id, leo, true, stamp(by: :supervisor))
  register.record_consent(id, yes)
  expect news(register, id) == :safe([])
}

test "undoing a refused match and making it again sends a child back to a supervisor" {
  var register = Register()
  leo = arrive(edit register, aged("Leo", "Silva", 9))
  id = ask(edit register, "Rui", aged("Leo", "Silva", 30))
  confirm(edit register, id, leo)
  register.review(id, leo, false, stamp(by: :supervisor))
  register.undo_match(id, leo, stamp())
  confirm(edit register, id, leo)
  expect register.inquiry(id).found?.review == :pending
  expect register.record_consent(
    id,
    answer(leo, "Rui", :safe_only),
  ) fails TurnedAway.needs_supervisor
}

test "once a missing age is filled in as an adult's, a refusal still spreads to a new inquiry" {
  var register = Register()
  leo = arrive(edit register, Details { given_name: "Leo" })
  first = ask(edit register, "Rui", Details { given_name: "Leo" })
  confirm(edit register, first, leo)
  register.review(first, leo, false, stamp(by: :supervisor))
  register.correct_arrival(arrival_in(register, leo), aged("Leo", "", 30), stamp(by: :supervisor))
  second = ask(edit register, "Rui", Details { given_name: "Leo" })
  confirm(edit register, second, leo)
  yes = answer(leo, "Rui", :safe_only)
  expect register.record_consent(second, yes) fails TurnedAway.needs_supervisor

  // An approval ends the refusal, but counts only where it was given.
  register.review(first, leo, true, stamp(by: :supervisor))
  expect register.record_consent(second, yes) fails TurnedAway.needs_supervisor
  register.undo_match(second, leo, stamp())
  confirm(edit register, second, leo)
  register.record_consent(second, yes)
  expect news(register, second) == :safe([]) and news(register, first) == :no_news
}

test "a refusal ends with the record, and its inquiry is then a volunteer's to remove" {
  var register = Register()
  ivy = arrive(edit register, aged("Ivy", "Marsh", 23))
  id = ask(edit register, "Carl", aged("Ivy", "Marsh", 23))
  confirm(edit register, id, ivy)
  register.review(id, ivy, false, stamp(by: :supervisor))
  seen = arrival_in(register, ivy)
  expect register.remove_arrival(seen, :volunteer, agreed: [id]) fails TurnedAway.person_refused
  expect register.remove_arrival(seen, :supervisor, agreed: [id]) fails TurnedAway.person_matched

  register.undo_match(id, ivy, stamp())
  register.remove_arrival(seen, :supervisor, agreed: [id])
  expect register.remove_inquiry(inquiry_in(register, id), :volunteer) succeeds
}
