import ./fixtures { aged, arrive, stay_at }

fn relatives(register: Register, id: PersonId) -> List<PersonId> {
  register.relatives_of(register.person(id)).map(person => person.id)
}

test "people join and leave a family one at a time" {
  var register = Register()
  ana = arrive(edit register, aged("Ana", "Silva", 40))
  rui = arrive(edit register, aged("Rui", "Silva", 42), relative: ana)
  eva = arrive(edit register, aged("Eva", "Costa", 70))
  expect relatives(register, ana) == [rui] and relatives(register, eva).is_empty()

  register.join_family(eva, rui)
  register.leave_family(ana)
  expect relatives(register, rui) == [eva] and relatives(register, ana).is_empty()
}

test "a transfer keeps the earlier stays, and has to go somewhere else" {
  var register = Register()
  ana = arrive(edit register, aged("Ana", "Silva", 40))
  register.transfer(ana, stay_at(:clinic))
  expect register.transfer(ana, stay_at(:clinic)) fails Refusal.same_shelter
  expect register.person(ana).stays().map(stay => stay.shelter) == [Shelter.school, :clinic]
  expect register.headcount(:school) == 0 and register.headcount(:clinic) == 1
}

test "only a supervisor can remove a child, or make them an adult" {
  var register = Register()
  leo = arrive(edit register, aged("Leo", "Silva", 9))
  register.correct_arrival(leo, aged("Léo", "Silva", 10), :volunteer)
  for details in [aged("Leo", "Silva", 18), Details { given_name: "Leo" }] {
    expect register.correct_arrival(leo, details, :volunteer) fails Refusal.needs_supervisor
  }

  expect register.remove_arrival(leo, :volunteer) fails Refusal.needs_supervisor
  register.correct_arrival(leo, aged("Leo", "Silva", 19), :supervisor)
  register.remove_arrival(leo, :volunteer)
  expect register.people().is_empty()
  expect arrive(edit register, aged("Ana", "Silva", 40)) != leo
}
