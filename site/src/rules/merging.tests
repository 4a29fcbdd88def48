// What a merge does besides limiting answers, which consent.tests compares with a model.
import ./fixtures { aged, answer, arrival_in, arrive, ask, confirm, inquiry_in, stamp, stay_at }
import ./pair { Topic }
import ./people { Details, Role }
import ./places { Shelter }
import ./transfers
import ./turned_away { TurnedAway }

fn ivy() -> Details { aged("Ivy", "Marsh", 23) }

fn pair_in(register: Register, a: PersonId, b: PersonId) -> Pair {
  Pair { first: arrival_in(register, a), second: arrival_in(register, b) }
}

fn merge(
  edit register: Register,
  a: PersonId,
  b: PersonId,
  side: Side = :first,
  by: Role = :volunteer,
) {
  pair = pair_in(register, a, b)
  choices = Map.of(Topic.all, topic => (topic, side))
  register.merge(pair, register.check_merge(pair, by), choices, stamp(by: by))
}

test "every number leads to the merged record, however many merges it took, and none is reused" {
  var register = Register()
  ids = List.filled_by(3, _ => arrive(edit register, ivy()))
  merge(edit register, ids[1], ids[2])
  merge(edit register, ids[0], ids[1])
  expect register.people().size == 1 and ids.all(id => register.record_for(id)?.id == ids[0])
  expect register.transfer(ids[2], stay_at(:hall)) fails TurnedAway.changed_meanwhile
  expect not ids.has(arrive(edit register, ivy()))

  register.remove_arrival(arrival_in(register, ids[0]), :volunteer)
  expect ids.all(id => register.record_for(id) is none)
}

test "both family groups join, and every transfer is kept, with none added" {
  var register = Register()
  (a, b) = (arrive(edit register, ivy()), arrive(edit register, ivy()))
  relatives = [a, b].map(id => arrive(edit register, aged("Jo", "Marsh", 50), relative: id))
  _ = arrive(edit register, aged("Carl", "Moss", 50))
  register.transfer(a, stay_at(:hall))
  for shelter in [Shelter.arena, :clinic] { register.transfer(b, stay_at(shelter)) }
  side = Side.all[each(0..Side.all.size)]
  merge(edit register, a, b, side: side)
  expect register.relatives_of(arrival_in(register, a)).map(person => person.id) == relatives

  register.transfer(a, stay_at(:library))
  moves = transfers.all(register).map(move => (move.from, move.to))
  expected: List<(Shelter, Shelter)> = [
    (:school, :hall),
    (:school, :arena),
    (:arena, :clinic),
    (if side == :first { :hall } else { :clinic }, :library),
  ]
  expect moves.size == 4 and expected.all(move => moves.has(move))
}

test "a yes that was being asked for during a merge never names a shelter afterwards" {
  var register = Register()
  (a, b) = (arrive(edit register, ivy()), arrive(edit register, ivy()))
  id = ask(edit register, "Jo", ivy())
  confirm(edit register, id, a)
  register.transfer(a, stay_at(:hall))
  yes = answer(a, "Jo", :location(:hall), stay_number: 1)
  merge(edit register, a, b, side: :second)
  register.transfer(a, stay_at(:hall))
  expect register.record_consent(id, yes) fails TurnedAway.out_of_date
}

test "a match that was made again forgets the no on the one before it" {
  var register = Register()
  (a, b) = (arrive(edit register, ivy()), arrive(edit register, ivy()))
  (first, second) = (ask(edit register, "Jo", ivy()), ask(edit register, "Jo", ivy()))
  confirm(edit register, first, a)
  register.record_consent(first, answer(a, "Jo", :nothing))
  register.undo_match(first, a, stamp())
  confirm(edit register, first, a)
  confirm(edit register, second, b)
  register.record_consent(second, answer(b, "Jo", :safe_only))
  merge(edit register, a, b)
  expect register.slip_for(inquiry_in(register, second)).news == :safe([])
}

type Meanwhile = nothing | correction | there_and_back | new_match | undo | new_answer | childs_age

test "a merge is turned away if either record or its inquiries have changed" {
  (meanwhile, at) = (Meanwhile.all[each(0..Meanwhile.all.size)], each(0..2))
  var register = Register()
  ids = List.filled_by(3, _ => arrive(edit register, ivy()))
  (matched, open) = (ask(edit register, "Jo", ivy()), ask(edit register, "Carl", ivy()))
  person = ids[at]
  confirm(edit register, matched, person)
  seen = pair_in(register, ids[0], ids[1])
  shown = register.check_merge(seen, :volunteer)
  match meanwhile {
    :nothing => {
      register.join_families(person, ids[2])
      confirm(edit register, open, ids[2])
    }
    :correction | :childs_age => {
      details = aged("Ivy", "Marsh", if meanwhile == :childs_age { 17 } else { 24 })
      register.correct_arrival(arrival_in(register, person), details, stamp())
    }
    :there_and_back => for shelter in [Shelter.hall, :school] {
      register.transfer(person, stay_at(shelter))
    }
    :new_match => confirm(edit register, open, person)
    :undo => register.undo_match(matched, person, stamp())
    :new_answer => register.record_consent(matched, answer(person, "Jo", :nothing))
  }

  before = copy register
  if meanwhile == :nothing {
    register.merge(seen, shown, Map(), stamp())
    expect register.relatives_of(arrival_in(register, ids[0])) == [arrival_in(register, ids[2])]
  } else {
    expect register.merge(seen, shown, Map(), stamp()) fails TurnedAway.changed_meanwhile
    expect register == before
  }
}
