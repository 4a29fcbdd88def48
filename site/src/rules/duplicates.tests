import ./fixtures { aged, arrival_in, arrive, ask, confirm, stamp }
import ./people { Age, Details, Gender }
import ./places { District }
import ./turned_away { TurnedAway }

fn are_paired(a: Details, b: Details) -> Bool {
  var register = Register()
  for details in [a, b] { _ = arrive(edit register, details) }
  not pairs(register).is_empty()
}

test "a pair takes both names, even swapped, and no conflict" {
  elena = Details { ..aged("Elena", "Kowalska", 36), gender: :female, home: :millrace }
  others: List<(Details, Bool)> = [
    (elena, true),
    (Details { given_name: "Helena", family_name: "Kovalska" }, true),
    (aged("Kowalska", "Elena", 37), true),
    (aged("E.", "Kowalska", 36), true),
    (aged("Elena", "", 36), false),
    (aged("Elena", "unknown", 36), false),
    (aged("Elena", "Nowak", 36), false),
    (aged("Marta", "Kowalska", 36), false),
    (aged("Елена", "Ковальска", 36), false),
    (aged("Elena", "Kowalska", 38), false),
    (Details { ..elena, gender: :male }, false),
    (Details { ..elena, home: :ferry_end }, false),
  ]
  for (other, expected) in others {
    expect are_paired(elena, other) == expected and are_paired(other, elena) == expected
  }

  expect not are_paired(Details {}, Details {})
}

table Written | text: Str {
  blank       | ""
  wei         | "Wei"
  initial     | "W"
  chen        | "Chen"
  chan        | "Chan"
  both        | "Wei Chen"
  han         | "陈"
}

data Drawn { given: Written, family: Written, is_old: Bool?, gender: Gender?, home: District? }

fn details_of(drawn: Drawn) -> Details {
  Details {
    given_name: drawn.given.text,
    family_name: drawn.family.text,
    age: drawn.is_old.map(is_old => Age { years: if is_old { 67 } else { 29 } }),
    gender: drawn.gender,
    home: drawn.home,
  }
}

test "the list and each record's notices are what the whole comparison gives, either way round" (
  drawn: [Drawn; 12],
) {
  var register = Register()
  for it in drawn { _ = arrive(edit register, details_of(it)) }
  listed = pairs(register)
  var count = 0
  for person in register.people() {
    expected = register.people().filter(other => {
      weighed = comparison.compare(Profile(person.details), Profile(other.details))
      other.id != person.id
        and weighed.given_name.verdict is :agrees | :close
        and weighed.family_name.verdict is :agrees | :close
        and weighed.clues().all(clue => clue.verdict != :conflicts)
    })

    expect of(register, person) == expected
    for other in expected {
      expect listed.count(pair => Pair.of(person, other) == pair) == 1
    }

    count += expected.size
  }

  expect listed.size * 2 == count
}

type Concern = nothing | child | no_age | childs_case | refusal | undone_refusal

test "a child, a child's case or a refusal on either record makes the pair a supervisor's" {
  (concern, side) = (Concern.all[each(0..Concern.all.size)], each(0..2))
  var register = Register()
  ivy = aged("Ivy", "Marsh", 18)
  odd = match concern {
    :child => aged("Ivy", "Marsh", 17)
    :no_age => Details { ..ivy, age: none }
    else => ivy
  }

  ids = List.filled_by(2, i => arrive(edit register, if i == side { odd } else { ivy }))
  id = ask(edit register, "Carl", if concern == :childs_case { aged("Ivy", "", 17) } else { ivy })
  if concern is not :child | :no_age { confirm(edit register, id, ids[side]) }
  if concern is :refusal | :undone_refusal {
    register.review(id, ids[side], false, stamp(by: :supervisor))
  }

  if concern == :undone_refusal { register.undo_match(id, ids[side], stamp()) }
  pair = Pair { first: arrival_in(register, ids[0]), second: arrival_in(register, ids[1]) }
  expect pairs(register) == [pair] and register.is_for_supervisor(pair) == (concern != :nothing)
  if concern != :nothing {
    expect register.tell_apart(pair, :volunteer) fails TurnedAway.needs_supervisor
    expect register.check_merge(pair, :volunteer) fails TurnedAway.needs_supervisor
  }

  register.tell_apart(pair, if concern == :nothing { :volunteer } else { :supervisor })
  expect pairs(register).is_empty()
}
