// Notices when two arrivals may be one person. Nothing here can change the register.
import ./arrival { Arrival, are_told_apart }
import ./comparison { Profile }
import ./pair { Pair }
import ./register { Register }

// The possible duplicates, in the order that they registered.
pub fn pairs(register: Register) -> List<Pair> {
  people = register.people()
  profiles = people.map(person => Profile(person.details))
  var found = List<Pair>()
  for i, first in people {
    for j in i + 1..people.size {
      if comparison.may_be_one_person(profiles[i], profiles[j])
          and not are_told_apart(first, people[j]) {
        found.push(Pair { first, second: people[j] })
      }
    }
  }

  found
}

// Those whom this person is paired with, found without comparing the others with each other.
pub fn of(register: Register, person: Arrival) -> List<Arrival> {
  profile = Profile(person.details)
  register.people().filter(
    other => other.id != person.id
      and not are_told_apart(person, other)
      and comparison.may_be_one_person(profile, Profile(other.details))
  )
}
