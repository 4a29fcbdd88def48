// Notices when two arrivals may be one person. Nothing here can change the register.
import ./arrival { Arrival }
import ./comparison { Profile }
import ./register { Register }

// The first has the lower number.
pub data Pair { first: Arrival, second: Arrival }

// The possible duplicates, in the order that they registered.
pub fn pairs(register: Register) -> List<Pair> {
  people = register.people()
  profiles = people.map(person => Profile(person.details))
  var found = List<Pair>()
  for i, first in people {
    for j in i + 1..people.size {
      if comparison.may_be_one_person(profiles[i], profiles[j]) {
        found.push(Pair { first, second: people[j] })
      }
    }
  }

  found
}

// Those whom this person is paired with, found without comparing the others with each other.
pub fn of(register: Register, person: Arrival) -> List<Arrival> {
  profile = Profile(person.details)
  register.people().filter(
    other => other.id != person.id and comparison.may_be_one_person(profile, Profile(other.details))
  )
}
