// The moves between shelters, which are worked out from each arrival's stays.
import ./arrival { Arrival }
import ./places { Shelter }
import ./register { Register }

pub data Transfer { person: Arrival, from: Shelter, to: Shelter, at: Moment }

pub fn all(register: Register) -> List<Transfer> {
  var transfers = List<Transfer>()
  for person in register.people() {
    stays = person.stays()
    for i in 1..stays.size {
      if stays[i - 1].ended_by_merge { continue }
      transfers.push(Transfer {
        person,
        from: stays[i - 1].shelter,
        to: stays[i].shelter,
        at: stays[i].since,
      })
    }
  }

  transfers
}

// All the moves from one shelter to another.
pub data Route { from: Shelter, to: Shelter, count: Int }

pub fn routes(transfers: [Transfer]) -> List<Route> {
  var counts = Map<(Shelter, Shelter), Int>()
  for transfer in transfers { counts.get_or_insert((transfer.from, transfer.to), 0) += 1 }
  counts.map((ends, count) => Route { from: ends.0, to: ends.1, count })
}
