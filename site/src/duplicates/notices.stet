// Points out the records that may be one person's.
import ../desk
import ../rules/arrival { Arrival }
import ../rules/duplicates
import ../rules/pair { Pair }

// It names no shelter, since it's on a case's screen too, which an inquirer may see.
pub view DuplicateNotices(person: Arrival) {
  live others = duplicates.of(desk.register, person)

  for other in @others {
    <p class="alert warning duplicate">
      <a href="/arrivals/{Int(person.id)}/compare/{Int(other.id)}">
        "May be the same person as {other.reference()}"
      </a>
    </p>
  }
}

pub view PairList(pairs: [Pair]) {
  if pairs.is_empty() { return }

  <article class="card stack duplicates">
    <h2>"Possible duplicates"</h2>
    // Many people of one name make thousands of pairs, so only those in sight are drawn.
    <ul class="list">
      for pair in pairs key (pair.first.id, pair.second.id) row_height 44 {
        <li>
          <div>
            <a href="/arrivals/{Int(pair.first.id)}/compare/{Int(pair.second.id)}">
              "{pair.first.label()} and {pair.second.label()}"
            </a>
          </div>
        </li>
      }
    </ul>
  </article>
}
