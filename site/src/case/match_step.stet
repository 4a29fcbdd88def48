// A confirmed match, with the way to take it back.
import avatar { Avatar }
import icons { Icon }
import widgets/dialog
import widgets/toasts
import ../desk
import ../duplicates/notices { DuplicateNotices }
import ../rules/arrival { Arrival }
import ../rules/inquiry { Inquiry }
import ../rules/matching
import ./ledger { Ledger }

pub view MatchStep(asked: Inquiry, person: Arrival) {
  live suggestion = matching.weigh_one(desk.register, asked, person)

  <article class="card stack match">
    <header class="spread">
      <div class="row">
        <Avatar name={person.details.name()}/>
        <div>
          <h2>"Matched to " <a href="/arrivals/{Int(person.id)}">{person.details.name()}</a></h2>
          <p class="muted">"{person.reference()} · {person.details.summary()}"</p>
        </div>
      </div>
      <button on.click={undo(asked, person)}><Icon name={icons.undo_2}/>"Undo match"</button>
    </header>
    <DuplicateNotices person={person}/>
    <details>
      <summary class.danger={@suggestion.comparison.has_conflict()}>
        {@suggestion.comparison.tally()}
      </summary>
      <Ledger asked={asked} suggestion={@suggestion}/>
    </details>
  </article>
}

action undo(asked: Inquiry, person: Arrival) {
  skip if running

  var detail: Text = "The inquiry reopens, and any consent or approval for this match is dropped."
  if asked.has_had_news() {
    detail += " {asked.inquirer.name} already has a slip with news, so tell them that it no longer stands."
  }

  if not await dialog.confirm(
    "Undo the match with {person.details.name()}?",
    detail: detail,
    accept: "Undo and reopen",
    is_destructive: true,
  ) {
    return
  }

  (id, person_id) = (asked.id, person.id)
  if desk.change((edit register, stamp) => register.undo_match(id, person_id, stamp)) {
    toasts.show("{asked.reference()} is open again.")
  }
}
