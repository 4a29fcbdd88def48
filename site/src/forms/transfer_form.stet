// Moves one person, or several of a family, to another shelter.
import widgets/toasts
import ../desk
import ../rules/arrival { Arrival, PersonId, Stay }
import ../rules/places { Shelter }
import ./form_dialog { FormDialog }

// Everyone in `people` starts out ticked, so that a family isn't split by an oversight.
pub view TransferForm(people: List<Arrival>, on.close) {
  var destination: Shelter? = none
  var staying = List<PersonId>()
  var was_tried = false

  live moving =
    people.filter(person => not @staying.has(person.id) and person.stay.shelter != @destination)
  live problem: Text? = if @destination is none {
    "Choose a shelter."
  } else if @moving.is_empty() {
    "Nobody would move. Tick someone, or choose another shelter."
  } else {
    none
  }

  fn set_moving(id: PersonId, is_moving: Bool) {
    @staying.retain(other => other != id)
    if not is_moving { @staying.push(id) }
  }

  fn save() {
    @was_tried = true
    if @problem is not none { return }
    (ids, shelter) = (@moving.map(person => person.id), @destination else return)
    is_done = desk.change((edit register, stamp) => {
      for id in ids { register.transfer(id, Stay { shelter, since: stamp.at }) }
    })

    if not is_done { return }
    toasts.show(
      "Moved {ids.size.with_noun("person", "people")} to {shelter.label}.",
      kind: :success,
    )
    on.close()
  }

  <FormDialog
    title="Record a transfer"
    accept="Record transfer"
    problem={if @was_tried { @problem } else { none }}
    on.accept={save()}
    on.close={on.close()}
  >
    <label>
      "Moving to"
      <select value={edit @destination}>
        <option value="">"Choose one"</option>
        for choice in Shelter.all { <option value={choice.name}>{choice.label}</option> }
      </select>
    </label>
    <fieldset>
      <legend>"Who is moving"</legend>
      for person in people {
        <label>
          <input
            type="checkbox"
            checked={not @staying.has(person.id)}
            on.change={set_moving(person.id, checked)}
          />
          "{person.details.name()}, now at {person.stay.shelter.label}"
        </label>
      }
    </fieldset>
    <p class="muted">
      "Consent covers one stay. After a transfer, no slip names their shelter until they agree again."
    </p>
  </FormDialog>
}
