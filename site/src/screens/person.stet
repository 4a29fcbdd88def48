// One arrival's record.
import icons { Icon }
import router
import widgets/dialog
import ../desk
import ../forms/arrival_form { CorrectArrival }
import ../parts/badges { ChildBadge }
import ../parts/facts { Facts }
import ../rules/arrival { Arrival, PersonId }
import ./shell { Shell }

view PersonScreen(id: Int) at "/arrivals/{id}" in Shell {
  if desk.register.arrivals.get(PersonId(id)) is some(person) {
    <Record key={person.id} person={person}/>
  } else {
    <title>"No such arrival"</title>
    <div class="empty">
      <h1>"Nobody on the register has this number"</h1>
      <a class="button" href="/arrivals">"See all arrivals"</a>
    </div>
  }
}

view Record(person: Arrival) {
  var is_correcting = false

  <title>{person.details.name()}</title>
  <header>
    <hgroup>
      <p class="eyebrow">"Arrival {person.reference()} " <ChildBadge person={person}/></p>
      <h1>{person.details.name()}</h1>
    </hgroup>
    <div class="row">
      <button class="ghost" on.click={@is_correcting = true}>
        <Icon name={icons.pencil}/>"Correct"
      </button>
      <button class="ghost" on.click={remove(person)}><Icon name={icons.trash_2}/>"Remove"</button>
    </div>
  </header>
  <div class="card"><Facts details={person.details}/></div>
  if @is_correcting {
    <CorrectArrival person={person} on.close={@is_correcting = false}/>
  }
}

action remove(person: Arrival) {
  skip if running

  id = person.id
  is_sure = await dialog.confirm(
    "Remove {person.details.name()} from the register?",
    detail: "This is for a record that was made by mistake. It can't be brought back.",
    accept: "Remove the record",
    is_destructive: true,
  )
  if is_sure and desk.change((edit register, stamp) => register.remove_arrival(id, stamp.by)) {
    router.replace("/arrivals")
  }
}
