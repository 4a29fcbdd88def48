// One arrival's record.
import icons { Icon }
import locale
import router
import widgets/dialog
import ../desk
import ../duplicates/notices { DuplicateNotices }
import ../forms/arrival_form { CorrectArrival, NewArrival }
import ../forms/transfer_form { TransferForm }
import ../parts/badges { ChildBadge }
import ../parts/case_row { CaseRow }
import ../parts/facts { Facts }
import ../parts/person_picker { PersonPicker }
import ../parts/person_row { PersonRow }
import ../rules/arrival { Arrival, PersonId }
import ./shell { Shell }

view PersonScreen(id: Int) at "/arrivals/{id}" in Shell {
  if desk.register.arrivals.get(PersonId(id)) is some(person) {
    <Record key={person.id} person={person}/>
  } else if desk.register.record_for(PersonId(id)) is some(merged) {
    <GoToRecord key={merged.id} id={merged.id}/>
  } else {
    <NoSuchArrival/>
  }
}

view GoToRecord(id: PersonId) {
  task go { router.replace("/arrivals/{Int(id)}") }
}

pub view NoSuchArrival() {
  <title>"No such arrival"</title>
  <div class="empty">
    <h1>"Nobody on the register has this number"</h1>
    <a class="button" href="/arrivals">"See all arrivals"</a>
  </div>
}

view Record(person: Arrival) {
  var is_correcting = false

  live others = desk.people.filter(other => other.id != person.id)

  <title>{person.details.name()}</title>
  <header>
    <hgroup>
      <p class="eyebrow">"Arrival {person.reference()} " <ChildBadge person={person}/></p>
      <h1>{person.details.name()}</h1>
      if not person.former_ids.is_empty() {
        <p>"Merged with {person.former_ids.map(id => id.reference()).join(" and ")}"</p>
      }
    </hgroup>
    <div class="row">
      <button class="ghost small" on.click={@is_correcting = true}>
        <Icon name={icons.pencil}/>"Correct"
      </button>
      <button class="ghost small" on.click={remove(person)}>
        <Icon name={icons.trash_2}/>"Remove"
      </button>
    </div>
  </header>
  <DuplicateNotices person={person}/>
  <div class="card"><Facts details={person.details}/></div>
  <Askers person={person}/>
  <div class="cards">
    <Whereabouts person={person}/>
    <FamilyGroup person={person}/>
  </div>
  <article class="card stack">
    <h2>"Registered twice?"</h2>
    <PersonPicker
      label="Compare with another record"
      among={@others}
      on.pick={router.push("/arrivals/{Int(person.id)}/compare/{Int(value.id)}")}
    />
  </article>
  if @is_correcting {
    <CorrectArrival person={person} on.close={@is_correcting = false}/>
  }
}

view Askers(person: Arrival) {
  live cases = desk.cases.filter(
    case => case.person?.id == person.id or case.suggestions.any(it => it.person.id == person.id)
  )

  <article class="card stack">
    <h2>"Inquiries that are, or may be, about them"</h2>
    if @cases.is_empty() {
      <p class="muted">"No inquiry fits them so far."</p>
    } else {
      <ul class="list">
        for case in @cases key case.inquiry.id { <CaseRow case={case}/> }
      </ul>
    }
  </article>
}

view Whereabouts(person: Arrival) {
  var is_moving = false

  live party = [person] + desk.register.relatives_of(person)
    .filter(relative => relative.stay.shelter == person.stay.shelter)

  <article class="card stack">
    <header class="spread">
      <h2>"Shelter"</h2>
      <button on.click={@is_moving = true}><Icon name={icons.bus}/>"Transfer"</button>
    </header>
    <ol class="timeline stays">
      for i, stay in [person.stay] + person.earlier_stays.sorted_by(it => it.since).reversed()
          key i {
        <li>{stay.shelter.label} " " <small>"From {locale.date_time(stay.since)}"</small></li>
      }
    </ol>
    if @is_moving {
      <TransferForm people={@party} on.close={@is_moving = false}/>
    }
  </article>
}

view FamilyGroup(person: Arrival) {
  var is_registering = false

  live relatives = desk.register.relatives_of(person)
  live others = desk.people.filter(other => other.family != person.family)

  fn link(other: PersonId) {
    id = person.id
    desk.change((edit register, _) => register.join_families(other, id))
  }

  fn unlink(id: PersonId) { desk.change((edit register, _) => register.leave_family(id)) }

  <article class="card stack">
    <header class="spread">
      <h2>"Family group"</h2>
      <button on.click={@is_registering = true}>
        <Icon name={icons.user_plus}/>"Register a relative"
      </button>
    </header>
    if @relatives.is_empty() {
      <p class="muted">"No relatives are linked."</p>
    } else {
      <ul class="list relatives" tabindex="-1">
        for relative in @relatives {
          <PersonRow person={relative}>
            <button
              class="ghost small"
              aria-label="Unlink {relative.details.name()}"
              on.click={unlink(relative.id)}
            >
              "Unlink"
            </button>
          </PersonRow>
        }
      </ul>
    }
    <PersonPicker label="Link someone already registered" among={@others} on.pick={link(value.id)}/>
    if @is_registering {
      <NewArrival key={person.id} relative={person} on.close={@is_registering = false}/>
    }
  </article>
}

action remove(person: Arrival) {
  skip if running

  refusals = desk.register.refusals_about(person.id)
  var detail: Text = "This is for a record that was made by mistake. It can't be brought back."
  for cause in refusals {
    detail += " A supervisor refused a match with them on {cause.reference()}, and that refusal ends with the record."
  }

  is_sure = await dialog.confirm(
    "Remove {person.details.name()} from the register?",
    detail: detail,
    accept: "Remove the record",
    is_destructive: true,
  )
  if is_sure
      and desk.change(
        (edit register, stamp) => register.remove_arrival(person, stamp.by, agreed: refusals)
      ) {
    router.replace("/arrivals")
  }
}
