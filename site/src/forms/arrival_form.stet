// Registers someone at a shelter, or corrects what was written down.
import router
import widgets/dialog
import widgets/toasts
import ../desk
import ../rules/arrival { Arrival, Stay }
import ../rules/inquiry { InquiryId }
import ../rules/people { Details }
import ../rules/places { Shelter }
import ./details_fields { DetailsFields, Entered }
import ./form_dialog { FormDialog }

fn problem_with(details: Details) -> Text? {
  if details.has_name() or not details.description.is_empty() { return none }
  "Give a name or a description, so that someone can recognize them."
}

// With a `relative`, the new arrival joins that person's family group.
pub view NewArrival(relative: read Arrival? = none, on.close) {
  var entered = Entered {
    details: Details {
      family_name: relative?.details.family_name else "",
      home: relative?.details.home,
    },
  }

  var shelter: Shelter? = relative?.stay.shelter
  var was_tried = false

  live problem = if @shelter is none {
    "Choose the shelter that they're at."
  } else {
    problem_with(@entered.finished())
  }

  fn save() {
    @was_tried = true
    if @problem is not none { return }
    (details, place, joins) = (@entered.finished(), @shelter else return, relative?.id)
    id = desk.try_change((edit register, stamp) => {
      register.add_arrival(details, Stay { shelter: place, since: stamp.at }, relative: joins)
    }) else return

    toasts.show("Registered {details.name()}.", kind: :success)
    on.close()
    router.push("/arrivals/{Int(id)}")
  }

  <FormDialog
    title={
      if relative is some(other) {
        "Register a relative of {other.details.name()}"
      } else {
        "Register an arrival"
      }
    }
    accept="Register"
    problem={if @was_tried { @problem } else { none }}
    on.accept={save()}
    on.close={on.close()}
  >
    <p class="muted">"Leave out what you don't know. A blank never counts against a match."</p>
    <DetailsFields entered={edit @entered} takes_focus={true}/>
    <label>
      "Shelter"
      <select value={edit @shelter}>
        <option value="">"Choose one"</option>
        for choice in Shelter.all { <option value={choice.name}>{choice.label}</option> }
      </select>
    </label>
  </FormDialog>
}

pub view CorrectArrival(person: Arrival, on.close) {
  // `person` follows the register, and this stays as it was when the form was filled in from it.
  var seen = person
  var entered = Entered.of(person.details)
  var was_tried = false

  live problem = problem_with(@entered.finished())

  action save() {
    skip if running

    @was_tried = true
    if @problem is not none { return }
    (was, details) = (copy @seen, @entered.finished())

    // A correction that's going to be turned away asks nothing, and the change below says why.
    matched = desk.register.check_correction(was, details, desk.role) catch _ { [] }
    if not matched.is_empty() and not await is_same_person(was, details, matched) { return }
    is_saved = desk.change(
      (edit register, stamp) => register.correct_arrival(was, details, stamp, agreed: matched)
    )
    if is_saved { await on.close() }
  }

  <FormDialog
    title="Correct {person.reference()}"
    accept="Save"
    problem={if @was_tried { @problem } else { none }}
    on.accept={save()}
    on.close={on.close()}
  >
    <DetailsFields entered={edit @entered} takes_focus={true}/>
  </FormDialog>
}

fn is_same_person(was: Arrival, details: Details, matched: [InquiryId]) -> Bool {
  references = matched.map(id => id.reference()).join(" and ")
  await dialog.confirm(
    "Is {was.reference()} still the same person?",
    detail: "This changes the name from {was.details.name()} to {details.name()}, on a record that's matched to {references}.",
    accept: "Yes, the same person",
    decline: "No, go back",
  )
}
