// Settles what two records differ in, and asks for the yes that makes them one.
import icons { Icon }
import router
import widgets/dialog
import widgets/toasts
import ../desk
import ../rules/pair { Choices, Pair, Side, Topic }

pub view MergeForm(pair: Pair) {
  var choices: Choices = Map()

  live differences = Topic.all.filter(topic => pair.differs_in(topic))

  <form class="card merge" on.submit={ask_to_merge(pair, @choices)}>
    <h2>"If they're the same person"</h2>
    <p class="muted">
      "Merging keeps the number {pair.first.reference()}, and fills each blank from the other record. "
      if @differences.is_empty() { "There's nothing to choose." } else { "Choose what is right." }
    </p>
    for topic in @differences key topic {
      <fieldset>
        <legend>{topic.label}</legend>
        for side in Side.all key side {
          <label>
            <input
              type="radio"
              name={topic.name}
              checked={@choices.get(topic) == side}
              on.change={@choices[topic] = side}
            />
            <span>{topic.value_in(pair.on(side)) else ""}</span>
          </label>
        }
      </fieldset>
    }
    <footer><button class="primary"><Icon name={icons.merge}/>"Merge"</button></footer>
  </form>
}

action ask_to_merge(pair: Pair, choices: Choices) {
  skip if running

  // A merge that's going to be turned away asks nothing.
  (shown, merged) = (
    desk.register.check_merge(pair, desk.role),
    pair.merged(choices),
  ) catch reason {
    toasts.show(reason.message, kind: :error)
    return
  }

  matched = if shown.is_empty() {
    "No inquiry is matched to either."
  } else {
    "Matched inquiries: {shown.map(asked => "{asked.reference()} from {asked.inquirer.name}").join(", ")}."
  }

  is_sure = await dialog.confirm(
    "Merge {pair.first.label()} and {pair.second.label()}?",
    detail: "They become {merged.label()}, at {merged.stay.shelter.label}. {matched} This can't be undone.",
    accept: "Yes, merge them",
    decline: "No, go back",
    is_destructive: true,
  )
  if is_sure
      and desk.change((edit register, stamp) => register.merge(pair, shown, choices, stamp)) {
    toasts.show("The records are merged.", kind: :success)
    router.replace("/arrivals/{Int(merged.id)}")
  }
}
