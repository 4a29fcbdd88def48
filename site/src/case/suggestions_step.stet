// The suggestions for an open inquiry, which a person confirms or rules out.
import icons { Icon }
import widgets/dialog
import widgets/tabs
import ../desk
import ../parts/badges { StrengthBadge }
import ../parts/facts { Facts }
import ../parts/person_picker { PersonPicker }
import ../rules/arrival { PersonId }
import ../rules/inquiry { Inquiry, is_childs_case }
import ../rules/matching { Suggestion }
import ../rules/progress { Case }
import ./ledger { Ledger }

pub view SuggestionsStep(case: Case) {
  var chosen: PersonId? = none

  live asked = case.inquiry
  live offered = with_chosen(case, @chosen)
  live shown = @offered.first_where(it => it.person.id == @chosen) else @offered.first()
  live eligible = desk.people.filter(person => not @asked.ruled_out.has(person.id))

  <article class="card stack" tabindex="-1">
    if @shown is some(suggestion) {
      <tabs.Tabs
        id="candidates"
        aria-label="Possible matches"
        items={@offered.map(it => it.person.id)}
        selected={suggestion.person.id}
        on.select={@chosen = value}
      >
        view label(id) {
          it = @offered.first_where(other => other.person.id == id) else return
          "{it.person.details.name()} "
          <StrengthBadge comparison={it.comparison}/>
        }
      </tabs.Tabs>
      <tabs.Panel id="candidates">
        <Candidate key={suggestion.person.id} asked={@asked} suggestion={suggestion}/>
      </tabs.Panel>
    } else {
      <h2>"Nobody on the register fits yet"</h2>
      <p class="muted">
        "This inquiry is checked again whenever someone arrives or a relative is confirmed."
      </p>
      <Facts details={@asked.sought}/>
    }
  </article>
  <div class="stack">
    <PersonPicker
      label="Compare with anyone else on the register"
      among={@eligible}
      on.pick={@chosen = value.id}
    />
    <RuledOut asked={@asked}/>
  </div>
}

// The suggestions, and after them anyone else whom the volunteer has picked to compare.
fn with_chosen(case: Case, chosen: PersonId?) -> List<Suggestion> {
  id = chosen else return case.suggestions
  person = desk.register.arrivals.get(id) else return case.suggestions
  if case.inquiry.ruled_out.has(id) or case.suggestions.any(it => it.person.id == id) {
    return case.suggestions
  }

  case.suggestions + [matching.weigh_one(desk.register, case.inquiry, person)]
}

view Candidate(asked: Inquiry, suggestion: Suggestion) {
  fn rule_out() {
    (id, person) = (asked.id, suggestion.person.id)
    desk.change((edit register, stamp) => register.rule_out(id, person, stamp))
  }

  <Ledger asked={asked} suggestion={suggestion}/>
  <footer class="spread decision">
    <p class="muted tally">{suggestion.comparison.tally()}</p>
    <div class="row">
      <button on.click={rule_out()}>"Not this person"</button>
      <button class="primary" on.click={confirm(asked, suggestion)}>
        <Icon name={icons.check}/>"Confirm match"
      </button>
    </div>
  </footer>
}

action confirm(asked: Inquiry, suggestion: Suggestion) {
  skip if running

  person = suggestion.person
  question = "Is {person.details.name()} ({person.reference()}) the person {asked.inquirer.name} is looking for?"
  is_refused = desk.register.refusal_elsewhere(asked, person.id) is not none
  next = if is_refused or is_childs_case(asked, person) {
    "This is a child's case, so it goes to a supervisor next."
  } else {
    "Nothing is shared yet. They'll be asked for their consent next."
  }

  detail = "{suggestion.comparison.tally()}. {next}"
  if await dialog.confirm(question, detail: detail, accept: "Yes, it's them") {
    desk.confirm_match(asked, person)
  }
}

view RuledOut(asked: Inquiry) {
  fn reconsider(person: PersonId) {
    id = asked.id
    desk.change((edit register, _) => register.reconsider(id, person))
  }

  for id in asked.ruled_out key id {
    person = desk.register.arrivals.get(id) else continue
    <p class="spread muted ruled-out">
      "Ruled out: {person.details.name()} ({person.reference()}) "
      <button
        class="ghost small"
        aria-label="Reconsider {person.details.name()}"
        on.click={reconsider(id)}
      >
        "Reconsider"
      </button>
    </p>
  }
}
