// A supervisor's review of a child's case, which comes before anyone is asked for consent.
import icons { Icon }
import ../desk
import ../rules/arrival { Arrival }
import ../rules/inquiry { Inquiry, Review }

pub view SupervisorStep(asked: Inquiry, person: Arrival, review: Review) {
  var has_checked = false

  // The refusal that made this a child's case may have ended, so one that stands comes first.
  live refused_on = desk.register.refusal_elsewhere(asked, person.id) else asked.found?.refused_on

  fn decide(is_approved: Bool) {
    (id, person_id) = (asked.id, person.id)
    desk.change((edit register, stamp) => register.review(id, person_id, is_approved, stamp))
    @has_checked = false
  }

  <article class="card stack review">
    <h2><Icon name={icons.shield_check}/>{headline(review)}</h2>
    if own_reason(asked, person) is some(reason) { <p>{reason}</p> }
    if @refused_on is some(cause) {
      <p>"A supervisor refused this inquirer on {cause.reference()}."</p>
    }
    if desk.role != :supervisor {
      if review == :pending {
        <p class="muted">
          "Nothing is shared until they've decided. To practice their part, switch to working as a supervisor."
        </p>
      }
      return
    }
    if review != :approved {
      <label>
        <input type="checkbox" checked={edit @has_checked}/>
        "I have checked who the inquirer is, and that contact is safe for the child"
      </label>
    }
    <footer class="row">
      if review != :approved {
        <button class="primary" disabled={not @has_checked} on.click={decide(true)}>
          "Approve"
        </button>
      }
      if review != :refused {
        <button class="end" on.click={decide(false)}>"Refuse, and share nothing"</button>
      }
    </footer>
  </article>
}

table headline(review: Review) -> Str {
  :pending  => "This case goes to a supervisor"
  :approved => "A supervisor approved this match"
  :refused  => "A supervisor refused to share anything"
}

// Why it's a child's case, or none if that's only for a refusal on another inquiry.
fn own_reason(asked: Inquiry, person: Arrival) -> Text? {
  age = person.details.age else return "The register has no age for them, so they may be a child."
  if age.may_be_child() { return "The register gives their age as {age.label()}." }
  if asked.inquirer.is_child { return "The inquirer is under 18." }
  if asked.sought.age is some(said) and said.may_be_child() {
    return "The inquirer gave their age as {said.label()}."
  }

  if asked.refused_earlier.has(person.id) {
    return "A supervisor refused this match before it was undone."
  }

  if asked.found?.refused_on is not none { return none }
  "It was a child's case when it was reviewed."
}
