// Asks the person who was found what this inquirer may be told.
import icons { Icon }
import widgets/relative_time { RelativeTime }
import widgets/toasts
import ../desk
import ../rules/arrival { Arrival }
import ../rules/inquiry { Consent, Inquiry, Phrase, Sharing, is_childs_case }
import ../rules/progress
import ../rules/slip

pub view ConsentStep(asked: Inquiry, person: Arrival) {
  live may_ask = desk.role == :supervisor or not is_childs_case(asked, person)

  if not progress.needs_asking(asked, person) { return }
  if @may_ask {
    // The key clears a half-filled form if the person or their stay changes under it.
    <Question
      key={"{Int(asked.id)} {Int(person.id)} {person.stay_number()}"}
      asked={asked}
      person={person}
    />
  } else {
    <p class="alert">"In a child's case, a supervisor asks for the consent too."</p>
  }
}

table Choice | label: Str                     | hint: Str {
  location   | "Say that I'm safe, and where" | "The slip names this shelter. After a transfer, we ask again."
  safe_only  | "Say only that I'm safe"       | "The slip names no place."
  nothing    | "Say nothing"                  | "The slip reads just as if they hadn't been found."
}

view Question(asked: Inquiry, person: Arrival) {
  var choice: Choice? = none
  var phrases = List<Phrase>()
  var shows_shelter = false

  fn set_phrase(phrase: Phrase, is_on: Bool) {
    @phrases = Phrase.all.filter(it => if it == phrase { is_on } else { @phrases.has(it) })
  }

  fn save() {
    sharing: Sharing = match @choice else return {
      :location => :location(person.stay.shelter)
      :safe_only => :safe_only
      :nothing => :nothing
    }

    message = if sharing == :nothing { [] } else { copy @phrases }
    (id, person_id, inquirer) = (asked.id, person.id, copy asked.inquirer)
    stay_number = person.stay_number()
    desk.change((edit register, taken) => {
      consent = Consent { person: person_id, inquirer, sharing, message, taken, stay_number }
      register.record_consent(id, consent)
    })
  }

  <form class="card consent" on.submit={save()}>
    <h2>"Ask {person.details.name()} for consent"</h2>
    <p class="muted">
      "Speak to them out of the inquirer's hearing"
      if person.may_be_child() { ", with the adult who is looking after them" }
      ". "
      <button type="button" class="link" on.click={@shows_shelter = not @shows_shelter}>
        if @shows_shelter {
          "Call {person.stay.shelter.label}"
        } else {
          "Show which shelter to call"
        }
      </button>
    </p>
    <blockquote>"“{script(asked)}”"</blockquote>
    <fieldset class="choices">
      <legend class="sr-only">"Their answer"</legend>
      for option in Choice.all {
        <label>
          <input
            type="radio"
            name="sharing"
            aria-label={option.label}
            checked={@choice == option}
            on.change={@choice = option}
          />
          <span><strong>{option.label}</strong> " " <small>{option.hint}</small></span>
        </label>
      }
    </fieldset>
    if @choice is some(:location | :safe_only) {
      <fieldset class="phrases">
        <legend>"Their message, if they'd like to send one"</legend>
        for phrase in Phrase.all {
          <label>
            <input
              type="checkbox"
              checked={@phrases.has(phrase)}
              on.change={set_phrase(phrase, checked)}
            />
            {phrase.words}
          </label>
        }
      </fieldset>
    }
    <footer>
      <button class="primary" disabled={@choice is none}>"Record their answer"</button>
    </footer>
  </form>
}

fn script(asked: Inquiry) -> Text {
  inquirer = asked.inquirer
  who = if inquirer.relation.is_empty() {
    "{inquirer.name}"
  } else {
    "{inquirer.name}, who says that they're your {inquirer.relation},"
  }

  "{who} is asking about you. What may we tell them? It's fine to say no."
}

// An answer that's on hold is shown too. It can come back into force, so it has to be withdrawable.
pub view Answer(asked: Inquiry, person: Arrival, consent: Consent) {
  live is_for_another_stay = progress.has_yes_for_another_stay(asked, person)

  fn withdraw() {
    (id, person_id) = (asked.id, person.id)
    if desk.change((edit register, stamp) => register.withdraw_consent(id, person_id, stamp)) {
      toasts.show("The answer is withdrawn, and the slip has no news until they give another.")
    }
  }

  <article class="card stack answer">
    <header class="spread">
      <div>
        <h2>{headline(consent.sharing, @is_for_another_stay)}</h2>
        <p class="muted">
          "For {consent.inquirer.name} only · heard by a {consent.taken.by.name} "
          <RelativeTime at={consent.taken.at} is_past={true}/>
        </p>
      </div>
      <button on.click={withdraw()}><Icon name={icons.shield_off}/>"Withdraw answer"</button>
    </header>
    if slip.valid_consent(asked, person) is none {
      <p class="alert warning">
        "This answer is on hold while the case is a child's, and the slip has no news."
      </p>
    } else if @is_for_another_stay {
      <p class="alert warning">
        "Their yes was for an earlier stay, so the slip names no shelter until they agree again."
      </p>
    }
  </article>
}

fn headline(sharing: Sharing, is_for_another_stay: Bool) -> Str {
  match sharing {
    :location(_) if is_for_another_stay => "They have moved since they agreed"
    :location(_) => "They agreed to share where they are"
    :safe_only => "They agreed to say only that they're safe"
    :nothing => "They asked that nothing be shared"
  }
}
