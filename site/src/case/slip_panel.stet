// The slip, which is all that the inquirer is ever given.
import icons { Icon }
import widgets/toasts
import ../desk
import ../rules/progress { Case }
import ../rules/slip { Slip }

pub view SlipPanel(case: Case) {
  live slip = desk.register.slip_for(case.inquiry)
  live is_outdated = case.inquiry.found?.told is some(told) and told != @slip.news

  fn hand_over() {
    (id, person, seen) = (case.inquiry.id, case.person?.id else return, copy @slip)
    if desk.change((edit register, stamp) => register.hand_over(id, person, seen, stamp)) {
      toasts.show("Slip handed over.", kind: :success)
    }
  }

  <div class="stack slip-panel" tabindex="-1">
    <h2 class="eyebrow">"What the inquirer may be told"</h2>
    <Paper key={@slip.plain_text()} slip={@slip}/>
    if @is_outdated {
      <p class="alert warning">"The last slip that {@slip.to} was given is out of date."</p>
    }
    <div class="row">
      if case.stage == :slip_ready {
        <button class="primary" on.click={hand_over()}>"Mark as handed over"</button>
      }
      <button class="ghost" on.click={Window.print()}><Icon name={icons.printer}/>"Print"</button>
      <button class="ghost" on.click={copy_text(@slip)}>
        <Icon name={icons.copy_icon}/>"Copy"
      </button>
    </div>
  </div>
}

// This is given only the slip, so that it has nothing else to let out.
view Paper(slip: Slip) {
  <div class="slip" class.good-news={slip.news != :no_news}>
    <p class="letterhead">
      <span>"Family Reunification Desk"</span> " " <span>{slip.reference}</span>
    </p>
    <p class="addressee">"For {slip.to}"</p>
    <p class="headline">{slip.headline()}</p>
    <p>{slip.detail()}</p>
    if slip.warning() is some(warning) { <p class="earlier-address">{warning}</p> }
    if slip.message() is some(message) { <blockquote>"“{message}”"</blockquote> }
    <p class="small-print">"Practice slip. The people and places are invented."</p>
  </div>
}

action copy_text(slip: Slip) {
  skip if running

  if await Clipboard.write(slip.plain_text()) {
    toasts.show("The slip's text is copied.")
  } else {
    toasts.show("This browser wouldn't copy it.", kind: :error)
  }
}
