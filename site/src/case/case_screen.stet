// One inquiry, from the first suggestion to the slip.
import icons { Icon }
import router
import widgets/dialog
import ../desk
import ../forms/inquiry_form { CorrectInquiry, NewInquiry }
import ../parts/badges { ChildsCaseBadge, StageBadge }
import ../practice/exercises { Exercise }
import ../rules/inquiry { Inquirer, Inquiry }
import ../rules/progress { Case }
import ../screens/shell { Shell }
import ./consent_step { Answer, ConsentStep }
import ./history { History }
import ./match_step { MatchStep }
import ./recheck_step { RecheckStep }
import ./slip_panel { SlipPanel }
import ./suggestions_step { SuggestionsStep }
import ./supervisor_step { SupervisorStep }

view CaseScreen(id: Int) at "/inquiries/{id}" in Shell {
  if desk.cases.first_where(it => Int(it.inquiry.id) == id) is some(case) {
    <title>"Looking for {case.inquiry.sought.name()}"</title>
    <Heading key={id} case={case}/>
    if desk.has_practice_cases { <PracticeHint id={id}/> }
    <div class="case">
      <div class="stack steps" tabindex="-1">
        // The key clears whatever was ticked for one inquirer, if the case becomes another's.
        <Steps key={(id, case.inquiry.inquirer)} case={case}/>
      </div>
      <aside class="stack">
        <SlipPanel case={case}/>
        <History asked={case.inquiry}/>
      </aside>
    </div>
  } else {
    <title>"No such inquiry"</title>
    <div class="empty">
      <h1>"No inquiry has this number"</h1>
      <a class="button" href="/inquiries">"See all inquiries"</a>
    </div>
  }
}

view PracticeHint(id: Int) {
  exercise = Exercise.all.first_where(it => it.inquiry_number == id) else return

  <p class="hint">
    if exercise.is_done(desk.register) {
      <Icon name={icons.circle_check}/>
      <span>
        <strong>"{exercise.title}: done. "</strong><a href="/">"Back to the practice shift"</a>
      </span>
    } else {
      <Icon name={icons.graduation_cap}/>
      <span><strong>"{exercise.title}. "</strong>{exercise.task}</span>
    }
  </p>
}

view Steps(case: Case) {
  asked = case.inquiry

  if asked.is_open() { <SuggestionsStep case={case}/> }

  (some(found), some(person)) = (asked.found, case.person) else return

  needs_approval = found.review == :refused or (case.is_for_child() and found.review == :pending)

  <MatchStep asked={asked} person={person}/>
  for (relative, cause) in desk.register.refusals_in_family(asked.inquirer, person)
      key (relative.id, cause) {
    <p class="alert danger family-refusal">
      "A supervisor refused this inquirer on {cause.reference()}, about {relative.details.name()}. Speak to a supervisor before sharing anything."
    </p>
  }
  if case.is_for_child() or needs_approval {
    <SupervisorStep key={person.id} asked={asked} person={person} review={found.review}/>
  }
  if found.consent is some(consent) {
    <Answer asked={asked} person={person} consent={consent}/>
  }
  if not needs_approval { <ConsentStep asked={asked} person={person}/> }
  if found.review != :refused { <RecheckStep asked={asked}/> }
}

view Heading(case: Case) {
  var is_correcting = false
  var is_asking_again = false

  live asked = case.inquiry

  <header>
    <hgroup>
      <p class="eyebrow">
        "Inquiry {@asked.reference()} "
        <StageBadge stage={case.stage}/>
        " "
        <ChildsCaseBadge case={case}/>
      </p>
      <h1>"Looking for {@asked.sought.name()}"</h1>
      <p>
        "Asked by {@asked.inquirer.label()}"
        if @asked.inquirer.is_child { " · under 18" }
        if not @asked.inquirer.contact.is_empty() { " · {@asked.inquirer.contact}" }
      </p>
    </hgroup>
    <div class="row">
      <button class="ghost small" on.click={@is_asking_again = true}>
        <Icon name={icons.plus}/>"Ask for someone else"
      </button>
      if @asked.is_open() {
        <button class="ghost small" on.click={@is_correcting = true}>
          <Icon name={icons.pencil}/>"Correct"
        </button>
        <button class="ghost small" on.click={remove(@asked)}>
          <Icon name={icons.trash_2}/>"Remove"
        </button>
      }
    </div>
  </header>
  if @is_correcting {
    <CorrectInquiry key={@asked.id} asked={@asked} on.close={@is_correcting = false}/>
  }
  if @is_asking_again {
    <NewInquiry
      inquirer={Inquirer { ..@asked.inquirer, relation: "" }}
      on.close={@is_asking_again = false}
    />
  }
}

action remove(asked: Inquiry) {
  skip if running

  is_sure = await dialog.confirm(
    "Remove the inquiry about {asked.sought.name()}?",
    detail: "The desk will stop looking, and the inquiry's history will be erased.",
    accept: "Remove the inquiry",
    is_destructive: true,
  )
  if is_sure and desk.change((edit register, stamp) => register.remove_inquiry(asked, stamp.by)) {
    router.replace("/inquiries")
  }
}
