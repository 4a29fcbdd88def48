// The first screen: how the search stands, and what to do next.
import icons { Icon }
import ../desk
import ../forms/arrival_form { NewArrival }
import ../forms/inquiry_form { NewInquiry }
import ../parts/case_row { CaseRow }
import ../practice/exercises { Exercise }
import ./shell { Shell }

view Home() at "/" in Shell {
  live waiting = desk.cases
    .filter(case => case.stage != :answered)
    .sorted_by(case => (Int(case.stage), case.inquiry.opened_at.ms()))

  <title>"Family Reunification Desk"</title>
  <Banner/>
  <div class="panels">
    <article class="card stack queue">
      <h2>"Waiting for an answer"</h2>
      if desk.cases.is_empty() {
        <p class="empty">
          "Nobody has asked yet. Register the arrivals, and take an inquiry when a relative comes."
        </p>
      } else if @waiting.is_empty() {
        <p class="empty">"Everyone who asked has had an answer."</p>
      }
      <ul class="list">
        for case in @waiting key case.inquiry.id { <CaseRow case={case}/> }
      </ul>
    </article>
    if desk.has_practice_cases { <Exercises/> }
  </div>
}

view Banner() {
  var is_taking = false
  var is_registering = false

  live open_count = desk.cases.count(case => case.inquiry.is_open())

  <div class="banner">
    <div class="stack welcome">
      <p class="eyebrow">"Alder Valley flood · a practice desk with invented names"</p>
      <h1>"Who are you looking for?"</h1>
      <p>"The desk suggests who it might be. You confirm it. They decide what is shared."</p>
      <div class="row">
        <button class="primary" on.click={@is_taking = true}>
          <Icon name={icons.user_search}/>"Take an inquiry"
        </button>
        <button on.click={@is_registering = true}>
          <Icon name={icons.user_plus}/>"Register an arrival"
        </button>
      </div>
    </div>
    <dl class="figures">
      <div><dt>"In shelters"</dt><dd>"{desk.people.size}"</dd></div>
      <div><dt>"Open inquiries"</dt><dd>"{@open_count}"</dd></div>
      <div><dt>"Matched"</dt><dd>"{desk.cases.size - @open_count}"</dd></div>
    </dl>
    <Water/>
  </div>
  if @is_taking { <NewInquiry on.close={@is_taking = false}/> }
  if @is_registering { <NewArrival on.close={@is_registering = false}/> }
}

view Water() {
  <svg class="water" viewBox="0 0 1200 120" preserveAspectRatio="none" aria-hidden="true">
    <path d="M0 95C200 70 330 110 560 80S900 10 1200 25V120H0Z"/>
    <path d="M0 108C260 90 420 120 680 92S1000 50 1200 66V120H0Z"/>
    <path d="M0 118C300 108 560 122 800 106S1080 88 1200 96V120H0Z"/>
  </svg>
}

view Exercises() {
  live done = Exercise.all.filter(exercise => exercise.is_done(desk.register))

  <article class="card stack exercises">
    <header class="spread">
      <h2>"Practice shift"</h2>
      <span class="muted">"{@done.size} of {Exercise.all.size} done"</span>
    </header>
    if @done.size == Exercise.all.size {
      <p class="alert success">
        "That's the whole shift. Try inventing some harder cases of your own."
      </p>
    }
    <ol>
      for i, exercise in Exercise.all key exercise {
        <li class.done={@done.has(exercise)}>
          <span class="mark">
            if @done.has(exercise) {
              <Icon name={icons.check}/> <span class="sr-only">"Done"</span>
            } else {
              "{i + 1}"
            }
          </span>
          <div>
            <a href="/inquiries/{exercise.inquiry_number}">{exercise.title}</a>
            <small>{exercise.task}</small>
          </div>
        </li>
      }
    </ol>
  </article>
}
