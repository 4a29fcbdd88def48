import ../rules/progress { Case }
import ./badges { ChildsCaseBadge, StageBadge }

// One inquiry in a list. All of the row is a link to it.
pub view CaseRow(case: Case) {
  asked = case.inquiry

  <li class="case-row" data-stage={case.stage}>
    <div>
      <span>
        <a href="/inquiries/{Int(asked.id)}">{asked.sought.name()}</a> " "
        <ChildsCaseBadge case={case}/>
      </span>
      <small>"Asked by {asked.inquirer.label()}"</small>
    </div>
    <p class="next"><StageBadge stage={case.stage}/> " " <small>{next_step(case)}</small></p>
  </li>
}

fn next_step(case: Case) -> Text {
  match case.stage {
    :slip_ready => "Hand it over"
    :needs_consent if case.inquiry.found?.consent is not none => "Moved, so ask again"
    :needs_consent => "Ask what we may say"
    :with_supervisor if case.inquiry.found?.review == :pending => "Waiting for approval"
    :with_supervisor => "Approved, and needs consent"
    :to_review => case.suggestions.size.with_noun("suggestion", "suggestions")
    :searching => "Nobody fits yet"
    :answered => "Slip handed over"
  }
}
