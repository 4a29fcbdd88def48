import ../rules/arrival { Arrival }
import ../rules/progress { Case, Stage }

pub view ChildBadge(person: Arrival) {
  if person.details.is_known_child() {
    <span class="badge child">"Child"</span>
  } else if person.may_be_child() {
    <span class="badge child">"May be a child"</span>
  }
}

pub view ChildsCaseBadge(case: Case) {
  if case.is_for_child() { <span class="badge child">"Child's case"</span> }
}

pub view StageBadge(stage: Stage) {
  <span class="badge stage" data-stage={stage}>{stage.label}</span>
}
