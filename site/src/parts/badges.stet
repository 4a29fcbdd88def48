import ../rules/arrival { Arrival }
import ../rules/comparison { Comparison }
import ../rules/progress { Case, Stage }

pub view ChildBadge(person: Arrival) {
  if person.details.is_known_child() {
    <span class="badge child">"Child"</span>
  } else if person.may_be_child() {
    <span class="badge child">"May be a child"</span>
  }
}

pub view ChildsCaseBadge(case: Case) {
  if case.is_for_child() { <span class="badge child">"Child's case"</span> }
}

pub view StageBadge(stage: Stage) {
  <span class="badge stage" data-stage={stage}>{stage.label}</span>
}

pub view StrengthBadge(comparison: Comparison) {
  strength = comparison.strength()

  if comparison.is_worth_suggesting() {
    <span
      class="badge strength"
      class.success={strength == :strong}
      class.warning={strength == :possible}
    >
      {strength.label}
    </span>
  } else {
    <span class="badge strength">"Not suggested"</span>
  }
}
