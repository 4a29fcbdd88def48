// What a confirmed match means for the inquiries about the rest of that person's family.
import avatar { Avatar }
import ../desk
import ../parts/badges { ChildBadge }
import ../rules/arrival { PersonId }
import ../rules/inquiry { Inquiry }
import ../rules/matching { Lead, Rechecked }

pub view RecheckStep(asked: Inquiry) {
  live rechecked = matching.recheck(desk.register, asked)

  <article class="card stack recheck">
    <div>
      <h2>"The rest of the family, rechecked"</h2>
      <p class="muted">
        if @rechecked.is_empty() {
          "They have no family group on the register, so there's nobody to recheck."
        } else {
          "For staff only. Each of them needs a confirmation and a consent of their own."
        }
      </p>
    </div>
    if not @rechecked.is_empty() {
      <ul class="list">
        for it in @rechecked key it.relative.id { <Relative rechecked={it}/> }
      </ul>
    }
  </article>
}

view Relative(rechecked: Rechecked) {
  relative = rechecked.relative

  <li>
    <Avatar name={relative.details.name()}/>
    <div>
      <span><strong>{relative.details.name()}</strong> " " <ChildBadge person={relative}/></span>
      for lead in rechecked.leads key lead.inquiry.id {
        <Finding asked={lead.inquiry} relative={relative.id}><LeadBadge lead={lead}/></Finding>
      }
      for other in rechecked.matched {
        <Finding asked={other} relative={relative.id}>
          <span class="badge">"Already confirmed"</span>
        </Finding>
      }
      if rechecked.leads.is_empty() and rechecked.matched.is_empty() {
        <p class="finding muted">"No open inquiry fits them."</p>
      }
    </div>
  </li>
}

// `children` is the badge to show, unless that inquirer stands refused about the relative.
view Finding(asked: Inquiry, relative: PersonId, children: view()) {
  <p class="finding">
    <a href="/inquiries/{Int(asked.id)}">
      "{asked.inquirer.name} is looking for {asked.sought.name()}"
    </a>
    " "
    if desk.register.has_refusal_and_no_approval(asked, relative) {
      <span class="badge danger">"Refused"</span>
    } else {
      children()
    }
  </p>
}

view LeadBadge(lead: Lead) {
  match lead.before {
    none => <span class="badge success">"New lead"</span>
    some(before) if before != lead.now => <span class="badge success">
      "{before.label} → {lead.now.label}"
    </span>
    some(_) => <span class="badge">{lead.now.label}</span>
  }
}
