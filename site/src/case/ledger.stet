// Shows an inquiry and an arrival side by side, with a thread between each pair of details.
import icons { Icon }
import ../desk
import ../parts/badges { ChildBadge }
import ../parts/facts { Known }
import ../rules/clues { Clue, Verdict }
import ../rules/inquiry { Inquiry }
import ../rules/matching { Suggestion }

pub view Ledger(asked: Inquiry, suggestion: Suggestion) {
  sought = asked.sought
  person = suggestion.person
  found = person.details
  weighed = suggestion.comparison
  (given, family) = if weighed.is_swapped {
    (found.family_name, found.given_name)
  } else {
    (found.given_name, found.family_name)
  }

  <div class="ledger">
    <div class="sides">
      <p><span class="eyebrow">"The inquirer said"</span> " " <strong>{sought.name()}</strong></p>
      <p>
        <span class="eyebrow">"The register says"</span>
        " "
        <strong>{found.name()} " " <ChildBadge person={person}/></strong>
      </p>
    </div>
    if weighed.is_swapped {
      <p class="swapped">
        <Icon name={icons.arrow_left_right}/>
        "The register has the names the other way round, so they're compared crosswise."
      </p>
    }
    <ul>
      <Pair
        topic="Given name"
        clue={weighed.given_name}
        said={sought.given_name}
        recorded={given}
        recorded_as={if weighed.is_swapped { "Entered as family name" } else { "" }}
      />
      <Pair
        topic="Family name"
        clue={weighed.family_name}
        said={sought.family_name}
        recorded={family}
        recorded_as={if weighed.is_swapped { "Entered as given name" } else { "" }}
      />
      <Pair
        topic="Age"
        clue={weighed.age}
        said={sought.age?.label() else ""}
        recorded={found.age?.label() else ""}
      />
      <Pair
        topic="Gender"
        clue={weighed.gender}
        said={sought.gender?.label else ""}
        recorded={found.gender?.label else ""}
      />
      <Pair
        topic="Home district"
        clue={weighed.home}
        said={sought.home?.label else ""}
        recorded={found.home?.label else ""}
      />
      <Pair
        topic="Companions"
        clue={weighed.companions}
        said={sought.companions.join(", ")}
        recorded={matching.companions_of(desk.register, person).join(", ")}
      />
      if weighed.family.supports() {
        <li class="family-tie" data-verdict={weighed.family.verdict}>
          <Icon name={icons.users}/>
          {weighed.family.note}
        </li>
      }
      <li class="pair description" data-verdict="unknown">
        <Side topic="Description" value={sought.description}/>
        <div class="thread"><span class="knot"><Icon name={icons.eye}/>"Your call"</span></div>
        <Side topic="Description" value={found.description}/>
      </li>
    </ul>
  </div>
}

view Pair(topic: Str, clue: Clue, said: Str, recorded: Str, recorded_as: Str = "") {
  <li class="pair" data-verdict={clue.verdict}>
    <Side topic={topic} value={said}/>
    <div class="thread">
      <span class="knot"><Icon name={icon_for(clue.verdict)}/>{clue.verdict.label}</span>
      if clue.verdict != :agrees { <small>{clue.note}</small> }
    </div>
    <Side topic={if recorded_as.is_empty() { topic } else { recorded_as }} value={recorded}/>
  </li>
}

view Side(topic: Str, value: Str) {
  <div class="detail">
    <small>{topic}</small> " " <span class="value"><Known value={value}/></span>
  </div>
}

fn icon_for(verdict: Verdict) -> icons.Drawing {
  match verdict {
    :agrees => icons.check
    :close => icons.equal_approximately
    :conflicts => icons.x
    :unknown => icons.minus
  }
}
