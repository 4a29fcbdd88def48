// Shows an arrival beside an inquiry or another arrival, with a thread between each pair of
// details.
import icons { Icon }
import locale
import ../desk
import ../parts/badges { ChildBadge }
import ../parts/facts { Known }
import ../rules/arrival { Arrival }
import ../rules/clues { Clue, Verdict }
import ../rules/comparison { Comparison }
import ../rules/inquiry { Inquiry }
import ../rules/matching { Suggestion }
import ../rules/people { Details }

pub view Ledger(asked: Inquiry, suggestion: Suggestion) {
  person = suggestion.person

  <div class="ledger">
    <div class="sides">
      <p>
        <span class="eyebrow">"The inquirer said"</span> " " <strong>{asked.sought.name()}</strong>
      </p>
      <Heading label="The register says" person={person}/>
    </div>
    <Rows
      sought={asked.sought}
      found={with_family(person)}
      weighed={suggestion.comparison}
      if_swapped="The register has the names the other way round, so they're compared crosswise."
    />
  </div>
}

pub view RecordsLedger(first: Arrival, second: Arrival) {
  <div class="ledger">
    <div class="sides">
      <Heading label={first.reference()} person={first}/>
      <Heading label={second.reference()} person={second}/>
    </div>
    <Rows
      sought={with_family(first)}
      found={with_family(second)}
      weighed={matching.weigh_records(desk.register, first, second)}
      if_swapped="{second.reference()} has the names the other way round, so they're compared crosswise."
    >
      <Unscored topic="Shelter" left={whereabouts(first)} right={whereabouts(second)}/>
    </Rows>
  </div>
}

fn whereabouts(person: Arrival) -> Text {
  "{person.stay.shelter.label}, from {locale.date_time(person.stay.since)}"
}

fn with_family(person: Arrival) -> Details {
  Details { ..person.details, companions: matching.companions_of(desk.register, person) }
}

view Heading(label: Str, person: Arrival) {
  <p>
    <span class="eyebrow">{label}</span>
    " "
    <strong>{person.details.name()} " " <ChildBadge person={person}/></strong>
  </p>
}

view Rows(sought: Details, found: Details, weighed: Comparison, if_swapped: Str, children: view()) {
  (given, family) = if weighed.is_swapped {
    (found.family_name, found.given_name)
  } else {
    (found.given_name, found.family_name)
  }

  if weighed.is_swapped {
    <p class="swapped"><Icon name={icons.arrow_left_right}/>{if_swapped}</p>
  }
  <ul>
    <Pair
      topic="Given name"
      clue={weighed.given_name}
      said={sought.given_name}
      recorded={given}
      recorded_as={if weighed.is_swapped { "Entered as family name" } else { "" }}
    />
    <Pair
      topic="Family name"
      clue={weighed.family_name}
      said={sought.family_name}
      recorded={family}
      recorded_as={if weighed.is_swapped { "Entered as given name" } else { "" }}
    />
    <Pair
      topic="Age"
      clue={weighed.age}
      said={sought.age?.label() else ""}
      recorded={found.age?.label() else ""}
    />
    <Pair
      topic="Gender"
      clue={weighed.gender}
      said={sought.gender?.label else ""}
      recorded={found.gender?.label else ""}
    />
    <Pair
      topic="Home district"
      clue={weighed.home}
      said={sought.home?.label else ""}
      recorded={found.home?.label else ""}
    />
    <Pair
      topic="Companions"
      clue={weighed.companions}
      said={sought.companions.join(", ")}
      recorded={found.companions.join(", ")}
    />
    if weighed.family.supports() {
      <li class="family-tie" data-verdict={weighed.family.verdict}>
        <Icon name={icons.users}/>
        {weighed.family.note}
      </li>
    }
    <Unscored topic="Description" left={sought.description} right={found.description}/>
    children()
  </ul>
}

view Unscored(topic: Str, left: Str, right: Str) {
  <li class="pair description" data-verdict="unknown">
    <Side topic={topic} value={left}/>
    <div class="thread"><span class="knot"><Icon name={icons.eye}/>"Your call"</span></div>
    <Side topic={topic} value={right}/>
  </li>
}

view Pair(topic: Str, clue: Clue, said: Str, recorded: Str, recorded_as: Str = "") {
  <li class="pair" data-verdict={clue.verdict}>
    <Side topic={topic} value={said}/>
    <div class="thread">
      <span class="knot"><Icon name={icon_for(clue.verdict)}/>{clue.verdict.label}</span>
      if clue.verdict != :agrees { <small>{clue.note}</small> }
    </div>
    <Side topic={if recorded_as.is_empty() { topic } else { recorded_as }} value={recorded}/>
  </li>
}

view Side(topic: Str, value: Str) {
  <div class="detail">
    <small>{topic}</small> " " <span class="value"><Known value={value}/></span>
  </div>
}

fn icon_for(verdict: Verdict) -> icons.Drawing {
  match verdict {
    :agrees => icons.check
    :close => icons.equal_approximately
    :conflicts => icons.x
    :unknown => icons.minus
  }
}
