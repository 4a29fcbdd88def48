import ../rules/people { Details }

// What's recorded about a person, with the gaps shown as gaps.
pub view Facts(details: Details) {
  <dl class="facts">
    <Fact label="Age" value={details.age?.label() else ""}/>
    <Fact label="Gender" value={details.gender?.label else ""}/>
    <Fact label="Home district" value={details.home?.label else ""}/>
    <Fact label="Last seen with" value={details.companions.join(", ")}/>
    <Fact label="Description" value={details.description}/>
  </dl>
}

view Fact(label: Str, value: Str) {
  <div>
    <dt>{label}</dt>
    <dd><Known value={value}/></dd>
  </div>
}

pub view Known(value: Str) {
  if value.is_blank() { <span class="gap">"Not known"</span> } else { <bdi>{value}</bdi> }
}
