import ../rules/arrival { Arrival }

pub view ChildBadge(person: Arrival) {
  if person.details.is_known_child() {
    <span class="badge child">"Child"</span>
  } else if person.may_be_child() {
    <span class="badge child">"May be a child"</span>
  }
}
