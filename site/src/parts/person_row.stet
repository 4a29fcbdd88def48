import avatar { Avatar }
import ../rules/arrival { Arrival }
import ./badges { ChildBadge }

// A row of a staff list, with the person's shelter under their name.
pub view PersonRow(person: Arrival, children: view()) {
  <li>
    <Avatar name={person.details.name()}/>
    <div>
      <span>
        <a href="/arrivals/{Int(person.id)}">{person.details.name()}</a>
        " "
        <ChildBadge person={person}/>
      </span>
      <small>{person.stay.shelter.label}</small>
    </div>
    children()
  </li>
}
