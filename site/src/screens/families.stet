// The family groups, and which of them the flood has split.
import icons { Icon }
import ../desk
import ../forms/transfer_form { TransferForm }
import ../parts/person_row { PersonRow }
import ../rules/families { Family }
import ./shell { Shell }

view Families() at "/families" in Shell {
  live groups = families.groups(desk.register).sorted_by(family => family.shelters().size == 1)

  <title>"Families"</title>
  <header>
    <hgroup>
      <h1>"Families"</h1>
      <p>"Confirming one member is a lead to the rest. To change a group, open anyone's record."</p>
    </hgroup>
  </header>
  if @groups.is_empty() {
    <p class="empty">
      "There are no family groups yet. Open an arrival's record to link them to a relative."
    </p>
  }
  <div class="cards">
    for family in @groups { <FamilyCard family={family}/> }
  </div>
}

view FamilyCard(family: Family) {
  var is_moving = false

  live shelter_count = family.shelters().size

  <article class="card stack family">
    <header class="spread">
      <h2>{family.title()}</h2>
      if @shelter_count == 1 {
        <span class="badge success">"Together"</span>
      } else {
        <span class="badge warning">"In {@shelter_count} shelters"</span>
      }
    </header>
    <ul class="list">
      for member in family.members { <PersonRow person={member}/> }
    </ul>
    <footer>
      <button aria-label="Transfer the {family.title()}" on.click={@is_moving = true}>
        <Icon name={icons.bus}/>
        if @shelter_count == 1 { "Transfer" } else { "Bring together" }
      </button>
    </footer>
    if @is_moving {
      <TransferForm people={family.members} on.close={@is_moving = false}/>
    }
  </article>
}
