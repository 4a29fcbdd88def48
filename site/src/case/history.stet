// What has been done about an inquiry. It names no shelter, since an inquirer may see the screen.
import widgets/relative_time { RelativeTime }
import ../desk
import ../rules/arrival { PersonId }
import ../rules/inquiry { Entry, Inquiry }

pub view History(asked: Inquiry) {
  <div class="stack history">
    <h2 class="eyebrow">"History"</h2>
    <ol class="timeline">
      for i, entry in asked.history.reversed() key i {
        <li>
          <span>{describe(entry)}</span>
          <small>
            "{entry.stamp.by.label} · " <RelativeTime at={entry.stamp.at} is_past={true}/>
          </small>
        </li>
      }
    </ol>
  </div>
}

fn describe(entry: Entry) -> Text {
  match entry.event {
    :opened => "Inquiry taken"
    :corrected => "Details corrected"
    :ruled_out(person) => "Ruled out {name_in(entry, person)}"
    :confirmed(person) => "Confirmed {name_in(entry, person)}"
    :undone(person) => "Undid the match with {name_in(entry, person)}"
    :renamed(from, to) => "Name corrected from {from} to {to}"
    :merged(kept, gone) => "Records {kept.reference()} and {gone.reference()} merged"
    :approved => "Approved by a supervisor"
    :refused => "Refused by a supervisor"
    :answered(:location(_)) => "Agreed to share their location"
    :answered(:safe_only) => "Agreed to say only that they're safe"
    :answered(:nothing) => "Asked that nothing be shared"
    :consent_withdrawn => "Answer withdrawn"
    :withdrawn_because_of(cause) => "Answer withdrawn, because of {cause.reference()}"
    :withdrawn_by_merge => "Answer withdrawn, because of the merge"
    :handed_over(:no_news) => "Slip handed over, with no news"
    :handed_over(:safe(_)) => "Slip handed over, with no location"
    :handed_over(:located(_, _)) => "Slip handed over, with a location"
  }
}

fn name_in(entry: Entry, person: PersonId) -> Text {
  if desk.register.record_for(person) is not none and entry.name is some(name) { return name }
  "a record that was later removed"
}
