// Why the register turned a change away. Most arise when another tab got there first.
pub table TurnedAway | message: Str {
  no_such_record     | "That record has been removed."
  already_matched    | "This inquiry already has a confirmed match. Undo that first."
  not_matched        | "This inquiry has no confirmed match now."
  person_matched     | "An inquiry is matched to this person. Undo that match first."
  needs_supervisor   | "This is a child's case, so only a supervisor can do that."
  was_refused        | "A supervisor refused a match here, so only a supervisor can remove it."
  person_refused     | "A supervisor refused a match with this person, so only a supervisor can remove them."
  inquirer_refused   | "A supervisor refused a match here, so only a supervisor can change who is asking."
  needs_approval     | "A supervisor has to approve this match first."
  out_of_date        | "The case changed while you were working on it. Please look again."
  changed_meanwhile  | "That record has changed since you began. Please look at it again."
  needs_choice       | "Choose what to keep wherever the two records differ."
  same_shelter       | "They are already at that shelter."
}
