// A relief desk's register of shelter arrivals, and of the relatives who are looking for them.
import calls { CallError }
import widgets/dialog
import ./case/case_screen
import ./case/consent_step
import ./case/supervisor_step
import ./desk
import ./duplicates/compare_screen
import ./practice/flood
import ./rules/people { Role }
import ./rules/register { Register }
import ./rules/slip { Slip }
import ./screens/arrivals
import ./screens/families
import ./screens/home
import ./screens/inquiries
import ./screens/person
import ./screens/shell { Shell }
import ./screens/shelters
import ./screens/supervisor

// The page makes a match only after someone has said yes. The practice cases come with a few.
claim before desk.confirm_match(_, _) { dialog.confirm returned true }
claim never uses Register.confirm except [desk.confirm_match, flood.register]

// Nor does it give a matched person a different name without a yes.
claim before Register.correct_arrival(agreed: agreed) {
  agreed.is_empty() or dialog.confirm returned true
}

// Two records become one only after a yes.
claim before Register.merge() { dialog.confirm returned true }

// Whether this was the choice under "Working as" when the handler made its change.
spec fn is_chosen(role: Role) -> Bool {
  any desk.stamp_now returned stamp { stamp.by == role }
}

// The practice cases are a volunteer's work, whoever loads them.
spec fn is_chosen_or_practice(role: Role) -> Bool {
  is_chosen(role) or (role == :volunteer and flood.Flood.stamp called)
}

// Each change that depends on who makes it is put down to the role that's chosen.
claim before Register.review(stamp: stamp) { is_chosen(stamp.by) }
claim before Register.record_consent(consent: consent) { is_chosen_or_practice(consent.taken.by) }
claim before Register.correct_arrival(stamp: stamp) { is_chosen(stamp.by) }
claim before Register.correct_inquiry(stamp: stamp) { is_chosen(stamp.by) }
claim before Register.remove_arrival(by: by) { is_chosen(by) }
claim before Register.remove_inquiry(by: by) { is_chosen(by) }
claim before Register.merge(stamp: stamp) { is_chosen(stamp.by) }
claim before Register.tell_apart(by: by) { is_chosen(by) }
claim never uses desk.stamp_now except [desk.try_change]
claim never uses desk.work_as except [shell.RoleSwitch]

// An answer comes from the consent form, and an approval from the supervisor's step.
claim never uses Register.record_consent except [consent_step.Question, flood.register]
claim never uses Register.review except [supervisor_step.SupervisorStep]

// Starting over erases children's records too, whoever does it, so it takes a yes.
claim before desk.clear() { dialog.confirm returned true }
claim before desk.restart_practice() { dialog.confirm returned true }
claim never uses desk.start_with except [desk.clear, desk.restart_practice]
claim never uses Register.new except [desk.clear, flood.register]

// Only the register makes a slip, and nothing but a slip's own text is ever copied.
claim never uses Slip.new except [Register.slip_for]

claim before Clipboard.write(text) {
  any Slip.plain_text returned words { words == text }
}

view NotFound(_error: CallError) at else in Shell {
  <title>"Not found"</title>
  <div class="empty">
    <h1>"There's nothing at this address"</h1>
    <a class="button" href="/">"Back to the desk"</a>
  </div>
}
