// A relief desk's register of shelter arrivals, and of the relatives who are looking for them.
import calls { CallError }
import widgets/dialog
import ./case/case_screen
import ./desk
import ./practice/flood
import ./rules/register { Register }
import ./rules/slip { Slip }
import ./screens/arrivals
import ./screens/families
import ./screens/home
import ./screens/inquiries
import ./screens/person
import ./screens/shell { Shell }
import ./screens/shelters
import ./screens/supervisor

// The page makes a match only after someone has said yes. The practice cases come with a few.
claim before desk.confirm_match(_, _) { dialog.confirm returned true }
claim never uses Register.confirm except [desk.confirm_match, flood.register]

// Every slip is the register's, and nothing but a slip's own text is ever copied.
claim never uses Slip.new except [Register.slip_for]

claim before Clipboard.write(text) {
  any Slip.plain_text returned words { words == text }
}

view NotFound(_error: CallError) at else in Shell {
  <title>"Not found"</title>
  <div class="empty">
    <h1>"There's nothing at this address"</h1>
    <a class="button" href="/">"Back to the desk"</a>
  </div>
}
