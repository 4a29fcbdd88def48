// A relief desk's register of shelter arrivals, and of the relatives who are looking for them.
import calls { CallError }
import ./case/case_screen
import ./screens/arrivals
import ./screens/families
import ./screens/inquiries
import ./screens/person
import ./screens/shell { Shell }

view NotFound(_error: CallError) at else in Shell {
  <title>"Not found"</title>
  <div class="empty">
    <h1>"There's nothing at this address"</h1>
    <a class="button" href="/">"Back to the desk"</a>
  </div>
}
