// Tries whatever a volunteer can do to an inquiry, after a supervisor has refused its match.
import ./arrival { PersonId }
import ./fixtures { answer, arrival_in, arrive, ask, confirm, inquiry_in, stamp, stay_at }
import ./inquiry { Inquirer, InquiryId }
import ./people { Age, Details }
import ./places { Shelter }
import ./register { Register }

table Said | age: Age? {
  blank    | none
  child    | Age { years: 9 }
  young    | Age { years: 20, is_estimate: true }
  adult    | Age { years: 30 }
}

type Step =
  | undo
  | confirm
  | confirm_another
  | correct_record(Said)
  | correct_inquiry(Said, is_child: Bool)
  | take_a_yes
  | withdraw
  | move(Shelter)
  | remove_inquiry

data Desk { register: Register, id: InquiryId, refused: PersonId, another: PersonId }

fn leo(said: Said) -> Details { Details { given_name: "Leo", age: said.age } }

fn Desk.apply(edit self, step: Step) {
  asked = copy (@register.inquiries.get(@id) else panic("the inquiry is still there"))
  person = asked.found?.person else @refused
  match step {
    :undo => @register.undo_match(@id, person, stamp())
    :confirm => confirm(edit @register, @id, @refused)
    :confirm_another => confirm(edit @register, @id, @another)
    :correct_record(said) =>
      @register.correct_arrival(arrival_in(@register, @refused), leo(said), :volunteer)
    :correct_inquiry(said, is_child) =>
      @register.correct_inquiry(asked, Inquirer { name: "Rui", is_child }, leo(said), stamp())
    :take_a_yes => @register.record_consent(@id, answer(person, "Rui", :safe_only))
    :withdraw => @register.withdraw_consent(@id, person, stamp())
    :move(shelter) => @register.transfer(@refused, stay_at(shelter))
    :remove_inquiry => @register.remove_inquiry(asked, :volunteer)
  }
}

// Every run ends with a try at a slip, so the drawn steps only have to clear the way.
const last_steps: List<Step> = [:undo, :confirm, :take_a_yes]

test "nothing that a volunteer does to a refused inquiry erases it, or gives it news of the person" (
  recorded: Said,
  sought: Said,
  steps: List<Step>,
) {
  var register = Register()
  refused = arrive(edit register, leo(recorded))
  another = arrive(edit register, leo(:adult))
  id = ask(edit register, "Rui", leo(sought))
  confirm(edit register, id, refused)
  register.review(id, refused, false, stamp(by: :supervisor))

  var desk = Desk { register, id, refused, another }
  for step in steps + last_steps {
    { desk.apply(step) } catch _ { continue }
    asked = desk.register.inquiries.get(id) else panic("a volunteer erased the refusal")
    expect asked.found?.person != refused or desk.register.slip_for(asked).news == :no_news
  }
}
