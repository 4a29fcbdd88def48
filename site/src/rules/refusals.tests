// Tries whatever a volunteer can do to an inquirer's inquiries, before and after a supervisor has
// refused one of their matches.
import ./arrival { PersonId }
import ./fixtures { answer, arrival_in, arrive, ask, confirm, inquiry_in, stamp, stay_at }
import ./inquiry { Inquirer, InquiryId }
import ./matching
import ./people { Age, Details }
import ./places { Shelter }
import ./register { Register }

table Said | age: Age? {
  blank    | none
  child    | Age { years: 9 }
  young    | Age { years: 20, is_estimate: true }
  adult    | Age { years: 30 }
}

// The first two are one inquirer.
table Asker | written: Str {
  rui       | "Rui Sá"
  rui_again | "rui-SA"
  ruy       | "Ruy Sá"
}

type Step =
  | undo
  | confirm
  | confirm_another
  | correct_record(Said)
  | correct_inquiry(Asker, Said, is_child: Bool)
  | take_a_yes
  | withdraw
  | move(Shelter)
  | remove_inquiry
  | remove_record

// Which inquiry a step is for.
type Which = refused | repeat | strangers

data Desk { register: Register, inquiries: List<InquiryId>, refused: PersonId, another: PersonId }

fn leo(said: Said) -> Details { Details { given_name: "Leo", age: said.age } }

fn Desk.apply(edit self, which: Which, step: Step) {
  id = @inquiries[Int(which)]
  asked = copy (@register.inquiries.get(id) else return)
  person = asked.found?.person else @refused
  match step {
    :undo => @register.undo_match(id, person, stamp())
    :confirm => confirm(edit @register, id, @refused)
    :confirm_another => confirm(edit @register, id, @another)
    :correct_record(said) =>
      @register.correct_arrival(arrival_in(@register, @refused), leo(said), stamp())
    :correct_inquiry(asker, said, is_child) => {
      inquirer = Inquirer { name: asker.written, is_child }
      @register.correct_inquiry(asked, inquirer, leo(said), stamp())
    }
    :take_a_yes => @register.record_consent(id, answer(person, asked.inquirer.name, :safe_only))
    :withdraw => @register.withdraw_consent(id, person, stamp())
    :move(shelter) => @register.transfer(@refused, stay_at(shelter))
    :remove_inquiry => @register.remove_inquiry(asked, :volunteer)
    :remove_record => @register.remove_arrival(arrival_in(@register, @refused), :volunteer)
  }
}

// Every run ends with a try at a slip on each inquiry, and then at removing the record, so the
// drawn steps only have to clear the way.
fn last_steps() -> List<(Which, Step)> {
  tries: List<Step> = [:take_a_yes, :undo, :confirm, :take_a_yes, :undo, :remove_record]
  Which.all.flat_map(which => tries.map(step => (which, step)))
}

fn is_led_to(register: Register, id: InquiryId, relative: PersonId) -> Bool {
  matching.weigh_one(
    register,
    inquiry_in(register, id),
    arrival_in(register, relative),
  ).comparison.family.supports()
}

test "nothing that a volunteer does erases a refusal, gives that inquirer news, or makes it a lead" (
  recorded: Said,
  sought: Said,
  before: List<(Which, Step)>,
  after: List<(Which, Step)>,
) {
  var register = Register()
  refused = arrive(edit register, leo(recorded))
  another = arrive(edit register, leo(:adult))
  id = ask(edit register, Asker.rui.written, leo(sought))
  repeat = ask(edit register, Asker.rui_again.written, leo(:blank))
  strangers = ask(edit register, Asker.ruy.written, leo(:blank))
  confirm(edit register, id, refused)

  // A match with him could lead either of these to his mother.
  mother = arrive(edit register, Details {}, relative: refused)
  by_rui = ask(edit register, Asker.rui.written, Details {})
  by_neighbor = ask(edit register, "Max", Details { companions: ["Leo"] })

  var desk = Desk { register, inquiries: [id, repeat, strangers], refused, another }
  for (which, step) in before {
    if which == :refused { continue }
    desk.apply(which, step) catch _ { continue }
  }

  desk.register.review(id, refused, false, stamp(by: :supervisor))
  for (which, step) in after + last_steps() {
    desk.apply(which, step) catch _ { continue }
    expect desk.register.inquiries.has(id) and desk.register.arrivals.has(refused)
    for _, asked in desk.register.inquiries {
      slip = desk.register.slip_for(asked)
      is_refused_inquirer = asked.id == id or slip.to != Asker.ruy.written
      if is_refused_inquirer and asked.found?.person == refused { expect slip.news == :no_news }
    }

    is_found_by_stranger = desk.register.inquiries.any(
      (_, asked) => asked.found?.person == refused and asked.inquirer.name == Asker.ruy.written
    )
    expect not is_led_to(desk.register, by_rui, mother)
    expect is_led_to(desk.register, by_neighbor, mother) == is_found_by_stranger
  }
}
