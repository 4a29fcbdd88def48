// Compares the register with a plain model of who may be told what, over any run of steps.
import ./arrival { PersonId }
import ./fixtures { aged, answer, arrive, ask, confirm, stamp, stay_at }
import ./inquiry { InquiryId, News, Sharing }
import ./places { Shelter }
import ./register { Register }

// The first three are one inquirer, who has asked three times.
table Asker | written: Str | is_rui: Bool {
  rui       | "Rui Sá"     | true
  rui_again | "rui  SA"    | true
  rui_third | "Rui-Sa."    | true
  ruy       | "Ruy Sá"     | false
}

type Sought = adult | child

// From least to most.
type Told = nothing | safe | place

type Step = say(Told) | withdraw | approve | refuse | undo | confirm(Sought) | move(Sought)

// What the model knows of one inquiry.
data Note {
  sought: Sought? = none,
  told: Told? = none,
  review: inquiry.Review = :pending,
  has_moved_since: Bool = false,
  // Those whom a supervisor has refused, and not approved since.
  refused: List<Sought> = [],
  // Whether a refusal of this inquirer and person has stood on another inquiry during this match.
  has_met_refusal: Bool = false,
}

data Model { notes: List<Note>, shelters: List<Shelter> = [:school, :school] }

// With just two shelters, every second move is a move back.
fn opposite(shelter: Shelter) -> Shelter {
  if shelter == :school { :hall } else { :school }
}

// Returns false if the desk should turn the step down.
fn Model.apply(edit self, asker: Asker, step: Step) -> Bool {
  if step is :move(moved) {
    @shelters[Int(moved)] = opposite(@shelters[Int(moved)])
    for edit it in @notes {
      if it.sought == moved { it.has_moved_since = true }
    }

    return true
  }

  note = copy @notes[Int(asker)]
  if (step is :confirm(_)) != (note.sought is none) { return false }
  may_answer = note.review == :approved
    or (note.sought == :adult and not note.refused.has(:adult) and not note.has_met_refusal)
  others_refused = note.refused.filter(it => it != note.sought)
  if step is :say(_) and not may_answer { return false }

  @notes[Int(asker)] = match step {
    :say(told) => Note { ..note, told, has_moved_since: false }
    :withdraw => Note { ..note, told: none }
    :approve => Note { ..note, told: none, review: :approved, refused: others_refused }
    :refuse => Note {
      ..note,
      told: none,
      review: :refused,
      refused: others_refused + [note.sought else :adult],
    }
    :undo => Note { refused: note.refused }
    :confirm(sought) => Note { sought, refused: note.refused }
    :move(_) => note
  }

  most: Told = match step {
    :say(told) => told
    :withdraw | :refuse => :nothing
    else => :place
  }

  for other in Asker.all {
    edit repeat = @notes[Int(other)]
    is_repeat = asker.is_rui and other.is_rui and repeat.sought == note.sought
    if is_repeat and repeat.told is some(told) and Int(told) > Int(most) { repeat.told = none }
  }

  for other in Asker.all {
    if @is_refused_elsewhere(other) { @notes[Int(other)].has_met_refusal = true }
  }

  true
}

fn Model.is_refused_elsewhere(self, asker: Asker) -> Bool {
  sought = @notes[Int(asker)].sought else return false
  asker.is_rui
    and Asker.all.any(it => it != asker and it.is_rui and @notes[Int(it)].refused.has(sought))
}

fn Model.news(self, asker: Asker) -> News {
  note = @notes[Int(asker)]
  match note.told else :nothing {
    :nothing => :no_news
    :place if not note.has_moved_since => :located(@shelters[Int(note.sought else :adult)], [])
    :safe | :place => :safe([])
  }
}

// The real register, worked by a supervisor.
data Desk { register: Register, people: List<PersonId>, inquiries: List<InquiryId> }

fn Desk.new() -> Desk {
  var register = Register()
  people: List<PersonId> = [
    arrive(edit register, aged("Ana", "Sá", 40)),
    arrive(edit register, aged("Leo", "Sá", 9)),
  ]
  inquiries = Asker.all.map(asker => ask(edit register, asker.written, aged("", "Sá", 40)))
  Desk { register, people, inquiries }
}

fn Desk.inquiry(self, asker: Asker) -> inquiry.Inquiry {
  @register.inquiries.get(@inquiries[Int(asker)]) else panic("no inquiry is removed")
}

fn Desk.arrival(self, person: PersonId) -> arrival.Arrival {
  @register.arrivals.get(person) else panic("no arrival is removed")
}

fn Desk.apply(edit self, asker: Asker, step: Step) {
  (id, now) = (@inquiries[Int(asker)], stamp(by: :supervisor))
  person = @inquiry(asker).found?.person else @people[0]
  match step {
    :say(told) => {
      sharing: Sharing = match told {
        :nothing => :nothing
        :safe => :safe_only
        :place => :location(@arrival(person).stay.shelter)
      }

      stay_number = @arrival(person).stay_number()
      consent = answer(person, asker.written, sharing, by: :supervisor, stay_number: stay_number)
      @register.record_consent(id, consent)
    }
    :withdraw => @register.withdraw_consent(id, person, now)
    :approve => @register.review(id, person, true, now)
    :refuse => @register.review(id, person, false, now)
    :undo => @register.undo_match(id, person, now)
    :confirm(sought) => confirm(edit @register, id, @people[Int(sought)])
    :move(sought) => {
      moved = @people[Int(sought)]
      @register.transfer(moved, stay_at(opposite(@arrival(moved).stay.shelter)))
    }
  }
}

// Each inquiry starts out matched, approved and answered, so that a step has something to take.
test "every slip says what a plain model allows" (
  start: [(Sought, Told); 4],
  steps: List<(Asker, Step)>,
) {
  var desk = Desk(), model = Model { notes: Asker.all.map(_ => Note {}) }
  var opening = List<(Asker, Step)>()
  for asker in Asker.all {
    (sought, told) = start[Int(asker)]
    opening.push((asker, :confirm(sought)))
    if sought == :child { opening.push((asker, :approve)) }
    opening.push((asker, :say(told)))
  }

  for (asker, step) in opening + steps {
    is_done = {
      desk.apply(asker, step)
      true
    } catch _ {
      false
    }

    expect is_done == model.apply(asker, step)
    for other in Asker.all {
      (asked, note) = (desk.inquiry(other), model.notes[Int(other)])
      expect desk.register.slip_for(asked).news == model.news(other)
      expect (asked.found?.consent is none) == (note.told is none)
      expect asked.found?.person == note.sought.map(sought => desk.people[Int(sought)])
      expect (asked.found?.review else :pending) == note.review
    }
  }
}
