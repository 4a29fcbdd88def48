// Compares the register with a plain model of who may be told what, over any run of steps.
import ./arrival { PersonId }
import ./fixtures { aged, answer, arrive, ask, confirm, stamp, stay_at }
import ./inquiry { InquiryId, News, Sharing }
import ./pair { Pair, Side, Topic }
import ./people { Age, Details }
import ./places { Shelter }
import ./register { Register, has_refusal_about }
import ./turned_away { TurnedAway }

// The first three are one inquirer, who has asked three times.
table Asker | written: Str | is_rui: Bool {
  rui       | "Rui Sá"     | true
  rui_again | "rui  SA"    | true
  rui_third | "Rui-Sa."    | true
  ruy       | "Ruy Sá"     | false
}

// The three records, as they start out.
type Sought = adult | child | twin

// From least to most.
type Told = nothing | safe | place

type Step =
  | say(Told)
  | withdraw
  | approve
  | refuse
  | undo
  | hand_over
  | confirm(Sought)
  | move(Sought)
  | flip_age(Sought)
  | merge(Sought, Sought, age: Side, shelter: Side)

// What the model knows of one inquiry.
data Note {
  sought: Sought? = none,
  told: Told? = none,
  // The most that the latest answer or withdrawal on this match allowed.
  word: Told? = none,
  review: inquiry.Review = :pending,
  has_stay_ended: Bool = false,
  // The shelter on the last slip that was handed over on this match.
  address: Shelter? = none,
  // Those whom a supervisor has refused, and not approved since.
  refused: List<Sought> = [],
  // Whether a refusal of this inquirer and person has stood on another inquiry during this match.
  has_met_refusal: Bool = false,
}

data Model {
  notes: List<Note>,
  shelters: List<Shelter> = [:school, :school, :school],
  is_child: List<Bool> = [false, true, false],
  // What each record has become part of.
  records: List<Sought> = [:adult, :child, :twin],
}

fn Model.record(self, sought: Sought) -> Sought { @records[Int(sought)] }

// With just two shelters, every second move is a move back.
fn opposite(shelter: Shelter) -> Shelter {
  if shelter == :school { :hall } else { :school }
}

// Returns false if the desk should turn the step away.
fn Model.apply(edit self, asker: Asker, step: Step) -> Bool {
  if step is :merge(a, b, age, shelter) { return @merge(@record(a), @record(b), age, shelter) }
  if step is :flip_age(named) {
    at = Int(@record(named))
    @is_child[at] = not @is_child[at]
    return true
  }

  if step is :move(named) {
    moved = @record(named)
    @shelters[Int(moved)] = opposite(@shelters[Int(moved)])
    for edit it in @notes {
      if it.sought == moved { it.has_stay_ended = true }
    }

    return true
  }

  note = copy @notes[Int(asker)]
  if (step is :confirm(_)) != (note.sought is none) { return false }
  others_refused = note.refused.filter(it => it != note.sought)
  if step is :say(_) and not @may_answer(note) { return false }

  @notes[Int(asker)] = match step {
    :say(told) => Note { ..note, told, word: told, has_stay_ended: false }
    :hand_over => Note { ..note, address: if @news(asker) is :located(at, _) { at } else { none } }
    :withdraw => Note { ..note, told: none, word: :nothing }
    :approve => Note { ..note, told: none, review: :approved, refused: others_refused }
    :refuse => Note {
      ..note,
      told: none,
      review: :refused,
      refused: others_refused + [note.sought else :adult],
    }
    :undo => Note { refused: note.refused }
    :confirm(sought) => Note { sought: @record(sought), refused: note.refused }
    else => note
  }

  most: Told = match step {
    :say(told) => told
    :withdraw | :refuse => :nothing
    else => :place
  }

  for other in Asker.all {
    edit repeat = @notes[Int(other)]
    is_repeat = asker.is_rui and other.is_rui and repeat.sought == note.sought
    if is_repeat { repeat.limit(most) }
  }

  @spread_refusals()
  true
}

fn Note.limit(edit self, most: Told) {
  if @told is some(told) and Int(told) > Int(most) { (@told, @word) = (none, most) }
}

// An answer is on hold while this is false.
fn Model.may_answer(self, note: Note) -> Bool {
  sought = note.sought else return false
  note.review == :approved
    or (not @is_child[Int(sought)] and not note.refused.has(sought) and not note.has_met_refusal)
}

fn Model.merge(edit self, a: Sought, b: Sought, age: Side, shelter: Side) -> Bool {
  if a == b { return false }
  (kept, gone) = if Int(a) < Int(b) { (a, b) } else { (b, a) }
  was = copy self
  @is_child[Int(kept)] = was.is_child[Int(if age == :first { kept } else { gone })]
  @shelters[Int(kept)] = was.shelters[Int(if shelter == :first { kept } else { gone })]
  @records = was.records.map(it => if it == gone { kept } else { it })

  for asker in Asker.all {
    edit note = @notes[Int(asker)]
    note.refused = note.refused.map(it => if it == gone { kept } else { it })
    if note.sought != kept and note.sought != gone { continue }
    other = if note.sought == kept { gone } else { kept }
    note.sought = kept
    note.has_stay_ended = was.news(asker) != :located(@shelters[Int(kept)], [])

    var is_refused = false, most = Told.place
    for it in Asker.all {
      if it.is_rui != asker.is_rui { continue }
      theirs = was.notes[Int(it)]
      if theirs.sought == other and theirs.word is some(word) and Int(word) < Int(most) {
        most = word
      }

      if theirs.refused.has(other) {
        is_refused = true
        if it != asker { most = :nothing }
      }
    }

    note.limit(most)
    if is_refused or not was.may_answer(was.notes[Int(asker)]) { note.told = none }
    if is_refused and note.review == :approved { note.review = :pending }
  }

  @spread_refusals()
  true
}

fn Model.spread_refusals(edit self) {
  for other in Asker.all {
    if @is_refused_elsewhere(other) { @notes[Int(other)].has_met_refusal = true }
  }
}

fn Model.is_refused_elsewhere(self, asker: Asker) -> Bool {
  sought = @notes[Int(asker)].sought else return false
  asker.is_rui
    and Asker.all.any(it => it != asker and it.is_rui and @notes[Int(it)].refused.has(sought))
}

fn Model.news(self, asker: Asker) -> News {
  note = @notes[Int(asker)]
  if not @may_answer(note) { return :no_news }
  match note.told else :nothing {
    :nothing => :no_news
    :place if not note.has_stay_ended => :located(@shelters[Int(note.sought else :adult)], [])
    :safe | :place => :safe([])
  }
}

fn Model.warns(self, asker: Asker) -> Bool {
  address = @notes[Int(asker)].address else return false
  @news(asker) != :no_news and @news(asker) != :located(address, [])
}

// The real register, worked by a supervisor.
data Desk { register: Register, people: List<PersonId>, inquiries: List<InquiryId> }

fn Desk.new() -> Desk {
  var register = Register()
  people: List<PersonId> = [
    arrive(edit register, aged("Ana", "Sá", 40)),
    arrive(edit register, aged("Leo", "Sá", 9)),
    arrive(edit register, aged("Ana", "Sá", 40)),
  ]
  inquiries = Asker.all.map(asker => ask(edit register, asker.written, aged("", "Sá", 40)))
  Desk { register, people, inquiries }
}

fn Desk.inquiry(self, asker: Asker) -> inquiry.Inquiry {
  @register.inquiries.get(@inquiries[Int(asker)]) else panic("no inquiry is removed")
}

fn Desk.arrival(self, person: PersonId) -> arrival.Arrival {
  @register.record_for(person) else panic("no arrival is removed")
}

fn Desk.apply(edit self, asker: Asker, step: Step) {
  (id, now) = (@inquiries[Int(asker)], stamp(by: :supervisor))
  person = @inquiry(asker).found?.person else @people[0]
  match step {
    :say(told) => {
      sharing: Sharing = match told {
        :nothing => :nothing
        :safe => :safe_only
        :place => :location(@arrival(person).stay.shelter)
      }

      stay_number = @arrival(person).stay_number()
      consent = answer(person, asker.written, sharing, by: :supervisor, stay_number: stay_number)
      @register.record_consent(id, consent)
    }
    :withdraw => @register.withdraw_consent(id, person, now)
    :approve => @register.review(id, person, true, now)
    :refuse => @register.review(id, person, false, now)
    :undo => @register.undo_match(id, person, now)
    :hand_over => @register.hand_over(id, person, @register.slip_for(@inquiry(asker)), now)
    :confirm(sought) => confirm(edit @register, id, @arrival(@people[Int(sought)]).id)
    :move(sought) => {
      moved = @arrival(@people[Int(sought)])
      @register.transfer(moved.id, stay_at(opposite(moved.stay.shelter)))
    }
    :flip_age(sought) => {
      seen = @arrival(@people[Int(sought)])
      age = Age { years: if seen.may_be_child() { 40 } else { 9 } }
      @register.correct_arrival(seen, Details { ..seen.details, age }, now)
    }
    :merge(a, b, age, shelter) => {
      pair = Pair.of(@arrival(@people[Int(a)]), @arrival(@people[Int(b)]))
        else fail TurnedAway.no_such_record
      choices = Map.of(Topic.all, topic => (topic, if topic == :age { age } else { shelter }))
      @register.merge(pair, @register.check_merge(pair, now.by), choices, now)
    }
  }
}

// Each inquiry starts out matched, approved, answered and handed over, so that a step has something
// to take. Every run ends by merging all that's left.
test "every slip says what a plain model allows" (
  start: [(Sought, Told); 4],
  steps: List<(Asker, Step)>,
  sides: [Side; 4],
) {
  var desk = Desk(), model = Model { notes: Asker.all.map(_ => Note {}) }
  var opening = List<(Asker, Step)>()
  for asker in Asker.all {
    (sought, told) = start[Int(asker)]
    opening.push((asker, :confirm(sought)))
    if sought == :child { opening.push((asker, :approve)) }
    opening.push((asker, :say(told)))
    opening.push((asker, :hand_over))
  }

  closing: List<(Asker, Step)> = [
    (:rui, :merge(:twin, :child, sides[0], sides[1])),
    (:rui, :merge(:adult, :twin, sides[2], sides[3])),
  ]
  for (asker, step) in opening + steps + closing {
    is_done = {
      desk.apply(asker, step)
      true
    } catch _ {
      false
    }

    expect is_done == model.apply(asker, step)
    for other in Asker.all {
      (asked, note) = (desk.inquiry(other), model.notes[Int(other)])
      expect desk.register.slip_for(asked).news == model.news(other)
      expect desk.register.slip_for(asked).warns_off_address == model.warns(other)
      expect (asked.found?.consent is none) == (note.told is none)
      expect asked.found?.person == note.sought.map(sought => desk.people[Int(sought)])
      expect (asked.found?.review else :pending) == note.review
      expect (asked.found?.refused_on is not none) == note.has_met_refusal
      for sought in Sought.all {
        expect has_refusal_about(asked, desk.people[Int(sought)]) == note.refused.has(sought)
      }
    }
  }
}
