import ./fixtures { aged, arrive, ask, confirm, inquiry_in, stamp }

fn suggested(register: Register, id: InquiryId) -> List<(Text, Int)> {
  asked = register.inquiries.get(id) else panic("no such inquiry")
  Search(register, asked)
    .suggestions(candidates(register))
    .map(it => (it.person.details.name(), it.comparison.score()))
}

fn leads(register: Register, id: InquiryId) -> List<(InquiryId, Strength?, Strength)> {
  recheck(register, register.inquiries.get(id) else panic("no such inquiry"))
    .flat_map(it => it.leads.map(lead => (lead.inquiry.id, lead.before, lead.now)))
}

test "the likeliest is first, and someone ruled out stays out until reconsidered" {
  var register = Register()
  _ = arrive(edit register, Details { given_name: "Anna" })
  _ = arrive(edit register, aged("Olga", "Novak", 40))
  ana = arrive(edit register, aged("Ana", "Silva", 40))
  id = ask(edit register, "Rui", aged("Ana", "Silva", 40))
  expect suggested(register, id) == [("Ana Silva", 75), ("Anna", 25)]

  register.rule_out(id, ana, stamp())
  expect suggested(register, id) == [("Anna", 25)]
  register.reconsider(id, ana)
  expect suggested(register, id).size == 2
}

test "a family group counts as companions" {
  var register = Register()
  ana = arrive(edit register, aged("Ana", "Silva", 40))
  _ = arrive(edit register, aged("Eva", "Costa", 70), relative: ana)
  id = ask(edit register, "Rui", Details { given_name: "Eva", companions: ["Ana"] })
  expect suggested(register, id) == [("Eva Costa", 48)]
}

test "a confirmation turns up a relative who had no name, and undoing it takes that back" {
  var register = Register()
  ana = arrive(edit register, aged("Ana", "Silva", 40))
  _ = arrive(edit register, aged("", "", 3), relative: ana)
  _ = arrive(edit register, aged("", "", 3))
  for_ana = ask(edit register, "Rui Silva", aged("Ana", "Silva", 40))
  for_leo = ask(edit register, "rui silva", aged("Leo", "Silva", 3))
  by_stranger = ask(edit register, "Max", aged("Tim", "Berg", 3))
  expect suggested(register, for_leo).is_empty()

  confirm(edit register, for_ana, ana)
  expect suggested(register, for_leo) == [("Name not known", 40)]
  expect suggested(register, by_stranger).is_empty()
  expect leads(register, for_ana) == [(for_leo, none, :faint)]

  register.undo_match(for_ana, ana, stamp())
  expect suggested(register, for_leo).is_empty() and leads(register, for_ana).is_empty()
}

test "inquirers whose names are only close share no lead, no answer and no refusal" {
  (first, second) = each(("Chris", "Christopher"), ("Rui San", "Rui Santos"), ("Jeff", "Geoff"))
  var register = Register()
  ana = arrive(edit register, aged("Ana", "Silva", 40))
  _ = arrive(edit register, aged("", "", 3), relative: ana)
  ids = [first, second].map(name => ask(edit register, name, aged("Ana", "Silva", 40)))
  confirm(edit register, ids[0], ana)
  for_leo = ask(edit register, second, aged("Leo", "Silva", 3))
  expect suggested(register, for_leo).is_empty()

  confirm(edit register, ids[1], ana)
  expect not inquiry_in(register, ids[0]).is_repeat_of(inquiry_in(register, ids[1]))
  register.review(ids[0], ana, false, stamp(by: :supervisor))
  expect not register.has_refusal_and_no_approval(inquiry_in(register, ids[1]), ana)
}

test "another inquirer's search gains from a companion being confirmed" {
  var register = Register()
  ana = arrive(edit register, aged("Ana", "Silva", 40))
  _ = arrive(edit register, Details { given_name: "Eva" }, relative: ana)
  for_ana = ask(edit register, "Rui", aged("Ana", "Silva", 40))
  for_eva = ask(edit register, "Max", Details { given_name: "Eva", companions: ["Anna Silva"] })
  confirm(edit register, for_ana, ana)
  expect leads(register, for_ana) == [(for_eva, :possible, :strong)]

  register.review(for_ana, ana, false, stamp(by: :supervisor))
  expect suggested(register, for_eva) == [("Eva", 48)]
}

test "a recheck passes over other families, and an inquiry that has ruled the relative out" {
  var register = Register()
  ana = arrive(edit register, aged("Ana", "Silva", 40))
  leo = arrive(edit register, aged("Leo", "Silva", 3), relative: ana)
  _ = arrive(edit register, aged("Leo", "Silva", 3))
  for_ana = ask(edit register, "Rui", aged("Ana", "Silva", 40))
  by_rui = ask(edit register, "Rui", Details { given_name: "Leo" })
  by_max = ask(edit register, "Max", Details { given_name: "Leo" })
  confirm(edit register, for_ana, ana)
  expect leads(register, for_ana) == [(by_rui, :faint, :possible), (by_max, :faint, :faint)]

  register.rule_out(by_rui, leo, stamp())
  expect leads(register, for_ana) == [(by_max, :faint, :faint)]
}

test "a companion is a lead by either of their names, and a stranger with their surname isn't" {
  var register = Register()
  margaret = arrive(edit register, aged("Margaret", "Doyle", 78))
  _ = arrive(edit register, Details { given_name: "Eva" }, relative: margaret)
  for_nan = ask(edit register, "Tom", Details { given_name: "Nan", family_name: "Byrne" })
  asked = ["Doyle Margaret", "Nan Byrne", "Sean Doyle"].map(
    name => ask(edit register, "Max", Details { given_name: "Eva", companions: [name] })
  )
  confirm(edit register, for_nan, margaret)
  expect leads(register, for_nan)
    == [(asked[0], :possible, :strong), (asked[1], :faint, :possible), (asked[2], :faint, :faint)]
}

test "naming a companion doesn't hide the person who fits" {
  var register = Register()
  ana = arrive(edit register, aged("Ana", "Costa", 40))
  lulu = arrive(edit register, aged("Lulu", "Silva", 30), relative: ana)
  for_ana = ask(edit register, "Rui", aged("Ana", "Costa", 40))
  for_lulu = ask(edit register, "Max", aged("Lulu", "Silva", 30))
  confirm(edit register, for_ana, ana)
  confirm(edit register, for_lulu, lulu)

  layla = aged("Layla", "Silva", 30)
  alone = ask(edit register, "Rui", layla)
  with_company = ask(edit register, "Rui", Details { ..layla, companions: ["Silva"] })
  expect suggested(register, alone) == [("Lulu Silva", 40)]
  expect suggested(register, with_company) == [("Lulu Silva", 40)]
}

table Member | given: Str | family: Str {
  ana        | "Ana"      | "Costa"
  lulu       | "Lulu"     | "Silva"
  omar       | "Omar"     | "Silva"
}

fn Member.details(self) -> Details { Details { given_name: @given, family_name: @family } }

// Each of `found` is someone who has been confirmed, and whether that was for Rui.
test "naming one more companion lowers nobody's score" (
  found: List<(Member, Bool)>,
  sought: Member,
  named: List<Member>,
  added: Member,
) {
  var register = Register(), ids = List<arrival.PersonId>()
  for member in Member.all {
    ids.push(arrive(edit register, member.details(), relative: ids.first()))
  }

  for (member, is_for_rui) in found {
    id = ask(edit register, if is_for_rui { "Rui" } else { "Max" }, member.details())
    confirm(edit register, id, ids[Int(member)])
  }

  companions = named.map(member => member.details().name())
  id = ask(edit register, "Rui", Details { ..sought.details(), companions })
  fewer = inquiry_in(register, id)
  var more = copy fewer
  more.sought.companions.push(added.details().name())
  for person in register.people() {
    expect weigh_one(register, more, person).comparison.score()
      >= weigh_one(register, fewer, person).comparison.score()
  }
}
